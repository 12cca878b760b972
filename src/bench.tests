// A slow, plain model of a device on the bench, for other tests to compare with. It calls none of
// the program's code: parts hang from one another, and a removal snaps one link.
import random { Rng }

pub data Piece {
  assembly: Int?,
  is_in_place: Bool,
  is_consumable: Bool,
  group: Int,
  has_group: Bool = true,
  area: Int?,
  after: List<Int>,
  destroys: List<Int>,
  is_attached: Bool = true,
  is_gone: Bool = false,
  // Something may lie over its place, since it went without being taken out or was covered later.
  left_gap: Bool = false,
  is_broken: Bool = false,
  has_failed: Bool = false,
  has_passed: Bool = false,
}

pub fn Piece.condition(self) -> Str {
  if @is_broken { return "destroyed" }
  if @has_failed { return "failed" }
  if @has_passed { return "passed" }
  if @is_consumable { "consumable" } else { "untested" }
}

// The areas a0, a1 and a2 lie in a row.
pub fn random_area(edit rng: Rng) -> Int? {
  if rng.below(4) > 0 { rng.below(3) } else { none }
}

// With no area, it's all over.
pub data Mishap { is_water: Bool, area: Int? }

// Part n is named pn, and if it has a group, fits the group gn for its `group`. `listing` is the
// order that the parts are described in, with each assembly before its contents.
pub data Bench { pieces: List<Piece>, listing: List<Int>, mishaps: List<Mishap> = [] }

pub fn Bench.random(edit rng: Rng, size: Int) -> Bench {
  // A part only waits for parts that are earlier in this order, so there's no circle.
  var order = List.filled_by(size, n => n)
  rng.shuffle(edit order)
  var pieces = List<Piece>()
  for n in 0..size {
    earlier = order[..order.find(n) else panic("it's a permutation")]
    assembly: Int? = if n > 0 and rng.below(3) == 0 { Int(rng.below(n)) } else { none }
    pieces.push(Piece {
      assembly,
      is_in_place: assembly is some(outer) and (not earlier.has(outer) or rng.below(3) == 0),
      is_consumable: rng.below(8) == 0,
      group: rng.below(4),
      area: random_area(edit rng),
      after: earlier.filter(_ => rng.below(4) == 0),
      destroys: order.filter(_ => rng.below(5) == 0),
    })
  }

  Bench { pieces, listing: order.sorted() }
}

// Here a part's name doesn't give its position, and some parts fit no group.
pub fn Bench.scrambled(edit rng: Rng, size: Int) -> Bench {
  plain = Bench.random(edit rng, size)
  var listing = plain.all(), pieces = copy plain.pieces
  rng.shuffle(edit listing)
  for at, piece in plain.pieces {
    pieces[listing[at]] = Piece {
      ..piece,
      assembly: piece.assembly.map(outer => listing[outer]),
      has_group: rng.below(4) > 0,
      after: piece.after.map(other => listing[other]),
      destroys: piece.destroys.map(other => listing[other]),
    }
  }

  Bench { pieces, listing }
}

// Returns this device, now that it turns out to have been built to `design`.
pub fn Bench.rebuilt(self, design: Bench) -> Bench {
  var now = Bench { ..design, mishaps: @mishaps }
  for n in design.listing {
    was = @pieces.get(n) else design.pieces[n]
    now.pieces[n] = Piece {
      ..design.pieces[n],
      is_attached: was.is_attached,
      is_gone: was.is_gone,
      left_gap: was.left_gap,
      is_broken: was.is_broken,
      has_failed: was.has_failed,
      has_passed: was.has_passed,
    }
  }

  // What's gone took all that hung from it.
  for n in now.all().filter(each => now.pieces[each].is_gone) { now.carry_off(n) }

  now
}

// Returns the parts that this one's lines name, but that are never still attached to it by the time
// that it can come out.
pub fn Bench.named_in_vain(self, n: Int) -> List<Int> {
  piece = @pieces[n]
  if piece.is_in_place { return [] }
  var opened = copy self
  opened.pieces[piece.assembly else return []].is_attached = false
  (piece.after + piece.destroys).filter(other => opened.root(other) != opened.root(n))
}

// Old records may hold models with lines that are in vain, so the tests go on using them. A part
// that's `in-place` and after its assembly is recorded just as one that isn't `in-place` was.
pub fn Bench.description(self, name: Str) -> Text {
  var reworded = copy self
  for n, piece in @pieces {
    if piece.assembly is some(outer) and not @named_in_vain(n).is_empty() {
      reworded.pieces[n] = Piece { ..piece, is_in_place: true, after: piece.after + [outer] }
    }
  }

  reworded.literal_description(name)
}

pub fn Bench.literal_description(self, name: Str) -> Text {
  var text = "model {name}\narea a0\narea a1\nnext-to a0 a2\narea a2\n"
  for n in @listing {
    piece = @pieces[n]
    text.add("part p{n}\n")
    if piece.has_group { text.add("fits g{piece.group}\n") }
    if piece.assembly is some(outer) { text.add("inside p{outer}\n") }
    if piece.area is some(area) { text.add("at a{area}\n") }
    if piece.is_in_place { text.add("in-place\n") }
    if piece.is_consumable { text.add("consumable\n") }
    for other in piece.after { text.add("after p{other}\n") }
    for other in piece.destroys { text.add("destroys p{other}\n") }
  }

  text
}

pub fn Bench.all(self) -> List<Int> { List.filled_by(@pieces.size, n => n) }

// Returns the loose part that this one hangs from, or -1 for the device's body.
fn Bench.root(self, n: Int) -> Int {
  if not @pieces[n].is_attached { return n }
  @root(@pieces[n].assembly else return -1)
}

fn Bench.hangs_from(self, n: Int, top: Int) -> Bool {
  n == top
    or (@pieces[n].is_attached and @pieces[n].assembly is some(outer) and @hangs_from(outer, top))
}

// Returns the assemblies that this part is built into, innermost first.
pub fn Bench.assemblies(self, n: Int) -> List<Int> {
  outer = @pieces[n].assembly else return []
  [outer] + @assemblies(outer)
}

pub fn Bench.contents(self, top: Int) -> List<Int> { @all().filter(n => @hangs_from(n, top)) }

pub fn Bench.is_useful(self, n: Int) -> Bool {
  piece = @pieces[n]
  not (piece.is_gone or piece.is_broken or piece.has_failed or piece.is_consumable)
}

// A broken consumable doesn't spoil the assembly that it's in.
pub fn Bench.is_sound(self, n: Int) -> Bool {
  piece = @pieces[n]
  not (piece.is_gone or piece.has_failed) and (piece.is_consumable or not piece.is_broken)
}

fn Bench.has_failed_assembly(self, n: Int) -> Bool {
  @pieces[n].assembly is some(outer) and (@pieces[outer].has_failed or @has_failed_assembly(outer))
}

fn Bench.area(self, n: Int) -> Int? { @pieces[n].area else @area(try @pieces[n].assembly) }

// A part that has no area is next door to every mishap.
fn Bench.distance(self, n: Int, mishap: Mishap) -> Int {
  damaged = mishap.area else return 0
  area = @area(n) else return 1
  (area - damaged).abs()
}

fn Bench.loss(self, parts: [Int], is_water: Bool, by_distance: [Int]) -> Int {
  mishaps = @mishaps.filter(mishap => mishap.is_water == is_water)
  mishaps.flat_map(mishap => parts.map(n => by_distance[@distance(n, mishap)])).max() else 0
}

// These are the figures in README.md, for part n when it's handed over with all of `parts`.
pub fn Bench.trust(self, n: Int, parts: [Int]) -> Int {
  start = if @pieces[n].has_passed { 100 } else if @has_failed_assembly(n) { 60 } else { 80 }
  start - @loss(parts, true, [35, 20, 0]) - @loss(parts, false, [25, 10, 0])
}

fn Bench.is_blocked(self, n: Int) -> Bool {
  piece = @pieces[n]
  var blockers = copy piece.after
  if piece.assembly is some(outer) and not piece.is_in_place { blockers.push(outer) }
  blockers.any(other => @pieces[other].is_attached and @root(other) == @root(n))
}

// A gap is no short cut. Each is filled with a dummy, which falls out once nothing is in its way.
fn Bench.is_blocked_by_dummy(self, n: Int) -> Bool {
  gaps = @all().filter(each => @pieces[each].left_gap and @root(each) != @root(n))
  if gaps.is_empty() { return false }
  var filled = copy self
  for gap in gaps { filled.pieces[gap].is_attached = true }
  while gaps.first_where(gap => filled.pieces[gap].is_attached and not filled.is_blocked(gap))
      is some(free) {
    filled.pieces[free].is_attached = false
  }

  filled.is_blocked(n)
}

// Anything may now lie over the places of the parts that aren't in the device.
pub fn Bench.cover_gaps(edit self) {
  for n in @all() { @pieces[n].left_gap = @root(n) != -1 }
}

// Returns false, and does nothing, if another part is in the way.
pub fn Bench.remove(edit self, n: Int) -> Bool {
  piece = copy @pieces[n]
  if not piece.is_attached { return true }
  if @is_blocked(n) or @is_blocked_by_dummy(n) { return false }
  for victim in piece.destroys {
    if @root(victim) == @root(n) { @pieces[victim].is_broken = true }
  }

  @pieces[n].is_attached = false
  true
}

pub fn Bench.follow(edit self, steps: [Int]) {
  for step in steps { expect @remove(step) }
}

pub fn Bench.is_set_aside(self, n: Int) -> Bool {
  @pieces.get(n) is some(piece) and not piece.is_attached and not piece.is_gone
}

pub fn Bench.can_refit(self, n: Int) -> Bool {
  @is_set_aside(n) and not (@pieces[n].assembly is some(outer) and @pieces[outer].is_gone)
}

pub fn Bench.refit(edit self, parts: [Int]) {
  for n in parts { @pieces[n].is_attached = true }
  @cover_gaps()
}

// Returns the useful parts that these steps would break, or none if something is in a step's way.
// That may be a part that has gone back into a step's assembly since it was taken out.
pub fn Bench.losses(self, steps: [Int]) -> List<Int>? {
  var opened = copy self
  for step in steps {
    if opened.is_blocked(step) or not opened.remove(step) { return none }
  }

  @all().filter(n => @is_useful(n) and not opened.is_useful(n))
}

pub fn Bench.carry_off(edit self, top: Int) {
  was_attached = @pieces[top].is_attached
  for n in @contents(top) {
    if was_attached { @pieces[n].left_gap = true }
    @pieces[n].is_attached = false
    @pieces[n].is_gone = true
  }
}

// Returns the fewest useful parts that have to be broken to free the target while the spared ones
// stay whole, or none if that can't be done.
pub fn Bench.least_loss(self, target: Int, spared: [Int]) -> Int? {
  @outcomes(target, spared)
    .map(end => @all().count(n => @is_useful(n) and not end.is_useful(n)))
    .min()
}

// Tries every order of removals. Returns each way that the bench can be left with the target free
// and the spared parts whole.
pub fn Bench.outcomes(self, target: Int, spared: [Int]) -> List<Bench> {
  var seen = Set<Bench>(), pending: List<Bench> = [self], ends = List<Bench>()
  while pending.pop() is some(bench) {
    if not seen.add(bench) or spared.any(n => bench.pieces[n].is_broken) { continue }
    if not bench.pieces[target].is_attached {
      ends.push(bench)
      continue
    }

    for n in @all() {
      var next = copy bench
      if next.remove(n) { pending.push(next) }
    }
  }

  ends
}
