// Runs a shop through random days, and follows its advice on the benches of bench.tests.
import random { Rng }
import ./bench { Bench }
import ./description
import ./gaps
import ./model { Kind }
import ./samples { ints }

const parts_in_model = 6
const donor_count = 3
const job_count = 5

// Donor n is named dn, is of model m0 or m1 by turns, and lies on bench n.
data World { shop: Shop, benches: List<Bench> }

fn World.random(edit rng: Rng) -> World {
  designs = [Bench.random(edit rng, parts_in_model), Bench.random(edit rng, parts_in_model)]
  var shop = Shop()
  for n, design in designs { shop.describe(description.parse(design.description("m{n}"))) }
  for n in 0..donor_count { shop.add_donor("d{n}", "m{n % 2}") }
  World { shop, benches: List.filled_by(donor_count, n => designs[n % 2]) }
}

fn carry_out(edit on: Bench, steps: [PartId], part: PartId, takes: [PartId]) {
  on.follow(ints(steps))
  expect not on.pieces[part].is_attached
  on.carry_off(part)
  for id in takes { on.carry_off(id) }
}

// Does one thing that a technician might. The shop may refuse it.
fn World.act(edit self, edit rng: Rng) {
  at = rng.below(donor_count)
  part = rng.below(parts_in_model)
  job = rng.below(job_count)
  (donor_name, part_name, job_name) = ("d{at}", "p{part}", "j{job}")
  match rng.below(27) {
    0 => @shop.record(donor_name, [part_name], :passed)
    1 => {
      @shop.record(donor_name, [part_name], :failed)
      @benches[at].pieces[part].has_failed = true
    }
    2 => {
      @shop.record(donor_name, [part_name], :destroyed)
      @benches[at].pieces[part].is_broken = true
    }
    3 => {
      @shop.record(donor_name, [part_name], :missing)
      @benches[at].carry_off(part)
    }
    4 => {
      removal = @shop.unpromised_removal(donor_name, part_name)
      expect ints(removal.takes) == @benches[at].contents(part)
      @shop.pull(donor_name, part_name)
      carry_out(edit @benches[at], removal.steps, removal.part, removal.takes)
    }
    5 => {
      removal = @shop.removal(donor_name, part_name)
      @shop.set_aside(donor_name, part_name)
      @benches[at].follow(ints(removal.steps))
    }
    6 => @shop.release(job_name, [])
    7 => @shop.cancel(job_name, [])
    8..=9 => for need in @shop.promised_needs(job_name, []) {
      source = @shop.donors.find_where(donor => donor.promises.has(need)) else panic("promised")
      promise = @shop.donors[source].promises[need]
      is_out = not @benches[source].pieces[promise.part].is_attached
      steps: [PartId] = if is_out { [] } else { promise.first_sheet() }
      carry_out(edit @benches[source], steps, promise.part, promise.takes)
      @shop.fulfill(need)
    }
    10..=13 => @plan()
    14..=17 => {
      out = @shop.donors[at].history.filter(row => row.status == :out)
      row = rng.choice(out) else return
      @take_back(at, row.part, if rng.below(2) == 0 { :rejected } else { :unused })
    }
    18..=20 => {
      on = copy @benches[at]
      aside = rng.choice(on.all().filter(n => on.is_set_aside(n))) else return
      @shop.refit(donor_name, ["p{aside}"])
      @benches[at].refit([aside])
    }
    else => @shop.add_needs(job_name, "m{job % 2}", [part_name])
  }
}

// The technician's tests check what comes back. Here it's put on the bench as the records say, to
// check the promises and plans that follow.
fn World.take_back(edit self, at: Int, part_name: Str, reason: ReturnReason) {
  if reason == :rejected {
    _ = @shop.reject("d{at}", part_name)
  } else {
    @shop.take_back("d{at}", part_name)
  }

  for n, state in @shop.donors[at].device.states {
    edit piece = @benches[at].pieces[n]
    if not piece.is_gone { continue }
    piece.is_gone = state.place == :gone
    piece.is_attached = state.place == :fitted
    if reason == :rejected and part_name == "p{n}" { piece.has_failed = true }
  }
}

fn World.plan(edit self) {
  before = copy @shop
  @shop.plan()
  for at, donor in @shop.donors {
    for need, promise in before.donors[at].promises { expect donor.promises.get(need) == promise }
  }

  included = @shop.inclusions().map(each => each.need)
  for request in @shop.requests().filter(each => not included.has(each.need)) {
    if @shop.source(request.need) is none { @check_nothing_to_offer(request.kind) }
  }
}

// A job only goes without if each part that fits is bad, spoken for, or can't be got out safely.
fn World.check_nothing_to_offer(self, kind: Kind) { expect @options(kind).is_empty() }

// Returns a bench on which the parts that the promised steps will break are already worthless.
fn World.written_down(self, at: Int) -> Bench {
  var on = copy @benches[at]
  for _, promise in @shop.donors[at].promises {
    var opened = copy @benches[at]
    opened.follow(ints(promise.first_sheet()))
    for n in on.all() {
      if on.is_useful(n) and not opened.is_useful(n) { on.pieces[n].has_failed = true }
    }
  }

  on
}

// For each part of this kind that could be offered, returns the least that it adds to the losses.
fn World.options(self, kind: Kind) -> List<Int> {
  var losses = List<Int>()
  for at in 0..donor_count {
    on = @written_down(at)
    reserved = @shop.donors[at].promises.values().flat_map(promise => ints(promise.takes))
    for part in on.all().filter(n => kind == :group("g{on.pieces[n].group}") and on.is_useful(n)) {
      if on.contents(part).any(n => reserved.has(n) or not on.is_sound(n)) { continue }
      spared = (on.contents(part) + reserved).filter(n => on.is_useful(n))
      if on.least_loss(part, spared) is some(loss) { losses.push(loss) }
    }
  }

  losses
}

fn World.check_records(self) {
  for at, on in @benches {
    for n, state in @shop.donors[at].device.states {
      piece = on.pieces[n]
      expect (state.place == :fitted, state.place == :gone) == (piece.is_attached, piece.is_gone)
      expect (state.is_destroyed, state.verdict == :failed) == (piece.is_broken, piece.has_failed)
    }
  }
}

// Does all the promised repairs in a random order, and checks that each gets what it was promised.
fn World.check_promises(self, edit rng: Rng) {
  var served = Set<Need>()
  for at, donor in @shop.donors {
    var on = copy @benches[at], needs = donor.promises.keys()
    rng.shuffle(edit needs)
    for need in needs {
      promise = donor.promises[need]
      expect served.add(need)
      request = @shop.requests().first_where(each => each.need == need) else panic("it's waiting")
      expect request.kind == :group("g{on.pieces[promise.part].group}")
      expect not promise.takes.any(id => on.pieces[id].is_gone or on.pieces[id].has_failed)
      expect on.contents(promise.part).all(n => ints(promise.takes).has(n))
      carry_out(edit on, promise.first_sheet(), promise.part, promise.takes)
      expect promise.takes.all(id => on.pieces[id].is_consumable or not on.pieces[id].is_broken)
    }
  }
}

test "the records match the bench, and every promise can be kept in any order" (seed: u32) {
  var rng = random.new(seed)
  var world = World.random(edit rng)
  for _ in 0..60 {
    before = copy world.shop
    world.act(edit rng) catch _refusal { expect world.shop == before }
    world.check_records()
    world.check_promises(edit rng)
  }
}

type Move = need | pull | open | done | refit | take_back

// Makes random moves on one donor, each drawn from `moves`, and plans after each. A return checks
// that the promises can still be kept, and panics if they can't.
fn move_parts_about(seed: u32, count: Int, moves: [Move]) {
  var rng = random.new(seed), shop = Shop()
  shop.describe(description.parse(Bench.random(edit rng, 10).description("m")))
  shop.add_donor("d", "m")
  for n in 0..count {
    part = "p{rng.below(10)}"
    match moves[rng.below(moves.size)] {
      :need => shop.add_needs("j{n}", "m", [part]) catch _consumable {}
      :pull => shop.pull("d", part) catch _refusal {}
      :open => shop.set_aside("d", part) catch _refusal {}
      :done => if rng.choice(shop.donors[0].promises.keys()) is some(need) { shop.fulfill(need) }
      :refit => shop.refit("d", [part]) catch _refusal {}
      :take_back => shop.take_back("d", part) catch _refusal {}
    }

    shop.plan()
    shop.log_sheets()
    check_parts_and_sheets(shop.donors[0])
  }
}

// Nothing is left inside a part that's gone, and no sheet reaches under a gap that's closed.
fn check_parts_and_sheets(donor: Donor) {
  device = donor.device
  for id in device.ids().filter(id => device.is_fitted(id)) {
    if device.model.parts[id].assemblies.last() is some(outer) { expect device.is_here(outer) }
  }

  for _, promise in donor.promises {
    for sheet in promise.sheets { expect not gaps.hide_a_step(device, sheet) }
  }
}

test "no return upsets a promise, whatever was planned before or while the part was out" (
  seed: u32,
) {
  move_parts_about(seed, 60, [:need, :pull, :pull] + List.filled(3, Move.take_back))
}

test "no return upsets a promise in a donor that's also opened and refitted" (seed: u32) {
  usual = List.filled(4, Move.refit) + List.filled(4, Move.take_back)
  move_parts_about(seed, 120, [:need, :pull, :open, :done] + usual)
}

test "no other donor or route would add less to what the promised repairs spoil" (seed: u32) {
  var rng = random.new(seed)
  var world = World.random(edit rng)
  for n in 0..12 {
    need = Need { job: "j{n}", part: "p{rng.below(parts_in_model)}" }
    world.shop.add_needs(need.job, "m{n % 2}", [need.part]) catch _consumable { continue }
    before = copy world
    world.plan()
    at = world.shop.donors.find_where(donor => donor.promises.has(need)) else continue
    request = world.shop.requests().last() else panic("it's waiting")

    on = before.written_down(at)
    var opened = copy on
    opened.follow(ints(world.shop.donors[at].promises[need].first_sheet()))
    added = on.all().count(each => on.is_useful(each) and not opened.is_useful(each))
    expect before.options(request.kind).min() == added
  }
}
