// A slow, plain model of the whole shop: its benches, jobs, promises and history. It runs no
// command, and calls none of the program's code.
import ../bench { Bench }
import ./printout { Sheet }

pub const model_count = 2

// `sheet` is what the plan printed when it made the promise, and `reprints` what later plans did.
pub data Promise { job: Int, part: Int, donor: Int, sheet: Sheet, reprints: List<Sheet> = [] }

pub fn Promise.sheets(self) -> List<Sheet> { [@sheet] + @reprints }

pub data Job { number: Int, parts: List<Int> }

// A job's `part` is served by `piece`, which is in the assembly of one of its promises.
pub data Included { part: Int, piece: Int, promise: Promise }

// A part that was handed over. `job` is none for a pull.
pub data Handed {
  donor: Int,
  piece: Int,
  job: Int?,
  need: Int?,  // The part that the job was waiting for, if this served one.
  bag: Int,    // Parts that leave together share a bag.
  was_attached: Bool,
  status: Text = "out",
  is_scrapped: Bool = false,
}

fn Handed.is_out_of(self, donor: Int) -> Bool {
  @donor == donor and @status == "out" and not @is_scrapped
}

// Donor n is named dn and lies on bench n. It's of model m0 or m1 by turns, and so is job jn.
pub data World {
  designs: List<Bench>,
  benches: Map<Int, Bench> = Map(),
  jobs: List<Job> = [],
  promises: List<Promise> = [],
  history: List<Handed> = [],
}

// Donors and their models

pub fn World.add(edit self, donor: Int) { @benches[donor] = @designs[donor % model_count] }

pub fn World.scrap(edit self, donor: Int) {
  @benches.retain((each, _) => each != donor)  // This keeps them oldest first.
  @promises.retain(promise => promise.donor != donor)
  for edit each in @history {
    if each.donor == donor { each.is_scrapped = true }
  }
}

pub fn World.has_part(self, donor: Int, part: Int) -> Bool {
  @benches.get(donor) is some(on) and on.pieces.get(part) is some(piece) and not piece.is_gone
}

pub fn World.can_log(self, finding: Str, donor: Int, part: Int) -> Bool {
  if not @has_part(donor, part) { return false }
  piece = @benches[donor].pieces[part]
  not (finding == "passed" and (piece.has_failed or piece.is_broken))
}

pub fn World.log(edit self, finding: Str, donor: Int, part: Int) {
  edit on = @benches[donor]
  match finding {
    "passed" => on.pieces[part].has_passed = true
    "failed" => on.pieces[part].has_failed = true
    "broke" => on.pieces[part].is_broken = true
    else => on.carry_off(part)
  }

  bad = on.all().filter(n => not on.is_sound(n))
  @promises.retain(each => each.donor != donor or not each.sheet.takes.any(n => bad.has(n)))
}

fn World.donors_of(self, model: Int) -> List<Int> {
  @benches.keys().filter(donor => donor % model_count == model)
}

// A correction can't drop a part that a donor or a job mentions.
pub fn World.can_correct(self, model: Int, design: Bench) -> Bool {
  waited_for = @jobs.filter(job => job.number % model_count == model).flat_map(job => job.parts)
  mentioned = @donors_of(model).flat_map(donor => @benches[donor].all()) + waited_for
  mentioned.all(n => n < design.pieces.size)
}

pub fn World.correct(edit self, model: Int, design: Bench) {
  donors = @donors_of(model)
  @designs[model] = design
  for donor in donors {
    now = @benches[donor].rebuilt(design)
    @history.extend(@stowaways(donor, now))
    @benches[donor] = now
  }

  @promises.retain(promise => not donors.has(promise.donor) and promise.job % model_count != model)
}

// Returns the parts that turn out to be in a bag that's out, now that a donor is `rebuilt`. Each
// hangs from the nearest part above it that was known to be gone.
fn World.stowaways(self, donor: Int, rebuilt: Bench) -> List<Handed> {
  known = @benches[donor].all().filter(n => not @has_part(donor, n))
  rebuilt.listing.filter(n => rebuilt.pieces[n].is_gone and not known.has(n)).filter_map(piece => {
    host = try rebuilt.assemblies(piece).first_where(outer => known.has(outer))
    handed = try @history.first_where(each => each.is_out_of(donor) and each.piece == host)
    Handed { donor, piece, job: handed.job, need: none, bag: handed.bag, was_attached: true }
  })
}

// Jobs

pub fn World.can_need(self, job: Int, part: Int) -> Bool {
  @designs[job % model_count].pieces.get(part) is some(piece) and not piece.is_consumable
}

pub fn World.need(edit self, job: Int, part: Int) {
  if @waiting_parts(job).is_empty() { @jobs.push(Job { number: job, parts: [] }) }
  @wait_for(job, part)
}

fn World.wait_for(edit self, job: Int, part: Int) {
  for edit each in @jobs {
    if each.number == job { each.parts.push_unique(part) }
  }
}

pub fn World.waiting_parts(self, job: Int) -> List<Int> {
  @jobs.filter(each => each.number == job).flat_map(each => each.parts)
}

pub fn World.stop_waiting(edit self, job: Int, parts: [Int]) {
  @withdraw(job, parts)
  for edit each in @jobs {
    if each.number == job { each.parts.retain(part => not parts.has(part)) }
  }

  @jobs.retain(each => not each.parts.is_empty())
}

// Promises

pub fn World.promise_for(self, job: Int, part: Int) -> Promise? {
  @promises.first_where(each => each.job == job and each.part == part)
}

fn World.promises_from(self, donor: Int) -> List<Promise> {
  @promises.filter(promise => promise.donor == donor)
}

fn World.reserved(self, donor: Int) -> List<Int> {
  @promises_from(donor).flat_map(promise => promise.sheet.takes)
}

pub fn World.jobs_holding(self, donor: Int, parts: [Int]) -> List<Int> {
  holders = @promises_from(donor).filter(promise => promise.sheet.takes.any(n => parts.has(n)))
  Set.of(holders.map(promise => promise.job)).keys().sorted()
}

// A promise can be trusted as far as all that the job will be handed.
pub fn World.trust_in(self, promise: Promise) -> Int {
  @benches[promise.donor].trust(promise.sheet.target, promise.sheet.takes)
}

pub fn World.fits(self, job: Int, part: Int, donor: Int, piece: Int) -> Bool {
  wanted = @designs[job % model_count].pieces[part]
  offered = @benches[donor].pieces[piece]
  (job % model_count == donor % model_count and part == piece)
    or (wanted.has_group and offered.has_group and wanted.group == offered.group)
}

pub fn World.withdraw(edit self, job: Int, parts: [Int]) {
  @promises.retain(promise => promise.job != job or not parts.has(promise.part))
}

// Returns the pieces in a job's promised assemblies that could serve this part, and aren't `used`.
// In each assembly, the part's namesake comes first, and then the rest as they're listed.
pub fn World.spares_for(self, job: Int, part: Int, used: [Included]) -> List<Included> {
  promises = @designs[job % model_count].assemblies(part).filter_map(n => @promise_for(job, n))
  promises.flat_map(promise => {
    on = @benches[promise.donor]
    on.listing
      .filter(n => promise.sheet.takes.has(n))
      .sorted_by(n => n != part)
      .filter(
        n => n != promise.sheet.target and not used.any(u => u.promise == promise and u.piece == n)
      )
      .filter(n => on.is_useful(n) and @fits(job, part, promise.donor, n))
      .map(piece => Included { part, piece, promise })
  })
}

pub fn World.included(self, job: Int) -> List<Included> {
  var used = List<Included>()
  design = @designs[job % model_count]
  unpromised = @waiting_parts(job).filter(n => @promise_for(job, n) is none)
  for part in unpromised.sorted_by(n => design.assemblies(n).size) {
    if @spares_for(job, part, used).first() is some(spare) { used.push(spare) }
  }

  used
}

// Returns the promise of the assembly that this part comes with.
pub fn World.carrier(self, job: Int, part: Int) -> Promise? {
  @included(job).first_where(each => each.part == part)?.promise
}

// Removals and handovers

// Says whether no order of removals frees this part and spares all that's promised. A part that
// could come out whole, but for a promise, has to come out whole.
pub fn World.is_walled_in(self, donor: Int, part: Int) -> Bool {
  // A correction may have put something over a part that was taken out, which is then like any gap.
  var on = copy @benches[donor]
  on.cover_gaps()

  whole = on.contents(part).filter(n => on.is_useful(n))
  var spared = @reserved(donor).filter(n => on.is_useful(n))
  if on.least_loss(part, whole) is not none { spared.extend(whole) }
  on.least_loss(part, spared) is none
}

// Each step takes out a part that's still attached, and together they free the target and harm no
// promised part.
pub fn World.take_steps(edit self, donor: Int, sheet: Sheet) {
  reserved = @reserved(donor)
  edit on = @benches[donor]
  if not on.pieces[sheet.target].is_attached { expect sheet.steps.is_empty() }
  for step in sheet.steps {
    expect on.pieces[step].is_attached
    on.follow([step])
  }

  expect not on.pieces[sheet.target].is_attached
  expect reserved.all(n => on.is_sound(n))
}

// Carries off what the sheet takes, if anything, and writes that in the history.
pub fn World.hand_over(edit self, donor: Int, sheet: Sheet, promise: Promise?) {
  bag = @history.size
  for piece in @benches[donor].listing.filter(n => sheet.takes.has(n)) {
    expect not @history.any(each => each.is_out_of(donor) and each.piece == piece)
    was_attached = @benches[donor].pieces[piece].is_attached
    need = @need_served(promise, piece)
    @history.push(Handed { donor, piece, job: promise?.job, need, bag, was_attached })
  }

  carry_off(edit @benches[donor], sheet)
}

fn World.need_served(self, promised: Promise?, piece: Int) -> Int? {
  promise = try promised
  if piece == promise.sheet.target { return promise.part }
  @included(promise.job).first_where(each => each.promise == promise and each.piece == piece)?.part
}

fn carry_off(edit on: Bench, sheet: Sheet) {
  for n in sheet.takes {
    expect not on.pieces[n].is_gone and on.contents(n).all(inner => sheet.takes.has(inner))
  }

  for n in sheet.takes { on.carry_off(n) }
}

// Does a promised repair from one of its sheets, and checks that it gets what it was promised.
pub fn repair(edit on: Bench, promise: Promise, sheet: Sheet) {
  on.follow(sheet.steps)
  expect not on.pieces[promise.sheet.target].is_attached
  expect promise.sheet.takes.all(n => on.is_sound(n))
  carry_off(edit on, promise.sheet)
}

// Returns, refits and undo

// Returns the rows of this part, and of what belongs in it and is in the same bag.
pub fn World.coming_back(self, donor: Int, part: Int) -> List<Handed> {
  out = @history.filter(each => each.is_out_of(donor))
  named = out.first_where(each => each.piece == part) else return []
  out.filter(each => {
    each.bag == named.bag
      and (each.piece == part or @benches[donor].assemblies(each.piece).has(part))
  })
}

// Returns the job and the need that each of the parts coming back had served.
pub fn World.served_by(self, donor: Int, part: Int) -> List<(Int, Int)> {
  @coming_back(donor, part).filter_map(each => (try each.job, try each.need))
}

pub fn World.take_back(edit self, donor: Int, part: Int) {
  back = @coming_back(donor, part)
  pieces = back.map(each => each.piece)
  for edit each in @history {
    if not back.has(each) { continue }
    each.status = "returned"
    edit piece = @benches[donor].pieces[each.piece]
    piece.is_gone = false
    piece.is_attached = each.was_attached and piece.assembly is some(outer) and pieces.has(outer)
  }
}

pub fn World.reject(edit self, donor: Int, part: Int) {
  for (job, need) in @served_by(donor, part) {
    if @waiting_parts(job).is_empty() { @jobs.insert(0, Job { number: job, parts: [] }) }
    @wait_for(job, need)
  }

  row = @history.find_where(each => each.is_out_of(donor) and each.piece == part)
    else panic("the part is out")
  @take_back(donor, part)
  @history[row].status = "rejected"
  @benches[donor].pieces[part].has_failed = true
}

// Returns the promises that this spoils.
pub fn World.refit(edit self, donor: Int, parts: [Int]) -> List<Promise> {
  before = copy @benches[donor]
  @benches[donor].refit(parts)
  spoiled = @promises_from(donor).filter(promise => {
    not promise.sheets().all(sheet => {
      foreseen = before.losses(sheet.steps) else panic("the sheet was right")
      can_follow(sheet, @benches[donor], foreseen)
    })
  })

  @promises.retain(promise => not spoiled.has(promise))
  spoiled
}

// Tries a sheet on a bench, where it may only break the `foreseen` useful parts.
fn can_follow(sheet: Sheet, on: Bench, foreseen: [Int]) -> Bool {
  losses = on.losses(sheet.steps) else return false
  (sheet.steps.has(sheet.target) or on.is_set_aside(sheet.target))
    and sheet.takes.flat_map(n => on.contents(n)).all(n => sheet.takes.has(n))
    and losses.all(n => foreseen.has(n))
}

// Goes back to an `earlier` world. The sheets that were printed since are still on the bench, apart
// from any that would now be blocked, or would break more than the first sheet.
pub fn World.undo(edit self, take earlier: World) {
  later = replace(edit self, earlier)
  for edit promise in @promises {
    on = @benches[promise.donor]
    foreseen = on.losses(promise.sheet.steps) else panic("the sheet was right")
    for sheet in (later.promise_for(promise.job, promise.part) else continue).reprints {
      if can_follow(sheet, on, foreseen) { promise.reprints.push_unique(sheet) }
    }
  }
}

// Printing a sheet again isn't a change that can be undone.
pub fn World.without_reprints(self) -> World {
  World { ..self, promises: @promises.map(each => Promise { ..each, reprints: [] }) }
}
