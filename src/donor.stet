// A device that's kept for its parts, the promises that have been made from it, and where its parts
// went.
import json { Json }
import ./device {
  Damage, Device, Place, State, contents_are_here, left_steps_stay_good, still_spares,
}
import ./gaps
import ./handover { Handover, Row, Status, adds_corrected_rows, adds_rows, is_out_once }
import ./model { Model, PartId }
import ./promise { Need, Promise }
import ./route
import ./trust

// Something that the technician has found out about one part.
pub type Finding = passed | failed | destroyed | missing

// One way to get a part out of a donor as it lies now. `takes` are the parts that would leave.
pub data Removal { part: PartId, takes: List<PartId>, steps: List<PartId> }

// Why a part can't be offered.
pub type Obstacle =
  | gone
  | unsound(PartId)  // This part, which may be inside the one that's wanted, is bad.
  | promised(Need)   // It, or something inside it, is promised already.
  | doomed_by(Need)  // The steps that were promised for this need destroy it.
  | endangers(Need)  // Getting it out would destroy a part that's promised for this need.
  | fragile          // It can't come out whole.

// A promise keeps its steps, so that a plan that was printed yesterday is still safe to follow.
pub type Donor {
  pub readonly name: Text,
  pub readonly device: Device,
  pub readonly promises: Map<Need, Promise> = Map(),
  pub readonly history: List<Row> = [],
}
  claim every _, promise in @promises { promise.is_in_range(@device) }

  // A physical part is promised to only one job, and an assembly's promise covers all that's in it.
  // allow(slow-guard): a donor has at most one promise for each of its parts.
  claim every need, promise in @promises {
    every other_need, other in @promises {
      need == other_need or not promise.takes.any(id => other.takes.has(id))
    }
  }
  // allow(slow-guard): it's bounded by the parts of one device.
  claim every _, promise in @promises { @device.covers(promise.takes, promise.part) }

  // No promised part is gone, has failed a test or, unless it's a consumable, is destroyed.
  claim every _, promise in @promises {
    every id in promise.takes {
      state = @device.states[id]
      state.place != :gone
        and state.verdict != :failed
        and (not state.is_destroyed or @device.model.parts[id].is_consumable)
    }
  }

  // Every sheet of a promise follows the removal order, and destroys no promised part.
  // allow(slow-guard): a promise has a few sheets, each bounded by the parts of one device.
  claim every _, promise in @promises { promise.sheets_free(@device) }
  // allow(slow-guard): a promise has a few sheets, each bounded by the parts of one device.
  claim every _, promise in @promises {
    every _, other in @promises { promise.leaves_whole(@device, other.takes) }
  }

  // A part that has an `out` row is gone, and has no second one. A rejected part has failed.
  // allow(slow-guard): a donor's parts are seldom handed over more than once each.
  claim every row in @history { row.agrees_with(@device) }
  // allow(slow-guard): a donor has at most one `out` row for each of its parts.
  claim is_out_once(@history)

  // Only a handover adds rows, and only a return changes one. A correction makes a new Donor.
  claim every method except [pull, fulfill, take_back] { @history == old @history }

  // Apart from a return, nothing brings back a part that has failed, is gone or is destroyed.
  claim every method except [take_back] { @device.remembers(old @device) }

  // Only a finding can raise the trust in what a job is promised. Moving parts about can't.
  claim every method except [record] {
    every _, promise in old @promises {
      if promise.trust_in(old @device) returns before and promise.trust_in(@device) returns after {
        after <= before
      }
    }
  }

  // Only `promise` makes a promise. It's never altered, except to add a sheet.
  claim every method except [promise, add_sheet, log_sheets, keep_sheets] {
    every need, kept in @promises { (old @promises).get(need) == kept }
  }

pub Donor is Json

pub fn Donor.new(name: Str, take model: Model) -> Donor { Donor { name, device: Device(model) } }

pub fn Donor.part_name(self, id: PartId) -> Str { @device.model.parts[id].name }

// Returns the parts that a whole assembly would have, and that aren't among those `taken` with it.
pub fn Donor.lacking(self, assembly: PartId, taken: [PartId]) -> List<PartId> {
  model = @device.model
  model.ids().filter(id => {
    model.holds(assembly, id) and not model.parts[id].is_consumable and not taken.has(id)
  })
}

// Returns a need that one of these parts is promised for.
pub fn Donor.holder(self, ids: [PartId]) -> Need? {
  claim (result is none) == @are_unpromised(ids)

  for need, promise in @promises {
    if ids.any(id => promise.takes.has(id)) { return need }
  }

  none
}

// Returns a need whose parts these steps would destroy.
pub fn Donor.endangered_by(self, steps: [PartId]) -> Need? {
  claim (result is none) == every _, promise in @promises { @device.spares(steps, promise.takes) }

  for need, promise in @promises {
    if not @device.steps_spare(steps, promise.takes) { return need }
  }

  none
}

// Returns a need with a sheet that would destroy one of these parts.
fn Donor.threat_to(self, ids: [PartId]) -> Need? {
  claim (result is none) == every _, promise in @promises { promise.sheets_spare(@device, ids) }

  for need, promise in @promises {
    if not promise.leaves_whole(@device, ids) { return need }
  }

  none
}

// Returns what's left to do of a promise. If its part has come out by another route, no steps are
// needed. The promise still keeps them all, since someone may have them on paper.
pub fn Donor.outstanding(self, promise: Promise) -> Removal {
  claim result.part == promise.part and result.takes == promise.takes
  claim result.steps == @device.left_of(promise.first_sheet(), promise.part)
  claim if @can_follow(Removal { ..result, steps: promise.first_sheet() }) { @can_follow(result) }

  sheet = promise.first_sheet()
  proof left_steps_stay_good(@device, sheet, promise.part)
  steps = sheet.filter(id => @device.is_fitted(promise.part) and @device.is_fitted(id))
  Removal { part: promise.part, takes: promise.takes, steps }
}

// Returns the useful parts that the promised steps are going to destroy.
pub fn Donor.doomed(self) -> List<PartId> {
  @promises.values().flat_map(promise => @device.spoiled_by(@outstanding(promise).steps))
}

// The steps follow the removal order, end with the part out and destroy no promised part. What's
// taken includes all that's still inside the part.
pub spec fn Donor.can_follow(self, removal: Removal) -> Bool {
  removal.part < @device.states.size
    and @device.has_parts(removal.takes)
    and @device.has_parts(removal.steps)
    and @device.frees(removal.steps, removal.part)
    and @device.covers(removal.takes, removal.part)
    and every _, promise in @promises { @device.spares(removal.steps, promise.takes) }
}

// The removal can be followed, and takes this part with nothing but what's inside it. A part that's
// already out needs no steps.
pub spec fn Donor.gets_out(self, removal: Removal, part: PartId) -> Bool {
  removal.part == part
    and @can_follow(removal)
    and (@device.is_fitted(part) or removal.steps.is_empty())
    and every id in removal.takes { @device.inside(id, part) }
}

pub spec fn Donor.are_unpromised(self, ids: [PartId]) -> Bool {
  every _, promise in @promises { not ids.any(id => promise.takes.has(id)) }
}

// The removal yields good parts that no other job has, whichever repair is done first.
pub spec fn Donor.can_promise(self, removal: Removal) -> Bool {
  @can_follow(removal)
    and @are_unpromised(removal.takes)
    and (every id in removal.takes { @device.is_sound(id) })
    and @device.spares(removal.steps, removal.takes)
    and every _, promise in @promises { promise.sheets_spare(@device, removal.takes) }
}

// Finds a removal that spares `must_spare`, if that's possible. If it isn't, the Obstacle is the
// promise that's in the way, or :fragile. It spares `hoped_for` too, where that costs nothing.
fn Donor.find_removal(self, part: PartId, must_spare: [PartId], hoped_for: [PartId] = []) -> Removal
    fails Obstacle {
  proved require @device.has_parts(must_spare)
  claim if succeeds { @gets_out(result, part) }
  claim if succeeds {
    every id in must_spare {
      not (@device.is_useful(id) and @device.ruins(result.steps, id))
    }
  }

  reserved = @promises.values().flat_map(promise => promise.takes)
  prove every _, promise in @promises {
    every id in promise.takes { reserved.has(id) }
  }

  spared = (must_spare + reserved).filter(id => @device.is_useful(id))
  if route.find(@device, part, spared, @doomed(), hoped_for) is some(steps) {
    return Removal { part, takes: @device.contents(part), steps }
  }

  careless = route.find(@device, part, must_spare.filter(id => @device.is_useful(id)))
    else fail Obstacle.fragile
  fail Obstacle.endangers(@endangered_by(careless) else panic("only a promise stopped this route"))
}

// Finds a removal that could be promised to a job.
pub fn Donor.offer(self, part: PartId) -> Removal fails Obstacle {
  claim if succeeds { @gets_out(result, part) and @can_promise(result) }

  if not @device.is_here(part) { fail Obstacle.gone }
  takes = @device.contents(part)
  if takes.first_where(id => not @device.is_sound(id)) is some(bad) { fail Obstacle.unsound(bad) }
  if @holder(takes) is some(need) { fail Obstacle.promised(need) }
  if @threat_to(takes) is some(need) { fail Obstacle.doomed_by(need) }
  @find_removal(part, takes)
}

// Finds a removal for a part that the technician chose, even if it's bad or can't come out whole.
pub fn Donor.removal(self, part: PartId) -> Removal fails Obstacle {
  claim if succeeds { @gets_out(result, part) }

  // Someone who asks for a failed part or a consumable may mean to mend it, or to use it again.
  contents = @device.contents(part)
  hoped_for = contents.filter(id => {
    state = @device.states[id]
    is_asked_for_consumable = id == part and @device.model.parts[id].is_consumable
    (state.verdict == :failed or is_asked_for_consumable) and not state.is_destroyed
  })

  @find_removal(part, contents, hoped_for) catch Obstacle.fragile {
    @find_removal(part, [], hoped_for)
  }
}

pub fn Donor.promise(edit self, need: Need, removal: Removal) {
  proved require @can_promise(removal)
  claim @promises.get(need)
    == Promise { part: removal.part, takes: removal.takes, sheets: [removal.steps] }
  claim every other: Need {
    other == need or @promises.get(other) == (old @promises).get(other)
  }

  @promises[need] = Promise { part: removal.part, takes: removal.takes, sheets: [removal.steps] }
}

// The promises are those of `before`, and have lost none of their sheets. Nothing else has changed.
pub spec fn Donor.only_adds_sheets(self, before: Donor) -> Bool {
  @name == before.name
    and @device == before.device
    and @history == before.history
    and (every need, _ in @promises { before.promises.has(need) })
    and every need, was in before.promises {
      @promises.get(need) is some(now)
        and now.part == was.part
        and now.takes == was.takes
        and now.first_sheet() == was.first_sheet()
        and every sheet in was.sheets { now.sheets.has(sheet) }
    }
}

// Each sheet that a plan would print now is on record.
pub spec fn Donor.has_logged_sheets(self) -> Bool {
  every _, promise in @promises {
    promise.sheets.has(@device.left_of(promise.first_sheet(), promise.part))
  }
}

// Logs that what's left to do of each promise has been printed.
pub fn Donor.log_sheets(edit self) {
  claim @only_adds_sheets(old self) and @has_logged_sheets()

  needs = @promises.keys()
  for at, need in needs {
    invariant @only_adds_sheets(old self)
    invariant every done in needs[..at] {
      @promises.get(done) is some(promise)
        and promise.sheets.has(@device.left_of(promise.first_sheet(), promise.part))
    }

    @add_sheet(need, @outstanding(@promises[need]).steps)
  }
}

// Takes over the sheets that this donor had at a `later` time, which has been undone. One that's no
// longer right left out work that's been undone too, and is forgotten.
pub fn Donor.keep_sheets(edit self, later: Donor) {
  claim @only_adds_sheets(old self)

  for need, printed in later.promises {
    invariant @only_adds_sheets(old self)

    promise = copy (@promises.get(need) else continue)
    foreseen = @device.spoiled_by(promise.first_sheet())
    for sheet in printed.sheets[1..] {
      if @is_sheet_safe(sheet, promise.part, @device, foreseen) { @add_sheet(need, sheet) }
    }
  }
}

fn Donor.add_sheet(edit self, need: Need, sheet: [PartId]) {
  proved require @promises.get(need) is some(promise)
    and @device.has_parts(sheet)
    and @device.frees(sheet, promise.part)
  proved require every _, other in @promises { @device.spares(sheet, other.takes) }
  claim @only_adds_sheets(old self) and @promises[need].sheets.has(sheet)

  @promises[need].sheets.push_unique(sheet)
}

pub fn Donor.release(edit self, needs: [Need]) {
  claim every need: Need {
    @promises.get(need) == if needs.has(need) { none } else { (old @promises).get(need) }
  }

  @promises.retain((need, _) => not needs.has(need))
}

// Logs that the steps that were promised for this need have been followed.
pub fn Donor.fulfill(edit self, need: Need, handover: Handover) {
  require @promises.has(need)
  proved require @device.model.is_well_formed()

  // The job gets the part and all that's still inside it, and every other promise stands.
  claim every id in 0..@device.states.size {
    if (old @device).inside(id, (old @promises)[need].part) { @device.states[id].place == :gone }
  }

  // Nothing is destroyed for the sake of a part that was already out.
  claim (old @device).is_fitted((old @promises)[need].part)
    or every id, was in (old @device).states { @device.states[id].is_destroyed == was.is_destroyed }

  claim @device.is_left_by(
    old @device,
    (old self).outstanding((old @promises)[need]).steps,
    (old @promises)[need].takes,
  )
  claim adds_rows(@history, old @history, old @device, (old @promises)[need].takes)
  claim not @promises.has(need)
  claim every other, kept in old @promises { other == need or @promises.get(other) == kept }

  removal = @outstanding(@promises[need])
  @promises.retain((other, _) => other != need)
  @pull(removal, handover)
}

pub fn Donor.pull(edit self, removal: Removal, handover: Handover) {
  proved require @can_follow(removal), @are_unpromised(removal.takes)
  proved require @device.model.is_well_formed()
  proved require @device.is_here(removal.part)
  proved require every id in removal.takes {
    @device.is_here(id) or @device.inside(id, removal.part)
  }

  // Taking an assembly takes all that's still inside it, and every promise stands.
  claim every id in 0..@device.states.size {
    if (old @device).inside(id, removal.part) { @device.states[id].place == :gone }
  }

  claim @promises == old @promises

  // A part that's outside the removal stays as it was.
  claim @device.is_left_by(old @device, removal.steps, removal.takes)
  claim adds_rows(@history, old @history, old @device, removal.takes)

  prove every id in removal.takes { @device.is_here(id) } by {
    contents_are_here(@device, id, removal.part)
  }

  @device.take_apart(removal.steps)
  @history.append(handover.rows(@name, @device, removal.takes))
  @device.mark_gone(removal.takes)
  proof steps_stay_good(@device, old @device, @promises)
}

// Why a part has come back: `return` logs one that's unused, and `reject` one that proved bad.
pub type ReturnReason = unused | rejected

// Returns the row of a part that's been handed over, and hasn't come back.
pub fn Donor.out_row(self, part_name: Str) -> read Row? {
  @history.first_where(row => row.is_out(part_name))
}

// Returns a part that's out, and those inside it that are still out from the same handover.
pub fn Donor.coming_back(self, part: PartId) -> List<PartId> {
  claim @device.has_parts(result)
  claim every id in 0..@device.states.size { result.has(id) == @comes_back(id, part) }

  named = @out_row(@part_name(part)) else return []
  @device.ids().filter(id => {
    @device.model.holds(part, id) and @out_row(@part_name(id))?.handover == named.handover
  })
}

// Today's model puts `id` in `part`, or it's that part, and both are out from one handover.
spec fn Donor.comes_back(self, id: PartId, part: PartId) -> Bool {
  opaque
  parts = @device.model.parts
  id < parts.size
    and part < parts.size
    and (id == part or parts[id].assemblies.has(part))
    and any row in @history {
      row.is_out(parts[id].name) and any named in @history {
        named.is_out(parts[part].name) and named.handover == row.handover
      }
    }
}

// Returns the rows of those parts, in the order that they were added.
pub fn Donor.rows_coming_back(self, part: PartId) -> List<Row> {
  claim every row: Row {
    result.has(row) == (@history.has(row) and @closes(row, part))
  }

  ids = @coming_back(part)
  @history.filter(row => ids.any(id => row.is_out(@part_name(id))))
}

// This is the `out` row of a part that comes back with `part`.
pub spec fn Donor.closes(self, row: Row, part: PartId) -> Bool {
  opaque
  any id, each in @device.model.parts { @comes_back(id, part) and row.is_out(each.name) }
}

// It left in its assembly, and that's coming back too.
spec fn Donor.comes_back_fitted(self, id: PartId, part: PartId) -> Bool {
  each = @device.model.parts.get(id) else return false
  id != part
    and (any row in @history { row.is_out(each.name) and row.was_fitted })
    and each.assemblies.last() is some(assembly)
    and @comes_back(assembly, part)
}

// This is `before` once `part` has come back. Nothing that failed or was destroyed is mended, and
// no other part, row or promise has changed.
pub spec fn Donor.has_taken_back(self, before: Donor, part: PartId, reason: ReturnReason) -> Bool {
  opaque
  @name == before.name
    and @promises == before.promises
    and @device.model == before.device.model
    and @device.damage == before.device.damage
    and (every id, was in before.device.states {
      place: Place = if before.comes_back_fitted(id, part) { :fitted } else { :loose }
      @device.states[id] == State {
        place: if before.comes_back(id, part) { place } else { was.place },
        verdict: if reason == :rejected and id == part { :failed } else { was.verdict },
        is_destroyed: was.is_destroyed,
      }
    })
    and @history.size == before.history.size
    and every at, was in before.history {
      is_bad = reason == :rejected and was.part == before.device.model.parts.get(part)?.name
      status: Status = if is_bad { :rejected } else { :returned }
      @history[at] == if before.closes(was, part) { Row { ..was, status } } else { was }
    }
}

// Logs that a part has come back, with all that comes with it. If it proved bad, it alone fails.
pub fn Donor.take_back(edit self, part: PartId, reason: ReturnReason) {
  proved require @device.model.is_well_formed()
  proved require part < @device.states.size and @out_row(@part_name(part)) is not none
  claim @has_taken_back(old self, part, reason)

  // A part only comes back if it was handed over, and that uses up its row for good.
  claim every id, was in (old @device).states {
    if was.place == :gone and @device.is_here(id) {
      any at, row in old @history { row.is_out(@part_name(id)) and @history[at].status != :out }
    }
  }

  claim every at, row in old @history { row.status == :out or @history[at] == row }

  spec before = self
  ids = @coming_back(part)
  fitted = ids.filter(id => {
    id != part
      and @out_row(@part_name(id))?.was_fitted == true
      and @device.model.parts[id].assemblies.last() is some(assembly)
      and ids.has(assembly)
  })

  prove ids.has(part)
  prove every id in ids { not @device.is_here(id) }
  prove every _, promise in @promises {
    every id in promise.takes { not ids.has(id) }
  }

  rows = @rows_coming_back(part)
  rejected: Text? = if reason == :rejected { @part_name(part) } else { none }
  @history = @history.map(row => if rows.has(row) { row.closed(rejected) } else { row })
  @device.mark_returned(ids, fitted)
  if reason == :rejected { @device.mark_failed(part) }
  prove every id, was in before.device.states { ids.has(id) or @device.states[id] == was }

  // The parts lie as if they'd only been set aside, and are joined to nothing that stayed. That
  // rests on the donor's whole past, which no claim describes, so it's checked.
  if not can_keep(@device, @promises) { panic("a part that comes back is in no promise's way") }
}

// Says whether each promise takes all that's in its part, by steps that can be followed safely.
fn can_keep(device: Device, promises: Map<Need, Promise>) -> Bool {
  claim result == every _, promise in promises {
    device.covers(promise.takes, promise.part)
      and promise.sheets_free(device)
      and every _, other in promises { promise.sheets_spare(device, other.takes) }
  }

  promises.all((_, promise) => {
    device.contents(promise.part).all(id => promise.takes.has(id)) and promise.sheets.all(sheet => {
      device.steps_free(sheet, promise.part)
        and promises.all((_, other) => device.steps_spare(sheet, other.takes))
    })
  })
}

pub fn Donor.set_aside(edit self, steps: [PartId]) {
  proved require every _, promise in @promises { @device.spares(steps, promise.takes) }
  claim @promises == old @promises
  claim @device.is_left_by(old @device, steps, [])

  @device.take_apart(steps)
  proof steps_stay_good(@device, old @device, @promises)
}

// Puts parts back in their places, and withdraws the promises that this spoils.
pub fn Donor.refit(edit self, ids: [PartId]) {
  proved require every id in ids { @device.can_refit(id) }
  claim @device.is_refitted(old @device, ids)

  // No job is handed a part that wasn't promised to it, even inside one that was lifted clear.
  claim every _, promise in @promises {
    every id in promise.takes { @device.covers(promise.takes, id) }
  }

  before = copy self
  @device.refit(ids)
  @promises.retain((_, promise) => before.outlasts_refit(promise, @device))
}

// Says whether all of a promise's sheets are still right in the `refitted` device.
fn Donor.outlasts_refit(self, promise: Promise, refitted: Device) -> Bool {
  claim if result {
    (every id in promise.takes { refitted.covers(promise.takes, id) })
      and promise.sheets_free(refitted)
      and every _, other in @promises { promise.sheets_spare(refitted, other.takes) }
  }

  // A part may have gone into one that was lifted out of the promised assembly, so each is checked.
  promise.takes.all(id => refitted.contents(id).all(inner => promise.takes.has(inner)))
    and promise.sheets.all(
      sheet => @is_sheet_safe(sheet, promise.part, refitted, @device.spoiled_by(sheet))
    )
}

// Says whether a sheet gets this part out of `device`, and destroys no promised part. Of the other
// useful parts, it may only destroy the `foreseen` ones.
fn Donor.is_sheet_safe(
  self,
  sheet: [PartId],
  part: PartId,
  device: Device,
  foreseen: [PartId],
) -> Bool {
  claim if result {
    device.has_parts(sheet)
      and device.frees(sheet, part)
      and every _, other in @promises { device.spares(sheet, other.takes) }
  }

  device.steps_free(sheet, part)
    and not gaps.hide_a_step(device, sheet)
    and @promises.all((_, other) => device.steps_spare(sheet, other.takes))
    and device.spoiled_by(sheet).all(id => foreseen.has(id))
}

// Bad news about a part withdraws the promise that it belongs to.
pub fn Donor.record(edit self, id: PartId, finding: Finding) {
  claim if finding == :failed { @device.states[id].verdict == :failed }
  claim if finding == :destroyed { @device.states[id].is_destroyed }

  // A missing assembly takes what's still inside it. No other part's record changes.
  claim every other, was in (old @device).states {
    if finding == :missing and (old @device).inside(other, id) {
      @device.states[other] == State { ..was, place: :gone }
    } else {
      other == id or @device.states[other] == was
    }
  }

  claim every need, promise in old @promises {
    if promise.takes.all(taken => @device.is_sound(taken)) { @promises.get(need) == promise }
  }

  match finding {
    :passed => @device.mark_passed(id)
    :failed => @device.mark_failed(id)
    :destroyed => @device.mark_destroyed(id)
    :missing => @device.mark_gone(@device.contents(id))
  }

  proof steps_stay_good(@device, old @device, @promises)
  @promises.retain((_, promise) => promise.takes.all(taken => @device.is_sound(taken)))
}

pub fn Donor.add_damage(edit self, take damage: Damage) {
  claim @device.damage.has(old damage) and @device.states == (old @device).states
  claim @promises == old @promises

  // This is about the very scores that `show` and `plan` use.
  claim every id in 0..@device.states.size {
    if trust.of(old @device, id) returns before and trust.of(@device, id) returns after {
      after <= before
    }
  }

  @device.add_damage(damage)
  proof steps_stay_good(@device, old @device, @promises)
}

// The steps that were promised may be wrong under the new description, so no promise is kept.
// Any new rows are added at `number`.
pub fn Donor.revised(self, take model: Model, number: Int) -> Donor {
  proved require model.is_well_formed()
  claim result.name == @name and result.promises.is_empty()
  claim adds_corrected_rows(result.history, @history, @device, result.device)
  claim result.device.model == old model
  claim result.device.corrects(@device) and result.device.recalls(@device)

  device = @device.revised(model)
  history = handover.corrected_rows(@history, @device, device, number)
  Donor { name: @name, device, history }
}

// No promise hands over a part that's out, or one that was rejected, even inside an assembly.
pub proof fn never_promised(donor: Donor, row: Row) {
  require donor.history.has(row), row.status != :returned
  claim donor.device.model.find_part(row.part) is some(id) and donor.are_unpromised([id])
}

// Taking parts out of a device can't make a promise's steps impossible, or more harmful.
proof fn steps_stay_good(now: Device, before: Device, promises: Map<Need, Promise>) {
  require now.comes_from(before)
  require every _, promise in promises { before.covers(promise.takes, promise.part) }
  require every _, promise in promises { promise.sheets_free(before) }
  require every _, promise in promises {
    every _, other in promises { promise.sheets_spare(before, other.takes) }
  }

  claim every _, promise in promises { now.covers(promise.takes, promise.part) }

  claim every _, promise in promises { promise.sheets_free(now) }

  claim every _, promise in promises {
    every _, other in promises { promise.sheets_spare(now, other.takes) }
  } by {
    prove every sheet in promise.sheets { now.spares(sheet, other.takes) } by {
      still_spares(now, before, sheet, other.takes)
    }
  }
}
