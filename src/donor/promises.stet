// Offers a donor's parts, promises them to jobs, and lets them go again.
part of donor

// Finds a removal that could be promised to a job.
pub fn Donor.offer(self, part: PartId) -> Removal fails Obstacle {
  claim if succeeds { @gets_out(result, part) and @can_promise(result) }

  if not @device.is_here(part) { fail Obstacle.gone }
  takes = @device.contents(part)
  if takes.first_where(id => not @device.is_sound(id)) is some(bad) { fail Obstacle.unsound(bad) }
  if @holder(takes) is some(need) { fail Obstacle.promised(need) }
  if @threat_to(takes) is some(need) { fail Obstacle.doomed_by(need) }
  @find_removal(part, takes)
}

pub fn Donor.promise(edit self, need: Need, removal: Removal) {
  proved require @can_promise(removal)
  claim @promises.get(need)
    == Promise { part: removal.part, takes: removal.takes, sheets: [removal.steps] }
  claim every other: Need {
    other == need or @promises.get(other) == (old @promises).get(other)
  }

  @promises[need] = Promise { part: removal.part, takes: removal.takes, sheets: [removal.steps] }
}

pub fn Donor.release(edit self, needs: [Need]) {
  claim every need: Need {
    @promises.get(need) == if needs.has(need) { none } else { (old @promises).get(need) }
  }

  @promises.retain((need, _) => not needs.has(need))
}

// Logs that the steps that were promised for this need have been followed.
pub fn Donor.fulfill(edit self, need: Need, handover: Handover) {
  require @promises.has(need)
  proved require @device.model.is_well_formed()

  // The job gets the part and all that's still inside it, and every other promise stands.
  claim every id in 0..@device.states.size {
    if (old @device).inside(id, (old @promises)[need].part) { @device.states[id].place == :gone }
  }

  // Nothing is destroyed for the sake of a part that was already out.
  claim (old @device).is_fitted((old @promises)[need].part)
    or every id, was in (old @device).states { @device.states[id].is_destroyed == was.is_destroyed }

  claim @device.is_left_by(
    old @device,
    (old self).outstanding((old @promises)[need]).steps,
    (old @promises)[need].takes,
  )
  claim adds_rows(@history, old @history, old @device, (old @promises)[need].takes)
  claim not @promises.has(need)
  claim every other, kept in old @promises { other == need or @promises.get(other) == kept }

  removal = @outstanding(@promises[need])
  @promises.retain((other, _) => other != need)
  @pull(removal, handover)
}

// Returns a need that one of these parts is promised for.
pub fn Donor.holder(self, ids: [PartId]) -> Need? {
  claim (result is none) == @are_unpromised(ids)

  for need, promise in @promises {
    if ids.any(id => promise.takes.has(id)) { return need }
  }

  none
}

// Returns a need whose parts these steps would destroy.
pub fn Donor.endangered_by(self, steps: [PartId]) -> Need? {
  claim (result is none) == every _, promise in @promises { @device.spares(steps, promise.takes) }

  for need, promise in @promises {
    if not @device.steps_spare(steps, promise.takes) { return need }
  }

  none
}

// Returns a need with a sheet that would destroy one of these parts.
fn Donor.threat_to(self, ids: [PartId]) -> Need? {
  claim (result is none) == every _, promise in @promises { promise.sheets_spare(@device, ids) }

  for need, promise in @promises {
    if not promise.leaves_whole(@device, ids) { return need }
  }

  none
}

// Returns the useful parts that the promised steps are going to destroy.
pub fn Donor.doomed(self) -> List<PartId> {
  @promises.values().flat_map(promise => @device.spoiled_by(@outstanding(promise).steps))
}

// Returns the parts that a whole assembly would have, and that aren't among those `taken` with it.
pub fn Donor.lacking(self, assembly: PartId, taken: [PartId]) -> List<PartId> {
  model = @device.model
  model.ids().filter(id => {
    model.holds(assembly, id) and not model.parts[id].is_consumable and not taken.has(id)
  })
}

// The removal yields good parts that no other job has, whichever repair is done first.
pub spec fn Donor.can_promise(self, removal: Removal) -> Bool {
  @can_follow(removal)
    and @are_unpromised(removal.takes)
    and (every id in removal.takes { @device.is_sound(id) })
    and @device.spares(removal.steps, removal.takes)
    and every _, promise in @promises { promise.sheets_spare(@device, removal.takes) }
}

pub spec fn Donor.are_unpromised(self, ids: [PartId]) -> Bool {
  every _, promise in @promises { not ids.any(id => promise.takes.has(id)) }
}

// No promise hands over a part that's out, or one that was rejected, even inside an assembly.
pub proof fn never_promised(donor: Donor, row: Row) {
  require donor.history.has(row), row.status != :returned
  claim donor.device.model.find_part(row.part) is some(id) and donor.are_unpromised([id])
}
