// Finds how to get a part out of a donor without harming a promise, and logs that it came out.
part of donor

// One way to get a part out of a donor as it lies now. `takes` are the parts that would leave.
pub data Removal { part: PartId, takes: List<PartId>, steps: List<PartId> }

// Why a part can't be offered.
pub type Obstacle =
  | gone
  | unsound(PartId)  // This part, which may be inside the one that's wanted, is bad.
  | promised(Need)   // It, or something inside it, is promised already.
  | doomed_by(Need)  // The steps that were promised for this need destroy it.
  | endangers(Need)  // Getting it out would destroy a part that's promised for this need.
  | fragile          // It can't come out whole.

// Finds a removal for a part that the technician chose, even if it's bad or can't come out whole.
pub fn Donor.removal(self, part: PartId) -> Removal fails Obstacle {
  claim if succeeds { @gets_out(result, part) }

  // Someone who asks for a failed part or a consumable may mean to mend it, or to use it again.
  contents = @device.contents(part)
  hoped_for = contents.filter(id => {
    state = @device.states[id]
    is_asked_for_consumable = id == part and @device.model.parts[id].is_consumable
    (state.verdict == :failed or is_asked_for_consumable) and not state.is_destroyed
  })

  @find_removal(part, contents, hoped_for) catch Obstacle.fragile {
    @find_removal(part, [], hoped_for)
  }
}

// Finds a removal that spares `must_spare`, if that's possible. If it isn't, the Obstacle is the
// promise that's in the way, or :fragile. It spares `hoped_for` too, where that costs nothing.
fn Donor.find_removal(self, part: PartId, must_spare: [PartId], hoped_for: [PartId] = []) -> Removal
    fails Obstacle {
  proved require @device.has_parts(must_spare)
  claim if succeeds { @gets_out(result, part) }
  claim if succeeds {
    every id in must_spare {
      not (@device.is_useful(id) and @device.ruins(result.steps, id))
    }
  }

  reserved = @promises.values().flat_map(promise => promise.takes)
  prove every _, promise in @promises {
    every id in promise.takes { reserved.has(id) }
  }

  spared = (must_spare + reserved).filter(id => @device.is_useful(id))
  if route.find(@device, part, spared, @doomed(), hoped_for) is some(steps) {
    return Removal { part, takes: @device.contents(part), steps }
  }

  careless = route.find(@device, part, must_spare.filter(id => @device.is_useful(id)))
    else fail Obstacle.fragile
  fail Obstacle.endangers(@endangered_by(careless) else panic("only a promise stopped this route"))
}

pub fn Donor.set_aside(edit self, steps: [PartId]) {
  proved require every _, promise in @promises { @device.spares(steps, promise.takes) }
  claim @promises == old @promises
  claim @device.is_left_by(old @device, steps, [])

  @device.take_apart(steps)
  proof steps_stay_good(@device, old @device, @promises)
}

pub fn Donor.pull(edit self, removal: Removal, handover: Handover) {
  proved require @can_follow(removal), @are_unpromised(removal.takes)
  proved require @device.model.is_well_formed()
  proved require @device.is_here(removal.part)
  proved require every id in removal.takes {
    @device.is_here(id) or @device.inside(id, removal.part)
  }

  // Taking an assembly takes all that's still inside it, and every promise stands.
  claim every id in 0..@device.states.size {
    if (old @device).inside(id, removal.part) { @device.states[id].place == :gone }
  }

  claim @promises == old @promises

  // A part that's outside the removal stays as it was.
  claim @device.is_left_by(old @device, removal.steps, removal.takes)
  claim adds_rows(@history, old @history, old @device, removal.takes)

  prove every id in removal.takes { @device.is_here(id) } by {
    contents_are_here(@device, id, removal.part)
  }

  @device.take_apart(removal.steps)
  @history.append(handover.rows(@name, @device, removal.takes))
  @device.mark_gone(removal.takes)
  proof steps_stay_good(@device, old @device, @promises)
}

// The steps follow the removal order, end with the part out and destroy no promised part. What's
// taken includes all that's still inside the part.
pub spec fn Donor.can_follow(self, removal: Removal) -> Bool {
  removal.part < @device.states.size
    and @device.has_parts(removal.takes)
    and @device.has_parts(removal.steps)
    and @device.frees(removal.steps, removal.part)
    and @device.covers(removal.takes, removal.part)
    and every _, promise in @promises { @device.spares(removal.steps, promise.takes) }
}

// The removal can be followed, and takes this part with nothing but what's inside it. A part that's
// already out needs no steps.
pub spec fn Donor.gets_out(self, removal: Removal, part: PartId) -> Bool {
  removal.part == part
    and @can_follow(removal)
    and (@device.is_fitted(part) or removal.steps.is_empty())
    and every id in removal.takes { @device.inside(id, part) }
}
