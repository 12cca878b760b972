// Logs what the technician finds out about a donor: test results, losses and damage.
part of donor

// Something that the technician has found out about one part.
pub type Finding = passed | failed | destroyed | missing

// Bad news about a part withdraws the promise that it belongs to.
pub fn Donor.record(edit self, id: PartId, finding: Finding) {
  claim if finding == :failed { @device.states[id].verdict == :failed }
  claim if finding == :destroyed { @device.states[id].is_destroyed }

  // A missing assembly takes what's still inside it. No other part's record changes.
  claim every other, was in (old @device).states {
    if finding == :missing and (old @device).inside(other, id) {
      @device.states[other] == State { ..was, place: :gone }
    } else {
      other == id or @device.states[other] == was
    }
  }

  claim every need, promise in old @promises {
    if promise.takes.all(taken => @device.is_sound(taken)) { @promises.get(need) == promise }
  }

  match finding {
    :passed => @device.mark_passed(id)
    :failed => @device.mark_failed(id)
    :destroyed => @device.mark_destroyed(id)
    :missing => @device.mark_gone(@device.contents(id))
  }

  proof steps_stay_good(@device, old @device, @promises)
  @promises.retain((_, promise) => promise.takes.all(taken => @device.is_sound(taken)))
}

pub fn Donor.add_damage(edit self, take damage: Damage) {
  claim @device.damage.has(old damage) and @device.states == (old @device).states
  claim @promises == old @promises

  // This is about the very scores that `show` and `plan` use.
  claim every id in 0..@device.states.size {
    if trust.of(old @device, id) returns before and trust.of(@device, id) returns after {
      after <= before
    }
  }

  @device.add_damage(damage)
  proof steps_stay_good(@device, old @device, @promises)
}
