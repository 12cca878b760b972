// One physical device: where each of its parts is now, and what's known about it.
//
// Some methods take `out`, a list of parts, and answer as if those had been taken out too.
part device_terms

import json { Json }
import ./model { Model, Part, PartId }

// A loose part has been taken out and set aside, and is still kept with its donor. The parts inside
// a loose assembly are still fitted, to that assembly.
pub type Place = fitted | loose | gone

pub type Verdict = untested | passed | failed

// A destroyed part stays where it is, and in the way, until it's taken out.
pub data State { place: Place = :fitted, verdict: Verdict = :untested, is_destroyed: Bool = false }

pub type Cause = water | impact

// With no area, the damage is all over the device.
pub data Damage { cause: Cause, area: Text? }

pub type Device {
  pub readonly model: Model,
  pub readonly states: List<State>,
  pub readonly damage: List<Damage> = [],
} where states.size == model.parts.size
  claim every method except [mark_returned] { @remembers(old self) }

pub Device is Json

pub fn Device.new(take model: Model) -> Device {
  Device { states: List.filled(model.parts.size, State {}), model }
}

pub fn Device.ids(self) -> List<PartId> { @model.ids() }

pub fn Device.has_parts(self, ids: [PartId]) -> Bool { ids.all(id => id < @states.size) }

pub fn Device.is_here(self, id: PartId) -> Bool { @states[id].place != :gone }

pub fn Device.is_fitted(self, id: PartId, out: [PartId] = []) -> Bool {
  @states[id].place == :fitted and not out.has(id)
}

// A sound part is here, and isn't known to be bad. A consumable counts even when it's destroyed,
// since a torn seal doesn't spoil the display that it's stuck to.
pub fn Device.is_sound(self, id: PartId) -> Bool {
  state = @states[id]
  is_intact = not state.is_destroyed or @model.parts[id].is_consumable
  state.place != :gone and state.verdict != :failed and is_intact
}

// A useful part is one that the shop would be sorry to spoil.
pub fn Device.is_useful(self, id: PartId) -> Bool {
  @is_sound(id) and not @model.parts[id].is_consumable
}

// Two parts are joined unless something that holds just one of them has been taken out.
pub fn Device.are_joined(self, a: PartId, b: PartId, out: [PartId] = []) -> Bool {
  require a < @states.size, b < @states.size
  claim result == @together(a, b, out)

  @stays_with(a, b, out) and @stays_with(b, a, out)
}

fn Device.stays_with(self, id: PartId, other: PartId, out: [PartId]) -> Bool {
  assemblies = @model.parts[id].assemblies
  (@is_fitted(id, out) or @model.holds(id, other))
    and assemblies.all(outer => @is_fitted(outer, out) or @model.holds(outer, other))
}

// Says whether `id` is the assembly itself, or is still inside it.
pub fn Device.is_within(self, id: PartId, assembly: PartId) -> Bool {
  @model.holds(assembly, id) and @are_joined(id, assembly)
}

// Returns a part and everything that's still inside it.
pub fn Device.contents(self, assembly: PartId) -> List<PartId> {
  require assembly < @states.size
  claim @covers(result, assembly)
  claim every id in 0..@states.size { result.has(id) == @inside(id, assembly) }

  @ids().filter(id => @is_within(id, assembly))
}

// Says whether nothing that has to come out before this part is still attached to it.
pub fn Device.is_reachable(self, id: PartId, out: [PartId]) -> Bool {
  claim result == @unblocked(id, out)

  blockers = @model.parts[id].after
  not blockers.any(blocker => @is_fitted(blocker, out) and @are_joined(id, blocker, out))
}

// Says whether nothing is in the way of any of the steps, and they end with the target out.
pub fn Device.steps_free(self, steps: [PartId], target: PartId) -> Bool {
  claim result == @frees(steps, target)

  not @is_fitted(target, steps)
    and every at in 0..steps.size { @is_reachable(steps[at], steps[..at]) }
}

// Says whether taking out `id` destroys `victim`.
pub fn Device.destroys(self, id: PartId, victim: PartId, out: [PartId]) -> Bool {
  claim result == @breaks(id, victim, out)

  @model.parts[id].destroys.has(victim) and @is_fitted(id, out) and @are_joined(id, victim, out)
}

// Says whether taking out the parts in `steps`, in that order, destroys `victim`.
pub fn Device.steps_destroy(self, steps: [PartId], victim: PartId) -> Bool {
  claim result == @ruins(steps, victim)

  any at in 0..steps.size { @destroys(steps[at], victim, steps[..at]) }
}

// Says whether the steps leave all of these parts whole, apart from consumables.
pub fn Device.steps_spare(self, steps: [PartId], ids: [PartId]) -> Bool {
  claim result == @spares(steps, ids)

  ids.all(id => @model.parts[id].is_consumable or not @steps_destroy(steps, id))
}

pub fn Device.spoiled_by(self, steps: [PartId]) -> List<PartId> {
  @ids().filter(id => @is_useful(id) and @steps_destroy(steps, id))
}

// Takes out the parts in `steps`, in that order, and sets them aside.
pub fn Device.take_apart(edit self, steps: [PartId]) {
  claim @comes_from(old self)
  claim every id in 0..@states.size {
    @states[id].verdict == (old @states)[id].verdict
      and (@states[id].place == :gone) == ((old @states)[id].place == :gone)
      and @states[id].is_destroyed
        == ((old @states)[id].is_destroyed or (old self).ruins(steps, id))
  }

  @states = List.filled_by(@states.size, id => State {
    place: if @is_fitted(id) and steps.has(id) { :loose } else { @states[id].place },
    verdict: @states[id].verdict,
    is_destroyed: @states[id].is_destroyed or @steps_destroy(steps, id),
  })
}

// A part that has failed stays failed, since a fault that comes and goes can pass a second test.
pub fn Device.mark_passed(edit self, id: PartId) {
  if @states[id].verdict != :failed { @states[id].verdict = :passed }
}

pub fn Device.mark_failed(edit self, id: PartId) {
  claim every other, was in old @states {
    @states[other] == if other == id { State { ..was, verdict: :failed } } else { was }
  }

  @states[id].verdict = :failed
}

pub fn Device.mark_destroyed(edit self, id: PartId) { @states[id].is_destroyed = true }

pub fn Device.mark_gone(edit self, ids: [PartId]) {
  claim @comes_from(old self)
  claim every id in 0..@states.size {
    @states[id]
      == if ids.has(id) { State { ..(old @states)[id], place: :gone } } else { (old @states)[id] }
  }

  for id in ids { @states[id].place = :gone }
}

// Brings back parts that were gone. They're set aside, unless they're among the `fitted`.
pub fn Device.mark_returned(edit self, ids: [PartId], fitted: [PartId]) {
  claim @model == old @model and @damage == old @damage
  claim every id, was in old @states {
    place: Place = if fitted.has(id) { :fitted } else { :loose }
    @states[id] == if ids.has(id) { State { ..was, place } } else { was }
  }

  for id in ids {
    @states[id].place = if fitted.has(id) { :fitted } else { :loose }
  }
}

// Puts parts that were set aside back in their places.
pub fn Device.refit(edit self, ids: [PartId]) {
  proved require every id in ids { @can_refit(id) }
  claim @is_refitted(old self, ids)

  for id in ids { @states[id].place = :fitted }
}

pub fn Device.add_damage(edit self, take damage: Damage) {
  claim @damage.has(old damage) and every known in old @damage { @damage.has(known) }
  claim @states == old @states

  @damage.push_unique(damage)
}

// Returns this device under a corrected description, which has to have all of the old one's parts.
pub fn Device.revised(self, take model: Model) -> Device {
  require @model.parts.all(part => model.find_part(part.name) is not none)
  claim result.model == old model and result.corrects(self)
  claim result.recalls(self)

  // The technician is never sent for a part that left. What's said to be here is fitted to
  // something that's here, or was really set aside.
  claim every id, part in result.model.parts {
    match result.states[id].place {
      :fitted => not (part.assemblies.last() is some(outer) and not result.is_here(outer))
      :loose => @state_named(part.name)?.place == :loose
      :gone => true
    }
  }

  var states = List<State>()
  for at, part in model.parts {
    invariant every id in 0..at { @carries_over(model.parts[id], states[id], states) }

    // An assembly is described above its parts, so its state is settled by now.
    has_lost_assembly = part.assemblies.last() is some(outer) and states[outer].place == :gone
    states.push(match @state_named(part.name) {
      some(state) if state.place == :fitted and has_lost_assembly => State { ..state, place: :gone }
      some(state) => state
      none => State { place: if has_lost_assembly { :gone } else { :fitted } }
    })
  }

  Device { model, states, damage: copy @damage }
}

pub fn Device.state_named(self, name: Str) -> State? { @states[try @model.find_part(name)] }
