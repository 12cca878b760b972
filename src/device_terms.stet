// The terms that claims about a device are written in, and the lemmas about them.
part of device

spec fn Device.has(self, id: PartId) -> Bool { id < @states.size }

pub spec fn Device.attached(self, id: PartId, out: [PartId]) -> Bool {
  @has(id) and @states[id].place == :fitted and not out.has(id)
}

spec fn Device.encloses(self, outer: PartId, id: PartId) -> Bool {
  @has(id) and (id == outer or @model.parts[id].assemblies.has(outer))
}

// Whatever has been taken out took both parts with it, or neither.
spec fn Device.together(self, a: PartId, b: PartId, out: [PartId]) -> Bool {
  opaque
  @has(a) and @has(b) and every outer in 0..@states.size {
    @attached(outer, out) or @encloses(outer, a) == @encloses(outer, b)
  }
}

pub spec fn Device.inside(self, id: PartId, assembly: PartId) -> Bool {
  @encloses(assembly, id) and @together(id, assembly, [])
}

// These parts include the assembly and all that's still inside it.
pub spec fn Device.covers(self, ids: [PartId], assembly: PartId) -> Bool {
  opaque
  ids.has(assembly) and every id in 0..@states.size {
    if @inside(id, assembly) { ids.has(id) }
  }
}

pub spec fn Device.breaks(self, id: PartId, victim: PartId, out: [PartId]) -> Bool {
  @attached(id, out) and @model.parts[id].destroys.has(victim) and @together(id, victim, out)
}

pub spec fn Device.ruins(self, steps: [PartId], victim: PartId) -> Bool {
  opaque
  any at in 0..steps.size { @breaks(steps[at], victim, steps[..at]) }
}

pub spec fn Device.spares(self, steps: [PartId], ids: [PartId]) -> Bool {
  opaque
  every id in ids {
    @has(id) and (@model.parts[id].is_consumable or not @ruins(steps, id))
  }
}

pub spec fn Device.unblocked(self, id: PartId, out: [PartId]) -> Bool {
  @has(id) and every blocker in @model.parts[id].after {
    not (@attached(blocker, out) and @together(id, blocker, out))
  }
}

// At each step nothing is in the way, and after the last one the target is out.
pub spec fn Device.frees(self, steps: [PartId], target: PartId) -> Bool {
  opaque
  not @attached(target, steps) and every at in 0..steps.size { @unblocked(steps[at], steps[..at]) }
}

// The steps that haven't been done yet. There are none once the target is out.
pub spec fn Device.left_of(self, steps: [PartId], target: PartId) -> [PartId] {
  steps.filter(id => @attached(target, []) and @attached(id, []))
}

// It's the same device as `before`, and nothing has been put back into it.
pub spec fn Device.comes_from(self, before: Device) -> Bool {
  @model == before.model and every id in 0..@states.size {
    if @states[id].place == :fitted { before.states[id].place == :fitted }
  }
}

// The parts in `taken` are gone, the rest of the steps' parts are set aside, what the steps destroy
// is destroyed, and nothing else has changed.
pub spec fn Device.is_left_by(self, before: Device, steps: [PartId], taken: [PartId]) -> Bool {
  @model == before.model and @damage == before.damage and every id in 0..@states.size {
    was = before.states[id]
    is_lifted = was.place == :fitted and steps.has(id)
    @states[id] == State {
      place: if taken.has(id) { :gone } else if is_lifted { :loose } else { was.place },
      verdict: was.verdict,
      is_destroyed: was.is_destroyed or before.ruins(steps, id),
    }
  }
}

// The part is set aside, and the assembly that it goes directly into, if any, isn't gone.
pub spec fn Device.can_refit(self, id: PartId) -> Bool {
  @has(id)
    and @states[id].place == :loose
    and not (@model.parts[id].assemblies.last() is some(outer) and @states[outer].place == :gone)
}

// These parts are fitted, and nothing else has changed.
pub spec fn Device.is_refitted(self, before: Device, ids: [PartId]) -> Bool {
  @model == before.model and @damage == before.damage and every id, was in before.states {
    @states[id] == if ids.has(id) { State { ..was, place: :fitted } } else { was }
  }
}

// Every part that had failed still has, and every part that was gone or destroyed still is.
pub spec fn Device.remembers(self, before: Device) -> Bool {
  @model == before.model and every id in 0..@states.size {
    (before.states[id].verdict != :failed or @states[id].verdict == :failed)
      and (before.states[id].place != :gone or @states[id].place == :gone)
      and (not before.states[id].is_destroyed or @states[id].is_destroyed)
  }
}

// It's `before` under another description. No part is dropped, and each keeps its record.
pub spec fn Device.corrects(self, before: Device) -> Bool {
  opaque
  @damage == before.damage
    and (every part in before.model.parts { @model.find_part(part.name) is not none })
    and every id, part in @model.parts { before.carries_over(part, @states[id], @states) }
}

// `state` is right for this part of a corrected model, whose parts now have `states`. Whatever was
// fitted to an assembly that's gone went with it, and that includes a part that's new to the model.
spec fn Device.carries_over(self, part: Part, state: State, states: [State]) -> Bool {
  assembly = part.assemblies.last()
  if assembly is some(outer) and outer >= states.size { return false }
  is_orphan = assembly is some(outer) and states[outer].place == :gone
  known = @model.parts.find_where(each => each.name == part.name)
    else return state == State { place: if is_orphan { :gone } else { :fitted } }
  was = @states[known]
  state == if is_orphan and was.place == :fitted { State { ..was, place: :gone } } else { was }
}

// This is `remembers` by the parts' names, so that it can hold across a correction.
pub spec fn Device.recalls(self, before: Device) -> Bool {
  opaque
  every part in before.model.parts {
    before.state_named(part.name) is some(was)
      and @state_named(part.name) is some(now)
      and (was.verdict != :failed or now.verdict == :failed)
      and (was.place != :gone or now.place == :gone)
      and (not was.is_destroyed or now.is_destroyed)
  }
}

// Taking parts out never joins two others, so it can't make a step destroy more.
pub proof fn still_spares(now: Device, before: Device, steps: [PartId], ids: [PartId]) {
  require now.comes_from(before), before.spares(steps, ids)
  claim now.spares(steps, ids)
}

// Leaving out the steps that have been done makes the rest no harder, and no more harmful.
pub proof fn left_steps_stay_good(device: Device, steps: [PartId], target: PartId) {
  claim if device.frees(steps, target) { device.frees(device.left_of(steps, target), target) }
  claim every id: PartId {
    if device.ruins(device.left_of(steps, target), id) { device.ruins(steps, id) }
  }

  left_steps_match(device, steps, target)
}

// Each step that's left is one of the `steps`, and finds the same parts out at its turn.
proof fn left_steps_match(device: Device, steps: [PartId], target: PartId) {
  claim every at, id in device.left_of(steps, target) {
    any first in 0..steps.size {
      steps[first] == id and device.same_out(device.left_of(steps, target)[..at], steps[..first])
    }
  }

  last = steps.last() else return
  rest = steps[..steps.size - 1]
  left_steps_match(device, rest, target)
  filter_join(rest, [last], id => device.attached(target, []) and device.attached(id, []))
}

spec fn Device.same_out(self, a: [PartId], b: [PartId]) -> Bool {
  every id in 0..@states.size { @attached(id, a) == @attached(id, b) }
}

pub proof fn contents_are_here(device: Device, id: PartId, assembly: PartId) {
  require device.model.is_well_formed(), device.has(assembly), device.is_here(assembly)
  claim if device.inside(id, assembly) { device.is_here(id) }
}

proof fn remembering_recalls(now: Device, before: Device) {
  about now.recalls(before)
  claim if now.remembers(before) { now.recalls(before) }
}
