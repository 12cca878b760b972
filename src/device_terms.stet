// The terms that claims about a device are written in, and the lemmas about them.
part of device

spec fn Device.has(self, id: PartId) -> Bool { id < @states.size }

spec fn Device.attached(self, id: PartId, out: [PartId]) -> Bool {
  @has(id) and @states[id].place == :fitted and not out.has(id)
}

spec fn Device.encloses(self, outer: PartId, id: PartId) -> Bool {
  @has(id) and (id == outer or @model.parts[id].assemblies.has(outer))
}

// Whatever has been taken out took both parts with it, or neither.
spec fn Device.together(self, a: PartId, b: PartId, out: [PartId]) -> Bool {
  opaque
  @has(a) and @has(b) and every outer in 0..@states.size {
    @attached(outer, out) or @encloses(outer, a) == @encloses(outer, b)
  }
}

pub spec fn Device.inside(self, id: PartId, assembly: PartId) -> Bool {
  @encloses(assembly, id) and @together(id, assembly, [])
}

// These parts include the assembly and all that's still inside it.
pub spec fn Device.covers(self, ids: [PartId], assembly: PartId) -> Bool {
  opaque
  ids.has(assembly) and every id in 0..@states.size {
    if @inside(id, assembly) { ids.has(id) }
  }
}

spec fn Device.breaks(self, id: PartId, victim: PartId, out: [PartId]) -> Bool {
  @attached(id, out) and @model.parts[id].destroys.has(victim) and @together(id, victim, out)
}

pub spec fn Device.ruins(self, steps: [PartId], victim: PartId) -> Bool {
  opaque
  any at in 0..steps.size { @breaks(steps[at], victim, steps[..at]) }
}

pub spec fn Device.spares(self, steps: [PartId], ids: [PartId]) -> Bool {
  opaque
  every id in ids {
    @has(id) and (@model.parts[id].is_consumable or not @ruins(steps, id))
  }
}

spec fn Device.unblocked(self, id: PartId, out: [PartId]) -> Bool {
  @has(id) and every blocker in @model.parts[id].after {
    not (@attached(blocker, out) and @together(id, blocker, out))
  }
}

// At each step nothing is in the way, and after the last one the target is out.
pub spec fn Device.frees(self, steps: [PartId], target: PartId) -> Bool {
  opaque
  not @attached(target, steps) and every at in 0..steps.size { @unblocked(steps[at], steps[..at]) }
}

// It's the same device as `before`, and nothing has been put back into it.
pub spec fn Device.comes_from(self, before: Device) -> Bool {
  @model == before.model and every id in 0..@states.size {
    if @states[id].place == :fitted { before.states[id].place == :fitted }
  }
}

proof fn never_rejoins(now: Device, before: Device, a: PartId, b: PartId, out: [PartId]) {
  require now.comes_from(before)
  claim if now.together(a, b, out) { before.together(a, b, out) }
}

proof fn ruins_no_more(now: Device, before: Device, steps: [PartId], victim: PartId) {
  require now.comes_from(before)
  claim if now.ruins(steps, victim) { before.ruins(steps, victim) }

  prove every at in 0..steps.size {
    if now.breaks(steps[at], victim, steps[..at]) { before.breaks(steps[at], victim, steps[..at]) }
  } by {
    never_rejoins(now, before, steps[at], victim, steps[..at])
  }
}

proof fn stays_unblocked(now: Device, before: Device, id: PartId, out: [PartId]) {
  require now.comes_from(before), before.unblocked(id, out)
  claim now.unblocked(id, out)

  prove every blocker in now.model.parts[id].after {
    if now.together(id, blocker, out) { before.together(id, blocker, out) }
  } by {
    never_rejoins(now, before, id, blocker, out)
  }
}

pub proof fn still_spares(now: Device, before: Device, steps: [PartId], ids: [PartId]) {
  require now.comes_from(before), before.spares(steps, ids)
  claim now.spares(steps, ids)

  prove every id in ids {
    if now.ruins(steps, id) { before.ruins(steps, id) }
  } by {
    ruins_no_more(now, before, steps, id)
  }
}

pub proof fn still_frees(now: Device, before: Device, steps: [PartId], target: PartId) {
  require now.comes_from(before), before.frees(steps, target)
  claim now.frees(steps, target)

  prove every at in 0..steps.size { now.unblocked(steps[at], steps[..at]) } by {
    stays_unblocked(now, before, steps[at], steps[..at])
  }
}

pub proof fn still_covers(now: Device, before: Device, ids: [PartId], assembly: PartId) {
  require now.comes_from(before), before.covers(ids, assembly)
  claim now.covers(ids, assembly)

  prove every id in 0..now.states.size {
    if now.inside(id, assembly) { before.inside(id, assembly) }
  } by {
    never_rejoins(now, before, id, assembly, [])
  }
}
