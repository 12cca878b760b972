// The gaps that parts leave in a device when they're missing or set aside. A gap is no short cut:
// what lay under the part can't be reached until the part itself could have come out. Until then,
// the gap is closed.
import ./device { Device }
import ./model { PartId }

// The gaps in one piece of a donor: the device itself, or an assembly that's been set aside.
pub data Gaps {
  closed: List<PartId>,
  // The parts that are fitted to some other piece, and so are out of this one.
  elsewhere: List<PartId>,
}

// Returns the gaps in the piece that has this part. A part that's taken out leaves an open one,
// until something is put back over it.
pub fn around(device: Device, part: PartId) -> Gaps {
  claim every id in result.closed { id < device.states.size and not device.are_joined(id, part) }

  absent = device.ids().filter(id => not device.are_joined(id, part))
  elsewhere = absent.filter(id => device.is_fitted(id))

  // Parts tend to be described in the order that they come out, so one sweep opens most gaps.
  var closed = copy absent
  for id in absent {
    if not is_blocked(device, id, elsewhere, closed) { closed.retain(other => other != id) }
  }

  Gaps { closed: still_closed(device, closed, elsewhere), elsewhere }
}

// Says whether one of these gaps hides a part, once the parts in `out` have been taken out.
pub fn Gaps.hide(self, device: Device, id: PartId, out: [PartId]) -> Bool {
  claim if device.unblocked(id, out) { result == is_hidden(device, @closed, id, out + @elsewhere) }

  if @closed.is_empty() { return false }
  absent = out + @elsewhere

  // Most parts have no gap over them, and then it doesn't matter which have opened.
  device.is_fitted(id, absent)
    and is_blocked(device, id, absent, @closed)
    and is_blocked(device, id, absent, still_closed(device, @closed, absent))
}

// Says whether any of these steps would reach under a gap that's still closed at its turn.
pub fn hide_a_step(device: Device, steps: [PartId]) -> Bool {
  any at, id in steps {
    device.is_fitted(id) and around(device, id).hide(device, id, steps[..at])
  }
}

// Opening one gap can open another that lay under it.
fn still_closed(device: Device, take gaps: List<PartId>, out: [PartId]) -> List<PartId> {
  claim stay_closed(device, result, old gaps, out)
  claim every others: List<PartId> {
    if stay_closed(device, others, old gaps, out) {
      every id in others { result.has(id) }
    }
  }

  remaining = gaps.filter(id => is_blocked(device, id, out, gaps))
  if remaining.size == gaps.size { remaining } else { still_closed(device, remaining, out) }
}

// Says whether anything would be in this part's way, if these gaps were filled.
fn is_blocked(device: Device, id: PartId, out: [PartId], gaps: [PartId]) -> Bool {
  claim if device.is_fitted(id, out) or gaps.has(id) { result == is_covered(device, id, out, gaps) }

  device.model.parts[id].after.any(blocker => {
    is_filled(device, blocker, out, gaps)
      and stays_with(device, id, blocker, out, gaps)
      and stays_with(device, blocker, id, out, gaps)
  })
}

fn stays_with(device: Device, id: PartId, other: PartId, out: [PartId], gaps: [PartId]) -> Bool {
  assemblies = device.model.parts[id].assemblies
  assemblies.all(outer => is_filled(device, outer, out, gaps) or device.model.holds(outer, other))
}

fn is_filled(device: Device, id: PartId, out: [PartId], gaps: [PartId]) -> Bool {
  device.is_fitted(id, out) or gaps.has(id)
}

// Some of the gaps stay closed, and the part couldn't come out if those were filled.
pub spec fn is_hidden(device: Device, gaps: [PartId], id: PartId, out: [PartId]) -> Bool {
  device.attached(id, out) and any shut: List<PartId> {
    not shut.is_empty()
      and stay_closed(device, shut, gaps, out)
      and is_covered(device, id, out, shut)
  }
}

// These are among the `gaps`, and if they were all filled, none of them could come out.
spec fn stay_closed(device: Device, shut: [PartId], gaps: [PartId], out: [PartId]) -> Bool {
  every gap in shut { gaps.has(gap) and is_covered(device, gap, out, shut) }
}

// This is the opposite of Device.unblocked, with the gaps in `shut` counted as attached parts.
spec fn is_covered(device: Device, id: PartId, out: [PartId], shut: [PartId]) -> Bool {
  id < device.states.size and any blocker in device.model.parts[id].after {
    (device.attached(blocker, out) or shut.has(blocker)) and every outer in 0..device.states.size {
      device.attached(outer, out)
        or shut.has(outer)
        or device.model.holds(outer, id) == device.model.holds(outer, blocker)
    }
  }
}
