// The gaps that missing parts leave in a device. A gap is no short cut: what lay under the part
// can't be reached until the part itself could have come out. Until then, the gap is closed.
import ./device { Device }
import ./model { PartId }

// Returns the gaps that are closed now. A part that was pulled left an open one.
pub fn closed(device: Device) -> List<PartId> {
  still_closed(device, device.ids().filter(id => not device.is_here(id)), [])
}

// Says whether one of these gaps hides a part, once the parts in `out` have been taken out.
pub fn hide(device: Device, gaps: [PartId], id: PartId, out: [PartId]) -> Bool {
  // Most parts have no gap over them, and then it doesn't matter which have opened.
  not gaps.is_empty()
    and is_blocked(device, id, out, gaps)
    and is_blocked(device, id, out, still_closed(device, gaps, out))
}

// Opening one gap can open another that lay under it.
fn still_closed(device: Device, take gaps: List<PartId>, out: [PartId]) -> List<PartId> {
  remaining = gaps.filter(id => is_blocked(device, id, out, gaps))
  if remaining.size == gaps.size { remaining } else { still_closed(device, remaining, out) }
}

// Says whether anything would be in this part's way, if these gaps were filled.
fn is_blocked(device: Device, id: PartId, out: [PartId], gaps: [PartId]) -> Bool {
  device.model.parts[id].after.any(blocker => {
    is_filled(device, blocker, out, gaps)
      and stays_with(device, id, blocker, out, gaps)
      and stays_with(device, blocker, id, out, gaps)
  })
}

fn stays_with(device: Device, id: PartId, other: PartId, out: [PartId], gaps: [PartId]) -> Bool {
  assemblies = device.model.parts[id].assemblies
  assemblies.all(outer => is_filled(device, outer, out, gaps) or device.model.holds(outer, other))
}

fn is_filled(device: Device, id: PartId, out: [PartId], gaps: [PartId]) -> Bool {
  device.is_fitted(id, out) or gaps.has(id)
}
