// The record of the parts that have left a donor. Each "Take" that's logged is one handover.
import ./device { Device }
import ./model { PartId }

pub type Status = out | returned | rejected

// The job that a handover was for. It may have closed since, and has to have a model to reopen.
pub data Repair { job: Text, model: Text }

// One part that was handed over. It names the part, since a correction may change its position.
pub data Row {
  // The rows of one handover share this number, and a later one in the shop has a higher number.
  handover: Int,
  donor: Text,
  part: Text,
  // This is none for a pull.
  repair: Repair?,
  // The part that the job was waiting for and got this one as, by its name in the job's model.
  served: Text?,
  // Whether it left fitted to its assembly, and not set aside.
  was_fitted: Bool,
  status: Status = :out,
  // If a correction added this row, the number that a new handover would have had then.
  added_at: Int? = none,
}

// The history is listed in the order of these.
pub fn Row.turn(self) -> Int { @added_at else @handover }

pub fn Row.is_out(self, part_name: Str) -> Bool { @status == :out and @part == part_name }

// Returns this row once its part has come back. `rejected` names the part that proved bad, if any.
pub fn Row.closed(self, rejected: Text?) -> Row {
  Row { ..self, status: if rejected == @part { :rejected } else { :returned } }
}

// The device has this part, and lacks it if it's out. If it was rejected, it has failed.
pub spec fn Row.agrees_with(self, device: Device) -> Bool {
  device.state_named(@part) is some(state)
    and (@status != :out or state.place == :gone)
    and (@status != :rejected or state.verdict == :failed)
}

// No part has two `out` rows.
pub spec fn is_out_once(rows: [Row]) -> Bool {
  every at, row in rows {
    if row.status == :out {
      every earlier in 0..at { not rows[earlier].is_out(row.part) }
    }
  }
}

// Each of these parts has an `out` row here, and no other part has a row.
spec fn are_rows_for(rows: [Row], device: Device, taken: [PartId]) -> Bool {
  (every id, part in device.model.parts {
    if taken.has(id) {
      any row in rows { row.is_out(part.name) }
    }
  })
    and every row in rows {
      any id, part in device.model.parts { taken.has(id) and row.is_out(part.name) }
    }
}

// The earlier rows stand, and are followed by the rows for the parts in `taken`.
pub spec fn adds_rows(now: [Row], before: [Row], device: Device, taken: [PartId]) -> Bool {
  opaque
  now.size >= before.size
    and now[..before.size] == before
    and are_rows_for(now[before.size..], device, taken)
}

// What the shop knows about a handover, and the donor doesn't.
pub data Handover { number: Int, repair: Repair? = none, served: Map<PartId, Text> = Map() }

// Returns a row for each part that's taken, in the model's order, as it lies in `device`.
pub fn Handover.rows(self, donor: Str, device: Device, taken: [PartId]) -> List<Row> {
  claim if device.model.is_well_formed() { is_out_once(result) }
  claim are_rows_for(result, device, taken)

  var rows = List<Row>()
  for id, part in device.model.parts {
    invariant if device.model.is_well_formed() { is_out_once(rows) }
    invariant every row in rows {
      any earlier in 0..id {
        taken.has(earlier) and row.is_out(device.model.parts[earlier].name)
      }
    }

    if not taken.has(id) { continue }
    rows.push(Row {
      handover: @number,
      donor,
      part: part.name,
      repair: @repair,
      served: @served.get(id),
      was_fitted: device.is_fitted(id),
    })
  }

  rows
}

// Returns a donor's rows once a correction has made its device `now`. Each part that turns out to
// have left in an assembly that's out joins that handover, in a row that's added at `number`.
pub fn corrected_rows(rows: [Row], before: Device, now: Device, number: Int) -> List<Row> {
  proved require now.model.is_well_formed(), is_out_once(rows)
  proved require every row in rows { row.agrees_with(before) and row.agrees_with(now) }
  claim is_out_once(result) and every row in result { row.agrees_with(now) }
  claim adds_corrected_rows(result, rows, before, now)

  var all = copy rows
  for id, part in now.model.parts {
    invariant all.size >= rows.size and all[..rows.size] == rows
    invariant is_out_once(all) and every row in all { row.agrees_with(now) }
    invariant every earlier in 0..id { has_joined(earlier, all, before, now) }
    invariant every row in all[rows.size..] {
      any earlier in 0..id { is_row_of_lost(row, earlier, all, before, now) }
    }

    if now.is_here(id) or before.state_named(part.name)?.place == :gone { continue }

    // An assembly is described above its parts, so any row that it gets is there by now.
    assembly = part.assemblies.last() else continue
    host = all.first_where(row => row.is_out(now.model.parts[assembly].name)) else continue
    all.push(Row { ..host, part: part.name, served: none, was_fitted: true, added_at: number })
  }

  all
}

// The earlier rows stand. Every part that the correction puts in an assembly that's out has a row
// in that handover, and no other row is new.
pub spec fn adds_corrected_rows(all: [Row], rows: [Row], before: Device, now: Device) -> Bool {
  opaque
  all.size >= rows.size
    and all[..rows.size] == rows
    and (every id in 0..now.states.size { has_joined(id, all, before, now) })
    and every row in all[rows.size..] {
      any id in 0..now.states.size { is_row_of_lost(row, id, all, before, now) }
    }
}

// The correction has made this part gone, and `host` is its own assembly's `out` row.
spec fn left_with(id: PartId, host: Row, before: Device, now: Device) -> Bool {
  part = now.model.parts.get(id) else return false
  now.states[id].place == :gone
    and before.state_named(part.name)?.place != :gone
    and part.assemblies.last() is some(assembly)
    and host.is_out(now.model.parts[assembly].name)
}

// This is the `out` row of a part that was fitted in `host`'s, and served no need.
spec fn Row.joins(self, host: Row, part_name: Text) -> Bool {
  @is_out(part_name)
    and @handover == host.handover
    and @donor == host.donor
    and @repair == host.repair
    and @served is none
    and @was_fitted
}

spec fn has_joined(id: PartId, all: [Row], before: Device, now: Device) -> Bool {
  every host in all {
    if left_with(id, host, before, now) {
      any row in all { row.joins(host, now.model.parts[id].name) }
    }
  }
}

spec fn is_row_of_lost(row: Row, id: PartId, all: [Row], before: Device, now: Device) -> Bool {
  any host in all {
    left_with(id, host, before, now) and row.joins(host, now.model.parts[id].name)
  }
}
