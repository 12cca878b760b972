// The record of the parts that have left a donor. Each "Take" that's logged is one handover.
import ./device { Device }
import ./model { PartId }

pub type Status = out | returned | rejected

// The job that a handover was for. It may have closed since, and has to have a model to reopen.
pub data Repair { job: Text, model: Text }

// One part that was handed over. It names the part, since a correction may change its position.
pub data Row {
  // The rows of one handover share this number, and a later one in the shop has a higher number.
  handover: Int,
  donor: Text,
  part: Text,
  // This is none for a pull.
  repair: Repair?,
  // The part that the job was waiting for and got this one as, by its name in the job's model.
  served: Text?,
  // Whether it left fitted to its assembly, and not set aside.
  was_fitted: Bool,
  status: Status = :out,
}

pub fn Row.is_out(self, part_name: Str) -> Bool { @status == :out and @part == part_name }

// Returns this row once its part has come back. `rejected` names the part that proved bad, if any.
pub fn Row.closed(self, rejected: Text?) -> Row {
  Row { ..self, status: if rejected == @part { :rejected } else { :returned } }
}

// The device has this part, and lacks it if it's out. If it was rejected, it has failed.
pub spec fn Row.agrees_with(self, device: Device) -> Bool {
  device.state_named(@part) is some(state)
    and (@status != :out or state.place == :gone)
    and (@status != :rejected or state.verdict == :failed)
}

// No part has two `out` rows.
pub spec fn is_out_once(rows: [Row]) -> Bool {
  every at, row in rows {
    if row.status == :out {
      every earlier in 0..at { not rows[earlier].is_out(row.part) }
    }
  }
}

// Each of these parts has an `out` row here, and no other part has a row.
spec fn are_rows_for(rows: [Row], device: Device, taken: [PartId]) -> Bool {
  (every id, part in device.model.parts {
    if taken.has(id) {
      any row in rows { row.is_out(part.name) }
    }
  })
    and every row in rows {
      any id, part in device.model.parts { taken.has(id) and row.is_out(part.name) }
    }
}

// The earlier rows stand, and are followed by the rows for the parts in `taken`.
pub spec fn adds_rows(now: [Row], before: [Row], device: Device, taken: [PartId]) -> Bool {
  opaque
  now.size >= before.size
    and now[..before.size] == before
    and are_rows_for(now[before.size..], device, taken)
}

// What the shop knows about a handover, and the donor doesn't.
pub data Handover { number: Int, repair: Repair? = none, served: Map<PartId, Text> = Map() }

// Returns a row for each part that's taken, in the model's order, as it lies in `device`.
pub fn Handover.rows(self, donor: Str, device: Device, taken: [PartId]) -> List<Row> {
  claim if device.model.is_well_formed() { is_out_once(result) }
  claim are_rows_for(result, device, taken)

  var rows = List<Row>()
  for id, part in device.model.parts {
    invariant if device.model.is_well_formed() { is_out_once(rows) }
    invariant every row in rows {
      any earlier in 0..id {
        taken.has(earlier) and row.is_out(device.model.parts[earlier].name)
      }
    }

    if not taken.has(id) { continue }
    rows.push(Row {
      handover: @number,
      donor,
      part: part.name,
      repair: @repair,
      served: @served.get(id),
      was_fitted: device.is_fitted(id),
    })
  }

  rows
}
