// Takes back the parts that a donor has handed over, for `return` and `reject`.
part of donor

// Why a part has come back: `return` logs one that's unused, and `reject` one that proved bad.
pub type ReturnReason = unused | rejected

// Logs that a part has come back, with all that comes with it. If it proved bad, it alone fails.
pub fn Donor.take_back(edit self, part: PartId, reason: ReturnReason) {
  proved require @device.model.is_well_formed()
  proved require part < @device.states.size and @out_row(@part_name(part)) is not none
  claim @has_taken_back(old self, part, reason)

  // A part only comes back if it was handed over, and that uses up its row for good.
  claim every id, was in (old @device).states {
    if was.place == :gone and @device.is_here(id) {
      any at, row in old @history { row.is_out(@part_name(id)) and @history[at].status != :out }
    }
  }

  claim every at, row in old @history { row.status == :out or @history[at] == row }

  spec before = self
  ids = @coming_back(part)
  fitted = ids.filter(id => {
    id != part
      and @out_row(@part_name(id))?.was_fitted == true
      and @device.model.parts[id].assemblies.last() is some(assembly)
      and ids.has(assembly)
  })

  prove ids.has(part)
  prove every id in ids { not @device.is_here(id) }
  prove every _, promise in @promises {
    every id in promise.takes { not ids.has(id) }
  }

  rows = @rows_coming_back(part)
  rejected: Text? = if reason == :rejected { @part_name(part) } else { none }
  @history = @history.map(row => if rows.has(row) { row.closed(rejected) } else { row })
  @device.mark_returned(ids, fitted)
  if reason == :rejected { @device.mark_failed(part) }
  prove every id, was in before.device.states { ids.has(id) or @device.states[id] == was }

  // The parts lie as if they'd only been set aside, and are joined to nothing that stayed. That
  // rests on the donor's whole past, which no claim describes, so it's checked.
  if not can_keep(@device, @promises) { panic("a part that comes back is in no promise's way") }
}

// Returns the row of a part that's been handed over, and hasn't come back.
pub fn Donor.out_row(self, part_name: Str) -> read Row? {
  @history.first_where(row => row.is_out(part_name))
}

// Returns a part that's out, and those inside it that are still out from the same handover.
pub fn Donor.coming_back(self, part: PartId) -> List<PartId> {
  claim @device.has_parts(result)
  claim every id in 0..@device.states.size { result.has(id) == @comes_back(id, part) }

  named = @out_row(@part_name(part)) else return []
  @device.ids().filter(id => {
    @device.model.holds(part, id) and @out_row(@part_name(id))?.handover == named.handover
  })
}

// Returns the rows of those parts, in the order that they were added.
pub fn Donor.rows_coming_back(self, part: PartId) -> List<Row> {
  claim every row: Row {
    result.has(row) == (@history.has(row) and @closes(row, part))
  }

  ids = @coming_back(part)
  @history.filter(row => ids.any(id => row.is_out(@part_name(id))))
}

// Says whether each promise takes all that's in its part, by steps that can be followed safely.
fn can_keep(device: Device, promises: Map<Need, Promise>) -> Bool {
  claim result == every _, promise in promises {
    device.covers(promise.takes, promise.part)
      and promise.sheets_free(device)
      and every _, other in promises { promise.sheets_spare(device, other.takes) }
  }

  promises.all((_, promise) => {
    device.contents(promise.part).all(id => promise.takes.has(id)) and promise.sheets.all(sheet => {
      device.steps_free(sheet, promise.part)
        and promises.all((_, other) => device.steps_spare(sheet, other.takes))
    })
  })
}

// This is `before` once `part` has come back. Nothing that failed or was destroyed is mended, and
// no other part, row or promise has changed.
pub spec fn Donor.has_taken_back(self, before: Donor, part: PartId, reason: ReturnReason) -> Bool {
  opaque
  @name == before.name
    and @promises == before.promises
    and @device.model == before.device.model
    and @device.damage == before.device.damage
    and (every id, was in before.device.states {
      place: Place = if before.comes_back_fitted(id, part) { :fitted } else { :loose }
      @device.states[id] == State {
        place: if before.comes_back(id, part) { place } else { was.place },
        verdict: if reason == :rejected and id == part { :failed } else { was.verdict },
        is_destroyed: was.is_destroyed,
      }
    })
    and @history.size == before.history.size
    and every at, was in before.history {
      is_bad = reason == :rejected and was.part == before.device.model.parts.get(part)?.name
      status: Status = if is_bad { :rejected } else { :returned }
      @history[at] == if before.closes(was, part) { Row { ..was, status } } else { was }
    }
}

// Today's model puts `id` in `part`, or it's that part, and both are out from one handover.
spec fn Donor.comes_back(self, id: PartId, part: PartId) -> Bool {
  opaque
  parts = @device.model.parts
  id < parts.size
    and part < parts.size
    and (id == part or parts[id].assemblies.has(part))
    and any row in @history {
      row.is_out(parts[id].name) and any named in @history {
        named.is_out(parts[part].name) and named.handover == row.handover
      }
    }
}

// It left in its assembly, and that's coming back too.
spec fn Donor.comes_back_fitted(self, id: PartId, part: PartId) -> Bool {
  each = @device.model.parts.get(id) else return false
  id != part
    and (any row in @history { row.is_out(each.name) and row.was_fitted })
    and each.assemblies.last() is some(assembly)
    and @comes_back(assembly, part)
}

// This is the `out` row of a part that comes back with `part`.
pub spec fn Donor.closes(self, row: Row, part: PartId) -> Bool {
  opaque
  any id, each in @device.model.parts { @comes_back(id, part) and row.is_out(each.name) }
}
