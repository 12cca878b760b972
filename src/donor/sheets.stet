// Keeps every sheet that has been printed for a promise, since someone may still follow it.
part of donor

// Returns what's left to do of a promise. If its part has come out by another route, no steps are
// needed. The promise still keeps them all, since someone may have them on paper.
pub fn Donor.outstanding(self, promise: Promise) -> Removal {
  claim result.part == promise.part and result.takes == promise.takes
  claim result.steps == @device.left_of(promise.first_sheet(), promise.part)
  claim if @can_follow(Removal { ..result, steps: promise.first_sheet() }) { @can_follow(result) }

  sheet = promise.first_sheet()
  proof left_steps_stay_good(@device, sheet, promise.part)
  steps = sheet.filter(id => @device.is_fitted(promise.part) and @device.is_fitted(id))
  Removal { part: promise.part, takes: promise.takes, steps }
}

// Logs that what's left to do of each promise has been printed.
pub fn Donor.log_sheets(edit self) {
  claim @only_adds_sheets(old self) and @has_logged_sheets()

  needs = @promises.keys()
  for at, need in needs {
    invariant @only_adds_sheets(old self)
    invariant every done in needs[..at] {
      @promises.get(done) is some(promise)
        and promise.sheets.has(@device.left_of(promise.first_sheet(), promise.part))
    }

    @add_sheet(need, @outstanding(@promises[need]).steps)
  }
}

// Takes over the sheets that this donor had at a `later` time, which has been undone. One that's no
// longer right left out work that's been undone too, and is forgotten.
pub fn Donor.keep_sheets(edit self, later: Donor) {
  claim @only_adds_sheets(old self)

  for need, printed in later.promises {
    invariant @only_adds_sheets(old self)

    promise = copy (@promises.get(need) else continue)
    foreseen = @device.spoiled_by(promise.first_sheet())
    for sheet in printed.sheets[1..] {
      if @is_sheet_safe(sheet, promise.part, @device, foreseen) { @add_sheet(need, sheet) }
    }
  }
}

fn Donor.add_sheet(edit self, need: Need, sheet: [PartId]) {
  proved require @promises.get(need) is some(promise)
    and @device.has_parts(sheet)
    and @device.frees(sheet, promise.part)
  proved require every _, other in @promises { @device.spares(sheet, other.takes) }
  claim @only_adds_sheets(old self) and @promises[need].sheets.has(sheet)

  @promises[need].sheets.push_unique(sheet)
}

// Says whether a sheet gets this part out of `device`, and destroys no promised part. Of the other
// useful parts, it may only destroy the `foreseen` ones.
fn Donor.is_sheet_safe(
  self,
  sheet: [PartId],
  part: PartId,
  device: Device,
  foreseen: [PartId],
) -> Bool {
  claim if result {
    device.has_parts(sheet)
      and device.frees(sheet, part)
      and every _, other in @promises { device.spares(sheet, other.takes) }
  }

  device.steps_free(sheet, part)
    and not gaps.hide_a_step(device, sheet)
    and @promises.all((_, other) => device.steps_spare(sheet, other.takes))
    and device.spoiled_by(sheet).all(id => foreseen.has(id))
}

// Says whether nothing has happened since `before`, except that sheets may have been printed again.
pub fn Donor.is_same_but_for_reprints(self, before: Donor) -> Bool {
  // This pattern has to list every field, so a new one isn't overlooked.
  Donor { name, device, promises, history } = before
  @name == name
    and @device == device
    and @history == history
    and @promises.size == promises.size
    and @promises.all((need, now) => {
      promises.get(need) is some(was)
        and now.part == was.part
        and now.takes == was.takes
        and now.first_sheet() == was.first_sheet()
    })
}

// The promises are those of `before`, and have lost none of their sheets. Nothing else has changed.
pub spec fn Donor.only_adds_sheets(self, before: Donor) -> Bool {
  @name == before.name
    and @device == before.device
    and @history == before.history
    and (every need, _ in @promises { before.promises.has(need) })
    and every need, was in before.promises {
      @promises.get(need) is some(now)
        and now.part == was.part
        and now.takes == was.takes
        and now.first_sheet() == was.first_sheet()
        and every sheet in was.sheets { now.sheets.has(sheet) }
    }
}

// Each sheet that a plan would print now is on record.
pub spec fn Donor.has_logged_sheets(self) -> Bool {
  every _, promise in @promises {
    promise.sheets.has(@device.left_of(promise.first_sheet(), promise.part))
  }
}

// Taking parts out of a device can't make a promise's steps impossible, or more harmful.
proof fn steps_stay_good(now: Device, before: Device, promises: Map<Need, Promise>) {
  require now.comes_from(before)
  require every _, promise in promises { before.covers(promise.takes, promise.part) }
  require every _, promise in promises { promise.sheets_free(before) }
  require every _, promise in promises {
    every _, other in promises { promise.sheets_spare(before, other.takes) }
  }

  claim every _, promise in promises { now.covers(promise.takes, promise.part) }

  claim every _, promise in promises { promise.sheets_free(now) }

  claim every _, promise in promises {
    every _, other in promises { promise.sheets_spare(now, other.takes) }
  } by {
    prove every sheet in promise.sheets { now.spares(sheet, other.takes) } by {
      still_spares(now, before, sheet, other.takes)
    }
  }
}
