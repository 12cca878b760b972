// Puts parts that were set aside back in a donor.
part of donor

// Puts parts back in their places, and withdraws the promises that this spoils.
pub fn Donor.refit(edit self, ids: [PartId]) {
  proved require every id in ids { @device.can_refit(id) }
  claim @device.is_refitted(old @device, ids)

  // No job is handed a part that wasn't promised to it, even inside one that was lifted clear.
  claim every _, promise in @promises {
    every id in promise.takes { @device.covers(promise.takes, id) }
  }

  before = copy self
  @device.refit(ids)
  @promises.retain((_, promise) => before.outlasts_refit(promise, @device))
}

// Says whether all of a promise's sheets are still right in the `refitted` device.
fn Donor.outlasts_refit(self, promise: Promise, refitted: Device) -> Bool {
  claim if result {
    (every id in promise.takes { refitted.covers(promise.takes, id) })
      and promise.sheets_free(refitted)
      and every _, other in @promises { promise.sheets_spare(refitted, other.takes) }
  }

  // A part may have gone into one that was lifted out of the promised assembly, so each is checked.
  promise.takes.all(id => refitted.contents(id).all(inner => promise.takes.has(inner)))
    and promise.sheets.all(
      sheet => @is_sheet_safe(sheet, promise.part, refitted, @device.spoiled_by(sheet))
    )
}
