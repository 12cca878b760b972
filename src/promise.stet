// What a job is promised from a donor, and the sheets of steps that have been printed for it.
import ./device { Device }
import ./model { PartId }
import ./trust { Trust }

// One part that a job is waiting for, by its name in the model that's being repaired.
pub data Need { job: Text, part: Text }

pub data Promise {
  part: PartId,
  // The part, and all that was inside it when it was promised. A step may lift one of them clear,
  // and it still goes with the rest.
  takes: List<PartId>,
  // Each list of steps that a plan has printed, oldest first. Someone may follow any one of them.
  sheets: List<List<PartId>>,
} where sheets.size > 0

// Returns the steps that the promise was made with. A later sheet leaves out those that were done.
pub fn Promise.first_sheet(self) -> [PartId] { @sheets[0] }

// A part that has been lifted out of a promised assembly counts, since the job still gets it.
pub fn Promise.trust_in(self, device: Device) -> Trust {
  trust.with_contents(device, @part, @takes)
}

pub fn Promise.is_in_range(self, device: Device) -> Bool {
  @part < device.states.size
    and device.has_parts(@takes)
    and @sheets.all(sheet => device.has_parts(sheet))
}

// Each sheet follows the removal order, and ends with the part out.
pub spec fn Promise.sheets_free(self, device: Device) -> Bool {
  every sheet in @sheets { device.frees(sheet, @part) }
}

// No sheet destroys one of these parts, apart from consumables.
pub spec fn Promise.sheets_spare(self, device: Device, ids: [PartId]) -> Bool {
  every sheet in @sheets { device.spares(sheet, ids) }
}

// This is `sheets_spare` as code. Records that are read are tested with it, so it mustn't panic
// whatever is in them.
pub fn Promise.leaves_whole(self, device: Device, ids: [PartId]) -> Bool {
  claim never panics
  claim terminates
  claim if @is_in_range(device) { result == @sheets_spare(device, ids) }

  device.has_parts(ids)
    and @sheets.all(sheet => device.has_parts(sheet) and device.steps_spare(sheet, ids))
}

// The records have the first sheet in a field of its own, since the earliest builds kept no other.
pub data SavedPromise {
  part: PartId,
  takes: List<PartId>,
  steps: List<PartId>,
  reprints: List<List<PartId>> = [],
}

pub Promise is StandIn {
  fn stand_in(self) -> SavedPromise {
    SavedPromise { part: @part, takes: @takes, steps: @sheets[0], reprints: @sheets[1..] }
  }

  fn from_stand_in(take saved: SavedPromise) -> Promise? {
    Promise { part: saved.part, takes: saved.takes, sheets: [saved.steps] + saved.reprints }
  }
}

pub proof fn saving_loses_no_sheet(promise: Promise) {
  claim Promise.from_stand_in(promise.stand_in()) == promise
}
