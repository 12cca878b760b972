// A device that's kept for its parts, the promises that have been made from it, and where its parts
// went. This file has the rules that every donor keeps, and donor/ has a file for each subject.
part donor/corrections, donor/findings, donor/promises, donor/refits, donor/removals
part donor/returns, donor/sheets

import json { Json }
import ./device {
  Damage, Device, Place, State, contents_are_here, left_steps_stay_good, still_spares,
}
import ./gaps
import ./handover { Handover, Row, Status, adds_corrected_rows, adds_rows, is_out_once }
import ./model { Model, PartId }
import ./promise { Need, Promise }
import ./route
import ./trust

// A promise keeps its steps, so that a plan that was printed yesterday is still safe to follow.
pub type Donor {
  pub readonly name: Text,
  pub readonly device: Device,
  pub readonly promises: Map<Need, Promise> = Map(),
  pub readonly history: List<Row> = [],
}
  claim every _, promise in @promises { promise.is_in_range(@device) }

  // A physical part is promised to only one job, and an assembly's promise covers all that's in it.
  // allow(slow-guard): a donor has at most one promise for each of its parts.
  claim every need, promise in @promises {
    every other_need, other in @promises {
      need == other_need or not promise.takes.any(id => other.takes.has(id))
    }
  }
  // allow(slow-guard): it's bounded by the parts of one device.
  claim every _, promise in @promises { @device.covers(promise.takes, promise.part) }

  // No promised part is gone, has failed a test or, unless it's a consumable, is destroyed.
  claim every _, promise in @promises {
    every id in promise.takes {
      state = @device.states[id]
      state.place != :gone
        and state.verdict != :failed
        and (not state.is_destroyed or @device.model.parts[id].is_consumable)
    }
  }

  // Every sheet of a promise follows the removal order, and destroys no promised part.
  // allow(slow-guard): a promise has a few sheets, each bounded by the parts of one device.
  claim every _, promise in @promises { promise.sheets_free(@device) }
  // allow(slow-guard): a promise has a few sheets, each bounded by the parts of one device.
  claim every _, promise in @promises {
    every _, other in @promises { promise.leaves_whole(@device, other.takes) }
  }

  // A part that has an `out` row is gone, and has no second one. A rejected part has failed.
  // allow(slow-guard): a donor's parts are seldom handed over more than once each.
  claim every row in @history { row.agrees_with(@device) }
  // allow(slow-guard): a donor has at most one `out` row for each of its parts.
  claim is_out_once(@history)

  // Only a handover adds rows, and only a return changes one. A correction makes a new Donor.
  claim every method except [pull, fulfill, take_back] { @history == old @history }

  // Apart from a return, nothing brings back a part that has failed, is gone or is destroyed.
  claim every method except [take_back] { @device.remembers(old @device) }

  // Only a finding can raise the trust in what a job is promised. Moving parts about can't.
  claim every method except [record] {
    every _, promise in old @promises {
      if promise.trust_in(old @device) returns before and promise.trust_in(@device) returns after {
        after <= before
      }
    }
  }

  // Only `promise` makes a promise. It's never altered, except to add a sheet.
  claim every method except [promise, add_sheet, log_sheets, keep_sheets] {
    every need, kept in @promises { (old @promises).get(need) == kept }
  }

pub Donor is Json

pub fn Donor.new(name: Str, take model: Model) -> Donor { Donor { name, device: Device(model) } }

pub fn Donor.part_name(self, id: PartId) -> Str { @device.model.parts[id].name }
