// All that the shop has on record, and the rules that span its models, donors and jobs. Each file
// in shop/ has one subject: it checks the names that were typed, and leaves what happens inside one
// donor to its namesake in donor/.
part shop/corrections, shop/findings, shop/jobs, shop/promises, shop/refits, shop/removals
part shop/returns, shop/sheets

import json { Json }
import ./device { Cause, Damage }
import ./donor { Donor, Finding, Obstacle, Removal, ReturnReason }
import ./handover { Handover, Repair, Row, adds_corrected_rows, adds_rows }
import ./model { Model, PartId }
import ./planner { Inclusion, Request }
import ./promise { Need }
import ./reasons
import ./refusal { Refusal, refusal }

// A waiting repair of a device of this model. `parts` are those that it hasn't been given yet.
pub data Job { name: Text, model: Text, parts: List<Text> }

// The jobs are in the order that they came in, except that one that's reopened goes first.
pub type Shop {
  pub readonly models: List<Model> = [],
  pub readonly donors: List<Donor> = [],
  pub readonly jobs: List<Job> = [],
  // The rows that scrapped donors left behind. Every other row is kept by its donor.
  pub readonly scrapped_history: List<Row> = [],
}
  // A name means just one model, donor or job.
  // allow(slow-guard): a shop has dozens of donors and jobs.
  claim every at in 0..@models.size {
    every earlier in 0..at { @models[earlier].name != @models[at].name }
  }
  // allow(slow-guard): a shop has dozens of donors and jobs.
  claim every at in 0..@donors.size {
    every earlier in 0..at { @donors[earlier].name != @donors[at].name }
  }
  // allow(slow-guard): a shop has dozens of donors and jobs.
  claim every at in 0..@jobs.size {
    every earlier in 0..at { @jobs[earlier].name != @jobs[at].name }
  }

  // The history names its parts, so a name has to mean just one part of a model.
  // allow(slow-guard): a shop has a few models, with dozens of parts each.
  claim every model in @models { model.is_well_formed() }

  // No donor is taken apart by a description that has since been corrected.
  // allow(slow-guard): a shop has dozens of donors and jobs.
  claim every donor in @donors { @models.has(donor.device.model) }

  // A waiting part has at most one promise in the whole shop.
  // allow(slow-guard): a shop has dozens of donors and jobs.
  claim planner.promise_once(@donors)

  // Each promise is for a job that's still waiting for that part, and the promised part fits.
  // allow(slow-guard): a shop has dozens of donors and jobs.
  claim every donor in @donors {
    every need, promise in donor.promises {
      is_wanted(need, donor.device.model, promise.part, @jobs, @models)
    }
  }

  // No other change, not even a correction, brings back a part that has failed, is gone or is
  // destroyed. These two have their own claims.
  claim every method except [take_back, reject] {
    every now in @donors {
      every was in old @donors { now.name != was.name or now.device.recalls(was.device) }
    }
  }

  // Only a correction, a handover or a return changes a donor's rows, and only scrapping moves
  // them.
  claim every method except [describe, pull, fulfill, take_back, reject] {
    every now in @donors {
      every was in old @donors { now.name != was.name or now.history == was.history }
    }
  }
  claim every method except [scrap] { @scrapped_history == old @scrapped_history }

pub Shop is Json

pub fn Shop.new() -> Shop { Shop {} }

pub fn Shop.model(self, name: Str) -> read Model {
  @models.first_where(model => model.name == name) else fail refusal("there's no model {name}")
}

pub fn Shop.donor(self, name: Str) -> read Donor { @donors[@donor_index(name)] }

fn Shop.donor_index(self, name: Str) -> Size {
  @donors.find_where(donor => donor.name == name) else fail refusal("there's no donor {name}")
}

// Returns a row for each part that was ever handed over, oldest first.
pub fn Shop.history(self) -> List<Row> {
  (@scrapped_history + @donors.flat_map(donor => donor.history)).sorted_by(row => row.turn())
}

// Every handover adds a row and none is removed, so their count never repeats.
fn Shop.next_handover(self) -> Int {
  @scrapped_history.size + @donors.sum(donor => donor.history.size)
}

fn part_named(model: Model, name: Str) -> PartId {
  model.find_part(name) else fail refusal("{model.name} has no part {name}")
}

fn remaining_part(donor: Donor, name: Str) -> PartId {
  id = part_named(donor.device.model, name)
  if not donor.device.is_here(id) { fail refusal("{donor.name}'s {name} is gone") }
  id
}

pub fn Shop.add_donor(edit self, name: Str, model_name: Str) {
  if @donors.any(donor => donor.name == name) { fail refusal("there's already a donor {name}") }
  @donors.push(Donor(name, @model(model_name)))
}

pub fn Shop.scrap(edit self, name: Str) {
  claim if succeeds {
    @scrapped_history == old @scrapped_history + (old self).donor(name).history
  }

  @scrapped_history.extend(@donor(name).history)
  @donors.retain(donor => donor.name != name)
}

// A job is waiting for this need, and part `id` of a `source` device would meet it.
spec fn is_wanted(need: Need, source: Model, id: PartId, jobs: [Job], models: [Model]) -> Bool {
  any job in jobs {
    job.name == need.job and job.parts.has(need.part) and any model in models {
      model.name == job.model and can_replace(source, id, model, need.part)
    }
  }
}

// A donor's part can replace the one with this name in the model that's being repaired. This
// doesn't use Model.kind or Model.supplies, so that it checks them.
spec fn can_replace(source: Model, id: PartId, repaired: Model, part_name: Str) -> Bool {
  opaque
  offered = source.parts.get(id) else return false
  is_same_place = source.name == repaired.name and offered.name == part_name
  not offered.is_consumable
    and (offered.fits is not none or is_same_place)
    and any wanted in repaired.parts { wanted.name == part_name and wanted.fits == offered.fits }
}
