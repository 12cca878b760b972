// Adds models, and carries the records over when one is corrected.
part of shop

// Adds a model, or corrects the one that has its name.
pub fn Shop.describe(edit self, model: Model) {
  require model.is_well_formed()
  claim if succeeds { @models.has(model) }

  // Every donor keeps the record of each of its parts, and every job goes on waiting.
  claim @jobs == old @jobs
  claim @donors.size == (old @donors).size and every at, now in @donors {
    was = (old @donors)[at]
    now.name == was.name and (now.device == was.device or now.device.corrects(was.device))
  }

  // What turns out to have left in an assembly joins its handover, and no other row changes.
  claim every at, now in @donors {
    was = (old @donors)[at]
    (now.device == was.device and now.history == was.history)
      or adds_corrected_rows(now.history, was.history, was.device, now.device)
  }

  at = @models.find_where(known => known.name == model.name) else return @models.push(model)
  if @models[at] == model { return }
  @check_revision(model)

  // What fits these jobs may have changed, even in a donor of another model.
  affected = @jobs.filter(job => job.model == model.name).flat_map(job => job.needs())
  prove every job in @jobs {
    if job.model == model.name {
      every part in job.parts { affected.has(Need { job: job.name, part }) }
    }
  }

  @withdraw(affected)

  number = @next_handover()
  @models[at] = model
  revise_donors(edit @donors, model, number)
}

// Refuses a description that drops something that the records mention.
fn Shop.check_revision(self, model: Model) {
  for donor in @donors {
    device = donor.device
    if device.model.name != model.name { continue }
    if device.model.parts.first_where(part => model.find_part(part.name) is none) is some(part) {
      fail refusal("part {part.name} can't be dropped, since donor {donor.name} has a record of it")
    }

    for damage in device.damage {
      if damage.area is some(area) and not model.has_area(area) {
        fail refusal("area {area} can't be dropped, since donor {donor.name} is damaged there")
      }
    }
  }

  for job in @jobs {
    if job.model != model.name { continue }
    if job.parts.first_where(name => model.find_part(name) is none) is some(name) {
      fail refusal("part {name} can't be dropped, since job {job.name} is waiting for it")
    }
  }
}

// Each donor's new rows get a number of their own, so they keep their order if it's scrapped.
fn revise_donors(edit donors: [Donor], model: Model, next_handover: Int) {
  proved require model.is_well_formed()
  claim every at, now in donors { is_revision(now, (old donors)[at], model) }

  var number = next_handover
  for edit donor in donors {
    if donor.device.model.name != model.name { continue }
    rows_before = donor.history.size
    donor = donor.revised(model, number)
    number += donor.history.size - rows_before
  }
}

// A donor of this model keeps its records and loses its promises. Any other is left alone.
spec fn is_revision(now: Donor, was: Donor, model: Model) -> Bool {
  opaque
  if was.device.model.name != model.name { return identical(now, was) }
  now.name == was.name
    and now.promises.is_empty()
    and adds_corrected_rows(now.history, was.history, was.device, now.device)
    and now.device.model == model
    and now.device.corrects(was.device)
    and now.device.recalls(was.device)
}
