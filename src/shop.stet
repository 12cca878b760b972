// All that the shop has on record, and the changes that can be made to it.
import ./device { Cause, Damage }
import ./donor { Donor, Finding, Obstacle, Removal }
import ./model { Model, PartId }
import ./refusal { Refusal, refusal }

pub data Shop { models: List<Model> = [], donors: List<Donor> = [] }

pub fn Shop.model(self, name: Str) -> read Model {
  @models.first_where(model => model.name == name) else fail refusal("there's no model {name}")
}

pub fn Shop.donor(self, name: Str) -> edit Donor fails Refusal {
  @donors.first_where(donor => donor.name == name) else fail refusal("there's no donor {name}")
}

fn part_named(model: Model, name: Str) -> PartId {
  model.find_part(name) else fail refusal("{model.name} has no part {name}")
}

fn remaining_part(donor: Donor, name: Str) -> PartId {
  id = part_named(donor.device.model, name)
  if not donor.device.is_here(id) { fail refusal("{donor.name}'s {name} is gone") }
  id
}

pub fn Shop.add_model(edit self, take model: Model) {
  if @models.any(known => known.name == model.name) {
    fail refusal("there's already a model {model.name}")
  }

  @models.push(model)
}

pub fn Shop.add_donor(edit self, name: Str, model_name: Str) {
  if @donors.any(donor => donor.name == name) { fail refusal("there's already a donor {name}") }
  @donors.push(Donor(name, @model(model_name)))
}

pub fn Shop.scrap(edit self, name: Str) {
  _ = @donor(name)
  @donors.retain(donor => donor.name != name)
}

pub fn Shop.record(edit self, donor_name: Str, part_names: [Text], finding: Finding) {
  edit donor = @donor(donor_name)
  ids = part_names.map(name => remaining_part(donor, name))
  for id in ids {
    state = donor.device.states[id]
    if finding == :passed and (state.verdict == :failed or state.is_destroyed) {
      problem = if state.is_destroyed { "is destroyed" } else { "has failed a test" }
      fail refusal("{donor.name}'s {donor.part_name(id)} {problem}, so it can't pass")
    }
  }

  for id in ids { donor.record(id, finding) }
}

// With no areas, the damage is all over the donor.
pub fn Shop.add_damage(edit self, donor_name: Str, cause: Cause, areas: [Text]) {
  edit donor = @donor(donor_name)
  if areas.first_where(area => not donor.device.model.has_area(area)) is some(unknown) {
    fail refusal("{donor.device.model.name} has no area {unknown}")
  }

  if areas.is_empty() { donor.add_damage(Damage { cause, area: none }) }
  for area in areas { donor.add_damage(Damage { cause, area }) }
}

// Plans how to get a part out, when the technician has chosen the donor.
pub fn Shop.removal(self, donor_name: Str, part_name: Str) -> Removal {
  donor = @donor(donor_name)
  part = remaining_part(donor, part_name)
  donor.removal(part) catch obstacle { fail blocked(donor, part, obstacle) }
}

// The same, for a part that's to be taken away.
pub fn Shop.unpromised_removal(self, donor_name: Str, part_name: Str) -> Removal {
  donor = @donor(donor_name)
  part = remaining_part(donor, part_name)
  if donor.holder(donor.device.contents(part)) is some(need) {
    fail blocked(donor, part, :promised(need))
  }

  @removal(donor_name, part_name)
}

fn blocked(donor: Donor, part: PartId, obstacle: Obstacle) -> Refusal {
  refusal(donor.explain(part, obstacle))
}

pub fn Shop.pull(edit self, donor_name: Str, part_name: Str) {
  removal = @unpromised_removal(donor_name, part_name)
  @donor(donor_name).pull(removal)
}

// Takes a part out, and keeps it with its donor.
pub fn Shop.set_aside(edit self, donor_name: Str, part_name: Str) {
  steps = @removal(donor_name, part_name).steps
  if steps.is_empty() {
    fail refusal("{donor_name}'s {part_name} is already set aside")
  }

  @donor(donor_name).set_aside(steps)
}
