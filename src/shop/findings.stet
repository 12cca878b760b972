// Logs what the technician finds out about a donor: test results, losses and damage.
part of shop

pub fn Shop.record(edit self, donor_name: Str, part_names: [Text], finding: Finding) {
  at = @donor_index(donor_name)
  edit donor = @donors[at]
  ids = part_names.map(name => {
    if finding == :failed and donor.out_row(name) is not none {
      fail refusal("{donor.name}'s {name} is gone: it was handed over, so use reject if it's bad")
    }

    remaining_part(donor, name)
  })

  for id in ids {
    state = donor.device.states[id]
    if finding == :passed and (state.verdict == :failed or state.is_destroyed) {
      problem = if state.is_destroyed { "is destroyed" } else { "has failed a test" }
      fail refusal("{donor.name}'s {donor.part_name(id)} {problem}, so it can't pass")
    }
  }

  for id in ids { donor.record(id, finding) }
}

// With no areas, the damage is all over the donor.
pub fn Shop.add_damage(edit self, donor_name: Str, cause: Cause, areas: [Text]) {
  at = @donor_index(donor_name)
  edit donor = @donors[at]
  if areas.first_where(area => not donor.device.model.has_area(area)) is some(unknown) {
    fail refusal("{donor.device.model.name} has no area {unknown}")
  }

  if areas.is_empty() { donor.add_damage(Damage { cause, area: none }) }
  for area in areas { donor.add_damage(Damage { cause, area }) }
}
