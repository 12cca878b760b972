// Gets a part out of a donor that the technician has chosen, for `steps`, `open` and `pull`.
part of shop

// Finds how to get a part out, when the technician has chosen the donor.
pub fn Shop.removal(self, donor_name: Str, part_name: Str) -> Removal {
  donor = @donor(donor_name)
  part = remaining_part(donor, part_name)
  donor.removal(part) catch obstacle { fail blocked(donor, part, obstacle) }
}

// The same, for a part that's to be taken away.
pub fn Shop.unpromised_removal(self, donor_name: Str, part_name: Str) -> Removal {
  donor = @donor(donor_name)
  part = remaining_part(donor, part_name)
  if donor.holder(donor.device.contents(part)) is some(need) {
    fail blocked(donor, part, :promised(need))
  }

  @removal(donor_name, part_name)
}

fn blocked(donor: Donor, part: PartId, obstacle: Obstacle) -> Refusal {
  refusal(reasons.explain(donor, part, obstacle))
}

// Takes a part out, and keeps it with its donor.
pub fn Shop.set_aside(edit self, donor_name: Str, part_name: Str) {
  claim if succeeds {
    shown = (old self).removal(donor_name, part_name)
    only_takes_apart(@donors, old @donors, donor_name, shown.steps, [])
  }

  steps = @removal(donor_name, part_name).steps
  if steps.is_empty() {
    fail refusal("{donor_name}'s {part_name} is already set aside")
  }

  @donors[@donor_index(donor_name)].set_aside(steps)
}

pub fn Shop.pull(edit self, donor_name: Str, part_name: Str) {
  // What's logged is the removal that `steps` prints.
  claim if succeeds {
    shown = (old self).unpromised_removal(donor_name, part_name)
    only_takes_apart(@donors, old @donors, donor_name, shown.steps, shown.takes)
      and only_adds_rows_for(@donors, old @donors, donor_name, shown.takes)
  }

  removal = @unpromised_removal(donor_name, part_name)
  handover = Handover { number: @next_handover() }
  @donors[@donor_index(donor_name)].pull(removal, handover)
}

// This removal has been logged in the donor with this name, and no other device has changed.
spec fn only_takes_apart(
  now: [Donor],
  before: [Donor],
  name: Str,
  steps: [PartId],
  taken: [PartId],
) -> Bool {
  now.size == before.size and every at, was in before {
    device = now[at].device
    if was.name == name {
      device.is_left_by(was.device, steps, taken)
    } else {
      device == was.device
    }
  }
}

// The donor with this name has a new row for each part taken, and no other row has changed.
spec fn only_adds_rows_for(now: [Donor], before: [Donor], name: Str, taken: [PartId]) -> Bool {
  now.size == before.size and every at, was in before {
    rows = now[at].history
    if was.name == name {
      adds_rows(rows, was.history, was.device, taken)
    } else {
      rows == was.history
    }
  }
}
