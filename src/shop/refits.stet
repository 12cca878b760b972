// Puts parts that were set aside back in their donor.
part of shop

// Logs that parts that were set aside are back in their places.
pub fn Shop.refit(edit self, donor_name: Str, part_names: [Text]) {
  claim succeeds == any donor in old @donors {
    donor.name == donor_name and every name in part_names {
      donor.device.model.find_part(name) is some(id) and donor.device.can_refit(id)
    }
  }

  // It logs all of the parts, or none of them.
  claim if succeeds { only_refits(@donors, old @donors, donor_name, part_names) }
  claim if fails { identical(self, old self) }
  claim @jobs == old @jobs

  // It never brings back a part that's gone, changes a test result or destroys a part.
  claim every at, before in old @donors {
    every id, was in before.device.states {
      now = @donors[at].device.states[id]
      (now.place == :gone) == (was.place == :gone)
        and now.verdict == was.verdict
        and now.is_destroyed == was.is_destroyed
    }
  }

  at = @donor_index(donor_name)
  edit donor = @donors[at]
  ids = part_names.map(name => refittable_part(donor, name))
  donor.refit(ids)
}

fn refittable_part(donor: Donor, name: Str) -> PartId {
  id = remaining_part(donor, name)
  device = donor.device
  if device.is_fitted(id) { fail refusal("{donor.name}'s {name} isn't set aside") }
  if device.model.parts[id].assemblies.last() is some(assembly) and not device.is_here(assembly) {
    fail refusal("{donor.name}'s {name} can't go back, since {donor.part_name(assembly)} is gone")
  }

  id
}

// These parts are fitted in the donor with this name, and no other part or donor has changed.
spec fn only_refits(now: [Donor], before: [Donor], name: Str, part_names: [Text]) -> Bool {
  now.size == before.size and every at, was in before {
    if was.name == name {
      ids = part_names.filter_map(part_name => was.device.model.find_part(part_name))
      now[at].device.is_refitted(was.device, ids)
    } else {
      identical(now[at], was)
    }
  }
}
