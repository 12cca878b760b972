// Takes back the parts that were handed over, for `return` and `reject`.
part of shop

// Logs that a part came back unused.
pub fn Shop.take_back(edit self, donor_name: Str, part_name: Str) {
  claim succeeds == any donor in old @donors {
    donor.name == donor_name and donor.history.any(row => row.is_out(part_name))
  }

  claim if succeeds {
    only_takes_back(@donors, old @donors, donor_name, part_name, :unused)
  }

  claim if fails { identical(self, old self) }
  claim @jobs == old @jobs

  part = @out_part(donor_name, part_name)
  @donors[@donor_index(donor_name)].take_back(part, :unused)
}

// Logs that a part came back because it proved bad. Returns the job that's waiting again, if the
// parts that came back had served one.
pub fn Shop.reject(edit self, donor_name: Str, part_name: Str) -> Text? {
  claim if succeeds {
    only_takes_back(@donors, old @donors, donor_name, part_name, :rejected)
  }

  claim if fails { identical(@donors, old @donors) }

  // The job waits again for what these rows say was served, and for nothing else.
  claim if succeeds {
    rows = (old self).donor(donor_name).rows_coming_back((old self).out_part(donor_name, part_name))
    every need: Need {
      is_lost = result == need.job and any row in rows { row.served == need.part }
      is_waiting(@jobs, need) == (is_waiting(old @jobs, need) or is_lost)
    }
  }

  part = @out_part(donor_name, part_name)
  at = @donor_index(donor_name)
  rows = @donors[at].rows_coming_back(part)
  served = rows.filter_map(row => row.served)
  repair = rows.first_where(row => row.served is not none)?.repair
  if repair is some(again) { @wait_again(again, served) }
  @donors[at].take_back(part, :rejected)
  repair?.job
}

// Returns a part that's been handed over, and can still come back to its donor.
pub fn Shop.out_part(self, donor_name: Str, part_name: Str) -> PartId {
  if @donors.first_where(each => each.name == donor_name) is some(donor)
      and donor.out_row(part_name) is not none {
    return part_named(donor.device.model, part_name)
  }

  was_scrapped = @scrapped_history.any(row => row.donor == donor_name and row.is_out(part_name))
  reason = if was_scrapped { "came from a donor that was scrapped" } else { "isn't out" }
  fail refusal("{donor_name}'s {part_name} {reason}, so it can't come back")
}

// This part has come back to the donor with this name, and no other donor has changed.
spec fn only_takes_back(
  now: [Donor],
  before: [Donor],
  name: Str,
  part_name: Str,
  reason: ReturnReason,
) -> Bool {
  now.size == before.size and every at, was in before {
    if was.name == name {
      was.device.model.find_part(part_name) is some(part)
        and now[at].has_taken_back(was, part, reason)
    } else {
      identical(now[at], was)
    }
  }
}
