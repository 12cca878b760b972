// Keeps every sheet that has been printed for a promise, since someone may still follow it.
part of shop

// Logs that a plan has been printed, with a sheet for every promise.
pub fn Shop.log_sheets(edit self) {
  claim @jobs == old @jobs and @donors.size == (old @donors).size
  claim every at, now in @donors {
    now.only_adds_sheets((old @donors)[at]) and now.has_logged_sheets()
  }

  for edit donor in @donors { donor.log_sheets() }
}

// Takes over the sheets from a `later` shop that's been undone, since they're still on paper.
pub fn Shop.keep_sheets(edit self, later: Shop) {
  claim @jobs == old @jobs and @donors.size == (old @donors).size
  claim every at, now in @donors { now.only_adds_sheets((old @donors)[at]) }

  for edit donor in @donors {
    if later.donors.first_where(each => each.name == donor.name) is some(same) {
      donor.keep_sheets(same)
    }
  }
}

// Says whether nothing has happened since `before`, except that sheets may have been printed again.
pub fn Shop.is_same_but_for_reprints(self, before: Shop) -> Bool {
  // This pattern has to list every field, so a new one isn't overlooked.
  Shop { models, donors, jobs, scrapped_history } = before
  @models == models
    and @jobs == jobs
    and @scrapped_history == scrapped_history
    and @donors.size == donors.size
    and every at, donor in @donors { donor.is_same_but_for_reprints(donors[at]) }
}
