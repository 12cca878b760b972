// Keeps every sheet that has been printed for a promise, since someone may still follow it.
part of shop

// Logs that a plan has been printed, with a sheet for every promise.
pub fn Shop.log_sheets(edit self) {
  claim @jobs == old @jobs and @donors.size == (old @donors).size
  claim every at, now in @donors {
    now.only_adds_sheets((old @donors)[at]) and now.has_logged_sheets()
  }

  for edit donor in @donors { donor.log_sheets() }
}

// Takes over the sheets from a `later` shop that's been undone, since they're still on paper.
pub fn Shop.keep_sheets(edit self, later: Shop) {
  claim @jobs == old @jobs and @donors.size == (old @donors).size
  claim every at, now in @donors { now.only_adds_sheets((old @donors)[at]) }

  for edit donor in @donors {
    if later.donors.first_where(each => each.name == donor.name) is some(same) {
      donor.keep_sheets(same)
    }
  }
}
