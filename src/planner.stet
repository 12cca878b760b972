// Chooses the donor for each part that a repair is waiting for.
part inner_parts

import ./donor { Donor, Removal }
import ./model { Kind, PartId }
import ./promise { Need }
import ./trust

pub data Request {
  need: Need,
  kind: Kind,
  // What the job would need for each assembly that its model puts this part in, outermost first.
  // It may not be waiting for any of them.
  assemblies: List<Need> = [],
}

// `donor` is a position in the list of donors.
data Choice { donor: Size, removal: Removal, cost: Cost }

// Choices are compared by these fields, in this order. The lowest wins.
data Cost {
  is_doubtful: Bool,
  parts_spoiled: Int,  // A part that another promise's steps destroy is lost either way.
  parts_lacking: Int,
  assemblies_broken_up: Int,
  distrust: Int,
  steps: Int,
}

Cost is Ordered

// No need has a promise from two donors.
pub spec fn promise_once(donors: [Donor]) -> Bool {
  every at in 0..donors.size {
    every need, _ in donors[at].promises {
      every earlier in 0..at { not donors[earlier].promises.has(need) }
    }
  }
}

// Only the promises have changed, and each new one is for a part that one of the requests asks for.
pub spec fn only_answer(now: [Donor], before: [Donor], requests: [Request]) -> Bool {
  now.size == before.size and every at, donor in now {
    donor.name == before[at].name
      and donor.device == before[at].device
      and donor.history == before[at].history
      and every need, promise in donor.promises {
        before[at].promises.get(need) == promise or any request in requests {
          request.need == need and donor.device.model.supplies(promise.part, request.kind)
        }
      }
  }
}

// Every promise stands, unless it's for one of the `movable` requests.
pub spec fn keep_promises(now: [Donor], before: [Donor], movable: [Request]) -> Bool {
  now.size == before.size and every at, donor in before {
    every need, promise in donor.promises {
      now[at].promises.get(need) == promise or any request in movable { request.need == need }
    }
  }
}

fn is_promised(donors: [Donor], need: Need) -> Bool {
  donors.any(donor => donor.promises.has(need))
}

// Promises a part for each request that it can, earliest first. Promises from earlier plans stand.
pub fn plan(edit donors: List<Donor>, requests: [Request]) {
  claim if promise_once(old donors) { promise_once(donors) }
  claim only_answer(donors, old donors, requests)
  claim keep_promises(donors, old donors, [])

  waiting = in_turn(requests).filter(request => not is_served(donors, request, requests))
  var served = List<Request>()

  // Making room for one request can free a part for an earlier one, so go on until nothing changes.
  loop {
    invariant only_answer(donors, old donors, requests)
    invariant keep_promises(donors, old donors, [])
    invariant every each in served {
      requests.has(each) and not is_promised(old donors, each.need)
    }

    served_before = served.size
    var sold_out = Set<Kind>()
    for request in waiting {
      // Its assembly may have been promised since the last pass.
      spec before = donors
      drop_if_spare(edit donors, request, requests)
      proof earlier_promises_stand(donors, before, old donors, [request])
      if is_served(donors, request, requests) {
        served.push_unique(request)
        continue
      }

      spec unserved = donors
      if not sold_out.has(request.kind)
          and (serve(edit donors, request) or make_room(edit donors, request, served, requests)) {
        proof answers_add_up(donors, unserved, old donors, served + [request], requests)
        served.push_unique(request)
      } else {
        sold_out.add(request.kind)
      }
    }

    if served.size == served_before { return }
  }
}

// Returns false, and changes nothing, if none of these donors has a part to offer.
fn serve(edit donors: [Donor], request: Request, allows_doubtful: Bool = true) -> Bool {
  claim only_answer(donors, old donors, [request])
  claim keep_promises(donors, old donors, [request])
  claim is_promised(old donors, request.need) or keep_promises(donors, old donors, [])
  claim if promise_once(old donors) and not is_promised(old donors, request.need) {
    promise_once(donors)
  }

  claim result or identical(donors, old donors)

  choice = best_choice(donors, request.kind) else return false
  if choice.cost.is_doubtful and not allows_doubtful { return false }
  donors[choice.donor].promise(request.need, choice.removal)
  true
}

// Serves a request by moving one of the `movable` ones to another part. That one is never left
// without a part, or given a doubtful one in place of a trusted one.
fn make_room(
  edit donors: List<Donor>,
  request: Request,
  movable: [Request],
  requests: [Request],
) -> Bool {
  proved require not is_promised(donors, request.need)
  claim result or identical(donors, old donors)
  claim if promise_once(old donors) { promise_once(donors) }
  claim only_answer(donors, old donors, movable + [request])
  claim keep_promises(donors, old donors, movable)

  served = movable + [request]
  for other in reverse movable {
    invariant identical(donors, old donors)

    at = donors.find_where(donor => donor.promises.has(other.need)) else continue
    if donors[at].device.model.parts_of_kind(request.kind).is_empty() { continue }
    before = copy donors[at]
    was_doubtful = trust.is_doubtful(before.promises[other.need].trust_in(before.device))
    donors[at].release([other.need])
    prove if promise_once(old donors) {
      promise_once(donors) and not is_promised(donors, other.need)
    }

    if best_choice(donors[at..at + 1], request.kind) is some(choice) {
      donors[at].promise(request.need, choice.removal)
      if serve_again(edit donors, other, served, requests, was_doubtful) { return true }
    }

    donors[at] = before
  }

  false
}

// Serves a request that has given up its part, and keeps the rest of its job served, since a new
// assembly may not bring what the old one did. Returns false, and changes nothing, if it can't.
fn serve_again(
  edit donors: List<Donor>,
  moved: Request,
  served: [Request],
  requests: [Request],
  allows_doubtful: Bool,
) -> Bool {
  claim result or identical(donors, old donors)
  claim if promise_once(old donors) { promise_once(donors) }
  claim only_answer(donors, old donors, served)
  claim keep_promises(donors, old donors, served)

  // Most moves end here, before the donors are copied.
  if not is_served(donors, moved, requests) and best_choice(donors, moved.kind) is none {
    return false
  }

  var trial = copy donors
  job_requests = requests.filter(request => request.need.job == moved.need.job)
  for request in in_turn(job_requests) {
    invariant only_answer(trial, donors, served)
    invariant keep_promises(trial, donors, served)

    if not served.has(request) { continue }
    drop_if_spare(edit trial, request, requests)
    if not is_served(trial, request, requests) { _ = serve(edit trial, request, allows_doubtful) }
  }

  if job_requests.any(each => served.has(each) and not is_served(trial, each, requests)) {
    return false
  }

  donors = trial
  true
}

spec fn is_open(donors: [Donor], choice: Choice, kind: Kind) -> Bool {
  opaque
  choice.donor < donors.size
    and donors[choice.donor].can_promise(choice.removal)
    and donors[choice.donor].device.model.supplies(choice.removal.part, kind)
}

// A tie goes to the donor that was logged first.
fn best_choice(donors: [Donor], kind: Kind) -> Choice? {
  claim if result is some(choice) { is_open(donors, choice, kind) }

  var choices = List<Choice>()
  for index, donor in donors {
    invariant every choice in choices { is_open(donors, choice, kind) }

    for part in donor.device.model.parts_of_kind(kind) {
      removal = donor.offer(part) catch _obstacle { continue }
      choices.push(Choice { donor: index, cost: cost_of(donor, removal), removal })
    }
  }

  choices.min_by(choice => choice.cost)
}

fn cost_of(donor: Donor, removal: Removal) -> Cost {
  score = trust.with_contents(donor.device, removal.part, removal.takes)
  doomed = donor.doomed()
  Cost {
    is_doubtful: trust.is_doubtful(score),
    parts_spoiled: donor.device.spoiled_by(removal.steps).count(id => not doomed.has(id)),
    parts_lacking: donor.lacking(removal.part, removal.takes).size,
    assemblies_broken_up: assemblies_broken_up(donor, removal.part),
    distrust: 100 - score,
    steps: removal.steps.size,
  }
}

// Counts the good assemblies that would lose this part.
fn assemblies_broken_up(donor: Donor, part: PartId) -> Int {
  device = donor.device
  device.model.parts[part].assemblies.count(outer => {
    device.is_within(part, outer) and device.contents(outer).all(id => device.is_sound(id))
  })
}

// Moving only this plan's promises leaves those from earlier plans alone.
proof fn earlier_promises_stand(now: [Donor], before: [Donor], first: [Donor], served: [Request]) {
  require keep_promises(before, first, []), keep_promises(now, before, served)
  require every request in served { not is_promised(first, request.need) }
  claim keep_promises(now, first, [])
}

// Answering a few of the requests, after answering others, still only answers those requests.
proof fn answers_add_up(
  now: [Donor],
  before: [Donor],
  first: [Donor],
  few: [Request],
  requests: [Request],
) {
  require only_answer(before, first, requests), only_answer(now, before, few)
  require every request in few { requests.has(request) }
  claim only_answer(now, first, requests)
}
