// Chooses the donor for each part that a repair is waiting for.
import ./donor { Donor, Need, Removal }
import ./model { PartId }
import ./trust

// `kind` is what Model.kind gives for the part that's needed.
pub data Request { need: Need, kind: Text }

// `donor` is a position in the list of donors.
data Choice { donor: Size, removal: Removal, cost: Cost }

// Choices are compared by these fields, in this order. The lowest wins.
data Cost {
  is_doubtful: Bool,
  parts_spoiled: Int,
  parts_lacking: Int,
  assemblies_broken_up: Int,
  distrust: Int,
  steps: Int,
}

Cost is Ordered

// Promises a part for each request that it can, earliest first. Promises from earlier plans stand.
pub fn plan(edit donors: List<Donor>, requests: [Request]) {
  var waiting =
    requests.filter(request => not donors.any(donor => donor.promises.has(request.need)))
  var served = List<Request>()

  // Making room for one request can free a part for an earlier one, so go on until nothing changes.
  loop {
    var unserved = List<Request>(), sold_out = Set<Text>()
    for request in waiting {
      if not sold_out.has(request.kind)
          and (serve(edit donors, request) or make_room(edit donors, request, served)) {
        served.push(request)
      } else {
        sold_out.add(request.kind)
        unserved.push(request)
      }
    }

    if unserved.size == waiting.size { return }
    waiting = unserved
  }
}

// Returns false, and changes nothing, if none of these donors has a part to offer.
fn serve(edit donors: [Donor], request: Request, allows_doubtful: Bool = true) -> Bool {
  choice = best_choice(donors, request.kind) else return false
  if choice.cost.is_doubtful and not allows_doubtful { return false }
  donors[choice.donor].promise(request.need, choice.removal)
  true
}

// Serves a request by moving one of the `movable` ones to another part. That one is never left
// without a part, or given a doubtful one in place of a trusted one.
fn make_room(edit donors: List<Donor>, request: Request, movable: [Request]) -> Bool {
  for other in reverse movable {
    at = donors.find_where(donor => donor.promises.has(other.need)) else panic("it was served")
    if donors[at].device.model.parts_of_kind(request.kind).is_empty() { continue }
    before = copy donors[at]
    was_doubtful = trust.is_doubtful(trust.of(before.device, before.promises[other.need].part))
    donors[at].release(need => need == other.need)
    if serve(edit donors[at..at + 1], request) and serve(edit donors, other, was_doubtful) {
      return true
    }

    donors[at] = before
  }

  false
}

spec fn is_open(donors: [Donor], choice: Choice) -> Bool {
  opaque
  choice.donor < donors.size and donors[choice.donor].can_promise(choice.removal)
}

// A tie goes to the donor that was logged first.
fn best_choice(donors: [Donor], kind: Str) -> Choice? {
  claim if result is some(choice) { is_open(donors, choice) }

  var choices = List<Choice>()
  for index, donor in donors {
    invariant every choice in choices { is_open(donors, choice) }

    for part in donor.device.model.parts_of_kind(kind) {
      invariant every choice in choices { is_open(donors, choice) }

      removal = donor.offer(part) catch _obstacle { continue }
      choices.push(Choice { donor: index, cost: cost_of(donor, removal), removal })
    }
  }

  choices.min_by(choice => choice.cost)
}

fn cost_of(donor: Donor, removal: Removal) -> Cost {
  score = trust.of(donor.device, removal.part)
  Cost {
    is_doubtful: trust.is_doubtful(score),
    parts_spoiled: donor.device.spoiled_by(removal.steps).size,
    parts_lacking: donor.lacking(removal).size,
    assemblies_broken_up: assemblies_broken_up(donor, removal.part),
    distrust: 100 - score,
    steps: removal.steps.size,
  }
}

// Counts the good assemblies that would lose this part.
fn assemblies_broken_up(donor: Donor, part: PartId) -> Int {
  device = donor.device
  device.model.parts[part].assemblies.count(outer => {
    device.is_within(part, outer) and device.contents(outer).all(id => device.is_sound(id))
  })
}
