// Chooses the donor for each part that a repair is waiting for.
import ./donor { Donor, Need, Removal }
import ./model { PartId }
import ./trust

// `kind` is what Model.kind gives for the part that's needed.
pub data Request { need: Need, kind: Text }

// `donor` is a position in the list of donors.
data Choice { donor: Size, removal: Removal, cost: Cost }

// Choices are compared by these fields, in this order. The lowest wins.
data Cost {
  is_doubtful: Bool,
  parts_spoiled: Int,
  parts_lacking: Int,
  assemblies_broken_up: Int,
  distrust: Int,
  steps: Int,
}

Cost is Ordered

// Promises a part for as many requests as it can, earliest first. Earlier promises stand.
pub fn plan(edit donors: List<Donor>, requests: [Request]) {
  for request in requests {
    if donors.any(donor => donor.promises.has(request.need)) { continue }
    choice = best_choice(donors, request.kind) else continue
    donors[choice.donor].promise(request.need, choice.removal)
  }
}

// A tie goes to the donor that was logged first.
fn best_choice(donors: [Donor], kind: Str) -> Choice? {
  var choices = List<Choice>()
  for index, donor in donors {
    for part in donor.device.model.parts_of_kind(kind) {
      removal = donor.offer(part) catch _obstacle { continue }
      choices.push(Choice { donor: index, cost: cost_of(donor, removal), removal })
    }
  }

  choices.min_by(choice => choice.cost)
}

fn cost_of(donor: Donor, removal: Removal) -> Cost {
  score = trust.of(donor.device, removal.part)
  Cost {
    is_doubtful: trust.is_doubtful(score),
    parts_spoiled: donor.device.spoiled_by(removal.steps).size,
    parts_lacking: donor.lacking(removal).size,
    assemblies_broken_up: assemblies_broken_up(donor, removal.part),
    distrust: 100 - score,
    steps: removal.steps.size,
  }
}

// Counts the good assemblies that would lose this part.
fn assemblies_broken_up(donor: Donor, part: PartId) -> Int {
  device = donor.device
  device.model.parts[part].assemblies.count(outer => {
    device.is_within(part, outer) and device.contents(outer).all(id => device.is_sound(id))
  })
}
