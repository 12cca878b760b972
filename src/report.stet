// Words the shop's records for the terminal.
import unicode
import ./device { Device }
import ./donor { Donor, Finding, Removal }
import ./model { PartId }
import ./planner { Inclusion, Request }
import ./promise { Need }
import ./reasons
import ./shop { Shop }
import ./trust

fn table_or(if_empty: Str, heading: [Str], rows: [List<Text>]) -> Text {
  if rows.is_empty() { return "{if_empty}\n" }
  unicode.format_table([heading.map(title => "{title}")] + rows, [])
}

pub fn models(shop: Shop) -> Text {
  rows: List<List<Text>> = shop.models.map(model => [model.name, "{model.parts.size}"])
  table_or("No models are described.", ["MODEL", "PARTS"], rows)
}

fn damage_list(device: Device) -> Text {
  if device.damage.is_empty() { return "none" }
  device.damage
    .map(each => if each.area is some(area) {
      "{each.cause} at {area}"
    } else {
      "{each.cause} all over"
    })
    .join(", ")
}

pub fn damage(donor: Donor) -> Text {
  "{donor.name} is a {donor.device.model.name}. Damage: {damage_list(donor.device)}.\n"
}

pub fn finding(donor_name: Str, part_names: [Text], found: Finding) -> Text {
  logged_as(found.name, donor_name, part_names)
}

pub fn logged_as(what: Str, donor_name: Str, part_names: [Text]) -> Text {
  "Logged as {what} in {donor_name}: {part_names.join(", ")}.\n"
}

pub fn donors(shop: Shop) -> Text {
  rows: List<List<Text>> = shop.donors.map(donor => {
    useful = donor.device.ids().filter(id => donor.device.is_useful(id))
    passed = useful.count(id => donor.device.states[id].verdict == :passed)
    [donor.name, donor.device.model.name, "{useful.size}", "{passed}", damage_list(donor.device)]
  })

  table_or("There are no donors.", ["DONOR", "MODEL", "USEFUL", "PASSED", "DAMAGE"], rows)
}

fn place(device: Device, id: PartId) -> Text {
  part = device.model.parts[id]
  match device.states[id].place {
    :fitted => if part.assemblies.last() is some(assembly) {
      "in {device.model.parts[assembly].name}"
    } else {
      "fitted"
    }
    :loose => "set aside"
    :gone => "gone"
  }
}

fn condition(device: Device, id: PartId) -> Text {
  state = device.states[id]
  if state.is_destroyed { return "destroyed" }
  if state.verdict == :untested and device.model.parts[id].is_consumable { return "consumable" }
  state.verdict.name
}

pub fn donor(donor: Donor) -> Text {
  device = donor.device
  rows = device.ids().map(id => {
    var row: List<Text> = [donor.part_name(id), place(device, id)]
    if device.is_here(id) { row.push(condition(device, id)) }
    row.push(if device.is_useful(id) { "{trust.of(device, id)}" } else { "" })
    if donor.holder([id]) is some(need) { row.push(need.job) }
    row
  })

  heading: List<Text> = ["PART", "PLACE", "CONDITION", "TRUST", "JOB"]
  damage(donor) + unicode.format_table([heading] + rows, [])
}

// Words each step. The parts in `taken` are leaving the donor.
fn removing(donor: Donor, steps: [PartId], taken: [PartId]) -> List<Text> {
  device = donor.device
  var lines = List<Text>()
  for at, id in steps {
    part = device.model.parts[id]
    victims = part.destroys.filter(victim => {
      device.destroys(id, victim, steps[..at])
        and not device.states[victim].is_destroyed
        and not device.steps_destroy(steps[..at], victim)
    })

    var line = "Remove {part.name}."
    if not victims.is_empty() { line.add(" This destroys {device.model.names_of(victims)}.") }
    set_aside = device.contents(id).filter(inner => {
      device.are_joined(inner, id, steps[..at]) and not taken.has(inner)
    })

    holders = jobs_holding(donor, set_aside)
    if not holders.is_empty() {
      noun = if holders.size == 1 { "job" } else { "jobs" }
      line.add(" Keep {part.name} safe for {noun} {holders.join(", ")}.")
    }

    lines.push(line)
  }

  lines
}

fn jobs_holding(donor: Donor, ids: [PartId]) -> List<Text> {
  Set.of(ids.filter_map(id => donor.holder([id])?.job)).keys().sorted()
}

fn taking(device: Device, removal: Removal) -> Text {
  var line = "Take {device.model.parts[removal.part].name}"
  if not device.is_fitted(removal.part) { line.add(" (already set aside)") }
  line + with_inner(device, removal.part, removal.takes) + "."
}

// Names the parts that come with this one, if there are any.
fn with_inner(device: Device, part: PartId, all: [PartId]) -> Text {
  inner = all.filter(id => id != part)
  if inner.is_empty() { "" } else { ", with {device.model.names_of(inner)}" }
}

pub fn coming_back(shop: Shop, donor_name: Str, part_name: Str) -> Text {
  part = shop.out_part(donor_name, part_name)
  source = shop.donor(donor_name)
  "Back in {donor_name}: {part_name}{with_inner(source.device, part, source.coming_back(part))}.\n"
}

fn warnings(donor: Donor, taken: [PartId]) -> Text {
  taken
    .filter(id => not donor.device.is_sound(id))
    .map(id => "Warning: {donor.part_name(id)} {reasons.fault(donor, id)}.\n")
    .join("")
}

fn numbered(lines: [Text]) -> Text {
  var text = ""
  for index, line in lines { text.add("  {index + 1}. {line}\n") }
  text
}

pub fn steps(donor: Donor, removal: Removal) -> Text {
  proved require donor.can_follow(removal)

  // A part that's already out needs no steps.
  proved require donor.device.is_fitted(removal.part) or removal.steps.is_empty()

  // The technician is never told to take a part that belongs to another promise.
  proved require every _, promise in donor.promises {
    donor.outstanding(promise) == removal or not removal.takes.any(id => promise.takes.has(id))
  }

  numbered(removing(donor, removal.steps, removal.takes) + [taking(donor.device, removal)])
    + warnings(donor, removal.takes)
}

pub fn steps_to_set_aside(donor: Donor, removal: Removal) -> Text {
  proved require donor.can_follow(removal)

  numbered(removing(donor, removal.steps, []))
}

pub fn waiting(shop: Shop, job_name: Str) -> Text {
  job = shop.jobs.first_where(each => each.name == job_name)
    else return "Job {job_name} is closed.\n"
  "Job {job_name} is waiting for {job.parts.join(", ")}.\n"
}

// Returns the need for the assembly that this part comes with.
fn comes_with(inclusions: [Inclusion], need: Need) -> Need? {
  inclusions.first_where(each => each.need == need)?.assembly
}

pub fn jobs(shop: Shop) -> Text {
  inclusions = shop.inclusions()
  rows = shop.jobs.flat_map(job => job.needs().map(need => {
    source = shop.source(comes_with(inclusions, need) else need)
    row: List<Text> = [job.name, job.model, need.part, source?.name else "-"]
    row
  }))

  table_or("No repairs are waiting.", ["JOB", "MODEL", "PART", "DONOR"], rows)
}

// With a name, this keeps just the rows of the donors and jobs that have had it.
pub fn history(shop: Shop, name: Text?) -> Text {
  rows: List<List<Text>> = shop.history()
    .filter(row => name is none or name == row.donor or name == row.repair?.job)
    .map(row => [row.donor, row.part, row.repair?.job else "-", row.status.name])
  table_or("Nothing has been handed over.", ["DONOR", "PART", "JOB", "STATUS"], rows)
}

pub fn plan(shop: Shop) -> Text {
  proved require every source in shop.donors { source.has_logged_sheets() }

  if shop.jobs.is_empty() { return "No repairs are waiting.\n" }
  inclusions = shop.inclusions()
  shop.requests()
    .map(request => if shop.source(request.need) is some(source) {
      promised(source, request.need)
    } else if comes_with(inclusions, request.need) is some(assembly) {
      "Job {request.need.job}, {request.need.part}: comes with {assembly.part}\n"
    } else {
      unserved(shop, request)
    })
    .join("\n")
}

fn promised(source: Donor, need: Need) -> Text {
  // No sheet is printed unless it's on record, where the rules for promises cover it.
  proved require source.has_logged_sheets()

  device = source.device
  promise = source.promises[need]
  score = promise.trust_in(device)
  var notes = "{condition(device, promise.part)}, trust {score}"
  if trust.is_doubtful(score) { notes.add(", doubtful") }
  lacking = source.lacking(promise.part, promise.takes)
  if not lacking.is_empty() { notes.add("; lacks {device.model.names_of(lacking)}") }
  "Job {need.job}, {need.part}: from {source.name} ({notes})\n"
    + steps(source, source.outstanding(promise))
}

fn unserved(shop: Shop, request: Request) -> Text {
  var text = "Job {request.need.job}, {request.need.part}: no donor has one to offer\n"
  for source in shop.donors {
    for part in source.device.model.parts_of_kind(request.kind) {
      _ = source.offer(part) catch obstacle {
        if obstacle is not :gone { text.add("  {reasons.explain(source, part, obstacle)}.\n") }
      }
    }
  }

  text
}

pub fn fulfilling(shop: Shop, need: Need) -> Text {
  source = shop.source(need) else panic("the need is promised")
  "Logged in {source.name}:\n" + steps(source, source.outstanding(source.promises[need]))
}

// Lists the parts that each donor had on record, and has lost by a correction to its model.
pub fn now_gone(before: Shop, after: Shop) -> Text {
  var text = ""
  for at, donor in after.donors {
    was = before.donors[at].device
    lost = donor.device.ids().filter(id => {
      not donor.device.is_here(id)
        and was.model.find_part(donor.part_name(id)) is some(known)
        and was.is_here(known)
    })

    if not lost.is_empty() {
      text.add("Now gone from {donor.name}: {donor.device.model.names_of(lost)}.\n")
    }
  }

  text
}

// Tells the technician what a command has done to the promises that waiting jobs had.
pub fn bad_news(before: Shop, after: Shop) -> Text {
  var text = ""
  for need in after.jobs.flat_map(job => job.needs()) {
    was = before.source(need) else continue
    promise = was.promises[need]
    name = "{was.name}'s {was.part_name(promise.part)}"
    if after.source(need) is some(now) {
      score = now.promises[need].trust_in(now.device)
      if score < promise.trust_in(was.device) {
        text.add("Trust in {name} is down to {score}. To pick again, release job {need.job}.\n")
      }
    } else {
      text.add("Job {need.job} no longer has {name}. To pick again, run plan.\n")
    }
  }

  text
}
