// The lines that the program should print, if the shop is as a World says. Columns have one space
// between them.
import ../bench { Bench }
import ./printout { Sheet }
import ./world { World, model_count }

pub fn names(prefix: Str, numbers: [Int]) -> Text { numbers.map(n => "{prefix}{n}").join(", ") }

// Returns the numbered lines of a sheet that hasn't been followed yet, without their numbers.
pub fn sheet_lines(world: World, donor: Int, sheet: Sheet) -> List<Text> {
  var on = copy world.benches[donor], lines = List<Text>()
  for step in sheet.steps {
    before = copy on
    on.follow([step])
    broken = on.pieces[step].destroys.filter(
      n => on.pieces[n].is_broken and not before.pieces[n].is_broken
    )
    holders = world.jobs_holding(donor, on.contents(step).filter(n => not sheet.takes.has(n)))
    lines.push(remove_line(step, broken, holders))
  }

  if not sheet.takes.is_empty() { lines.push(take_line(world.benches[donor], sheet)) }
  lines
}

fn remove_line(step: Int, broken: [Int], holders: [Int]) -> Text {
  var line = "Remove p{step}."
  if not broken.is_empty() { line.add(" This destroys {names("p", broken)}.") }
  if holders.size == 1 { line.add(" Keep p{step} safe for job j{holders[0]}.") }
  if holders.size > 1 {
    line.add(" Keep p{step} safe for jobs {names("j", holders)}.")
  }

  line
}

fn take_line(on: Bench, sheet: Sheet) -> Text {
  var line = "Take p{sheet.target}"
  if not on.pieces[sheet.target].is_attached { line.add(" (already set aside)") }
  line + with_inner(on, sheet.target, sheet.takes) + "."
}

// Names the rest of the `parts`, if there are any.
fn with_inner(on: Bench, part: Int, parts: [Int]) -> Text {
  inner = on.listing.filter(n => n != part and parts.has(n))
  if inner.is_empty() { "" } else { ", with {names("p", inner)}" }
}

// Whatever the command, the technician has to hear of each bad part that's handed over.
pub fn warnings(on: Bench, taken: [Int]) -> List<Text> {
  on.listing.filter(n => taken.has(n) and not on.is_sound(n)).map(n => {
    "Warning: p{n} {if on.pieces[n].has_failed { "failed a test" } else { "is destroyed" }}."
  })
}

// Returns the first line of `return` and `reject`, for a part that hasn't come back yet.
pub fn back_in(world: World, donor: Int, part: Int) -> Text {
  pieces = world.coming_back(donor, part).map(each => each.piece)
  "Back in d{donor}: p{part}{with_inner(world.benches[donor], part, pieces)}."
}

// Returns a line for each donor that has lost parts by a correction.
pub fn now_gone(before: World, after: World) -> List<Text> {
  after.benches.filter_map((donor, on) => {
    lost = on.listing.filter(n => before.has_part(donor, n) and on.pieces[n].is_gone)
    if lost.is_empty() { none } else { "Now gone from d{donor}: {names("p", lost)}." }
  })
}

pub fn lost_trust(before: World, after: World) -> List<Text> {
  after.promises.filter(each => after.trust_in(each) < before.trust_in(each)).map(each => {
    "Trust in d{each.donor}'s p{each.sheet.target} is down to {after.trust_in(each)}."
      + " To pick again, release job j{each.job}."
  })
}

pub fn donor_rows(world: World, donor: Int) -> List<Text> {
  world.benches[donor].listing.map(n => part_row(world, donor, n))
}

fn part_row(world: World, donor: Int, n: Int) -> Text {
  on = world.benches[donor]
  piece = on.pieces[n]
  if piece.is_gone { return "p{n} gone" }
  place = if piece.is_attached {
    piece.assembly.map(outer => "in p{outer}") else "fitted"
  } else {
    "set aside"
  }

  var row = "p{n} {place} {piece.condition()}"
  if on.is_useful(n) { row.add(" {on.trust(n, on.contents(n))}") }
  for job in world.jobs_holding(donor, [n]) { row.add(" j{job}") }
  row
}

pub fn job_rows(world: World) -> List<Text> {
  world.jobs.flat_map(job => job.parts.map(part => {
    promise = world.promise_for(job.number, part) else world.carrier(job.number, part)
    source = promise.map(each => "d{each.donor}") else "-"
    "j{job.number} m{job.number % model_count} p{part} {source}"
  }))
}

pub fn history_rows(world: World) -> List<Text> {
  world.history.map(each => {
    "d{each.donor} p{each.piece} {each.job.map(job => "j{job}") else "-"} {each.status}"
  })
}
