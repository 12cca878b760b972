// A technician who types random commands, and does just what they print on the benches of
// bench.tests. It sees only the output and the exit code, and calls none of the program's code.
import random { Rng }
import server/scenarios { run_command, write_file }
import ./bench { Bench, Mishap, Piece }
import ./technician/printout { Sheet, attempt, instructions, number_in, output, output_if, rows }

const min_parts = 5
const max_parts = 7
const model_count = 2
const donor_count = 3
const job_count = 4

// `sheet` is what the plan printed when it made the promise, and `reprints` what later plans did.
data Promise { job: Int, part: Int, donor: Int, sheet: Sheet, reprints: List<Sheet> = [] }

fn Promise.sheets(self) -> List<Sheet> { [@sheet] + @reprints }

data Job { number: Int, parts: List<Int> }

// A job's `part` is served by `piece`, which is in the assembly of one of its promises.
data Included { part: Int, piece: Int, promise: Promise }

// A part that was handed over. `job` is none for a pull.
data Handed {
  donor: Int,
  piece: Int,
  job: Int?,
  need: Int?,  // The part that the job was waiting for, if this served one.
  bag: Int,    // Parts that leave together share a bag.
  was_attached: Bool,
  status: Text = "out",
  is_scrapped: Bool = false,
}

fn Handed.is_out_of(self, donor: Int) -> Bool {
  @donor == donor and @status == "out" and not @is_scrapped
}

// Donor n is named dn and lies on bench n. It's of model m0 or m1 by turns, and so is job jn.
data World {
  designs: List<Bench>,
  benches: Map<Int, Bench> = Map(),
  jobs: List<Job> = [],
  promises: List<Promise> = [],
  history: List<Handed> = [],
}

fn names(prefix: Str, numbers: [Int]) -> Text { numbers.map(n => "{prefix}{n}").join(", ") }

fn World.promises_from(self, donor: Int) -> List<Promise> {
  @promises.filter(promise => promise.donor == donor)
}

fn World.reserved(self, donor: Int) -> List<Int> {
  @promises_from(donor).flat_map(promise => promise.sheet.takes)
}

fn World.jobs_holding(self, donor: Int, parts: [Int]) -> List<Int> {
  holders = @promises_from(donor).filter(promise => promise.sheet.takes.any(n => parts.has(n)))
  Set.of(holders.map(promise => promise.job)).keys().sorted()
}

fn World.has_part(self, donor: Int, part: Int) -> Bool {
  @benches.get(donor) is some(on) and on.pieces.get(part) is some(piece) and not piece.is_gone
}

// Does what the steps say, and checks that they tell the technician all that happens.
fn World.follow(edit self, donor: Int, printed: Str, promise: Promise? = none) {
  sheet = Sheet.read(printed)
  expect instructions(printed) == sheet_lines(self, donor, sheet)
  expect rows(printed, "Warning") == warnings(@benches[donor], sheet.takes)
  @take_steps(donor, sheet)
  @hand_over(donor, sheet, promise)
}

// Each step takes out a part that's still attached, and together they free the target and harm no
// promised part.
fn World.take_steps(edit self, donor: Int, sheet: Sheet) {
  reserved = @reserved(donor)
  edit on = @benches[donor]
  if not on.pieces[sheet.target].is_attached { expect sheet.steps.is_empty() }
  for step in sheet.steps {
    expect on.pieces[step].is_attached
    on.follow([step])
  }

  expect not on.pieces[sheet.target].is_attached
  expect reserved.all(n => on.is_sound(n))
}

// Carries off what the sheet takes, if anything, and writes that in the history.
fn World.hand_over(edit self, donor: Int, sheet: Sheet, promise: Promise?) {
  bag = @history.size
  for piece in @benches[donor].listing.filter(n => sheet.takes.has(n)) {
    expect not @history.any(each => each.is_out_of(donor) and each.piece == piece)
    was_attached = @benches[donor].pieces[piece].is_attached
    need = @need_served(promise, piece)
    @history.push(Handed { donor, piece, job: promise?.job, need, bag, was_attached })
  }

  carry_off(edit @benches[donor], sheet)
}

// Returns the numbered lines of a sheet that hasn't been followed yet, without their numbers.
fn sheet_lines(world: World, donor: Int, sheet: Sheet) -> List<Text> {
  var on = copy world.benches[donor], lines = List<Text>()
  for step in sheet.steps {
    before = copy on
    on.follow([step])
    broken = on.pieces[step].destroys.filter(
      n => on.pieces[n].is_broken and not before.pieces[n].is_broken
    )
    holders = world.jobs_holding(donor, on.contents(step).filter(n => not sheet.takes.has(n)))
    lines.push(remove_line(step, broken, holders))
  }

  if not sheet.takes.is_empty() { lines.push(take_line(world.benches[donor], sheet)) }
  lines
}

fn remove_line(step: Int, broken: [Int], holders: [Int]) -> Text {
  var line = "Remove p{step}."
  if not broken.is_empty() { line.add(" This destroys {names("p", broken)}.") }
  if holders.size == 1 { line.add(" Keep p{step} safe for job j{holders[0]}.") }
  if holders.size > 1 {
    line.add(" Keep p{step} safe for jobs {names("j", holders)}.")
  }

  line
}

fn take_line(on: Bench, sheet: Sheet) -> Text {
  var line = "Take p{sheet.target}"
  if not on.pieces[sheet.target].is_attached { line.add(" (already set aside)") }
  line + with_inner(on, sheet.target, sheet.takes) + "."
}

// Names the rest of the `parts`, if there are any.
fn with_inner(on: Bench, part: Int, parts: [Int]) -> Text {
  inner = on.listing.filter(n => n != part and parts.has(n))
  if inner.is_empty() { "" } else { ", with {names("p", inner)}" }
}

fn World.need_served(self, promised: Promise?, piece: Int) -> Int? {
  promise = try promised
  if piece == promise.sheet.target { return promise.part }
  @included(promise.job).first_where(each => each.promise == promise and each.piece == piece)?.part
}

// Whatever the command, the technician has to hear of each bad part that's handed over.
fn warnings(on: Bench, taken: [Int]) -> List<Text> {
  on.listing.filter(n => taken.has(n) and not on.is_sound(n)).map(n => {
    "Warning: p{n} {if on.pieces[n].has_failed { "failed a test" } else { "is destroyed" }}."
  })
}

fn carry_off(edit on: Bench, sheet: Sheet) {
  for n in sheet.takes {
    expect not on.pieces[n].is_gone and on.contents(n).all(inner => sheet.takes.has(inner))
  }

  for n in sheet.takes { on.carry_off(n) }
}

fn World.correct(edit self, model: Int, design: Bench) {
  donors = @benches.keys().filter(donor => donor % model_count == model)
  waited_for = @jobs.filter(job => job.number % model_count == model).flat_map(job => job.parts)
  mentioned = donors.flat_map(donor => @benches[donor].all()) + waited_for
  write_file("new.model", design.description("m{model}"))
  printed = output_if(mentioned.all(n => n < design.pieces.size), "describe new.model") else return
  @designs[model] = design
  var losses = List<Text>()
  for donor in donors {
    now = @benches[donor].rebuilt(design)
    lost = design.listing.filter(n => @has_part(donor, n) and now.pieces[n].is_gone)
    if not lost.is_empty() { losses.push("Now gone from d{donor}: {names("p", lost)}.") }
    @history.extend(@stowaways(donor, now))
    @benches[donor] = now
  }

  expect rows(printed, "Now gone") == losses
  @promises.retain(promise => not donors.has(promise.donor) and promise.job % model_count != model)
}

// Returns the parts that turn out to be in a bag that's out, now that a donor is `rebuilt`. Each
// hangs from the nearest part above it that was known to be gone.
fn World.stowaways(self, donor: Int, rebuilt: Bench) -> List<Handed> {
  known = @benches[donor].all().filter(n => not @has_part(donor, n))
  rebuilt.listing.filter(n => rebuilt.pieces[n].is_gone and not known.has(n)).filter_map(piece => {
    host = try rebuilt.assemblies(piece).first_where(outer => known.has(outer))
    handed = try @history.first_where(each => each.is_out_of(donor) and each.piece == host)
    Handed { donor, piece, job: handed.job, need: none, bag: handed.bag, was_attached: true }
  })
}

fn World.add(edit self, donor: Int) {
  _ = output_if(not @benches.has(donor), "add d{donor} m{donor % model_count}") else return
  @benches[donor] = @designs[donor % model_count]
}

fn World.scrap(edit self, donor: Int) {
  _ = output_if(@benches.has(donor), "scrap d{donor}") else return
  @benches.retain((each, _) => each != donor)  // This keeps them oldest first.
  @promises.retain(promise => promise.donor != donor)
  for edit each in @history {
    if each.donor == donor { each.is_scrapped = true }
  }
}

fn World.damage(edit self, donor: Int, mishap: Mishap) {
  var command = "{if mishap.is_water { "water" } else { "impact" }} d{donor}"
  if mishap.area is some(area) { command.add(" a{area}") }
  printed = output_if(@benches.has(donor), command) else return
  before = copy self
  @benches[donor].mishaps.push_unique(mishap)
  @check_lost_trust(before, printed)
}

fn World.check_lost_trust(self, before: World, printed: Str) {
  news = @promises.filter(each => @trust_in(each) < before.trust_in(each)).map(each => {
    "Trust in d{each.donor}'s p{each.sheet.target} is down to {@trust_in(each)}."
      + " To pick again, release job j{each.job}."
  })

  expect rows(printed, "Trust").sorted() == news.sorted()
}

// A promise can be trusted as far as all that the job will be handed.
fn World.trust_in(self, promise: Promise) -> Int {
  @benches[promise.donor].trust(promise.sheet.target, promise.sheet.takes)
}

fn World.log(edit self, finding: Str, donor: Int, part: Int) {
  is_here = @has_part(donor, part)
  is_bad =
    is_here and (@benches[donor].pieces[part].has_failed or @benches[donor].pieces[part].is_broken)
  is_valid = is_here and not (finding == "passed" and is_bad)
  _ = output_if(is_valid, "{finding} d{donor} p{part}") else return
  edit on = @benches[donor]
  match finding {
    "passed" => on.pieces[part].has_passed = true
    "failed" => on.pieces[part].has_failed = true
    "broke" => on.pieces[part].is_broken = true
    else => on.carry_off(part)
  }

  bad = on.all().filter(n => not on.is_sound(n))
  @promises.retain(each => each.donor != donor or not each.sheet.takes.any(n => bad.has(n)))
}

// Says whether no order of removals frees this part and spares all that's promised. A part that
// could come out whole, but for a promise, has to come out whole.
fn World.is_walled_in(self, donor: Int, part: Int) -> Bool {
  // A correction may have put something over a part that was taken out, which is then like any gap.
  var on = copy @benches[donor]
  on.cover_gaps()

  whole = on.contents(part).filter(n => on.is_useful(n))
  var spared = @reserved(donor).filter(n => on.is_useful(n))
  if on.least_loss(part, whole) is not none { spared.extend(whole) }
  on.least_loss(part, spared) is none
}

// Follows what `steps` prints, and then logs that.
fn World.pull(edit self, donor: Int, part: Int) {
  is_free =
    @has_part(donor, part) and @jobs_holding(donor, @benches[donor].contents(part)).is_empty()
  shown = output_if(is_free and not @is_walled_in(donor, part), "steps d{donor} p{part}")
  expect attempt("pull d{donor} p{part}") == shown.map(steps => "Logged in d{donor}:\n{steps}")
  printed = shown else return
  sheet = Sheet.read(printed)
  expect sheet.target == part and sheet.takes == @benches[donor].contents(part).sorted()
  @follow(donor, printed)
}

fn World.open(edit self, donor: Int, part: Int) {
  is_fitted = @has_part(donor, part) and @benches[donor].pieces[part].is_attached
  printed =
    output_if(is_fitted and not @is_walled_in(donor, part), "open d{donor} p{part}") else return
  sheet = Sheet.read(printed)
  expect sheet.target == part and sheet.takes.is_empty()
  @follow(donor, printed)
}

// Returns the rows of this part, and of what belongs in it and is in the same bag.
fn World.coming_back(self, donor: Int, part: Int) -> List<Handed> {
  out = @history.filter(each => each.is_out_of(donor))
  named = out.first_where(each => each.piece == part) else return []
  out.filter(each => {
    each.bag == named.bag
      and (each.piece == part or @benches[donor].assemblies(each.piece).has(part))
  })
}

// Runs `return` or `reject`.
fn World.take_back(edit self, verb: Str, donor: Int, part: Int) {
  back = @coming_back(donor, part)
  again =
    back.filter_map(each => if verb == "reject" { (try each.job, try each.need) } else { none })
  is_valid = not back.is_empty() and again.all(((job, need)) => @can_need(job, need))
  printed = output_if(is_valid, "{verb} d{donor} p{part}") else return
  before = copy self
  pieces = back.map(each => each.piece)
  var told: List<Text> = ["Back in d{donor}: p{part}{with_inner(@benches[donor], part, pieces)}."]
  for edit each in @history {
    if not back.has(each) { continue }
    each.status = if verb == "reject" and each.piece == part { "rejected" } else { "returned" }
    edit piece = @benches[donor].pieces[each.piece]
    piece.is_gone = false
    piece.is_attached = each.was_attached and piece.assembly is some(outer) and pieces.has(outer)
  }

  if verb == "reject" {
    @benches[donor].pieces[part].has_failed = true
    told.push("Logged as failed in d{donor}: p{part}.")
  }

  if again.first() is some((job, _)) {
    if @waiting_parts(job).is_empty() { @jobs.insert(0, Job { number: job, parts: [] }) }
    for (_, need) in again { @wait_for(job, need) }
    told.push("Job j{job} is waiting for {names("p", @waiting_parts(job))}.")
  }

  expect rows(printed, "").filter(line => not line.starts_with("Trust")) == told
  @check_lost_trust(before, printed)
}

// Brings back a part that has been handed over at some time, if any has.
fn World.bring_something_back(edit self, edit rng: Rng) {
  chosen = copy (rng.choice(@history) else return)
  @take_back(if rng.below(2) == 0 { "return" } else { "reject" }, chosen.donor, chosen.piece)
}

fn World.refit(edit self, donor: Int, parts: [Int]) {
  is_valid = @benches.get(donor) is some(on) and parts.all(n => on.can_refit(n))
  command = "refit d{donor} {parts.map(n => "p{n}").join(" ")}"
  printed = output_if(is_valid, command) else return
  before = copy @benches[donor]
  @benches[donor].refit(parts)
  spoiled = @promises_from(donor).filter(promise => {
    not promise.sheets().all(sheet => {
      foreseen = before.losses(sheet.steps) else panic("the sheet was right")
      is_right(sheet, @benches[donor], foreseen)
    })
  })

  @promises.retain(promise => not spoiled.has(promise))
  news = spoiled.map(each => {
    "Job j{each.job} no longer has d{donor}'s p{each.sheet.target}. To pick again, run plan."
  })

  expect printed.lines()[0] == "Logged as refitted in d{donor}: {names("p", parts)}."
  expect rows(printed, "")[1..].sorted() == news.sorted()
}

// Tries a sheet on a bench, where it may only break the `foreseen` useful parts.
fn is_right(sheet: Sheet, on: Bench, foreseen: [Int]) -> Bool {
  losses = on.losses(sheet.steps) else return false
  (sheet.steps.has(sheet.target) or on.is_set_aside(sheet.target))
    and sheet.takes.flat_map(n => on.contents(n)).all(n => sheet.takes.has(n))
    and losses.all(n => foreseen.has(n))
}

// Puts back some of a donor's set-aside parts, in any order, and now and then names one twice.
fn World.refit_something(edit self, edit rng: Rng, donor: Int) {
  on = copy (@benches.get(donor) else return)
  aside = on.all().filter(n => on.is_set_aside(n))
  if aside.is_empty() { return }
  @refit(donor, List.filled_by(rng.between(1, 3), _ => aside[rng.below(aside.size)]))
}

fn World.can_need(self, job: Int, part: Int) -> Bool {
  @designs[job % model_count].pieces.get(part) is some(piece) and not piece.is_consumable
}

fn World.need(edit self, job: Int, part: Int) {
  _ = output_if(@can_need(job, part), "need j{job} m{job % model_count} p{part}") else return
  if @waiting_parts(job).is_empty() { @jobs.push(Job { number: job, parts: [] }) }
  @wait_for(job, part)
}

fn World.wait_for(edit self, job: Int, part: Int) {
  for edit each in @jobs {
    if each.number == job { each.parts.push_unique(part) }
  }
}

fn World.waiting_parts(self, job: Int) -> List<Int> {
  @jobs.filter(each => each.number == job).flat_map(each => each.parts)
}

fn World.promise_for(self, job: Int, part: Int) -> Promise? {
  @promises.first_where(each => each.job == job and each.part == part)
}

// Returns the pieces in a job's promised assemblies that could serve this part, and aren't `used`.
// In each assembly, the part's namesake comes first, and then the rest as they're listed.
fn World.spares_for(self, job: Int, part: Int, used: [Included]) -> List<Included> {
  promises = @designs[job % model_count].assemblies(part).filter_map(n => @promise_for(job, n))
  promises.flat_map(promise => {
    on = @benches[promise.donor]
    on.listing
      .filter(n => promise.sheet.takes.has(n))
      .sorted_by(n => n != part)
      .filter(
        n => n != promise.sheet.target and not used.any(u => u.promise == promise and u.piece == n)
      )
      .filter(n => on.is_useful(n) and @fits(job, part, promise.donor, n))
      .map(piece => Included { part, piece, promise })
  })
}

fn World.included(self, job: Int) -> List<Included> {
  var used = List<Included>()
  design = @designs[job % model_count]
  unpromised = @waiting_parts(job).filter(n => @promise_for(job, n) is none)
  for part in unpromised.sorted_by(n => design.assemblies(n).size) {
    if @spares_for(job, part, used).first() is some(spare) { used.push(spare) }
  }

  used
}

// Returns the promise of the assembly that this part comes with.
fn World.carrier(self, job: Int, part: Int) -> Promise? {
  @included(job).first_where(each => each.part == part)?.promise
}

fn World.withdraw(edit self, job: Int, parts: [Int]) {
  @promises.retain(promise => promise.job != job or not parts.has(promise.part))
}

fn World.stop_waiting(edit self, job: Int, parts: [Int]) {
  @withdraw(job, parts)
  for edit each in @jobs {
    if each.number == job { each.parts.retain(part => not parts.has(part)) }
  }

  @jobs.retain(each => not each.parts.is_empty())
}

// Runs `release`, `cancel` or `done`. It's for this part if the job is waiting for it, and
// otherwise for the whole job.
fn World.wind_up(edit self, verb: Str, job: Int, part: Int) {
  var parts = @waiting_parts(job), command = "{verb} j{job}"
  if parts.has(part) {
    parts = [part]
    command.add(" p{part}")
  }

  if verb != "cancel" and parts == [part] and @carrier(job, part) is some(assembly) {
    result = run_command(command)
    expect result.exit_code == 1 and result.stderr.contains("comes with p{assembly.part}")
    return
  }

  promised = parts.filter_map(n => @promise_for(job, n))
  is_valid = if verb == "done" { not promised.is_empty() } else { not parts.is_empty() }
  printed = output_if(is_valid, command) else return
  match verb {
    "release" => @withdraw(job, parts)
    "cancel" => @stop_waiting(job, parts)
    else => @finish(promised, printed)
  }
}

fn World.finish(edit self, promised: [Promise], printed: Str) {
  sections = printed.split_text("Logged in ").list()
  expect sections.size == promised.size + 1
  for at, promise in promised {
    section = sections[at + 1]
    expect section.starts_with("d{promise.donor}:")
    @check_unchanged(promise, Sheet.read(section))
    inner = @included(promise.job).filter(each => each.promise == promise)
    @follow(promise.donor, section, promise)
    @stop_waiting(promise.job, [promise.part] + inner.map(each => each.part))
  }
}

// A promise keeps its parts and its steps, apart from the steps that have been done since. None is
// left once its part is out.
fn World.check_unchanged(self, promise: Promise, now: Sheet) {
  pieces = @benches[promise.donor].pieces
  steps = promise.sheet.steps.filter(n => pieces[n].is_attached and pieces[now.target].is_attached)
  expect now == Sheet { ..promise.sheet, steps }
}

fn World.plan(edit self) {
  printed = output("plan")
  if @jobs.is_empty() { return }
  needs = @jobs.flat_map(job => job.parts.map(part => (job.number, part)))
  sections = printed.split_text("\n\n").list()
  expect sections.size == needs.size
  earlier = copy self
  var served = List<(Int, Text)>()
  for at, (job, part) in needs {
    answer = sections[at].strip_prefix("Job j{job}, p{part}: ") else panic("it's out of order")
    if answer.starts_with("no donor has one to offer") or answer.starts_with("comes with") {
      continue
    }

    donor = number_in(answer.words().list()[1])
    offer = Promise { job, part, donor, sheet: Sheet.read(answer) }
    @accept(offer)
    score = @trust_in(offer)
    expect answer.contains(", trust {score}") and answer.contains(", doubtful") == (score < 50)
    served.push((donor, answer))
  }

  for at, (job, part) in needs {
    if @carrier(job, part) is some(assembly) {
      expect sections[at].trim() == "Job j{job}, p{part}: comes with p{assembly.part}"
    } else {
      expect not sections[at].contains("comes with")
    }
  }

  // No part is taken for a job that's getting one anyway.
  for promise in @promises.filter(each => earlier.promise_for(each.job, each.part) is none) {
    expect @spares_for(promise.job, promise.part, @included(promise.job)).is_empty()
  }

  // Any of these repairs could be done first.
  for (donor, steps) in served {
    var trial = copy self
    trial.follow(donor, steps)
  }
}

fn World.accept(edit self, offer: Promise) {
  if @promises.find_where(each => each.job == offer.job and each.part == offer.part) is some(at) {
    expect offer.donor == @promises[at].donor
    @check_unchanged(@promises[at], offer.sheet)
    return @promises[at].reprints.push_unique(offer.sheet)
  }

  on = @benches[offer.donor]
  expect on.is_useful(offer.sheet.target)
    and @fits(offer.job, offer.part, offer.donor, offer.sheet.target)
  expect offer.sheet.takes == on.contents(offer.sheet.target).sorted()
  @promises.push(offer)
}

fn World.fits(self, job: Int, part: Int, donor: Int, piece: Int) -> Bool {
  wanted = @designs[job % model_count].pieces[part]
  offered = @benches[donor].pieces[piece]
  (job % model_count == donor % model_count and part == piece)
    or (wanted.has_group and offered.has_group and wanted.group == offered.group)
}

// Does all the repairs in a random order, each from any of the sheets that were printed for it.
fn World.check_old_sheets(self, edit rng: Rng) {
  var benches = copy @benches, promises = copy @promises
  rng.shuffle(edit promises)
  for promise in promises {
    edit on = benches[promise.donor]
    sheets = promise.sheets()
    on.follow(sheets[rng.below(sheets.size)].steps)
    expect not on.pieces[promise.sheet.target].is_attached
    expect promise.sheet.takes.all(n => on.is_sound(n))
    carry_off(edit on, promise.sheet)
  }
}

fn World.check_donor(self, donor: Int) {
  printed = output_if(@benches.has(donor), "show d{donor}") else return
  expect rows(printed, "p") == @benches[donor].listing.map(n => @row_for(donor, n))
}

fn World.row_for(self, donor: Int, n: Int) -> Text {
  on = @benches[donor]
  piece = on.pieces[n]
  if piece.is_gone { return "p{n} gone" }
  place = if piece.is_attached {
    piece.assembly.map(outer => "in p{outer}") else "fitted"
  } else {
    "set aside"
  }

  var row = "p{n} {place} {piece.condition()}"
  if on.is_useful(n) { row.add(" {on.trust(n, on.contents(n))}") }
  for job in @jobs_holding(donor, [n]) { row.add(" j{job}") }
  row
}

fn World.check_jobs(self) {
  expected = @jobs.flat_map(job => job.parts.map(part => {
    promise = @promise_for(job.number, part) else @carrier(job.number, part)
    source = promise.map(each => "d{each.donor}") else "-"
    "j{job.number} m{job.number % model_count} p{part} {source}"
  }))

  expect rows(output("jobs"), "j") == expected
}

fn World.check_history(self) {
  expected = @history.map(each => {
    "d{each.donor} p{each.piece} {each.job.map(job => "j{job}") else "-"} {each.status}"
  })

  expect rows(output("history"), "d") == expected
}

fn random_design(edit rng: Rng) -> Bench {
  size = rng.between(min_parts, max_parts)
  Bench.scrambled(edit rng, size)
}

// Does one thing that a technician might.
fn World.act(edit self, edit rng: Rng) {
  donor = rng.below(donor_count)
  part = rng.below(max_parts)
  job = rng.below(job_count)
  match rng.below(40) {
    0 => @log("passed", donor, part)
    1 => @log("failed", donor, part)
    2 => @log("broke", donor, part)
    3 => @log("missing", donor, part)
    4 => @pull(donor, part)
    5 => @open(donor, part)
    6 => @wind_up("release", job, part)
    7 => @wind_up("cancel", job, part)
    8..=10 => @wind_up("done", job, part)
    11..=12 =>
      @damage(donor, Mishap { is_water: rng.below(2) == 0, area: bench.random_area(edit rng) })
    13 => @scrap(donor)
    14..=16 => @add(donor)
    17 => @correct(rng.below(model_count), random_design(edit rng))
    18..=23 => @plan()
    24 => @take_back(if rng.below(2) == 0 { "return" } else { "reject" }, donor, part)
    25..=26 => @bring_something_back(edit rng)
    27 => @refit(donor, [part])
    28..=29 => @refit_something(edit rng, donor)
    else => @need(job, part)
  }
}

// Takes a few parts out of a donor, finds that its model was wrong, and may bring a part back.
fn World.strip_and_correct(edit self, edit rng: Rng) {
  donor = rng.below(donor_count)
  @pull(donor, rng.below(max_parts))
  @open(donor, rng.below(max_parts))
  @correct(donor % model_count, Bench.scrambled(edit rng, max_parts))
  if rng.below(2) == 0 { @bring_something_back(edit rng) }
}

// Asks for a part that has others inside it, if the model has one, and for most of those.
fn World.need_assembly(edit self, edit rng: Rng, job: Int) {
  design = copy @designs[job % model_count]
  assemblies = design.pieces.filter_map(piece => piece.assembly)
  var parts = design.contents(rng.choice(assemblies) else return)
  rng.shuffle(edit parts)
  for part in parts.filter(_ => rng.below(5) > 0) { @need(job, part) }
}

// Hands over some assemblies, perhaps corrects their model, and then brings parts back.
fn World.hand_over_and_back(edit self, edit rng: Rng) {
  for job in 0..job_count { @need_assembly(edit rng, job) }
  @plan()
  for _ in 0..3 {
    @open(rng.below(donor_count), rng.below(max_parts))
    @pull(rng.below(donor_count), rng.below(max_parts))
    @wind_up("done", rng.below(job_count), rng.below(max_parts))
  }

  if rng.below(3) == 0 { @correct(rng.below(model_count), random_design(edit rng)) }
  for _ in 0..4 { @bring_something_back(edit rng) }
}

// Does a step of one promise's sheet, perhaps plans again, and perhaps puts parts back.
fn World.start_and_reprint(edit self, edit rng: Rng) {
  promise = copy (rng.choice(@promises) else return)
  @open(promise.donor, rng.choice(promise.sheet.steps) else return)
  if rng.below(4) > 0 { @plan() }
  if rng.below(2) == 0 { @refit_something(edit rng, promise.donor) }
  @check_old_sheets(edit rng)
}

// Opens a donor before and after a plan, puts some of it back, and then hands parts over and back.
fn World.open_and_close(edit self, edit rng: Rng) {
  donor = rng.below(donor_count)
  for _ in 0..2 { @open(donor, rng.below(max_parts)) }
  for job in 0..job_count { @need(job, rng.below(max_parts)) }
  @plan()
  @open(donor, rng.below(max_parts))
  @refit_something(edit rng, donor)
  @check_old_sheets(edit rng)
  @pull(donor, rng.below(max_parts))
  @wind_up("done", rng.below(job_count), rng.below(max_parts))
  @refit_something(edit rng, donor)
  @bring_something_back(edit rng)
}

// Goes back to an `earlier` world. The sheets that were printed since are still on the bench, apart
// from any that would now be blocked, or would break more than the first sheet.
fn World.undo(edit self, take earlier: World) {
  _ = output("undo")
  later = replace(edit self, earlier)
  for edit promise in @promises {
    on = @benches[promise.donor]
    foreseen = on.losses(promise.sheet.steps) else panic("the sheet was right")
    for sheet in (later.promise_for(promise.job, promise.part) else continue).reprints {
      if is_right(sheet, on, foreseen) { promise.reprints.push_unique(sheet) }
    }
  }
}

// Printing a sheet again isn't a change that can be undone.
fn World.without_reprints(self) -> World {
  World { ..self, promises: @promises.map(each => Promise { ..each, reprints: [] }) }
}

// An ordinary day has a little of everything. The others begin with what it seldom meets.
pub type Day = ordinary | corrections | assemblies | returns | refits | reprints

// Describes the models, and adds the donors.
fn World.start(designs: [Bench]) -> World {
  for model, design in designs {
    write_file("new.model", design.description("m{model}"))
    _ = output("describe new.model")
  }

  var world = World { designs }
  for donor in 0..donor_count { world.add(donor) }
  world
}

fn World.check_listings(self) {
  @check_jobs()
  @check_history()
  for donor in 0..donor_count { @check_donor(donor) }
}

pub fn work_a_day(seed: u32, commands: Int, day: Day = :ordinary) {
  var rng = random.new(seed)
  var world = World.start(List.filled_by(model_count, _ => random_design(edit rng)))
  match day {
    :ordinary => {}
    :corrections => for _ in 0..6 { world.strip_and_correct(edit rng) }
    :assemblies => {
      for donor in 0..donor_count { world.log("missing", donor, rng.below(max_parts)) }
      for job in 0..job_count { world.need_assembly(edit rng, job) }
      world.plan()
    }
    :returns => for _ in 0..2 { world.hand_over_and_back(edit rng) }
    :refits => for _ in 0..5 { world.open_and_close(edit rng) }
    :reprints => for _ in 0..3 {
      for job in 0..job_count { world.need(job, rng.below(max_parts)) }
      world.plan()
      for _ in 0..3 { world.start_and_reprint(edit rng) }
    }
  }

  // The world before each of the day's last five changes. What's undone never happened.
  var past = List<World>()
  for _ in 0..commands {
    if rng.below(16) == 0 {
      for _ in 0..rng.between(1, 3) { world.undo(past.pop() else break) }
    } else {
      before = copy world
      world.act(edit rng)
      if world.without_reprints() != before.without_reprints() {
        past = past.last_items(4) + [before]
      }
    }

    world.check_old_sheets(edit rng)
    world.check_listings()
  }
}

// The lid p0 holds the interchangeable hinges p1, p2 and p3, which are described in reverse.
fn lid_with_hinges() -> Bench {
  lid = Piece {
    assembly: none,
    is_in_place: false,
    is_consumable: false,
    group: 0,
    area: none,
    after: [],
    destroys: [],
  }

  hinge = Piece { ..lid, assembly: 0, group: 1 }
  Bench { pieces: [lid, hinge, hinge, hinge], listing: [0, 3, 2, 1] }
}

// A job gets the lid, and two of its hinges with it. Which hinge served which need only shows when
// one is rejected: the job waits for that need again, unless it has become a consumable.
pub fn reject_a_hinge() {
  var design = lid_with_hinges()
  var world = World.start([design, design])
  for other in 1..donor_count { world.scrap(other) }
  lacks_p1 = each(false, true)
  if lacks_p1 { world.log("missing", 0, 1) }
  for part in 0..3 { world.need(0, part) }
  world.plan()
  world.wind_up("done", 0, 0)
  expect world.jobs.is_empty()

  is_p1_consumable = each(false, true)
  if is_p1_consumable {
    design.pieces[1].is_consumable = true
    world.correct(0, design)
  }

  rejected = each(1, 2, 3)
  world.take_back("reject", 0, rejected)
  served_p1 = if lacks_p1 { 3 } else { 1 }
  expect world.waiting_parts(0).has(1) == (rejected == served_p1 and not is_p1_consumable)
  expect world.waiting_parts(0).has(2) == (rejected == 2)
  world.plan()
  world.check_listings()
}
