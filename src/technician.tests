// A technician who types commands, and does just what they print on the benches of bench.tests.
// It sees only the output and the exit code, and checks them against its own model of the shop.
import random { Rng }
import server/scenarios { run_command, write_file }
import ./bench { Bench, Mishap }
import ./technician/printout { Sheet, attempt, instructions, number_in, output, output_if, rows }
import ./technician/wording { names }
import ./technician/world { Promise, World, model_count, repair }

pub const donor_count = 3

pub data Technician { world: World }

// Describes the models, and adds the donors.
pub fn Technician.new(designs: [Bench]) -> Technician {
  for model, design in designs {
    write_file("new.model", design.description("m{model}"))
    _ = output("describe new.model")
  }

  var technician = Technician { world: World { designs } }
  for donor in 0..donor_count { technician.add(donor) }
  technician
}

pub fn Technician.correct(edit self, model: Int, design: Bench) {
  write_file("new.model", design.description("m{model}"))
  printed = output_if(@world.can_correct(model, design), "describe new.model") else return
  before = copy @world
  @world.correct(model, design)
  expect rows(printed, "Now gone") == wording.now_gone(before, @world)
}

pub fn Technician.add(edit self, donor: Int) {
  _ = output_if(not @world.benches.has(donor), "add d{donor} m{donor % model_count}") else return
  @world.add(donor)
}

pub fn Technician.scrap(edit self, donor: Int) {
  _ = output_if(@world.benches.has(donor), "scrap d{donor}") else return
  @world.scrap(donor)
}

pub fn Technician.damage(edit self, donor: Int, mishap: Mishap) {
  var command = "{if mishap.is_water { "water" } else { "impact" }} d{donor}"
  if mishap.area is some(area) { command.add(" a{area}") }
  printed = output_if(@world.benches.has(donor), command) else return
  before = copy @world
  @world.benches[donor].mishaps.push_unique(mishap)
  @check_lost_trust(before, printed)
}

fn Technician.check_lost_trust(self, before: World, printed: Str) {
  expect rows(printed, "Trust").sorted() == wording.lost_trust(before, @world).sorted()
}

pub fn Technician.log(edit self, finding: Str, donor: Int, part: Int) {
  _ = output_if(@world.can_log(finding, donor, part), "{finding} d{donor} p{part}") else return
  @world.log(finding, donor, part)
}

// Follows what `steps` prints, and then logs that.
pub fn Technician.pull(edit self, donor: Int, part: Int) {
  is_free = @world.has_part(donor, part)
    and @world.jobs_holding(donor, @world.benches[donor].contents(part)).is_empty()
  shown = output_if(is_free and not @world.is_walled_in(donor, part), "steps d{donor} p{part}")
  expect attempt("pull d{donor} p{part}") == shown.map(steps => "Logged in d{donor}:\n{steps}")
  printed = shown else return
  sheet = Sheet.read(printed)
  expect sheet.target == part and sheet.takes == @world.benches[donor].contents(part).sorted()
  @follow(donor, printed)
}

pub fn Technician.open(edit self, donor: Int, part: Int) {
  is_fitted = @world.has_part(donor, part) and @world.benches[donor].pieces[part].is_attached
  printed = output_if(is_fitted and not @world.is_walled_in(donor, part), "open d{donor} p{part}")
    else return
  sheet = Sheet.read(printed)
  expect sheet.target == part and sheet.takes.is_empty()
  @follow(donor, printed)
}

// Does what the steps say, and checks that they tell the technician all that happens.
fn Technician.follow(edit self, donor: Int, printed: Str, promise: Promise? = none) {
  sheet = Sheet.read(printed)
  expect instructions(printed) == wording.sheet_lines(@world, donor, sheet)
  expect rows(printed, "Warning") == wording.warnings(@world.benches[donor], sheet.takes)
  @world.take_steps(donor, sheet)
  @world.hand_over(donor, sheet, promise)
}

pub fn Technician.take_back(edit self, donor: Int, part: Int) {
  is_out = not @world.coming_back(donor, part).is_empty()
  printed = output_if(is_out, "return d{donor} p{part}") else return
  before = copy @world
  @world.take_back(donor, part)
  @check_return(before, printed, [wording.back_in(before, donor, part)])
}

pub fn Technician.reject(edit self, donor: Int, part: Int) {
  served = @world.served_by(donor, part)
  is_valid = not @world.coming_back(donor, part).is_empty()
    and served.all(((job, need)) => @world.can_need(job, need))
  printed = output_if(is_valid, "reject d{donor} p{part}") else return
  before = copy @world
  @world.reject(donor, part)
  var told: List<Text> = [
    wording.back_in(before, donor, part),
    "Logged as failed in d{donor}: p{part}.",
  ]
  if served.first() is some((job, _)) {
    told.push("Job j{job} is waiting for {names("p", @world.waiting_parts(job))}.")
  }

  @check_return(before, printed, told)
}

fn Technician.check_return(self, before: World, printed: Str, told: [Text]) {
  expect rows(printed, "").filter(line => not line.starts_with("Trust")) == told
  @check_lost_trust(before, printed)
}

pub fn Technician.refit(edit self, donor: Int, parts: [Int]) {
  is_valid = @world.benches.get(donor) is some(on) and parts.all(n => on.can_refit(n))
  command = "refit d{donor} {parts.map(n => "p{n}").join(" ")}"
  printed = output_if(is_valid, command) else return
  news = @world.refit(donor, parts).map(each => {
    "Job j{each.job} no longer has d{donor}'s p{each.sheet.target}. To pick again, run plan."
  })

  expect printed.lines()[0] == "Logged as refitted in d{donor}: {names("p", parts)}."
  expect rows(printed, "")[1..].sorted() == news.sorted()
}

pub fn Technician.need(edit self, job: Int, part: Int) {
  _ = output_if(@world.can_need(job, part), "need j{job} m{job % model_count} p{part}") else return
  @world.need(job, part)
}

// Runs `release`, `cancel` or `done`. It's for this part if the job is waiting for it, and
// otherwise for the whole job.
pub fn Technician.wind_up(edit self, verb: Str, job: Int, part: Int) {
  var parts = @world.waiting_parts(job), command = "{verb} j{job}"
  if parts.has(part) {
    parts = [part]
    command.add(" p{part}")
  }

  if verb != "cancel" and parts == [part] and @world.carrier(job, part) is some(assembly) {
    result = run_command(command)
    expect result.exit_code == 1 and result.stderr.contains("comes with p{assembly.part}")
    return
  }

  promised = parts.filter_map(n => @world.promise_for(job, n))
  is_valid = if verb == "done" { not promised.is_empty() } else { not parts.is_empty() }
  printed = output_if(is_valid, command) else return
  match verb {
    "release" => @world.withdraw(job, parts)
    "cancel" => @world.stop_waiting(job, parts)
    else => @finish(promised, printed)
  }
}

fn Technician.finish(edit self, promised: [Promise], printed: Str) {
  sections = printed.split_text("Logged in ").list()
  expect sections.size == promised.size + 1
  for at, promise in promised {
    section = sections[at + 1]
    expect section.starts_with("d{promise.donor}:")
    @check_unchanged(promise, Sheet.read(section))
    inner = @world.included(promise.job).filter(each => each.promise == promise)
    @follow(promise.donor, section, promise)
    @world.stop_waiting(promise.job, [promise.part] + inner.map(each => each.part))
  }
}

// A promise keeps its parts and its steps, apart from the steps that have been done since. None is
// left once its part is out.
fn Technician.check_unchanged(self, promise: Promise, now: Sheet) {
  pieces = @world.benches[promise.donor].pieces
  steps = promise.sheet.steps.filter(n => pieces[n].is_attached and pieces[now.target].is_attached)
  expect now == Sheet { ..promise.sheet, steps }
}

pub fn Technician.plan(edit self) {
  printed = output("plan")
  if @world.jobs.is_empty() { return }
  needs = @world.jobs.flat_map(job => job.parts.map(part => (job.number, part)))
  sections = printed.split_text("\n\n").list()
  expect sections.size == needs.size
  earlier = copy @world
  var served = List<(Int, Text)>()
  for at, (job, part) in needs {
    answer = sections[at].strip_prefix("Job j{job}, p{part}: ") else panic("it's out of order")
    if answer.starts_with("no donor has one to offer") or answer.starts_with("comes with") {
      continue
    }

    donor = number_in(answer.words().list()[1])
    offer = Promise { job, part, donor, sheet: Sheet.read(answer) }
    @accept(offer)
    score = @world.trust_in(offer)
    expect answer.contains(", trust {score}") and answer.contains(", doubtful") == (score < 50)
    served.push((donor, answer))
  }

  for at, (job, part) in needs {
    if @world.carrier(job, part) is some(assembly) {
      expect sections[at].trim() == "Job j{job}, p{part}: comes with p{assembly.part}"
    } else {
      expect not sections[at].contains("comes with")
    }
  }

  // No part is taken for a job that's getting one anyway.
  for promise in @world.promises.filter(each => earlier.promise_for(each.job, each.part) is none) {
    expect @world.spares_for(promise.job, promise.part, @world.included(promise.job)).is_empty()
  }

  // Any of these repairs could be done first.
  for (donor, steps) in served {
    var trial = copy self
    trial.follow(donor, steps)
  }
}

fn Technician.accept(edit self, offer: Promise) {
  if @world.promises.find_where(each => each.job == offer.job and each.part == offer.part)
      is some(at) {
    expect offer.donor == @world.promises[at].donor
    @check_unchanged(@world.promises[at], offer.sheet)
    return @world.promises[at].reprints.push_unique(offer.sheet)
  }

  on = @world.benches[offer.donor]
  expect on.is_useful(offer.sheet.target)
    and @world.fits(offer.job, offer.part, offer.donor, offer.sheet.target)
  expect offer.sheet.takes == on.contents(offer.sheet.target).sorted()
  @world.promises.push(offer)
}

pub fn Technician.undo(edit self, take earlier: World) {
  _ = output("undo")
  @world.undo(earlier)
}

// Does all the repairs in a random order, each from any of the sheets that were printed for it.
pub fn Technician.check_old_sheets(self, edit rng: Rng) {
  var benches = copy @world.benches, promises = copy @world.promises
  rng.shuffle(edit promises)
  for promise in promises {
    sheets = promise.sheets()
    repair(edit benches[promise.donor], promise, sheets[rng.below(sheets.size)])
  }
}

// Checks what `jobs`, `history` and `show` print.
pub fn Technician.check_listings(self) {
  expect rows(output("jobs"), "j") == wording.job_rows(@world)
  expect rows(output("history"), "d") == wording.history_rows(@world)
  for donor in 0..donor_count {
    printed = output_if(@world.benches.has(donor), "show d{donor}") else continue
    expect rows(printed, "p") == wording.donor_rows(@world, donor)
  }
}
