// Draws random days of work for the technician, and has one day that's written out.
import random { Rng }
import server/scenarios
import ../bench { Bench, Mishap, Piece }
import ../main { in_empty_shop }
import ../technician { Technician, donor_count }
import ./world { World, model_count }

const min_parts = 5
const max_parts = 7
const job_count = 4

fn random_design(edit rng: Rng) -> Bench {
  size = rng.between(min_parts, max_parts)
  Bench.scrambled(edit rng, size)
}

// Does one thing that a technician might.
fn Technician.act(edit self, edit rng: Rng) {
  donor = rng.below(donor_count)
  part = rng.below(max_parts)
  job = rng.below(job_count)
  match rng.below(40) {
    0 => @log("passed", donor, part)
    1 => @log("failed", donor, part)
    2 => @log("broke", donor, part)
    3 => @log("missing", donor, part)
    4 => @pull(donor, part)
    5 => @open(donor, part)
    6 => @wind_up("release", job, part)
    7 => @wind_up("cancel", job, part)
    8..=10 => @wind_up("done", job, part)
    11..=12 =>
      @damage(donor, Mishap { is_water: rng.below(2) == 0, area: bench.random_area(edit rng) })
    13 => @scrap(donor)
    14..=16 => @add(donor)
    17 => @correct(rng.below(model_count), random_design(edit rng))
    18..=23 => @plan()
    24 => @return_or_reject(edit rng, donor, part)
    25..=26 => @bring_something_back(edit rng)
    27 => @refit(donor, [part])
    28..=29 => @refit_something(edit rng, donor)
    else => @need(job, part)
  }
}

fn Technician.return_or_reject(edit self, edit rng: Rng, donor: Int, part: Int) {
  if rng.below(2) == 0 { @take_back(donor, part) } else { @reject(donor, part) }
}

// Brings back a part that has been handed over at some time, if any has.
fn Technician.bring_something_back(edit self, edit rng: Rng) {
  chosen = copy (rng.choice(@world.history) else return)
  @return_or_reject(edit rng, chosen.donor, chosen.piece)
}

// Puts back some of a donor's set-aside parts, in any order, and now and then names one twice.
fn Technician.refit_something(edit self, edit rng: Rng, donor: Int) {
  on = copy (@world.benches.get(donor) else return)
  aside = on.all().filter(n => on.is_set_aside(n))
  if aside.is_empty() { return }
  @refit(donor, List.filled_by(rng.between(1, 3), _ => aside[rng.below(aside.size)]))
}

// Takes a few parts out of a donor, finds that its model was wrong, and may bring a part back.
fn Technician.strip_and_correct(edit self, edit rng: Rng) {
  donor = rng.below(donor_count)
  @pull(donor, rng.below(max_parts))
  @open(donor, rng.below(max_parts))
  @correct(donor % model_count, Bench.scrambled(edit rng, max_parts))
  if rng.below(2) == 0 { @bring_something_back(edit rng) }
}

// Asks for a part that has others inside it, if the model has one, and for most of those.
fn Technician.need_assembly(edit self, edit rng: Rng, job: Int) {
  design = copy @world.designs[job % model_count]
  assemblies = design.pieces.filter_map(piece => piece.assembly)
  var parts = design.contents(rng.choice(assemblies) else return)
  rng.shuffle(edit parts)
  for part in parts.filter(_ => rng.below(5) > 0) { @need(job, part) }
}

// Hands over some assemblies, perhaps corrects their model, and then brings parts back.
fn Technician.hand_over_and_back(edit self, edit rng: Rng) {
  for job in 0..job_count { @need_assembly(edit rng, job) }
  @plan()
  for _ in 0..3 {
    @open(rng.below(donor_count), rng.below(max_parts))
    @pull(rng.below(donor_count), rng.below(max_parts))
    @wind_up("done", rng.below(job_count), rng.below(max_parts))
  }

  if rng.below(3) == 0 { @correct(rng.below(model_count), random_design(edit rng)) }
  for _ in 0..4 { @bring_something_back(edit rng) }
}

// Does a step of one promise's sheet, perhaps plans again, and perhaps puts parts back.
fn Technician.start_and_reprint(edit self, edit rng: Rng) {
  promise = copy (rng.choice(@world.promises) else return)
  @open(promise.donor, rng.choice(promise.sheet.steps) else return)
  if rng.below(4) > 0 { @plan() }
  if rng.below(2) == 0 { @refit_something(edit rng, promise.donor) }
  @check_old_sheets(edit rng)
}

// Opens a donor before and after a plan, puts some of it back, and then hands parts over and back.
fn Technician.open_and_close(edit self, edit rng: Rng) {
  donor = rng.below(donor_count)
  for _ in 0..2 { @open(donor, rng.below(max_parts)) }
  for job in 0..job_count { @need(job, rng.below(max_parts)) }
  @plan()
  @open(donor, rng.below(max_parts))
  @refit_something(edit rng, donor)
  @check_old_sheets(edit rng)
  @pull(donor, rng.below(max_parts))
  @wind_up("done", rng.below(job_count), rng.below(max_parts))
  @refit_something(edit rng, donor)
  @bring_something_back(edit rng)
}

// An ordinary day has a little of everything. The others begin with what it seldom meets.
type Day = ordinary | corrections | assemblies | returns | refits | reprints

fn work_a_day(seed: u32, commands: Int, day: Day = :ordinary) {
  var rng = random.new(seed)
  var technician = Technician(List.filled_by(model_count, _ => random_design(edit rng)))
  match day {
    :ordinary => {}
    :corrections => for _ in 0..6 { technician.strip_and_correct(edit rng) }
    :assemblies => {
      for donor in 0..donor_count { technician.log("missing", donor, rng.below(max_parts)) }
      for job in 0..job_count { technician.need_assembly(edit rng, job) }
      technician.plan()
    }
    :returns => for _ in 0..2 { technician.hand_over_and_back(edit rng) }
    :refits => for _ in 0..5 { technician.open_and_close(edit rng) }
    :reprints => for _ in 0..3 {
      for job in 0..job_count { technician.need(job, rng.below(max_parts)) }
      technician.plan()
      for _ in 0..3 { technician.start_and_reprint(edit rng) }
    }
  }

  // The world before each of the day's last five changes. What's undone never happened.
  var past = List<World>()
  for _ in 0..commands {
    if rng.below(16) == 0 {
      for _ in 0..rng.between(1, 3) { technician.undo(past.pop() else break) }
    } else {
      before = copy technician.world
      technician.act(edit rng)
      if technician.world.without_reprints() != before.without_reprints() {
        past = past.last_items(4) + [before]
      }
    }

    technician.check_old_sheets(edit rng)
    technician.check_listings()
  }
}

test "a technician who does what's printed finds just what the records say" (seed: u32)
    with scenarios {
  in_empty_shop(() => work_a_day(seed, 100))
}

test "a technician finds what the records say after corrections to stripped donors" (seed: u32)
    with scenarios {
  in_empty_shop(() => work_a_day(seed, 15, :corrections))
}

test "a technician finds what the records say when jobs wait for assemblies and their parts" (
  seed: u32,
) with scenarios {
  in_empty_shop(() => work_a_day(seed, 30, :assemblies))
}

test "a technician finds what the records say when parts are handed over and come back" (seed: u32)
    with scenarios {
  in_empty_shop(() => work_a_day(seed, 15, :returns))
}

test "a technician finds what the records say when donors are opened and closed up again" (
  seed: u32,
) with scenarios {
  in_empty_shop(() => work_a_day(seed, 15, :refits))
}

test "a technician finds what the records say when sheets are reprinted as the work goes on" (
  seed: u32,
) with scenarios {
  in_empty_shop(() => work_a_day(seed, 15, :reprints))
}

// The lid p0 holds the interchangeable hinges p1, p2 and p3, which are described in reverse.
fn lid_with_hinges() -> Bench {
  lid = Piece {
    assembly: none,
    is_in_place: false,
    is_consumable: false,
    group: 0,
    area: none,
    after: [],
    destroys: [],
  }

  hinge = Piece { ..lid, assembly: 0, group: 1 }
  Bench { pieces: [lid, hinge, hinge, hinge], listing: [0, 3, 2, 1] }
}

// A job gets the lid, and two of its hinges with it. Which hinge served which need only shows when
// one is rejected: the job waits for that need again, unless it has become a consumable.
fn reject_a_hinge() {
  var design = lid_with_hinges()
  var technician = Technician([design, design])
  for other in 1..donor_count { technician.scrap(other) }
  lacks_p1 = each(false, true)
  if lacks_p1 { technician.log("missing", 0, 1) }
  for part in 0..3 { technician.need(0, part) }
  technician.plan()
  technician.wind_up("done", 0, 0)
  expect technician.world.jobs.is_empty()

  is_p1_consumable = each(false, true)
  if is_p1_consumable {
    design.pieces[1].is_consumable = true
    technician.correct(0, design)
  }

  rejected = each(1, 2, 3)
  technician.reject(0, rejected)
  served_p1 = if lacks_p1 { 3 } else { 1 }
  expect technician.world.waiting_parts(0).has(1)
    == (rejected == served_p1 and not is_p1_consumable)
  expect technician.world.waiting_parts(0).has(2) == (rejected == 2)
  technician.plan()
  technician.check_listings()
}

test "a technician finds what the records say when it mattered which inner part served which need"
    with scenarios {
  in_empty_shop(() => reject_a_hinge())
}
