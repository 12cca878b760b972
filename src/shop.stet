// All that the shop has on record, and the changes that can be made to it.
import json { Json }
import ./device { Cause, Damage }
import ./donor { Donor, Finding, Obstacle, Removal, ReturnReason }
import ./handover { Handover, Repair, Row, adds_corrected_rows, adds_rows }
import ./model { Model, PartId }
import ./planner { Inclusion, Request }
import ./promise { Need }
import ./reasons
import ./refusal { Refusal, refusal }

// A waiting repair of a device of this model. `parts` are those that it hasn't been given yet.
pub data Job { name: Text, model: Text, parts: List<Text> }

// The jobs are in the order that they came in, except that one that's reopened goes first.
pub type Shop {
  pub readonly models: List<Model> = [],
  pub readonly donors: List<Donor> = [],
  pub readonly jobs: List<Job> = [],
  // The rows that scrapped donors left behind. Every other row is kept by its donor.
  pub readonly scrapped_history: List<Row> = [],
}
  // A name means just one model, donor or job.
  // allow(slow-guard): a shop has dozens of donors and jobs.
  claim every at in 0..@models.size {
    every earlier in 0..at { @models[earlier].name != @models[at].name }
  }
  // allow(slow-guard): a shop has dozens of donors and jobs.
  claim every at in 0..@donors.size {
    every earlier in 0..at { @donors[earlier].name != @donors[at].name }
  }
  // allow(slow-guard): a shop has dozens of donors and jobs.
  claim every at in 0..@jobs.size {
    every earlier in 0..at { @jobs[earlier].name != @jobs[at].name }
  }

  // The history names its parts, so a name has to mean just one part of a model.
  // allow(slow-guard): a shop has a few models, with dozens of parts each.
  claim every model in @models { model.is_well_formed() }

  // No donor is taken apart by a description that has since been corrected.
  // allow(slow-guard): a shop has dozens of donors and jobs.
  claim every donor in @donors { @models.has(donor.device.model) }

  // A waiting part has at most one promise in the whole shop.
  // allow(slow-guard): a shop has dozens of donors and jobs.
  claim planner.promise_once(@donors)

  // Each promise is for a job that's still waiting for that part, and the promised part fits.
  // allow(slow-guard): a shop has dozens of donors and jobs.
  claim every donor in @donors {
    every need, promise in donor.promises {
      is_wanted(need, donor.device.model, promise.part, @jobs, @models)
    }
  }

  // No other change, not even a correction, brings back a part that has failed, is gone or is
  // destroyed. These two have their own claims.
  claim every method except [take_back, reject] {
    every now in @donors {
      every was in old @donors { now.name != was.name or now.device.recalls(was.device) }
    }
  }

  // Only a correction, a handover or a return changes a donor's rows, and only scrapping moves
  // them.
  claim every method except [describe, pull, fulfill, take_back, reject] {
    every now in @donors {
      every was in old @donors { now.name != was.name or now.history == was.history }
    }
  }
  claim every method except [scrap] { @scrapped_history == old @scrapped_history }

// A job is waiting for this need, and part `id` of a `source` device would meet it.
spec fn is_wanted(need: Need, source: Model, id: PartId, jobs: [Job], models: [Model]) -> Bool {
  any job in jobs {
    job.name == need.job and job.parts.has(need.part) and any model in models {
      model.name == job.model and can_replace(source, id, model, need.part)
    }
  }
}

// A donor's part can replace the one with this name in the model that's being repaired. This
// doesn't use Model.kind or Model.supplies, so that it checks them.
spec fn can_replace(source: Model, id: PartId, repaired: Model, part_name: Str) -> Bool {
  opaque
  offered = source.parts.get(id) else return false
  is_same_place = source.name == repaired.name and offered.name == part_name
  not offered.is_consumable
    and (offered.fits is not none or is_same_place)
    and any wanted in repaired.parts { wanted.name == part_name and wanted.fits == offered.fits }
}

pub Shop is Json

pub fn Shop.new() -> Shop { Shop {} }

pub fn Job.needs(self) -> List<Need> { @parts.map(part => Need { job: @name, part }) }

pub fn Shop.model(self, name: Str) -> read Model {
  @models.first_where(model => model.name == name) else fail refusal("there's no model {name}")
}

pub fn Shop.donor(self, name: Str) -> read Donor { @donors[@donor_index(name)] }

fn Shop.donor_index(self, name: Str) -> Size {
  @donors.find_where(donor => donor.name == name) else fail refusal("there's no donor {name}")
}

fn Shop.job_index(self, name: Str) -> Size {
  @jobs.find_where(job => job.name == name) else fail refusal("there's no waiting job {name}")
}

// Returns the donor that has promised a part for this need.
pub fn Shop.source(self, need: Need) -> read Donor? {
  @donors.first_where(donor => donor.promises.has(need))
}

// Returns a row for each part that was ever handed over, oldest first.
pub fn Shop.history(self) -> List<Row> {
  (@scrapped_history + @donors.flat_map(donor => donor.history)).sorted_by(row => row.turn())
}

// Every handover adds a row and none is removed, so their count never repeats.
fn Shop.next_handover(self) -> Int {
  @scrapped_history.size + @donors.sum(donor => donor.history.size)
}

fn part_named(model: Model, name: Str) -> PartId {
  model.find_part(name) else fail refusal("{model.name} has no part {name}")
}

fn remaining_part(donor: Donor, name: Str) -> PartId {
  id = part_named(donor.device.model, name)
  if not donor.device.is_here(id) { fail refusal("{donor.name}'s {name} is gone") }
  id
}

// Adds a model, or corrects the one that has its name.
pub fn Shop.describe(edit self, model: Model) {
  require model.is_well_formed()
  claim if succeeds { @models.has(model) }

  // Every donor keeps the record of each of its parts, and every job goes on waiting.
  claim @jobs == old @jobs
  claim @donors.size == (old @donors).size and every at, now in @donors {
    was = (old @donors)[at]
    now.name == was.name and (now.device == was.device or now.device.corrects(was.device))
  }

  // What turns out to have left in an assembly joins its handover, and no other row changes.
  claim every at, now in @donors {
    was = (old @donors)[at]
    (now.device == was.device and now.history == was.history)
      or adds_corrected_rows(now.history, was.history, was.device, now.device)
  }

  at = @models.find_where(known => known.name == model.name) else return @models.push(model)
  if @models[at] == model { return }
  @check_revision(model)

  // What fits these jobs may have changed, even in a donor of another model.
  affected = @jobs.filter(job => job.model == model.name).flat_map(job => job.needs())
  prove every job in @jobs {
    if job.model == model.name {
      every part in job.parts { affected.has(Need { job: job.name, part }) }
    }
  }

  @withdraw(affected)

  number = @next_handover()
  @models[at] = model
  revise_donors(edit @donors, model, number)
}

// Each donor's new rows get a number of their own, so they keep their order if it's scrapped.
fn revise_donors(edit donors: [Donor], model: Model, next_handover: Int) {
  proved require model.is_well_formed()
  claim every at, now in donors { is_revision(now, (old donors)[at], model) }

  var number = next_handover
  for edit donor in donors {
    if donor.device.model.name != model.name { continue }
    rows_before = donor.history.size
    donor = donor.revised(model, number)
    number += donor.history.size - rows_before
  }
}

// A donor of this model keeps its records and loses its promises. Any other is left alone.
spec fn is_revision(now: Donor, was: Donor, model: Model) -> Bool {
  opaque
  if was.device.model.name != model.name { return identical(now, was) }
  now.name == was.name
    and now.promises.is_empty()
    and adds_corrected_rows(now.history, was.history, was.device, now.device)
    and now.device.model == model
    and now.device.corrects(was.device)
    and now.device.recalls(was.device)
}

// Refuses a description that drops something that the records mention.
fn Shop.check_revision(self, model: Model) {
  for donor in @donors {
    device = donor.device
    if device.model.name != model.name { continue }
    if device.model.parts.first_where(part => model.find_part(part.name) is none) is some(part) {
      fail refusal("part {part.name} can't be dropped, since donor {donor.name} has a record of it")
    }

    for damage in device.damage {
      if damage.area is some(area) and not model.has_area(area) {
        fail refusal("area {area} can't be dropped, since donor {donor.name} is damaged there")
      }
    }
  }

  for job in @jobs {
    if job.model != model.name { continue }
    if job.parts.first_where(name => model.find_part(name) is none) is some(name) {
      fail refusal("part {name} can't be dropped, since job {job.name} is waiting for it")
    }
  }
}

pub fn Shop.add_donor(edit self, name: Str, model_name: Str) {
  if @donors.any(donor => donor.name == name) { fail refusal("there's already a donor {name}") }
  @donors.push(Donor(name, @model(model_name)))
}

pub fn Shop.scrap(edit self, name: Str) {
  claim if succeeds {
    @scrapped_history == old @scrapped_history + (old self).donor(name).history
  }

  @scrapped_history.extend(@donor(name).history)
  @donors.retain(donor => donor.name != name)
}

pub fn Shop.record(edit self, donor_name: Str, part_names: [Text], finding: Finding) {
  at = @donor_index(donor_name)
  edit donor = @donors[at]
  ids = part_names.map(name => {
    if finding == :failed and donor.out_row(name) is not none {
      fail refusal("{donor.name}'s {name} is gone: it was handed over, so use reject if it's bad")
    }

    remaining_part(donor, name)
  })

  for id in ids {
    state = donor.device.states[id]
    if finding == :passed and (state.verdict == :failed or state.is_destroyed) {
      problem = if state.is_destroyed { "is destroyed" } else { "has failed a test" }
      fail refusal("{donor.name}'s {donor.part_name(id)} {problem}, so it can't pass")
    }
  }

  for id in ids { donor.record(id, finding) }
}

// With no areas, the damage is all over the donor.
pub fn Shop.add_damage(edit self, donor_name: Str, cause: Cause, areas: [Text]) {
  at = @donor_index(donor_name)
  edit donor = @donors[at]
  if areas.first_where(area => not donor.device.model.has_area(area)) is some(unknown) {
    fail refusal("{donor.device.model.name} has no area {unknown}")
  }

  if areas.is_empty() { donor.add_damage(Damage { cause, area: none }) }
  for area in areas { donor.add_damage(Damage { cause, area }) }
}

// Finds how to get a part out, when the technician has chosen the donor.
pub fn Shop.removal(self, donor_name: Str, part_name: Str) -> Removal {
  donor = @donor(donor_name)
  part = remaining_part(donor, part_name)
  donor.removal(part) catch obstacle { fail blocked(donor, part, obstacle) }
}

// The same, for a part that's to be taken away.
pub fn Shop.unpromised_removal(self, donor_name: Str, part_name: Str) -> Removal {
  donor = @donor(donor_name)
  part = remaining_part(donor, part_name)
  if donor.holder(donor.device.contents(part)) is some(need) {
    fail blocked(donor, part, :promised(need))
  }

  @removal(donor_name, part_name)
}

fn blocked(donor: Donor, part: PartId, obstacle: Obstacle) -> Refusal {
  refusal(reasons.explain(donor, part, obstacle))
}

// This removal has been logged in the donor with this name, and no other device has changed.
spec fn only_takes_apart(
  now: [Donor],
  before: [Donor],
  name: Str,
  steps: [PartId],
  taken: [PartId],
) -> Bool {
  now.size == before.size and every at, was in before {
    device = now[at].device
    if was.name == name {
      device.is_left_by(was.device, steps, taken)
    } else {
      device == was.device
    }
  }
}

// The donor with this name has a new row for each part taken, and no other row has changed.
spec fn only_adds_rows_for(now: [Donor], before: [Donor], name: Str, taken: [PartId]) -> Bool {
  now.size == before.size and every at, was in before {
    rows = now[at].history
    if was.name == name {
      adds_rows(rows, was.history, was.device, taken)
    } else {
      rows == was.history
    }
  }
}

pub fn Shop.pull(edit self, donor_name: Str, part_name: Str) {
  // What's logged is the removal that `steps` prints.
  claim if succeeds {
    shown = (old self).unpromised_removal(donor_name, part_name)
    only_takes_apart(@donors, old @donors, donor_name, shown.steps, shown.takes)
      and only_adds_rows_for(@donors, old @donors, donor_name, shown.takes)
  }

  removal = @unpromised_removal(donor_name, part_name)
  handover = Handover { number: @next_handover() }
  @donors[@donor_index(donor_name)].pull(removal, handover)
}

// Returns a part that's been handed over, and can still come back to its donor.
pub fn Shop.out_part(self, donor_name: Str, part_name: Str) -> PartId {
  if @donors.first_where(each => each.name == donor_name) is some(donor)
      and donor.out_row(part_name) is not none {
    return part_named(donor.device.model, part_name)
  }

  was_scrapped = @scrapped_history.any(row => row.donor == donor_name and row.is_out(part_name))
  reason = if was_scrapped { "came from a donor that was scrapped" } else { "isn't out" }
  fail refusal("{donor_name}'s {part_name} {reason}, so it can't come back")
}

// This part has come back to the donor with this name, and no other donor has changed.
spec fn only_takes_back(
  now: [Donor],
  before: [Donor],
  name: Str,
  part_name: Str,
  reason: ReturnReason,
) -> Bool {
  now.size == before.size and every at, was in before {
    if was.name == name {
      was.device.model.find_part(part_name) is some(part)
        and now[at].has_taken_back(was, part, reason)
    } else {
      identical(now[at], was)
    }
  }
}

// Logs that a part came back unused.
pub fn Shop.take_back(edit self, donor_name: Str, part_name: Str) {
  claim succeeds == any donor in old @donors {
    donor.name == donor_name and donor.history.any(row => row.is_out(part_name))
  }

  claim if succeeds {
    only_takes_back(@donors, old @donors, donor_name, part_name, :unused)
  }

  claim if fails { identical(self, old self) }
  claim @jobs == old @jobs

  part = @out_part(donor_name, part_name)
  @donors[@donor_index(donor_name)].take_back(part, :unused)
}

// Logs that a part came back because it proved bad. Returns the job that's waiting again, if the
// parts that came back had served one.
pub fn Shop.reject(edit self, donor_name: Str, part_name: Str) -> Text? {
  claim if succeeds {
    only_takes_back(@donors, old @donors, donor_name, part_name, :rejected)
  }

  claim if fails { identical(@donors, old @donors) }

  // The job waits again for what these rows say was served, and for nothing else.
  claim if succeeds {
    rows = (old self).donor(donor_name).rows_coming_back((old self).out_part(donor_name, part_name))
    every need: Need {
      is_lost = result == need.job and any row in rows { row.served == need.part }
      is_waiting(@jobs, need) == (is_waiting(old @jobs, need) or is_lost)
    }
  }

  part = @out_part(donor_name, part_name)
  at = @donor_index(donor_name)
  rows = @donors[at].rows_coming_back(part)
  served = rows.filter_map(row => row.served)
  repair = rows.first_where(row => row.served is not none)?.repair
  if repair is some(again) { @wait_again(again, served) }
  @donors[at].take_back(part, :rejected)
  repair?.job
}

// A job that had closed goes to the front of the queue, since its device is lying open.
fn Shop.wait_again(edit self, repair: Repair, part_names: [Text]) {
  claim identical(@donors, old @donors)
  claim if succeeds { waits_for_more(@jobs, old @jobs, repair.job, part_names) }
  claim if succeeds {
    shift = if (old @jobs).any(job => job.name == repair.job) { 0 } else { 1 }
    @jobs.size == (old @jobs).size + shift
      and (shift == 0 or @jobs[0].name == repair.job)
      and every at, was in old @jobs { @jobs[at + shift].name == was.name }
  }

  was_closed = not @jobs.any(job => job.name == repair.job)
  @add_needs(repair.job, repair.model, part_names)
  if was_closed {
    reopened = @jobs.remove(@job_index(repair.job))
    @jobs.insert(0, reopened)
  }
}

// Takes a part out, and keeps it with its donor.
pub fn Shop.set_aside(edit self, donor_name: Str, part_name: Str) {
  claim if succeeds {
    shown = (old self).removal(donor_name, part_name)
    only_takes_apart(@donors, old @donors, donor_name, shown.steps, [])
  }

  steps = @removal(donor_name, part_name).steps
  if steps.is_empty() {
    fail refusal("{donor_name}'s {part_name} is already set aside")
  }

  @donors[@donor_index(donor_name)].set_aside(steps)
}

// These parts are fitted in the donor with this name, and no other part or donor has changed.
spec fn only_refits(now: [Donor], before: [Donor], name: Str, part_names: [Text]) -> Bool {
  now.size == before.size and every at, was in before {
    if was.name == name {
      ids = part_names.filter_map(part_name => was.device.model.find_part(part_name))
      now[at].device.is_refitted(was.device, ids)
    } else {
      identical(now[at], was)
    }
  }
}

// Logs that parts that were set aside are back in their places.
pub fn Shop.refit(edit self, donor_name: Str, part_names: [Text]) {
  claim succeeds == any donor in old @donors {
    donor.name == donor_name and every name in part_names {
      donor.device.model.find_part(name) is some(id) and donor.device.can_refit(id)
    }
  }

  // It logs all of the parts, or none of them.
  claim if succeeds { only_refits(@donors, old @donors, donor_name, part_names) }
  claim if fails { identical(self, old self) }
  claim @jobs == old @jobs

  // It never brings back a part that's gone, changes a test result or destroys a part.
  claim every at, before in old @donors {
    every id, was in before.device.states {
      now = @donors[at].device.states[id]
      (now.place == :gone) == (was.place == :gone)
        and now.verdict == was.verdict
        and now.is_destroyed == was.is_destroyed
    }
  }

  at = @donor_index(donor_name)
  edit donor = @donors[at]
  ids = part_names.map(name => refittable_part(donor, name))
  donor.refit(ids)
}

fn refittable_part(donor: Donor, name: Str) -> PartId {
  id = remaining_part(donor, name)
  device = donor.device
  if device.is_fitted(id) { fail refusal("{donor.name}'s {name} isn't set aside") }
  if device.model.parts[id].assemblies.last() is some(assembly) and not device.is_here(assembly) {
    fail refusal("{donor.name}'s {name} can't go back, since {donor.part_name(assembly)} is gone")
  }

  id
}

// Starts a job, or adds parts to one. Naming a part that it's already waiting for changes nothing.
pub fn Shop.add_needs(edit self, job_name: Str, model_name: Str, part_names: [Text]) {
  claim if succeeds { waits_for_more(@jobs, old @jobs, job_name, part_names) }

  model = @model(model_name)
  for name in part_names {
    if model.parts[part_named(model, name)].is_consumable {
      fail refusal("{name} is a consumable, and those aren't taken from donors")
    }
  }

  if not @jobs.any(job => job.name == job_name) {
    @jobs.push(Job { name: job_name, model: model_name, parts: [] })
  }

  edit job = @jobs[@job_index(job_name)]
  if job.model != model_name { fail refusal("job {job_name} is for a {job.model}") }
  for name in part_names { job.parts.push_unique(name) }
}

pub fn Shop.requests(self) -> List<Request> {
  claim if succeeds {
    every request in result { asks_for_wanted_parts(request, @jobs, @models) }
  }

  var requests = List<Request>()
  for job in @jobs {
    invariant every request in requests { asks_for_wanted_parts(request, @jobs, @models) }

    model = @model(job.model)
    for need in job.needs() {
      id = part_named(model, need.part)
      assemblies = model.parts[id].assemblies.map(outer => Need {
        job: job.name,
        part: model.parts[outer].name,
      })

      requests.push(Request { need, kind: model.kind(id), assemblies })
    }
  }

  requests
}

// Any part that's of the request's kind is one that a waiting job wants, and its assemblies are
// that job's too.
spec fn asks_for_wanted_parts(request: Request, jobs: [Job], models: [Model]) -> Bool {
  opaque
  (every assembly in request.assemblies { assembly.job == request.need.job })
    and every source: Model {
      every id: PartId {
        if source.supplies(id, request.kind) { is_wanted(request.need, source, id, jobs, models) }
      }
    }
}

// Returns the needs that are served by what's inside their jobs' promised assemblies.
pub fn Shop.inclusions(self) -> List<Inclusion> {
  claim if succeeds {
    every each in result { @hands_over(each) }
  }

  claim if succeeds { planner.uses_parts_once(result) }
  claim if succeeds {
    every request in @requests() { planner.is_settled(@donors, request, result) }
  }

  planner.inclusions(@donors, @requests())
}

// The job has no other promise for this need, and its assembly holds a sound part that fits.
spec fn Shop.hands_over(self, inner: Inclusion) -> Bool {
  inner.need.job == inner.assembly.job
    and (every donor in @donors { not donor.promises.has(inner.need) })
    and any donor in @donors {
      donor.promises.get(inner.assembly) is some(promise)
        and promise.takes.has(inner.part)
        and inner.part != promise.part
        and donor.device.is_sound(inner.part)
        and is_wanted(inner.need, donor.device.model, inner.part, @jobs, @models)
    }
}

pub fn Shop.plan(edit self) {
  claim planner.keep_promises(@donors, old @donors, [])

  requests = @requests()
  planner.plan(edit @donors, requests)
}

// Logs that a plan has been printed, with a sheet for every promise.
pub fn Shop.log_sheets(edit self) {
  claim @jobs == old @jobs and @donors.size == (old @donors).size
  claim every at, now in @donors {
    now.only_adds_sheets((old @donors)[at]) and now.has_logged_sheets()
  }

  for edit donor in @donors { donor.log_sheets() }
}

// Takes over the sheets from a `later` shop that's been undone, since they're still on paper.
pub fn Shop.keep_sheets(edit self, later: Shop) {
  claim @jobs == old @jobs and @donors.size == (old @donors).size
  claim every at, now in @donors { now.only_adds_sheets((old @donors)[at]) }

  for edit donor in @donors {
    if later.donors.first_where(each => each.name == donor.name) is some(same) {
      donor.keep_sheets(same)
    }
  }
}

// Returns the job's needs for these parts, or all of its needs if no part is named.
fn Shop.needs_of(self, job_name: Str, part_names: [Text]) -> List<Need> {
  job = @jobs[@job_index(job_name)]
  if part_names.first_where(name => not job.parts.has(name)) is some(name) {
    fail refusal("job {job_name} isn't waiting for {name}")
  }

  job.needs().filter(need => part_names.is_empty() or part_names.has(need.part))
}

// The same, without those that come with an assembly. Such a part can't be named without it.
fn Shop.separate_needs(self, job_name: Str, part_names: [Text]) -> List<Need> {
  needs = @needs_of(job_name, part_names)
  included = @inclusions().filter(each => needs.has(each.need))
  if included.first_where(each => not needs.has(each.assembly)) is some(alone) {
    fail refusal(
      "job {job_name}'s {alone.need.part} comes with {alone.assembly.part}, so name that too"
    )
  }

  needs.filter(need => not included.any(each => each.need == need))
}

// Frees what's promised for these parts. The job goes on waiting for them.
pub fn Shop.release(edit self, job_name: Str, part_names: [Text]) {
  @withdraw(@separate_needs(job_name, part_names))
}

fn Shop.withdraw(edit self, needs: [Need]) {
  claim planner.only_answer(@donors, old @donors, [])
  claim every donor in @donors {
    every need in needs { not donor.promises.has(need) }
  }

  for edit donor in @donors { donor.release(needs) }
}

pub fn Shop.cancel(edit self, job_name: Str, part_names: [Text]) {
  @stop_waiting(@needs_of(job_name, part_names))
}

// A job that's waiting for nothing is over.
fn Shop.stop_waiting(edit self, needs: [Need]) {
  claim planner.only_answer(@donors, old @donors, [])
  claim every need: Need {
    is_waiting(@jobs, need) == (is_waiting(old @jobs, need) and not needs.has(need))
  }

  @withdraw(needs)
  @jobs = @jobs.map(job => job.without(needs))
  @jobs.retain(job => not job.parts.is_empty())
}

fn Job.without(self, needs: [Need]) -> Job {
  Job { ..self, parts: @parts.filter(part => not needs.has(Need { job: @name, part })) }
}

spec fn is_waiting(jobs: [Job], need: Need) -> Bool {
  any job in jobs { job.name == need.job and job.parts.has(need.part) }
}

// The job with this name is now waiting for these parts too, and no other need has come or gone.
spec fn waits_for_more(now: [Job], before: [Job], name: Str, part_names: [Text]) -> Bool {
  every need: Need {
    is_added = need.job == name and part_names.has(need.part)
    is_waiting(now, need) == (is_waiting(before, need) or is_added)
  }
}

// Returns the needs for these parts, or if no part is named, all the job's needs that are promised.
// A part that comes with one of them isn't listed.
pub fn Shop.promised_needs(self, job_name: Str, part_names: [Text]) -> List<Need> {
  needs = @separate_needs(job_name, part_names)
  promised = needs.filter(need => @source(need) is not none)
  if promised.is_empty() or (promised.size < needs.size and not part_names.is_empty()) {
    lacking = needs.filter(need => not promised.has(need)).map(need => need.part).join(", ")
    fail refusal("job {job_name} has no promise for {lacking}: run plan first")
  }

  promised
}

// Logs that the steps for one of the `promised_needs` have been followed. That also finishes the
// needs that come with it.
pub fn Shop.fulfill(edit self, need: Need) {
  claim every source in old @donors {
    if source.promises.get(need) is some(promise) {
      shown = source.outstanding(promise)
      only_takes_apart(@donors, old @donors, source.name, shown.steps, promise.takes)
    }
  }

  claim every source in old @donors {
    if source.promises.get(need) is some(promise) {
      only_adds_rows_for(@donors, old @donors, source.name, promise.takes)
    }
  }

  // The job can't be given this part a second time.
  claim every job in @jobs { job.name != need.job or not job.parts.has(need.part) }

  // The needs that come with this one are finished too, and every other is still waiting.
  claim if (old self).inclusions() returns included {
    every other: Need {
      is_finished = other == need
        or any each in included { each.need == other and each.assembly == need }
      is_waiting(@jobs, other) == (is_waiting(old @jobs, other) and not is_finished)
    }
  }

  at = @donors.find_where(donor => donor.promises.has(need)) else panic("the need is promised")
  inclusions = @inclusions() catch _ { panic("promised_needs has read them") }
  inner = inclusions.filter(each => each.assembly == need)
  handover = @handover_for(need, @donors[at].promises[need].part, inner)
  @donors[at].fulfill(need, handover)
  @stop_waiting([need] + inner.map(each => each.need))
}

// `part` serves the need, and `inner` lists the needs that come with it.
fn Shop.handover_for(self, need: Need, part: PartId, inner: [Inclusion]) -> Handover {
  job = @jobs.first_where(each => each.name == need.job)
    else panic("a promise is for a waiting job")
  var served = Map.of(inner, each => (each.part, each.need.part))
  served[part] = need.part
  Handover { number: @next_handover(), repair: Repair { job: job.name, model: job.model }, served }
}
