// Keeps the queue of repairs, and the parts that each is waiting for.
part of shop

pub fn Job.needs(self) -> List<Need> { @parts.map(part => Need { job: @name, part }) }

fn Shop.job_index(self, name: Str) -> Size {
  @jobs.find_where(job => job.name == name) else fail refusal("there's no waiting job {name}")
}

// Returns the job's needs for these parts, or all of its needs if no part is named.
fn Shop.needs_of(self, job_name: Str, part_names: [Text]) -> List<Need> {
  job = @jobs[@job_index(job_name)]
  if part_names.first_where(name => not job.parts.has(name)) is some(name) {
    fail refusal("job {job_name} isn't waiting for {name}")
  }

  job.needs().filter(need => part_names.is_empty() or part_names.has(need.part))
}

// Starts a job, or adds parts to one. Naming a part that it's already waiting for changes nothing.
pub fn Shop.add_needs(edit self, job_name: Str, model_name: Str, part_names: [Text]) {
  claim if succeeds { waits_for_more(@jobs, old @jobs, job_name, part_names) }

  model = @model(model_name)
  for name in part_names {
    if model.parts[part_named(model, name)].is_consumable {
      fail refusal("{name} is a consumable, and those aren't taken from donors")
    }
  }

  if not @jobs.any(job => job.name == job_name) {
    @jobs.push(Job { name: job_name, model: model_name, parts: [] })
  }

  edit job = @jobs[@job_index(job_name)]
  if job.model != model_name { fail refusal("job {job_name} is for a {job.model}") }
  for name in part_names { job.parts.push_unique(name) }
}

// A job that had closed goes to the front of the queue, since its device is lying open.
fn Shop.wait_again(edit self, repair: Repair, part_names: [Text]) {
  claim identical(@donors, old @donors)
  claim if succeeds { waits_for_more(@jobs, old @jobs, repair.job, part_names) }
  claim if succeeds {
    shift = if (old @jobs).any(job => job.name == repair.job) { 0 } else { 1 }
    @jobs.size == (old @jobs).size + shift
      and (shift == 0 or @jobs[0].name == repair.job)
      and every at, was in old @jobs { @jobs[at + shift].name == was.name }
  }

  was_closed = not @jobs.any(job => job.name == repair.job)
  @add_needs(repair.job, repair.model, part_names)
  if was_closed {
    reopened = @jobs.remove(@job_index(repair.job))
    @jobs.insert(0, reopened)
  }
}

pub fn Shop.cancel(edit self, job_name: Str, part_names: [Text]) {
  @stop_waiting(@needs_of(job_name, part_names))
}

// A job that's waiting for nothing is over.
fn Shop.stop_waiting(edit self, needs: [Need]) {
  claim planner.only_answer(@donors, old @donors, [])
  claim every need: Need {
    is_waiting(@jobs, need) == (is_waiting(old @jobs, need) and not needs.has(need))
  }

  @withdraw(needs)
  @jobs = @jobs.map(job => job.without(needs))
  @jobs.retain(job => not job.parts.is_empty())
}

fn Job.without(self, needs: [Need]) -> Job {
  Job { ..self, parts: @parts.filter(part => not needs.has(Need { job: @name, part })) }
}

spec fn is_waiting(jobs: [Job], need: Need) -> Bool {
  any job in jobs { job.name == need.job and job.parts.has(need.part) }
}

// The job with this name is now waiting for these parts too, and no other need has come or gone.
spec fn waits_for_more(now: [Job], before: [Job], name: Str, part_names: [Text]) -> Bool {
  every need: Need {
    is_added = need.job == name and part_names.has(need.part)
    is_waiting(now, need) == (is_waiting(before, need) or is_added)
  }
}
