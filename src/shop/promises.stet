// Promises parts to the waiting jobs, until they're released or done.
part of shop

pub fn Shop.plan(edit self) {
  claim planner.keep_promises(@donors, old @donors, [])

  requests = @requests()
  planner.plan(edit @donors, requests)
}

pub fn Shop.requests(self) -> List<Request> {
  claim if succeeds {
    every request in result { asks_for_wanted_parts(request, @jobs, @models) }
  }

  var requests = List<Request>()
  for job in @jobs {
    invariant every request in requests { asks_for_wanted_parts(request, @jobs, @models) }

    model = @model(job.model)
    for need in job.needs() {
      id = part_named(model, need.part)
      assemblies = model.parts[id].assemblies.map(outer => Need {
        job: job.name,
        part: model.parts[outer].name,
      })

      requests.push(Request { need, kind: model.kind(id), assemblies })
    }
  }

  requests
}

// Returns the donor that has promised a part for this need.
pub fn Shop.source(self, need: Need) -> read Donor? {
  @donors.first_where(donor => donor.promises.has(need))
}

// Returns the needs that are served by what's inside their jobs' promised assemblies.
pub fn Shop.inclusions(self) -> List<Inclusion> {
  claim if succeeds {
    every each in result { @hands_over(each) }
  }

  claim if succeeds { planner.uses_parts_once(result) }
  claim if succeeds {
    every request in @requests() { planner.is_settled(@donors, request, result) }
  }

  planner.inclusions(@donors, @requests())
}

// Returns the job's needs for these parts, without those that come with an assembly. Such a part
// can't be named without it.
fn Shop.separate_needs(self, job_name: Str, part_names: [Text]) -> List<Need> {
  needs = @needs_of(job_name, part_names)
  included = @inclusions().filter(each => needs.has(each.need))
  if included.first_where(each => not needs.has(each.assembly)) is some(alone) {
    fail refusal(
      "job {job_name}'s {alone.need.part} comes with {alone.assembly.part}, so name that too"
    )
  }

  needs.filter(need => not included.any(each => each.need == need))
}

// Frees what's promised for these parts. The job goes on waiting for them.
pub fn Shop.release(edit self, job_name: Str, part_names: [Text]) {
  @withdraw(@separate_needs(job_name, part_names))
}

fn Shop.withdraw(edit self, needs: [Need]) {
  claim planner.only_answer(@donors, old @donors, [])
  claim every donor in @donors {
    every need in needs { not donor.promises.has(need) }
  }

  for edit donor in @donors { donor.release(needs) }
}

// Returns the needs for these parts, or if no part is named, all the job's needs that are promised.
// A part that comes with one of them isn't listed.
pub fn Shop.promised_needs(self, job_name: Str, part_names: [Text]) -> List<Need> {
  needs = @separate_needs(job_name, part_names)
  promised = needs.filter(need => @source(need) is not none)
  if promised.is_empty() or (promised.size < needs.size and not part_names.is_empty()) {
    lacking = needs.filter(need => not promised.has(need)).map(need => need.part).join(", ")
    fail refusal("job {job_name} has no promise for {lacking}: run plan first")
  }

  promised
}

// Logs that the steps for one of the `promised_needs` have been followed. That also finishes the
// needs that come with it.
pub fn Shop.fulfill(edit self, need: Need) {
  claim every source in old @donors {
    if source.promises.get(need) is some(promise) {
      shown = source.outstanding(promise)
      only_takes_apart(@donors, old @donors, source.name, shown.steps, promise.takes)
    }
  }

  claim every source in old @donors {
    if source.promises.get(need) is some(promise) {
      only_adds_rows_for(@donors, old @donors, source.name, promise.takes)
    }
  }

  // The job can't be given this part a second time.
  claim every job in @jobs { job.name != need.job or not job.parts.has(need.part) }

  // The needs that come with this one are finished too, and every other is still waiting.
  claim if (old self).inclusions() returns included {
    every other: Need {
      is_finished = other == need
        or any each in included { each.need == other and each.assembly == need }
      is_waiting(@jobs, other) == (is_waiting(old @jobs, other) and not is_finished)
    }
  }

  at = @donors.find_where(donor => donor.promises.has(need)) else panic("the need is promised")
  inclusions = @inclusions() catch _ { panic("promised_needs has read them") }
  inner = inclusions.filter(each => each.assembly == need)
  handover = @handover_for(need, @donors[at].promises[need].part, inner)
  @donors[at].fulfill(need, handover)
  @stop_waiting([need] + inner.map(each => each.need))
}

// `part` serves the need, and `inner` lists the needs that come with it.
fn Shop.handover_for(self, need: Need, part: PartId, inner: [Inclusion]) -> Handover {
  job = @jobs.first_where(each => each.name == need.job)
    else panic("a promise is for a waiting job")
  var served = Map.of(inner, each => (each.part, each.need.part))
  served[part] = need.part
  Handover { number: @next_handover(), repair: Repair { job: job.name, model: job.model }, served }
}

// Any part that's of the request's kind is one that a waiting job wants, and its assemblies are
// that job's too.
spec fn asks_for_wanted_parts(request: Request, jobs: [Job], models: [Model]) -> Bool {
  opaque
  (every assembly in request.assemblies { assembly.job == request.need.job })
    and every source: Model {
      every id: PartId {
        if source.supplies(id, request.kind) { is_wanted(request.need, source, id, jobs, models) }
      }
    }
}

// The job has no other promise for this need, and its assembly holds a sound part that fits.
spec fn Shop.hands_over(self, inner: Inclusion) -> Bool {
  inner.need.job == inner.assembly.job
    and (every donor in @donors { not donor.promises.has(inner.need) })
    and any donor in @donors {
      donor.promises.get(inner.assembly) is some(promise)
        and promise.takes.has(inner.part)
        and inner.part != promise.part
        and donor.device.is_sound(inner.part)
        and is_wanted(inner.need, donor.device.model, inner.part, @jobs, @models)
    }
}
