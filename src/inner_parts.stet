// A job may wait for an assembly, and for a part inside it too. That part needs no promise of its
// own if the promised assembly brings one that fits. This is worked out from the promises each
// time, and isn't saved, so it can't outlast the assembly's promise.
part of planner

// `need` is served by this part of the donor that has the promise for `assembly`.
pub data Inclusion { need: Need, assembly: Need, part: PartId }

// Keeps the requests in order, except that a part waits until its assemblies have had their turn.
fn in_turn(requests: [Request]) -> List<Request> {
  claim every request: Request { result.has(request) == requests.has(request) }

  var positions = Map<Need, Int>()
  for at, request in requests { _ = positions.get_or_insert(request.need, at) }
  requests.sorted_by(request => {
    turn = (request.assemblies + [request.need]).filter_map(need => positions.get(need)).max()
    (turn else panic("it has its own position"), request.assemblies.size)
  })
}

// Returns the requests that are served by what's inside the promised assemblies. If there are too
// few parts, the least deeply nested come first, and then the earliest. That order doesn't depend
// on what else is waiting, so finishing one need doesn't reshuffle the others.
pub fn inclusions(donors: [Donor], requests: [Request]) -> List<Inclusion> {
  claim every each in result {
    not is_promised(donors, each.need) and any request in requests { brings(donors, each, request) }
  }

  claim uses_parts_once(result)

  // Nothing is left waiting while its assembly has a part for it.
  claim if promise_once(donors) {
    every request in requests { is_settled(donors, request, result) }
  }

  var found = List<Inclusion>()
  ordered = requests.sorted_by(request => request.assemblies.size)
  for at, request in ordered {
    invariant if promise_once(donors) {
      every earlier in ordered[..at] { is_settled(donors, earlier, found) }
    }

    if spare_part(donors, request, found) is some(inclusion)
        and not is_promised(donors, request.need) {
      found.push(inclusion)
    }
  }

  found
}

// Looks in the request's promised assemblies for a part that fits it, and isn't `used` yet.
fn spare_part(donors: [Donor], request: Request, used: [Inclusion]) -> Inclusion? {
  claim if result is some(spare) {
    brings(donors, spare, request) and not is_used(spare.assembly, spare.part, used)
  }

  claim if result is none and promise_once(donors) { has_no_spare(donors, request, used) }

  // The innermost comes first, since an outer one's parts can serve more of the job's needs.
  for assembly in reverse request.assemblies {
    source = donors.first_where(donor => donor.promises.has(assembly)) else continue
    promise = source.promises[assembly]
    spares = promise.takes.filter(part => {
      part != promise.part
        and source.device.model.supplies(part, request.kind)
        and not used.any(each => each.assembly == assembly and each.part == part)
    })

    // Any of them would do, but a job that asked for the right hinge is going to fit that one.
    namesake = spares.first_where(part => source.part_name(part) == request.need.part)
    part = (namesake else spares.first()) else continue
    return Inclusion { need: request.need, assembly, part }
  }

  none
}

fn job_inclusions(donors: [Donor], requests: [Request], job: Str) -> List<Inclusion> {
  inclusions(donors, requests.filter(request => request.need.job == job))
}

// Says whether one of the `requests` has a promise, or comes with one.
fn is_served(donors: [Donor], request: Request, requests: [Request]) -> Bool {
  if is_promised(donors, request.need) { return true }
  not request.assemblies.is_empty()
    and job_inclusions(donors, requests, request.need.job).any(each => each.need == request.need)
}

// Frees the part that was promised for this request, if one of its assemblies now brings another.
fn drop_if_spare(edit donors: [Donor], request: Request, requests: [Request]) {
  claim if promise_once(old donors) { promise_once(donors) }
  claim only_answer(donors, old donors, [])
  claim keep_promises(donors, old donors, [request])

  if request.assemblies.is_empty() { return }
  at = donors.find_where(donor => donor.promises.has(request.need)) else return
  if spare_part(donors, request, job_inclusions(donors, requests, request.need.job)) is not none {
    donors[at].release([request.need])
  }
}

// The part is in the promise for one of the request's assemblies, isn't that assembly, and fits.
pub spec fn brings(donors: [Donor], inclusion: Inclusion, request: Request) -> Bool {
  inclusion.need == request.need
    and request.assemblies.has(inclusion.assembly)
    and any donor in donors {
      donor.promises.get(inclusion.assembly) is some(promise)
        and promise.takes.has(inclusion.part)
        and inclusion.part != promise.part
        and donor.device.model.supplies(inclusion.part, request.kind)
    }
}

spec fn is_used(assembly: Need, part: PartId, used: [Inclusion]) -> Bool {
  any each in used { each.assembly == assembly and each.part == part }
}

// No part of an assembly serves two needs.
pub spec fn uses_parts_once(used: [Inclusion]) -> Bool {
  every at, each in used {
    every earlier in 0..at {
      used[earlier].assembly != each.assembly or used[earlier].part != each.part
    }
  }
}

spec fn has_no_spare(donors: [Donor], request: Request, used: [Inclusion]) -> Bool {
  every assembly in request.assemblies {
    every donor in donors {
      if donor.promises.get(assembly) is some(promise) {
        every part in promise.takes {
          part == promise.part
            or not donor.device.model.supplies(part, request.kind)
            or is_used(assembly, part, used)
        }
      }
    }
  }
}

pub spec fn is_settled(donors: [Donor], request: Request, used: [Inclusion]) -> Bool {
  is_promised(donors, request.need)
    or (any each in used { each.need == request.need })
    or has_no_spare(donors, request, used)
}
