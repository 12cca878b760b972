// Finds the steps that get a part out of a device. A step is a part to take out.
//
// Taking a part out only ever separates things, so a step that's possible and harmless stays so
// whatever else is taken out first. That's why no search is needed to tell whether a route exists.
import graph
import ./device { Device }
import ./gaps { Gaps }
import ./model { PartId }

// Choosing which parts to lose can take exponential time when saving one costs another. Past this
// many extra attempts, the best route so far is used. It takes many such choices to get there.
const extra_attempts = 1000

// A guess at which parts can be saved, and which have to be lost.
data Attempt { spared: List<PartId>, given_up: List<PartId> }

// Routes are compared by these fields, in this order. The lowest wins.
data Loss {
  added: Int,  // The useful parts spoiled that weren't doomed anyway.
  total: Int,  // All the useful parts spoiled.
  loses_hoped_for_target: Bool,
  hoped_for_lost: Int,
}

Loss is Ordered

// What a route is judged by. `find` says what each of these is.
data Stakes { target: PartId, doomed: [PartId], hoped_for: [PartId] }

// Returns the parts that these steps destroy, and that anyone would miss.
fn Stakes.victims(self, device: Device, steps: [PartId]) -> List<PartId> {
  @hoped_for.filter(id => device.steps_destroy(steps, id)) + device.spoiled_by(steps)
}

fn Stakes.loss(self, victims: [PartId]) -> Loss {
  hoped_for_lost = victims.count(id => @hoped_for.has(id))
  Loss {
    added: victims.count(id => not @hoped_for.has(id) and not @doomed.has(id)),
    total: victims.size - hoped_for_lost,
    loses_hoped_for_target: @hoped_for.has(@target) and victims.has(@target),
    hoped_for_lost,
  }
}

// The steps follow the removal order, end with `target` out and destroy nothing in `spared`. There
// are none if it's out already.
pub spec fn is_route(device: Device, steps: [PartId], target: PartId, spared: [PartId]) -> Bool {
  (every id in steps { id < device.states.size })
    and device.frees(steps, target)
    and (device.is_fitted(target) or steps.is_empty())
    and every id in spared { not device.ruins(steps, id) }
}

// Returns steps that free `target` and destroy nothing in `must_spare`, or none if there aren't
// any. Of all such routes, it picks one with the least Loss. The parts in `doomed` are to be
// destroyed by other steps. Those in `hoped_for` aren't useful, but are kept whole if that's free.
pub fn find(
  device: Device,
  target: PartId,
  must_spare: [PartId],
  doomed: [PartId] = [],
  hoped_for: [PartId] = [],
) -> List<PartId>? {
  claim if result is some(found) { is_route(device, found, target, must_spare) }

  // The useful parts get a search of their own, so no hope can use up their attempts.
  first = try sparing(device, target, must_spare)
  best = improve(device, first, must_spare, Stakes { target, doomed, hoped_for: [] })
  if not hoped_for.any(id => device.steps_destroy(best, id)) { return best }
  improve(device, best, must_spare, Stakes { target, doomed, hoped_for })
}

// Returns a route with less Loss than `best`, if it finds one, or else that route.
fn improve(
  device: Device,
  take best: List<PartId>,
  must_spare: [PartId],
  stakes: Stakes,
) -> List<PartId> {
  claim result == old best or is_route(device, result, stakes.target, must_spare)

  target = stakes.target
  at_risk = stakes.victims(device, best)
  var least = stakes.loss(at_risk)
  unavoidable = at_risk.filter(id => sparing(device, target, must_spare + [id]) is none)

  // The first dive tries to spare each part in turn, which takes two attempts a part at most.
  var attempts: List<Attempt> = [Attempt { spared: must_spare, given_up: unavoidable }]
  for _ in 0..2 * device.states.size + extra_attempts {
    invariant every each in attempts {
      every id in must_spare { each.spared.has(id) }
    }

    attempt = attempts.pop() else break
    if stakes.loss(attempt.given_up) >= least { continue }
    steps = sparing(device, target, attempt.spared) else continue
    victims = stakes.victims(device, steps)
    loss = stakes.loss(victims)
    if loss < least {
      best = steps
      least = loss
    }

    victim = victims.first_where(id => not attempt.given_up.has(id)) else continue
    attempts.push(Attempt { spared: attempt.spared, given_up: attempt.given_up + [victim] })
    attempts.push(Attempt { spared: attempt.spared + [victim], given_up: attempt.given_up })
  }

  best
}

// Takes out all that's safe to take until the target is free, and then drops what didn't help.
fn sparing(device: Device, target: PartId, spared: [PartId]) -> List<PartId>? {
  claim if result is some(found) { is_route(device, found, target, spared) }

  if not device.is_fitted(target) { return [] }
  holes = gaps.around(device, target)
  var steps = List<PartId>(), waiting = parts_involved(device, target, holes.closed)
  while not is_safe(device, target, steps, spared, holes) {
    ready = waiting.filter(id => is_safe(device, id, steps, spared, holes))
    if ready.is_empty() { return none }
    waiting.retain(id => not ready.has(id))
    proof can_all_follow(device, steps, ready, spared)
    steps.extend(ready)
  }

  steps.push(target)
  for at in reverse 0..steps.size - 1 {
    invariant at < steps.size and steps[steps.size - 1] == target
    invariant all_harmless(device, steps, spared)

    shorter = steps[..at] + steps[at + 1..]
    if is_safe_from(device, shorter, at, spared, holes) { steps = shorter }
  }

  steps
}

// Returns the fitted parts whose removal could make a difference to the target's.
fn parts_involved(device: Device, target: PartId, closed: [PartId]) -> List<PartId> {
  involved = graph.reachable([target], id => {
    part = device.model.parts[id]
    (part.after + part.destroys + part.assemblies).filter(
      other => device.is_fitted(other) or closed.has(other)
    )
  })

  involved.keys().filter(id => device.is_fitted(id)).sorted()
}

// Says whether `id` can come out after the parts in `out`, and leave the spared ones whole.
// `holes` are the gaps as they were before any of those came out.
fn is_safe(device: Device, id: PartId, out: [PartId], spared: [PartId], holes: Gaps) -> Bool {
  claim result == allowed(device, id, out, spared, holes)

  victims = device.model.parts[id].destroys
  device.is_reachable(id, out)
    and not victims.any(victim => spared.has(victim) and device.destroys(id, victim, out))
    and not holes.hide(device, id, out)
}

fn is_safe_from(
  device: Device,
  steps: [PartId],
  first: Size,
  spared: [PartId],
  holes: Gaps,
) -> Bool {
  claim result
    == every at in first..steps.size { allowed(device, steps[at], steps[..at], spared, holes) }

  every at in first..steps.size { is_safe(device, steps[at], steps[..at], spared, holes) }
}

// A harmless step is only ruled out by a gap that's still closed.
spec fn allowed(device: Device, id: PartId, out: [PartId], spared: [PartId], holes: Gaps) -> Bool {
  harmless(device, id, out, spared)
    and not gaps.is_hidden(device, holes.closed, id, out + holes.elsewhere)
}

spec fn harmless(device: Device, id: PartId, out: [PartId], spared: [PartId]) -> Bool {
  opaque
  device.unblocked(id, out) and every victim in spared { not device.breaks(id, victim, out) }
}

spec fn all_harmless(device: Device, steps: [PartId], spared: [PartId]) -> Bool {
  every at in 0..steps.size { harmless(device, steps[at], steps[..at], spared) }
}

// Parts that could each come out next can all come out, one after another.
proof fn can_all_follow(device: Device, steps: [PartId], ready: [PartId], spared: [PartId]) {
  require all_harmless(device, steps, spared)
  require every id in ready { harmless(device, id, steps, spared) }
  claim all_harmless(device, steps + ready, spared)
}
