import random
import ./bench { Bench }
import ./description
import ./samples { donor_of, ints }

const first = Need { job: "1", part: "any" }
const second = Need { job: "2", part: "any" }

fn Donor.promise_offer(edit self, need: Need, part: PartId) { @promise(need, @offer(part)) }

test "an assembly and a part inside it aren't both promised" {
  var donor = donor_of("d", "part display;part earpiece;inside display")
  donor.promise_offer(first, each(0, 1))
  expect donor.offer(each(0, 1)) fails Obstacle.promised(first)
}

test "an assembly isn't offered until the bad part inside it is out" {
  var donor = donor_of("d", "part display;part earpiece;inside display")
  donor.record(1, each(Finding.failed, Finding.destroyed))
  expect donor.offer(each(0, 1)) fails Obstacle.unsound(1)
  donor.set_aside([0, 1])
  expect donor.offer(0).takes == [0]
}

test "bad news withdraws just the promise that it's about" {
  var donor = donor_of("d", "part display;part earpiece;inside display;part battery")
  donor.promise_offer(first, 0)
  donor.promise_offer(second, 2)
  donor.record(each(0, 1), each(Finding.failed, Finding.destroyed, Finding.missing))
  expect donor.promises.keys() == [second]
}

test "of two parts that destroy each other, only one is promised" {
  var donor = donor_of("d", "part a;destroys b;part b;destroys a")
  donor.promise_offer(first, 0)
  expect donor.offer(1) fails Obstacle.doomed_by(first)
  expect donor.removal(1) fails Obstacle.endangers(first)
}

test "a promised part is lifted clear, and is still there for its job" {
  var donor = donor_of("d", "part port;destroys antenna;part antenna")
  donor.promise_offer(first, 1)
  donor.promise_offer(second, 0)
  expect donor.promises[second].sheets == [[1, 0]]
  donor.fulfill(second, Handover { number: 0 })
  expect donor.device.is_sound(1) and donor.promises.keys() == [first]
}

test "a part that's lifted out of a promised assembly still goes with it" {
  var donor = donor_of("d", "part case;part battery;inside case;in-place;part board;after battery")
  donor.promise_offer(first, 0)
  donor.set_aside([1])
  expect donor.offer(1) fails Obstacle.promised(first)
  donor.fulfill(first, Handover { number: 0 })
  expect not donor.device.is_here(1)
}

test "a part that its own removal destroys isn't offered, but a torn seal is no matter" {
  expect donor_of("d", "part glass;destroys glass").offer(0) fails Obstacle.fragile
  sealed = donor_of("d", "part display;destroys seal;part seal;inside display;consumable")
  expect sealed.offer(0).takes == [0, 1]
}

test "a refit withdraws just the promises whose steps it blocks" {
  var donor = donor_of("d", "part lid;part cell;after lid;part fan")
  donor.set_aside([0])
  donor.promise_offer(first, 1)
  donor.promise_offer(second, 2)
  donor.refit([0])
  expect donor.promises.keys() == [second]
}

test "a promise's steps are blocked by what's refitted over a gap" {
  var donor = donor_of("d", "part lid;part cell;after lid;part board;after cell")
  donor.set_aside([0, 1])
  if each(true, false) { donor.record(1, :missing) }
  donor.promise_offer(first, 2)
  donor.refit([0])
  expect donor.promises.is_empty() and donor.offer(2).steps == [0, 2]
}

test "a promise is withdrawn if its steps would tear a refitted part that's any good" {
  var donor = donor_of("d", "part port;destroys antenna;part antenna;part seal;consumable")
  donor.set_aside([1, 2])
  donor.promise_offer(first, 0)
  is_good = each(true, false)
  if not is_good { donor.record(1, :failed) }
  donor.refit([1, 2])
  expect donor.promises.has(first) == not is_good
}

test "a promise is withdrawn if its steps would tear another job's refitted part" {
  var donor = donor_of("d", "part port;destroys antenna;part antenna")
  donor.promise_offer(first, 1)
  donor.set_aside([1])
  donor.promise_offer(second, 0)
  donor.refit([1])
  expect donor.promises.keys() == [first] and donor.offer(0).steps == [1, 0]
}

test "a part isn't handed over by being refitted in what's promised" {
  var donor = donor_of("d", "part lid;part cam;inside lid;part lens;inside cam")
  donor.set_aside([0, 1, 2])
  donor.refit([1])
  donor.promise_offer(first, 0)
  if each(true, false) { donor.set_aside([1]) }
  donor.refit([2])
  expect donor.promises.is_empty()
}

// What the technician minds about the `end` of a removal, most first: good parts that weren't
// `doomed`, all good parts, the failed part or consumable that was asked for, and failed ones in
// it.
fn regret(on: Bench, end: Bench, target: Int, doomed: [Int]) -> (Int, Int, Bool, Int) {
  broken = on.all().filter(n => end.pieces[n].is_broken and not on.pieces[n].is_broken)
  good = broken.filter(n => on.is_useful(n))
  (
    good.count(n => not doomed.has(n)),
    good.size,
    broken.has(target) and not on.is_useful(target),
    on.contents(target).count(n => n != target and broken.has(n) and on.pieces[n].has_failed),
  )
}

test "no order of removals is better for a part that's asked for, whatever has failed" (seed: u32) {
  var rng = random.new(seed)
  var on = Bench.random(edit rng, 6)

  // There's most to choose where an inner part can come out in place, and something may tear it.
  for n in on.all().filter(n => on.pieces[n].assembly is not none) {
    if rng.below(4) > 0 { on.pieces[n].is_in_place = true }
    on.pieces[rng.below(6)].destroys.push_unique(n)
  }

  var donor = Donor("d", description.parse(on.description("m")))
  for id in donor.device.ids() {
    on.pieces[id].has_failed = rng.below(2) == 0
    on.pieces[id].is_broken = rng.below(10) == 0
    if on.pieces[id].has_failed { donor.record(id, :failed) }
    if on.pieces[id].is_broken { donor.record(id, :destroyed) }
  }

  for need in [first, second] {
    donor.promise_offer(need, rng.below(6)) catch _obstacle {}
  }

  promises = donor.promises.values()
  reserved = promises.flat_map(promise => ints(promise.takes)).filter(n => on.is_useful(n))
  doomed =
    promises.flat_map(promise => on.losses(ints(promise.first_sheet())) else panic("it's right"))
  for target in donor.device.ids() {
    whole = on.contents(target).filter(n => on.is_useful(n))
    spared = if on.least_loss(target, whole) is none { reserved } else { reserved + whole }
    least = on.outcomes(target, spared).map(end => regret(on, end, target, doomed)).min()
    removal = donor.removal(target) catch _obstacle {
      expect least is none
      continue
    }

    var opened = copy on
    opened.follow(ints(removal.steps))
    expect regret(on, opened, target, doomed) == least
  }
}
