import ./description

const first = Need { job: "1", part: "any" }
const second = Need { job: "2", part: "any" }

// Takes a description's parts, with semicolons for line breaks.
fn donor_of(parts: Str) -> Donor {
  Donor("d", description.parse("model m\n" + parts.replace(";", "\n")))
}

fn Donor.promise_offer(edit self, need: Need, part: PartId) { @promise(need, @offer(part)) }

test "an assembly and a part inside it aren't both promised" {
  var donor = donor_of("part display;part earpiece;inside display")
  donor.promise_offer(first, each(0, 1))
  expect donor.offer(each(0, 1)) fails Obstacle.promised(first)
}

test "an assembly isn't offered until the bad part inside it is out" {
  var donor = donor_of("part display;part earpiece;inside display")
  donor.record(1, each(Finding.failed, Finding.destroyed))
  expect donor.offer(each(0, 1)) fails Obstacle.unsound(1)
  donor.set_aside([0, 1])
  expect donor.offer(0).takes == [0]
}

test "bad news withdraws just the promise that it's about" {
  var donor = donor_of("part display;part earpiece;inside display;part battery")
  donor.promise_offer(first, 0)
  donor.promise_offer(second, 2)
  donor.record(each(0, 1), each(Finding.failed, Finding.destroyed, Finding.missing))
  expect donor.promises.keys() == [second]
}

test "of two parts that destroy each other, only one is promised" {
  var donor = donor_of("part a;destroys b;part b;destroys a")
  donor.promise_offer(first, 0)
  expect donor.offer(1) fails Obstacle.doomed_by(first)
  expect donor.removal(1) fails Obstacle.endangers(first)
}

test "a promised part is lifted clear, and is still there for its job" {
  var donor = donor_of("part port;destroys antenna;part antenna")
  donor.promise_offer(first, 1)
  donor.promise_offer(second, 0)
  expect donor.promises[second].steps == [1, 0]
  donor.fulfill(second, Handover { number: 0 })
  expect donor.device.is_sound(1) and donor.promises.keys() == [first]
}

test "a part that's lifted out of a promised assembly still goes with it" {
  var donor = donor_of("part case;part battery;inside case;in-place;part board;after battery")
  donor.promise_offer(first, 0)
  donor.set_aside([1])
  expect donor.offer(1) fails Obstacle.promised(first)
  donor.fulfill(first, Handover { number: 0 })
  expect not donor.device.is_here(1)
}

test "a part that its own removal destroys isn't offered, but a torn seal is no matter" {
  expect donor_of("part glass;destroys glass").offer(0) fails Obstacle.fragile
  sealed = donor_of("part display;destroys seal;part seal;inside display;consumable")
  expect sealed.offer(0).takes == [0, 1]
}

test "a refit withdraws just the promises whose steps it blocks" {
  var donor = donor_of("part lid;part cell;after lid;part fan")
  donor.set_aside([0])
  donor.promise_offer(first, 1)
  donor.promise_offer(second, 2)
  donor.refit([0])
  expect donor.promises.keys() == [second]
}

test "a promise's steps are blocked by what's refitted over a gap" {
  var donor = donor_of("part lid;part cell;after lid;part board;after cell")
  donor.set_aside([0, 1])
  if each(true, false) { donor.record(1, :missing) }
  donor.promise_offer(first, 2)
  donor.refit([0])
  expect donor.promises.is_empty() and donor.offer(2).steps == [0, 2]
}

test "a promise is withdrawn if its steps would tear a refitted part that's any good" {
  var donor = donor_of("part port;destroys antenna;part antenna;part seal;consumable")
  donor.set_aside([1, 2])
  donor.promise_offer(first, 0)
  is_good = each(true, false)
  if not is_good { donor.record(1, :failed) }
  donor.refit([1, 2])
  expect donor.promises.has(first) == not is_good
}

test "a promise is withdrawn if its steps would tear another job's refitted part" {
  var donor = donor_of("part port;destroys antenna;part antenna")
  donor.promise_offer(first, 1)
  donor.set_aside([1])
  donor.promise_offer(second, 0)
  donor.refit([1])
  expect donor.promises.keys() == [first] and donor.offer(0).steps == [1, 0]
}

test "a part isn't handed over by being refitted in what's promised" {
  var donor = donor_of("part lid;part cam;inside lid;part lens;inside cam")
  donor.set_aside([0, 1, 2])
  donor.refit([1])
  donor.promise_offer(first, 0)
  if each(true, false) { donor.set_aside([1]) }
  donor.refit([2])
  expect donor.promises.is_empty()
}
