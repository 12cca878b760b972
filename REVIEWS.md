# Reviews

## 2027-01-09, after `refit` was added

Tried on the built program:
- Refits, returns and corrections meeting promises, by hand and in about 230,000 random commands on
  models with nested assemblies. Every sheet that `plan` printed was followed again after each later
  command. Nothing panicked, and with refits left out no sheet went wrong.
- Records that were cut short, empty, edited by hand, piped in or reached through a link, 40 runs at
  once, a full output device, CR LF descriptions and odd names. Nothing was lost.
- Up to 40 donors of 120 parts with 60 jobs, whole and then partly closed up. The slowest `plan`
  took 1.3 s.

### Bug: after `refit`, the latest sheet can destroy another job's part, with no warning

    donors describe examples/phone-a.model
    donors add d2 phone-a
    donors need 1041 phone-a antenna
    donors need 1042 phone-a port
    donors plan
    donors open d2 antenna
    donors plan
    donors refit d2 antenna

The second `plan` prints this sheet, and 1041's says "Take antenna (already set aside)":

    Job 1042, port: from d2 (untested, trust 80)
      1. Remove port.
      2. Take port.

**The right answer:** `refit` withdraws both promises and says so, as it does if the first `plan` is
left out. With the antenna back in, "Remove port" tears the antenna that's promised to job 1041.
SPEC.md says "No suggested removal destroys a part reserved for another repair", and README.md says
that `refit` withdraws a promise whose printed steps would now be blocked or destroy one more good
part.

**What it did:** it printed just `Logged as refitted in d2: antenna.`, and both promises stood. So
nothing tells the technician to throw that sheet away. `done 1042` then logs "Remove antenna. Keep
antenna safe for job 1041", which wasn't on the sheet, and 1041 is still offered the antenna.

It's as silent when the latest sheet is only blocked. On a new phone-a donor d1, run
`need 7 phone-a battery`, `plan`, `open d1 battery`, `plan` and `refit d1 battery display screws`.
Job 7's sheet says "Take battery (already set aside)", of a phone that's now screwed shut.

### For the owner to decide

Each of these follows README.md or NOTES.md, but could hurt. All were seen.

1. **Can a returned assembly be offered with a failed part still in it?** Describe a `display` and
   an `earpiece` as separate parts. Run `failed d1 earpiece` and `pull d1 display`, and correct the
   model to put the earpiece inside the display, which prints "Now gone from d1: earpiece". After
   `return d1 display`, a plan offers it as "untested, trust 80; lacks earpiece", though by the
   program's own account the failed earpiece left inside it. SPEC.md says that a failed part is
   never offered. A good earpiece, or one that's new to the model, stays "gone" in the same way, and
   `return` and `refit` refuse it.
2. **Should a return bring back a step that destroys a good part for nothing?** Say that `flex` is
   inside `cover`, is `in-place` and destroys itself, and `battery` is after `flex`. The cover
   destroys two parts that lie under it, so the battery is promised by way of the flex. After
   `pull d1 cover` and `return d1 cover`, the plan says "Remove flex. This destroys flex" again, and
   `done` logs that, though the flex is in the set-aside cover and in nothing's way.
3. **Should `plan` say when a promise's steps have become wasteful?** Say that `port` destroys
   `antenna`, which destroys an `x` that lies under it. Promise the antenna to one job and the port
   to another, and log the antenna as failed. The port's steps still destroy the good `x` to save
   the failed antenna, with no hint that `release` would spare it.
4. **Should a job reopen when a part inside its assembly is rejected?** After `need 7 phone-a
   display`, `plan` and `done 7`, `reject d1 earpiece` leaves job 7 closed, with a display that has
   no earpiece, and doesn't mention the job.
5. **Can a job's name be used again?** If job 7 got d1's port and closed, and a new job 7 waits for
   a phone-a camera, `reject d1 port` makes the new job wait for the port too.
