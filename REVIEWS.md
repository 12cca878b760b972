# Reviews

## 2027-01-09, after `refit` was added

Tried on the built program:
- Refits, returns and corrections meeting promises, by hand and in about 230,000 random commands on
  models with nested assemblies. Every sheet that `plan` printed was followed again after each later
  command. Nothing panicked, and with refits left out no sheet went wrong.
- Records that were cut short, empty, edited by hand, piped in or reached through a link, 40 runs at
  once, a full output device, CR LF descriptions and odd names. Nothing was lost.
- Up to 40 donors of 120 parts with 60 jobs, whole and then partly closed up. The slowest `plan`
  took 1.3 s.

### Bug: after `refit`, the latest sheet can destroy another job's part, with no warning

    donors describe examples/phone-a.model
    donors add d2 phone-a
    donors need 1041 phone-a antenna
    donors need 1042 phone-a port
    donors plan
    donors open d2 antenna
    donors plan
    donors refit d2 antenna

The second `plan` prints this sheet, and 1041's says "Take antenna (already set aside)":

    Job 1042, port: from d2 (untested, trust 80)
      1. Remove port.
      2. Take port.

**The right answer:** `refit` withdraws both promises and says so, as it does if the first `plan` is
left out. With the antenna back in, "Remove port" tears the antenna that's promised to job 1041.
SPEC.md says "No suggested removal destroys a part reserved for another repair", and README.md says
that `refit` withdraws a promise whose printed steps would now be blocked or destroy one more good
part.

**What it did:** it printed just `Logged as refitted in d2: antenna.`, and both promises stood. So
nothing tells the technician to throw that sheet away. `done 1042` then logs "Remove antenna. Keep
antenna safe for job 1041", which wasn't on the sheet, and 1041 is still offered the antenna.

It's as silent when the latest sheet is only blocked. On a new phone-a donor d1, run
`need 7 phone-a battery`, `plan`, `open d1 battery`, `plan` and `refit d1 battery display screws`.
Job 7's sheet says "Take battery (already set aside)", of a phone that's now screwed shut.

### For the owner to decide

Each of these follows README.md or NOTES.md, but could hurt. All were seen.

1. **Can a returned assembly be offered with a failed part still in it?** Describe a `display` and
   an `earpiece` as separate parts. Run `failed d1 earpiece` and `pull d1 display`, and correct the
   model to put the earpiece inside the display, which prints "Now gone from d1: earpiece". After
   `return d1 display`, a plan offers it as "untested, trust 80; lacks earpiece", though by the
   program's own account the failed earpiece left inside it. SPEC.md says that a failed part is
   never offered. A good earpiece, or one that's new to the model, stays "gone" in the same way, and
   `return` and `refit` refuse it.
2. **Should a return bring back a step that destroys a good part for nothing?** Say that `flex` is
   inside `cover`, is `in-place` and destroys itself, and `battery` is after `flex`. The cover
   destroys two parts that lie under it, so the battery is promised by way of the flex. After
   `pull d1 cover` and `return d1 cover`, the plan says "Remove flex. This destroys flex" again, and
   `done` logs that, though the flex is in the set-aside cover and in nothing's way.
3. **Should `plan` say when a promise's steps have become wasteful?** Say that `port` destroys
   `antenna`, which destroys an `x` that lies under it. Promise the antenna to one job and the port
   to another, and log the antenna as failed. The port's steps still destroy the good `x` to save
   the failed antenna, with no hint that `release` would spare it.
4. **Should a job reopen when a part inside its assembly is rejected?** After `need 7 phone-a
   display`, `plan` and `done 7`, `reject d1 earpiece` leaves job 7 closed, with a display that has
   no earpiece, and doesn't mention the job.
5. **Can a job's name be used again?** If job 7 got d1's port and closed, and a new job 7 waits for
   a phone-a camera, `reject d1 port` makes the new job wait for the port too.

## 2027-01-09, a second look, where the first didn't go

The code hasn't changed since the review above, so its bug and its questions are still open.

Tried on the built program:
- Each line of a description on inner parts, assemblies across two models, and the rules in NOTES.md
  for `steps`, `pull` and `open`, by hand.
- 4,600 random days with two models that share parts, 1,600 of them begun on one of four earlier
  builds. Every old record loaded, nothing panicked, a second `plan` always matched the first, and
  `done` always finished just what the plan had served.
- Another program's JSON as the records, a run killed while saving, UTF-16 and piped descriptions,
  and a history of 50,000 rows. Nothing was lost.
- Shops with scarce parts, 80 interchangeable keycaps, or 20 choices of what to break on one route.
  A `plan` took 6 s for 600 needs and 30 donors of 100 parts. It took 71 s for 900 new needs and 60
  donors of 150 parts, which is more than a real shop would plan at once.

### Bug (minor): `steps`, `pull` and `open` needlessly destroy a failed part that was asked for

    model m
    part bracket
      destroys flex
    part board
    part flex
      inside board
      in-place
      after bracket

Describe that, and run `add d1 m`, `failed d1 flex` and `pull d1 flex`.

**The right answer:** "Remove board", "Remove flex" and "Take flex", which destroys nothing, and is
what `steps` prints before the flex has failed. NOTES.md says that these commands "only destroy the
part that was asked for, or something in it, if it couldn't come out whole anyway". Someone who asks
for a failed part may mean to mend it.

**What it did:** it printed "Remove bracket. This destroys flex", and logged the flex as destroyed.
`steps` and `open` choose the same route. So does `pull` for a sound flex that's a `consumable`, and
`steps` likewise destroys a failed part inside the assembly that's asked for. The step does say what
it destroys, and no promised part is harmed.

### For the owner to decide

All were seen, and none is plainly ruled out. The numbers go on from the review above.

6. **Should an inner part's `after` and `destroys` count when its assembly comes out?** In phone-a,
   add a bare `part dock` above the port, and put the port `inside dock`. The port still says
   `after display` and `destroys antenna`. With the antenna promised to job 1, job 2's sheet for the
   port is just "Remove dock. Remove port", on a phone that's screwed shut, and the antenna is taken
   to be unharmed. Unless an inner part is `in-place`, such lines about parts outside its assembly
   are accepted and have no effect. README.md doesn't say to put them on the assembly.
7. **Should `#` start a comment in the middle of a word?** Give one model's lcd `fits pn#661-01`,
   and another's battery `fits pn#616-77`. Both then fit the group `pn`, which is never printed. A
   job that needs the lcd is promised the battery, and `done` closes it.
8. **Should a part that "comes with" an assembly be flagged if it's doubtful?** After `passed d1
   display`, `water d1 top` and `need 7 phone-a display earpiece`, the plan says "passed, trust 65"
   and "comes with display". `show` gives that earpiece 45, and another donor's had passed at 100.
9. **Should a job wait for a part that it was handed inside another model's assembly?** Say that
   model a has a separate display and earpiece, and model b has the earpiece inside the display,
   and that both pairs fit. With one b donor, `need 7 a display earpiece` gets "Take display, with
   earpiece", yet after `done 7` it's still waiting for an earpiece. A second donor's good display
   is then broken up for it.
10. **Should the part that's asked for be the last to be sacrificed?** If a display can't come out
    without losing the cable inside it, `steps` stops sparing the display too. Given a choice of
    losing the good display or a hinge, it destroyed the display.
11. **Should an older job get a poorer assembly for a newer job's sake?** With d1 whole and d2's
    earpiece missing, job 1 for a display gets d2's ("lacks earpiece"), so that job 2 can have d1's
    earpiece. README.md says just that the oldest job is served first, with the most complete one.
12. **Should a route be the shortest of those that spoil nothing?** Say that `battery` is after an
    `in-place` flex, which is after one clip, and whose cover is after ten screws and tears a seal.
    The steps take out all ten screws and tear the seal: 12 removals, where 3 would do. "The fewest
    steps" then ranks donors by the long route.
