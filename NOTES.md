# Notes

## Rules that must always hold
1. A physical part is promised to only one job, even when it's inside an assembly. A waiting part
   has at most one promise, and each promise is of a part that fits a waiting job.
2. Taking an assembly takes everything still inside it, even if only a correction says that it was
   in there. What's gone is never offered. It stays gone, unless `return` or `reject` brings it
   back, or its command is undone.
3. A part that failed a test or was rejected is never offered, alone or inside an assembly, even one
   that comes back after a correction. `steps` and `pull` never hand one over without saying so.
4. No suggested removal destroys a part reserved for another repair, in whatever order the repairs
   are done. Unless something is undone, that goes for every sheet printed for a standing promise.
5. The suggested steps follow the model's removal order, even where a part in it is missing or set
   aside.
6. Logging water or impact damage never raises the trust in a part, and taking a donor apart never
   raises the trust in a promise.
7. What's logged isn't lost. A command is saved whole or not at all, even if it names several parts,
   the power fails or someone else runs one at the same moment.
8. A removal changes no part outside it, and correcting a model loses nothing that was logged. A
   refit never brings back a part that's gone, and never changes a test result.
9. A job is only done with a part once it has been handed a sound one that fits, and no physical
   part serves two needs, unless it has come back in between.
10. Every part that's handed over gets a row in the history, and only `undo` removes one. A part
    that has an `out` row is never offered, and never has a second one. A new donor's parts are
    other parts, even if it has a scrapped donor's name.
11. A part only comes back if it was handed over, and only once for each handover.

## Other rules that a user would notice

### Models
- A part with no `fits` only suits the same place in the same model.
- `describe` refuses an inner part's line about a part outside its assembly even if that very model
  is already recorded.
- Correcting a model also withdraws the promises to its jobs, even from other models' donors. A new
  part counts as present, unless its assembly is gone.
- A correction can't drop or rename a part or an area that a donor or a waiting job mentions, so a
  misspelled part stays until its model's donors are scrapped. The history doesn't stop it.
- Straight after "Described", `describe` lists the parts that each donor has lost, oldest donor
  first, in the model's order. A part that's new to the model isn't listed, since no donor had it.

### Tests and damage
- A part that has failed can't pass a later test.
- An assembly's pass doesn't count for the parts inside it.
- A part with no area counts as near any damage. Only the closest damage of each cause counts, and
  an assembly is as exposed as the worst part inside it.
- `failed` only mentions `reject` for a part that could be rejected, and not for one that's missing.

### Steps
- A failed or destroyed part is still in the way until it's removed.
- A missing or set-aside part is no short cut. Whatever had to come out before it, even just its
  screws, still has to come out to reach what lay under it, unless that's logged as missing too. So
  does whatever a refit or a correction puts over its place. That doesn't hinder work on the part
  that's set aside.
- The search for the least harmful route gives up after about 1,000 attempts, and uses the best so
  far. That route is still safe.
- A step that sets promised parts aside names each job that they're to be kept for.
- `pull` and `open` log the steps that `steps` would suggest. If more was lost, log it with `broke`.
  Neither may destroy a promised part, and `pull` may not take one.
- After their steps, `steps` and `pull` warn of each part taken that has failed or, consumables
  apart, was already destroyed, in the model's order. A part that's both is said to have failed.
- `steps`, `pull` and `open` only destroy the useful part that was asked for, or a useful one in it,
  if it couldn't come out whole anyway. If just a promise prevents that, they refuse.
- If they can't keep every failed part or consumable that they'd like to, the one that was asked for
  comes first, and then as many as possible. None is saved at the cost of a useful part, even one
  that promised steps are going to destroy, and none is saved if it's already destroyed.

### Jobs and plans
- A job is for one model, and waits for each of its parts once. It closes when it has them all.
- An assembly is still offered once a part has been taken from it, and the plan says what it lacks.
  It isn't offered while a failed or destroyed part is inside it.
- To serve a later job, a plan may move one promise that it has just made, but never from a trusted
  part to a doubtful one. It doesn't try moving several at once, so it can miss a way to serve all.
- An assembly is only moved if the parts that came with it are still served, by the new assembly or
  alone. A part that this plan promised alone is freed again if its assembly comes to bring one.
- An inner part keeps its turn in a plan, or if it was asked for before its assembly, goes straight
  after that. If an assembly brings too few parts, they go to the least deeply nested needs, and
  then to those that were asked for first.
- An inner part comes with a promised assembly as soon as it has no promise of its own, without
  another plan. If two of the job's assemblies could bring it, the inner of them does. If that
  promise is lost, the warning names just the assembly.
- If an assembly brings several parts that fit a need, the one with the need's name serves it, or if
  that's lacking or taken, the first in the model's order. That decides what `reject` reopens.

### Promises and their sheets
- Only `plan` makes promises. A promise keeps its part and its steps until the job is done, released
  or canceled, the donor is scrapped, something in it fails, breaks or goes missing, or a refit
  spoils it. New damage only brings a warning.
- A promise isn't planned again when things change, for the sake of printed sheets. So until it's
  released, it may destroy a good part to save one that has since failed. And a step that wasn't
  printed while its part was out is printed again if that part comes back inside its assembly.
- Once a promised part has come out by another route, its remaining steps aren't printed or logged.
  What they would destroy still isn't offered, and a refit that spoils the old sheet still withdraws
  the promise, in case someone follows that sheet.
- A part that's lifted out of a promised assembly still goes to that assembly's job, and its damage
  still counts in the promise's trust. `show` scores each part as it lies.
- A reprinted sheet still counts after `undo`, unless it would now be blocked or destroy a good part
  that the first sheet spares. Then it's forgotten, with no warning, and the promise stands.

### The history, returns and refits
- `history NAME` says that nothing has been handed over if no row has that name, known or not.
- A scrapped donor's rows keep their status, so they may say `out` for good.
- "Back in" names the inner parts in today's model's order, which may not be their rows' order.
- `reject` knows a job by its name. If a later job has that name and is waiting, it gets the needs,
  or if it's for another model, `reject` is refused.
- `refit` doesn't ask whether a part's place can be reached. Like `passed`, it prints the names as
  they were given, even one that's given twice.

### The records
- Records that were edited by hand to break a rule about promises, rows or the parts' names are
  refused, and left as they are.
