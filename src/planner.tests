import ./device { Damage }
import ./samples { donor_of }

fn request_for(job: Str, group: Str) -> Request {
  Request { need: Need { job, part: group }, kind: :group(group) }
}

// Plans one job for each of these groups, and returns the donor that each one gets.
fn picks(take donors: List<Donor>, groups: [Str]) -> Text {
  requests = List.filled_by(groups.size, job => request_for("{job}", groups[job]))

  plan(edit donors, requests)
  requests
    .map(request => donors.first_where(donor => donor.promises.has(request.need))?.name else "-")
    .join(" ")
}

const clean = "part cell;fits cell"
const glued = "part cell;fits cell;destroys coil;part coil;after cell"
const screen = "part display;fits display;part earpiece;inside display;fits earpiece"

test "the earliest jobs are served, from the earliest donors" {
  expect picks([donor_of("a", clean), donor_of("b", clean)], ["cell", "cell", "cell"]) == "a b -"
}

test "spoiling nothing beats a tested part" {
  var tested = donor_of("glued", glued)
  tested.record(0, :passed)
  expect picks([tested, donor_of("clean", clean)], ["cell", "cell"]) == "clean glued"
}

test "destroying a part that has failed spoils nothing" {
  var dead_coil = donor_of("dead-coil", glued)
  dead_coil.record(1, :failed)
  expect picks([donor_of("good-coil", glued), dead_coil], ["cell"]) == "dead-coil"
}

test "a second glass isn't cracked, when one that has to be cracked anyway would do" {
  parts =
    "part glass;destroys glass;part coil;fits coil;after glass;part lens;fits lens;after glass"
  var dead_coil = donor_of("dead-coil", parts)
  dead_coil.record(1, :failed)
  expect picks([dead_coil, donor_of("whole", parts)], ["coil", "lens"]) == "whole whole"
}

test "a doubtful part is the last resort" {
  var wet = donor_of("wet", clean)
  wet.add_damage(Damage { cause: :water, area: none })
  expect picks([wet, donor_of("glued", glued)], ["cell", "cell"]) == "glued wet"
}

test "trust decides next, and then the number of steps" {
  var dropped = donor_of("dropped", clean), tested = donor_of("tested", "{clean};after x;part x")
  dropped.add_damage(Damage { cause: :impact, area: none })
  tested.record(0, :passed)
  deep = donor_of("deep", "{clean};after x;part x")
  expect picks([dropped, deep, donor_of("clean", clean), tested], ["cell"; 4])
    == "tested clean deep dropped"
}

test "a whole assembly beats one that lacks a part" {
  var stripped = donor_of("stripped", screen)
  stripped.record(0, :passed)
  stripped.record(1, :missing)
  expect picks([stripped, donor_of("whole", screen)], ["display", "display"]) == "whole stripped"
}

test "a part comes from a bad assembly before a good one is broken up" {
  var cracked = donor_of("cracked", screen)
  cracked.record(0, :failed)
  expect picks([donor_of("good", screen), cracked], ["earpiece"]) == "cracked"
}

test "an earlier job takes its second choice, if that lets a later one be served" {
  var other =
    donor_of("other", "part earpiece;fits earpiece;destroys mesh;part mesh;after earpiece")
  donors = [donor_of("screen", screen), other]
  expect picks(donors, ["earpiece"]) == "screen"
  expect picks(donors, ["earpiece", "display"]) == "other screen"
}

test "an earlier job isn't left with nothing, or with a doubtful part, to serve a later one" {
  var wet = donor_of("wet", "part earpiece;fits earpiece")
  wet.add_damage(Damage { cause: :water, area: none })
  expect picks([donor_of("screen", screen)], ["earpiece", "display"]) == "screen -"
  expect picks([donor_of("screen", screen), wet], ["earpiece", "display"]) == "screen -"
}

test "an earlier job takes a dearer route, if that saves a part for a later one" {
  parts = "part port;fits port;destroys flex;part flex;fits flex;destroys x y"
  expect picks([donor_of("a", "{parts};part x;after flex;part y;after flex")], ["port", "flex"])
    == "a a"
}

test "a consumable is never offered" {
  expect picks([donor_of("a", "{clean};consumable")], ["cell"]) == "-"
}

test "a need that's asked for twice is served once" {
  var donors: List<Donor> = [donor_of("a", clean), donor_of("b", clean)]
  request = Request { need: Need { job: "1", part: "cell" }, kind: :group("cell") }
  plan(edit donors, [request, request])
  expect donors.map(donor => donor.promises.size) == [1, 0]
}

// Plans a job for a display and its earpiece, between jobs for the `earlier` and `later` groups.
// Returns the donor that each part is from, or "with" if it comes with the display.
fn screen_picks(take donors: List<Donor>, later: [Str], earlier: [Str] = []) -> Text {
  display = request_for("screen", "display")
  earpiece = Request { ..request_for("screen", "earpiece"), assemblies: [display.need] }
  requests = earlier.map(group => request_for(group, group))
    + [display, earpiece]
    + later.map(group => request_for(group, group))

  plan(edit donors, requests)
  included = inclusions(donors, requests).map(each => each.need)
  requests
    .map(request => {
      source = donors.first_where(donor => donor.promises.has(request.need))
      if included.has(request.need) { "with" } else { source?.name else "-" }
    })
    .join(" ")
}

const bare_display = "part display;fits display;part x;after display"
const lone_earpiece = "part earpiece;fits earpiece"

test "an assembly isn't moved for a later job, if that would cost its own job the part inside it" {
  // This cell can't come out without destroying the earpiece.
  whole =
    donor_of("whole", "{screen};after cell;part cell;fits cell;inside display;destroys earpiece")
  bare = donor_of("bare", bare_display)
  var wet = donor_of("wet", lone_earpiece)
  wet.add_damage(Damage { cause: :water, area: none })
  expect screen_picks([whole, bare], ["cell"]) == "whole with -"
  expect screen_picks([whole, bare, wet], ["cell"]) == "whole with -"
  expect screen_picks([whole, bare, donor_of("lone", lone_earpiece)], ["cell"]) == "bare lone whole"
  expect screen_picks([whole, donor_of("screen", screen)], ["cell"]) == "screen with whole"
}

test "an inner part is freed if its assembly is moved to one that brings it" {
  bare = donor_of("bare", "{bare_display};part cell;fits cell;inside display")
  donors = [bare, donor_of("screen", screen), donor_of("lone", lone_earpiece)]
  expect screen_picks(donors, []) == "bare lone"
  expect screen_picks(donors, ["cell", "earpiece"]) == "screen with bare lone"
}

test "an inner part is freed if its assembly can be offered once other jobs have been moved" {
  // Here x and y each rule out the display, and x rules out z.
  display = "part display;fits display;destroys x y;part earpiece;inside display;fits earpiece"
  rivals =
    "part x;fits x;destroys display z;part y;fits y;destroys display;part z;fits z;destroys x"
  tight = donor_of("tight", "{display};{rivals}")
  costly = "part x;fits x;destroys a b c;part y;fits y;destroys d e"
  lost = "part a;after x;part b;after x;part c;after x;part d;after y;part e;after y"
  donors = [tight, donor_of("other", "{costly};{lost}"), donor_of("lone", lone_earpiece)]
  expect screen_picks(donors, [], earlier: ["x", "y"]) == "tight tight - lone"
  expect screen_picks(donors, ["z"], earlier: ["x", "y"]) == "other other tight with tight"
}
