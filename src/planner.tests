import ./description
import ./device { Damage }

// Takes a description's parts, with semicolons for line breaks.
fn donor_of(name: Str, parts: Str) -> Donor {
  Donor(name, description.parse("model m\n" + parts.replace(";", "\n")))
}

// Plans one job for each of these groups, and returns the donor that each one gets.
fn picks(take donors: List<Donor>, groups: [Str]) -> Text {
  requests = List.filled_by(groups.size, job => {
    Request { need: Need { job: "{job}", part: groups[job] }, kind: :group(groups[job]) }
  })

  plan(edit donors, requests)
  requests
    .map(request => donors.first_where(donor => donor.promises.has(request.need))?.name else "-")
    .join(" ")
}

const clean = "part cell;fits cell"
const glued = "part cell;fits cell;destroys coil;part coil;after cell"
const screen = "part display;fits display;part earpiece;inside display;fits earpiece"

test "the earliest jobs are served, from the earliest donors" {
  expect picks([donor_of("a", clean), donor_of("b", clean)], ["cell", "cell", "cell"]) == "a b -"
}

test "spoiling nothing beats a tested part" {
  var tested = donor_of("glued", glued)
  tested.record(0, :passed)
  expect picks([tested, donor_of("clean", clean)], ["cell", "cell"]) == "clean glued"
}

test "destroying a part that has failed spoils nothing" {
  var dead_coil = donor_of("dead-coil", glued)
  dead_coil.record(1, :failed)
  expect picks([donor_of("good-coil", glued), dead_coil], ["cell"]) == "dead-coil"
}

test "a second glass isn't cracked, when one that has to be cracked anyway would do" {
  parts =
    "part glass;destroys glass;part coil;fits coil;after glass;part lens;fits lens;after glass"
  var dead_coil = donor_of("dead-coil", parts)
  dead_coil.record(1, :failed)
  expect picks([dead_coil, donor_of("whole", parts)], ["coil", "lens"]) == "whole whole"
}

test "a doubtful part is the last resort" {
  var wet = donor_of("wet", clean)
  wet.add_damage(Damage { cause: :water, area: none })
  expect picks([wet, donor_of("glued", glued)], ["cell", "cell"]) == "glued wet"
}

test "trust decides next, and then the number of steps" {
  var dropped = donor_of("dropped", clean), tested = donor_of("tested", "{clean};after x;part x")
  dropped.add_damage(Damage { cause: :impact, area: none })
  tested.record(0, :passed)
  deep = donor_of("deep", "{clean};after x;part x")
  expect picks([dropped, deep, donor_of("clean", clean), tested], ["cell"; 4])
    == "tested clean deep dropped"
}

test "a whole assembly beats one that lacks a part" {
  var stripped = donor_of("stripped", screen)
  stripped.record(0, :passed)
  stripped.record(1, :missing)
  expect picks([stripped, donor_of("whole", screen)], ["display", "display"]) == "whole stripped"
}

test "a part comes from a bad assembly before a good one is broken up" {
  var cracked = donor_of("cracked", screen)
  cracked.record(0, :failed)
  expect picks([donor_of("good", screen), cracked], ["earpiece"]) == "cracked"
}

test "an earlier job takes its second choice, if that lets a later one be served" {
  var other =
    donor_of("other", "part earpiece;fits earpiece;destroys mesh;part mesh;after earpiece")
  donors = [donor_of("screen", screen), other]
  expect picks(donors, ["earpiece"]) == "screen"
  expect picks(donors, ["earpiece", "display"]) == "other screen"
}

test "an earlier job isn't left with nothing, or with a doubtful part, to serve a later one" {
  var wet = donor_of("wet", "part earpiece;fits earpiece")
  wet.add_damage(Damage { cause: :water, area: none })
  expect picks([donor_of("screen", screen)], ["earpiece", "display"]) == "screen -"
  expect picks([donor_of("screen", screen), wet], ["earpiece", "display"]) == "screen -"
}

test "an earlier job takes a dearer route, if that saves a part for a later one" {
  parts = "part port;fits port;destroys flex;part flex;fits flex;destroys x y"
  expect picks([donor_of("a", "{parts};part x;after flex;part y;after flex")], ["port", "flex"])
    == "a a"
}

test "a consumable is never offered" {
  expect picks([donor_of("a", "{clean};consumable")], ["cell"]) == "-"
}

test "a need that's asked for twice is served once" {
  var donors: List<Donor> = [donor_of("a", clean), donor_of("b", clean)]
  request = Request { need: Need { job: "1", part: "cell" }, kind: :group("cell") }
  plan(edit donors, [request, request])
  expect donors.map(donor => donor.promises.size) == [1, 0]
}

// Plans a display and its earpiece for job 0, and then one job for each of these groups. Returns
// the donor that each gets, or "with" for a part that comes with the display.
fn picks_after_screen(take donors: List<Donor>, groups: [Str]) -> Text {
  display = Request { need: Need { job: "0", part: "display" }, kind: :group("display") }
  earpiece = Request {
    need: Need { job: "0", part: "earpiece" },
    kind: :group("earpiece"),
    assemblies: [display.need],
  }

  requests = [display, earpiece] + List.filled_by(groups.size, at => {
    Request { need: Need { job: "{at + 1}", part: groups[at] }, kind: :group(groups[at]) }
  })

  plan(edit donors, requests)
  included = inclusions(donors, requests).map(each => each.need)
  requests
    .map(request => {
      source = donors.first_where(donor => donor.promises.has(request.need))
      if included.has(request.need) { "with" } else { source?.name else "-" }
    })
    .join(" ")
}

const bare_display = "part display;fits display;part x;after display"
const lone_earpiece = "part earpiece;fits earpiece"

test "an assembly isn't moved for a later job, if that would cost its own job the part inside it" {
  // This cell can't come out without destroying the earpiece.
  whole =
    donor_of("whole", "{screen};after cell;part cell;fits cell;inside display;destroys earpiece")
  bare = donor_of("bare", bare_display)
  var wet = donor_of("wet", lone_earpiece)
  wet.add_damage(Damage { cause: :water, area: none })
  expect picks_after_screen([whole, bare], ["cell"]) == "whole with -"
  expect picks_after_screen([whole, bare, wet], ["cell"]) == "whole with -"
  expect picks_after_screen([whole, bare, donor_of("lone", lone_earpiece)], ["cell"])
    == "bare lone whole"
  expect picks_after_screen([whole, donor_of("screen", screen)], ["cell"]) == "screen with whole"
}

test "an inner part is freed if its assembly is moved to one that brings it" {
  bare = donor_of("bare", "{bare_display};part cell;fits cell;inside display")
  donors = [bare, donor_of("screen", screen), donor_of("lone", lone_earpiece)]
  expect picks_after_screen(donors, []) == "bare lone"
  expect picks_after_screen(donors, ["cell", "earpiece"]) == "screen with bare lone"
}
