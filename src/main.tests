// These tests run the real main on a simulated machine.
import server/scenarios {
  CommandResult, check_all_or_nothing, check_concurrent, read_file, run_command, start_command,
  write_file,
}
import ./samples { description_of }
import ./technician

const phone_a: [u8] = embed "../examples/phone-a.model"
const phone_b: [u8] = embed "../examples/phone-b.model"

// Runs a test's commands on a machine where phone-a has been described.
pub fn in_shop(scene: fn()) {
  scenarios.run(main, autostart: false, files: [("a.model", phone_a), ("b.model", phone_b)], () => {
    given(["describe a.model"])
    scene()
  })
}

// Job 7 has been given d1's display and earpiece, and job 8 is waiting for a display.
pub fn in_shop_with_job_done(scene: fn()) {
  in_shop(() => {
    given(["add d1 phone-a", "add d2 phone-a", "need 7 phone-a display earpiece", "plan"])
    given(["need 8 phone-a display"])
    expect output("done 7") == """
      Logged in d1:
        1. Remove screws.
        2. Remove display. This destroys seal.
        3. Take display, with earpiece.
      Job 7 is closed.
      """
    scene()
  })
}

// Each earpiece has come back. d1's camera is out, and so is d2's display.
pub fn in_shop_with_parts_aside(scene: fn()) {
  in_shop(() => {
    given(["add d1 phone-a", "passed d1 display", "pull d1 camera", "pull d1 earpiece"])
    given(["add d2 phone-a", "pull d2 display", "return d1 earpiece", "return d2 earpiece"])
    scene()
  })
}

// Jobs 1041 and 1042 have their first sheets, and the antenna has been set aside since.
pub fn in_shop_with_antenna_aside(scene: fn()) {
  in_shop(() => {
    given(["add d2 phone-a", "need 1041 phone-a antenna", "need 1042 phone-a port", "plan"])
    given(["open d2 antenna"])
    scene()
  })
}

// Runs a command that has to succeed, and returns what it prints without the last line break.
pub fn output(command: Str) -> Text {
  result = run_command(command)
  expect (command, result.exit_code, result.stderr) == (command, 0, "")
  result.stdout.trim_suffix("\n")
}

pub fn given(commands: [Str]) {
  for command in commands { _ = output(command) }
}

// Runs a command that has to be refused and change nothing, and returns the reason.
pub fn refused(command: Str) -> Text {
  before = read_file("donors.json")
  result = run_command(command)
  expect (command, result.exit_code, result.stdout) == (command, 1, "")
  expect read_file("donors.json") == before
  result.stderr.trim_prefix("donors: ").trim_suffix("\n")
}

// Describes model m by its parts, with semicolons for line breaks. Returns what that prints.
pub fn output_describing_m(parts: Str) -> Text {
  write_file("m.model", description_of(parts))
  output("describe m.model")
}

pub fn describe_m(parts: Str) { _ = output_describing_m(parts) }

pub const lid_parts = "part lid;part cam;inside lid;part lens;inside cam;part mic;inside lid"

// The program's first build saved this. Job 7 is promised part a of d1, and d2 is untouched.
const early_records: [u8] = embed "golden/first-build.json"

// A build that didn't keep reprinted sheets saved this. Jobs 1041 and 1042 were promised d2's
// antenna and port, and then the antenna was set aside.
const records_without_reprints: [u8] = embed "golden/before-reprints.json"

// Jobs 1041, 1042 and 1043 were promised d2's antenna, port and battery. The antenna was set aside,
// and then their sheets were printed again.
const records_with_reprints: [u8] = embed "golden/with-reprints.json"

test "an option or a variable chooses the records" with scenarios {
  in_shop(() => {
    expect output("--file other.json models") == "No models are described."
    given(["DONORS_FILE=other.json describe b.model"])
    expect output("DONORS_FILE=donors.json --file other.json models").contains("phone-b")
    expect not output("models").contains("phone-b")
  })
}

test "damaged records are reported and left alone" with scenarios {
  in_shop(() => {
    saved = read_file("donors.json") else panic("a model was saved")
    damaged = each("", saved[..100], saved.replace(`"after":[0]`, `"after":[99]`))
    write_file("donors.json", damaged)
    result = run_command(each("models", "describe b.model"))
    expect result.exit_code == 2
    expect result.stderr.starts_with("donors: donors.json can't be read as records: ")
    expect read_file("donors.json") == damaged
  })
}

test "records in which two parts share a name are refused" with scenarios {
  in_shop(() => {
    given(["add d1 phone-a"])
    saved = read_file("donors.json") else panic("a donor was saved")
    write_file("donors.json", saved.replace(`"earpiece"`, `"display"`))
    result = run_command("pull d1 display")
    expect result.exit_code == 2 and result.stderr.contains("breaks a rule")
  })
}

test "early records still load, but not once they're edited to break the shop's rules"
    with scenarios {
  in_shop(() => {
    write_file("donors.json", early_records)
    expect output("plan").starts_with("Job 7, a: from d1")
    expect output("history") == "Nothing has been handed over."

    saved = early_records.utf8_lossy()
    promise = `[[{"job":"7","part":"a"},{"part":0,"takes":[0],"steps":[0]}]]`
    promised_twice =
      saved.replace(`"promises":[]}],"jobs":[{`, `"promises":` + promise + `}],"jobs":[{`)
    not_waiting = saved.replace(`"parts":["a"]`, `"parts":["b"]`)
    misfit = saved.replace(`0,"takes":[0],"steps":[0]`, `1,"takes":[1],"steps":[1]`)
    write_file("donors.json", each(promised_twice, not_waiting, misfit))
    result = run_command("plan")
    expect result.exit_code == 2 and result.stderr.contains(`"shop": breaks a rule`)
  })
}

test "records with reprinted sheets open with all of them, and keep them through undo"
    with scenarios {
  in_shop(() => {
    write_file("donors.json", records_with_reprints)
    expect output("impact d2 bottom") == """
      d2 is a phone-a. Damage: impact at bottom.
      Trust in d2's antenna is down to 75. To pick again, release job 1041.
      Trust in d2's port is down to 55. To pick again, release job 1042.
      Trust in d2's battery is down to 70. To pick again, release job 1043.
      """
    expect output("scrap d2") == """
      Scrapped d2.
      Job 1041 no longer has d2's antenna. To pick again, run plan.
      Job 1042 no longer has d2's port. To pick again, run plan.
      Job 1043 no longer has d2's battery. To pick again, run plan.
      """
    expect output("undo") == "Undid: scrap d2"
    expect output("release 1043") == """
      Job 1043 is waiting for battery.
      Job 1043 no longer has d2's battery. To pick again, run plan.
      """
    expect output("jobs") == """
      JOB   MODEL    PART     DONOR
      1041  phone-a  antenna  d2
      1042  phone-a  port     d2
      1043  phone-b  battery  -
      """
    expect output("list") == """
      DONOR  MODEL    USEFUL  PASSED  DAMAGE
      d1     phone-a  9       0       water at bottom
      d2     phone-a  9       1       impact at bottom
      b1     phone-b  3       0       none
      """
    expect output("refit d2 antenna") == both_withdrawn
  })
}

test "records are written back in the very form that they were read in" with scenarios {
  in_shop(() => {
    write_file("donors.json", records_with_reprints)
    given(["plan"])
    expect read_file("donors.json") == records_with_reprints.utf8_lossy()
  })
}

test "records that are edited so that a reprinted sheet is unsafe are refused" with scenarios {
  in_shop_with_antenna_aside(() => {
    given(["refit d2 antenna"])
    saved = read_file("donors.json") else panic("a promise was saved")
    sheet = each("[8]", "[0,2,8]", "[99]")
    write_file("donors.json", saved.replace(`8],"reprints":[]`, `8],"reprints":[` + sheet + "]"))
    result = run_command("plan")
    expect result.exit_code == 2 and result.stderr.contains("breaks a rule")
  })
}

test "records that are edited so that their rows don't match the donor are refused" with scenarios {
  in_shop(() => {
    given(["add d1 phone-a", "pull d1 camera", "return d1 camera", "pull d1 camera"])
    given(["pull d1 coil", "return d1 coil"])
    saved = read_file("donors.json") else panic("a donor was saved")
    out_twice = saved.replace(
      `"part":"camera","was_fitted":false,"status":"returned"`,
      `"part":"camera","was_fitted":false,"status":"out"`,
    )
    out_but_here = saved.replace(`"part":"camera"`, `"part":"port"`)
    rejected_but_untested = saved.replace(`"returned"`, `"rejected"`)
    write_file("donors.json", each(out_twice, out_but_here, rejected_but_untested))
    result = run_command("history")
    expect result.exit_code == 2 and result.stderr.contains("breaks a rule")
  })
}

test "the history has a row for each part that was taken, oldest first" with scenarios {
  in_shop(() => {
    given(["add d1 phone-a", "add d2 phone-a", "missing d1 coil", "open d1 battery"])
    expect output("history") == "Nothing has been handed over."
    given(["pull d2 camera", "need 7 phone-a display", "plan", "done 7", "pull d2 screws"])
    expect output("history") == """
      DONOR  PART      JOB  STATUS
      d2     camera    -    out
      d1     display   7    out
      d1     earpiece  7    out
      d2     screws    -    out
      """
    expect output(each("history D1", "history 7")) == """
      DONOR  PART      JOB  STATUS
      d1     display   7    out
      d1     earpiece  7    out
      """
    expect output("history camera") == "Nothing has been handed over."
  })
}

test "a row outlasts its donor and its part's description, but not an undo" with scenarios {
  in_shop(() => {
    given(["describe b.model", "add d1 phone-b", "add d2 phone-a", "pull d1 coil"])
    given(["need d1 phone-a battery", "missing d1 battery", "plan", "done d1", "scrap d1"])
    write_file("b.model", "model phone-b\npart case")
    given(["describe b.model", "add d1 phone-b", "pull d1 case"])
    earlier = """
      DONOR  PART     JOB  STATUS
      d1     coil     -    out
      d2     battery  d1   out
      """
    expect output("history d1") == earlier + "\nd1     case     -    out"
    given(["undo"])
    expect output("history") == earlier
  })
}

test "a part that comes back is set aside with its record, and is offered again" with scenarios {
  in_shop(() => {
    given(["add d1 phone-a", "passed d1 display", "broke d1 earpiece", "pull d1 display"])
    given(["water d1 top"])
    expect output("return d1 display") == "Back in d1: display, with earpiece."
    expect output("show d1").contains("display     set aside   passed      65\n")
    expect output("show d1").contains("earpiece    in display  destroyed\n")
    given(["open d1 earpiece", "need 7 phone-a display", "plan", "done 7"])
    expect output("return d1 display") == "Back in d1: display."
    expect output("jobs") == "No repairs are waiting."
    expect output("history") == """
      DONOR  PART      JOB  STATUS
      d1     display   -    returned
      d1     earpiece  -    returned
      d1     display   7    returned
      """
  })
}

test "only a part that's out can come back, and only once" with scenarios {
  in_shop(() => {
    given(["add d1 phone-a", "missing d1 coil", "pull d1 camera", "return d1 camera"])
    (donor, part) = (each("d1", "d2"), each("camera", "coil", "port", "display", "lens"))
    expect refused("{each("return", "reject")} {donor} {part}")
      == "{donor}'s {part} isn't out, so it can't come back"
  })
}

test "a scrapped donor's part can't come back, even to a new donor with its name" with scenarios {
  in_shop(() => {
    reason = "d1's camera came from a donor that was scrapped, so it can't come back"
    command = each("return d1 camera", "reject d1 camera")
    given(["add d1 phone-a", "pull d1 camera", "scrap d1"])
    expect refused(command) == reason
    given(["add d1 phone-a"])
    expect refused(command) == reason
    given(["pull d1 camera", "return d1 camera"])
    expect output("history").ends_with("d1     camera  -    out\nd1     camera  -    returned")
  })
}

test "an inner part can come back alone, and its assembly stays out" with scenarios {
  in_shop(() => {
    describe_m(lid_parts)
    given(["add d1 m", "pull d1 lid"])
    expect output("return d1 cam") == "Back in d1: cam, with lens."
    expect output("show d1").ends_with("""
      lid   gone
      cam   set aside  untested   80
      lens  in cam     untested   80
      mic   gone
      """)
    given(["pull d1 lens"])
    expect output("return d1 lid") == "Back in d1: lid, with mic."
    expect output("show d1").ends_with("""
      lid   set aside  untested   80
      cam   set aside  untested   80
      lens  gone
      mic   in lid     untested   80
      """)
  })
}

test "a part that was lifted out of its assembly comes back beside it" with scenarios {
  in_shop(() => {
    describe_m(lid_parts)
    given(["add d1 m", "missing d1 mic", "need 7 m lid", "plan", "open d1 cam", "done 7"])
    expect output("return d1 lid") == "Back in d1: lid, with cam, lens."
    expect output("show d1").ends_with("""
      lid   set aside  untested   80
      cam   set aside  untested   80
      lens  in cam     untested   80
      mic   gone
      """)
  })
}

test "a promise keeps its steps when a part that was in their way comes back" with scenarios {
  in_shop(() => {
    describe_m(
      "part fan;part case;destroys fan;part cell;inside case;in-place;part board;after cell"
    )
    given(["add d1 m", "need 7 m board"])
    sheet = output("plan")
    expect sheet.contains("1. Remove cell.")
    given(["pull d1 case", "return d1 case"])
    expect output("plan") == sheet
  })
}

test "a rejected part fails, and its job is served again before the others" with scenarios {
  in_shop_with_job_done(() => {
    expect output("reject d1 display") == """
      Back in d1: display, with earpiece.
      Logged as failed in d1: display.
      Job 7 is waiting for display, earpiece.
      """
    expect output("show d1") == """
      d1 is a phone-a. Damage: none.
      PART        PLACE       CONDITION   TRUST  JOB
      screws      set aside   consumable
      seal        fitted      destroyed
      display     set aside   failed
      earpiece    in display  untested    60
      battery     fitted      untested    80
      camera      fitted      untested    80
      board       fitted      untested    80
      antenna     fitted      untested    80
      port        fitted      untested    80
      back-glass  fitted      untested    80
      coil        fitted      untested    80
      """
    expect output("plan") == """
      Job 7, display: from d2 (untested, trust 80)
        1. Remove screws.
        2. Remove display. This destroys seal.
        3. Take display, with earpiece.

      Job 7, earpiece: comes with display

      Job 8, display: no donor has one to offer
        d1's display failed a test.
        d2's display is promised to job 7.
      """
    expect output("done 7") == """
      Logged in d2:
        1. Remove screws.
        2. Remove display. This destroys seal.
        3. Take display, with earpiece.
      Job 7 is closed.
      """
    expect output("return d2 earpiece") == "Back in d2: earpiece."
    expect refused("return d2 earpiece").contains("earpiece")
    expect output("history 7") == """
      DONOR  PART      JOB  STATUS
      d1     display   7    rejected
      d1     earpiece  7    returned
      d2     display   7    out
      d2     earpiece  7    returned
      """
  })
}

test "failed refuses a part that's out, and points to reject" with scenarios {
  in_shop_with_job_done(() => {
    given(["missing d1 coil"])
    expect refused("failed d1 port earpiece")
      == "d1's earpiece is gone: it was handed over, so use reject if it's bad"
    expect refused("failed d1 coil") == "d1's coil is gone"
    expect refused("broke d1 display") == "d1's display is gone"
  })
}

test "a job waits again for just the needs that the parts coming back had served" with scenarios {
  in_shop_with_job_done(() => {
    expect output("reject d1 earpiece").ends_with("Job 7 is waiting for earpiece.")
    given(["undo", "return d1 earpiece"])
    expect output("reject d1 display").ends_with("Job 7 is waiting for display.")
  })
}

test "a waiting job keeps its place and its promises, and waits for a part once" with scenarios {
  in_shop_with_job_done(() => {
    given(["need 7 phone-a port earpiece", "cancel 8", "plan", "need 9 phone-a coil"])
    given(["reject d1 display", "done 7 port", "need 8 phone-a camera", "plan", "done 9"])
    given(["reject d1 coil", "reject d1 port"])
    expect output("jobs") == """
      JOB  MODEL    PART      DONOR
      9    phone-a  coil      -
      7    phone-a  earpiece  d2
      7    phone-a  display   -
      7    phone-a  port      -
      8    phone-a  camera    d1
      """
  })
}

test "a rejected part that served no need changes no job, and fails even if it had passed"
    with scenarios {
  in_shop(() => {
    given(["add d1 phone-a", "passed d1 earpiece camera", "need 7 phone-a display", "plan"])
    given(["done 7", "pull d1 camera"])
    part = each("earpiece", "camera")
    expect output("reject d1 {part}") == "Back in d1: {part}.\nLogged as failed in d1: {part}."
    expect output("jobs") == "No repairs are waiting."
    expect output("pull d1 {part}").ends_with("Warning: {part} failed a test.")
  })
}

test "a reopened job waits for the part by its own model's name, if need would let it"
    with scenarios {
  in_shop(() => {
    describe_m("part cell;fits battery-3110")
    given(["add d1 phone-a", "need 7 m cell", "plan", "done 7"])
    expect output("reject d1 battery").ends_with("Job 7 is waiting for cell.")
    given(["undo", "need 7 phone-a port"])
    expect refused("reject d1 battery") == "job 7 is for a phone-a"
    given(["cancel 7"])
    describe_m("part cell;consumable")
    expect refused("reject d1 battery").starts_with("cell is a consumable")
    describe_m("part pack")
    expect refused("reject d1 battery") == "m has no part cell"
    given(["return d1 battery"])
  })
}

test "of an assembly's interchangeable parts, the one with the need's name serves it"
    with scenarios {
  in_shop(() => {
    describe_m("part lid;part left;inside lid;fits hinge;part right;inside lid;fits hinge")
    given(["add d1 m", "need 7 m lid right", "plan", "done 7"])
    expect output("reject d1 left").ends_with("Logged as failed in d1: left.")
    expect output("reject d1 right").ends_with("Job 7 is waiting for right.")

    given(["add d2 m", "missing d2 right", "cancel 7"])
    given(["need 8 m lid right", "plan", "done 8"])
    expect output("reject d2 left").ends_with("Job 8 is waiting for right.")
  })
}

test "a reopened job waits for its parts in their rows' order, whatever the model says now"
    with scenarios {
  in_shop(() => {
    describe_m(lid_parts)
    given(["add d1 m", "need 7 m mic lid cam", "plan", "done 7"])
    describe_m("part lid;part mic;inside lid;part cam;inside lid;part lens;inside cam")
    expect output("reject d1 lid") == """
      Back in d1: lid, with mic, cam, lens.
      Logged as failed in d1: lid.
      Job 7 is waiting for lid, cam, mic.
      """
  })
}

test "rejecting an assembly casts doubt on a promised part that came out of it" with scenarios {
  in_shop(() => {
    given(["add d1 phone-a", "open d1 earpiece", "pull d1 display", "need 7 phone-a earpiece"])
    given(["plan"])
    expect output("reject d1 display")
      .ends_with("Trust in d1's earpiece is down to 60. To pick again, release job 7.")
  })
}

test "refitted parts are back in their places, and later steps remove them again" with scenarios {
  in_shop_with_parts_aside(() => {
    history = output("history")
    expect output("refit d1 earpiece") == "Logged as refitted in d1: earpiece."
    expect output("steps d1 display") == "  1. Take display (already set aside), with earpiece."
    expect output("refit d1 display screws") == "Logged as refitted in d1: display, screws."
    expect output("show d1") == """
      d1 is a phone-a. Damage: none.
      PART        PLACE       CONDITION   TRUST  JOB
      screws      fitted      consumable
      seal        fitted      destroyed
      display     fitted      passed      100
      earpiece    in display  untested    80
      battery     fitted      untested    80
      camera      gone
      board       fitted      untested    80
      antenna     fitted      untested    80
      port        fitted      untested    80
      back-glass  fitted      untested    80
      coil        fitted      untested    80
      """
    expect output("steps d1 battery") == """
        1. Remove screws.
        2. Remove display.
        3. Remove battery.
        4. Take battery.
      """
    expect output("history") == history
  })
}

test "a refit is refused whole if one of its parts can't go back" with scenarios {
  in_shop_with_parts_aside(() => {
    expect refused("refit d1 display camera") == "d1's camera is gone"
    expect refused(each("refit d1 battery", "refit d1 screws battery"))
      == "d1's battery isn't set aside"
    expect refused(each("refit d2 earpiece", "refit d2 screws earpiece"))
      == "d2's earpiece can't go back, since display is gone"
    expect refused("refit d1 screws lid") == "phone-a has no part lid"
    expect refused("refit d3 screws") == "there's no donor d3"
    expect run_command("refit d1").exit_code == 2
  })
}

test "a refit's names can come in any order or twice, and undo takes it back" with scenarios {
  in_shop_with_parts_aside(() => {
    before = output("show d1")
    given(["refit d1 screws display earpiece"])
    after = output("show d1")
    expect output("undo") == "Undid: refit d1 screws display earpiece"
    expect output("show d1") == before
    expect output("refit D1 earpiece Screws display earpiece")
      == "Logged as refitted in d1: earpiece, screws, display, earpiece."
    expect output("show d1") == after
  })
}

test "a refit leaves what was lifted out set aside, and mends nothing" with scenarios {
  in_shop(() => {
    given(["add d1 phone-a", "open d1 earpiece", "open d1 back-glass", "failed d1 display"])
    given(["refit d1 display back-glass"])
    shown = output("show d1")
    expect shown.contains("display     fitted     failed")
    expect shown.contains("earpiece    set aside  untested")
    expect shown.contains("back-glass  fitted     destroyed")
    given(["pull d1 back-glass", "return d1 back-glass"])
    expect output("show d1").contains("back-glass  set aside  destroyed")
  })
}

test "a part goes where today's model puts it, even if an outer assembly is gone" with scenarios {
  in_shop(() => {
    describe_m("part lid;part cam;inside lid;part lens")
    given(["add d1 m", "open d1 cam", "open d1 lens", "pull d1 lid"])
    describe_m("part lid;part cam;inside lid;part lens;inside cam")
    given(["refit d1 lens"])
    expect output("steps d1 cam") == "  1. Take cam (already set aside), with lens."
  })
}

test "a donor that's closed up without its battery has to be opened again" with scenarios {
  in_shop(() => {
    given(["add d1 phone-a", each("open d1 battery", "pull d1 battery"), "refit d1 screws display"])
    expect output("steps d1 antenna") == """
        1. Remove screws.
        2. Remove display.
        3. Remove antenna.
        4. Take antenna.
      """
  })
}

test "a job loses its promise if the donor is closed over the part, and goes on waiting"
    with scenarios {
  in_shop(() => {
    given(["add d1 phone-a", "open d1 display", "need 7 phone-a battery", "plan"])
    expect output("refit d1 display screws") == """
      Logged as refitted in d1: display, screws.
      Job 7 no longer has d1's battery. To pick again, run plan.
      """
    expect output("plan") == """
      Job 7, battery: from d1 (untested, trust 80)
        1. Remove screws.
        2. Remove display.
        3. Remove battery.
        4. Take battery.
      """
  })
}

test "a promise stands through a refit if its sheet is still right" with scenarios {
  in_shop(() => {
    given(["add d1 phone-a", "open d1 camera", "refit d1 display screws"])
    given(["need 7 phone-a battery", "need 8 phone-a camera", "plan", "open d1 display"])
    expect output("refit d1 display screws") == "Logged as refitted in d1: display, screws."
    expect output("done 8").contains("1. Take camera (already set aside).")
    expect output("done 7")
      .contains("1. Remove screws.\n  2. Remove display.\n  3. Remove battery.")
  })
}

test "an assembly and the part that's refitted in it can't go to two jobs" with scenarios {
  in_shop(() => {
    given(["add d1 phone-a", "open d1 earpiece", "need 7 phone-a display"])
    given(["need 8 phone-a earpiece"])
    expect output("plan").contains("lacks earpiece")
    expect output("refit d1 earpiece") == """
      Logged as refitted in d1: earpiece.
      Job 7 no longer has d1's display. To pick again, run plan.
      Job 8 no longer has d1's earpiece. To pick again, run plan.
      """
    expect output("plan") == """
      Job 7, display: from d1 (untested, trust 80)
        1. Take display (already set aside), with earpiece.

      Job 8, earpiece: no donor has one to offer
        d1's earpiece is promised to job 7.
      """
  })
}

const antenna_refitted = "Logged as refitted in d2: antenna."
const both_withdrawn = """
  Logged as refitted in d2: antenna.
  Job 1041 no longer has d2's antenna. To pick again, run plan.
  Job 1042 no longer has d2's port. To pick again, run plan.
  """

test "a refit withdraws a promise whose reprinted sheet it spoils, even in old records"
    with scenarios {
  in_shop_with_antenna_aside(() => {
    if each(false, true) { write_file("donors.json", records_without_reprints) }
    expect output("refit d2 antenna") == antenna_refitted
    given(["undo"])
    expect output("plan") == """
      Job 1041, antenna: from d2 (untested, trust 80)
        1. Take antenna (already set aside).

      Job 1042, port: from d2 (untested, trust 80)
        1. Remove port.
        2. Take port.
      """
    expect output("refit d2 antenna") == both_withdrawn
    given(["undo"])
    expect output("refit d2 antenna") == both_withdrawn
  })
}

test "a refit checks a sheet in between, though the first and the latest are still right"
    with scenarios {
  in_shop(() => {
    describe_m("part fan;part lid;destroys fan;part cell;inside lid;in-place;part board;after cell")
    given(["add d1 m", "need 7 m board"])
    first = output("plan")
    given(["pull d1 lid"])
    expect output("plan").ends_with("1. Remove board.\n  2. Take board.")
    given(["return d1 lid"])
    expect output("plan") == first
    expect output("refit d1 lid")
      .ends_with("Job 7 no longer has d1's board. To pick again, run plan.")
  })
}

test "a promise stands if all of its sheets are right, and a new one has no old sheets"
    with scenarios {
  in_shop_with_antenna_aside(() => {
    given(["open d2 camera", "plan"])
    expect output("refit d2 camera") == "Logged as refitted in d2: camera."
    given(["refit d2 antenna", "plan", "open d2 antenna"])
    expect output("refit d2 antenna") == antenna_refitted
  })
}

test "undo skips a plan that only reprints" with scenarios {
  in_shop_with_antenna_aside(() => {
    given(["plan"])
    expect output("undo") == "Undid: open d2 antenna"
  })
}

test "a reprinted sheet still counts once an earlier slip is undone" with scenarios {
  in_shop_with_antenna_aside(() => {
    slip = each("add d3 phone-a", "failed d2 coil", "open d2 camera")
    given([slip, "plan"])
    expect output("undo") == "Undid: {slip}"
    expect output("refit d2 antenna") == both_withdrawn
  })
}

test "a sheet is forgotten if undo takes back the work that it left out" with scenarios {
  in_shop_with_antenna_aside(() => {
    given(["plan", "undo", "open d2 antenna"])
    expect output("refit d2 antenna") == antenna_refitted
  })
}

test "undo takes back a slip, and the plan that followed it" with scenarios {
  in_shop(() => {
    given(["add d1 phone-a", "add d2 phone-a", "need 7 phone-a port", "plan"])
    before = output("plan")
    given(["failed d1 port", "plan", "plan", "list"])
    expect output("undo") == "Undid: plan\nJob 7 no longer has d2's port. To pick again, run plan."
    expect output("undo") == "Undid: failed d1 port"
    expect output("plan") == before
  })
}

test "the last five changes can be undone" with scenarios {
  in_shop(() => {
    for n in 0..7 { given(["add d{n} phone-a"]) }
    for n in reverse 2..7 { expect output("undo") == "Undid: add d{n} phone-a" }
    expect refused("undo") == "there's nothing more to undo"
  })
}

test "a technician who does what's printed finds just what the records say" (seed: u32)
    with scenarios {
  scenarios.run(main, autostart: false, () => technician.work_a_day(seed, 100))
}

test "a technician finds what the records say after corrections to stripped donors" (seed: u32)
    with scenarios {
  scenarios.run(main, autostart: false, () => technician.work_a_day(seed, 15, :corrections))
}

test "a technician finds what the records say when jobs wait for assemblies and their parts" (
  seed: u32,
) with scenarios {
  scenarios.run(main, autostart: false, () => technician.work_a_day(seed, 30, :assemblies))
}

test "a technician finds what the records say when parts are handed over and come back" (seed: u32)
    with scenarios {
  scenarios.run(main, autostart: false, () => technician.work_a_day(seed, 15, :returns))
}

test "a technician finds what the records say when donors are opened and closed up again" (
  seed: u32,
) with scenarios {
  scenarios.run(main, autostart: false, () => technician.work_a_day(seed, 15, :refits))
}

test "a technician finds what the records say when sheets are reprinted as the work goes on" (
  seed: u32,
) with scenarios {
  scenarios.run(main, autostart: false, () => technician.work_a_day(seed, 15, :reprints))
}

test "a technician finds what the records say when it mattered which inner part served which need"
    with scenarios {
  scenarios.run(main, autostart: false, () => technician.work_a_day(355032664, 15, :returns))
}

// Job 7 has been promised the only battery, and job 8 is waiting for the display.
fn in_busy_shop(scene: fn()) {
  in_shop(() => {
    given(["add d1 phone-a", "need 7 phone-a battery", "plan", "need 8 phone-a display"])
    scene()
  })
}

table Concurrent | arguments: Str {
  describe       | "describe b.model"
  models         | "models"
  plan           | "plan"
  pull           | "pull d1 earpiece"
  failed         | "failed d1 battery"
  done           | "done 7"
}

test "two commands at once act as if one ran after the other" (
  first: Concurrent,
  second: Concurrent,
) with scenarios {
  in_busy_shop(() => check_concurrent(first.arguments, second.arguments))
}

test "two commands at once can't both bring a part back" with scenarios {
  first = each("return d1 display", "reject d1 display")
  second = each("reject d1 display", "return d1 earpiece", "scrap d1")
  in_shop_with_job_done(() => check_concurrent(first, second))
}

test "a refit and another command at once act as if one ran after the other" with scenarios {
  other = each("refit d1 earpiece", "pull d1 display", "pull d1 battery")
  in_shop_with_parts_aside(() => check_concurrent("refit d1 display earpiece", other))
}

test "a refit counts a sheet that's reprinted at the same moment, if that came first"
    with scenarios {
  in_shop_with_antenna_aside(() => check_concurrent("plan", "refit d2 antenna"))
}

test "whatever fails, a refit logs all of its parts or none" with scenarios {
  command = "refit d1 earpiece display screws"
  in_shop_with_parts_aside(() => check_all_or_nothing(command, reads: ["show d1"]))
}

test "whatever fails, a rejection changes the part, its rows and its job, or none" with scenarios {
  reads: List<Text> = ["history", "jobs", "show d1"]
  in_shop_with_job_done(() => check_all_or_nothing("reject d1 display", reads: reads))
}

test "whatever fails, the records are the old ones or the new ones" with scenarios {
  command = each("describe b.model", "done 7")
  in_busy_shop(() => check_all_or_nothing(command, reads: ["models", "jobs", "show d1"]))
}

test "a reader that goes away ends the tool with 141" with scenarios {
  in_shop(() => {
    process = start_command("models")
    process.close_output()
    expect process.wait_for_exit(1m) == 141
  })
}
