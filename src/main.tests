// These tests run the real main on a simulated machine.
import server/scenarios {
  CommandResult, check_all_or_nothing, check_concurrent, read_file, run_command, start_command,
  write_file,
}
import ./samples { description_of }
import ./technician

const phone_a: [u8] = embed "../examples/phone-a.model"
const phone_b: [u8] = embed "../examples/phone-b.model"

// Runs a test's commands on a machine where phone-a has been described.
pub fn in_shop(scene: fn()) {
  scenarios.run(main, autostart: false, files: [("a.model", phone_a), ("b.model", phone_b)], () => {
    given(["describe a.model"])
    scene()
  })
}

// Job 7 has been given d1's display and earpiece, and job 8 is waiting for a display.
pub fn in_shop_with_job_done(scene: fn()) {
  in_shop(() => {
    given(["add d1 phone-a", "add d2 phone-a", "need 7 phone-a display earpiece", "plan"])
    given(["need 8 phone-a display"])
    expect output("done 7") == """
      Logged in d1:
        1. Remove screws.
        2. Remove display. This destroys seal.
        3. Take display, with earpiece.
      Job 7 is closed.
      """
    scene()
  })
}

// Each earpiece has come back. d1's camera is out, and so is d2's display.
pub fn in_shop_with_parts_aside(scene: fn()) {
  in_shop(() => {
    given(["add d1 phone-a", "passed d1 display", "pull d1 camera", "pull d1 earpiece"])
    given(["add d2 phone-a", "pull d2 display", "return d1 earpiece", "return d2 earpiece"])
    scene()
  })
}

// Jobs 1041 and 1042 have their first sheets, and the antenna has been set aside since.
pub fn in_shop_with_antenna_aside(scene: fn()) {
  in_shop(() => {
    given(["add d2 phone-a", "need 1041 phone-a antenna", "need 1042 phone-a port", "plan"])
    given(["open d2 antenna"])
    scene()
  })
}

// Runs a command that has to succeed, and returns what it prints without the last line break.
pub fn output(command: Str) -> Text {
  result = run_command(command)
  expect (command, result.exit_code, result.stderr) == (command, 0, "")
  result.stdout.trim_suffix("\n")
}

pub fn given(commands: [Str]) {
  for command in commands { _ = output(command) }
}

// Runs a command that has to be refused and change nothing, and returns the reason.
pub fn refused(command: Str) -> Text {
  before = read_file("donors.json")
  result = run_command(command)
  expect (command, result.exit_code, result.stdout) == (command, 1, "")
  expect read_file("donors.json") == before
  result.stderr.trim_prefix("donors: ").trim_suffix("\n")
}

// Describes model m by its parts, with semicolons for line breaks. Returns what that prints.
pub fn output_describing_m(parts: Str) -> Text {
  write_file("m.model", description_of(parts))
  output("describe m.model")
}

pub fn describe_m(parts: Str) { _ = output_describing_m(parts) }

pub const lid_parts = "part lid;part cam;inside lid;part lens;inside cam;part mic;inside lid"

// The program's first build saved this. Job 7 is promised part a of d1, and d2 is untouched.
const early_records: [u8] = embed "golden/first-build.json"

// A build that didn't keep reprinted sheets saved this. Jobs 1041 and 1042 were promised d2's
// antenna and port, and then the antenna was set aside.
const records_without_reprints: [u8] = embed "golden/before-reprints.json"

// Jobs 1041, 1042 and 1043 were promised d2's antenna, port and battery. The antenna was set aside,
// and then their sheets were printed again.
const records_with_reprints: [u8] = embed "golden/with-reprints.json"

test "an option or a variable chooses the records" with scenarios {
  in_shop(() => {
    expect output("--file other.json models") == "No models are described."
    given(["DONORS_FILE=other.json describe b.model"])
    expect output("DONORS_FILE=donors.json --file other.json models").contains("phone-b")
    expect not output("models").contains("phone-b")
  })
}

test "damaged records are reported and left alone" with scenarios {
  in_shop(() => {
    saved = read_file("donors.json") else panic("a model was saved")
    damaged = each("", saved[..100], saved.replace(`"after":[0]`, `"after":[99]`))
    write_file("donors.json", damaged)
    result = run_command(each("models", "describe b.model"))
    expect result.exit_code == 2
    expect result.stderr.starts_with("donors: donors.json can't be read as records: ")
    expect read_file("donors.json") == damaged
  })
}

test "records in which two parts share a name are refused" with scenarios {
  in_shop(() => {
    given(["add d1 phone-a"])
    saved = read_file("donors.json") else panic("a donor was saved")
    write_file("donors.json", saved.replace(`"earpiece"`, `"display"`))
    result = run_command("pull d1 display")
    expect result.exit_code == 2 and result.stderr.contains("breaks a rule")
  })
}

test "early records still load, but not once they're edited to break the shop's rules"
    with scenarios {
  in_shop(() => {
    write_file("donors.json", early_records)
    expect output("plan").starts_with("Job 7, a: from d1")
    expect output("history") == "Nothing has been handed over."

    saved = early_records.utf8_lossy()
    promise = `[[{"job":"7","part":"a"},{"part":0,"takes":[0],"steps":[0]}]]`
    promised_twice =
      saved.replace(`"promises":[]}],"jobs":[{`, `"promises":` + promise + `}],"jobs":[{`)
    not_waiting = saved.replace(`"parts":["a"]`, `"parts":["b"]`)
    misfit = saved.replace(`0,"takes":[0],"steps":[0]`, `1,"takes":[1],"steps":[1]`)
    write_file("donors.json", each(promised_twice, not_waiting, misfit))
    result = run_command("plan")
    expect result.exit_code == 2 and result.stderr.contains(`"shop": breaks a rule`)
  })
}

test "records with reprinted sheets open with all of them, and keep them through undo"
    with scenarios {
  in_shop(() => {
    write_file("donors.json", records_with_reprints)
    expect output("impact d2 bottom") == """
      d2 is a phone-a. Damage: impact at bottom.
      Trust in d2's antenna is down to 75. To pick again, release job 1041.
      Trust in d2's port is down to 55. To pick again, release job 1042.
      Trust in d2's battery is down to 70. To pick again, release job 1043.
      """
    expect output("scrap d2") == """
      Scrapped d2.
      Job 1041 no longer has d2's antenna. To pick again, run plan.
      Job 1042 no longer has d2's port. To pick again, run plan.
      Job 1043 no longer has d2's battery. To pick again, run plan.
      """
    expect output("undo") == "Undid: scrap d2"
    expect output("release 1043") == """
      Job 1043 is waiting for battery.
      Job 1043 no longer has d2's battery. To pick again, run plan.
      """
    expect output("jobs") == """
      JOB   MODEL    PART     DONOR
      1041  phone-a  antenna  d2
      1042  phone-a  port     d2
      1043  phone-b  battery  -
      """
    expect output("list") == """
      DONOR  MODEL    USEFUL  PASSED  DAMAGE
      d1     phone-a  9       0       water at bottom
      d2     phone-a  9       1       impact at bottom
      b1     phone-b  3       0       none
      """
    expect output("refit d2 antenna") == both_withdrawn
  })
}

test "records are written back in the very form that they were read in" with scenarios {
  in_shop(() => {
    write_file("donors.json", records_with_reprints)
    given(["plan"])
    expect read_file("donors.json") == records_with_reprints.utf8_lossy()
  })
}

test "records that are edited so that a reprinted sheet is unsafe are refused" with scenarios {
  in_shop_with_antenna_aside(() => {
    given(["refit d2 antenna"])
    saved = read_file("donors.json") else panic("a promise was saved")
    sheet = each("[8]", "[0,2,8]", "[99]")
    write_file("donors.json", saved.replace(`8],"reprints":[]`, `8],"reprints":[` + sheet + "]"))
    result = run_command("plan")
    expect result.exit_code == 2 and result.stderr.contains("breaks a rule")
  })
}

test "records that are edited so that their rows don't match the donor are refused" with scenarios {
  in_shop(() => {
    given(["add d1 phone-a", "pull d1 camera", "return d1 camera", "pull d1 camera"])
    given(["pull d1 coil", "return d1 coil"])
    saved = read_file("donors.json") else panic("a donor was saved")
    out_twice = saved.replace(
      `"part":"camera","was_fitted":false,"status":"returned"`,
      `"part":"camera","was_fitted":false,"status":"out"`,
    )
    out_but_here = saved.replace(`"part":"camera"`, `"part":"port"`)
    rejected_but_untested = saved.replace(`"returned"`, `"rejected"`)
    write_file("donors.json", each(out_twice, out_but_here, rejected_but_untested))
    result = run_command("history")
    expect result.exit_code == 2 and result.stderr.contains("breaks a rule")
  })
}

const antenna_refitted = "Logged as refitted in d2: antenna."
const both_withdrawn = """
  Logged as refitted in d2: antenna.
  Job 1041 no longer has d2's antenna. To pick again, run plan.
  Job 1042 no longer has d2's port. To pick again, run plan.
  """

test "a refit withdraws a promise whose reprinted sheet it spoils, even in old records"
    with scenarios {
  in_shop_with_antenna_aside(() => {
    if each(false, true) { write_file("donors.json", records_without_reprints) }
    expect output("refit d2 antenna") == antenna_refitted
    given(["undo"])
    expect output("plan") == """
      Job 1041, antenna: from d2 (untested, trust 80)
        1. Take antenna (already set aside).

      Job 1042, port: from d2 (untested, trust 80)
        1. Remove port.
        2. Take port.
      """
    expect output("refit d2 antenna") == both_withdrawn
    given(["undo"])
    expect output("refit d2 antenna") == both_withdrawn
  })
}

test "a refit checks a sheet in between, though the first and the latest are still right"
    with scenarios {
  in_shop(() => {
    describe_m("part fan;part lid;destroys fan;part cell;inside lid;in-place;part board;after cell")
    given(["add d1 m", "need 7 m board"])
    first = output("plan")
    given(["pull d1 lid"])
    expect output("plan").ends_with("1. Remove board.\n  2. Take board.")
    given(["return d1 lid"])
    expect output("plan") == first
    expect output("refit d1 lid")
      .ends_with("Job 7 no longer has d1's board. To pick again, run plan.")
  })
}

test "a promise stands if all of its sheets are right, and a new one has no old sheets"
    with scenarios {
  in_shop_with_antenna_aside(() => {
    given(["open d2 camera", "plan"])
    expect output("refit d2 camera") == "Logged as refitted in d2: camera."
    given(["refit d2 antenna", "plan", "open d2 antenna"])
    expect output("refit d2 antenna") == antenna_refitted
  })
}

test "undo skips a plan that only reprints" with scenarios {
  in_shop_with_antenna_aside(() => {
    given(["plan"])
    expect output("undo") == "Undid: open d2 antenna"
  })
}

test "a reprinted sheet still counts once an earlier slip is undone" with scenarios {
  in_shop_with_antenna_aside(() => {
    slip = each("add d3 phone-a", "failed d2 coil", "open d2 camera")
    given([slip, "plan"])
    expect output("undo") == "Undid: {slip}"
    expect output("refit d2 antenna") == both_withdrawn
  })
}

test "a sheet is forgotten if undo takes back the work that it left out" with scenarios {
  in_shop_with_antenna_aside(() => {
    given(["plan", "undo", "open d2 antenna"])
    expect output("refit d2 antenna") == antenna_refitted
  })
}

test "undo takes back a slip, and the plan that followed it" with scenarios {
  in_shop(() => {
    given(["add d1 phone-a", "add d2 phone-a", "need 7 phone-a port", "plan"])
    before = output("plan")
    given(["failed d1 port", "plan", "plan", "list"])
    expect output("undo") == "Undid: plan\nJob 7 no longer has d2's port. To pick again, run plan."
    expect output("undo") == "Undid: failed d1 port"
    expect output("plan") == before
  })
}

test "the last five changes can be undone" with scenarios {
  in_shop(() => {
    for n in 0..7 { given(["add d{n} phone-a"]) }
    for n in reverse 2..7 { expect output("undo") == "Undid: add d{n} phone-a" }
    expect refused("undo") == "there's nothing more to undo"
  })
}

test "a technician who does what's printed finds just what the records say" (seed: u32)
    with scenarios {
  scenarios.run(main, autostart: false, () => technician.work_a_day(seed, 100))
}

test "a technician finds what the records say after corrections to stripped donors" (seed: u32)
    with scenarios {
  scenarios.run(main, autostart: false, () => technician.work_a_day(seed, 15, :corrections))
}

test "a technician finds what the records say when jobs wait for assemblies and their parts" (
  seed: u32,
) with scenarios {
  scenarios.run(main, autostart: false, () => technician.work_a_day(seed, 30, :assemblies))
}

test "a technician finds what the records say when parts are handed over and come back" (seed: u32)
    with scenarios {
  scenarios.run(main, autostart: false, () => technician.work_a_day(seed, 15, :returns))
}

test "a technician finds what the records say when donors are opened and closed up again" (
  seed: u32,
) with scenarios {
  scenarios.run(main, autostart: false, () => technician.work_a_day(seed, 15, :refits))
}

test "a technician finds what the records say when sheets are reprinted as the work goes on" (
  seed: u32,
) with scenarios {
  scenarios.run(main, autostart: false, () => technician.work_a_day(seed, 15, :reprints))
}

test "a technician finds what the records say when it mattered which inner part served which need"
    with scenarios {
  scenarios.run(main, autostart: false, () => technician.work_a_day(355032664, 15, :returns))
}

// Job 7 has been promised the only battery, and job 8 is waiting for the display.
fn in_busy_shop(scene: fn()) {
  in_shop(() => {
    given(["add d1 phone-a", "need 7 phone-a battery", "plan", "need 8 phone-a display"])
    scene()
  })
}

table Concurrent | arguments: Str {
  describe       | "describe b.model"
  models         | "models"
  plan           | "plan"
  pull           | "pull d1 earpiece"
  failed         | "failed d1 battery"
  done           | "done 7"
}

test "two commands at once act as if one ran after the other" (
  first: Concurrent,
  second: Concurrent,
) with scenarios {
  in_busy_shop(() => check_concurrent(first.arguments, second.arguments))
}

test "two commands at once can't both bring a part back" with scenarios {
  first = each("return d1 display", "reject d1 display")
  second = each("reject d1 display", "return d1 earpiece", "scrap d1")
  in_shop_with_job_done(() => check_concurrent(first, second))
}

test "a refit and another command at once act as if one ran after the other" with scenarios {
  other = each("refit d1 earpiece", "pull d1 display", "pull d1 battery")
  in_shop_with_parts_aside(() => check_concurrent("refit d1 display earpiece", other))
}

test "a refit counts a sheet that's reprinted at the same moment, if that came first"
    with scenarios {
  in_shop_with_antenna_aside(() => check_concurrent("plan", "refit d2 antenna"))
}

test "whatever fails, a refit logs all of its parts or none" with scenarios {
  command = "refit d1 earpiece display screws"
  in_shop_with_parts_aside(() => check_all_or_nothing(command, reads: ["show d1"]))
}

test "whatever fails, a rejection changes the part, its rows and its job, or none" with scenarios {
  reads: List<Text> = ["history", "jobs", "show d1"]
  in_shop_with_job_done(() => check_all_or_nothing("reject d1 display", reads: reads))
}

test "whatever fails, the records are the old ones or the new ones" with scenarios {
  command = each("describe b.model", "done 7")
  in_busy_shop(() => check_all_or_nothing(command, reads: ["models", "jobs", "show d1"]))
}

test "a reader that goes away ends the tool with 141" with scenarios {
  in_shop(() => {
    process = start_command("models")
    process.close_output()
    expect process.wait_for_exit(1m) == 141
  })
}
