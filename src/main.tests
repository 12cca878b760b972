// Runs the real main on a simulated machine, for the tests in scenes/ and technician/.
import server/scenarios { read_file, run_command, start_command, write_file }
import ./samples { description_of }

const phone_a: [u8] = embed "../examples/phone-a.model"
const phone_b: [u8] = embed "../examples/phone-b.model"

// Runs a test's commands on a machine that has no records.
pub fn in_empty_shop(scene: fn()) { scenarios.run(main, autostart: false, scene) }

// Runs a test's commands on a machine where phone-a has been described.
pub fn in_shop(scene: fn()) {
  scenarios.run(main, autostart: false, files: [("a.model", phone_a), ("b.model", phone_b)], () => {
    given(["describe a.model"])
    scene()
  })
}

// Job 7 has been given d1's display and earpiece, and job 8 is waiting for a display.
pub fn in_shop_with_job_done(scene: fn()) {
  in_shop(() => {
    given(["add d1 phone-a", "add d2 phone-a", "need 7 phone-a display earpiece", "plan"])
    given(["need 8 phone-a display"])
    expect output("done 7") == """
      Logged in d1:
        1. Remove screws.
        2. Remove display. This destroys seal.
        3. Take display, with earpiece.
      Job 7 is closed.
      """
    scene()
  })
}

// Each earpiece has come back. d1's camera is out, and so is d2's display.
pub fn in_shop_with_parts_aside(scene: fn()) {
  in_shop(() => {
    given(["add d1 phone-a", "passed d1 display", "pull d1 camera", "pull d1 earpiece"])
    given(["add d2 phone-a", "pull d2 display", "return d1 earpiece", "return d2 earpiece"])
    scene()
  })
}

// Jobs 1041 and 1042 have their first sheets, and the antenna has been set aside since.
pub fn in_shop_with_antenna_aside(scene: fn()) {
  in_shop(() => {
    given(["add d2 phone-a", "need 1041 phone-a antenna", "need 1042 phone-a port", "plan"])
    given(["open d2 antenna"])
    scene()
  })
}

// Runs a command that has to succeed, and returns what it prints without the last line break.
pub fn output(command: Str) -> Text {
  result = run_command(command)
  expect (command, result.exit_code, result.stderr) == (command, 0, "")
  result.stdout.trim_suffix("\n")
}

pub fn given(commands: [Str]) {
  for command in commands { _ = output(command) }
}

// Runs a command that has to be refused and change nothing, and returns the reason.
pub fn refused(command: Str) -> Text {
  before = read_file("donors.json")
  result = run_command(command)
  expect (command, result.exit_code, result.stdout) == (command, 1, "")
  expect read_file("donors.json") == before
  result.stderr.trim_prefix("donors: ").trim_suffix("\n")
}

// Describes model m by its parts, with semicolons for line breaks. Returns what that prints.
pub fn output_describing_m(parts: Str) -> Text {
  write_file("m.model", description_of(parts))
  output("describe m.model")
}

pub fn describe_m(parts: Str) { _ = output_describing_m(parts) }

pub const lid_parts = "part lid;part cam;inside lid;part lens;inside cam;part mic;inside lid"

test "a reader that goes away ends the tool with 141" with scenarios {
  in_shop(() => {
    process = start_command("models")
    process.close_output()
    expect process.wait_for_exit(1m) == 141
  })
}
