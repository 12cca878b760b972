// Reading, saving and undoing the records, even if they are damaged, the power fails or two
// commands run at once.
import server/scenarios {
  check_all_or_nothing, check_concurrent, read_file, run_command, write_file,
}
import ../main {
  given, in_shop, in_shop_with_antenna_aside, in_shop_with_job_done, in_shop_with_parts_aside,
  output, refused,
}

// The program's first build saved this. Job 7 is promised part a of d1, and d2 is untouched.
const early_records: [u8] = embed "../golden/first-build.json"

// Job 7 has been promised the only battery, and job 8 is waiting for the display.
fn in_busy_shop(scene: fn()) {
  in_shop(() => {
    given(["add d1 phone-a", "need 7 phone-a battery", "plan", "need 8 phone-a display"])
    scene()
  })
}

table Concurrent | arguments: Str {
  describe       | "describe b.model"
  models         | "models"
  plan           | "plan"
  pull           | "pull d1 earpiece"
  failed         | "failed d1 battery"
  done           | "done 7"
}

test "an option or a variable chooses the records" with scenarios {
  in_shop(() => {
    expect output("--file other.json models") == "No models are described."
    given(["DONORS_FILE=other.json describe b.model"])
    expect output("DONORS_FILE=donors.json --file other.json models").contains("phone-b")
    expect not output("models").contains("phone-b")
  })
}

test "damaged records are reported and left alone" with scenarios {
  in_shop(() => {
    saved = read_file("donors.json") else panic("a model was saved")
    damaged = each("", saved[..100], saved.replace(`"after":[0]`, `"after":[99]`))
    write_file("donors.json", damaged)
    result = run_command(each("models", "describe b.model"))
    expect result.exit_code == 2
    expect result.stderr.starts_with("donors: donors.json can't be read as records: ")
    expect read_file("donors.json") == damaged
  })
}

test "records in which two parts share a name are refused" with scenarios {
  in_shop(() => {
    given(["add d1 phone-a"])
    saved = read_file("donors.json") else panic("a donor was saved")
    write_file("donors.json", saved.replace(`"earpiece"`, `"display"`))
    result = run_command("pull d1 display")
    expect result.exit_code == 2 and result.stderr.contains("breaks a rule")
  })
}

test "early records still load, but not once they're edited to break the shop's rules"
    with scenarios {
  in_shop(() => {
    write_file("donors.json", early_records)
    expect output("plan").starts_with("Job 7, a: from d1")
    expect output("history") == "Nothing has been handed over."

    saved = early_records.utf8_lossy()
    promise = `[[{"job":"7","part":"a"},{"part":0,"takes":[0],"steps":[0]}]]`
    promised_twice =
      saved.replace(`"promises":[]}],"jobs":[{`, `"promises":` + promise + `}],"jobs":[{`)
    not_waiting = saved.replace(`"parts":["a"]`, `"parts":["b"]`)
    misfit = saved.replace(`0,"takes":[0],"steps":[0]`, `1,"takes":[1],"steps":[1]`)
    write_file("donors.json", each(promised_twice, not_waiting, misfit))
    result = run_command("plan")
    expect result.exit_code == 2 and result.stderr.contains(`"shop": breaks a rule`)
  })
}

test "records that are edited so that their rows don't match the donor are refused" with scenarios {
  in_shop(() => {
    given(["add d1 phone-a", "pull d1 camera", "return d1 camera", "pull d1 camera"])
    given(["pull d1 coil", "return d1 coil"])
    saved = read_file("donors.json") else panic("a donor was saved")
    out_twice = saved.replace(
      `"part":"camera","was_fitted":false,"status":"returned"`,
      `"part":"camera","was_fitted":false,"status":"out"`,
    )
    out_but_here = saved.replace(`"part":"camera"`, `"part":"port"`)
    rejected_but_untested = saved.replace(`"returned"`, `"rejected"`)
    write_file("donors.json", each(out_twice, out_but_here, rejected_but_untested))
    result = run_command("history")
    expect result.exit_code == 2 and result.stderr.contains("breaks a rule")
  })
}

test "undo takes back a slip, and the plan that followed it" with scenarios {
  in_shop(() => {
    given(["add d1 phone-a", "add d2 phone-a", "need 7 phone-a port", "plan"])
    before = output("plan")
    given(["failed d1 port", "plan", "plan", "list"])
    expect output("undo") == "Undid: plan\nJob 7 no longer has d2's port. To pick again, run plan."
    expect output("undo") == "Undid: failed d1 port"
    expect output("plan") == before
  })
}

test "the last five changes can be undone" with scenarios {
  in_shop(() => {
    for n in 0..7 { given(["add d{n} phone-a"]) }
    for n in reverse 2..7 { expect output("undo") == "Undid: add d{n} phone-a" }
    expect refused("undo") == "there's nothing more to undo"
  })
}

test "two commands at once act as if one ran after the other" (
  first: Concurrent,
  second: Concurrent,
) with scenarios {
  in_busy_shop(() => check_concurrent(first.arguments, second.arguments))
}

test "two commands at once can't both bring a part back" with scenarios {
  first = each("return d1 display", "reject d1 display")
  second = each("reject d1 display", "return d1 earpiece", "scrap d1")
  in_shop_with_job_done(() => check_concurrent(first, second))
}

test "a refit and another command at once act as if one ran after the other" with scenarios {
  other = each("refit d1 earpiece", "pull d1 display", "pull d1 battery")
  in_shop_with_parts_aside(() => check_concurrent("refit d1 display earpiece", other))
}

test "a refit counts a sheet that's reprinted at the same moment, if that came first"
    with scenarios {
  in_shop_with_antenna_aside(() => check_concurrent("plan", "refit d2 antenna"))
}

test "whatever fails, a refit logs all of its parts or none" with scenarios {
  command = "refit d1 earpiece display screws"
  in_shop_with_parts_aside(() => check_all_or_nothing(command, reads: ["show d1"]))
}

test "whatever fails, a rejection changes the part, its rows and its job, or none" with scenarios {
  reads: List<Text> = ["history", "jobs", "show d1"]
  in_shop_with_job_done(() => check_all_or_nothing("reject d1 display", reads: reads))
}

test "whatever fails, the records are the old ones or the new ones" with scenarios {
  command = each("describe b.model", "done 7")
  in_busy_shop(() => check_all_or_nothing(command, reads: ["models", "jobs", "show d1"]))
}
