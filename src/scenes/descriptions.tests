// Describing a model.
import server/scenarios { CommandResult, read_file, run_command, write_file }
import ../main { describe_m, given, in_shop, output, output_describing_m, refused }

test "a model is remembered" with scenarios {
  in_shop(() => {
    expect output("describe b.model") == "Described phone-b, with 3 parts."
    expect output("models") == """
      MODEL    PARTS
      phone-a  11
      phone-b  3
      """
  })
}

test "a description that's wrong or missing is reported" with scenarios {
  in_shop(() => {
    write_file("bad.model", "model m\npart a\n  after b\n")
    expect refused("describe bad.model") == "bad.model:3: there's no part b"
    expect run_command("describe x")
      == CommandResult { exit_code: 2, stderr: "donors: \"x\": no such file or folder\n" }
  })
}

test "a description is refused if an inner part's line would be ignored" with scenarios {
  in_shop(() => {
    text = read_file("a.model") else panic("it's on the machine")
    write_file("dock.model", text.replace("part port", "part dock\npart port\n  inside dock"))
    expect refused("describe dock.model")
      == "dock.model:44: port can't name display,"
        + " which is outside its assembly: put the line on the assembly, dock"
  })
}

test "a model that was recorded with an inner part's ignored line stays in use" with scenarios {
  in_shop(() => {
    describe_m("part lid;part dock;part port;inside dock")
    saved = read_file("donors.json") else panic("a model was saved")
    write_file("donors.json", saved.replace(`"after":[1]`, `"after":[0,1]`))
    given(["add d1 m"])
    expect output("steps d1 port") == "  1. Remove dock.\n  2. Remove port.\n  3. Take port."
  })
}

test "an in-place part may be after its own assembly, and its lines about other parts do nothing"
    with scenarios {
  in_shop(() => {
    expect output_describing_m("part lid;part dock;part port;inside dock;in-place;after dock lid")
      == "Described m, with 3 parts."
    given(["add d1 m"])
    expect output("steps d1 port") == "  1. Remove dock.\n  2. Remove port.\n  3. Take port."
  })
}

test "a part's name may have a # in it" with scenarios {
  in_shop(() => {
    screws = "part screw#1\npart screw#2 # the long one\n"
    lid = "part lid\t#plastic\n  after screw#1 screw#2\n"
    write_file("hash.model", "# Two sizes of screw.\nmodel m\n{screws}{lid}")
    expect output("describe hash.model") == "Described m, with 3 parts."
    given(["add d1 m"])
    expect output("open d1 screw#2").ends_with("1. Remove screw#2.")
  })
}

test "groups that differ after a # aren't interchangeable" with scenarios {
  in_shop(() => {
    write_file("n.model", "model n\npart battery\n  fits pn#616-77")
    describe_m("part lcd;fits pn#661-01")
    given(["describe n.model", "add d1 n", "need 7 m lcd"])
    expect output("plan") == "Job 7, lcd: no donor has one to offer"
  })
}
