// The history of the parts that were handed over, and bringing one back by `return`.
import server/scenarios { write_file }
import ../main { describe_m, given, in_shop, lid_parts, output, refused }

test "the history has a row for each part that was taken, oldest first" with scenarios {
  in_shop(() => {
    given(["add d1 phone-a", "add d2 phone-a", "missing d1 coil", "open d1 battery"])
    expect output("history") == "Nothing has been handed over."
    given(["pull d2 camera", "need 7 phone-a display", "plan", "done 7", "pull d2 screws"])
    expect output("history") == """
      DONOR  PART      JOB  STATUS
      d2     camera    -    out
      d1     display   7    out
      d1     earpiece  7    out
      d2     screws    -    out
      """
    expect output(each("history D1", "history 7")) == """
      DONOR  PART      JOB  STATUS
      d1     display   7    out
      d1     earpiece  7    out
      """
    expect output("history camera") == "Nothing has been handed over."
  })
}

test "a row outlasts its donor and its part's description, but not an undo" with scenarios {
  in_shop(() => {
    given(["describe b.model", "add d1 phone-b", "add d2 phone-a", "pull d1 coil"])
    given(["need d1 phone-a battery", "missing d1 battery", "plan", "done d1", "scrap d1"])
    write_file("b.model", "model phone-b\npart case")
    given(["describe b.model", "add d1 phone-b", "pull d1 case"])
    earlier = """
      DONOR  PART     JOB  STATUS
      d1     coil     -    out
      d2     battery  d1   out
      """
    expect output("history d1") == earlier + "\nd1     case     -    out"
    given(["undo"])
    expect output("history") == earlier
  })
}

test "a part that comes back is set aside with its record, and is offered again" with scenarios {
  in_shop(() => {
    given(["add d1 phone-a", "passed d1 display", "broke d1 earpiece", "pull d1 display"])
    given(["water d1 top"])
    expect output("return d1 display") == "Back in d1: display, with earpiece."
    expect output("show d1").contains("display     set aside   passed      65\n")
    expect output("show d1").contains("earpiece    in display  destroyed\n")
    given(["open d1 earpiece", "need 7 phone-a display", "plan", "done 7"])
    expect output("return d1 display") == "Back in d1: display."
    expect output("jobs") == "No repairs are waiting."
    expect output("history") == """
      DONOR  PART      JOB  STATUS
      d1     display   -    returned
      d1     earpiece  -    returned
      d1     display   7    returned
      """
  })
}

test "only a part that's out can come back, and only once" with scenarios {
  in_shop(() => {
    given(["add d1 phone-a", "missing d1 coil", "pull d1 camera", "return d1 camera"])
    (donor, part) = (each("d1", "d2"), each("camera", "coil", "port", "display", "lens"))
    expect refused("{each("return", "reject")} {donor} {part}")
      == "{donor}'s {part} isn't out, so it can't come back"
  })
}

test "a scrapped donor's part can't come back, even to a new donor with its name" with scenarios {
  in_shop(() => {
    reason = "d1's camera came from a donor that was scrapped, so it can't come back"
    command = each("return d1 camera", "reject d1 camera")
    given(["add d1 phone-a", "pull d1 camera", "scrap d1"])
    expect refused(command) == reason
    given(["add d1 phone-a"])
    expect refused(command) == reason
    given(["pull d1 camera", "return d1 camera"])
    expect output("history").ends_with("d1     camera  -    out\nd1     camera  -    returned")
  })
}

test "an inner part can come back alone, and its assembly stays out" with scenarios {
  in_shop(() => {
    describe_m(lid_parts)
    given(["add d1 m", "pull d1 lid"])
    expect output("return d1 cam") == "Back in d1: cam, with lens."
    expect output("show d1").ends_with("""
      lid   gone
      cam   set aside  untested   80
      lens  in cam     untested   80
      mic   gone
      """)
    given(["pull d1 lens"])
    expect output("return d1 lid") == "Back in d1: lid, with mic."
    expect output("show d1").ends_with("""
      lid   set aside  untested   80
      cam   set aside  untested   80
      lens  gone
      mic   in lid     untested   80
      """)
  })
}

test "a part that was lifted out of its assembly comes back beside it" with scenarios {
  in_shop(() => {
    describe_m(lid_parts)
    given(["add d1 m", "missing d1 mic", "need 7 m lid", "plan", "open d1 cam", "done 7"])
    expect output("return d1 lid") == "Back in d1: lid, with cam, lens."
    expect output("show d1").ends_with("""
      lid   set aside  untested   80
      cam   set aside  untested   80
      lens  in cam     untested   80
      mic   gone
      """)
  })
}

test "a promise keeps its steps when a part that was in their way comes back" with scenarios {
  in_shop(() => {
    describe_m(
      "part fan;part case;destroys fan;part cell;inside case;in-place;part board;after cell"
    )
    given(["add d1 m", "need 7 m board"])
    sheet = output("plan")
    expect sheet.contains("1. Remove cell.")
    given(["pull d1 case", "return d1 case"])
    expect output("plan") == sheet
  })
}
