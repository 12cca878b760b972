// Getting a part out without a job, by `steps`, `open` and `pull`.
import server/scenarios
import ../main { describe_m, given, in_shop, output, refused }

const flex_parts =
  "part bracket;destroys flex;part board;part flex;inside board;in-place;after bracket"

test "a pull logs its steps, and what was in the way stays with the donor" with scenarios {
  in_shop(() => {
    given(["add d1 phone-a"])
    steps = """
        1. Remove screws.
        2. Remove display. This destroys seal.
        3. Remove battery.
        4. Take battery.
      """
    expect output("steps d1 battery") == steps
    expect output("pull d1 battery") == "Logged in d1:\n{steps}"
    expect output("show d1").contains("seal        fitted      destroyed")
    expect output("show d1").contains("display     set aside   untested")
    expect refused("pull d1 battery") == "d1's battery is gone"
    expect output("steps d1 camera") == "  1. Remove camera.\n  2. Take camera."
  })
}

test "taking an assembly takes what's still inside it, and nothing else" with scenarios {
  in_shop(() => {
    given(["add d1 phone-a", "add d2 phone-a", "open d2 earpiece"])
    expect output("pull d1 display").ends_with("3. Take display, with earpiece.")
    expect refused("pull d1 earpiece") == "d1's earpiece is gone"
    expect refused("open d2 earpiece") == "d2's earpiece is already set aside"
    expect output("pull d2 display") == "Logged in d2:\n  1. Take display (already set aside)."
    expect output("show d2").contains("earpiece    set aside")
  })
}

test "a donor that lacks its battery still has to be opened to reach what was under it"
    with scenarios {
  in_shop(() => {
    given(["add d1 phone-a", "missing d1 battery", "need 7 phone-a antenna"])
    expect output("plan") == """
      Job 7, antenna: from d1 (untested, trust 80)
        1. Remove screws.
        2. Remove display. This destroys seal.
        3. Remove antenna.
        4. Take antenna.
      """
  })
}

test "a part that can't come out whole can still be pulled" with scenarios {
  in_shop(() => {
    given(["add d1 phone-a"])
    expect output("pull d1 back-glass").contains("Remove back-glass. This destroys back-glass.")
  })
}

test "a bad part can be pulled, but not without a warning" with scenarios {
  in_shop(() => {
    given(["add d1 phone-a", "failed d1 battery earpiece", "broke d1 battery display"])
    expect output("steps d1 display") == """
        1. Remove screws.
        2. Remove display. This destroys seal.
        3. Take display, with earpiece.
      Warning: display is destroyed.
      Warning: earpiece failed a test.
      """
    expect output("pull d1 battery") == """
      Logged in d1:
        1. Remove screws.
        2. Remove display. This destroys seal.
        3. Remove battery.
        4. Take battery.
      Warning: battery failed a test.
      """
  })
}

test "a consumable brings a warning if it has failed, and not if it's only torn" with scenarios {
  in_shop(() => {
    given(["add d1 phone-a", "broke d1 seal", "failed d1 screws"])
    expect output("pull d1 seal").ends_with("Take seal.")
    expect output("pull d1 screws").ends_with("Take screws.\nWarning: screws failed a test.")
  })
}

test "a part that's set aside is kept for just the jobs whose parts it holds" with scenarios {
  in_shop(() => {
    lid =
      "part lid;destroys mic;part mic;inside lid;in-place;part cam;inside lid;part led;inside lid"
    describe_m("{lid};part board;after lid")
    given(["add d1 m", "need 7 m mic", "need 8 m cam", "need 9 m led", "plan"])
    expect output("pull d1 board") == """
      Logged in d1:
        1. Remove mic. Keep mic safe for job 7.
        2. Remove lid. Keep lid safe for jobs 8, 9.
        3. Remove board.
        4. Take board.
      """
    expect output("open d1 cam").ends_with("1. Remove cam. Keep cam safe for job 8.")
  })
}

test "a failed part or a consumable that's asked for is kept whole" with scenarios {
  in_shop(() => {
    has_failed = each(true, false)
    describe_m(if has_failed { flex_parts } else { "{flex_parts};consumable" })
    given(["add d1 m"])
    if has_failed { given(["failed d1 flex"]) }
    removing = "  1. Remove board.\n  2. Remove flex."
    steps = "{removing}\n  3. Take flex."
      + if has_failed { "\nWarning: flex failed a test." } else { "" }
    expect output("steps d1 flex") == steps
    expect output("pull d1 flex") == "Logged in d1:\n{steps}"
    given(["undo"])
    expect output("open d1 flex") == "Logged as set aside in d1:\n{removing}"
  })
}

test "a failed part inside the one that's asked for is kept whole" with scenarios {
  in_shop(() => {
    tape = "part tape;inside lid;in-place;consumable"
    describe_m("part lid;destroys mic tape;part mic;inside lid;in-place;{tape}")
    given(["add d1 m", "failed d1 mic"])
    expect output("steps d1 lid") == """
        1. Remove mic.
        2. Remove lid. This destroys tape.
        3. Take lid, with mic, tape.
      Warning: mic failed a test.
      """
  })
}

test "a failed part that's asked for isn't saved at the cost of a useful one, or refused"
    with scenarios {
  in_shop(() => {
    describe_m(flex_parts.replace("part board", "part board;destroys board"))
    given(["add d1 m", "failed d1 flex"])
    expect output("steps d1 flex").starts_with("  1. Remove bracket. This destroys flex.")
  })
}
