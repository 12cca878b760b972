// Putting parts that were set aside back in their donor.
import server/scenarios { run_command }
import ../main { describe_m, given, in_shop, in_shop_with_parts_aside, output, refused }

test "refitted parts are back in their places, and later steps remove them again" with scenarios {
  in_shop_with_parts_aside(() => {
    history = output("history")
    expect output("refit d1 earpiece") == "Logged as refitted in d1: earpiece."
    expect output("steps d1 display") == "  1. Take display (already set aside), with earpiece."
    expect output("refit d1 display screws") == "Logged as refitted in d1: display, screws."
    expect output("show d1") == """
      d1 is a phone-a. Damage: none.
      PART        PLACE       CONDITION   TRUST  JOB
      screws      fitted      consumable
      seal        fitted      destroyed
      display     fitted      passed      100
      earpiece    in display  untested    80
      battery     fitted      untested    80
      camera      gone
      board       fitted      untested    80
      antenna     fitted      untested    80
      port        fitted      untested    80
      back-glass  fitted      untested    80
      coil        fitted      untested    80
      """
    expect output("steps d1 battery") == """
        1. Remove screws.
        2. Remove display.
        3. Remove battery.
        4. Take battery.
      """
    expect output("history") == history
  })
}

test "a refit is refused whole if one of its parts can't go back" with scenarios {
  in_shop_with_parts_aside(() => {
    expect refused("refit d1 display camera") == "d1's camera is gone"
    expect refused(each("refit d1 battery", "refit d1 screws battery"))
      == "d1's battery isn't set aside"
    expect refused(each("refit d2 earpiece", "refit d2 screws earpiece"))
      == "d2's earpiece can't go back, since display is gone"
    expect refused("refit d1 screws lid") == "phone-a has no part lid"
    expect refused("refit d3 screws") == "there's no donor d3"
    expect run_command("refit d1").exit_code == 2
  })
}

test "a refit's names can come in any order or twice, and undo takes it back" with scenarios {
  in_shop_with_parts_aside(() => {
    before = output("show d1")
    given(["refit d1 screws display earpiece"])
    after = output("show d1")
    expect output("undo") == "Undid: refit d1 screws display earpiece"
    expect output("show d1") == before
    expect output("refit D1 earpiece Screws display earpiece")
      == "Logged as refitted in d1: earpiece, screws, display, earpiece."
    expect output("show d1") == after
  })
}

test "a refit leaves what was lifted out set aside, and mends nothing" with scenarios {
  in_shop(() => {
    given(["add d1 phone-a", "open d1 earpiece", "open d1 back-glass", "failed d1 display"])
    given(["refit d1 display back-glass"])
    shown = output("show d1")
    expect shown.contains("display     fitted     failed")
    expect shown.contains("earpiece    set aside  untested")
    expect shown.contains("back-glass  fitted     destroyed")
    given(["pull d1 back-glass", "return d1 back-glass"])
    expect output("show d1").contains("back-glass  set aside  destroyed")
  })
}

test "a part goes where today's model puts it, even if an outer assembly is gone" with scenarios {
  in_shop(() => {
    describe_m("part lid;part cam;inside lid;part lens")
    given(["add d1 m", "open d1 cam", "open d1 lens", "pull d1 lid"])
    describe_m("part lid;part cam;inside lid;part lens;inside cam")
    given(["refit d1 lens"])
    expect output("steps d1 cam") == "  1. Take cam (already set aside), with lens."
  })
}

test "a donor that's closed up without its battery has to be opened again" with scenarios {
  in_shop(() => {
    given(["add d1 phone-a", each("open d1 battery", "pull d1 battery"), "refit d1 screws display"])
    expect output("steps d1 antenna") == """
        1. Remove screws.
        2. Remove display.
        3. Remove antenna.
        4. Take antenna.
      """
  })
}

test "a job loses its promise if the donor is closed over the part, and goes on waiting"
    with scenarios {
  in_shop(() => {
    given(["add d1 phone-a", "open d1 display", "need 7 phone-a battery", "plan"])
    expect output("refit d1 display screws") == """
      Logged as refitted in d1: display, screws.
      Job 7 no longer has d1's battery. To pick again, run plan.
      """
    expect output("plan") == """
      Job 7, battery: from d1 (untested, trust 80)
        1. Remove screws.
        2. Remove display.
        3. Remove battery.
        4. Take battery.
      """
  })
}

test "a promise stands through a refit if its sheet is still right" with scenarios {
  in_shop(() => {
    given(["add d1 phone-a", "open d1 camera", "refit d1 display screws"])
    given(["need 7 phone-a battery", "need 8 phone-a camera", "plan", "open d1 display"])
    expect output("refit d1 display screws") == "Logged as refitted in d1: display, screws."
    expect output("done 8").contains("1. Take camera (already set aside).")
    expect output("done 7")
      .contains("1. Remove screws.\n  2. Remove display.\n  3. Remove battery.")
  })
}

test "an assembly and the part that's refitted in it can't go to two jobs" with scenarios {
  in_shop(() => {
    given(["add d1 phone-a", "open d1 earpiece", "need 7 phone-a display"])
    given(["need 8 phone-a earpiece"])
    expect output("plan").contains("lacks earpiece")
    expect output("refit d1 earpiece") == """
      Logged as refitted in d1: earpiece.
      Job 7 no longer has d1's display. To pick again, run plan.
      Job 8 no longer has d1's earpiece. To pick again, run plan.
      """
    expect output("plan") == """
      Job 7, display: from d1 (untested, trust 80)
        1. Take display (already set aside), with earpiece.

      Job 8, earpiece: no donor has one to offer
        d1's earpiece is promised to job 7.
      """
  })
}
