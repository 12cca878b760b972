// Bringing back a part that proved bad, by `reject`.
import server/scenarios
import ../main { describe_m, given, in_shop, in_shop_with_job_done, lid_parts, output, refused }

test "a rejected part fails, and its job is served again before the others" with scenarios {
  in_shop_with_job_done(() => {
    expect output("reject d1 display") == """
      Back in d1: display, with earpiece.
      Logged as failed in d1: display.
      Job 7 is waiting for display, earpiece.
      """
    expect output("show d1") == """
      d1 is a phone-a. Damage: none.
      PART        PLACE       CONDITION   TRUST  JOB
      screws      set aside   consumable
      seal        fitted      destroyed
      display     set aside   failed
      earpiece    in display  untested    60
      battery     fitted      untested    80
      camera      fitted      untested    80
      board       fitted      untested    80
      antenna     fitted      untested    80
      port        fitted      untested    80
      back-glass  fitted      untested    80
      coil        fitted      untested    80
      """
    expect output("plan") == """
      Job 7, display: from d2 (untested, trust 80)
        1. Remove screws.
        2. Remove display. This destroys seal.
        3. Take display, with earpiece.

      Job 7, earpiece: comes with display

      Job 8, display: no donor has one to offer
        d1's display failed a test.
        d2's display is promised to job 7.
      """
    expect output("done 7") == """
      Logged in d2:
        1. Remove screws.
        2. Remove display. This destroys seal.
        3. Take display, with earpiece.
      Job 7 is closed.
      """
    expect output("return d2 earpiece") == "Back in d2: earpiece."
    expect refused("return d2 earpiece").contains("earpiece")
    expect output("history 7") == """
      DONOR  PART      JOB  STATUS
      d1     display   7    rejected
      d1     earpiece  7    returned
      d2     display   7    out
      d2     earpiece  7    returned
      """
  })
}

test "failed refuses a part that's out, and points to reject" with scenarios {
  in_shop_with_job_done(() => {
    given(["missing d1 coil"])
    expect refused("failed d1 port earpiece")
      == "d1's earpiece is gone: it was handed over, so use reject if it's bad"
    expect refused("failed d1 coil") == "d1's coil is gone"
    expect refused("broke d1 display") == "d1's display is gone"
  })
}

test "a job waits again for just the needs that the parts coming back had served" with scenarios {
  in_shop_with_job_done(() => {
    expect output("reject d1 earpiece").ends_with("Job 7 is waiting for earpiece.")
    given(["undo", "return d1 earpiece"])
    expect output("reject d1 display").ends_with("Job 7 is waiting for display.")
  })
}

test "a waiting job keeps its place and its promises, and waits for a part once" with scenarios {
  in_shop_with_job_done(() => {
    given(["need 7 phone-a port earpiece", "cancel 8", "plan", "need 9 phone-a coil"])
    given(["reject d1 display", "done 7 port", "need 8 phone-a camera", "plan", "done 9"])
    given(["reject d1 coil", "reject d1 port"])
    expect output("jobs") == """
      JOB  MODEL    PART      DONOR
      9    phone-a  coil      -
      7    phone-a  earpiece  d2
      7    phone-a  display   -
      7    phone-a  port      -
      8    phone-a  camera    d1
      """
  })
}

test "a rejected part that served no need changes no job, and fails even if it had passed"
    with scenarios {
  in_shop(() => {
    given(["add d1 phone-a", "passed d1 earpiece camera", "need 7 phone-a display", "plan"])
    given(["done 7", "pull d1 camera"])
    part = each("earpiece", "camera")
    expect output("reject d1 {part}") == "Back in d1: {part}.\nLogged as failed in d1: {part}."
    expect output("jobs") == "No repairs are waiting."
    expect output("pull d1 {part}").ends_with("Warning: {part} failed a test.")
  })
}

test "a reopened job waits for the part by its own model's name, if need would let it"
    with scenarios {
  in_shop(() => {
    describe_m("part cell;fits battery-3110")
    given(["add d1 phone-a", "need 7 m cell", "plan", "done 7"])
    expect output("reject d1 battery").ends_with("Job 7 is waiting for cell.")
    given(["undo", "need 7 phone-a port"])
    expect refused("reject d1 battery") == "job 7 is for a phone-a"
    given(["cancel 7"])
    describe_m("part cell;consumable")
    expect refused("reject d1 battery").starts_with("cell is a consumable")
    describe_m("part pack")
    expect refused("reject d1 battery") == "m has no part cell"
    given(["return d1 battery"])
  })
}

test "of an assembly's interchangeable parts, the one with the need's name serves it"
    with scenarios {
  in_shop(() => {
    describe_m("part lid;part left;inside lid;fits hinge;part right;inside lid;fits hinge")
    given(["add d1 m", "need 7 m lid right", "plan", "done 7"])
    expect output("reject d1 left").ends_with("Logged as failed in d1: left.")
    expect output("reject d1 right").ends_with("Job 7 is waiting for right.")

    given(["add d2 m", "missing d2 right", "cancel 7"])
    given(["need 8 m lid right", "plan", "done 8"])
    expect output("reject d2 left").ends_with("Job 8 is waiting for right.")
  })
}

test "a reopened job waits for its parts in their rows' order, whatever the model says now"
    with scenarios {
  in_shop(() => {
    describe_m(lid_parts)
    given(["add d1 m", "need 7 m mic lid cam", "plan", "done 7"])
    describe_m("part lid;part mic;inside lid;part cam;inside lid;part lens;inside cam")
    expect output("reject d1 lid") == """
      Back in d1: lid, with mic, cam, lens.
      Logged as failed in d1: lid.
      Job 7 is waiting for lid, cam, mic.
      """
  })
}

test "rejecting an assembly casts doubt on a promised part that came out of it" with scenarios {
  in_shop(() => {
    given(["add d1 phone-a", "open d1 earpiece", "pull d1 display", "need 7 phone-a earpiece"])
    given(["plan"])
    expect output("reject d1 display")
      .ends_with("Trust in d1's earpiece is down to 60. To pick again, release job 7.")
  })
}
