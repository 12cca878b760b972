// Jobs that wait for an assembly, and for a part inside it too.
import server/scenarios
import ../main { describe_m, given, in_shop, output, refused }

test "a job gets an inner part with its assembly, and no other is broken up for it" with scenarios {
  in_shop(() => {
    given(["add d1 phone-a", "add d2 phone-a"])
    given(["need 7 phone-a earpiece display", "need 8 phone-a earpiece"])
    expect output("plan") == """
      Job 7, earpiece: comes with display

      Job 7, display: from d1 (untested, trust 80)
        1. Remove screws.
        2. Remove display. This destroys seal.
        3. Take display, with earpiece.

      Job 8, earpiece: from d2 (untested, trust 80)
        1. Remove screws.
        2. Remove display. This destroys seal.
        3. Remove earpiece.
        4. Take earpiece.
      """
    expect output("jobs") == """
      JOB  MODEL    PART      DONOR
      7    phone-a  earpiece  d1
      7    phone-a  display   d1
      8    phone-a  earpiece  d2
      """
    expect refused(each("done 7 earpiece", "release 7 earpiece"))
      == "job 7's earpiece comes with display, so name that too"
    expect output(each("done 7", "done 7 display", "done 7 earpiece display")) == """
      Logged in d1:
        1. Remove screws.
        2. Remove display. This destroys seal.
        3. Take display, with earpiece.
      Job 7 is closed.
      """
  })
}

test "an inner part that's asked for later comes with the promised assembly" with scenarios {
  in_shop(() => {
    given(["add d1 phone-a", "need 7 phone-a display", "plan", "need 7 phone-a earpiece"])
    expect output("done 7").ends_with("Job 7 is closed.")
  })
}

test "an inner part depends on its assembly's promise, but not the other way round" with scenarios {
  in_shop(() => {
    given(["add d1 phone-a", "need 7 phone-a display earpiece", "plan", "cancel 7 earpiece"])
    expect output("jobs").ends_with("display  d1")
    given(["undo"])
    expect output("jobs").ends_with("earpiece  d1")
    given([each("release 7", "release 7 display earpiece", "cancel 7 display", "broke d1 display")])
    expect output("jobs").ends_with("earpiece  -")
    expect refused("done 7 earpiece") == "job 7 has no promise for earpiece: run plan first"
  })
}

test "an inner part is planned alone if its assembly lacks it, or can't be offered" with scenarios {
  in_shop(() => {
    given(["add d1 phone-a", "add d2 phone-a", "pull d1 earpiece", "failed d2 display"])
    given(["need 7 phone-a display earpiece"])
    expect output("plan") == """
      Job 7, display: from d1 (untested, trust 80; lacks earpiece)
        1. Take display (already set aside).

      Job 7, earpiece: from d2 (untested, trust 60)
        1. Remove screws.
        2. Remove display. This destroys seal.
        3. Remove earpiece.
        4. Take earpiece.
      """
    given(["scrap d1", "release 7"])
    expect output("plan").contains("Job 7, earpiece: from d2")
    expect output("done 7 earpiece").ends_with("Job 7 is waiting for display.")
  })
}

test "an inner part's own promise from an earlier plan stands" with scenarios {
  in_shop(() => {
    given(["add d1 phone-a", "add d2 phone-a", "need 7 phone-a earpiece", "plan"])
    given(["need 7 phone-a display"])
    expect output("plan").starts_with("Job 7, earpiece: from d1")
    expect output("done 7 display").ends_with("Job 7 is waiting for earpiece.")
    expect output("done 7").starts_with("Logged in d1:")
  })
}

test "a part comes with its assembly from any depth, and serves one need" with scenarios {
  in_shop(() => {
    lid = "part lid;part cam;inside lid;part lens;inside cam"
    hinges = "part left;inside lid;fits hinge;part right;inside lid;fits hinge"
    describe_m("{lid};{hinges}")
    given(["add d1 m", "missing d1 left", "need 7 m lens left right cam lid"])
    expect output("plan") == """
      Job 7, lens: comes with lid

      Job 7, left: comes with lid

      Job 7, right: no donor has one to offer
        d1's right is promised to job 7.

      Job 7, cam: comes with lid

      Job 7, lid: from d1 (untested, trust 80; lacks left)
        1. Remove lid.
        2. Take lid, with cam, lens, right.
      """
    expect refused("done 7 cam lens") == "job 7's cam comes with lid, so name that too"
    expect output("done 7").ends_with("Job 7 is waiting for right.")
  })
}

test "of two needs for one inner part, the shallower gets it, whatever is done first"
    with scenarios {
  in_shop(() => {
    describe_m("part lid;part cam;inside lid;part a;inside cam;fits led;part b;inside lid;fits led")
    given(["add d1 m", "pull d1 a", "need 7 m a b cam lid"])
    expect output("plan").contains("Job 7, b: comes with lid")
    expect output("done 7").ends_with("Job 7 is waiting for a.")
  })
}

test "an inner assembly is served before a part inside it that fits the same group" with scenarios {
  in_shop(() => {
    describe_m("part lid;part cam;inside lid;fits eye;part lens;inside cam;fits eye")
    given(["add d1 m", "add d2 m", "missing d1 lens", "failed d2 lid"])
    given(["need 7 m lid lens cam"])
    plan = output("plan")
    expect plan.contains("Job 7, lens: from d2") and plan.ends_with("Job 7, cam: comes with lid")
  })
}
