// Planning for the waiting jobs, and keeping their promises until they are done.
import server/scenarios
import ../main { describe_m, given, in_shop, output, refused }

test "a job is for one model's parts" with scenarios {
  in_shop(() => {
    given(["describe b.model", "need 7 phone-a port"])
    expect output("need 7 phone-a coil port") == "Job 7 is waiting for port, coil."
    expect refused("need 7 phone-b coil") == "job 7 is for a phone-a"
    expect refused("need 8 phone-a lens") == "phone-a has no part lens"
    expect refused("need 8 phone-a seal").starts_with("seal is a consumable")
    expect refused("cancel 7 camera") == "job 7 isn't waiting for camera"
    expect refused("release 8") == "there's no waiting job 8"
  })
}

test "a plan names a donor and the steps for each repair, or says why it can't" with scenarios {
  in_shop(() => {
    expect output("plan") == "No repairs are waiting."
    given(["describe b.model", "add b1 phone-b", "add a1 phone-a", "add a2 phone-a"])
    given(["failed a2 battery", "need 7 phone-b battery", "need 8 phone-a battery"])
    given(["need 9 phone-a battery"])
    plan = """
      Job 7, battery: from a1 (untested, trust 80)
        1. Remove screws.
        2. Remove display. This destroys seal.
        3. Remove battery.
        4. Take battery.

      Job 8, battery: from b1 (untested, trust 80)
        1. Remove display.
        2. Remove battery. This destroys coil.
        3. Take battery.

      Job 9, battery: no donor has one to offer
        b1's battery is promised to job 8.
        a1's battery is promised to job 7.
        a2's battery failed a test.
      """
    expect output("plan") == plan
    expect output("plan") == plan
    expect output("show a1").contains("battery     fitted      untested    80     7")
    expect output("jobs") == """
      JOB  MODEL    PART     DONOR
      7    phone-b  battery  a1
      8    phone-a  battery  b1
      9    phone-a  battery  -
      """
  })
}

test "parts with one name aren't interchangeable unless they fit one group" with scenarios {
  in_shop(() => {
    given(["describe b.model", "add b1 phone-b", "need 7 phone-a display"])
    expect output("plan") == "Job 7, display: no donor has one to offer"
  })
}

test "a promise stands when a better donor comes, until it's released" with scenarios {
  in_shop(() => {
    given(["add d1 phone-a", "water d1", "missing d1 earpiece", "need 7 phone-a display", "plan"])
    given(["add d2 phone-a"])
    expect output("plan")
      .starts_with("Job 7, display: from d1 (untested, trust 45, doubtful; lacks earpiece)")
    given(["release 7"])
    expect output("plan").starts_with("Job 7, display: from d2 (untested, trust 80)")
  })
}

test "a promised part can't be pulled, alone or in its assembly, until its job lets go"
    with scenarios {
  in_shop(() => {
    given(["add d1 phone-a", "need 7 phone-a earpiece camera", "plan"])
    expect refused(each("pull d1 earpiece", "steps d1 earpiece"))
      == "d1's earpiece is promised to job 7"
    expect refused("pull d1 display") == "d1's display has a part inside that's promised to job 7"
    expect output("cancel 7 earpiece") == "Job 7 is waiting for camera."
    given(["pull d1 display"])
    expect output("cancel 7") == "Job 7 is closed."
    given(["pull d1 camera"])
  })
}

test "a job that's done takes its parts, and shortens the steps for the next" with scenarios {
  in_shop(() => {
    given(["add d1 phone-a", "need 7 phone-a antenna", "need 8 phone-a port display", "plan"])
    expect output("done 8") == """
      Logged in d1:
        1. Remove screws.
        2. Remove display. This destroys seal. Keep display safe for job 8.
        3. Remove battery.
        4. Remove antenna. Keep antenna safe for job 7.
        5. Remove port.
        6. Take port.
      Logged in d1:
        1. Take display (already set aside), with earpiece.
      Job 8 is closed.
      """
    expect output("plan") == """
      Job 7, antenna: from d1 (untested, trust 80)
        1. Take antenna (already set aside).
      """
    expect output("show d1").contains("earpiece    gone")
  })
}

test "only what was promised can be done" with scenarios {
  in_shop(() => {
    given(["add d1 phone-a", "failed d1 port", "need 7 phone-a port camera coil"])
    expect refused("done 7") == "job 7 has no promise for port, camera, coil: run plan first"
    given(["plan"])
    expect refused("done 7 port camera") == "job 7 has no promise for port: run plan first"
    expect output("done 7 coil").ends_with("Job 7 is waiting for port, camera.")
    expect output("done 7").ends_with("Job 7 is waiting for port.")
  })
}

test "nothing is destroyed to get at a part that's already out" with scenarios {
  in_shop(() => {
    flex = "part flex;destroys clip;part mic;inside flex;part clip;after flex"
    describe_m("part port;destroys flex mic;{flex}")
    given(["add d1 m", "need 7 m port"])
    expect output("plan").contains("1. Remove flex. This destroys clip.")

    // The flex is no longer worth saving, so the port comes out by a shorter route.
    given(["failed d1 flex mic", "open d1 port"])
    expect output("plan").ends_with("trust 80)\n  1. Take port (already set aside).")
    given(["done 7"])
    expect output("show d1").contains("clip  fitted   untested")
  })
}

test "the technician is told when a job loses its part, and the next plan replaces it"
    with scenarios {
  in_shop(() => {
    given(["add d1 phone-a", "add d2 phone-a", "need 7 phone-a display", "plan"])
    command = each("failed d1 earpiece", "broke d1 display", "missing d1 display", "scrap d1")
    expect output(command).ends_with("Job 7 no longer has d1's display. To pick again, run plan.")
    expect output("plan").starts_with("Job 7, display: from d2")
    expect output("water d2 top")
      .ends_with("Trust in d2's display is down to 45. To pick again, release job 7.")
  })
}

test "a promised assembly is as exposed as a part that's lifted out, and still goes with it"
    with scenarios {
  in_shop(() => {
    describe_m("area top;area low;part case;at top;part cell;inside case;in-place;at low")
    given(["add d1 m", "water d1 low", "need 7 m case", "plan", "open d1 cell"])
    expect output("plan").starts_with("Job 7, case: from d1 (untested, trust 45, doubtful)")
    expect output("impact d1 low")
      .ends_with("Trust in d1's case is down to 20. To pick again, release job 7.")
  })
}
