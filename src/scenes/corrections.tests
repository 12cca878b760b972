// Correcting a model that donors, jobs or the history already use.
import server/scenarios { read_file, write_file }
import ../main { describe_m, given, in_shop, lid_parts, output, output_describing_m, refused }

// The lap's lid is pulled from x before the model says what's in it.
fn in_shop_with_lid_pulled(scene: fn()) {
  in_shop(() => {
    flat = "model lap;part lid;part cam;part light;inside cam;part mic;part fan"
    nested = flat.replace("part cam", "part cam;inside lid").replace("mic", "mic;inside lid")
    write_file("flat.model", flat.replace(";", "\n"))
    write_file("nested.model", nested.replace(";", "\n"))
    given(["describe flat.model", "add x lap", "pull x lid", "open x mic"])
    scene()
  })
}

test "a corrected description keeps what's known, and withdraws the promises" with scenarios {
  in_shop(() => {
    given(["add d1 phone-a", "failed d1 port", "missing d1 display", "need 7 phone-a coil", "plan"])
    expect output("describe a.model") == "Described phone-a, with 11 parts."
    expect output("jobs").ends_with("coil  d1")

    text = read_file("a.model") else panic("it's on the machine")
    write_file(
      "a.model",
      text
        .replace("part screws", "part frame\npart screws")
        .replace("part camera", "part mesh\ninside earpiece\npart camera\ninside display"),
    )
    expect output("describe a.model")
      .ends_with("Job 7 no longer has d1's coil. To pick again, run plan.")
    shown = output("show d1")
    expect shown.contains("port        fitted  failed") and shown.contains("display     gone")
    expect shown.contains("frame       fitted") and shown.contains("mesh        gone")
    expect shown.contains("camera      gone")
  })
}

test "a job loses a part from another model once that no longer fits" with scenarios {
  in_shop(() => {
    given(["describe b.model", "add d1 phone-a", "need 7 phone-b battery", "plan"])
    write_file("b.model", "model phone-b\npart battery")
    given(["describe b.model"])
    expect output("plan") == "Job 7, battery: no donor has one to offer"
  })
}

test "a description can't drop what the records mention" with scenarios {
  in_shop(() => {
    write_file("old.model", "model m\narea top\npart a\npart b")
    write_file("no-b.model", "model m\narea top\npart a")
    write_file("no-top.model", "model m\npart a\npart b")
    given(["describe old.model", "add d1 m", "water d1 top", "need 7 m b"])
    expect refused("describe no-top.model")
      == "area top can't be dropped, since donor d1 is damaged there"
    expect refused("describe no-b.model")
      == "part b can't be dropped, since donor d1 has a record of it"
    given(["scrap d1"])
    expect refused("describe no-b.model")
      == "part b can't be dropped, since job 7 is waiting for it"
    given(["cancel 7", "describe no-b.model"])
  })
}

test "a part that turns out to have left with its assembly is gone, unless it was set aside"
    with scenarios {
  in_shop_with_lid_pulled(() => {
    given(["add y lap"])
    expect output("describe nested.model") == """
      Described lap, with 5 parts.
      Now gone from x: cam, light.
      """
    expect output("show x") == """
      x is a lap. Damage: none.
      PART   PLACE      CONDITION  TRUST  JOB
      lid    gone
      cam    gone
      light  gone
      mic    set aside  untested   80
      fan    fitted     untested   80
      """
    given(["scrap y", "need 7 lap cam"])
    expect output("plan") == "Job 7, cam: no donor has one to offer"
  })
}

test "a correction lists the lost parts by donor, before the lost promises" with scenarios {
  in_shop_with_lid_pulled(() => {
    given(["add a lap", "missing a lid light", "need 7 lap cam", "plan"])
    expect output("describe nested.model") == """
      Described lap, with 5 parts.
      Now gone from x: cam, light.
      Now gone from a: cam, mic.
      Job 7 no longer has x's cam. To pick again, run plan.
      """
  })
}

test "a part that's really still there is kept by undo, open and correcting again" with scenarios {
  in_shop_with_lid_pulled(() => {
    given(["describe nested.model", "undo", "open x cam"])
    expect output("describe nested.model") == "Described lap, with 5 parts."
    expect output("steps x cam") == "  1. Take cam (already set aside), with light."
  })
}

test "a part that turns out to have left in an assembly comes back with it" with scenarios {
  in_shop(() => {
    describe_m("part display;part earpiece")
    given(["add d1 m", "failed d1 earpiece", "pull d1 display", "need 7 m display"])
    nested = "part display;part earpiece;inside display;part sensor;inside display"
    expect output_describing_m(nested) == "Described m, with 3 parts.\nNow gone from d1: earpiece."
    expect output("return d1 display") == "Back in d1: display, with earpiece, sensor."
    expect output("plan") == """
      Job 7, display: no donor has one to offer
        d1's display has earpiece inside, which failed a test.
      """
  })
}

test "a row that a correction adds has the assembly's job and goes last, even after a scrap"
    with scenarios {
  in_shop(() => {
    describe_m("part lid;part fan;part cam")
    given(["add d1 m", "add d2 m", "pull d2 lid", "need 7 m lid", "plan", "done 7", "pull d1 fan"])
    describe_m("part lid;part fan;part blade;inside fan;part cam;inside lid;part lens;inside cam")
    given(["pull d2 fan"])
    if each(false, true) { given(["scrap d2"]) }
    expect output("history") == """
      DONOR  PART   JOB  STATUS
      d2     lid    -    out
      d1     lid    7    out
      d1     fan    -    out
      d1     blade  -    out
      d1     cam    7    out
      d1     lens   7    out
      d2     cam    -    out
      d2     lens   -    out
      d2     fan    -    out
      d2     blade  -    out
      """
    expect output("reject d1 cam") == "Back in d1: cam, with lens.\nLogged as failed in d1: cam."
    expect output("reject d1 lid").ends_with("Job 7 is waiting for lid.")
  })
}

test "a correction adds no row for a part that was gone already, or whose assembly is only missing"
    with scenarios {
  in_shop(() => {
    describe_m("part lid;part cam;inside lid;part lens;part mic;part fan")
    given(["add d1 m", "missing d1 cam mic", "pull d1 lid", "pull d1 fan"])
    history = output("history")
    describe_m("{lid_parts};part fan;inside lid")
    expect output("history") == history
    expect output("return d1 lid") == "Back in d1: lid."
  })
}

test "today's model says what comes back, of all that has left in the handover" with scenarios {
  in_shop(() => {
    describe_m("{lid_parts};part fan")
    given(["add d1 m", "pull d1 lid"])
    describe_m(
      "part mic;part lid;part ring;inside lid;part lens;inside ring;part cam;inside lid"
        + ";part fan;inside lid"
    )
    expect output("return d1 lid") == "Back in d1: lid, with ring, lens, cam, fan."
    expect output("show d1").ends_with("""
      mic   gone
      lid   set aside  untested   80
      ring  in lid     untested   80
      lens  in ring    untested   80
      cam   in lid     untested   80
      fan   in lid     untested   80
      """)
    expect output("return d1 mic") == "Back in d1: mic."
    expect output("show d1").contains("mic   set aside")
  })
}

test "a part comes back set aside if its own assembly is now one that's missing" with scenarios {
  in_shop(() => {
    describe_m("part lid;part ring;part lens;inside lid")
    given(["add d1 m", "missing d1 ring", "pull d1 lid"])
    describe_m("part lid;part ring;inside lid;part lens;inside ring")
    expect output("return d1 lid") == "Back in d1: lid, with lens."
    expect output("show d1").ends_with("ring  gone\nlens  set aside  untested   80")
  })
}
