// Sheets that a later plan prints again, through refits, undo and saving.
import server/scenarios { read_file, run_command, write_file }
import ../main { describe_m, given, in_shop, in_shop_with_antenna_aside, output }

// A build that didn't keep reprinted sheets saved this. Jobs 1041 and 1042 were promised d2's
// antenna and port, and then the antenna was set aside.
const records_without_reprints: [u8] = embed "../golden/before-reprints.json"

// Jobs 1041, 1042 and 1043 were promised d2's antenna, port and battery. The antenna was set aside,
// and then their sheets were printed again.
const records_with_reprints: [u8] = embed "../golden/with-reprints.json"

const antenna_refitted = "Logged as refitted in d2: antenna."
const both_withdrawn = """
  Logged as refitted in d2: antenna.
  Job 1041 no longer has d2's antenna. To pick again, run plan.
  Job 1042 no longer has d2's port. To pick again, run plan.
  """

test "a refit withdraws a promise whose reprinted sheet it spoils, even in old records"
    with scenarios {
  in_shop_with_antenna_aside(() => {
    if each(false, true) { write_file("donors.json", records_without_reprints) }
    expect output("refit d2 antenna") == antenna_refitted
    given(["undo"])
    expect output("plan") == """
      Job 1041, antenna: from d2 (untested, trust 80)
        1. Take antenna (already set aside).

      Job 1042, port: from d2 (untested, trust 80)
        1. Remove port.
        2. Take port.
      """
    expect output("refit d2 antenna") == both_withdrawn
    given(["undo"])
    expect output("refit d2 antenna") == both_withdrawn
  })
}

test "a refit checks a sheet in between, though the first and the latest are still right"
    with scenarios {
  in_shop(() => {
    describe_m("part fan;part lid;destroys fan;part cell;inside lid;in-place;part board;after cell")
    given(["add d1 m", "need 7 m board"])
    first = output("plan")
    given(["pull d1 lid"])
    expect output("plan").ends_with("1. Remove board.\n  2. Take board.")
    given(["return d1 lid"])
    expect output("plan") == first
    expect output("refit d1 lid")
      .ends_with("Job 7 no longer has d1's board. To pick again, run plan.")
  })
}

test "a promise stands if all of its sheets are right, and a new one has no old sheets"
    with scenarios {
  in_shop_with_antenna_aside(() => {
    given(["open d2 camera", "plan"])
    expect output("refit d2 camera") == "Logged as refitted in d2: camera."
    given(["refit d2 antenna", "plan", "open d2 antenna"])
    expect output("refit d2 antenna") == antenna_refitted
  })
}

test "undo skips a plan that only reprints" with scenarios {
  in_shop_with_antenna_aside(() => {
    given(["plan"])
    expect output("undo") == "Undid: open d2 antenna"
  })
}

test "a reprinted sheet still counts once an earlier slip is undone" with scenarios {
  in_shop_with_antenna_aside(() => {
    slip = each("add d3 phone-a", "failed d2 coil", "open d2 camera")
    given([slip, "plan"])
    expect output("undo") == "Undid: {slip}"
    expect output("refit d2 antenna") == both_withdrawn
  })
}

test "a sheet is forgotten if undo takes back the work that it left out" with scenarios {
  in_shop_with_antenna_aside(() => {
    given(["plan", "undo", "open d2 antenna"])
    expect output("refit d2 antenna") == antenna_refitted
  })
}

test "records with reprinted sheets open with all of them, and keep them through undo"
    with scenarios {
  in_shop(() => {
    write_file("donors.json", records_with_reprints)
    expect output("impact d2 bottom") == """
      d2 is a phone-a. Damage: impact at bottom.
      Trust in d2's antenna is down to 75. To pick again, release job 1041.
      Trust in d2's port is down to 55. To pick again, release job 1042.
      Trust in d2's battery is down to 70. To pick again, release job 1043.
      """
    expect output("scrap d2") == """
      Scrapped d2.
      Job 1041 no longer has d2's antenna. To pick again, run plan.
      Job 1042 no longer has d2's port. To pick again, run plan.
      Job 1043 no longer has d2's battery. To pick again, run plan.
      """
    expect output("undo") == "Undid: scrap d2"
    expect output("release 1043") == """
      Job 1043 is waiting for battery.
      Job 1043 no longer has d2's battery. To pick again, run plan.
      """
    expect output("jobs") == """
      JOB   MODEL    PART     DONOR
      1041  phone-a  antenna  d2
      1042  phone-a  port     d2
      1043  phone-b  battery  -
      """
    expect output("list") == """
      DONOR  MODEL    USEFUL  PASSED  DAMAGE
      d1     phone-a  9       0       water at bottom
      d2     phone-a  9       1       impact at bottom
      b1     phone-b  3       0       none
      """
    expect output("refit d2 antenna") == both_withdrawn
  })
}

test "records are written back in the very form that they were read in" with scenarios {
  in_shop(() => {
    write_file("donors.json", records_with_reprints)
    given(["plan"])
    expect read_file("donors.json") == records_with_reprints.utf8_lossy()
  })
}

test "records that are edited so that a reprinted sheet is unsafe are refused" with scenarios {
  in_shop_with_antenna_aside(() => {
    given(["refit d2 antenna"])
    saved = read_file("donors.json") else panic("a promise was saved")
    sheet = each("[8]", "[0,2,8]", "[99]")
    write_file("donors.json", saved.replace(`8],"reprints":[]`, `8],"reprints":[` + sheet + "]"))
    result = run_command("plan")
    expect result.exit_code == 2 and result.stderr.contains("breaks a rule")
  })
}
