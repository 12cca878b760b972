// Logging donors, their test results and their damage.
import server/scenarios { run_command }
import ../main { given, in_shop, output, refused }

test "a donor remembers what's left in it and what works" with scenarios {
  in_shop(() => {
    given(["add D1 phone-a", "add d2 phone-a", "failed d1 port", "broke d1 back-glass"])
    expect output("passed d1 Battery camera") == "Logged as passed in d1: battery, camera."
    given(["missing d1 board", "missing d2 display"])
    expect output("show d1") == """
      d1 is a phone-a. Damage: none.
      PART        PLACE       CONDITION   TRUST  JOB
      screws      fitted      consumable
      seal        fitted      consumable
      display     fitted      untested    80
      earpiece    in display  untested    80
      battery     fitted      passed      100
      camera      fitted      passed      100
      board       gone
      antenna     fitted      untested    80
      port        fitted      failed
      back-glass  fitted      destroyed
      coil        fitted      untested    80
      """
    expect output("list") == """
      DONOR  MODEL    USEFUL  PASSED  DAMAGE
      d1     phone-a  6       2       none
      d2     phone-a  7       0       none
      """
    expect refused("passed d2 earpiece") == "d2's earpiece is gone"
    given(["scrap d1", "scrap d2"])
    expect output("list") == "There are no donors."
  })
}

test "a command that names the wrong thing changes nothing" with scenarios {
  in_shop(() => {
    given(["add d1 phone-a"])
    expect refused("add D1 phone-a") == "there's already a donor d1"
    expect refused("add d2 phone-z") == "there's no model phone-z"
    expect refused(each("show d2", "scrap d2", "failed d2 port")) == "there's no donor d2"
    expect refused("failed d1 port antena") == "phone-a has no part antena"
    expect run_command("add 'd 2' phone-a").exit_code == 2
  })
}

test "a part that failed or is destroyed can't pass" with scenarios {
  in_shop(() => {
    given(["add d1 phone-a", "passed d1 port", "failed d1 port", "broke d1 coil"])
    expect refused("passed d1 port") == "d1's port has failed a test, so it can't pass"
    expect refused("passed d1 coil") == "d1's coil is destroyed, so it can't pass"
  })
}

test "damage is remembered, and lowers the trust in the parts near it" with scenarios {
  in_shop(() => {
    given(["add d1 phone-a", "water d1 bottom", "water d1 bottom"])
    expect output("show d1").contains("port        fitted      untested    45")
    expect output("show d1").contains("battery     fitted      untested    60")
    expect output("show d1").contains("camera      fitted      untested    80")
    expect output("impact d1") == "d1 is a phone-a. Damage: water at bottom, impact all over."
    expect refused("water d1 top left") == "phone-a has no area left"
  })
}
