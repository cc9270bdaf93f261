// How a later visit settles a defect or a blocked view, and which repairs are refused.
import server/scenarios
import ../main { clear, not_clear, refused, run }
import ./messages

test "a flue is clear once its defect is repaired and its attic seen, and keeps its history"
    with scenarios {
  records = """
    Property: 14 Mill Lane
    Visit: 2027-01-06 by Inspector A
    Hearth | satisfactory | swept
    Bedroom run | defective | liner cracked 2 m up
    Attic run | inaccessible | the hatch was locked

    Visit: 2027-01-20 by Inspector B
    Bedroom run | repaired | defective liner replaced
    Attic run | satisfactory
    """

  expected = """
    FLUE INSPECTION REPORT

    Property: 14 Mill Lane
    Visit: 2027-01-06 by Inspector A
    Visit: 2027-01-20 by Inspector B

    Verdict: CLEAR

    Reasons:
      - Every required section was fully seen, and every recorded defect was repaired.
      - Last fully seen on 2027-01-06, before the latest visit: Hearth
      - Last fully seen on 2027-01-06, before the latest visit: Bedroom run

    DEFECTIVE - a fault was found
      (none)

    INACCESSIBLE - not fully seen, so a fault can't be ruled out
      (none)

    UNRECORDED - missing from the survey, so a fault can't be ruled out
      (none)

    REPAIRED - a fault was found, and has been put right
      Bedroom run
        2027-01-06 (repaired 2027-01-20): Defect: liner cracked 2 m up
        2027-01-20: Repaired: defective liner replaced

    SATISFACTORY - fully seen, and no fault was found
      Hearth
        2027-01-06: Fully seen, and no fault was found. Note: swept
      Attic run
        2027-01-06 (seen 2027-01-20): Could not be seen. What blocked the view: the hatch was locked
        2027-01-20: Fully seen, and no fault was found.

    """

  expect run("Hearth\nBedroom run\nAttic run\n", records) == clear(expected)
}

test "a return visit may settle one view, and find another blocked" with scenarios {
  records = """
    VISIT:  2028-02-28  BY  Inspector   A
    Hearth | satisfactory
    Loft | partly seen
    Attic run | inaccessible | the hatch was locked
    visit: 2028-02-29 by Inspector A
    Visit: 2028-03-01 by Inspector B
    hearth | inaccessible | boarded over
    Loft | satisfactory
    Loft | partly seen | boxes in the way
    Attic run | defective | mortar missing
    """

  expected = """
    FLUE INSPECTION REPORT

    Visit: 2028-02-28 by Inspector A
    Visit: 2028-02-29 by Inspector A
    Visit: 2028-03-01 by Inspector B

    Verdict: NOT CLEAR - defective, and the survey is incomplete

    Reasons:
      - Defect found: Attic run
      - Could not be seen: Hearth
      - Only partly seen: Loft
      - No survey record: Pot

    DEFECTIVE - a fault was found
      Attic run
        2028-02-28 (seen 2028-03-01): Could not be seen. What blocked the view: the hatch was locked
        2028-03-01: Defect: mortar missing

    INACCESSIBLE - not fully seen, so a fault can't be ruled out
      Hearth
        2028-02-28: A record that reported no problem is overruled.
        2028-03-01: Could not be seen. What blocked the view: boarded over
      Loft
        2028-02-28: Only partly seen. What blocked the view was not noted.
        2028-03-01: A record that reported no problem is overruled.
        2028-03-01: Only partly seen. What blocked the view: boxes in the way

    UNRECORDED - missing from the survey, so a fault can't be ruled out
      Pot

    SATISFACTORY - fully seen, and no fault was found
      (none)

    """

  expect run("Hearth\nLoft\nAttic run\nPot\n", records) == not_clear(expected)
}

test "a sound record doesn't settle a defect, nor a repair a blocked view" with scenarios {
  records = """
    Visit: 2027-01-06 by Inspector A
    Bedroom run | defective | liner cracked
    Bend | defective | open joint
    Bend | partly seen | a nest stopped the camera
    Visit: 2027-01-20 by Inspector A
    Bedroom run | satisfactory | looks sound
    Bend | repaired
    """

  expected = """
    FLUE INSPECTION REPORT

    Visit: 2027-01-06 by Inspector A
    Visit: 2027-01-20 by Inspector A

    Verdict: NOT CLEAR - defective, and the survey is incomplete

    Reasons:
      - Defect found: Bedroom run
      - Only partly seen: Bend

    DEFECTIVE - a fault was found
      Bedroom run
        2027-01-06: Defect: liner cracked
        2027-01-20: A record that reported no problem is overruled. Its note: looks sound

    INACCESSIBLE - not fully seen, so a fault can't be ruled out
      Bend
        2027-01-06 (repaired 2027-01-20): Defect: open joint
        2027-01-06: Only partly seen. What blocked the view: a nest stopped the camera
        2027-01-20: Repaired: no details were noted

    UNRECORDED - missing from the survey, so a fault can't be ruled out
      (none)

    SATISFACTORY - fully seen, and no fault was found
      (none)

    """

  expect run("Bedroom run\nBend\n", records) == not_clear(expected)
}

test "a fault that remains after one repair is settled by the next" with scenarios {
  records = """
    Visit: 2027-01-06 by Inspector A
    Child's room | satisfactory
    Child's room | defective | two cracks
    Pot | satisfactory
    Cowl | defective | loose
    Visit: 2027-02-01 by Inspector A
    Child’s room | defective | the upper crack remains
    Child’s room | Repaired | lower crack sealed
    Pot | partly seen | ice on the roof
    Cowl | repaired | refitted
    Cowl | repaired | new strap
    Visit: 2027-03-01 by Inspector B
    Child's room | repaired | upper crack sealed
    Child's room | satisfactory | smoke test passed
    Pot | satisfactory
    """

  expected = """
    FLUE INSPECTION REPORT

    Visit: 2027-01-06 by Inspector A
    Visit: 2027-02-01 by Inspector A
    Visit: 2027-03-01 by Inspector B

    Verdict: CLEAR

    Reasons:
      - Every required section was fully seen, and every recorded defect was repaired.

    DEFECTIVE - a fault was found
      (none)

    INACCESSIBLE - not fully seen, so a fault can't be ruled out
      (none)

    UNRECORDED - missing from the survey, so a fault can't be ruled out
      (none)

    REPAIRED - a fault was found, and has been put right
      Child's room
        2027-01-06: A record that reported no problem is overruled.
        2027-01-06 (repaired 2027-02-01): Defect: two cracks
        2027-02-01 (repaired 2027-03-01): Defect: the upper crack remains
        2027-02-01: Repaired: lower crack sealed
        2027-03-01: Repaired: upper crack sealed
        2027-03-01: Fully seen, and no fault was found. Note: smoke test passed
      Cowl (not on the required list)
        2027-01-06 (repaired 2027-02-01): Defect: loose
        2027-02-01: Repaired: refitted
        2027-02-01: Repaired: new strap

    SATISFACTORY - fully seen, and no fault was found
      Pot
        2027-01-06: Fully seen, and no fault was found.
        2027-02-01 (seen 2027-03-01): Only partly seen. What blocked the view: ice on the roof
        2027-03-01: Fully seen, and no fault was found.

    """

  expect run("Child's room\nPot\n", records) == clear(expected)
}

test "a defect can't be repaired at the visit that found it" with scenarios {
  records = """
    Visit: 2027-01-06 by Inspector A
    Pot | defective | loose cowl
    Pot | repaired | cowl refitted
    """

  expect run("Pot\n", records)
    == refused(["survey:3: {messages.nothing_to_repair}: \"Pot | repaired | cowl refitted\""])
}

test "a defect can't be repaired again once it's settled" with scenarios {
  records = """
    Visit: 2025-01-06 by Inspector A
    Pot | defective | loose cowl
    Visit: 2026-01-06 by Inspector A
    Pot | repaired | refitted
    Visit: 2027-01-06 by Inspector A
    Pot | repaired | refitted again

    """

  expect run("Pot\n", records)
    == refused(["survey:6: {messages.nothing_to_repair}: \"Pot | repaired | refitted again\""])
}
