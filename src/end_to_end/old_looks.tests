// A clear flue's reasons name each required section that the latest visit didn't fully see.
import server/scenarios
import ../main { clear, not_clear, run, run_short }

test "a clear flue's reasons name a section that the latest visit missed" with scenarios {
  records = """
    Visit: 2017-01-05 by Inspector A
    Loft | satisfactory
    Hearth | satisfactory
    Visit: 2027-01-05 by Inspector B
    Hearth | satisfactory
    """

  expected = """
    FLUE INSPECTION REPORT

    Visit: 2017-01-05 by Inspector A
    Visit: 2027-01-05 by Inspector B

    Verdict: CLEAR

    Reasons:
      - Every required section was fully seen, and no defect was recorded.
      - Last fully seen on 2017-01-05, before the latest visit: Loft

    DEFECTIVE - a fault was found
      (none)

    INACCESSIBLE - not fully seen, so a fault can't be ruled out
      (none)

    UNRECORDED - missing from the survey, so a fault can't be ruled out
      (none)

    SATISFACTORY - fully seen, and no fault was found
      Loft
        2017-01-05: Fully seen, and no fault was found.
      Hearth
        2017-01-05: Fully seen, and no fault was found.
        2027-01-05: Fully seen, and no fault was found.

    """

  expect run("Loft\nHearth\n", records) == clear(expected)
}

test "a visit with no records misses every required section, and a repair isn't a look"
    with scenarios {
  records = """
    Visit: 2025-01-06 by Inspector A
    Hearth | satisfactory
    Loft | defective | crack
    Pot | inaccessible | no ladder
    Shed | satisfactory
    Visit: 2026-01-06 by Inspector A
    POT | satisfactory
    Loft | repaired | relined
    Visit: 2027-01-05 by Inspector B
    """

  expected = """
    FLUE INSPECTION REPORT

    Visit: 2025-01-06 by Inspector A
    Visit: 2026-01-06 by Inspector A
    Visit: 2027-01-05 by Inspector B

    Verdict: CLEAR

    Reasons:
      - Every required section was fully seen, and every recorded defect was repaired.
      - Last fully seen on 2026-01-06, before the latest visit: Pot
      - Last fully seen on 2025-01-06, before the latest visit: Loft
      - Last fully seen on 2025-01-06, before the latest visit: Hearth

    DEFECTIVE - a fault was found
      (none)

    INACCESSIBLE - not fully seen, so a fault can't be ruled out
      (none)

    UNRECORDED - missing from the survey, so a fault can't be ruled out
      (none)

    REPAIRED - a fault was found, and has been put right
      Loft
        2025-01-06 (repaired 2026-01-06): Defect: crack
        2026-01-06: Repaired: relined

    SATISFACTORY - fully seen, and no fault was found
      Pot
        2025-01-06 (seen 2026-01-06): Could not be seen. What blocked the view: no ladder
        2026-01-06: Fully seen, and no fault was found.
      Hearth
        2025-01-06: Fully seen, and no fault was found.
      Shed (not on the required list)
        2025-01-06: Fully seen, and no fault was found.

    """

  expect run_short("Pot\nLoft\nHearth\n", records) == clear(expected)
}

test "the reasons for NOT CLEAR don't name a section that the latest visit missed" with scenarios {
  records = """
    Visit: 2026-01-06 by Inspector A
    Loft | satisfactory
    Hearth | satisfactory
    Visit: 2027-01-05 by Inspector A
    Hearth | defective | back plate split
    """

  expected = """
    FLUE INSPECTION REPORT

    Visit: 2026-01-06 by Inspector A
    Visit: 2027-01-05 by Inspector A

    Verdict: NOT CLEAR - defective

    Reasons:
      - Defect found: Hearth

    DEFECTIVE - a fault was found
      Hearth
        2026-01-06: A record that reported no problem is overruled.
        2027-01-05: Defect: back plate split

    INACCESSIBLE - not fully seen, so a fault can't be ruled out
      (none)

    UNRECORDED - missing from the survey, so a fault can't be ruled out
      (none)

    SATISFACTORY - fully seen, and no fault was found
      Loft
        2026-01-06: Fully seen, and no fault was found.

    """

  expect run("Loft\nHearth\n", records) == not_clear(expected)
}
