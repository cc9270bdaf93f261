// What --short leaves out, what it keeps, and when it changes nothing.
import server/scenarios
import ../main { clear, not_clear, refused, run, run_short }
import ./messages

test "only --short leaves out a sound flue's earlier visits" with scenarios {
  records = """
    Property: 14 Mill Lane
    Visit: 2025-01-08 by Inspector A
    Hearth | satisfactory | swept
    Attic run | satisfactory
    Visit: 2026-01-07 by Inspector A
    Hearth | satisfactory
    Attic run | satisfactory | light soot
    Visit: 2027-01-06 by Inspector B
    Attic run | satisfactory
    Hearth | satisfactory | swept, and the damper works
    """

  expected = """
    FLUE INSPECTION REPORT

    Property: 14 Mill Lane
    Visit: 2025-01-08 by Inspector A
    Visit: 2026-01-07 by Inspector A
    Visit: 2027-01-06 by Inspector B

    Verdict: CLEAR

    Reasons:
      - Every required section was fully seen, and no defect was recorded.

    DEFECTIVE - a fault was found
      (none)

    INACCESSIBLE - not fully seen, so a fault can't be ruled out
      (none)

    UNRECORDED - missing from the survey, so a fault can't be ruled out
      (none)

    SATISFACTORY - fully seen, and no fault was found
      Hearth
        2027-01-06: Fully seen, and no fault was found. Note: swept, and the damper works
      Attic run
        2027-01-06: Fully seen, and no fault was found.

    This is a short report. Earlier records left out: 4

    """

  full = """
    FLUE INSPECTION REPORT

    Property: 14 Mill Lane
    Visit: 2025-01-08 by Inspector A
    Visit: 2026-01-07 by Inspector A
    Visit: 2027-01-06 by Inspector B

    Verdict: CLEAR

    Reasons:
      - Every required section was fully seen, and no defect was recorded.

    DEFECTIVE - a fault was found
      (none)

    INACCESSIBLE - not fully seen, so a fault can't be ruled out
      (none)

    UNRECORDED - missing from the survey, so a fault can't be ruled out
      (none)

    SATISFACTORY - fully seen, and no fault was found
      Hearth
        2025-01-08: Fully seen, and no fault was found. Note: swept
        2026-01-07: Fully seen, and no fault was found.
        2027-01-06: Fully seen, and no fault was found. Note: swept, and the damper works
      Attic run
        2025-01-08: Fully seen, and no fault was found.
        2026-01-07: Fully seen, and no fault was found. Note: light soot
        2027-01-06: Fully seen, and no fault was found.

    """

  expect run_short("Hearth\nAttic run\n", records) == clear(expected)
  expect run("Hearth\nAttic run\n", records) == clear(full)
}

test "a section's last visit may be earlier than the survey's" with scenarios {
  records = """
    Visit: 2025-01-08 by Inspector A
    Hearth | satisfactory
    Child's room | satisfactory
    Cowl | satisfactory | newly fitted
    Visit: 2026-01-07 by Inspector A
    CHILD’S ROOM | satisfactory | smoke test passed
    Visit: 2027-01-06 by Inspector B
    """

  expected = """
    FLUE INSPECTION REPORT

    Visit: 2025-01-08 by Inspector A
    Visit: 2026-01-07 by Inspector A
    Visit: 2027-01-06 by Inspector B

    Verdict: NOT CLEAR - the survey is incomplete

    Reasons:
      - No survey record: Chimney pot

    DEFECTIVE - a fault was found
      (none)

    INACCESSIBLE - not fully seen, so a fault can't be ruled out
      (none)

    UNRECORDED - missing from the survey, so a fault can't be ruled out
      Chimney pot

    SATISFACTORY - fully seen, and no fault was found
      Hearth
        2025-01-08: Fully seen, and no fault was found.
      Child's room
        2026-01-07: Fully seen, and no fault was found. Note: smoke test passed
      Cowl (not on the required list)
        2025-01-08: Fully seen, and no fault was found. Note: newly fitted

    This is a short report. Earlier records left out: 1

    """

  expect run_short("Hearth\nChild's room\nChimney pot\n", records) == not_clear(expected)
}

test "a short report has every record of a section's last visit" with scenarios {
  records = """
    Visit: 2026-01-07 by Inspector A
    Hearth | satisfactory
    Bedroom run | satisfactory
    Bedroom run | satisfactory | camera run
    Attic run | satisfactory
    Visit: 2027-01-06 by Inspector B
    Hearth | satisfactory
    Bedroom run | satisfactory | smoke test passed
    Attic run | inaccessible | the hatch was locked
    Bedroom run | defective | liner cracked 2 m up
    Bedroom run | partly seen | a nest stopped the camera
    """

  expected = """
    FLUE INSPECTION REPORT

    Visit: 2026-01-07 by Inspector A
    Visit: 2027-01-06 by Inspector B

    Verdict: NOT CLEAR - defective, and the survey is incomplete

    Reasons:
      - Defect found: Bedroom run
      - Could not be seen: Attic run
      - Only partly seen: Bedroom run

    DEFECTIVE - a fault was found
      Bedroom run
        2027-01-06: A record that reported no problem is overruled. Its note: smoke test passed
        2027-01-06: Defect: liner cracked 2 m up
        2027-01-06: Only partly seen. What blocked the view: a nest stopped the camera

    INACCESSIBLE - not fully seen, so a fault can't be ruled out
      Attic run
        2027-01-06: Could not be seen. What blocked the view: the hatch was locked

    UNRECORDED - missing from the survey, so a fault can't be ruled out
      (none)

    SATISFACTORY - fully seen, and no fault was found
      Hearth
        2027-01-06: Fully seen, and no fault was found.

    This is a short report. Earlier records left out: 4

    """

  expect run_short("Hearth\nBedroom run\nAttic run\n", records) == not_clear(expected)
}

test "a short report keeps each earlier defect, blocked view and repair" with scenarios {
  records = """
    Visit: 2025-01-08 by Inspector A
    Bedroom run | defective | liner cracked
    Bend | defective | open joint
    Bend | partly seen | a nest stopped the camera
    Attic run | inaccessible | the hatch was locked
    Cowl | defective | loose
    Visit: 2026-01-07 by Inspector A
    Bedroom run | satisfactory
    Attic run | satisfactory
    Cowl | repaired | refitted
    Visit: 2027-01-06 by Inspector B
    Bedroom run | satisfactory | looks sound
    Bend | repaired | joint sealed
    Attic run | satisfactory
    Cowl | satisfactory
    """

  expected = """
    FLUE INSPECTION REPORT

    Visit: 2025-01-08 by Inspector A
    Visit: 2026-01-07 by Inspector A
    Visit: 2027-01-06 by Inspector B

    Verdict: NOT CLEAR - defective, and the survey is incomplete

    Reasons:
      - Defect found: Bedroom run
      - Only partly seen: Bend

    DEFECTIVE - a fault was found
      Bedroom run
        2025-01-08: Defect: liner cracked
        2027-01-06: A record that reported no problem is overruled. Its note: looks sound

    INACCESSIBLE - not fully seen, so a fault can't be ruled out
      Bend
        2025-01-08 (repaired 2027-01-06): Defect: open joint
        2025-01-08: Only partly seen. What blocked the view: a nest stopped the camera
        2027-01-06: Repaired: joint sealed

    UNRECORDED - missing from the survey, so a fault can't be ruled out
      (none)

    REPAIRED - a fault was found, and has been put right
      Cowl (not on the required list)
        2025-01-08 (repaired 2026-01-07): Defect: loose
        2026-01-07: Repaired: refitted
        2027-01-06: Fully seen, and no fault was found.

    SATISFACTORY - fully seen, and no fault was found
      Attic run
        2025-01-08 (seen 2026-01-07): Could not be seen. What blocked the view: the hatch was locked
        2027-01-06: Fully seen, and no fault was found.

    This is a short report. Earlier records left out: 2

    """

  expect run_short("Bedroom run\nBend\nAttic run\n", records) == not_clear(expected)
}

test "a short report keeps an old repair, with its note" with scenarios {
  records = """
    Visit: 2024-01-05 by Inspector A
    Loft | satisfactory | swept
    Visit: 2025-01-06 by Inspector A
    Loft | defective | crack
    Loft | partly seen | nest at the top
    Visit: 2026-01-05 by Inspector A
    Loft | repaired | temporary patch, reline by 2028
    Loft | satisfactory
    Visit: 2027-01-05 by Inspector A
    Loft | satisfactory
    """

  expected = """
    FLUE INSPECTION REPORT

    Visit: 2024-01-05 by Inspector A
    Visit: 2025-01-06 by Inspector A
    Visit: 2026-01-05 by Inspector A
    Visit: 2027-01-05 by Inspector A

    Verdict: CLEAR

    Reasons:
      - Every required section was fully seen, and every recorded defect was repaired.

    DEFECTIVE - a fault was found
      (none)

    INACCESSIBLE - not fully seen, so a fault can't be ruled out
      (none)

    UNRECORDED - missing from the survey, so a fault can't be ruled out
      (none)

    REPAIRED - a fault was found, and has been put right
      Loft
        2025-01-06 (repaired 2026-01-05): Defect: crack
        2025-01-06 (seen 2026-01-05): Only partly seen. What blocked the view: nest at the top
        2026-01-05: Repaired: temporary patch, reline by 2028
        2027-01-05: Fully seen, and no fault was found.

    SATISFACTORY - fully seen, and no fault was found
      (none)

    This is a short report. Earlier records left out: 2

    """

  expect run_short("Loft\n", records) == clear(expected)
}

test "a short report that leaves nothing out adds nothing" with scenarios {
  records = """
    Visit: 2026-12-30 by Inspector A
    Hearth | satisfactory | swept
    Visit: 2027-01-06 by Inspector A
    Attic run | satisfactory
    """

  expected = """
    FLUE INSPECTION REPORT

    Visit: 2026-12-30 by Inspector A
    Visit: 2027-01-06 by Inspector A

    Verdict: CLEAR

    Reasons:
      - Every required section was fully seen, and no defect was recorded.
      - Last fully seen on 2026-12-30, before the latest visit: Hearth

    DEFECTIVE - a fault was found
      (none)

    INACCESSIBLE - not fully seen, so a fault can't be ruled out
      (none)

    UNRECORDED - missing from the survey, so a fault can't be ruled out
      (none)

    SATISFACTORY - fully seen, and no fault was found
      Hearth
        2026-12-30: Fully seen, and no fault was found. Note: swept
      Attic run
        2027-01-06: Fully seen, and no fault was found.

    """

  expect run_short("Hearth\nAttic run\n", records) == clear(expected)
}

test "--short changes nothing if there are no visits" with scenarios {
  records = """
    Property: 14 Mill Lane
    Hearth | satisfactory | swept
    Hearth | satisfactory | the damper works
    Attic run | satisfactory
    """

  expected = """
    FLUE INSPECTION REPORT

    Property: 14 Mill Lane

    Verdict: CLEAR

    Reasons:
      - Every required section was fully seen, and no defect was recorded.

    DEFECTIVE - a fault was found
      (none)

    INACCESSIBLE - not fully seen, so a fault can't be ruled out
      (none)

    UNRECORDED - missing from the survey, so a fault can't be ruled out
      (none)

    SATISFACTORY - fully seen, and no fault was found
      Hearth
        Note: swept
        Note: the damper works
      Attic run

    """

  expect run_short("Hearth\nAttic run\n", records) == clear(expected)
}

test "a bad line in an old visit is refused, though a short report wouldn't show it"
    with scenarios {
  records = """
    Visit: 2026-01-07 by Inspector A
    Hearth | fine
    Visit: 2027-01-06 by Inspector A
    Hearth | satisfactory
    """

  expect run_short("Hearth\n", records)
    == refused(["survey:2: {messages.unknown_finding}: \"Hearth | fine\""])
}
