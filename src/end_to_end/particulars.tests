// The Property and Visit lines: where they may be, and what becomes of one that runs into another.
import server/scenarios
import ../main { clear, not_clear, refused, run }
import ./messages

test "a survey may name the property and have no visits" with scenarios {
  records = """

    property:   Flat 2,  14 Mill Lane
    Visit | satisfactory | swept
    Pot | satisfactory
    Pot | defective | cracked
    """

  expected = """
    FLUE INSPECTION REPORT

    Property: Flat 2, 14 Mill Lane

    Verdict: NOT CLEAR - defective

    Reasons:
      - Defect found: Pot

    DEFECTIVE - a fault was found
      Pot
        Defect: cracked
        A record that reported no problem is overruled.

    INACCESSIBLE - not fully seen, so a fault can't be ruled out
      (none)

    UNRECORDED - missing from the survey, so a fault can't be ruled out
      (none)

    SATISFACTORY - fully seen, and no fault was found
      Visit
        Note: swept

    """

  expect run("Visit\nPot\n", records) == not_clear(expected)
}

test "a Property line that ran into a record is read as a record for an unlisted section"
    with scenarios {
  expected = """
    FLUE INSPECTION REPORT

    Verdict: NOT CLEAR - the survey is incomplete

    Reasons:
      - No survey record: Loft

    DEFECTIVE - a fault was found
      (none)

    INACCESSIBLE - not fully seen, so a fault can't be ruled out
      (none)

    UNRECORDED - missing from the survey, so a fault can't be ruled out
      Loft

    SATISFACTORY - fully seen, and no fault was found
      Property: 14 Mill LaneLoft (not on the required list)

    """

  expect run("Loft\n", "Property: 14 Mill LaneLoft | satisfactory\n") == not_clear(expected)
}

test "a record above the first visit is refused" with scenarios {
  records = """
    Hearth | satisfactory
    Visit: 2027-01-06 by Inspector A
    Loft | satisfactory

    """

  expect run("Hearth\nLoft\n", records)
    == refused(["survey:1: {messages.before_any_visit}: \"Hearth | satisfactory\""])
}

test "a visit on a day that doesn't exist is refused" with scenarios {
  records = """
    Visit: 2027-02-29 by Inspector A
    Loft | satisfactory

    """

  expect run("Loft\n", records)
    == refused(["survey:1: {messages.not_a_date}: \"Visit: 2027-02-29 by Inspector A\""])
}

test "two visits on one day are refused" with scenarios {
  records = """
    Visit: 2027-01-20 by Inspector A
    Loft | inaccessible | the hatch was locked
    Visit: 2027-01-20 by Inspector B
    Loft | satisfactory
    """

  expect run("Loft\n", records)
    == refused(["survey:3: {messages.early_visit}: \"Visit: 2027-01-20 by Inspector B\""])
}

test "a visit that ran into another line is refused" with scenarios {
  (above, line, below) = each(
    (
      "Visit: 2027-01-06 by Inspector A\n",
      "Loft | inaccessible | hatch lockedVisit: 2027-01-20 by Inspector B",
      "Loft | satisfactory\n",
    ),
    (
      "Visit: 2026-01-05 by Inspector A\nLoft | satisfactory\n",
      "Visit: 2027-01-05 by Inspector ALoft | satisfactory",
      "",
    ),
    ("", "Property: 14 Mill LaneVISIT:  2027-01-06 BY Inspector A", "Loft | satisfactory\n"),
    ("", "Loft | satisfactory | next visit: 2028-01-05 by appointment", ""),
  )
  number = above.count("\n") + 1
  expect run("Loft\n", "{above}{line}\n{below}")
    == refused(["survey:{number}: {messages.stray_visit}: \"{line}\""])
}

test "a note may give the date of the next visit" with scenarios {
  records = """
    Visit: 2027-01-06 by Inspector A
    Loft | satisfactory | next visit: 2028-01-05
    """

  expected = """
    FLUE INSPECTION REPORT

    Visit: 2027-01-06 by Inspector A

    Verdict: CLEAR

    Reasons:
      - Every required section was fully seen, and no defect was recorded.

    DEFECTIVE - a fault was found
      (none)

    INACCESSIBLE - not fully seen, so a fault can't be ruled out
      (none)

    UNRECORDED - missing from the survey, so a fault can't be ruled out
      (none)

    SATISFACTORY - fully seen, and no fault was found
      Loft
        2027-01-06: Fully seen, and no fault was found. Note: next visit: 2028-01-05

    """

  expect run("Loft\n", records) == clear(expected)
}
