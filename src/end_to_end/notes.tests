// A note can't contradict its finding.
import server/scenarios
import ../main { refused, run }
import ./messages

test "a satisfactory record whose note gives another finding is refused" with scenarios {
  (listed, line) = each(
    ("Loft", "Loft | satisfactory | partly seen"),
    ("Pot", "Pot | satisfactory | defective cowl replaced"),
    ("Pot", "Pot | satisfactory | not defective"),
  )
  expect run("{listed}\n", "{line}\n")
    == refused(["survey:1: {messages.contradiction}: \"{line}\""])
}

test "a contradiction is quoted along with the survey's other bad lines" with scenarios {
  line = "Loft | Satisfactory | upper half INACCESSIBLE, hatch locked"
  expect run("Hearth\nLoft\n", "Hearth | ok\n{line}\n") == refused([
    "survey:1: {messages.unknown_finding}: \"Hearth | ok\"",
    "survey:2: {messages.contradiction}: \"{line}\"",
  ])
}

test "a repair whose note tells of a blocked view is refused" with scenarios {
  records = """
    Visit: 2027-01-06 by Inspector A
    Loft | defective | open joint
    Visit: 2027-01-20 by Inspector A
    Loft | repaired | joint sealed, upper half Inaccessible
    """

  expect run("Loft\n", records) == refused([
    "survey:4: {messages.unseen_repair}: \"Loft | repaired | joint sealed, upper half Inaccessible\"",
  ])
}

test "a note that only comes close to another finding is accepted" with scenarios {
  records = """
    Hearth | satisfactory | no defects; partly rebuilt, and seen from below
    Loft | satisfactory | accessible by the hatch
    """

  result = run("Hearth\nLoft\n", records)
  expect (result.exit_code, result.stderr) == (0, "")
  expect result.stdout.ends_with("""
    SATISFACTORY - fully seen, and no fault was found
      Hearth
        Note: no defects; partly rebuilt, and seen from below
      Loft
        Note: accessible by the hatch

    """)
}

test "a problem's note may use any finding's words" with scenarios {
  records = """
    Loft | partly seen | the upper half is inaccessible
    Pot | defective | defective cowl, otherwise satisfactory
    """

  result = run("Loft\nPot\n", records)
  expect (result.exit_code, result.stderr) == (1, "")
  expect result.stdout.contains("  Pot\n    Defect: defective cowl, otherwise satisfactory\n")
  expect result.stdout.contains(
    "  Loft\n    Only partly seen. What blocked the view: the upper half is inaccessible\n"
  )
}
