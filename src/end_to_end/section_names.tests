// Which names mean the same section, and which can't be listed.
import server/scenarios
import ../main { not_clear, refused, run }
import ./messages

test "a name matches with other quotes or dashes, and is shown as the list spells it"
    with scenarios {
  records = "owner's study | satisfactory\n6” liner | satisfactory\nLoft – east | satisfactory\n"
  result = run("Owner’s study\n6\" liner\nLoft - east\n", records)
  expect (result.exit_code, result.stderr) == (0, "")
  expect result.stdout.ends_with("was found\n  Owner’s study\n  6\" liner\n  Loft - east\n")
}

test "a curly apostrophe doesn't put one section in two groups" with scenarios {
  records = """
    Child's room | satisfactory
    Child’s room | inaccessible | the child’s wardrobe is in the way
    Bend 1–5 | satisfactory
    """

  expected = """
    FLUE INSPECTION REPORT

    Verdict: NOT CLEAR - the survey is incomplete

    Reasons:
      - Could not be seen: Child's room
      - No survey record: Bend 15

    DEFECTIVE - a fault was found
      (none)

    INACCESSIBLE - not fully seen, so a fault can't be ruled out
      Child's room
        Could not be seen. What blocked the view: the child’s wardrobe is in the way
        A record that reported no problem is overruled.

    UNRECORDED - missing from the survey, so a fault can't be ruled out
      Bend 15

    SATISFACTORY - fully seen, and no fault was found
      Bend 1–5 (not on the required list)

    """

  expect run("Child's room\nBend 15\n", records) == not_clear(expected)
}

test "a record doesn't clear a section whose name is only like its own" with scenarios {
  (listed, recorded) = each(("Bend 1.5", "Bend 15"), ("Flue A", "Flue A'"), ("Côte", "Cote"))
  result = run(listed, "{recorded} | satisfactory")
  expect result.exit_code == 1
  expect result.stdout.lines().has("  - No survey record: {listed}")
}

test "an accented name matches in any case, but not without its accent" with scenarios {
  records = """
    CHEMINÉE | satisfactory | swept,   no  soot
    Cote | satisfactory

    """

  expected = """
    FLUE INSPECTION REPORT

    Verdict: NOT CLEAR - the survey is incomplete

    Reasons:
      - No survey record: Côte

    DEFECTIVE - a fault was found
      (none)

    INACCESSIBLE - not fully seen, so a fault can't be ruled out
      (none)

    UNRECORDED - missing from the survey, so a fault can't be ruled out
      Côte

    SATISFACTORY - fully seen, and no fault was found
      Cheminée
        Note: swept, no soot
      Cote (not on the required list)

    """

  expect run("Cheminée\nCôte\n", records) == not_clear(expected)
}

test "invisible characters can't indent a name, or pass for a note" with scenarios {
  records = "Hearth | defective | \u{200b}\nLoft | defective | cracked"
  expect run("Hearth\n\u{feff} \u{200b} Loft", records).stdout.split_text("\n\n").get(3) == """
    DEFECTIVE - a fault was found
      Hearth
        Defect: no details were noted
      Loft
        Defect: cracked
    """
}

test "listed names that differ only in a dash are a repeat" with scenarios {
  expect run("Loft - east\nHearth\nLoft — east\n", "Hearth | satisfactory\n")
    == refused(["sections:3: {messages.repeated_name}: \"Loft — east\""])
}

test "an unseen section can't share its title with a satisfactory one" with scenarios {
  pasted = "Cowl (not on the required list)"
  expect run(pasted, "{pasted} | inaccessible\nCowl | satisfactory")
    == refused(["sections:1: {messages.reserved_name}: \"{pasted}\""])
}
