// The verdict, and the exit code that goes with it.
import server/scenarios
import ../main { not_clear, refused, run }

test "a clear flue exits with 0" with scenarios {
  result = run("Hearth\nLoft run\n", "loft  run | Satisfactory\r\nHearth | satisfactory")
  expect (result.exit_code, result.stderr) == (0, "")
  expect result.stdout.lines()[2] == "Verdict: CLEAR"
}

test "any other flue gets its report, and exits with 1" with scenarios {
  records = each("", "Loft | defective", "Loft | partly seen", "Loft | inaccessible")
  result = run("Loft\n", records)
  expect (result.exit_code, result.stderr) == (1, "")
  expect result.stdout.lines()[2].starts_with("Verdict: NOT CLEAR")
}

test "a survey with no records leaves every section unrecorded" with scenarios {
  expected = """
    FLUE INSPECTION REPORT

    Verdict: NOT CLEAR - the survey is incomplete

    Reasons:
      - No survey record: Hearth
      - No survey record: Loft run

    DEFECTIVE - a fault was found
      (none)

    INACCESSIBLE - not fully seen, so a fault can't be ruled out
      (none)

    UNRECORDED - missing from the survey, so a fault can't be ruled out
      Hearth
      Loft run

    SATISFACTORY - fully seen, and no fault was found
      (none)

    """

  expect run("Hearth\nLoft run\n", "\n") == not_clear(expected)
}

test "an empty list of sections is refused, and not called clear" with scenarios {
  expect run(
    each("", "\n \n", "\u{feff}"),
    each("", "Loft | satisfactory", "Loft | satisfactory\n"),
  ) == refused(["sections: no sections are listed"])
}
