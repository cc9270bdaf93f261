import ./samples { dated, january, name, record }
import ./survey { Visit }

fn report_on(required: [Str], records: [Record]) -> Text {
  render(
    Survey { address: none, visits: [], records },
    survey.gather(required.map(name), records),
    :full,
  )
}

fn loft_lines(records: [Record], length: Length = :full) -> List<Text> {
  section_lines(survey.gather([name("Loft")], records)[0], length)
}

test "a clear report says why, and shows that the other groups are empty" {
  records = [record("Pot", :satisfactory), record("Hearth", :satisfactory, "swept")]
  expect report_on(["Hearth", "Pot"], records) == """
    FLUE INSPECTION REPORT

    Verdict: CLEAR

    Reasons:
      - Every required section was fully seen, and no defect was recorded.

    DEFECTIVE - a fault was found
      (none)

    INACCESSIBLE - not fully seen, so a fault can't be ruled out
      (none)

    UNRECORDED - missing from the survey, so a fault can't be ruled out
      (none)

    SATISFACTORY - fully seen, and no fault was found
      Hearth
        Note: swept
      Pot

    """
}

test "an incomplete survey's report has each defect, gap and obstruction" {
  records = [
    record("Hearth", :satisfactory),
    record("Liner", :partly_seen, "a bird's nest"),
    record("Liner", :defective, "cracked"),
    record("Loft", :inaccessible, "hatch locked"),
    record("Cowl", :defective, "loose"),
  ]

  expect report_on(["Hearth", "Liner", "Loft", "Pot"], records) == """
    FLUE INSPECTION REPORT

    Verdict: NOT CLEAR - defective, and the survey is incomplete

    Reasons:
      - Defect found: Liner
      - Defect found: Cowl (not on the required list)
      - Could not be seen: Loft
      - Only partly seen: Liner
      - No survey record: Pot

    DEFECTIVE - a fault was found
      Liner
        Only partly seen. What blocked the view: a bird's nest
        Defect: cracked
      Cowl (not on the required list)
        Defect: loose

    INACCESSIBLE - not fully seen, so a fault can't be ruled out
      Loft
        Could not be seen. What blocked the view: hatch locked

    UNRECORDED - missing from the survey, so a fault can't be ruled out
      Pot

    SATISFACTORY - fully seen, and no fault was found
      Hearth

    """
}

test "a defect alone, or a gap alone, has its own verdict" {
  expect report_on(["Loft"], [record("Loft", :defective)]).lines()[2]
    == "Verdict: NOT CLEAR - defective"
  expect report_on(["Loft"], []).lines()[2] == "Verdict: NOT CLEAR - the survey is incomplete"
}

test "a record that calls a section sound comes after its problems, and is marked" {
  sound = record("Loft", :satisfactory, "looked sound")
  expect loft_lines([sound, record("Loft", :defective, "cracked")]) == [
    "  Loft",
    "    Defect: cracked",
    "    A record that reported no problem is overruled. Its note: looked sound",
  ]
  expect loft_lines([sound, record("Loft", :inaccessible, "boxed in")]) == [
    "  Loft",
    "    Could not be seen. What blocked the view: boxed in",
    "    A record that reported no problem is overruled. Its note: looked sound",
  ]
}

test "a problem with no note still appears" {
  expect loft_lines([record("Loft", :defective), record("Loft", :partly_seen)]) == [
    "  Loft",
    "    Defect: no details were noted",
    "    Only partly seen. What blocked the view was not noted.",
  ]
}

test "the property and the visits come before the verdict" {
  visits = [
    Visit { date: january(6), inspector: "Jo" },
    Visit { date: january(20), inspector: "Al Roe" },
  ]
  surveyed = Survey { address: "14 Mill Lane", visits, records: [] }
  expect lines(surveyed, survey.gather([name("Loft")], []), :full)[..7] == [
    "FLUE INSPECTION REPORT",
    "",
    "Property: 14 Mill Lane",
    "Visit: 2027-01-06 by Jo",
    "Visit: 2027-01-20 by Al Roe",
    "",
    "Verdict: NOT CLEAR - the survey is incomplete",
  ]
}

test "with visits, every record has a dated line, in the survey's order" {
  sound = [dated(6, "Loft", :satisfactory), dated(7, "Loft", :satisfactory, "swept")]
  expect loft_lines(sound) == [
    "  Loft",
    "    2027-01-06: Fully seen, and no fault was found.",
    "    2027-01-07: Fully seen, and no fault was found. Note: swept",
  ]
  expect loft_lines(sound + [dated(20, "Loft", :defective, "cracked")]) == [
    "  Loft",
    "    2027-01-06: A record that reported no problem is overruled.",
    "    2027-01-07: A record that reported no problem is overruled. Its note: swept",
    "    2027-01-20: Defect: cracked",
  ]
}

test "a settled view keeps its line, and still overrules a sound record of its own visit" {
  expect loft_lines([
    dated(5, "Loft", :satisfactory),
    dated(6, "Loft", :satisfactory),
    dated(6, "Loft", :inaccessible, "hatch locked"),
    dated(20, "Loft", :satisfactory),
  ])
    == [
      "  Loft",
      "    2027-01-05: Fully seen, and no fault was found.",
      "    2027-01-06: A record that reported no problem is overruled.",
      "    2027-01-06 (seen 2027-01-20): Could not be seen. What blocked the view: hatch locked",
      "    2027-01-20: Fully seen, and no fault was found.",
    ]
}

test "a section's last visit is found by its date, and not by the order of the records" {
  records = [dated(20, "Loft", :satisfactory, "swept"), dated(6, "Loft", :satisfactory)]
  expect loft_lines(each(records, records.reversed()), :short)
    == ["  Loft", "    2027-01-20: Fully seen, and no fault was found. Note: swept"]
}
