// These tests run the real main on a simulated machine.
import server/scenarios { CommandResult, run_command, start_command, write_file }
import ./end_to_end/messages
import ./model { Entry, Inspection, Place, Seen }

// The two files are named "sections" and "survey".
fn with_files(sections: Str, records: [u8], scene: fn()) {
  scenarios.run(main, autostart: false, () => {
    write_file("sections", sections)
    write_file("survey", records)
    scene()
  })
}

fn run_with(arguments: Str, sections: Str, records: [u8]) -> CommandResult {
  var outcome: CommandResult? = none
  with_files(sections, records, () => { outcome = run_command(arguments) })
  outcome else panic("the command was run")
}

fn run(sections: Str, records: [u8]) -> CommandResult {
  run_with("sections survey", sections, records)
}

fn run_short(sections: Str, records: [u8]) -> CommandResult {
  run_with("--short sections survey", sections, records)
}

fn clear(stdout: Str) -> CommandResult { CommandResult { exit_code: 0, stdout } }

fn not_clear(stdout: Str) -> CommandResult { CommandResult { exit_code: 1, stdout } }

fn refused(complaints: [Str]) -> CommandResult {
  stderr = complaints.map(complaint => "flue-report: {complaint}\n").join("")
  CommandResult { exit_code: 2, stderr: stderr + "flue-report: no report was written\n" }
}

test "a clear flue exits with 0" with scenarios {
  result = run("Hearth\nLoft run\n", "loft  run | Satisfactory\r\nHearth | satisfactory")
  expect (result.exit_code, result.stderr) == (0, "")
  expect result.stdout.lines()[2] == "Verdict: CLEAR"
}

test "any other flue gets its report, and exits with 1" with scenarios {
  records = each("", "Loft | defective", "Loft | partly seen", "Loft | inaccessible")
  result = run("Loft\n", records)
  expect (result.exit_code, result.stderr) == (1, "")
  expect result.stdout.lines()[2].starts_with("Verdict: NOT CLEAR")
}

test "a record doesn't clear a section whose name is only like its own" with scenarios {
  (listed, recorded) = each(("Bend 1.5", "Bend 15"), ("Flue A", "Flue A'"), ("Côte", "Cote"))
  result = run(listed, "{recorded} | satisfactory")
  expect result.exit_code == 1
  expect result.stdout.lines().has("  - No survey record: {listed}")
}

test "a curly apostrophe doesn't put one section in two groups" with scenarios {
  records = """
    Child's room | satisfactory
    Child’s room | inaccessible | the child’s wardrobe is in the way
    Bend 1–5 | satisfactory
    """

  expected = """
    FLUE INSPECTION REPORT

    Verdict: NOT CLEAR - the survey is incomplete

    Reasons:
      - Could not be seen: Child's room
      - No survey record: Bend 15

    DEFECTIVE - a fault was found
      (none)

    INACCESSIBLE - not fully seen, so a fault can't be ruled out
      Child's room
        Could not be seen. What blocked the view: the child’s wardrobe is in the way
        A record that reported no problem is overruled.

    UNRECORDED - missing from the survey, so a fault can't be ruled out
      Bend 15

    SATISFACTORY - fully seen, and no fault was found
      Bend 1–5 (not on the required list)

    """

  expect run("Child's room\nBend 15\n", records) == not_clear(expected)
}

test "a name matches with other quotes or dashes, and is shown as the list spells it"
    with scenarios {
  records = "owner's study | satisfactory\n6” liner | satisfactory\nLoft – east | satisfactory\n"
  result = run("Owner’s study\n6\" liner\nLoft - east\n", records)
  expect (result.exit_code, result.stderr) == (0, "")
  expect result.stdout.ends_with("was found\n  Owner’s study\n  6\" liner\n  Loft - east\n")
}

test "listed names that differ only in a dash are a repeat" with scenarios {
  expect run("Loft - east\nHearth\nLoft — east\n", "Hearth | satisfactory\n")
    == refused(["sections:3: {messages.repeated_name}: \"Loft — east\""])
}

test "invisible characters can't indent a name, or pass for a note" with scenarios {
  records = "Hearth | defective | \u{200b}\nLoft | defective | cracked"
  expect run("Hearth\n\u{feff} \u{200b} Loft", records).stdout.split_text("\n\n").get(3) == """
    DEFECTIVE - a fault was found
      Hearth
        Defect: no details were noted
      Loft
        Defect: cracked
    """
}

test "each bad line is quoted, and there's no report" with scenarios {
  records = "Loft | satisfactory\nLoft | defectve | cracked\nPot\u{1b}[2J\n"
  expect run("Loft\n", records) == refused([
    "survey:2: {messages.unknown_finding}: \"Loft | defectve | cracked\"",
    "survey:3: {messages.control_character}: \"Pot\u{fffd}[2J\"",
  ])
}

test "a satisfactory record whose note gives another finding is refused" with scenarios {
  (listed, line) = each(
    ("Loft", "Loft | satisfactory | partly seen"),
    ("Pot", "Pot | satisfactory | defective cowl replaced"),
    ("Pot", "Pot | satisfactory | not defective"),
  )
  expect run("{listed}\n", "{line}\n")
    == refused(["survey:1: {messages.contradiction}: \"{line}\""])
}

test "a contradiction is quoted along with the survey's other bad lines" with scenarios {
  line = "Loft | Satisfactory | upper half INACCESSIBLE, hatch locked"
  expect run("Hearth\nLoft\n", "Hearth | ok\n{line}\n") == refused([
    "survey:1: {messages.unknown_finding}: \"Hearth | ok\"",
    "survey:2: {messages.contradiction}: \"{line}\"",
  ])
}

test "a note that only comes close to another finding is accepted" with scenarios {
  records = """
    Hearth | satisfactory | no defects; partly rebuilt, and seen from below
    Loft | satisfactory | accessible by the hatch
    """

  result = run("Hearth\nLoft\n", records)
  expect (result.exit_code, result.stderr) == (0, "")
  expect result.stdout.ends_with("""
    SATISFACTORY - fully seen, and no fault was found
      Hearth
        Note: no defects; partly rebuilt, and seen from below
      Loft
        Note: accessible by the hatch

    """)
}

test "a problem's note may use any finding's words" with scenarios {
  records = """
    Loft | partly seen | the upper half is inaccessible
    Pot | defective | defective cowl, otherwise satisfactory
    """

  result = run("Loft\nPot\n", records)
  expect (result.exit_code, result.stderr) == (1, "")
  expect result.stdout.contains("  Pot\n    Defect: defective cowl, otherwise satisfactory\n")
  expect result.stdout.contains(
    "  Loft\n    Only partly seen. What blocked the view: the upper half is inaccessible\n"
  )
}

test "a refusal shows where an invisible character is" with scenarios {
  expect run("Loft\n", "Loft | satisfactory\u{200b}\n\u{feff}\n") == refused([
    "survey:1: {messages.unknown_finding}: \"Loft | satisfactory\u{fffd}\"",
    "survey:2: {messages.not_a_record}: \"\u{fffd}\"",
  ])
}

// Returns the survey's one line as a reader would see it in the refusal, or none if it's accepted.
fn seen_in_refusal(line: Str) -> Text? {
  _ = input.parse_survey("\n{line}") catch bad {
    quoted = refusal("survey", bad).messages[0].cut('"').1 else panic("the line is quoted")
    shown = unicode.split_where(quoted.trim_suffix("\""), unicode.is_default_ignorable)
    return shown.join("")
  }

  none
}

test "a refused line's fault is marked, or can be seen without a mark" {
  (start, end) = each(("", ""), ("Loft | satis", "factory"), ("Loft | defective | cracked", "."))
  for code in 0..=0xe_0fff {
    char = Char.of(u32(code)) else continue
    if char == '\n' { continue }
    if not (unicode.is_default_ignorable(char) or char.is_unsafe_to_print() or char.is_space()) {
      continue
    }

    seen = seen_in_refusal("{start}{char}{end}") else continue
    is_marked = seen == "{start}\u{fffd}{end}"
    if not is_marked { expect input.parse_survey(seen) fails BadLines { .. } }
  }
}

test "an empty list of sections is refused, and not called clear" with scenarios {
  expect run(each("", "\n \n", "\u{feff}"), each("", "Loft | satisfactory"))
    == refused(["sections: no sections are listed"])
}

test "an unseen section can't share its title with a satisfactory one" with scenarios {
  pasted = "Cowl (not on the required list)"
  expect run(pasted, "{pasted} | inaccessible\nCowl | satisfactory")
    == refused(["sections:1: {messages.reserved_name}: \"{pasted}\""])
}

test "files in the wrong order are refused" with scenarios {
  expect run_with("survey sections", "Loft\n", "Loft | defective\n")
    == refused(["survey:1: {messages.bar_in_name}: \"Loft | defective\""])
}

test "a file that can't be read is refused" with scenarios {
  utf16: List<u8> = [0xff, 0xfe, 'L', 0]
  expect run_with("missing survey", "Loft\n", utf16) == refused(["missing: no such file or folder"])
  expect run_with("sections missing", "Loft\n", utf16)
    == refused(["missing: no such file or folder"])
  expect run("Loft\n", utf16) == refused(["survey: it isn't UTF-8 text"])
}

test "both files have to be named" with scenarios {
  expect run_with("sections", "Loft\n", "").exit_code == 2
  expect run_with("--help", "Loft\n", "").stdout.contains("flue-report [options] SECTIONS SURVEY")
}

test "--help describes --short" with scenarios {
  expect run_with("--help", "", "").stdout
    .lines()
    .has(
      "  --short   show only each section's last visit, and every earlier defect, blocked view or repair"
    )
}

test "a report that couldn't be written exits with 3" with scenarios {
  with_files("Loft\n", "Loft | satisfactory\n", () => {
    process = start_command("sections survey")
    process.close_output()
    expect process.wait_for_exit(1m) == 3
  })
}

test "a survey may name the property and have no visits" with scenarios {
  records = """

    property:   Flat 2,  14 Mill Lane
    Visit | satisfactory | swept
    Pot | satisfactory
    Pot | defective | cracked
    """

  expected = """
    FLUE INSPECTION REPORT

    Property: Flat 2, 14 Mill Lane

    Verdict: NOT CLEAR - defective

    Reasons:
      - Defect found: Pot

    DEFECTIVE - a fault was found
      Pot
        Defect: cracked
        A record that reported no problem is overruled.

    INACCESSIBLE - not fully seen, so a fault can't be ruled out
      (none)

    UNRECORDED - missing from the survey, so a fault can't be ruled out
      (none)

    SATISFACTORY - fully seen, and no fault was found
      Visit
        Note: swept

    """

  expect run("Visit\nPot\n", records) == not_clear(expected)
}

test "two visits on one day are refused" with scenarios {
  records = """
    Visit: 2027-01-20 by Inspector A
    Loft | inaccessible | the hatch was locked
    Visit: 2027-01-20 by Inspector B
    Loft | satisfactory
    """

  expect run("Loft\n", records)
    == refused(["survey:3: {messages.early_visit}: \"Visit: 2027-01-20 by Inspector B\""])
}

test "a return visit may settle one view, and find another blocked" with scenarios {
  records = """
    VISIT:  2028-02-28  BY  Inspector   A
    Hearth | satisfactory
    Loft | partly seen
    Attic run | inaccessible | the hatch was locked
    visit: 2028-02-29 by Inspector A
    Visit: 2028-03-01 by Inspector B
    hearth | inaccessible | boarded over
    Loft | satisfactory
    Loft | partly seen | boxes in the way
    Attic run | defective | mortar missing
    """

  expected = """
    FLUE INSPECTION REPORT

    Visit: 2028-02-28 by Inspector A
    Visit: 2028-02-29 by Inspector A
    Visit: 2028-03-01 by Inspector B

    Verdict: NOT CLEAR - defective, and the survey is incomplete

    Reasons:
      - Defect found: Attic run
      - Could not be seen: Hearth
      - Only partly seen: Loft
      - No survey record: Pot

    DEFECTIVE - a fault was found
      Attic run
        2028-02-28 (seen 2028-03-01): Could not be seen. What blocked the view: the hatch was locked
        2028-03-01: Defect: mortar missing

    INACCESSIBLE - not fully seen, so a fault can't be ruled out
      Hearth
        2028-02-28: A record that reported no problem is overruled.
        2028-03-01: Could not be seen. What blocked the view: boarded over
      Loft
        2028-02-28: Only partly seen. What blocked the view was not noted.
        2028-03-01: A record that reported no problem is overruled.
        2028-03-01: Only partly seen. What blocked the view: boxes in the way

    UNRECORDED - missing from the survey, so a fault can't be ruled out
      Pot

    SATISFACTORY - fully seen, and no fault was found
      (none)

    """

  expect run("Hearth\nLoft\nAttic run\nPot\n", records) == not_clear(expected)
}

test "a flue is clear once its defect is repaired and its attic seen, and keeps its history"
    with scenarios {
  records = """
    Property: 14 Mill Lane
    Visit: 2027-01-06 by Inspector A
    Hearth | satisfactory | swept
    Bedroom run | defective | liner cracked 2 m up
    Attic run | inaccessible | the hatch was locked

    Visit: 2027-01-20 by Inspector B
    Bedroom run | repaired | defective liner replaced
    Attic run | satisfactory
    """

  expected = """
    FLUE INSPECTION REPORT

    Property: 14 Mill Lane
    Visit: 2027-01-06 by Inspector A
    Visit: 2027-01-20 by Inspector B

    Verdict: CLEAR

    Reasons:
      - Every required section was fully seen, and every recorded defect was repaired.
      - Last fully seen on 2027-01-06, before the latest visit: Hearth
      - Last fully seen on 2027-01-06, before the latest visit: Bedroom run

    DEFECTIVE - a fault was found
      (none)

    INACCESSIBLE - not fully seen, so a fault can't be ruled out
      (none)

    UNRECORDED - missing from the survey, so a fault can't be ruled out
      (none)

    REPAIRED - a fault was found, and has been put right
      Bedroom run
        2027-01-06 (repaired 2027-01-20): Defect: liner cracked 2 m up
        2027-01-20: Repaired: defective liner replaced

    SATISFACTORY - fully seen, and no fault was found
      Hearth
        2027-01-06: Fully seen, and no fault was found. Note: swept
      Attic run
        2027-01-06 (seen 2027-01-20): Could not be seen. What blocked the view: the hatch was locked
        2027-01-20: Fully seen, and no fault was found.

    """

  expect run("Hearth\nBedroom run\nAttic run\n", records) == clear(expected)
}

test "a sound record doesn't settle a defect, nor a repair a blocked view" with scenarios {
  records = """
    Visit: 2027-01-06 by Inspector A
    Bedroom run | defective | liner cracked
    Bend | defective | open joint
    Bend | partly seen | a nest stopped the camera
    Visit: 2027-01-20 by Inspector A
    Bedroom run | satisfactory | looks sound
    Bend | repaired
    """

  expected = """
    FLUE INSPECTION REPORT

    Visit: 2027-01-06 by Inspector A
    Visit: 2027-01-20 by Inspector A

    Verdict: NOT CLEAR - defective, and the survey is incomplete

    Reasons:
      - Defect found: Bedroom run
      - Only partly seen: Bend

    DEFECTIVE - a fault was found
      Bedroom run
        2027-01-06: Defect: liner cracked
        2027-01-20: A record that reported no problem is overruled. Its note: looks sound

    INACCESSIBLE - not fully seen, so a fault can't be ruled out
      Bend
        2027-01-06 (repaired 2027-01-20): Defect: open joint
        2027-01-06: Only partly seen. What blocked the view: a nest stopped the camera
        2027-01-20: Repaired: no details were noted

    UNRECORDED - missing from the survey, so a fault can't be ruled out
      (none)

    SATISFACTORY - fully seen, and no fault was found
      (none)

    """

  expect run("Bedroom run\nBend\n", records) == not_clear(expected)
}

test "a fault that remains after one repair is settled by the next" with scenarios {
  records = """
    Visit: 2027-01-06 by Inspector A
    Child's room | satisfactory
    Child's room | defective | two cracks
    Pot | satisfactory
    Cowl | defective | loose
    Visit: 2027-02-01 by Inspector A
    Child’s room | defective | the upper crack remains
    Child’s room | Repaired | lower crack sealed
    Pot | partly seen | ice on the roof
    Cowl | repaired | refitted
    Cowl | repaired | new strap
    Visit: 2027-03-01 by Inspector B
    Child's room | repaired | upper crack sealed
    Child's room | satisfactory | smoke test passed
    Pot | satisfactory
    """

  expected = """
    FLUE INSPECTION REPORT

    Visit: 2027-01-06 by Inspector A
    Visit: 2027-02-01 by Inspector A
    Visit: 2027-03-01 by Inspector B

    Verdict: CLEAR

    Reasons:
      - Every required section was fully seen, and every recorded defect was repaired.

    DEFECTIVE - a fault was found
      (none)

    INACCESSIBLE - not fully seen, so a fault can't be ruled out
      (none)

    UNRECORDED - missing from the survey, so a fault can't be ruled out
      (none)

    REPAIRED - a fault was found, and has been put right
      Child's room
        2027-01-06: A record that reported no problem is overruled.
        2027-01-06 (repaired 2027-02-01): Defect: two cracks
        2027-02-01 (repaired 2027-03-01): Defect: the upper crack remains
        2027-02-01: Repaired: lower crack sealed
        2027-03-01: Repaired: upper crack sealed
        2027-03-01: Fully seen, and no fault was found. Note: smoke test passed
      Cowl (not on the required list)
        2027-01-06 (repaired 2027-02-01): Defect: loose
        2027-02-01: Repaired: refitted
        2027-02-01: Repaired: new strap

    SATISFACTORY - fully seen, and no fault was found
      Pot
        2027-01-06: Fully seen, and no fault was found.
        2027-02-01 (seen 2027-03-01): Only partly seen. What blocked the view: ice on the roof
        2027-03-01: Fully seen, and no fault was found.

    """

  expect run("Child's room\nPot\n", records) == clear(expected)
}

test "a defect can't be repaired at the visit that found it" with scenarios {
  records = """
    Visit: 2027-01-06 by Inspector A
    Pot | defective | loose cowl
    Pot | repaired | cowl refitted
    """

  expect run("Pot\n", records)
    == refused(["survey:3: {messages.nothing_to_repair}: \"Pot | repaired | cowl refitted\""])
}

test "a repair whose note tells of a blocked view is refused" with scenarios {
  records = """
    Visit: 2027-01-06 by Inspector A
    Loft | defective | open joint
    Visit: 2027-01-20 by Inspector A
    Loft | repaired | joint sealed, upper half Inaccessible
    """

  expect run("Loft\n", records) == refused([
    "survey:4: {messages.unseen_repair}: \"Loft | repaired | joint sealed, upper half Inaccessible\"",
  ])
}

test "only --short leaves out a sound flue's earlier visits" with scenarios {
  records = """
    Property: 14 Mill Lane
    Visit: 2025-01-08 by Inspector A
    Hearth | satisfactory | swept
    Attic run | satisfactory
    Visit: 2026-01-07 by Inspector A
    Hearth | satisfactory
    Attic run | satisfactory | light soot
    Visit: 2027-01-06 by Inspector B
    Attic run | satisfactory
    Hearth | satisfactory | swept, and the damper works
    """

  expected = """
    FLUE INSPECTION REPORT

    Property: 14 Mill Lane
    Visit: 2025-01-08 by Inspector A
    Visit: 2026-01-07 by Inspector A
    Visit: 2027-01-06 by Inspector B

    Verdict: CLEAR

    Reasons:
      - Every required section was fully seen, and no defect was recorded.

    DEFECTIVE - a fault was found
      (none)

    INACCESSIBLE - not fully seen, so a fault can't be ruled out
      (none)

    UNRECORDED - missing from the survey, so a fault can't be ruled out
      (none)

    SATISFACTORY - fully seen, and no fault was found
      Hearth
        2027-01-06: Fully seen, and no fault was found. Note: swept, and the damper works
      Attic run
        2027-01-06: Fully seen, and no fault was found.

    This is a short report. Earlier records left out: 4

    """

  full = """
    FLUE INSPECTION REPORT

    Property: 14 Mill Lane
    Visit: 2025-01-08 by Inspector A
    Visit: 2026-01-07 by Inspector A
    Visit: 2027-01-06 by Inspector B

    Verdict: CLEAR

    Reasons:
      - Every required section was fully seen, and no defect was recorded.

    DEFECTIVE - a fault was found
      (none)

    INACCESSIBLE - not fully seen, so a fault can't be ruled out
      (none)

    UNRECORDED - missing from the survey, so a fault can't be ruled out
      (none)

    SATISFACTORY - fully seen, and no fault was found
      Hearth
        2025-01-08: Fully seen, and no fault was found. Note: swept
        2026-01-07: Fully seen, and no fault was found.
        2027-01-06: Fully seen, and no fault was found. Note: swept, and the damper works
      Attic run
        2025-01-08: Fully seen, and no fault was found.
        2026-01-07: Fully seen, and no fault was found. Note: light soot
        2027-01-06: Fully seen, and no fault was found.

    """

  expect run_short("Hearth\nAttic run\n", records) == clear(expected)
  expect run("Hearth\nAttic run\n", records) == clear(full)
}

test "a section's last visit may be earlier than the survey's" with scenarios {
  records = """
    Visit: 2025-01-08 by Inspector A
    Hearth | satisfactory
    Child's room | satisfactory
    Cowl | satisfactory | newly fitted
    Visit: 2026-01-07 by Inspector A
    CHILD’S ROOM | satisfactory | smoke test passed
    Visit: 2027-01-06 by Inspector B
    """

  expected = """
    FLUE INSPECTION REPORT

    Visit: 2025-01-08 by Inspector A
    Visit: 2026-01-07 by Inspector A
    Visit: 2027-01-06 by Inspector B

    Verdict: NOT CLEAR - the survey is incomplete

    Reasons:
      - No survey record: Chimney pot

    DEFECTIVE - a fault was found
      (none)

    INACCESSIBLE - not fully seen, so a fault can't be ruled out
      (none)

    UNRECORDED - missing from the survey, so a fault can't be ruled out
      Chimney pot

    SATISFACTORY - fully seen, and no fault was found
      Hearth
        2025-01-08: Fully seen, and no fault was found.
      Child's room
        2026-01-07: Fully seen, and no fault was found. Note: smoke test passed
      Cowl (not on the required list)
        2025-01-08: Fully seen, and no fault was found. Note: newly fitted

    This is a short report. Earlier records left out: 1

    """

  expect run_short("Hearth\nChild's room\nChimney pot\n", records) == not_clear(expected)
}

test "a short report has every record of a section's last visit" with scenarios {
  records = """
    Visit: 2026-01-07 by Inspector A
    Hearth | satisfactory
    Bedroom run | satisfactory
    Bedroom run | satisfactory | camera run
    Attic run | satisfactory
    Visit: 2027-01-06 by Inspector B
    Hearth | satisfactory
    Bedroom run | satisfactory | smoke test passed
    Attic run | inaccessible | the hatch was locked
    Bedroom run | defective | liner cracked 2 m up
    Bedroom run | partly seen | a nest stopped the camera
    """

  expected = """
    FLUE INSPECTION REPORT

    Visit: 2026-01-07 by Inspector A
    Visit: 2027-01-06 by Inspector B

    Verdict: NOT CLEAR - defective, and the survey is incomplete

    Reasons:
      - Defect found: Bedroom run
      - Could not be seen: Attic run
      - Only partly seen: Bedroom run

    DEFECTIVE - a fault was found
      Bedroom run
        2027-01-06: A record that reported no problem is overruled. Its note: smoke test passed
        2027-01-06: Defect: liner cracked 2 m up
        2027-01-06: Only partly seen. What blocked the view: a nest stopped the camera

    INACCESSIBLE - not fully seen, so a fault can't be ruled out
      Attic run
        2027-01-06: Could not be seen. What blocked the view: the hatch was locked

    UNRECORDED - missing from the survey, so a fault can't be ruled out
      (none)

    SATISFACTORY - fully seen, and no fault was found
      Hearth
        2027-01-06: Fully seen, and no fault was found.

    This is a short report. Earlier records left out: 4

    """

  expect run_short("Hearth\nBedroom run\nAttic run\n", records) == not_clear(expected)
}

test "a short report that leaves nothing out adds nothing" with scenarios {
  records = """
    Visit: 2026-12-30 by Inspector A
    Hearth | satisfactory | swept
    Visit: 2027-01-06 by Inspector A
    Attic run | satisfactory
    """

  expected = """
    FLUE INSPECTION REPORT

    Visit: 2026-12-30 by Inspector A
    Visit: 2027-01-06 by Inspector A

    Verdict: CLEAR

    Reasons:
      - Every required section was fully seen, and no defect was recorded.
      - Last fully seen on 2026-12-30, before the latest visit: Hearth

    DEFECTIVE - a fault was found
      (none)

    INACCESSIBLE - not fully seen, so a fault can't be ruled out
      (none)

    UNRECORDED - missing from the survey, so a fault can't be ruled out
      (none)

    SATISFACTORY - fully seen, and no fault was found
      Hearth
        2026-12-30: Fully seen, and no fault was found. Note: swept
      Attic run
        2027-01-06: Fully seen, and no fault was found.

    """

  expect run_short("Hearth\nAttic run\n", records) == clear(expected)
}

test "--short changes nothing if there are no visits" with scenarios {
  records = """
    Property: 14 Mill Lane
    Hearth | satisfactory | swept
    Hearth | satisfactory | the damper works
    Attic run | satisfactory
    """

  expected = """
    FLUE INSPECTION REPORT

    Property: 14 Mill Lane

    Verdict: CLEAR

    Reasons:
      - Every required section was fully seen, and no defect was recorded.

    DEFECTIVE - a fault was found
      (none)

    INACCESSIBLE - not fully seen, so a fault can't be ruled out
      (none)

    UNRECORDED - missing from the survey, so a fault can't be ruled out
      (none)

    SATISFACTORY - fully seen, and no fault was found
      Hearth
        Note: swept
        Note: the damper works
      Attic run

    """

  expect run_short("Hearth\nAttic run\n", records) == clear(expected)
}

test "a bad line in an old visit is refused, though a short report wouldn't show it"
    with scenarios {
  records = """
    Visit: 2026-01-07 by Inspector A
    Hearth | fine
    Visit: 2027-01-06 by Inspector A
    Hearth | satisfactory
    """

  expect run_short("Hearth\n", records)
    == refused(["survey:2: {messages.unknown_finding}: \"Hearth | fine\""])
}

test "a short report keeps each earlier defect, blocked view and repair" with scenarios {
  records = """
    Visit: 2025-01-08 by Inspector A
    Bedroom run | defective | liner cracked
    Bend | defective | open joint
    Bend | partly seen | a nest stopped the camera
    Attic run | inaccessible | the hatch was locked
    Cowl | defective | loose
    Visit: 2026-01-07 by Inspector A
    Bedroom run | satisfactory
    Attic run | satisfactory
    Cowl | repaired | refitted
    Visit: 2027-01-06 by Inspector B
    Bedroom run | satisfactory | looks sound
    Bend | repaired | joint sealed
    Attic run | satisfactory
    Cowl | satisfactory
    """

  expected = """
    FLUE INSPECTION REPORT

    Visit: 2025-01-08 by Inspector A
    Visit: 2026-01-07 by Inspector A
    Visit: 2027-01-06 by Inspector B

    Verdict: NOT CLEAR - defective, and the survey is incomplete

    Reasons:
      - Defect found: Bedroom run
      - Only partly seen: Bend

    DEFECTIVE - a fault was found
      Bedroom run
        2025-01-08: Defect: liner cracked
        2027-01-06: A record that reported no problem is overruled. Its note: looks sound

    INACCESSIBLE - not fully seen, so a fault can't be ruled out
      Bend
        2025-01-08 (repaired 2027-01-06): Defect: open joint
        2025-01-08: Only partly seen. What blocked the view: a nest stopped the camera
        2027-01-06: Repaired: joint sealed

    UNRECORDED - missing from the survey, so a fault can't be ruled out
      (none)

    REPAIRED - a fault was found, and has been put right
      Cowl (not on the required list)
        2025-01-08 (repaired 2026-01-07): Defect: loose
        2026-01-07: Repaired: refitted
        2027-01-06: Fully seen, and no fault was found.

    SATISFACTORY - fully seen, and no fault was found
      Attic run
        2025-01-08 (seen 2026-01-07): Could not be seen. What blocked the view: the hatch was locked
        2027-01-06: Fully seen, and no fault was found.

    This is a short report. Earlier records left out: 2

    """

  expect run_short("Bedroom run\nBend\nAttic run\n", records) == not_clear(expected)
}

test "a clear flue's reasons name a section that the latest visit missed" with scenarios {
  records = """
    Visit: 2017-01-05 by Inspector A
    Loft | satisfactory
    Hearth | satisfactory
    Visit: 2027-01-05 by Inspector B
    Hearth | satisfactory
    """

  expected = """
    FLUE INSPECTION REPORT

    Visit: 2017-01-05 by Inspector A
    Visit: 2027-01-05 by Inspector B

    Verdict: CLEAR

    Reasons:
      - Every required section was fully seen, and no defect was recorded.
      - Last fully seen on 2017-01-05, before the latest visit: Loft

    DEFECTIVE - a fault was found
      (none)

    INACCESSIBLE - not fully seen, so a fault can't be ruled out
      (none)

    UNRECORDED - missing from the survey, so a fault can't be ruled out
      (none)

    SATISFACTORY - fully seen, and no fault was found
      Loft
        2017-01-05: Fully seen, and no fault was found.
      Hearth
        2017-01-05: Fully seen, and no fault was found.
        2027-01-05: Fully seen, and no fault was found.

    """

  expect run("Loft\nHearth\n", records) == clear(expected)
}

test "a visit with no records misses every required section, and a repair isn't a look"
    with scenarios {
  records = """
    Visit: 2025-01-06 by Inspector A
    Hearth | satisfactory
    Loft | defective | crack
    Pot | inaccessible | no ladder
    Shed | satisfactory
    Visit: 2026-01-06 by Inspector A
    POT | satisfactory
    Loft | repaired | relined
    Visit: 2027-01-05 by Inspector B
    """

  expected = """
    FLUE INSPECTION REPORT

    Visit: 2025-01-06 by Inspector A
    Visit: 2026-01-06 by Inspector A
    Visit: 2027-01-05 by Inspector B

    Verdict: CLEAR

    Reasons:
      - Every required section was fully seen, and every recorded defect was repaired.
      - Last fully seen on 2026-01-06, before the latest visit: Pot
      - Last fully seen on 2025-01-06, before the latest visit: Loft
      - Last fully seen on 2025-01-06, before the latest visit: Hearth

    DEFECTIVE - a fault was found
      (none)

    INACCESSIBLE - not fully seen, so a fault can't be ruled out
      (none)

    UNRECORDED - missing from the survey, so a fault can't be ruled out
      (none)

    REPAIRED - a fault was found, and has been put right
      Loft
        2025-01-06 (repaired 2026-01-06): Defect: crack
        2026-01-06: Repaired: relined

    SATISFACTORY - fully seen, and no fault was found
      Pot
        2025-01-06 (seen 2026-01-06): Could not be seen. What blocked the view: no ladder
        2026-01-06: Fully seen, and no fault was found.
      Hearth
        2025-01-06: Fully seen, and no fault was found.
      Shed (not on the required list)
        2025-01-06: Fully seen, and no fault was found.

    """

  expect run_short("Pot\nLoft\nHearth\n", records) == clear(expected)
}

test "the reasons for NOT CLEAR don't name a section that the latest visit missed" with scenarios {
  records = """
    Visit: 2026-01-06 by Inspector A
    Loft | satisfactory
    Hearth | satisfactory
    Visit: 2027-01-05 by Inspector A
    Hearth | defective | back plate split
    """

  expected = """
    FLUE INSPECTION REPORT

    Visit: 2026-01-06 by Inspector A
    Visit: 2027-01-05 by Inspector A

    Verdict: NOT CLEAR - defective

    Reasons:
      - Defect found: Hearth

    DEFECTIVE - a fault was found
      Hearth
        2026-01-06: A record that reported no problem is overruled.
        2027-01-05: Defect: back plate split

    INACCESSIBLE - not fully seen, so a fault can't be ruled out
      (none)

    UNRECORDED - missing from the survey, so a fault can't be ruled out
      (none)

    SATISFACTORY - fully seen, and no fault was found
      Loft
        2026-01-06: Fully seen, and no fault was found.

    """

  expect run("Loft\nHearth\n", records) == not_clear(expected)
}

test "a visit that ran into another line is refused" with scenarios {
  (above, line, below) = each(
    (
      "Visit: 2027-01-06 by Inspector A\n",
      "Loft | inaccessible | hatch lockedVisit: 2027-01-20 by Inspector B",
      "Loft | satisfactory\n",
    ),
    (
      "Visit: 2026-01-05 by Inspector A\nLoft | satisfactory\n",
      "Visit: 2027-01-05 by Inspector ALoft | satisfactory",
      "",
    ),
    ("", "Property: 14 Mill LaneVISIT:  2027-01-06 BY Inspector A", "Loft | satisfactory\n"),
    ("", "Loft | satisfactory | next visit: 2028-01-05 by appointment", ""),
  )
  number = above.count("\n") + 1
  expect run("Loft\n", "{above}{line}\n{below}")
    == refused(["survey:{number}: {messages.stray_visit}: \"{line}\""])
}

test "a note may give the date of the next visit" with scenarios {
  records = """
    Visit: 2027-01-06 by Inspector A
    Loft | satisfactory | next visit: 2028-01-05
    """

  expected = """
    FLUE INSPECTION REPORT

    Visit: 2027-01-06 by Inspector A

    Verdict: CLEAR

    Reasons:
      - Every required section was fully seen, and no defect was recorded.

    DEFECTIVE - a fault was found
      (none)

    INACCESSIBLE - not fully seen, so a fault can't be ruled out
      (none)

    UNRECORDED - missing from the survey, so a fault can't be ruled out
      (none)

    SATISFACTORY - fully seen, and no fault was found
      Loft
        2027-01-06: Fully seen, and no fault was found. Note: next visit: 2028-01-05

    """

  expect run("Loft\n", records) == clear(expected)
}

test "a short report keeps an old repair, with its note" with scenarios {
  records = """
    Visit: 2024-01-05 by Inspector A
    Loft | satisfactory | swept
    Visit: 2025-01-06 by Inspector A
    Loft | defective | crack
    Loft | partly seen | nest at the top
    Visit: 2026-01-05 by Inspector A
    Loft | repaired | temporary patch, reline by 2028
    Loft | satisfactory
    Visit: 2027-01-05 by Inspector A
    Loft | satisfactory
    """

  expected = """
    FLUE INSPECTION REPORT

    Visit: 2024-01-05 by Inspector A
    Visit: 2025-01-06 by Inspector A
    Visit: 2026-01-05 by Inspector A
    Visit: 2027-01-05 by Inspector A

    Verdict: CLEAR

    Reasons:
      - Every required section was fully seen, and every recorded defect was repaired.

    DEFECTIVE - a fault was found
      (none)

    INACCESSIBLE - not fully seen, so a fault can't be ruled out
      (none)

    UNRECORDED - missing from the survey, so a fault can't be ruled out
      (none)

    REPAIRED - a fault was found, and has been put right
      Loft
        2025-01-06 (repaired 2026-01-05): Defect: crack
        2025-01-06 (seen 2026-01-05): Only partly seen. What blocked the view: nest at the top
        2026-01-05: Repaired: temporary patch, reline by 2028
        2027-01-05: Fully seen, and no fault was found.

    SATISFACTORY - fully seen, and no fault was found
      (none)

    This is a short report. Earlier records left out: 2

    """

  expect run_short("Loft\n", records) == clear(expected)
}

fn expect_agreement(inspection: Inspection) {
  with_files(inspection.sections_file(), inspection.survey_file(), () => {
    result = run_command("sections survey")
    short = run_command("--short sections survey")
    contradictions = inspection.entries.count(entry => entry.is_contradiction())
    unseen_repairs = inspection.entries.count(entry => entry.is_unseen_repair())
    var idle_repairs = 0
    for at in 0..inspection.entries.size {
      if inspection.is_idle_repair(at) { idle_repairs += 1 }
    }

    if contradictions + unseen_repairs + idle_repairs > 0 {
      expect (result.exit_code, result.stdout) == (2, "")
      expect result.stderr.count(messages.contradiction) == contradictions
      expect result.stderr.count(messages.unseen_repair) == unseen_repairs
      expect result.stderr.count(messages.nothing_to_repair) == idle_repairs
      expect short == result
    } else {
      exit_code = if inspection.is_clear() { 0 } else { 1 }
      expect result == CommandResult { exit_code, stdout: inspection.report(is_short: false) }
      expect short == CommandResult { exit_code, stdout: inspection.report(is_short: true) }
    }
  })
}

// Rewords each note that would be refused, and makes a defect of each repair that would be.
fn corrected(take inspection: Inspection) -> Inspection {
  for edit entry in inspection.entries {
    if entry.is_contradiction() or entry.is_unseen_repair() { entry.mentions = :sound }
  }

  for at in 0..inspection.entries.size {
    if inspection.is_idle_repair(at) { inspection.entries[at].seen = :faulty }
  }

  inspection
}

test "the printed report agrees with a plain model" (
  first: Place,
  others: List<Place>,
  entries: List<Entry>,
  has_address: Bool,
  ends_with_empty_visit: Bool,
) with scenarios {
  var listed: List<Place> = [first]
  for place in others { listed.push_unique(place) }

  // Most long surveys would be refused, so each is also tried with its mistakes corrected.
  has_visits = each(false, true)
  inspection = Inspection { listed, entries, has_address, has_visits, ends_with_empty_visit }
  expect_agreement(each(inspection, corrected(inspection)))
}

// Generated surveys seldom return to one section often enough to repair it twice.
test "the model agrees on a long history of one section" (steps: List<(Seen, Bool)>)
    with scenarios {
  set_time_limit(120s)  // The model rereads the whole history for each record.
  entries = steps.map(((seen, starts_visit)) => Entry { place: :bend, seen, starts_visit })
  inspection = Inspection { listed: [:bend], entries, has_visits: true }
  expect_agreement(each(inspection, corrected(inspection)))
}

// Generated surveys are seldom clear, so each of these is made of looks that leave nothing
// standing.
test "the model agrees on a clear flue whose visits each see only some of it" (
  looks: List<(Place, Seen, Bool)>,
  ends_with_empty_visit: Bool,
) with scenarios {
  set_time_limit(120s)
  var entries: List<Entry> = [Entry { place: :bend, seen: :sound }], listed: List<Place> = [:bend]
  for (place, seen, starts_visit) in looks {
    entries.push(Entry { place, seen: if seen == :mended { :faulty } else { seen }, starts_visit })
    if seen != :sound {
      answer: Seen = if seen is :faulty | :mended { :mended } else { :sound }
      entries.push(Entry { place, seen: answer, starts_visit: true })
    }

    // One place is never listed, and the others aren't listed in the order that they're first seen.
    if place != :cote and not listed.has(place) { listed.insert(0, place) }
  }

  inspection = Inspection { listed, entries, has_visits: true, ends_with_empty_visit }
  expect inspection.is_clear()
  expect_agreement(inspection)
}

test "the model agrees on every mix of findings at a return visit" with scenarios {
  var entries: List<Entry> = [Entry { place: :bend, seen: each(Seen.all) }]
  if each(false, true) { entries.push(Entry { place: :bend, seen: :hidden }) }

  // Another section's entry starts the visit, so that it may have no record of the first.
  entries.push(Entry { place: :cote, seen: :sound, starts_visit: true })
  for seen in Seen.all {
    if each(false, true) { entries.push(Entry { place: :bend, seen }) }
  }

  expect_agreement(Inspection { listed: [:bend], entries, has_visits: true })
}

// Generated surveys are seldom clear or complete, so this one reaches every verdict for certain.
test "the model agrees on every mix of findings for a section, beside a second one" with scenarios {
  var entries = List<Entry>()
  for seen in Seen.all {
    if each(false, true) { entries.push(Entry { place: :bend, seen }) }
  }

  if each(false, true) {
    entries.push(Entry { place: :dotted_bend, seen: each(Seen.all) })
  }

  var listed: List<Place> = [:dotted_bend]
  if each(false, true) { listed.push(:bend) }
  expect_agreement(Inspection { listed, entries })
}
