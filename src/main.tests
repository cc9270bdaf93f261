// Runs the real main on a simulated machine. The tests here are of the command line, the files and
// how a bad line is quoted. Those of each other rule have a file in end_to_end/.
import server/scenarios { CommandResult, run_command, start_command, write_file }
import ./end_to_end/messages

// The two files are named "sections" and "survey".
pub fn with_files(sections: Str, records: [u8], scene: fn()) {
  scenarios.run(main, autostart: false, () => {
    write_file("sections", sections)
    write_file("survey", records)
    scene()
  })
}

fn run_with(arguments: Str, sections: Str, records: [u8]) -> CommandResult {
  var outcome: CommandResult? = none
  with_files(sections, records, () => { outcome = run_command(arguments) })
  outcome else panic("the command was run")
}

pub fn run(sections: Str, records: [u8]) -> CommandResult {
  run_with("sections survey", sections, records)
}

pub fn run_short(sections: Str, records: [u8]) -> CommandResult {
  run_with("--short sections survey", sections, records)
}

pub fn clear(stdout: Str) -> CommandResult { CommandResult { exit_code: 0, stdout } }

pub fn not_clear(stdout: Str) -> CommandResult { CommandResult { exit_code: 1, stdout } }

pub fn refused(complaints: [Str]) -> CommandResult {
  stderr = complaints.map(complaint => "flue-report: {complaint}\n").join("")
  CommandResult { exit_code: 2, stderr: stderr + "flue-report: no report was written\n" }
}

test "both files have to be named" with scenarios {
  expect run_with("sections", "Loft\n", "").exit_code == 2
  expect run_with("--help", "Loft\n", "").stdout.contains("flue-report [options] SECTIONS SURVEY")
}

test "--help describes --short" with scenarios {
  expect run_with("--help", "", "").stdout
    .lines()
    .has(
      "  --short   show only each section's last visit, and every earlier defect, blocked view or repair"
    )
}

test "files in the wrong order are refused" with scenarios {
  expect run_with("survey sections", "Loft\n", "Loft | defective\n")
    == refused(["survey:1: {messages.bar_in_name}: \"Loft | defective\""])
}

test "the files may have a byte order mark and CR LF, and needn't end in a line feed"
    with scenarios {
  records = "\u{feff}Hearth | satisfactory\r\nLoft | satisfactory\r\nLotf | inaccessible\r\nCowl | defective |"

  expected = """
    FLUE INSPECTION REPORT

    Verdict: NOT CLEAR - defective, and the survey is incomplete

    Reasons:
      - Defect found: Cowl (not on the required list)
      - Could not be seen: Lotf (not on the required list)

    DEFECTIVE - a fault was found
      Cowl (not on the required list)
        Defect: no details were noted

    INACCESSIBLE - not fully seen, so a fault can't be ruled out
      Lotf (not on the required list)
        Could not be seen. What blocked the view was not noted.

    UNRECORDED - missing from the survey, so a fault can't be ruled out
      (none)

    SATISFACTORY - fully seen, and no fault was found
      Hearth
      Loft

    """

  expect run("\u{feff}Hearth\r\nLoft\r\n", records) == not_clear(expected)
}

test "a file that can't be read is refused" with scenarios {
  utf16: List<u8> = [0xff, 0xfe, 'L', 0]
  expect run_with("missing survey", "Loft\n", utf16) == refused(["missing: no such file or folder"])
  expect run_with("sections missing", "Loft\n", utf16)
    == refused(["missing: no such file or folder"])
  expect run("Loft\n", utf16) == refused(["survey: it isn't UTF-8 text"])
}

test "a report that couldn't be written exits with 3" with scenarios {
  with_files("Loft\n", "Loft | satisfactory\n", () => {
    process = start_command("sections survey")
    process.close_output()
    expect process.wait_for_exit(1m) == 3
  })
}

test "each bad line is quoted, and there's no report" with scenarios {
  records = "Loft | satisfactory\nLoft | defectve | cracked\nPot\u{1b}[2J\n"
  expect run("Loft\n", records) == refused([
    "survey:2: {messages.unknown_finding}: \"Loft | defectve | cracked\"",
    "survey:3: {messages.control_character}: \"Pot\u{fffd}[2J\"",
  ])
}

test "a refusal shows where an invisible character is" with scenarios {
  expect run("Loft\n", "Loft | satisfactory\u{200b}\n\u{feff}\n") == refused([
    "survey:1: {messages.unknown_finding}: \"Loft | satisfactory\u{fffd}\"",
    "survey:2: {messages.not_a_record}: \"\u{fffd}\"",
  ])
}

// Returns the survey's one line as a reader would see it in the refusal, or none if it's accepted.
fn seen_in_refusal(line: Str) -> Text? {
  _ = input.parse_survey("\n{line}") catch bad {
    quoted = refusal("survey", bad).messages[0].cut('"').1 else panic("the line is quoted")
    shown = unicode.split_where(quoted.trim_suffix("\""), unicode.is_default_ignorable)
    return shown.join("")
  }

  none
}

test "a refused line's fault is marked, or can be seen without a mark" {
  (start, end) = each(("", ""), ("Loft | satis", "factory"), ("Loft | defective | cracked", "."))
  for code in 0..=0xe_0fff {
    char = Char.of(u32(code)) else continue
    if char == '\n' { continue }
    if not (unicode.is_default_ignorable(char) or char.is_unsafe_to_print() or char.is_space()) {
      continue
    }

    seen = seen_in_refusal("{start}{char}{end}") else continue
    is_marked = seen == "{start}\u{fffd}{end}"
    if not is_marked { expect input.parse_survey(seen) fails BadLines { .. } }
  }
}
