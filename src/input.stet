// Reads the two files' formats. Neither has comments, and only a blank line is ever skipped, since
// a line that went unread could be a required section or a defect.
part input/list, input/list_spec                    // The list of required sections.
part input/survey_line, input/survey_line_spec      // One line of the survey.
part input/survey_file, input/survey_file_spec      // The survey as a whole.
part input/line_order, input/repairable             // What a survey's line is checked against.
part input/guarantees                               // What other modules may rely on.
part proofs/nothing_misdated, proofs/nothing_stray  // The lemmas behind those guarantees.
part proofs/next_line                               // Steps in the survey reader's proof.

import time { Date }
import unicode
import ./names { Name }
import ./survey { Finding, Record, Survey, Visit }

// Why a line is refused.
pub table Mistake   | message: Str {
  control_character | "the line has a control character or a text direction mark"
  blank_name        | "the section has no name"
  bar_in_name       | "a section's name can't contain | (the list of sections is the first file)"
  repeated_name     | "this section is already listed, and each needs a name of its own"
  reserved_name     | "a name can't be (none), or end in (not on the required list)"
  not_a_record      | "expected SECTION | FINDING, or SECTION | FINDING | NOTE"
  unknown_finding   | "the finding must be satisfactory, defective, partly seen or inaccessible, or repaired on a return visit"
  contradiction     | "the note contradicts satisfactory by saying defective, partly seen or inaccessible, so change the finding or reword the note"
  unseen_repair     | "the note contradicts repaired by saying partly seen or inaccessible, so give the blocked view a record of its own or reword the note"
  nothing_to_repair | "this section had no unrepaired defect from an earlier visit, so it can't be repaired"
  not_a_property    | "expected Property: ADDRESS"
  late_property     | "the Property line must be the first that isn't blank"
  not_a_visit       | "expected Visit: DATE by INSPECTOR"
  not_a_date        | "the date must be a real day, written YYYY-MM-DD"
  early_visit       | "a visit's date must be later than that of the visit before"
  before_any_visit  | "a record can't be above the first Visit line"
  stray_visit       | "a visit must be on its own line, so split this line, or reword it to avoid Visit: DATE by"
}

pub data BadLine { number: Int, text: Text, mistake: Mistake }

// Lists every bad line, so that the inspector can mend them all at once.
pub data BadLines { lines: List<BadLine> }

fn is_blank(line: Str) -> Bool { line.chars.all(char => char.is_space()) }

// Names and notes go into the report, where an unsafe character could overwrite or reorder the
// text.
fn is_printable(line: Str) -> Bool {
  line.chars.all(char => char == '\t' or not char.is_unsafe_to_print())
}

spec fn is_written(line: Str) -> Bool {
  any char in line.chars { not char.is_space() }
}

spec fn is_safe_text(line: Str) -> Bool {
  every char in line.chars {
    if char.is_unsafe_to_print() { char == '\t' }
  }
}

spec fn key_in(line: Str) -> [u8]? { Name.parse(line)?.key }
