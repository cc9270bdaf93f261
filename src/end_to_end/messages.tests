// What a refusal says of each kind of bad line. These are typed out, and not taken from input.stet,
// so that a change to a message fails a test.
pub const bar_in_name = "a section's name can't contain | (the list of sections is the first file)"
pub const before_any_visit = "a record can't be above the first Visit line"
pub const contradiction = "the note contradicts satisfactory by saying defective, partly seen or inaccessible, so change the finding or reword the note"
pub const control_character = "the line has a control character or a text direction mark"
pub const early_visit = "a visit's date must be later than that of the visit before"
pub const not_a_date = "the date must be a real day, written YYYY-MM-DD"
pub const not_a_record = "expected SECTION | FINDING, or SECTION | FINDING | NOTE"

pub const nothing_to_repair =
  "this section had no unrepaired defect from an earlier visit, so it can't be repaired"

pub const repeated_name = "this section is already listed, and each needs a name of its own"
pub const reserved_name = "a name can't be (none), or end in (not on the required list)"

pub const stray_visit =
  "a visit must be on its own line, so split this line, or reword it to avoid Visit: DATE by"

pub const unknown_finding = "the finding must be satisfactory, defective, partly seen or inaccessible, or repaired on a return visit"
pub const unseen_repair = "the note contradicts repaired by saying partly seen or inaccessible, so give the blocked view a record of its own or reword the note"
