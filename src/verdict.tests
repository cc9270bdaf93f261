import ./samples { dated, name, record }
import ./survey { Finding }

// The hearth is always satisfactory, and the loft is the other required section.
fn verdict_with(records: [Record]) -> Verdict {
  decide(survey.gather([name("Hearth"), name("Loft")], [record("Hearth", :satisfactory)] + records))
}

test "a flue is clear only if every required section is satisfactory" {
  expect verdict_with([record("Loft", :satisfactory)]) == :clear
  expect verdict_with([record("Loft", :defective)]) == :defective
  expect verdict_with([record("Loft", :partly_seen)]) == :incomplete
  expect verdict_with([record("Loft", :inaccessible)]) == :incomplete
  expect verdict_with([]) == :incomplete
}

test "a defect and a gap are both in the verdict" {
  expect verdict_with([record("Hearth", :defective)]) == :defective_and_incomplete
  expect verdict_with([record("Loft", :defective), record("Loft", :partly_seen)])
    == :defective_and_incomplete
}

test "a misspelled name can't stand in for a section, or hide a problem in it" {
  expect verdict_with([record("Lotf", :satisfactory)]) == :incomplete

  sound = record("Loft", :satisfactory)
  expect verdict_with([sound, record("Lotf", :defective)]) == :defective
  expect verdict_with([sound, record("Lotf", each(Finding.partly_seen, Finding.inaccessible))])
    == :incomplete
}

test "a satisfactory section that wasn't required does no harm" {
  expect verdict_with([record("Loft", :satisfactory), record("Cowl", :satisfactory)]) == :clear
}

test "a return visit settles a blocked view only in the section that it saw" {
  blocked = dated(6, "Loft", :inaccessible)
  expect verdict_with([blocked, dated(20, "LOFT", :satisfactory)]) == :clear
  expect verdict_with([blocked, dated(20, "Loft", :defective)]) == :defective
  expect verdict_with([blocked, dated(20, "Lotf", :satisfactory)]) == :incomplete
}
