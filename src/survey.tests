import ./samples { name, record }

fn group_of(findings: [Finding]) -> Group {
  gather([name("Loft")], findings.map(finding => record("Loft", finding)))[0].group()
}

test "a section's one record decides its group" {
  expect group_of([]) == :unrecorded
  expect group_of([:satisfactory]) == :satisfactory
  expect group_of([:defective]) == :defective
  expect group_of([:partly_seen]) == :inaccessible
  expect group_of([:inaccessible]) == :inaccessible
}

test "no other record cancels a defect, before it or after it" {
  other = each(Finding.all)
  expect group_of([:defective, other]) == :defective
  expect group_of([other, :defective]) == :defective
}

test "a satisfactory record doesn't cancel a blocked view" {
  blocked = each(Finding.partly_seen, Finding.inaccessible)
  expect group_of([blocked, :satisfactory]) == :inaccessible
  expect group_of([:satisfactory, blocked]) == :inaccessible
}

test "required sections keep their order and spelling, and the others follow" {
  cowl = record("Cowl", :defective)
  loft = record("LOFT", :satisfactory)
  expect gather([name("Hearth"), name("Loft")], [cowl, loft, cowl]) == [
    Section { name: name("Hearth"), is_required: true, records: [] },
    Section { name: name("Loft"), is_required: true, records: [loft] },
    Section { name: name("Cowl"), is_required: false, records: [cowl, cowl] },
  ]
}
