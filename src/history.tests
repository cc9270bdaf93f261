import ./samples { dated, january, record }
import ./survey { Finding }

// For each of the loft's records, the day of January on which it was settled.
fn days_settled(findings: [(Int, Finding)]) -> List<Int?> {
  records = findings.map(((day, finding)) => dated(day, "Loft", finding))
  history = History.of(records)
  records.map(one => history.settled_on(one)?.day)
}

fn blocked_view() -> Finding { each(Finding.partly_seen, Finding.inaccessible) }

fn view() -> Finding { each(Finding.satisfactory, Finding.defective) }

test "a blocked view is settled by the first later visit that sees the whole section" {
  expect days_settled([(1, blocked_view()), (2, blocked_view()), (3, view()), (4, view())])
    == [3, 3, none, none]
}

test "a blocked view isn't settled by its own visit, or an earlier one" {
  expect days_settled([(1, view()), (2, blocked_view()), (2, view())]) == [none, none, none]
}

test "a visit that's blocked too settles no view, whatever the order of its records" {
  expect days_settled([(1, blocked_view()), (2, view()), (2, blocked_view())]) == [none, none, none]
  expect days_settled([(1, blocked_view()), (2, blocked_view()), (2, view())]) == [none, none, none]
}

test "nothing is settled in a survey with no visits" {
  records = Finding.all.map(finding => record("Loft", finding))
  expect History.of(records).settled_on(records[each(0..records.size)]) is none
}

test "a blocked view is a problem from its own visit until the one that settles it" {
  records = [dated(2, "Loft", blocked_view()), dated(4, "Loft", :satisfactory)]
  history = History.of(records)
  expect [1, 2, 3, 4, 5].filter(day => history.had_problem(january(day))) == [2, 3]
}
