import ./samples { dated, january, record }
import ./survey { Finding }

// For each of the loft's records, the day of January on which it was settled.
fn days_settled(findings: [(Int, Finding)]) -> List<Int?> {
  records = findings.map(((day, finding)) => dated(day, "Loft", finding))
  history = History.of(records)
  records.map(one => history.settled_on(one)?.day)
}

fn blocked_view() -> Finding { each(Finding.partly_seen, Finding.inaccessible) }

fn look() -> Finding { each(Finding.satisfactory, Finding.defective) }

test "a blocked view is settled by the first later visit that sees the whole section" {
  expect days_settled([(1, blocked_view()), (2, blocked_view()), (3, look()), (4, look())])
    == [3, 3, none, none]
}

test "a blocked view isn't settled by its own visit, or an earlier one" {
  expect days_settled([(1, look()), (2, blocked_view()), (2, look())]) == [none, none, none]
}

test "a visit that's blocked too settles no view, whatever the order of its records" {
  expect days_settled([(1, blocked_view()), (2, look()), (2, blocked_view())]) == [none, none, none]
  expect days_settled([(1, blocked_view()), (2, blocked_view()), (2, look())]) == [none, none, none]
}

test "nothing is settled in a survey with no visits" {
  records = Finding.all.map(finding => record("Loft", finding))
  expect History.of(records).settled_on(records[each(0..records.size)]) is none
}

test "a blocked view is a problem from its own visit until the one that settles it" {
  records = [dated(2, "Loft", blocked_view()), dated(4, "Loft", :satisfactory)]
  history = History.of(records)
  expect [1, 2, 3, 4, 5].filter(day => history.had_problem(january(day))) == [2, 3]
}

test "a defect is settled by the first later repair, and by nothing else" {
  other = each(Finding.satisfactory, Finding.defective)
  expect days_settled([(1, :defective), (2, other), (3, :repaired), (4, :repaired)])[0] == 3
  expect days_settled([(1, :defective), (2, each(other, blocked_view()))]) == [none, none]
}

test "a repair doesn't settle a defect from its own visit, or a later one" {
  expect days_settled([
    (1, :defective),
    (2, :defective),
    (2, :repaired),
    (2, :defective),
    (3, :defective),
  ]) == [2, none, none, none, none]
}

test "a repair alone doesn't settle a blocked view, and counts even where the view is blocked" {
  expect days_settled([(1, :defective), (1, blocked_view()), (2, :repaired)]) == [2, none, none]
  expect days_settled([(1, :defective), (2, blocked_view()), (2, :repaired)]) == [2, none, none]
}

test "a defect is a problem from its own visit until its repair, each time that it's found" {
  findings: List<(Int, Finding)> = [
    (2, :defective),
    (4, :repaired),
    (6, :defective),
    (7, :repaired),
  ]
  records = findings.map(((day, finding)) => dated(day, "Loft", finding))
  history = History.of(records)
  expect [1, 2, 3, 4, 5, 6, 7].filter(day => history.had_problem(january(day))) == [2, 3, 6]
}
