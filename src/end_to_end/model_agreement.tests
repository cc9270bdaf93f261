// Compares the whole output and the exit code, full and short, with those of ../model.tests.
import server/scenarios { CommandResult, run_command }
import ../main { with_files }
import ../model { Entry, Inspection, Place, Seen }
import ./messages

fn expect_agreement(inspection: Inspection) {
  with_files(inspection.sections_file(), inspection.survey_file(), () => {
    result = run_command("sections survey")
    short = run_command("--short sections survey")
    contradictions = inspection.entries.count(entry => entry.is_contradiction())
    unseen_repairs = inspection.entries.count(entry => entry.is_unseen_repair())
    var idle_repairs = 0
    for at in 0..inspection.entries.size {
      if inspection.is_idle_repair(at) { idle_repairs += 1 }
    }

    if contradictions + unseen_repairs + idle_repairs > 0 {
      expect (result.exit_code, result.stdout) == (2, "")
      expect result.stderr.count(messages.contradiction) == contradictions
      expect result.stderr.count(messages.unseen_repair) == unseen_repairs
      expect result.stderr.count(messages.nothing_to_repair) == idle_repairs
      expect short == result
    } else {
      exit_code = if inspection.is_clear() { 0 } else { 1 }
      expect result == CommandResult { exit_code, stdout: inspection.report(is_short: false) }
      expect short == CommandResult { exit_code, stdout: inspection.report(is_short: true) }
    }
  })
}

// Rewords each note that would be refused, and makes a defect of each repair that would be.
fn corrected(take inspection: Inspection) -> Inspection {
  for edit entry in inspection.entries {
    if entry.is_contradiction() or entry.is_unseen_repair() { entry.mentions = :sound }
  }

  for at in 0..inspection.entries.size {
    if inspection.is_idle_repair(at) { inspection.entries[at].seen = :faulty }
  }

  inspection
}

test "the printed report agrees with a plain model" (
  first: Place,
  others: List<Place>,
  entries: List<Entry>,
  has_address: Bool,
  ends_with_empty_visit: Bool,
) with scenarios {
  var listed: List<Place> = [first]
  for place in others { listed.push_unique(place) }

  // Most long surveys would be refused, so each is also tried with its mistakes corrected.
  has_visits = each(false, true)
  inspection = Inspection { listed, entries, has_address, has_visits, ends_with_empty_visit }
  expect_agreement(each(inspection, corrected(inspection)))
}

// Generated surveys seldom return to one section often enough to repair it twice.
test "the model agrees on a long history of one section" (steps: List<(Seen, Bool)>)
    with scenarios {
  set_time_limit(120s)  // The model rereads the whole history for each record.
  entries = steps.map(((seen, starts_visit)) => Entry { place: :bend, seen, starts_visit })
  inspection = Inspection { listed: [:bend], entries, has_visits: true }
  expect_agreement(each(inspection, corrected(inspection)))
}

// Generated surveys are seldom clear, so each of these is made of looks that leave nothing
// standing.
test "the model agrees on a clear flue whose visits each see only some of it" (
  looks: List<(Place, Seen, Bool)>,
  ends_with_empty_visit: Bool,
) with scenarios {
  set_time_limit(120s)
  var entries: List<Entry> = [Entry { place: :bend, seen: :sound }], listed: List<Place> = [:bend]
  for (place, seen, starts_visit) in looks {
    entries.push(Entry { place, seen: if seen == :mended { :faulty } else { seen }, starts_visit })
    if seen != :sound {
      answer: Seen = if seen is :faulty | :mended { :mended } else { :sound }
      entries.push(Entry { place, seen: answer, starts_visit: true })
    }

    // One place is never listed, and the others aren't listed in the order that they're first seen.
    if place != :cote and not listed.has(place) { listed.insert(0, place) }
  }

  inspection = Inspection { listed, entries, has_visits: true, ends_with_empty_visit }
  expect inspection.is_clear()
  expect_agreement(inspection)
}

test "the model agrees on every mix of findings at a return visit" with scenarios {
  var entries: List<Entry> = [Entry { place: :bend, seen: each(Seen.all) }]
  if each(false, true) { entries.push(Entry { place: :bend, seen: :hidden }) }

  // Another section's entry starts the visit, so that it may have no record of the first.
  entries.push(Entry { place: :cote, seen: :sound, starts_visit: true })
  for seen in Seen.all {
    if each(false, true) { entries.push(Entry { place: :bend, seen }) }
  }

  expect_agreement(Inspection { listed: [:bend], entries, has_visits: true })
}

// Generated surveys are seldom clear or complete, so this one reaches every verdict for certain.
test "the model agrees on every mix of findings for a section, beside a second one" with scenarios {
  var entries = List<Entry>()
  for seen in Seen.all {
    if each(false, true) { entries.push(Entry { place: :bend, seen }) }
  }

  if each(false, true) {
    entries.push(Entry { place: :dotted_bend, seen: each(Seen.all) })
  }

  var listed: List<Place> = [:dotted_bend]
  if each(false, true) { listed.push(:bend) }
  expect_agreement(Inspection { listed, entries })
}
