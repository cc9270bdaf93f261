// Shows what one more line changes in the survey's specification, for the proof of `read_line`.
part of input

proof fn next_line_adds(lines: [Str], index: Int) {
  spec done = lines[..index]
  spec next = lines[..index + 1]
  spec line = lines[index]

  require 0 <= index < lines.size

  claim next.filter(is_property_line)
    == done.filter(is_property_line) + if is_property_line(line) { [line] } else { [] }
  claim next.filter(is_visit_line)
    == done.filter(is_visit_line) + if is_visit_line(line) { [line] } else { [] }
  claim next.filter(is_record_line)
    == done.filter(is_record_line) + if is_record_line(line) { [line] } else { [] }

  claim if not is_visit_line(line) {
    every key: Text { had_defect(next, key) == had_defect(done, key) }
  }
}

// What `start_visit` does is just what a Visit line calls for.
proof fn visit_keeps_up_to_date(
  lines: [Str],
  index: Int,
  records: [Record],
  before: Repairable,
  after: Repairable,
) {
  spec ended = records[before.visit_start..]

  require 0 <= index < lines.size, is_visit_line(lines[index])
  require before.visit_start <= records.size, after.visit_start == records.size
  require every key: Text {
    after.keys.has(key)
      == (has_entry(ended, key, :defective)
        or before.keys.has(key) and not has_entry(ended, key, :repaired))
  }

  claim if before.is_up_to_date(lines[..index], records) {
    after.is_up_to_date(lines[..index + 1], records)
  }
}
