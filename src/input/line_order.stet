// Says where a line comes in the survey, since a Property line has to be first, and a record can't
// be above the first visit.
part of input

// The two positions are found once, so that the lines above needn't be read again for each line.
type LineOrder { lines: [Str], first_written: Int?, first_visit: Int? }

fn LineOrder.of(lines: [Str]) -> LineOrder {
  claim result.lines == lines and result.is_accurate()

  LineOrder {
    lines,
    first_written: lines.find_where(line => not is_blank(line)),
    first_visit: lines.find_where(line => kind_of(line) == :visit),
  }
}

fn LineOrder.has_text_above(self, index: Int) -> Bool {
  proved require 0 <= index < @lines.size
  claim if @is_accurate() { result == @lines[..index].any(is_written) }

  @first_written is some(first) and first < index
}

fn LineOrder.is_above_first_visit(self, index: Int) -> Bool {
  proved require 0 <= index < @lines.size
  claim if @is_accurate() and is_record_line(@lines[index]) {
    result == (@lines.any(is_visit_line) and not @lines[..index].any(is_visit_line))
  }

  @first_visit is some(first) and index < first
}

spec fn LineOrder.is_accurate(self) -> Bool {
  @first_written == @lines.find_where(is_written)
    and @first_visit == @lines.find_where(is_visit_line)
}
