// Shows that no name, note, address or inspector can start a line of its own in the report, such as
// a heading or a second verdict. `misplaces_nothing` applies this to every report.
part of owed

proof fn no_line_is_forged(surveyed: Survey, sections: [Section], length: Length) {
  require input.has_fit_particulars(surveyed)
  require every section in sections {
    every record in section.records { names.is_tidy(record.note) }
  }

  claim text(surveyed, sections, length).parts('\n') == lines(surveyed, sections, length) + [""]

  prove every section in sections { entry(section, length).all(line => not line.has('\n')) } by {
    entry_has_no_line_feed(section, length)
  }

  prove every which: Group {
    group(sections, which, length).all(line => not line.has('\n'))
  }

  prove every section in sections { not old_look(section).has('\n') }
  prove why_clear(surveyed, sections).all(line => not line.has('\n'))
  prove reasons(surveyed, sections).all(line => not line.has('\n'))
  prove opening(surveyed, sections).all(line => not line.has('\n'))

  lines_read_back(lines(surveyed, sections, length))
  parts_join(lines(surveyed, sections, length).join("\n"), '\n', "")
}

proof fn lines_read_back(report: [[u8]]) {
  require report.size > 0, every line in report { not line.has('\n') }
  claim report.join("\n").parts('\n') == report

  earlier = report[..report.size - 1]
  if earlier.size > 0 { lines_read_back(earlier) }
}

proof fn entry_has_no_line_feed(section: Section, length: Length) {
  require every record in section.records { names.is_tidy(record.note) }
  claim entry(section, length).all(line => not line.has('\n'))

  prove every record in section.records { not dated_line(record, section).has('\n') }
  prove undated_lines(section).all(line => not line.has('\n'))
}
