// flue-report [--short] SECTIONS SURVEY
//
// Reads the two files, and prints the homeowner's report.
import cli
import io
import printf
import unicode
import ./input { BadLines }
import ./owed
import ./report { Length }
import ./survey { Required, Survey }
import ./verdict

const program = "flue-report"

// Turns a flue survey into a report for the homeowner. Exits with 0 if the flue is clear, and with
// 1 if it isn't.
data Options {
  // the sections that must be examined, one name on each line
  sections: cli.File,
  // lines of SECTION | satisfactory, defective, partly seen, inaccessible or repaired | NOTE
  survey: cli.File,
  // show only each section's last visit, and every earlier defect, blocked view or repair
  short: Bool,
}

Options is cli.Cli { sections as "SECTIONS", survey as "SURVEY" }

// A file that no report can be made from, with a message for each thing that's wrong with it.
type Refusal { messages: List<Text> }

fn read_required(path: Path) -> Required {
  claim if succeeds {
    any io.read_text(from, _) returned text {
      from == path and input.are_names_in(text.lines(), result)
    }
  }

  claim if succeeds { input.is_fit_list(result) }
  claim if fails {
    io.read_text failed _
      or input.parse_names failed _
      or any input.parse_names(_) returned none_listed { none_listed.is_empty() }
  }

  listed = input.parse_names(read(path)) catch BadLines(bad) { fail refusal(path, bad) }
  Required.of(listed) else fail Refusal { messages: ["{path.display()}: no sections are listed"] }
}

fn read_survey(path: Path) -> Survey {
  claim if succeeds {
    any io.read_text(from, _) returned text {
      from == path
        and input.is_survey_in(text.lines(), result)
        and input.has_no_stray_visit(text.lines())
    }
  }

  claim if succeeds {
    input.are_fit_records(result.records) and input.has_no_contradiction(result.records)
  }

  claim if succeeds {
    input.has_fit_particulars(result) and input.has_no_idle_repair(result.records)
  }

  claim if succeeds { input.ends_with_latest_visit(result) }
  claim if fails { io.read_text failed _ or input.parse_survey failed _ }

  input.parse_survey(read(path)) catch BadLines(bad) { fail refusal(path, bad) }
}

fn read(path: Path) -> Text {
  io.read_text(path) catch e { fail Refusal { messages: ["{e.unquoted()}"] } }
}

fn refusal(path: Path, bad: BadLines) -> Refusal {
  messages = bad.lines.map(line => {
    "{path.display()}:{line.number}: {line.mistake.message}: \"{revealed(line.text)}\""
  })

  Refusal { messages }
}

// Marks each character that can't be seen, since it may be all that's wrong with the line.
fn revealed(line: Str) -> Text {
  marked = unicode.split_where(line, unicode.is_default_ignorable).join("\u{fffd}")
  printf.replace_control_chars(marked.replace("\t", " "))
}

fn complain(message: Str) { io.print_error("{program}: {message}") }

spec fn is_refused() -> Bool { read_required failed _ or read_survey failed _ }

fn main() -> u8 {
  // These two rule out any output that io.printed() wouldn't see.
  claim never uses files except [files.read]
  claim never uses programs

  claim if is_refused() { result == 2 and io.printed() == "" }
  claim if io.write_stdout failed _ { result == 3 }

  // Otherwise, unless it printed its usage, all that it prints is the report on the two files.
  claim is_refused()
    or io.write_stdout failed _
    or cli.read<Options> failed _
    or any cli.read<Options>(_, _, _, _, _) returned options {
      any read_required(list_path) returned required {
        any read_survey(survey_path) returned surveyed {
          list_path == options.sections.path()
            and survey_path == options.survey.path()
            and input.has_no_contradiction(surveyed.records)
            and io.printed() == owed.text(
              surveyed,
              survey.gather(required, surveyed.records),
              if options.short { :short } else { :full },
            )
            and result == if verdict.is_seen_and_sound(required, surveyed.records) { 0 } else { 1 }
        }
      }
    }

  options = cli.read<Options>(program) catch e { return cli.report(e) }
  (required, surveyed) = {
    (read_required(options.sections.path()), read_survey(options.survey.path()))
  } catch refused {
    for message in refused.messages { complain(message) }
    complain("no report was written")
    return 2
  }

  proof verdict.follows_the_records(required, surveyed.records)
  sections = survey.gather(required, surveyed.records)
  length: Length = if options.short { :short } else { :full }

  // No claim here needs these four lemmas. Each requires something that only the readers guarantee,
  // such as `is_fit_list`, so citing it proves that it applies to every report. Owed's other public
  // lemmas ask nothing of the readers, and needn't be cited: `hides_nothing` holds for whatever
  // `gather` returns, and the rest for any sections, or in the case that their `require` describes.
  proof owed.forgives_nothing(required, surveyed.records, sections)  // Nothing is wrongly cleared.
  proof owed.misplaces_nothing(required, surveyed, sections, length)  // No group is wrong.
  proof owed.splits_nothing(required, surveyed.records, sections)  // No section is shown as two.
  proof owed.dates_each_old_look(required, surveyed, sections, length)  // No look passes as new.

  prove io.printed() == ""
  io.write_stdout(report.render(surveyed, sections, length)) catch e {
    complain("the report is incomplete: {e}")
    return 3
  }

  prove io.printed() == owed.text(surveyed, sections, length)
  if verdict.decide(sections) == :clear { 0 } else { 1 }
}
