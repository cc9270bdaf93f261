// flue-report SECTIONS SURVEY
//
// Reads the two files, and prints the homeowner's report.
import cli
import io
import printf
import ./input { BadLines }
import ./report
import ./survey { Record, Required }
import ./verdict

const program = "flue-report"

// Turns a flue survey into a report for the homeowner. Exits with 0 if the flue is clear, and with
// 1 if it isn't.
data Options {
  // the sections that must be examined, one name on each line
  sections: cli.File,
  // lines of SECTION | satisfactory, defective, partly seen or inaccessible | NOTE
  survey: cli.File,
}

Options is cli.Cli { sections as "SECTIONS", survey as "SURVEY" }

// A file that no report can be made from, with a message for each thing that's wrong with it.
type Refusal { messages: List<Text> }

fn read_required(path: Path) -> Required {
  listed = input.parse_names(read(path)) catch BadLines(bad) { fail refusal(path, bad) }
  Required.of(listed) else fail Refusal { messages: ["{path.display()}: no sections are listed"] }
}

fn read_records(path: Path) -> List<Record> {
  input.parse_records(read(path)) catch BadLines(bad) { fail refusal(path, bad) }
}

fn read(path: Path) -> Text {
  io.read_text(path) catch e { fail Refusal { messages: ["{e.unquoted()}"] } }
}

fn refusal(path: Path, bad: BadLines) -> Refusal {
  messages = bad.lines.map(line => {
    quoted = printf.replace_control_chars(line.text.replace("\t", " "))
    "{path.display()}:{line.number}: {line.problem.message}: \"{quoted}\""
  })

  Refusal { messages }
}

fn complain(message: Str) { io.print_error("{program}: {message}") }

fn main() -> u8 {
  options = cli.read<Options>(program) catch e { return cli.report(e) }
  sections = survey.gather(
    read_required(options.sections.path()),
    read_records(options.survey.path()),
  ) catch refused {
    for message in refused.messages { complain(message) }
    complain("no report was written")
    return 2
  }

  io.write_stdout(report.render(sections)) catch e {
    complain("the report is incomplete: {e}")
    return 3
  }

  if verdict.decide(sections) == :clear { 0 } else { 1 }
}
