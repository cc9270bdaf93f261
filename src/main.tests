// These tests run the real main on a simulated machine.
import server/scenarios { CommandResult, run_command, start_command, write_file }

fn with_files(sections: Str, records: [u8], scene: fn()) {
  scenarios.run(main, autostart: false, () => {
    write_file("sections", sections)
    write_file("survey", records)
    scene()
  })
}

fn refused(messages: [Str]) -> CommandResult {
  stderr = messages.map(message => "flue-report: {message}\n").join("")
  CommandResult { exit_code: 2, stderr: stderr + "flue-report: no report was written\n" }
}

test "a clear flue exits with 0" with scenarios {
  with_files("Hearth\nLoft run\n", "loft  run | Satisfactory\r\nHearth | satisfactory", () => {
    result = run_command("sections survey")
    expect (result.exit_code, result.stderr) == (0, "")
    expect result.stdout.lines()[2] == "Verdict: CLEAR"
  })
}

test "any other flue gets its report, and exits with 1" with scenarios {
  records = each("", "Loft | defective", "Loft | partly seen", "Loft | inaccessible")
  with_files("Loft\n", records, () => {
    result = run_command("sections survey")
    expect (result.exit_code, result.stderr) == (1, "")
    expect result.stdout.lines()[2].starts_with("Verdict: NOT CLEAR")
  })
}

test "each bad line is quoted, and there's no report" with scenarios {
  with_files("Loft\n", "Loft | satisfactory\nLoft | defectve | cracked\nPot\u{1b}[2J\n", () => {
    expect run_command("sections survey") == refused([
      "survey:2: the finding must be satisfactory, defective, partly seen or inaccessible: \"Loft | defectve | cracked\"",
      "survey:3: the line has a control character or a text direction mark: \"Pot\u{fffd}[2J\"",
    ])
  })
}

test "an empty list of sections is refused, and not called clear" with scenarios {
  with_files(each("", "\n \n", "\u{feff}"), each("", "Loft | satisfactory"), () => {
    expect run_command("sections survey") == refused(["sections: no sections are listed"])
  })
}

test "files in the wrong order are refused" with scenarios {
  with_files("Loft\n", "Loft | defective\n", () => {
    expect run_command("survey sections") == refused([
      "survey:1: a section's name can't contain | (the list of sections is the first file): \"Loft | defective\"",
    ])
  })
}

test "a file that can't be read is refused" with scenarios {
  with_files("Loft\n", [0xff, 0xfe, 'L', 0], () => {
    expect run_command("missing survey") == refused(["missing: no such file or folder"])
    expect run_command("sections missing") == refused(["missing: no such file or folder"])
    expect run_command("sections survey") == refused(["survey: it isn't UTF-8 text"])
  })
}

test "both files have to be named" with scenarios {
  with_files("Loft\n", "", () => {
    expect run_command("sections").exit_code == 2
    expect run_command("--help").stdout.contains("flue-report SECTIONS SURVEY")
  })
}

test "a report that couldn't be written exits with 3" with scenarios {
  with_files("Loft\n", "Loft | satisfactory\n", () => {
    process = start_command("sections survey")
    process.close_output()
    expect process.wait_for_exit(1m) == 3
  })
}

// With so few places, generated records often name the same one.
table Place | title: Str {
  hearth    | "Hearth"
  loft      | "Loft run"
  pot       | "Pot"
}

table Seen | word: Str {
  sound    | "satisfactory"
  faulty   | "defective"
  in_part  | "partly seen"
  hidden   | "inaccessible"
}

data Entry { place: Place, seen: Seen }

// A plain reading of the spec, which shares nothing with the code.
fn expected_heading(place: Place, is_listed: Bool, entries: [Entry]) -> Str? {
  seen = entries.filter(entry => entry.place == place).map(entry => entry.seen)
  if seen.is_empty() {
    return if is_listed { "UNRECORDED" } else { none }
  }

  if seen.all(one => one == :sound) { return "SATISFACTORY" }
  if seen.has(:faulty) { "DEFECTIVE" } else { "INACCESSIBLE" }
}

// The first word of the heading above each line that `is_wanted`.
fn headings_over(printed: Str, is_wanted: fn(Str) -> Bool) -> List<Text> {
  var heading = "", found = List<Text>()
  for line in printed.lines() {
    if not line.starts_with(" ") { heading = line.cut(' ').0 }
    if is_wanted(line) { found.push(heading) }
  }

  found
}

test "the printed report agrees with a plain model" (last: Place, entries: List<Entry>)
    with scenarios {
  listed = Place.all.filter(place => Int(place) <= Int(last))
  var records = ""
  for at, entry in entries {
    title = if at % 2 == 0 {
      entry.place.title.upper_ascii()
    } else {
      entry.place.title.lower_ascii()
    }

    records.add("{title} | {entry.seen.word} | note {at}\n")
  }

  with_files(listed.map(place => place.title).join("\n"), records, () => {
    result = run_command("sections survey")
    is_clear = entries.all(entry => entry.seen == :sound)
      and listed.all(place => entries.any(entry => entry.place == place))
    expect result.exit_code == if is_clear { 0 } else { 1 }
    expect result.stdout.lines().has("Verdict: CLEAR") == is_clear

    // Each section is listed once, under the right heading, and is a reason unless it's sound.
    for place in Place.all {
      name = place.title.lower_ascii()
      found = headings_over(result.stdout, line => line.lower_ascii().starts_with("  {name}"))
      expected = expected_heading(place, listed.has(place), entries)
      expect found.size <= 1 and found.first() == expected

      is_reason =
        headings_over(result.stdout, line => line.lower_ascii().contains(name)).has("Reasons:")
      expect is_reason == (expected is some(heading) and heading != "SATISFACTORY")
    }

    // So is each note.
    for at, entry in entries {
      found = headings_over(result.stdout, line => line.ends_with(": note {at}"))
      expect found.size == 1 and found.first() == expected_heading(entry.place, true, entries)
    }
  })
}
