// The verdict, and the exit code that goes with it.
import server/scenarios
import ../main { refused, run }

test "a clear flue exits with 0" with scenarios {
  result = run("Hearth\nLoft run\n", "loft  run | Satisfactory\r\nHearth | satisfactory")
  expect (result.exit_code, result.stderr) == (0, "")
  expect result.stdout.lines()[2] == "Verdict: CLEAR"
}

test "any other flue gets its report, and exits with 1" with scenarios {
  records = each("", "Loft | defective", "Loft | partly seen", "Loft | inaccessible")
  result = run("Loft\n", records)
  expect (result.exit_code, result.stderr) == (1, "")
  expect result.stdout.lines()[2].starts_with("Verdict: NOT CLEAR")
}

test "an empty list of sections is refused, and not called clear" with scenarios {
  expect run(each("", "\n \n", "\u{feff}"), each("", "Loft | satisfactory"))
    == refused(["sections: no sections are listed"])
}
