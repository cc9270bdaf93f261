# Reviews

## 2027-01-06, at fa33788: no bug found

### What was tried, on the built program
- The 23 given cases, and 6,000 random surveys against a model written afresh for this review. The
  whole output and the exit code agreed, both full and short.
- Text: byte order marks, CR LF, bare CR, control characters, UTF-16, Latin-1, accents, look-alike
  names, leap days, years 0000 and 9999, malformed dates, and lines run together or cut short.
- Files: links, pipes, a slow named pipe, a folder, the two files swapped, a survey twice over, two
  properties in one file, a report fed back in, and a full or closed output.
- Size: 200,000 sections, visits or bad lines, a million records in one section, a 20 MB note, and
  400,000 accents on one letter. None took over 3 s.

### For the owner to decide
None of these breaks a stated rule, but each could mislead a homeowner. The worst are first. The
list has just `Loft`, unless it says otherwise.

1. **A note can say that the problem remains, and the flue is still CLEAR.**
   - After two defects, a later `Loft | repaired | cowl fixed, liner still defective` settles both.
     The reason is "every recorded defect was repaired".
   - After `Loft | inaccessible`, a later `Loft | defective | crack at base, top still inaccessible`
     counts as a full view. Once the crack is repaired, the reason is "Every required section was
     fully seen". The same word in a `repaired` note is refused. Should it be here too?
   - `Loft | satisfactory | couldn't get in; partly-seen` is accepted.
2. **A section that this year's visit missed is cleared by an old record.** With `Loft` and `Hearth`
   both satisfactory in 2017, and only `Hearth` recorded in 2027, the verdict is CLEAR. It's CLEAR
   even if the 2027 visit has no records at all. Only the date on the section's line shows this.
   Now that one survey holds yearly inspections, should the reasons name such a section?
3. **A file that's cut short can give CLEAR.** `Loft | satisfactory | top half inacc`, cut in its
   note, does so, though the whole line would be refused. So does a survey that has lost a final
   `defective` line. Should a file need an END line?
4. **A repair needs no second look.** `Loft | defective`, and at a later visit only
   `Loft | repaired`, gives CLEAR. The return visits ticket allows it, but README.md said that "a
   repair alone never clears" a section.
5. **`--short` keeps earlier defects and blocked views,** though its ticket leaves out every earlier
   line. This is the open question in NOTES.md, and SPEC.md supports the choice. It does drop an
   earlier `Loft | satisfactory | hairline crack, watch it`, leaving only a count.
6. **A visit can be lost in a note.** If a new visit is appended to a file with no final line feed,
   as in `Loft | satisfactory | sweptVisit: 2028-01-05 by Jo`, it becomes part of that note. Its
   records get the earlier visit's date, with no warning.
7. **A mistyped year is accepted.** `Visit: 2072-01-06 by Jo` gives a report with that date.
8. **A soft hyphen is ignored in a name.** A record for `Bend 1`, U+00AD, `5` clears a required
   `Bend 15`, though some screens show it as "Bend 1-5".

## 2027-01-06, at 421c8b3: no bug found

This second review of the same code looked where the first didn't.

### What was tried, on the built program
- Older builds: 2,000 random surveys with no visits gave the same report as d4ed55b, from before
  there were visits. 5,000 more, with visits and bad lines, gave the same output as a24f148, from
  before `--short`.
- Refusals: 3,461 of those 5,000 were refused. The line numbers agreed with a fresh model, each bad
  line was quoted, and `--short` changed nothing.
- Histories: all 13,824 valid ones of four visits, with any mix of findings at the middle two, and
  at most one at the others. Each section's group and the count of records left out were right.
- Unicode: every character but line feed and `|`, inside a name, and each accepted one beside a
  refused word in a note. No defect was lost, and no word got through. Beyond the listed quotes and
  dashes, punctuation matched only where Unicode equates it, as `;` and a Greek question mark.
- The command line: about 50 forms, such as `--short` moved, repeated, misspelt or given a value,
  a third file, `-`, `--`, and file names that look like options or aren't UTF-8.
- While it runs: the survey replaced, a signal during the read or the write, a reader that stalls
  for 35 s, a non-blocking pipe, a terminal, and a limit on the output's size. No run that was cut
  off exited with 0 or 1.
- Size, in other shapes: 700 sections at 700 visits, 100,000 defects repaired one to a visit,
  400,000 records at two visits, and millions of blank lines or bars. None took over 2 s.

### For the owner to decide
None of these breaks a stated rule. They're numbered on from the first review's, with the worst
first, and the list again has just `Loft`.

9. **`--short` drops what was done in a repair.** Take `Loft | defective | crack` in 2025,
   `Loft | repaired | temporary patch, reline by 2028` in 2026, and `Loft | satisfactory` in 2027.
   The short report shows the crack as repaired, with no word of the patch. Since it keeps an old
   defect, should it keep that defect's repair too?
10. **A Visit line can tell of a blocked view, and the flue is still CLEAR.** After a satisfactory
    visit in 2026, `Visit: 2027-01-05 by Jo, but the loft was inaccessible` with no records gives
    "Every required section was fully seen". The remark is printed as part of the inspector's name.
    Should that name be searched as a note is? Case 2 is what lets the old record clear the flue.
11. **A Visit line that runs into its first record becomes a section.** After a satisfactory visit
    in 2026, `Visit: 2027-01-05 by AlLoft | satisfactory` gives CLEAR, and an unlisted section named
    "Visit: 2027-01-05 by AlLoft". The records below it are dated 2026. NOTES.md says that a line
    with a `|` is always a record. Should one that starts with `Visit:` and a date be refused?
12. **One locked hatch overrules every earlier year.** If `Loft` was satisfactory in 2025 and 2026,
    and is inaccessible in 2027, both old lines read "A record that reported no problem is
    overruled". The return visits ticket asks for this, but it suggests that they were wrong.
13. **`-h` exits with the code for CLEAR,** even beside a survey that has a defect. It prints only
    the usage, as README.md says, so this matters only to a script that reads just the exit code.
