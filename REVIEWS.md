# Reviews

## 2027-01-06, at fa33788: no bug found

### What was tried, on the built program
- The 23 given cases, and 6,000 random surveys against a model written afresh for this review. The
  whole output and the exit code agreed, both full and short.
- Text: byte order marks, CR LF, bare CR, control characters, UTF-16, Latin-1, accents, look-alike
  names, leap days, years 0000 and 9999, malformed dates, and lines run together or cut short.
- Files: links, pipes, a slow named pipe, a folder, the two files swapped, a survey twice over, two
  properties in one file, a report fed back in, and a full or closed output.
- Size: 200,000 sections, visits or bad lines, a million records in one section, a 20 MB note, and
  400,000 accents on one letter. None took over 3 s.

### For the owner to decide
None of these breaks a stated rule, but each could mislead a homeowner. The worst are first. The
list has just `Loft`, unless it says otherwise.

1. **A note can say that the problem remains, and the flue is still CLEAR.**
   - After two defects, a later `Loft | repaired | cowl fixed, liner still defective` settles both.
     The reason is "every recorded defect was repaired".
   - After `Loft | inaccessible`, a later `Loft | defective | crack at base, top still inaccessible`
     counts as a full view. Once the crack is repaired, the reason is "Every required section was
     fully seen". The same word in a `repaired` note is refused. Should it be here too?
   - `Loft | satisfactory | couldn't get in; partly-seen` is accepted.
2. **A section that this year's visit missed is cleared by an old record.** With `Loft` and `Hearth`
   both satisfactory in 2017, and only `Hearth` recorded in 2027, the verdict is CLEAR. It's CLEAR
   even if the 2027 visit has no records at all. Only the date on the section's line shows this.
   Now that one survey holds yearly inspections, should the reasons name such a section?
3. **A file that's cut short can give CLEAR.** `Loft | satisfactory | top half inacc`, cut in its
   note, does so, though the whole line would be refused. So does a survey that has lost a final
   `defective` line. Should a file need an END line?
4. **A repair needs no second look.** `Loft | defective`, and at a later visit only
   `Loft | repaired`, gives CLEAR. The return visits ticket allows it, but README.md said that "a
   repair alone never clears" a section.
5. **`--short` keeps earlier defects and blocked views,** though its ticket leaves out every earlier
   line. This is the open question in NOTES.md, and SPEC.md supports the choice. It does drop an
   earlier `Loft | satisfactory | hairline crack, watch it`, leaving only a count.
6. **A visit can be lost in a note.** If a new visit is appended to a file with no final line feed,
   as in `Loft | satisfactory | sweptVisit: 2028-01-05 by Jo`, it becomes part of that note. Its
   records get the earlier visit's date, with no warning.
7. **A mistyped year is accepted.** `Visit: 2072-01-06 by Jo` gives a report with that date.
8. **A soft hyphen is ignored in a name.** A record for `Bend 1`, U+00AD, `5` clears a required
   `Bend 15`, though some screens show it as "Bend 1-5".
