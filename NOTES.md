# Notes

## Rules that must always hold
1. My flue is never called clear if a required section wasn't recorded, or while a defect or a
   blocked view *stands*. A defect stands until a later visit records its repair, and a blocked view
   until a later visit sees the whole section. Neither is ever settled by its own visit.
2. If every required section was seen and nothing stands, I'm told that the flue is clear. If not,
   I'm told why.
3. If my flue is called clear, the reasons name exactly those required sections that weren't fully
   seen at the latest visit, and say when each last was.
4. Every required section is in my report, in exactly one group. A section in which a blocked view
   stands never reads as satisfactory.
5. Every defect, blocked view and repair ever recorded is in my report, with any note that the
   inspector made of it. That holds in a full or a short report, settled or not, however incomplete
   the survey, and whatever other records say about that section.
6. The short report gives the same verdict, reasons and exit code as the full one, with each
   section in the same group. It shows every record from each section's last visit, and tells me
   exactly how many records it left out.
7. Names that differ only in curly or straight quotes, or in the hyphens and dashes that README.md
   lists, are one section, in one group. Names that differ in a digit, an accent or any other
   punctuation are different sections.
8. I never get a report from a survey in which a satisfactory record's note says "defective",
   "partly seen" or "inaccessible", or a repaired record's note says either of the last two.
9. I never get a report from a survey in which `Visit: DATE by` appears anywhere but at the start
   of a Visit line.

## Other rules that a user would notice
- A line that breaks rule 9 gets that message, whatever else is wrong with it. Unless it's a Visit
  line too, it starts no visit, so the records below it may be refused on its account.
- Rule 9 takes only the digits 0 to 9 and plain hyphens for a date, and needs the space after the
  colon. It also matches inside longer words, as in "revisit: 2028-01-05 bypass".
- The list of sections isn't searched for `Visit: DATE by`, but a section with that in its name can
  never be recorded.
- `Property:` and `Visit:` need a space after the colon, and can't have one before it.
- A date may be in any year from 0000 to 9999, by the Gregorian calendar.
- A refused `Visit:` line still starts a visit, so the records below it aren't refused on its
  account. A refused record counts for nothing, so a later repair of its defect is refused too.
- A required section is shown as the list spells it, and any other as its first record does.
- A defect or a blocked view needs no note. The report then says that none was made.
- Only a note's case, extra spaces and invisible characters are ignored when it's searched for
  another finding. So "partly-seen" is accepted, and "defective" is refused even if a combining
  accent follows it.
- A survey with no records is valid, and leaves every section unrecorded.
- A line with a control character other than a tab, or with a text direction mark, is refused,
  unless it's all whitespace.
- A refused line is quoted with U+FFFD (�) in place of each control or invisible character.
- If the list of sections is refused, the survey isn't read, so its mistakes show on the next run.
- Runs of spaces in a name, a note or an address become one space, and invisible characters are
  dropped from the start of each word. Long lines aren't wrapped.
