# Notes

## Open questions about the spec
None.

## Rules that must always hold
1. My flue is never called clear if a required section was unseen, partly seen or not recorded.
2. My flue is never called clear if any record reports a defect.
3. A section that the inspector couldn't fully see never reads as satisfactory.
4. Every recorded defect is in my report, however incomplete the survey, and whatever other records
   say about that section.
5. If the inspector noted what blocked the view, my report says so.
6. Every required section is in my report, in exactly one group.
7. If every required section was seen and nothing is wrong, I'm told that the flue is clear. If not,
   I'm told why.
8. I never get a report from a survey in which a satisfactory record's note says "defective",
   "partly seen" or "inaccessible".
9. Names that differ only in curly or straight quotes, or in the hyphens and dashes that README.md
   lists, are one section, in one group.
10. Names that differ in a digit, an accent or any other punctuation are different sections.

## Other rules that a user would notice
- A return visit doesn't cancel an earlier record. Records have no dates, so a section with both an
  `inaccessible` and a `satisfactory` record stays inaccessible until the inspector removes one.
- A section that isn't on the required list counts against the verdict if it's defective or wasn't
  fully seen, since its name may be a misspelling of a required one.
- A partly seen section is under Inaccessible, marked as partly seen. If it has a defect too, it's
  under Defective, where the blocked view is also shown.
- A file needs no END line. One that's cut short at the end of a line is read as complete, so losing
  a required name or a `defective` record can give CLEAR.
- Names are also matched without regard to invisible characters, or to whether an accent was typed
  as one character or two. Breaks between words do count, so "Bend 15" and "Bend 1 5" are two
  sections.
- A required section is shown as the list spells it, and any other as its first record does.
- Within a group, required sections come in the list's order. Others follow, marked "not on the
  required list". All four groups are always printed.
- A satisfactory record for a section with a defect or a blocked view is shown as overruled.
- A defect or a blocked view needs no note. The report then says that none was made.
- Only a note's case, extra spaces and invisible characters are ignored when it's searched for
  another finding. So "partly-seen" is accepted, and "defective" is refused even if a combining
  accent follows it.
- A survey with no records is valid, and leaves every section unrecorded.
- A line with a control character other than a tab, or with a text direction mark, is refused,
  unless it's all whitespace.
- A refused line is quoted with U+FFFD (�) in place of each control or invisible character.
- If the list of sections is refused, the survey isn't read, so its mistakes show on the next run.
- Runs of spaces in a name or a note become one space, and invisible characters are dropped from the
  start of each word. Long lines aren't wrapped.
