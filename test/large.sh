#!/bin/sh
# The spec sets no limit on size, so this runs a survey far larger than any real one.
set -eu

count=200000
seq "$count" | sed 's/^/Section /' > sections
sed 's/$/ | satisfactory | sound/' sections > survey
"$PROGRAM" sections survey > out
grep -qx 'Verdict: CLEAR' out

# A last visit with no records misses every section.
{ echo 'Visit: 2017-01-05 by Jo'; cat survey; echo 'Visit: 2027-01-05 by Jo'; } > revisited
"$PROGRAM" sections revisited > out
test "$(grep -c '^  - Last fully seen on 2017-01-05, before the latest visit: ' out)" = "$count"

sed 's/$/ | defective | cracked/' sections >> survey
sed 's/.*/Loft | inaccessible | hatch locked/' sections >> survey
code=0
"$PROGRAM" sections survey > out || code=$?
test "$code" = 1
test "$(grep -c 'Defect: cracked' out)" = "$count"
test "$(grep -c 'What blocked the view: hatch locked' out)" = "$count"

# Every line has a stray visit, and each is refused.
sed 's/$/ | satisfactory | sweptVisit: 2027-01-05 by Jo/' sections > survey
code=0
"$PROGRAM" sections survey > out 2> err || code=$?
test "$code" = 2
test ! -s out
test "$(grep -c 'own line' err)" = "$count"

# One section is found defective and blocked at 100,000 visits, and settled at 100,000 more. This
# would take far too long if each record were compared with every other.
echo Loft > sections
awk -v count="$count" 'BEGIN {
  for (n = 0; n < count; n++) {
    printf "Visit: %d-%02d-%02d by Jo\n", 2000 + int(n / 336), 1 + int(n / 28) % 12, 1 + n % 28
    if (n % 2 == 0) print "Loft | defective\nLoft | inaccessible"
    else print "Loft | repaired\nLoft | satisfactory"
  }
}' > survey
"$PROGRAM" sections survey > out
grep -qx 'Verdict: CLEAR' out
test "$(grep -c '(repaired .*): Defect' out)" = "$((count / 2))"
test "$(grep -c '(seen .*): Could not be seen' out)" = "$((count / 2))"
test "$(grep -c ': Fully seen' out)" = "$((count / 2))"

# The short report keeps every problem and repair, and only the last satisfactory record.
"$PROGRAM" --short sections survey > out
grep -qx 'Verdict: CLEAR' out
test "$(grep -c '(repaired .*): Defect' out)" = "$((count / 2))"
test "$(grep -c '(seen .*): Could not be seen' out)" = "$((count / 2))"
test "$(grep -c ': Repaired' out)" = "$((count / 2))"
test "$(grep -c ': Fully seen' out)" = 1
test "$(tail -n 1 out)" = "This is a short report. Earlier records left out: $((count / 2 - 1))"
