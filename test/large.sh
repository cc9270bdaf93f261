#!/bin/sh
# The spec sets no limit on size, so this runs a survey far larger than any real one.
set -eu

count=200000
seq "$count" | sed 's/^/Section /' > sections
sed 's/$/ | satisfactory | sound/' sections > survey
"$PROGRAM" sections survey > out
grep -qx 'Verdict: CLEAR' out

sed 's/$/ | defective | cracked/' sections >> survey
sed 's/.*/Loft | inaccessible | hatch locked/' sections >> survey
code=0
"$PROGRAM" sections survey > out || code=$?
test "$code" = 1
test "$(grep -c 'Defect: cracked' out)" = "$count"
test "$(grep -c 'What blocked the view: hatch locked' out)" = "$count"
