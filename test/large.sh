#!/bin/sh
# Runs each command on a word with 100,000 quotations and 500 senses.
set -eu
export USER=ed

slips() { "$PROGRAM" "$@"; }

slips new set
for number in $(seq 500); do slips define set "$number" "meaning $number" > /dev/null; done
awk 'BEGIN { for (n = 0; n < 100000; n++)
  printf "%d\tAuthor %d, Collected Works\tAnd so it was that they set out, as %s as ever, by the old road to the town.\n",
    1500 + n % 500, n, n % 2 ? "early" : "late" }' > cards
slips add set cards --size 50000

slips take set > /dev/null
slips file set b1 $(seq -f 'q%.0f=1' 50000) > /dev/null
slips take set > /dev/null
slips merge set s1 s2 --into 1 merged
slips split set s501 --into 1a first 'early and before:1750' --into 1b second 'late or source:nobody' > /dev/null
slips renumber set s502=1b s503=1a
slips reword set s502 reworded
slips file set b2 $(seq -f 'q%.0f=2' 50001 100000) > /dev/null

slips show set > shown
grep -qF '1b [s502] reworded (25000)' shown
grep -qF '1a [s503] second (50000)' shown
grep -qF 'review (25000)' shown
test "$(slips list set | wc -l)" = 100000
test "$(slips review set | grep -c 'left it for review')" = 25000

slips recall set q1
test "$(slips take set --review 100000 | grep -c '^  q')" = 25001
slips release set b3

# The 25,000 that wait on the split are dated from 1750 on. Some are out while it's refined.
slips refine set s501 --for s502 'before:1800' | tail -1 | grep -qx '5000 filed, 20000 left in review'
slips take set --review 100000 > /dev/null
slips refine set s501 --for s502 'since:1900' --for s503 'since:1950' | grep -qx '0 filed, 0 left in review'
test "$(slips release set b4 | grep -c 'is under')" = 5000
slips refine set s501 --rest s503 | tail -1 | grep -qx '10000 filed, 5000 left in review'
slips show set | tail -2 > shown
printf '  review (5001)\n    waiting on s501 (5000)\n' | diff - shown

slips history set q1
slips retired set

# q2 is early, and passed the split by its date. Each correction routes it again.
slips redate set q2 '' | grep -qx 'q2 is in review'
slips redate set q2 1760 | grep -qxF 'q2 is under 1b [s502] reworded'
slips redate set q100000 1590-1610 | grep -q '^q100000 1590-1610, '

# The file still has their old dates.
slips add set cards | grep -qx 'added 0 quotations, and skipped 100000 already there'
head -1 cards | sed 's/^1500/1499/' | slips add set
slips redate set q100001 1500 | grep -qx 'q100001 is the same as q1'

# A test with brackets or an İ is read again for each quotation. All the late ones are here, but
# for q1, which was recalled.
slips split set s503 --into 1c third '"[İ]t was" and late' --rest 1d fourth > shown
test "$(grep -c 'under 1c' shown)" = 49999
