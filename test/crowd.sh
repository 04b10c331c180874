#!/bin/sh
# Four readers and an editor work on one word at once, as real processes, and many of their commands
# are killed partway. Every quotation has to end up in the one place that its text calls for.
set -eu
export USER=ed

slips() { "$PROGRAM" "$@"; }

# Starts a command and kills it within a few milliseconds, whether or not it has finished.
interrupted() { timeout -s KILL "0.00$(shuf -i 1-9 -n 1)" "$PROGRAM" "$@" > /dev/null 2>&1 || true; }

# Each reader files everything under the sheet's number for the slope, until no batch is left.
reader() {
  while interrupted take bank --by "$1"; slips take bank --by "$1" > "$1.sheet" 2> "$1.error"; do
    batch=$(awk 'NR == 1 { sub(",", "", $3); print $3 }' "$1.sheet")
    number=$(awk '/^Newer/ { exit } /\] slope/ { print $1 }' "$1.sheet")
    filings=$(awk -v number="$number" '/^  q/ { print $1 "=" number }' "$1.sheet")
    interrupted file bank "$batch" $filings --by "$1"
    slips file bank "$batch" $filings --by "$1" > /dev/null
  done
  grep -q 'no batch is waiting' "$1.error"
}

# Prints the id of the live sense that has this gloss.
id_of() { slips show bank | sed -n "s/.*\[\(s[0-9]*\)\] $1 .*/\1/p"; }

# The editor keeps swapping the two senses' numbers, and merging the slope into a new sense.
editor() {
  for _ in $(seq 15); do
    slips define bank 3 spare
    slips merge bank "$(id_of slope)" "$(id_of spare)" --into 3 slope
    interrupted renumber bank "$(id_of slope)=2" s2=1
    slips renumber bank "$(id_of slope)=1" s2=2
  done > /dev/null
}

slips new bank
slips define bank 1 slope
slips define bank 2 lender
awk 'BEGIN { split("river,cloud,river cloud,grassy", kinds, ",")
  for (n = 0; n < 400; n++) printf "1900\tbook %d\t%s bank\n", n, kinds[n % 4 + 1] }' > quotations
interrupted add bank quotations --size 5
slips add bank quotations --size 5

# This batch is filed last of all, after the split.
slips take bank --by late > /dev/null

workers=
for name in ann bo cy di; do
  reader "$name" &
  workers="$workers $!"
done
editor &
failed=0
for worker in $workers $!; do wait "$worker" || failed=1; done
test "$failed" = 0

slips show bank | grep -q 'review (0)'
slips split bank "$(id_of slope)" --into 1a riverside river --into 1b vapor cloud > /dev/null
slips file bank b1 q1=1 q2=1 q3=1 q4=1 q5=1 --by late

slips list bank | sed 's/.*: //' | sort | uniq -c | sed 's/^ *//' > found
cat > expected <<END
100 cloud bank ($(id_of vapor))
100 grassy bank (review)
100 river bank ($(id_of riverside))
100 river cloud bank (review)
END
diff expected found
