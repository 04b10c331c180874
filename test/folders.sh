#!/bin/sh
# However a folder is spelled or given, every command does just what it does in `dict`.
set -eu
export USER=ed

by_option() { "$PROGRAM" -C "$folder" "$@"; }
by_variable() { SLIPS_FOLDER=$folder "$PROGRAM" "$@"; }

# Runs every command in a new `dict`, by calling $1. The days in histories are left out.
session() {
  rm -rf dict
  mkdir -p dict/below
  while read -r command; do
    $1 $command < cards 2>&1 || echo "$command: exit $?"
  done << END | sed 's/[0-9]\{4\}-[0-9][0-9]-[0-9][0-9]/DAY/'
new bank
define bank 1 slope
define bank 2 fund
reword bank s2 lender
renumber bank s1=2 s2=1
add bank
take bank
sheet bank b1
file bank b1 q1=1 q2=1
release bank b1
merge bank s1 s2 --into 1 any
split bank s3 --into 1a shore river --into 1b cloudy cloud --dry-run
split bank s3 --into 1a shore river --into 1b cloudy cloud
refine bank s3 --rest s5
recall bank q1
redate bank q2 1767
words
show bank
retired bank
list bank
review bank
history bank q2
END
  ls -A dict
}

printf '1605\tBacon\t%s\n' 'the river bank' 'a bank' 'the bank' > cards
ln -s dict link
folder=dict
session by_option > expected
if grep ': exit ' expected; then exit 1; fi

for start in dict ./dict "$PWD/dict" link dict/below/..; do
  for end in '' / /. /./ //. /./.; do
    folder=$start$end
    for way in by_option by_variable; do
      session $way | diff expected - || { echo "$folder differs, $way" >&2; exit 1; }
    done
  done
done
