#!/bin/sh
# Tries the built program, $PROGRAM, on a real disk. It runs in an empty folder.
set -eu

# A new entry can be edited by the folder's group, whatever the umask, and stays that way.
mkdir -m 2770 shared
umask 077
"$PROGRAM" -C shared new bank
"$PROGRAM" -C shared define bank 1 'a slope'
test "$(stat -c %a shared/bank.slips)" = 660
test "$(ls -A shared)" = bank.slips

# In a folder that's open to everyone, so is a new entry.
mkdir -m 777 open
"$PROGRAM" -C open new bank
test "$(stat -c %a open/bank.slips)" = 666

"$PROGRAM" --help | grep -q usage
