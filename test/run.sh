#!/bin/sh
# Tries the built program, $PROGRAM, on a real disk. It runs in an empty folder.
set -eu

# Checks the mode that an entry has when it's new, and after a change, in a folder of this mode.
has_mode() {
  folder=$(mktemp -d -p .)
  chmod "$1" "$folder"
  "$PROGRAM" -C "$folder" new bank > /dev/null
  created=$(stat -c %a "$folder/bank.slips")
  "$PROGRAM" -C "$folder" define bank 1 'a slope' > /dev/null
  changed=$(stat -c %a "$folder/bank.slips")
  if [ "$created $changed" != "$2 $2" ]; then
    echo "in a folder of mode $1, an entry has $created and then $changed, and not $2" >&2
    exit 1
  fi
  test "$(ls -A "$folder")" = bank.slips
}

# An entry can be read and edited by just those who can do that to the folder, whatever the umask.
for mask in 000 022 077; do
  umask $mask
  for group in 0 5 7; do
    for others in 0 5 7; do
      for special in 0 2; do
        has_mode "${special}7$group$others" "6$((group & 6))$((others & 6))"
      done
    done
  done

  # A sticky folder, such as /tmp, doesn't let strangers replace a file, so they can't write it.
  has_mode 1777 664
done

"$PROGRAM" --help | grep -q usage
