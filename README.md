# slips

Lets readers file quotations under a word's senses while editors split, merge and renumber those
senses. A late filing follows merges by itself. After a split it moves only if the editor's tests
pick one successor, and otherwise it goes to a review spool with its history.

Everyone runs separate commands in a shared folder, and there's no server. It runs on Linux.

## Try it
Build it with `stet build`, and put tmp/main on your PATH as `slips`. Then, in an empty folder:

```sh
export USER=ed
slips new bank
slips define bank 1 'a slope or heap'       # its permanent id is s1
slips define bank 2 'a place for money'     # s2
printf '%s\t%s\t%s\n' \
  1605 Bacon 'the river bank' \
  1776 Smith 'a bank of cloud over the river' \
  1850 Mill  'money in the bank' | slips add bank

slips take bank --by ann                    # prints the sheet for batch b1

# While Ann reads, an editor splits one sense, and gives its number to the other.
slips split bank s1 --into 2a riverside 'river or stream' --into 2b 'mass of cloud' 'cloud*'
slips renumber bank s2=1

slips file bank b1 q1=1 q2=1 q3=2 --by ann  # by the numbers on her sheet
```
The last command prints:
```
q1 is under 2a [s3] riverside
q2 is in review
q3 is under 1 [s2] a place for money
```
q2 passed both tests, so someone has to look again:
```sh
slips take bank --review 20 --by bo         # prints the sheet for b2, with q2's history
slips file bank b2 q2=2b --by bo
slips show bank
```

## Commands
| To | Run `slips` with |
|-|-|
| Start a word | `new WORD`, `define WORD NUMBER GLOSS` |
| Add quotations, in batches | `add WORD [FILE] [--size 20]` |
| Get work | `take WORD`, `take WORD --review COUNT`, `sheet WORD b1` |
| File some or all of it | `file WORD b1 q1=2b q2=s7 q3=review` |
| Hand back a batch, or a wrong filing | `release WORD b1`, `recall WORD q1` |
| Merge senses | `merge WORD s1 s2 --into NUMBER GLOSS` |
| Split a sense | `split WORD s1 --into NUMBER GLOSS TEST --into … [--dry-run]` |
| Relabel senses | `renumber WORD s1=2 s2=1`, `reword WORD s1 GLOSS` |
| Look | `words`, `show WORD`, `list WORD [s1]`, `review WORD`, `history WORD q1`, `retired WORD` |

Readers use the numbers on their batch's sheet, which keep their meaning whatever happens later.
Editors use ids, since a number could change as they type.

`add` reads lines of date, source and text, with tabs between. A date is `1605` or `1590-1610`. Leave
a date or a source empty if it's unknown.

The folder is `-C DIR`, or `$SLIPS_FOLDER`, or the current one. You are `--by NAME`, or `$USER`. The
exit code is 1 if a request is refused, 2 for bad input or trouble with a file, and 3 if the work was
done but its output was lost.

## An editor's tests
| Test | Passes if |
|-|-|
| `river`, `"savings bank"`, `cloud*` | the text has that word, phrase or start of a word, in any case |
| `source:Bacon`, `source:"The Times"` | the source has it |
| `before:1800`, `since:1800` | it was written before that year, or in it or later |

Join them with `not`, `and` and `or`, which bind in that order. `''` gives a successor no test.
A test *might* pass if it turns on an unknown source or date, or on a year inside the date's range.
A successor is picked only if its test passes, and no other's does or might.

## The shared folder
Each word is one JSON file, such as bank.slips. A command locks it, writes and syncs a new copy, and
renames that into place. The kernel drops the lock of a command that dies, so there's nothing to
repair after a crash. Run the command again. To share a folder with a group, give it that group and
mode 2770, and new entries will follow it.

On a word with 100,000 quotations, a command takes up to about a second and 260 MB.

## What's proved
These hold for every change to a word in memory:
- Every quotation has one place: a live sense, an open batch or the review spool. So nothing stays
  under a retired sense. None is dropped or altered, and its history only grows.
- A retired sense names the newer senses that replaced it, and that record never changes. A split
  records each test with the sense that it was stated for.
- A quotation that's being filed, or whose sense is retired, follows merges, and passes a split just
  when one successor is picked. Otherwise it goes to review. Reading a test, working out whether it
  passes, and what a history says are only tested.
- A merge sends nothing to review, and moves only what was under the merged senses.
- Renumbering moves nothing, and doesn't change where any filing will go. A sheet's numbers never
  change while its batch is out. That they were right when it was taken is only tested.

The rules on places, and that a retired sense has replacements, are also checked whenever a file is
read. A file that breaks them is refused, and left as it is.

## What's only tested
- Saving. Every command that writes is tried with a simulated kill, power cut and failing disk, and
  at the same time as every other. Real processes are also run together and killed. Network disks,
  and sharing between different accounts, haven't been tried.
- That no quotation is added twice, that live senses have different numbers, and that `file` acts on
  each filing that it's given. Long random runs are compared with a simple model.
- The command line, and all that's printed.
