# slips

slips is for people who make a dictionary. Readers sort quotations under a word's senses, while
editors keep splitting, merging and renumbering those senses. So a reader may file a quotation under
a sense that has just been replaced. slips then moves it to the right new sense if it can be sure,
and otherwise sets it aside for someone to look at again.

Everyone runs separate commands in a shared folder on one Linux machine, and there's no server.

## The words used here
- A **sense** is one meaning of a word. It has a *number* such as 2a, which editors may change, and
  an **id** such as s3, which never changes. A sense is *live* until a merge or a split *retires* it.
  The senses that a split makes are its *successors*.
- A **quotation** has an id such as q1, a date, a source and a text. Its *history* lists all that
  has happened to it.
- A **batch** is a group of quotations for one reader to file, with an id such as b1. New quotations
  wait in batches until a reader takes one.
- A **sheet** is what a reader gets with a batch. It lists the quotations, and the senses with the
  numbers that they had when the batch was taken. Those numbers keep their meaning for that batch.
- The **spool**, or *review*, holds the quotations that someone has to look at again.
- A word's **entry** is its senses, quotations and batches together.

## Building it
Run this in the project's folder. It gives your shell the command `slips`, and moves to an empty
folder in which to try it.
```sh
stet build
mkdir -p tmp/bin && cp tmp/main tmp/bin/slips
export PATH="$PWD/tmp/bin:$PATH"
cd "$(mktemp -d)"
```

## An example
An editor starts an entry, and adds four quotations. Ann takes them as a batch.
```sh
export USER=ed
slips new bank
slips define bank 1 'a slope or heap'
slips define bank 2 'a place for money'
printf '%s\t%s\t%s\n' \
  1605 Bacon 'the river bank' \
  1776 Smith 'a bank of cloud over the river' \
  1850 Mill  'money in the bank' \
  1900 Wells 'a grassy bank' | slips add bank
slips take bank --by ann
```
The last command prints her sheet.
```text
bank: batch b1, with ann
Senses, as numbered for this batch:
  1 [s1] a slope or heap
  2 [s2] a place for money
Quotations:
  q1 1605, Bacon: the river bank
  q2 1776, Smith: a bank of cloud over the river
  q3 1850, Mill: money in the bank
  q4 1900, Wells: a grassy bank
```
While she reads, the editor splits s1 in two, with a test for each half, and gives its number to s2.
Ann knows nothing of that, and files by the numbers on her sheet.
```sh
slips split bank s1 --into 2a riverside 'river or stream' --into 2b 'mass of cloud' 'cloud*'
slips renumber bank s2=1
slips file bank b1 q1=1 q2=1 q3=2 q4=1 --by ann
```
The last command prints where each one went. q2 passed both tests and q4 passed neither, so those two
are in the spool.
```text
q1 is under 2a [s3] riverside
q2 is in review
q3 is under 1 [s2] a place for money
q4 is in review
```
The editor decides that whatever fails both tests belongs under s3, which files q4. Bo then takes
what's left in the spool as batch b2, and files it by hand.
```sh
slips refine bank s1 --rest s3
slips take bank --review 20 --by bo
slips file bank b2 q2=2b --by bo
slips show bank
```
The last command shows that all four are filed.
```text
bank: 4 quotations
  1 [s2] a place for money (1)
  2a [s3] riverside (2)
  2b [s4] mass of cloud (1)
  review (0)
```

## Commands
| To | Run `slips` with |
|-|-|
| Start a word | `new WORD`, `define WORD NUMBER GLOSS` |
| Add quotations, in batches | `add WORD [FILE] [--size 20]` |
| Get work | `take WORD`, `take WORD --review COUNT`, `sheet WORD b1` |
| File some or all of it | `file WORD b1 q1=2b q2=s7 q3=review` |
| Hand back a batch, or a wrong filing | `release WORD b1`, `recall WORD q1` |
| Correct a quotation's date | `redate WORD q1 DATE` |
| Merge two or more senses | `merge WORD s1 s2 --into NUMBER GLOSS` |
| Split a sense in two or more | `split WORD s1 --into NUMBER GLOSS TEST --into … [--rest NUMBER GLOSS] [--dry-run]` |
| Add a round of tests to a split | `refine WORD s1 [--for s3 TEST]… [--rest s4] [--dry-run]` |
| Relabel senses | `renumber WORD s1=2 s2=1`, `reword WORD s1 GLOSS` |
| Look | `words`, `show WORD`, `list WORD [s1]`, `review WORD`, `history WORD q1`, `retired WORD` |

A gloss is a sense's definition. Editors name senses by id, since a number could change as they type,
and no two live senses may share a number. A reader files under a number from the sheet, or under any
sense's id. A batch closes once it's empty. A merge or a split treats what was filed before it just
as it treats a late filing.

`add` reads lines of date, source and text, with tabs between. A date is `1605` or `1590-1610`. Leave
a date or a source empty if it's unknown. A line is skipped as already there if a quotation has its
source and text, and has or ever had its date, even an unknown one.

The folder is `-C DIR`, or `$SLIPS_FOLDER`, or the current one. You are `--by NAME`, or `$USER`. The
exit code is 1 if a request is refused, 2 for bad input or trouble with a file, and 3 if the work was
done but its output was lost, or 141 if that went to a closed pipe. If the disk fails at the last
step, a change may have been made although the code is 2. Running the command again is safe,
though a repeated `refine` adds a round that picks nothing, or is refused if it has a rest.

## An editor's tests
| Test | Passes if |
|-|-|
| `river`, `"savings bank"`, `cloud*` | the text has that word, phrase or start of a word, in any case |
| `source:Bacon`, `source:"The Times"` | the source has it |
| `before:1800`, `since:1800` | it was written before that year, or in it or later |

Each of those is a *term*. Join terms with `not`, `and` and `or`, which bind in that order. In a
`split`, `''` gives a successor no test.

A test *might* pass if it turns on an unknown source or date, or on a year inside the date's range.
To a test, a source is unknown if it has no letter or digit, as with `?`, `[?]`, a dash or only
invisible characters. It's still printed, and compared by `add`, as it was typed. `Anon.` is known.

Square brackets are ignored in a text, a source and a quoted test. So "ri[v]er" and "the [river]
bank" have `river`, and "river[s]" is the word "rivers". Outside quotes, a bracket in a test is
refused. Other punctuation parts words as a space does, so "river(s)" has `river`. A phrase runs
across a full stop or an omission, so `"savings bank"` passes on "my savings. Bank on it" and on
"savings […] bank".

For Turkish, `İ` counts as `i`, and a capital `I` in a text or a source matches either `i` or `ı`. So
both `kir` and `kır` pass on "KIR". Small `i` and `ı` are different letters. In a test, `I` is always
`i`, so type `ı` small: `ırmak` finds "ırmak", "Irmak" and "IRMAK", but `IRMAK` misses "ırmak".

## Rounds
A split's own tests are round 1, and each `refine` adds a round. One round of a split may name a
*rest*, which is the successor for whatever fails every test. In `split` itself, the rest is one more
successor, which is made last and counts toward the two. In `refine`, `--for` and `--rest` name the
split's direct successors, even ones that have since been retired.

The rounds are tried in order. In each, the first of these that applies decides:
1. If one test passes, and no other does or might, its successor is picked.
2. If some test might pass, and fewer than two do, the quotation goes to review.
3. If the round has a rest, and every test in it and in all earlier rounds fails, the rest is picked.
4. Otherwise the next round is tried. After the last, the quotation goes to review.

A quotation *waits on* the split that last sent it to review, until a reader files it again. One that
a person sent there, by `=review` or `recall`, waits on none. `show` counts the spool's by split.
`refine` at once routes those in the spool that wait on its split. One that's out in a review batch
stays there, and is routed if the batch is released. Late filings meet every round. `retired` prints
the rounds, and a history says which of them picked a successor.

## Correcting a date
`redate` takes a date as `add` does, or `''` if it's unknown, and works wherever the quotation is.
Its history keeps every date that it has had. Giving the date that it has already changes nothing.
If another quotation now has the same date, source and text, both are kept, and `redate` prints a
third line, such as `q2 is the same as q1`. It names the lowest such id, even if nothing changed.

A split's tests may have read the wrong date, so the reader's last filing is routed again by the new
one. That can take the quotation to another sense, to review, or out of the spool, and `redate` prints
where it now is. One that a person sent to review stays there, and so does one that's in a batch. If
that's a review batch, the quotation is routed if the batch is released.

## The shared folder
Each entry is one JSON file, such as bank.slips. A command locks it, writes and syncs a new copy, and
renames that into place. The kernel drops the lock of a command that dies, so there's nothing to
repair after a crash, and you can just run the command again. To share a folder with a group, give it
that group and mode 2770, and new entries will follow it.

A file is checked each time that it's read. It's refused, and left as it is, if a quotation is under
a retired sense or in a closed batch, a retired sense has no newer replacement, two live senses share
a number, or a sheet has a number twice or names a sense that doesn't exist.

Entries from earlier builds of slips open as they are. A split that one saved follows today's rules
on brackets, sources and Turkish letters whenever a quotation next meets it.

## Limits
**Quotations**
- No command corrects a text or a source, or removes a quotation.
- `add` stores text in Unicode's NFC, which replaces a few characters with equivalent ones. It can't
  tell that a file was cut off in its last quotation.
- A mistyped year such as 16055 is accepted.
- What an earlier build misfiled stays where it is, and no command lists it. `recall` sends it to
  review, and a `redate` that changes its date routes it again.

**Splits**
- A merge or a split can't be undone, and no sense can be retired without a replacement.
- Tests can't find words in text that's written without spaces, such as Chinese or Japanese. So `銀行`
  fails on 私は銀行へ行く, and `not 銀行` or a rest would file it with no review.
- The apostrophe U+02BC counts as a letter, so `bank` fails on "bankʼs".

**Sharing**
- Everyone has to work on one machine, since commands on different ones aren't promised to take turns.
- A command that's suspended while it changes a word, as by Ctrl-Z, holds up other changes to that word.
- Names aren't checked, and there are no roles. Anyone who can write to the folder may edit, and may
  release anyone's batch.
- Once an entry has a rest, a later round or a corrected date, a build from before that feature
  refuses it as damaged, and leaves it alone.
- Most edits by hand aren't noticed, such as deleting a quotation or swapping a sheet's numbers. If a
  history is edited to name a sense that doesn't exist, routing it again panics, and saves nothing.

**Speed, on a word with 100,000 quotations**
- Most commands take under a second and about 260 MB. Each merge or split that moves them all adds
  some 30 MB to later commands, and each round that leaves them all waiting adds some 60 MB.
- Splitting them all takes longer for each term of its tests, and refining a split on which they all
  wait takes longer for each term in all of its rounds. A term takes up to 0.1 s on short quotations
  in English. On quotations of 40 words, it takes about 0.3 s in English with curly quotes, and 0.9 s
  in Greek. A test that has a bracket or an `İ` can take twice as long.

## What's proved
`stet prove` proves these for every input. They're about the change that each command makes to an
entry in memory, and they start from tests that have been parsed and texts whose words have been found.
They assume that Stet's libraries are right, and say nothing of a command that panics or runs out of
memory.

- Every quotation is in exactly one live sense, open batch or the spool. None is dropped, its history
  only grows, and only `redate` alters it, and then just its date.
- Every retired sense names what replaced it. That record never changes, except to gain a round.
- No two live senses share a number, and a sheet's numbers never change their meaning.
- `add` adds each new quotation once, and adding the same ones again adds nothing.
- A filing is valid if its reader holds the batch, the quotation is in it, and it names review, a
  number on the sheet or a sense's id. `file` is accepted just when each filing is valid or a repeat,
  and no quotation is named twice. It then carries out the valid ones, and touches no other quotation.
- A quotation that's being filed, or whose sense is retired, follows merges, and passes a split just
  when "Rounds" says so. Otherwise it goes to review. Its history gets a true account of that route.
- Nothing passes a split on a guess. Whatever an unknown source or date turns out to be, the quotation
  would have gone to the same sense.
- A merge sends nothing to review, and renumbering moves nothing.
- `refine` routes the quotations in the spool that wait on its split, and touches no other. A new round
  changes no pick that an earlier one makes.
- `release` moves just what was in its batch, and `recall` and `redate` just the quotation that they
  name. Unless a corrected quotation is in a batch or was sent to review by a person, it goes where its
  last filing leads by the new date.
- A filing ends in the same place whether it comes just before or just after a renumbering, a
  refinement or a correction of its date.
- An entry's JSON reads back as the same entry.

`stet prove --list-claims` prints the claims themselves, which say more.

## What's only tested
`stet test --scripts` runs the tests, and the example above.

- Saving is tested, and so is that a refused command, `--dry-run` and `--help` save nothing. Every
  command that writes is tried with a simulated kill, power cut and failing disk, and at the same time
  as every other. Real processes are also run together and killed. Network disks and real second
  accounts haven't been tried.
- Parsing a test, reading an old one again, finding a text's words and telling whether a source is
  known are compared with a model, on random tests and texts. That includes brackets and `İ`.
- Long random runs of many commands are compared with a model. They check the sizes of batches, which
  batch a reader gets, turns in the spool, and filings that come long before or after a change.
- Those runs also check the lines that `take`, `release` and `recall` add to a history, and those of a
  round that leaves a quotation waiting. The proofs take a history's word for where a quotation was
  last filed, whether a person has recalled it, and which split it waits on.
- Examples test the reading of quotations, dates and the command line, that each command makes just
  its own change, that entries from earlier builds open, and all that's printed, including the sheet.
