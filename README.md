# slips

Lets readers file quotations under a word's senses while editors split, merge and renumber those
senses. A late filing follows merges by itself. After a split it moves only if the editor's tests
pick one successor, and otherwise it goes to a review spool with its history. Editors can add
further rounds of tests afterwards, and say where the rest go.

Everyone runs separate commands in a shared folder, and there's no server. It runs on Linux.

## Try it
Build it with `stet build`, and put tmp/main on your PATH as `slips`. Then, in an empty folder:

```sh
export USER=ed
slips new bank
slips define bank 1 'a slope or heap'       # its permanent id is s1
slips define bank 2 'a place for money'     # s2
printf '%s\t%s\t%s\n' \
  1605 Bacon 'the river bank' \
  1776 Smith 'a bank of cloud over the river' \
  1850 Mill  'money in the bank' | slips add bank

slips take bank --by ann                    # prints the sheet for batch b1

# While Ann reads, an editor splits one sense, and gives its number to the other.
slips split bank s1 --into 2a riverside 'river or stream' --into 2b 'mass of cloud' 'cloud*'
slips renumber bank s2=1

slips file bank b1 q1=1 q2=1 q3=2 --by ann  # by the numbers on her sheet
```
The last command prints:
```
q1 is under 2a [s3] riverside
q2 is in review
q3 is under 1 [s2] a place for money
```
q2 passed both tests, so someone has to look again:
```sh
slips take bank --review 20 --by bo         # prints the sheet for b2, with q2's history
slips file bank b2 q2=2b --by bo
slips show bank
```

## Commands
| To | Run `slips` with |
|-|-|
| Start a word | `new WORD`, `define WORD NUMBER GLOSS` |
| Add quotations, in batches | `add WORD [FILE] [--size 20]` |
| Get work | `take WORD`, `take WORD --review COUNT`, `sheet WORD b1` |
| File some or all of it | `file WORD b1 q1=2b q2=s7 q3=review` |
| Hand back a batch, or a wrong filing | `release WORD b1`, `recall WORD q1` |
| Correct a quotation's date | `redate WORD q1 DATE` |
| Merge senses | `merge WORD s1 s2 --into NUMBER GLOSS` |
| Split a sense | `split WORD s1 --into NUMBER GLOSS TEST --into … [--rest NUMBER GLOSS] [--dry-run]` |
| Add a round to a split | `refine WORD s1 [--for s3 TEST]… [--rest s4] [--dry-run]` |
| Relabel senses | `renumber WORD s1=2 s2=1`, `reword WORD s1 GLOSS` |
| Look | `words`, `show WORD`, `list WORD [s1]`, `review WORD`, `history WORD q1`, `retired WORD` |

Readers use the numbers on their batch's sheet, which keep their meaning whatever happens later.
Editors use ids, since a number could change as they type.

`add` reads lines of date, source and text, with tabs between. A date is `1605` or `1590-1610`. Leave
a date or a source empty if it's unknown. A line is skipped as already there if a quotation has its
source and text, and has or ever had its date, even an unknown one.

The folder is `-C DIR`, or `$SLIPS_FOLDER`, or the current one. You are `--by NAME`, or `$USER`. The
exit code is 1 if a request is refused, 2 for bad input or trouble with a file, and 3 if the work was
done but its output was lost, or 141 if that went to a closed pipe. If the disk fails at the last
step, a change may have been made although the code is 2. Running the command again is safe,
though a repeated `refine` adds a round that picks nothing, or is refused if it has a rest.

## An editor's tests
| Test | Passes if |
|-|-|
| `river`, `"savings bank"`, `cloud*` | the text has that word, phrase or start of a word, in any case |
| `source:Bacon`, `source:"The Times"` | the source has it |
| `before:1800`, `since:1800` | it was written before that year, or in it or later |

Join them with `not`, `and` and `or`, which bind in that order. In a `split`, `''` gives a successor
no test. Tests can't find words in text that's written without spaces, such as Chinese or Japanese.
So `銀行` fails on 私は銀行へ行く, and `not 銀行` or a rest would file it with no review.

For Turkish, `İ` counts as `i`, and a capital `I` in a text or a source matches either `i` or `ı`. So
both `kir` and `kır` pass on "KIR". Small `i` and `ı` are different letters. In a test, `I` is always
`i`, so type `ı` small: `ırmak` finds "ırmak", "Irmak" and "IRMAK", but `IRMAK` misses "ırmak".

Square brackets are ignored in a text, a source and a quoted test, as soft hyphens are. So "ri[v]er"
and "the [river] bank" have `river`, and "river[s]" is the word "rivers". Outside quotes, a bracket in
a test is refused. Other punctuation parts words as a space does, so "river(s)" has `river`, and a
phrase runs across a full stop or an omission: `"savings bank"` passes on "my savings. Bank on it"
and on "savings […] bank".

A test *might* pass if it turns on an unknown source or date, or on a year inside the date's range.
To a test, a source is unknown if it has no letter or digit, as with `?`, `[?]`, a dash or only
invisible characters. It's still printed, and compared by `add`, as it was typed. `Anon.` is known.

## Rounds
A split's own tests are round 1, and each `refine` adds a round. `--for` and `--rest` name the split's
direct successors, even ones that have since been retired. A split can have one rest, in any round.
In `split` itself, the rest is one more successor, which is made last and counts toward the two.

The rounds are tried in order. In each, the first of these that applies decides:
1. One test passes, and no other does or might: that successor is picked.
2. Some test might pass, and fewer than two do: review, whatever later rounds say.
3. The round has a rest, and every test in it and in all earlier rounds fails: the rest is picked.
4. Otherwise the next round is tried. After the last, review.

A quotation *waits on* the split that last sent it to review, until a reader files it again. One that
a person sent there, by `=review` or `recall`, waits on none. `show` counts the spool's by split.
`refine` routes those in the spool at once, and whatever it leaves there keeps its turn. One that's
out in a review batch stays there, and is routed if the batch is released. Late filings meet every
round. `retired` prints the rounds, and a history says which of them picked a successor.

In the example above, this would have filed q2 in place of Bo:
```sh
slips refine bank s1 --for s4 '"bank of cloud"' --rest s3
```

## Correcting a date
`redate` takes a date as `add` does, or `''` if it's unknown, and works wherever the quotation is.
Its history keeps every date that it has had. Giving the date that it has already changes nothing.
If another quotation now has the same date, source and text, both are kept, and `redate` prints a
third line, such as `q2 is the same as q1`. It names the lowest such id, even if nothing changed.

A split's tests may have read the wrong date, so the reader's last filing is routed again by the new
one. That can take the quotation to another sense, to review, or out of the spool, and `redate` prints
where it now is. One that's in a batch stays there. If that's a review batch, it's routed if the batch
is released.

## The shared folder
Each word is one JSON file, such as bank.slips. A command locks it, writes and syncs a new copy, and
renames that into place. The kernel drops the lock of a command that dies, so there's nothing to
repair after a crash. Run the command again. To share a folder with a group, give it that group and
mode 2770, and new entries will follow it. Everyone has to work on one machine, since commands on
different machines aren't promised to take turns.

On a word with 100,000 quotations, most commands take under a second and about 260 MB. Each merge or
split that moves them all adds some 30 MB to that. Splitting them all also takes up to 0.1 s for
each term in the tests. So does refining a split on which they all wait, for each term in all of its
rounds, and each round that leaves them all waiting adds some 60 MB to later commands. Those times
are for short quotations in English. A term takes about twice as long if its test has a bracket or an
`İ`, and some 0.3 s in Greek.

Entries from earlier builds open as they are. Once a word has a rest, a later round or a corrected
date, a build from before that feature refuses its file as damaged, and leaves it alone. Whatever an
earlier build filed stays where it is. A split that it saved follows today's rules on brackets, sources
and Turkish letters whenever a quotation next meets it.

## What's proved
The proofs are about a word's entry in memory. They assume Stet's libraries, and that memory doesn't
run out, and they say nothing of a command that panics. Outside "Saving", they're about the operation
that a command is named for. That the command does this and nothing else is only tested.

Some rules depend on a quotation's history, which says where it was last filed, which split it waits
on, and when its turn in the spool is. That `take`, `release` and `recall` add the right lines to a
history is only tested.

**Places**
- Every quotation has one place: a live sense, an open batch or the review spool. So nothing stays
  under a retired sense. None is dropped, and its history only grows. None is altered, except that
  `redate` changes a date.
- `add` skips just the lines that are already there, by today's date or a former one, and puts each
  of the others in a new waiting batch, once. No command makes an entry forget a line, so adding the
  same lines again adds nothing.
- Only `file`, `refine`, `release` and `redate` move a quotation from a batch or the spool to a sense.
  Apart from those, only `take` touches one that's in a batch or the spool.
- Taking a waiting batch moves nothing. Taking a review batch moves quotations only from the spool to
  that batch.
- `release` moves just what was in its batch, to a new waiting one or back to the spool. One that goes
  back to the spool is routed again if its split has been refined, or its date was corrected in the
  batch, unless a person had sent it to review.
- `recall` sends just the quotation that it names to review.

**Senses**
- No two live senses share a number, and only `renumber` changes one.
- Only a merge or a split retires a sense, and it retires just those that it names. A retired sense
  names the newer senses that replaced it. That record never changes, except that `refine` adds its
  round after a split's others. A split records each test with the sense that it was stated for, and
  its rest as the last successor.
- A merge sends nothing to review. A merge or a split moves only what was under the senses it retires.
- `define`, `reword`, `renumber`, `merge` and `split` are accepted just when the senses that they
  revise are live and named once, and no numbers would clash. A merge or a split also needs at least
  two senses.
- `refine` is accepted just when its sense was split, and its round names only that split's
  successors, tests none twice and doesn't give the split a second rest.

**Filing**
- A new sheet has just the live senses, each with its number at the time. That never changes while
  the batch is out.
- A filing is valid if its reader holds the batch, the quotation is in it, and it names review, a
  number on the sheet or any sense's id. `file` is accepted just when each filing is valid or is a
  repeat, and no quotation is named twice. It then carries out every valid one, touches no other
  quotation, and closes the batch just when it's empty.
- Renumbering moves nothing. With it or without it, the same filings are accepted, and they put each
  quotation in the same place.

**Routing**
- A quotation that's being filed, or whose sense is retired, follows merges, and passes a split just
  when a successor is picked as "Rounds" says. Otherwise it goes to review, and waits on that split.
- A test passes, fails or might pass as "An editor's tests" says. This starts from a parsed test, and
  from the words of the text and the source, and covers what a capital `I` matches. Parsing, reading a
  saved test again and finding the words are only tested. So is all that's said of brackets and `İ`.
- Nothing passes a split on a guess, in any round or as the rest. Whatever an unknown source or date,
  or the true year in a range, turns out to be, the quotation would have gone to the same sense.
  Telling whether a source has a letter or a digit is only tested.
- The history gets each filing, with its reader, and then each merge and split that the quotation
  met, in order, with the round that picked and whether it was as the rest. If a split sends it to
  review, that's the last event, with each test's true verdict in every round tried.

**Refining**
- `refine` routes the quotations in the spool that wait on its split, and touches no other. One that a
  person has just sent to review waits on none.
- If a quotation then passes the split, its history says how. What the history gains if it stays at
  that split is only tested.
- A new round changes no pick that an earlier one makes.
- Filings put their quotations in the same places whether they come just before a refinement or just
  after it. With other commands in between, that's only tested.

**Correcting**
- `redate` is accepted just when the quotation exists. It changes no other quotation, no sense and no
  batch, and nothing at all if the date is the same.
- The quotation gets the new date, and keeps its id, source, text and history. The history gains both
  dates, with who changed it and when.
- The search for another quotation that reads the same finds the lowest such id, if there is one.
- One that's in a batch stays there, and one that a reader sent to review stays in the spool. So does
  one that was recalled, but that's only tested.
- Any other goes where its last filing leads by the new date, so it's past no split on a guess. If it
  has moved, its history says how. That it also gives new verdicts when it hasn't is only tested.
- A filing puts its quotation in the same place whether it comes just before a correction or just
  after it. With other commands in between, that's only tested.

**Turns in the spool**
- Each quotation has a time that sets its turn. `refine` and `redate` don't change that time for one
  that's in the spool. That it's the time of its arrival there, and that `take --review` goes by it,
  are only tested.

**Saving**
- Each command's whole change keeps every quotation, history and record of retirement. An entry's
  JSON reads back as the same entry. That the changed entry is what gets written is only tested.
- The compiler checks that files are written only by the code that starts an entry or replaces one.
  That code's work on the disk is only tested.

## What's checked when a file is read
Each quotation is in a live sense, an open batch or the spool. Each retired sense has newer
replacements. No two live senses share a number. A sheet names only senses that exist, and has no
number twice. A file that breaks one of these is refused, and left as it is. Other edits by hand,
such as deleting a quotation or swapping a sheet's numbers, aren't noticed. If a history has been
edited to name a sense that doesn't exist, routing it again panics, and saves nothing.

## What's only tested
- Saving, and that a refused command saves nothing. Every command that writes is tried with a
  simulated kill, power cut and failing disk, and at the same time as every other. Real processes are
  also run together and killed. Network disks and real second accounts haven't been tried. The
  modes that let colleagues in are tested, and so is carrying on past files that one can't open.
- That `--dry-run` and `--help` change nothing.
- Parsing a test and finding a text's words. Random tests of every form, both new and saved, are
  compared with a model, on texts with brackets, Turkish letters and sources such as `?`.
- That every command works however the folder's path is spelled, as in `dict/` or `dict/.`.
- The sizes of batches, which batch or which part of the spool a reader gets, that a reader has only
  one batch, that a quotation waits on the same split after a review batch is released, and the rest
  of a history's events. Long random runs are compared with a simple model.
- Reading quotations, dates and the command line, passing each command its arguments, and all that's printed,
  including the sheet.
