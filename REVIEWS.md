# Reviews

## 2027-01-09, at dca0097, a second review after `redate`
**Two small bugs found.** Neither loses a quotation.

### Bugs, worst first
1. **A Turkish word with a dotless ı isn't found when it's in capitals, so a rest misfiles it.**
   ```sh
   slips new su; slips define su 1 water
   printf '1900\tA\t%s kenarı\n' Irmak ırmak IRMAK | slips add su
   slips take su; slips file su b1 q1=1 q2=1 q3=1
   slips split su s1 --into 1a river ırmak --rest 1b other
   ```
   All three should go to 1a. README.md says that a test finds a word "in any case", and "Irmak" is
   just "ırmak" at the start of a sentence. Only q2 does. q1 and q3 are filed under 1b, with no review
   or warning. In the same way, `istanbul` fails on "İstanbul".
2. **If the folder's path ends in `/.`, no entry in it can be changed.**
   ```sh
   mkdir dict; slips -C dict/. new bank; slips -C dict/. define bank 1 slope
   ```
   That should define the sense, since `dict/.` is the same folder as `dict`, and `new`, `show` and a
   dry run all accept it. `define` exits 2, with "(an invalid path, such as one with a name that's
   empty, . or .., or contains a slash)", which doesn't say which path. So does `merge`, and so does
   `define` with such a `$SLIPS_FOLDER`. A script gets such a path from `"$root/$(dirname "$file")"`.
   `.`, `..`, `dict/` and `dict/./` all work.

### What was tried
- 600 random runs of the built program against a new model of what it prints: 80,000 lines of history,
  `retired`, the numbers on sheets, dry runs against real ones, and commands sent twice. All agreed.
- 1,275 runs of `new`, `file`, `split` and `redate`, each with an error or a kill injected at one real
  system call. Each saved all of its change or none, and running it again gave the right entry.
- Some 30 spellings of the folder, odd and long headwords, bytes that aren't UTF-8, and some 80 pairs of
  a test and a text, in several scripts and with editors' marks.
- Signals, a suspended command, limits on open files and file size, 200 `take`s at once, 30 `new`s at
  once, 100 open sheets of 600 senses, and 100,000 long quotations.
- Not tried: second accounts, network disks and power cuts. README.md's "What's proved" wasn't checked.

### For the owner to decide
These are besides the seven in the review below. All were seen, worst first.
1. **Punctuation in a quotation can decide a split, with no review.** `"savings bank"` passes on "my
   savings. Bank on it", and `"river bank"` on "the river […] bank". `bank` fails on "[b]ank" and
   "ba[n]k", so a rest takes those. Should a phrase stop at a full stop or an omission, and should
   brackets inside a word be ignored?
2. **A source of `?`, or of just an invisible character, counts as known.** `source:Bacon` fails on it
   and a rest files it, where an empty source would go to review. No command corrects a source.
3. **`add` accepts a file that's cut off in its last quotation.** It adds "the bank of", and adding the
   whole file then adds "the bank of the river" beside it. No command corrects a text or removes one.
   Should `add` warn when the last line has no line end?
4. **A command that's suspended in its turn, as by Ctrl-Z, holds up every change to that word.** After
   10 s the others say that they're waiting, but not for whom. Reading, and other words, still work.
5. **`add` alters some characters**, which neither README.md nor NOTES.md says. It stores 塚 (U+FA10) as
   U+585A, which is another form of it. A dictionary might want the form that was printed.
6. **A split can be slower than README.md's "up to 0.1 s for each term".** With 100,000 quotations of
   40 words, a term took 0.14 s in English with curly quotes, and 0.38 s in Greek.

## 2027-01-09, at c622aed, after `redate`
**No bug found.**

### What was tried
- 1,000 random runs of the built program, of up to 120 steps each, against a new model of the rules.
  They mixed filing, splits, rounds, merges, renumbering, review batches, recalls and some 28,000
  `redate`s. Places, turns in the spool and the counts in `show` all agreed.
- Odd dates, tests, headwords and names, signs beside words, line ends, and a 12 MB quotation.
- Entries that were cut short, empty, linked, replaced during a command, or from the last build.
  Piping the program into itself, and a full or closed output.
- 200 corrections from four processes, with kills, during filing and a split. Each was saved once.
- 100,000 quotations with 1,000 senses, or in 100,000 batches. No command took over 0.4 s or 260 MB.
- Not tried: second accounts, network disks and power cuts.

### For the owner to decide
README.md or NOTES.md allows each of these, but each could hurt a user. All were seen, worst first.
1. **A second copy of a quotation is there for good.** Add `1905 Bacon the bank`, `redate` it to 1605,
   and add the same file again: the wrong date is back as q2, with no warning. Correcting q2 makes it
   the same as q1, again with no warning. That also happens to the copies that the ticket says were
   made to get round a wrong date. Once both are filed, `show` counts two, and no command removes one.
   Should `add` skip a former date, and should there be a way to withdraw a copy?
2. **A rest can file a quotation whose word a test couldn't see.** With `--into 1a a '銀行 or bank'
   --rest 1b other`, 私は銀行へ行く goes to 1b with no review, as README.md warns. So does "the bankʼs
   door" with the apostrophe U+02BC, which Unicode counts as a letter, though with ’ it goes to 1a.
   Should such text go to review?
3. **A correction can move a filed quotation, and `redate` doesn't say that it has.** After a split by
   `before:1700` and `since:1700`, correcting 1905 to 1605 moves it to the other sense. That's right by
   the rules, but the two lines look the same as if it had stayed, and there's no `--dry-run`.
4. **A slip in a correction can cost a turn.** Give an undated quotation in the spool a date that files
   it, and then `''` again. It's now at the back of the spool.
5. **A year has no upper limit.** `redate bank q1 16055`, for 1605, is accepted and passes `since:1700`.
6. **Anyone can release anyone's batch.** Its reader's filings are then refused, with "b1 is closed".
7. **A history that's edited by hand can cause a panic.** If its filing names s9, which doesn't exist,
   `redate` exits 101 with a stack trace, and doesn't call the entry damaged. Nothing is saved.

### A gap in the claims
No claim says that `recall` records itself in the history, which is how `redate` knows to leave a
recalled quotation alone. In a scratch copy whose `recall` wrote another event, every claim in
src/entry.stet was still proved, and `redate` then filed a recalled quotation. The real program gets
this right. Also, no claim says what `last_moved` returns, though the claims about turns rest on it.
