# Reviews

## 2027-01-09, at c622aed, after `redate`
**No bug found.**

### What was tried
- 1,000 random runs of the built program, of up to 120 steps each, against a new model of the rules.
  They mixed filing, splits, rounds, merges, renumbering, review batches, recalls and some 28,000
  `redate`s. Places, turns in the spool and the counts in `show` all agreed.
- Odd dates, tests, headwords and names, signs beside words, line ends, and a 12 MB quotation.
- Entries that were cut short, empty, linked, replaced during a command, or from the last build.
  Piping the program into itself, and a full or closed output.
- 200 corrections from four processes, with kills, during filing and a split. Each was saved once.
- 100,000 quotations with 1,000 senses, or in 100,000 batches. No command took over 0.4 s or 260 MB.
- Not tried: second accounts, network disks and power cuts.

### For the owner to decide
README.md or NOTES.md allows each of these, but each could hurt a user. All were seen, worst first.
1. **A second copy of a quotation is there for good.** Add `1905 Bacon the bank`, `redate` it to 1605,
   and add the same file again: the wrong date is back as q2, with no warning. Correcting q2 makes it
   the same as q1, again with no warning. That also happens to the copies that the ticket says were
   made to get round a wrong date. Once both are filed, `show` counts two, and no command removes one.
   Should `add` skip a former date, and should there be a way to withdraw a copy?
2. **A rest can file a quotation whose word a test couldn't see.** With `--into 1a a '銀行 or bank'
   --rest 1b other`, 私は銀行へ行く goes to 1b with no review, as README.md warns. So does "the bankʼs
   door" with the apostrophe U+02BC, which Unicode counts as a letter, though with ’ it goes to 1a.
   Should such text go to review?
3. **A correction can move a filed quotation, and `redate` doesn't say that it has.** After a split by
   `before:1700` and `since:1700`, correcting 1905 to 1605 moves it to the other sense. That's right by
   the rules, but the two lines look the same as if it had stayed, and there's no `--dry-run`.
4. **A slip in a correction can cost a turn.** Give an undated quotation in the spool a date that files
   it, and then `''` again. It's now at the back of the spool.
5. **A year has no upper limit.** `redate bank q1 16055`, for 1605, is accepted and passes `since:1700`.
6. **Anyone can release anyone's batch.** Its reader's filings are then refused, with "b1 is closed".
7. **A history that's edited by hand can cause a panic.** If its filing names s9, which doesn't exist,
   `redate` exits 101 with a stack trace, and doesn't call the entry damaged. Nothing is saved.

### A gap in the claims
No claim says that `recall` records itself in the history, which is how `redate` knows to leave a
recalled quotation alone. In a scratch copy whose `recall` wrote another event, every claim in
src/entry.stet was still proved, and `redate` then filed a recalled quotation. The real program gets
this right. Also, no claim says what `last_moved` returns, though the claims about turns rest on it.
