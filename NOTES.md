# Notes

## What must always hold
1. Every quotation is in exactly one sense, batch or review spool. None is lost or doubled, even by
   a crash, or by people working at the same time.
2. Nothing stays filed under a retired sense.
3. Every retired sense says what replaced it. That record never changes, except that a split may
   gain rounds, which change no earlier round and no pick that one makes.
4. A filing follows merges by itself.
5. An ambiguous split is never guessed. A quotation passes a split only if one of its rounds picks a
   successor, by a test or as the rest. Otherwise it goes to review, with its history. Whatever its
   unknown date or source turns out to be, it would have gone to the same sense. A source that has
   no letter or digit counts as unknown.
6. Renumbering never sends work back, and never changes what a reader's filing means.
7. Refining never moves a quotation that's filed, is in a batch, or was sent to review by a person.
   A filing ends in the same place whether it came before or after a refinement, unless someone has
   since taken or recalled the quotation.
8. A correction changes no sense, and only the quotation that it names. That keeps its id, source,
   text and all of its history, so every date that it has had can be read there.
9. Adding a file again adds nothing, whatever dates have been corrected since.
10. Putting square brackets around letters of a text never changes where the quotation goes.

## Other rules
**Words and senses**
- Headwords that differ in case are different words. One that begins with a dash goes after `--`.
- A sense's number is a digit and then any letters, digits and dots.
- A merge or a split always makes new senses. An editor who names a retired sense is refused, and
  told what replaced it.
- A gloss after `--into` or `--rest` can't begin with a dash. To give a sense such a gloss, `reword`
  it, with `--` before the gloss.

**Batches and the spool**
- A reader has one batch of a word at a time. Until it's filed or released, `take` prints it again.
- A filing that was already made from a batch is passed over, and a different one is refused.
- What's left of a released batch goes to a new waiting batch, or to the back of the spool if it came
  from there.
- A review batch takes what has waited longest in the spool. A quotation that a round or a correction
  leaves in the spool keeps its turn, even at another split. One that a correction sends from a
  sense to review goes to the back.

**Splits and rounds**
- A successor with no test in a round doesn't stand in the way of one whose test passes, or of the
  rest. It's picked in that round only if it's the rest.
- If no round picks a successor, the quotation goes to review even if they've all been merged again.
- A later round has one test at most for each successor. It needs a test or a rest, and its tests
  can't be blank. It may repeat an earlier round, and its rest may be a successor that it also tests.
- `refine` counts a quotation that it sends on to wait on another split as left in review.
- While a quotation waits, its history has the verdicts of each round that it has reached. `refine`
  doesn't record a round's verdicts again, even if an earlier build gave other ones.

**Corrections**
- `1605-1605` is the same date as `1605`. Spaces around a date are ignored, so a blank one is unknown.
- A correction never moves a quotation that has met no split since a reader last filed it.
- If a correction changes a quotation's route or a verdict on it, the history then gives the whole new
  route. Otherwise it gains just the line about the date. When `release` routes a quotation that was
  corrected in its review batch, the history gives the whole route, changed or not.

**An editor's tests**
- A word is a run of letters and digits, and accents count.
- Punctuation in a test only parts its words. A test with any other sign, as in `"C++"`, `"£5"` or
  `"&c"`, is refused. In a quotation, such a sign parts words as a space does.
- Invisible characters, such as soft hyphens and joiners, are ignored in a test and in what it reads.
  But a zero-width space parts words, and so do brackets other than `[` and `]`, such as ⟦ and ［.
- A small i with a combining dot, which is how some programs lowercase İ, counts as `i`. An I that's
  part of an accented letter, such as Î, is never an ı.
- A `*` has to follow a letter or a digit, so `"river *"` and `sand-*` are refused.
- Each term is judged by itself. So `before:1800 or since:1800` only might pass on an undated
  quotation.
- A saved split keeps the words that its tests were parsed into, even if they'd now be refused or read
  in another way. But a test that has a square bracket or an İ is read afresh from what its editor
  typed.

**Commands and files**
- A command is refused as a whole if any part of it is, such as one bad line or one bad filing.
- An option can be given only once, apart from a split's `--into` and a round's `--for`. A repeat is
  exit 2, even of `--rest`. A rest for a split that already has one is exit 1.
- The dates in histories are in UTC. Control characters are printed as U+FFFD.
- In a sticky folder that's open to everyone, such as /tmp, a new entry isn't writable by strangers.
- After a colleague's crash, a command may say that it's blocked by a hidden file. It then removes
  that file itself, and carries on.
- A crash during `new` may leave a file named tmp-…, which is ignored and can be deleted.
