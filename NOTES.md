# Notes

## Open questions
- **Should a quotation that an earlier build misfiled be brought back?** It isn't, since the ticket says
  that the fixes move nothing by themselves. A later merge, split or round takes it on from where it
  is. Only `recall`, or a `redate` that changes its date, undoes a split that it has passed, and no
  command lists such quotations.
- **Should `refine` record a verdict again if it has changed since an earlier build gave it?** It
  doesn't, since a history has each round once. So one whose source is `?` may rightly stay in review
  after a rest is added, while its history still says that the test "doesn't fit".

## What must always hold
1. Every quotation is in exactly one sense, batch or review spool. None is lost or doubled, even by
   a crash, or by people working at the same time.
2. Nothing stays filed under a retired sense.
3. Every retired sense says what replaced it. That record never changes, except that a split may
   gain rounds. Refining never changes an earlier round, or a pick that one makes.
4. A filing follows merges by itself.
5. An ambiguous split is never guessed. A quotation passes a split only if one of its rounds picks a
   successor, by a test or as the rest. Otherwise it goes to review, with its history. Whatever its
   unknown date or source turns out to be, it would have gone to the same sense.
6. Renumbering never sends work back, and never changes what a reader's filing means.
7. Refining never moves a quotation that's filed, is in a batch, or was sent to review by a person.
8. A filing ends in the same place whether it came before or after a refinement, unless someone has
   since taken or recalled the quotation.
9. A corrected quotation keeps its id, source, text and all of its history, so every date that it has
   had can be read there.
10. A correction changes no other quotation, and no sense.
11. Adding a file again adds nothing, whatever dates have been corrected since.
12. Putting square brackets around letters of a text never changes where the quotation goes.
13. No quotation passes a split on a guess about a source that has no letter or digit.

## Other rules
- A successor with no test in a round doesn't stand in the way of one whose test passes, or of the
  rest. It's picked in that round only if it's the rest.
- If no round picks a successor, the quotation goes to review even if they've all been merged again.
- Quotations that were filed before a revision are treated just as late filings are.
- Until someone takes it, a quotation is in a batch that waits for a reader.
- A later round has one test at most for each successor. It needs a test or a rest, and its tests
  can't be blank. Its rest may be a successor that it also tests.
- A quotation that `refine` sends on to wait on another split keeps its turn too, and is counted as
  left in review.
- A round that repeats the last one isn't refused.
- While a quotation waits, its history has the verdicts of every round tried, each once, unless a
  correction has it routed again. A round that it doesn't reach adds nothing.
- A corrected quotation that stays in the spool keeps its turn, even at another split. One that a
  correction sends from a sense to review goes to the back of the spool.
- A correction never moves a quotation that has met no split since a reader last filed it.
- If a correction changes a quotation's route or a verdict on it, the history then gives the whole new
  route. Otherwise it gains just the line about the date.
- When a release routes a quotation that was corrected in its review batch, the history gives the
  whole route, changed or not.
- `1605-1605` is the same date as `1605`. Spaces around a date are ignored, so a blank one is unknown.
- A zero-width space parts two words, so `river` passes on "riverside" with one in its middle.
- Names aren't checked, and there are no roles. Anyone who can write to the folder may edit, and may
  release anyone's batch. Only the reader who is named on a batch can file from it.
- A reader has one batch of a word at a time. Until it's filed or released, `take` prints it again.
- A command is refused as a whole if any part of it is, such as one bad line or one bad filing.
- An option can be given only once, apart from a split's `--into` and a round's `--for`. A repeat
  is exit 2, even of `--rest`. Exit 1 is for a rest when an earlier round of the split has one.
- A filing that was already made from that batch is passed over, and a different one is refused.
- A merge or a split always makes new senses, and can't be undone. An editor who names a retired
  sense is refused, and told what replaced it. No sense can be retired without a replacement.
- A gloss after `--into` or `--rest` can't begin with a dash. To give a sense such a gloss, `reword`
  it, with `--` before the gloss.
- What's left of a released batch goes to a new waiting batch, or to the back of the spool if it came
  from there.
- A review batch takes what has waited longest in the spool.
- A sense's number is a digit and then any letters, digits and dots. No two live senses share one.
- Headwords that differ in case are different words. One that begins with a dash goes after `--`.
- A test's words are runs of letters and digits, and accents count.
- Punctuation in a test only parts its words. A test with any other sign, as in `"C++"`, `"£5"` or
  `"&c"`, is refused. In a quotation, such a sign parts words as a space does.
- Invisible characters, such as soft hyphens and joiners, are ignored in a test and in what it reads.
- Each term of a test is judged by itself. So `before:1800 or since:1800` only might pass on an
  undated quotation.
- A `*` in a test has to follow a letter or a digit, so `"river *"` and `sand-*` are refused.
- The dates in histories are in UTC. Control characters are printed as U+FFFD.
- A saved split keeps the words that its tests were parsed into, even if they'd now be refused or read
  in another way. But one that has a square bracket or an İ is read afresh from what its editor typed.
- A small i with a combining dot, which is how some programs lowercase İ, counts as `i` too. An I
  that's part of an accented letter, such as Î, is never an ı.
- Only `[` and `]` are square brackets. Others, such as ⟦ and ［, part words.
- In a sticky folder that's open to everyone, such as /tmp, a new entry isn't writable by strangers.
- After a colleague's crash, a command may say that it's blocked by a hidden file. It then removes
  that file itself, and carries on.
- A crash during `new` may leave a file named tmp-…, which is ignored and can be deleted.
