# Notes

## Open questions
The spec is a brief. These are the readings that were chosen, and the owner may want others.
- **What is an editor's test?** A condition on a quotation's words, source and date, which the
  program can apply without a person.
- **What if a test can't be decided,** as when it asks for a date that the quotation lacks? Then it
  might hold, so no other successor is picked either, and the quotation goes to review.
- **What if only some successors have a test?** One with no test is never picked, and doesn't stand
  in the way of one whose test passes.
- **What if the halves of a split are merged again** before a late filing arrives? If the tests
  don't pick one half, the quotation still goes to review, since the spec allows no other way past
  a split.
- **What of quotations that were filed before a revision?** They're treated just as late filings are.
- **Where is a quotation before anyone takes it?** In a batch that waits for a reader.
- **Is the dictionary of a language that's written without spaces?** It's assumed not. A test can't
  find a word inside such text, so `銀行` fails on 私は銀行へ行く, and `not 銀行` files it with no
  review. The alternative is to match those scripts a character at a time.
- **Does a zero-width space part two words?** Yes, as Unicode intends and Thai and Khmer need. So
  `river` passes on "riverside" with one in its middle. The alternative is that the test only might
  pass, which sends the quotation to review.
- **Is the folder shared between machines?** It's assumed not. The library promises turns only on one
  machine, so two machines that change a word at once might lose one of the changes.
- **Should edits by hand be caught?** Only those that break a rule are. Deleting a quotation shifts
  the later ids, so a late filing then lands on the wrong one. A checksum would catch that, but would
  also stop repairs by hand.

## What must always hold
1. Every quotation is in exactly one sense, batch or review spool. None is lost or doubled, even by
   a crash, or by people working at the same time.
2. Nothing stays filed under a retired sense.
3. Every retired sense says what replaced it, and that record never changes.
4. A filing follows merges by itself.
5. An ambiguous split is never guessed. A quotation passes a split only if the editor's tests pick
   one successor. Otherwise it goes to review, with its history.
6. Renumbering never sends work back, and never changes what a reader's filing means.

## Other rules
- Names aren't checked, and there are no roles. Anyone who can write to the folder may edit, and may
  release anyone's batch. Only the reader who is named on a batch can file from it.
- A reader has one batch of a word at a time. Until it's filed or released, `take` prints it again.
- A command is refused as a whole if any part of it is, such as one bad line or one bad filing.
- An option can be given only once, apart from a split's `--into`.
- A filing that was already made from that batch is passed over, and a different one is refused.
- Quotations with the same date, source and text are the same, and `add` skips the repeats.
- A merge or a split always makes new senses, and can't be undone. An editor who names a retired
  sense is refused, and told what replaced it. No sense can be retired without a replacement.
- A gloss after `--into` can't begin with a dash. To give a sense such a gloss, `reword` it, with
  `--` before the gloss.
- What's left of a released batch goes to a new waiting batch, or to the spool if it came from there.
- A review batch takes what has waited longest in the spool.
- A sense's number is a digit and then any letters, digits and dots. No two live senses share one.
- Headwords that differ in case are different words. One that begins with a dash goes after `--`.
- A test's words are runs of letters and digits, and accents count.
- Punctuation in a test only parts its words. A test with any other sign, as in `"C++"`, `"£5"` or
  `"&c"`, is refused. In a quotation, such a sign parts words as a space does.
- Invisible characters, such as soft hyphens and joiners, are ignored in a test and in what it reads.
- Each term of a test is judged by itself. So `before:1800 or since:1800` only might pass on an
  undated quotation.
- A `*` in a test has to follow a letter or a digit, so `"river *"` and `sand-*` are refused.
- The dates in histories are in UTC. Control characters are printed as U+FFFD.
- A saved split keeps the words that its tests were parsed into, even if they'd now be refused or read
  in another way.
- In a sticky folder that's open to everyone, such as /tmp, a new entry isn't writable by strangers.
- After a colleague's crash, a command may say that it's blocked by a hidden file. It then removes
  that file itself, and carries on.
- A crash during `new` may leave a file named tmp-…, which is ignored and can be deleted.
