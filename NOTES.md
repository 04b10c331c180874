# Notes

## Open questions
The spec is a brief. These are the readings that were chosen, and the owner may want others.
- **What is an editor's test?** A condition on a quotation's words, source and date, which the
  program can apply without a person.
- **What if a test can't be decided,** as when it asks for a date that the quotation lacks? Then it
  might hold, so no other successor is picked either, and the quotation goes to review.
- **What if only some successors have a test?** One with no test is never picked, and doesn't stand
  in the way of one whose test passes.
- **What if the halves of a split are merged again** before a late filing arrives? If the tests
  don't pick one half, the quotation still goes to review, since the spec allows no other way past
  a split.
- **What of quotations that were filed before a revision?** They're treated just as late filings are.
- **Where is a quotation before anyone takes it?** In a batch that waits for a reader.

## What must always hold
1. Every quotation is in exactly one sense, batch or review spool. None is lost or doubled, even by
   a crash, or by people working at the same time.
2. Nothing stays filed under a retired sense.
3. Every retired sense says what replaced it, and that record never changes.
4. A filing follows merges by itself.
5. An ambiguous split is never guessed. A quotation passes a split only if the editor's tests pick
   one successor. Otherwise it goes to review, with its history.
6. Renumbering never sends work back, and never changes what a reader's filing means.
