// A quotation, where it is, and how it got there.
import json { Json }
import ./citation { Citation }
import ./ids { BatchId, SenseId }
import ./senses { Stamp }

// Senses, batches and the spool keep no lists of their own, so this is the quotation's only place.
pub type Place = batch(BatchId) | sense(SenseId) | review

pub type Step = added(BatchId) | taken(BatchId)

pub data Event { step: Step, stamp: Stamp }
pub data Quotation is Json { citation: Citation, place: Place, history: List<Event> }

pub fn Quotation.move(edit self, place: Place, step: Step, stamp: Stamp) {
  @place = place
  @history.push(Event { step, stamp })
}

// True if this is the same quotation as `earlier`, with all of the history that it had then.
pub spec fn Quotation.continues(self, earlier: Quotation) -> Bool {
  @citation == earlier.citation and earlier.history.is_prefix_of(@history)
}
