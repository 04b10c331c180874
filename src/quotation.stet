// A quotation, where it is, and how it got there.
import json { Json }
import ./citation { Citation }
import ./ids { BatchId, SenseId }
import ./filing { Choice }
import ./routing { Hop, destination, route }
import ./senses { Senses, Stamp }

// Senses, batches and the spool keep no lists of their own, so this is the quotation's only place.
pub type Place = batch(BatchId) | sense(SenseId) | review

pub type Step =
  | added(BatchId)
  | taken(BatchId)
  | filed(BatchId, Choice, meant: SenseId?)
  | redirected(Hop)
  | released(BatchId)
  | recalled(SenseId)

pub data Event { step: Step, stamp: Stamp }

pub data Quotation is Json { citation: Citation, place: Place, history: List<Event> }
  where history.size > 0

pub fn Quotation.move(edit self, place: Place, step: Step, stamp: Stamp) {
  @place = place
  @history.push(Event { step, stamp })
}

// Puts the quotation under this sense, or wherever the records of its retirement lead.
pub fn Quotation.settle(edit self, senses: Senses, id: SenseId, stamp: Stamp) {
  require senses.has(id)
  claim @place == resting_place(senses, id, @citation) and @continues(old self)

  found = route(senses, id, @citation)
  @place = if found.end is some(end) { :sense(end) } else { :review }
  @history.append(found.hops.map(hop => Event { step: :redirected(hop), stamp }))
}

pub spec fn resting_place(senses: Senses, id: SenseId, citation: Citation) -> Place {
  if destination(senses, id, citation) is some(end) { :sense(end) } else { :review }
}

pub fn Quotation.last_moved(self) -> Moment { @history[@history.size - 1].stamp.at }

pub fn Quotation.was_filed(self, batch: BatchId, choice: Choice) -> Bool {
  @history.any(
    event => event.step is :filed(from, chosen, _) and from == batch and chosen == choice
  )
}

// True if this is the same quotation as `earlier`, with all of the history that it had then.
pub spec fn Quotation.continues(self, earlier: Quotation) -> Bool {
  @citation == earlier.citation and earlier.history.is_prefix_of(@history)
}
