// A quotation, where it is, and how it got there.
import json { Json }
import ./citation { Citation }
import ./ids { BatchId, SenseId }
import ./filing { Choice }
import ./routing { Hop, destination, route }
import ./senses { Senses, Stamp }

// Senses, batches and the spool keep no lists of their own, so this is the quotation's only place.
pub type Place = batch(BatchId) | sense(SenseId) | review

pub type Step =
  | added(BatchId)
  | taken(BatchId)
  | filed(BatchId, Choice, meant: SenseId?)
  | redirected(Hop)
  | released(BatchId)
  | recalled(SenseId)

pub data Event { step: Step, stamp: Stamp }

pub data Quotation is Json { citation: Citation, place: Place, history: List<Event> }
  where history.size > 0

pub fn Quotation.move(edit self, place: Place, step: Step, stamp: Stamp) {
  @place = place
  @history.push(Event { step, stamp })
}

// Puts the quotation under this sense, or wherever the records of its retirement lead.
pub fn Quotation.settle(edit self, senses: Senses, id: SenseId, stamp: Stamp) {
  require senses.has(id)
  claim @place == resting_place(senses, id, @citation) and @continues(old self)
  claim @records_route(old @history.size, id, senses)

  // One that goes to review has the reason at the end of its history.
  claim if @place is :review {
    @history.last() is some(event)
      and event.step is :redirected(:undecided(_, _) | :undecided_in(_, _))
  }

  found = route(senses, id, @citation)
  @place = if found.end is some(end) { :sense(end) } else { :review }
  @history.append(found.hops.map(hop => Event { step: :redirected(hop), stamp }))
}

pub spec fn resting_place(senses: Senses, id: SenseId, citation: Citation) -> Place {
  if destination(senses, id, citation) is some(end) { :sense(end) } else { :review }
}

// True if the history, from the event at `since` on, is a true account of each merge and split
// between the sense `start` and where the quotation is now.
pub spec fn Quotation.records_route(self, since: Int, start: SenseId, senses: Senses) -> Bool {
  0 <= since <= @history.size
    and (every at in since..@history.size {
      @history[at].step is :redirected(hop)
        and hop.is_true(senses, @citation)
        and @reached(since, at, start) == hop.start()
    })
    and @place
      == if @reached(since, @history.size, start) is some(end) { :sense(end) } else { :review }
}

// The sense that such a route had reached before the event at `at`.
spec fn Quotation.reached(self, since: Int, at: Int, start: SenseId) -> SenseId? {
  if at == since { return start }
  if (try @history.get(at - 1)).step is :redirected(hop) { hop.end() } else { none }
}

// The split that last sent it to review, until a reader files it again. It's none if a person did.
pub fn Quotation.waits_on(self) -> SenseId? {
  // Going out in a review batch and coming back changes nothing.
  event = try @history.last_where(event => event.step is not :taken(_) | :released(_))
  if event.step is :redirected(hop) and hop.end() is none { hop.start() } else { none }
}

pub fn Quotation.last_moved(self) -> Moment { @history[@history.size - 1].stamp.at }

pub fn Quotation.was_filed(self, batch: BatchId, choice: Choice) -> Bool {
  @history.any(
    event => event.step is :filed(from, chosen, _) and from == batch and chosen == choice
  )
}

// True if this is the same quotation as `earlier`, with all of the history that it had then.
pub spec fn Quotation.continues(self, earlier: Quotation) -> Bool {
  @citation == earlier.citation and earlier.history.is_prefix_of(@history)
}
