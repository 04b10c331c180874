// A quotation, where it is, and how it got there.
import json { Json }
import ./citation { Citation, Years }
import ./ids { BatchId, SenseId }
import ./filing { Choice }
import ./routing { Hop, Route, destination, obstacle, route }
import ./senses { Senses, Stamp }

// Senses, batches and the spool keep no lists of their own, so this is the quotation's only place.
pub type Place = batch(BatchId) | sense(SenseId) | review

pub type Step =
  | added(BatchId)
  | taken(BatchId)
  | filed(BatchId, Choice, meant: SenseId?)
  | routed(Hop)
  | routed_from_spool(Hop)  // which leaves its turn there as it was
  | released(BatchId)
  | recalled(SenseId)
  | redated(from: Years?, to: Years?)

pub Step is Json { routed as "redirected", routed_from_spool as "rerouted" }

pub data Event { step: Step, stamp: Stamp }

pub data Quotation is Json { citation: Citation, place: Place, history: List<Event> }
  where history.size > 0

pub fn Quotation.move(edit self, place: Place, step: Step, stamp: Stamp) {
  @place = place
  @history.push(Event { step, stamp })
}

// Puts the quotation where the route ends, and records each hop on the way.
fn Quotation.follow(edit self, found: Route, stamp: Stamp) {
  is_in_spool = @place is :review
  @place = place_after(found)
  @history.append(found.hops.map(hop => Event {
    step: if is_in_spool { :routed_from_spool(hop) } else { :routed(hop) },
    stamp,
  }))
}

fn place_after(found: Route) -> Place {
  if found.end is some(end) { :sense(end) } else { :review }
}

// Puts the quotation under this sense, or wherever the records of its retirement lead.
pub fn Quotation.route_from(edit self, senses: Senses, id: SenseId, stamp: Stamp) {
  require senses.has(id)
  claim @place == resting_place(senses, id, @citation) and @continues(old self)
  claim @citation == old @citation and @records_route(old @history.size, id, senses)
  claim if @place is :review { @waits_on() == obstacle(senses, id, @citation) }

  // One that goes to review has the reason at the end of its history, and takes a new turn in the
  // spool unless it was there already.
  claim if @place is :review {
    @history.last() is some(event)
      and if old @place is :review {
        event.step is :routed_from_spool(:undecided(_, _))
      } else {
        event.step is :routed(:undecided(_, _))
      }
  }

  @follow(route(senses, id, @citation), stamp)
}

// Routes a quotation in the spool on from the split that it waits on, which may have gained rounds.
pub fn Quotation.try_new_rounds(edit self, senses: Senses, split: SenseId, stamp: Stamp) {
  require senses.has(split)
  proved require @place is :review and @waits_on() == split
  claim @has_tried_new_rounds(old self, split, senses) and @continues(old self)
  claim @citation == old @citation

  found = route(senses, split, @citation)
  if found.hops is [:undecided(_, trials)] {
    // It's still waiting, and its history has the verdicts of the rounds that it had met.
    tried = @rounds_tried()
    news = trials.filter(trial => trial.round > tried)
    if not news.is_empty() {
      @move(:review, :routed_from_spool(:undecided(split, news)), stamp)
    }
  } else {
    @follow(found, stamp)
  }
}

// Takes it out of a review batch, and makes up for any correction or round that it missed there.
pub fn Quotation.return_to_spool(edit self, senses: Senses, batch: BatchId, stamp: Stamp) {
  claim @place == (old self).place_on_return(senses) and @continues(old self)
  claim @citation == old @citation

  // Only a correction adds to a history while it's in a batch, so any would be the last event. That
  // has to be read before the release is recorded after it.
  was_corrected = @history[@history.size - 1].step is :redated(_, _)
  @move(:review, :released(batch), stamp)
  if was_corrected and @filed_under() is some(start) {
    @route_from(senses, start, stamp)
  } else if @waits_on() is some(split) and senses.is_refined(split) {
    @try_new_rounds(senses, split, stamp)
  }
}

// Any split that it has met has tested the wrong date, so it goes where the reader's filing leads
// by the right one. In a batch it stays where it is.
pub fn Quotation.redate(edit self, senses: Senses, date: Years?, stamp: Stamp) {
  claim @is_corrected(old self, date, senses, stamp) and @continues(old self)

  mistaken = @citation
  @history.push(Event { step: :redated(mistaken.date, date), stamp })
  @citation.date = date
  if @place is :batch(_) { return }

  start = @filed_under() else return
  found = route(senses, start, @citation)
  if found != route(senses, start, mistaken) or not @is_at_end_of(found) { @follow(found, stamp) }
}

// It may not be, even by its old date, if an earlier build found other words in its text.
fn Quotation.is_at_end_of(self, found: Route) -> Bool {
  is_waiting_elsewhere = found.hops.last() is some(:undecided(split, _)) and @waits_on() != split
  @place == place_after(found) and not is_waiting_elsewhere
}

// What its history says.

// The split that last sent it to review, until a reader files it again. It's none if a person did.
pub fn Quotation.waits_on(self) -> SenseId? {
  claim (result is not none) == any at, event in @history {
    event.step is :routed(sent) | :routed_from_spool(sent)
      and sent is :undecided(_, _)
      and every later in at + 1..@history.size {
        @history[later].step is :taken(_) | :released(_) | :redated(_, _)
      }
  }

  if @last_hop() is some(:undecided(split, _)) { split } else { none }
}

// How many rounds it has met of the split that it waits on.
fn Quotation.rounds_tried(self) -> Int {
  if @last_hop() is some(:undecided(_, [.., last])) { last.round } else { 1 }
}

// It's none if someone has filed or recalled the quotation since. Review batches and corrections
// don't count.
fn Quotation.last_hop(self) -> read Hop? {
  event =
    try @history.last_where(event => event.step is not :taken(_) | :released(_) | :redated(_, _))
  if event.step is :routed(hop) | :routed_from_spool(hop) { hop } else { none }
}

// The sense that a reader last filed it under. It's none if a person has sent it to review since.
pub fn Quotation.filed_under(self) -> SenseId? {
  // The claims on correcting call this, so a slip in it would change them too.
  claim every at, event in @history {
    if every later in at + 1..@history.size {
      @history[later].step is not :filed(_, _, _) | :recalled(_)
    } {
      (if event.step is :filed(_, _, meant) { result == meant })
        and if event.step is :recalled(_) { result is none }
    }
  }

  claim if result is not none {
    any event in @history { event.step is :filed(_, _, _) }
  }

  event = try @history.last_where(event => event.step is :filed(_, _, _) | :recalled(_))
  if event.step is :filed(_, _, meant) { meant } else { none }
}

// This sets its turn in the spool, so being routed from there or corrected doesn't count.
pub fn Quotation.last_moved(self) -> Moment {
  (@history.last_where(event => event.step is not :routed_from_spool(_) | :redated(_, _))
    else @history[0]).stamp.at
}

pub fn Quotation.was_filed(self, batch: BatchId, choice: Choice) -> Bool {
  @history.any(
    event => event.step is :filed(from, chosen, _) and from == batch and chosen == choice
  )
}

// Its citation, with each date that it has had.
pub fn Quotation.citations(self) -> List<Citation> {
  claim every each: Citation { result.has(each) == @has_had(each) }

  var all = @history.filter_map(event => if event.step is :redated(from, _) {
    Citation { ..@citation, date: from }
  } else {
    none
  })

  all.push(@citation)
  all
}

// The terms that the claims use.

pub spec fn resting_place(senses: Senses, id: SenseId, citation: Citation) -> Place {
  if destination(senses, id, citation) is some(end) { :sense(end) } else { :review }
}

// True if the history, from the event at `since` on, is a true account of each merge and split
// between the sense `start` and where the quotation is now.
pub spec fn Quotation.records_route(self, since: Int, start: SenseId, senses: Senses) -> Bool {
  0 <= since <= @history.size
    and (every at in since..@history.size {
      @history[at].step is :routed(hop) | :routed_from_spool(hop)
        and hop.is_true(senses, @citation)
        and @reached(since, at, start) == hop.start()
    })
    and @place
      == if @reached(since, @history.size, start) is some(end) { :sense(end) } else { :review }
}

// The sense that such a route had reached before the event at `at`.
spec fn Quotation.reached(self, since: Int, at: Int, start: SenseId) -> SenseId? {
  if at == since { return start }
  if (try @history.get(at - 1)).step is :routed(hop) | :routed_from_spool(hop) {
    hop.end()
  } else {
    none
  }
}

// True if this is where `earlier` goes from the split, with its turn in the spool kept. If it has
// passed that split, its history says how.
pub spec fn Quotation.has_tried_new_rounds(
  self,
  earlier: Quotation,
  split: SenseId,
  senses: Senses,
) -> Bool {
  stop = obstacle(senses, split, earlier.citation)
  @place == resting_place(senses, split, earlier.citation)
    and (if @place is :review { @waits_on() == stop })
    and @last_moved() == earlier.last_moved()
    and (stop == split or @records_route(earlier.history.size, split, senses))
}

// Where it goes when its review batch is released. If it was corrected there, that's where its
// filing leads. If not, it goes on from the split that it waits on, provided that has later rounds.
pub spec fn Quotation.place_on_return(self, senses: Senses) -> Place {
  if @history.last()?.step is some(:redated(_, _)) and @filed_under() is some(start) {
    return resting_place(senses, start, @citation)
  }

  split = @waits_on() else return :review
  if senses.is_refined(split) { resting_place(senses, split, @citation) } else { :review }
}

// True if this is `earlier` with a new date, which its history gives beside the old one. It's where
// its filing now leads, unless a reader has it or a person sent it to review.
pub spec fn Quotation.is_corrected(
  self,
  earlier: Quotation,
  date: Years?,
  senses: Senses,
  stamp: Stamp,
) -> Bool {
  since = earlier.history.size + 1
  has_stayed =
    @place == earlier.place and @history.size == since and @waits_on() == earlier.waits_on()
  @citation == Citation { ..earlier.citation, date }
    and @history.get(since - 1) == Event { step: :redated(earlier.citation.date, date), stamp }
    and (if earlier.place is :review { @last_moved() == earlier.last_moved() })
    and if earlier.place is not :batch(_) and earlier.filed_under() is some(start) {
      @place == resting_place(senses, start, @citation)
        and (if @place is :review { @waits_on() == obstacle(senses, start, @citation) })
        and (has_stayed or @records_route(since, start, senses))
    } else {
      has_stayed
    }
}

// True if the quotation has this source and text, and has or ever had this date.
pub spec fn Quotation.has_had(self, citation: Citation) -> Bool {
  @citation.source == citation.source
    and @citation.text == citation.text
    and (@citation.date == citation.date
      or any event in @history { event.step is :redated(from, _) and from == citation.date })
}

// True if this is the same quotation as `earlier`, with all of the history that it had then. If
// its date has been corrected since, the history has the one that it had then.
pub spec fn Quotation.continues(self, earlier: Quotation) -> Bool {
  @citation.source == earlier.citation.source
    and @citation.text == earlier.citation.text
    and earlier.history.is_prefix_of(@history)
    and (@citation.date == earlier.citation.date or any at in earlier.history.size..@history.size {
      @history[at].step is :redated(from, _) and from == earlier.citation.date
    })
}
