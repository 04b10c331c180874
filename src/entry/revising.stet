// Editors' revisions of the senses, and what they do to the quotations.
part of entry

pub fn Entry.define(edit self, number: Number, gloss: Gloss) -> SenseId {
  claim succeeds == (old @senses).are_free([number], leaving: [])
  claim if succeeds { @senses.all == old @senses.all + [Sense { number, gloss }] }

  @senses.define(number, gloss)
}

pub fn Entry.reword(edit self, id: SenseId, gloss: Gloss) {
  claim succeeds == (old @senses).is_live(id)
  claim if succeeds { @senses.all[Int(id)].gloss == gloss }

  @senses.reword(id, gloss)
}

pub fn Entry.renumber(edit self, changes: [(SenseId, Number)]) {
  claim succeeds == (old @senses).can_renumber(changes)
  claim if succeeds {
    every (id, number) in changes { @senses.all[Int(id)].number == number }
  }

  // Renumbering moves no quotation, and leaves every reader's sheet as it is.
  claim @quotations == old @quotations and @batches == old @batches
  claim has_same_fates(@senses, old @senses)

  @senses.renumber(changes)
}

pub fn Entry.merge(
  edit self,
  merged: [SenseId],
  number: Number,
  gloss: Gloss,
  stamp: Stamp,
) -> SenseId {
  claim succeeds == (old @senses).can_merge(merged, number)

  // A merge sends nothing back, and moves only what was under the merged senses.
  claim if succeeds {
    every at, earlier in old @quotations {
      @quotations[at].place
        == if earlier.place is :sense(id) and merged.has(id) {
          :sense(result)
        } else {
          earlier.place
        }
    }
  }

  // It retires the senses that were named, and no others.
  claim if succeeds {
    every at, sense in old @senses.all {
      @senses.all[at].fate
        == if merged.has(SenseId(at)) { :merged(result, stamp) } else { sense.fate }
    }
  }

  into = @senses.merge(merged, number, gloss, stamp)
  route_filed(edit @quotations, @senses, stamp)
  into
}

pub fn Entry.split(edit self, id: SenseId, drafts: [Draft], stamp: Stamp, has_rest: Bool = false) {
  claim succeeds == (old @senses).can_split(id, drafts)

  // A split retires one sense. It leaves every other as it is, and moves nothing from elsewhere.
  claim if succeeds { @senses.records_split(id, drafts, has_rest) }
  claim every at, sense in old @senses.all { at == Int(id) or @senses.all[at] == sense }
  claim every at, earlier in old @quotations {
    earlier.place == :sense(id) or @quotations[at].place == earlier.place
  }

  @senses.split(id, drafts, stamp, has_rest)
  route_filed(edit @quotations, @senses, stamp)
}

// What was filed before a revision goes the same way as what's filed after it.
fn route_filed(edit quotations: List<Quotation>, senses: Senses, stamp: Stamp) {
  claim quotations.size == old quotations.size and keeps_all(old quotations, quotations)
  claim follows_records(old quotations, quotations, senses)
  claim every at, earlier in old quotations {
    earlier.place is :sense(_) or quotations[at] == earlier
  }

  for edit quotation in quotations {
    if quotation.place is :sense(id) { quotation.route_from(senses, id, stamp) }
  }
}

// Adds a round to a split, routes what waits on it in the spool, and returns the round's number.
pub fn Entry.refine(edit self, id: SenseId, round: Round) -> Int {
  claim succeeds == (old @senses).can_refine(id, round)
  claim if succeeds { adds_round(old @senses, @senses, id, round) } else { @senses == old @senses }

  // Nothing else is touched.
  claim @batches == old @batches
  claim every at, earlier in old @quotations {
    if succeeds and earlier.place is :review and earlier.waits_on() == id {
      @quotations[at].has_tried_new_rounds(earlier, id, @senses)
    } else {
      @quotations[at] == earlier
    }
  }

  number = @senses.refine(id, round)
  for done, edit quotation in @quotations {
    invariant every at, earlier in old @quotations {
      if at < done and earlier.place is :review and earlier.waits_on() == id {
        @quotations[at].has_tried_new_rounds(earlier, id, @senses)
      } else {
        @quotations[at] == earlier
      }
    }

    if quotation.place is :review and quotation.waits_on() == id {
      quotation.try_new_rounds(@senses, id, round.stamp)
    }
  }

  number
}
