// Printing the new cards, and putting them on the line.
part of day

pub fn Day.take_down(edit self, card: Int) { @records.cards.retain(posted => posted.id != card) }

pub fn Day.note_printed(edit self) {
  claim @records == old @records and @serves_as(old self) and @confirms_as(old self)

  for review in @check().to_print() {
    @decide(review.dish.id, it => it.printed = review.replacement)
  }
}

// It's the card that was printed for a dish, and it's still that dish's new card.
pub spec fn Check.may_post(self, posted: Posted) -> Bool {
  any review in @reviews {
    review.decision.printed == posted.card
      and review.replacement == posted.card
      and review.dish.station == posted.station
  }
}

// Records that the printed cards are on the line. One that has changed since it was printed isn't
// posted, since the paper doesn't say what the page now does.
pub fn Day.post_printed(edit self) {
  claim @has_only_posted_since(old self)
  claim every posted in @records.cards {
    old @records.cards.has(posted) or (old self).check().may_post(posted)
  }

  check = @check()
  for review in check.reviews {
    invariant @has_only_posted_since(old self)

    if review.card_status() != :printed { continue }
    @post(review, review.replacement else panic("a printed card is a replacement"))
  }

  @records.cards.sort_by(posted => posted.id)
}

spec fn Day.has_only_posted_since(self, before: Day) -> Bool {
  @records.batches == before.records.batches
    and @records.recipes == before.records.recipes
    and @records.ingredients == before.records.ingredients
    and @records.kept == before.records.kept
    and @records.past == before.records.past
    and @records.discards == before.records.discards
    and @serves_as(before)
    and @confirms_as(before)
    and @has_printed_nothing_since(before)
}

// Puts a card in front of a dish, in place of the one that was there.
fn Day.post(edit self, review: Review, card: Card) {
  claim @has_only_posted_since(old self)
  claim every it in @records.cards {
    old @records.cards.has(it) or (it.card == card and it.station == review.dish.station)
  }

  claim every it in old @records.cards { @records.cards.has(it) or it.id == review.posted?.id }
  claim @records.cards.last() is some(it)
    and it.card == card
    and @decision(review.dish.id).pin == :card(it.id)

  id = review.posted?.id else @unused_card_id()
  @take_down(id)
  @records.cards.push(Posted { id, station: review.dish.station, card })
  @decide(review.dish.id, it => (it.pin, it.wording, it.printed) = (:card(id), none, none))
}

fn Day.unused_card_id(self) -> Int { (@records.cards.map(posted => posted.id).max() else 0) + 1 }
