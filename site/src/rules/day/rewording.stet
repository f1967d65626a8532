// Deciding which card is a dish's, and what its new card says.
part of day

// A card can stand in front of only one dish. A wording that began from another card is dropped.
pub fn Day.pair(edit self, dish: Str, pin: Pin) {
  claim @records == old @records and @serves_as(old self) and @has_printed_nothing_since(old self)
  claim @confirms_as(old self) and @decision(dish).pin == pin
  claim every it: Text {
    @decision(it).wording is none or @decision(it).pin == (old self).decision(it).pin
  }

  for _, edit other in @decisions {
    if pin.card_id() is some(id) and other.pin.card_id() == id {
      (other.pin, other.wording) = (:by_name, none)
    }
  }

  @decide(dish, it => (it.pin, it.wording) = (pin, none))
}

// Changing a card also confirms that it's this dish's.
pub fn Day.reword(edit self, review: Review, wording: Card?) {
  claim @records == old @records and @serves_as(old self) and @has_printed_nothing_since(old self)
  claim @confirms_as(old self)

  @decide(review.dish.id, it => {
    it.wording = wording
    if review.posted is some(posted) { it.pin = :card(posted.id) }
  })
}

// If the words are those of a correction, she gets that card too.
pub fn Day.confirm_words(edit self, review: Review) {
  claim @records == old @records and @serves_as(old self) and @has_printed_nothing_since(old self)
  claim every dish: Text {
    @decision(dish).confirmed == match review.words_to_confirm {
      some(words) if dish == review.dish.id => (old self).decision(dish).confirmed + [words]
      else => (old self).decision(dish).confirmed
    }
  }

  words = review.words_to_confirm else return
  if review.new_card is none and not review.warnings.is_empty() and not review.is_guess {
    @reword(review, review.card())
  }

  @decide(review.dish.id, it => it.confirmed.push(words))
}

// Passes over each dish that has something to confirm, and confirms nothing for her.
pub fn Day.correct_undecided(edit self) {
  claim @records == old @records and @serves_as(old self) and @has_printed_nothing_since(old self)
  claim @confirms_as(old self)
  claim every dish: Text {
    @decision(dish).pin == (old self).decision(dish).pin or @decision(dish).pin is :matched(_)
  }

  for review in @check().undecided() {
    if review.needs_confirming() { continue }
    @decide(review.dish.id, it => {
      it.wording = review.card()
      if it.pin == :by_name and review.posted is some(posted) { it.pin = :matched(posted.id) }
    })
  }
}
