// Checking every dish on the line against its card.
part of day

// `strays` are the posted cards that belong to no dish.
pub data Check { kitchen: Kitchen, reviews: List<Review>, strays: List<Posted> }

// The review is of one of the day's cards, in the light of what's been decided about its dish.
spec fn Day.has(self, review: Review) -> Bool {
  review.decision == @decision(review.dish.id)
    and if review.posted is some(posted) { @records.cards.has(posted) }
}

spec fn Check.has_in_a_dish(self, batch: Batch, tag: Tag) -> Bool {
  batch.station.is_blank() or any review in @reviews {
    review.dish.id == dish_id(batch) and review.dish.batches.has(tag)
  }
}

// These claims are true of any day, and so whatever has been done to it, in whatever order.
pub fn Day.check(self) -> Check {
  claim if written.has_distinct_numbers(@records.batches) { is_map_of(result.kitchen, @records) }
  claim every review in result.reviews { review.is_true_of(result.kitchen) }
  claim every review in result.reviews { @has(review) }
  claim every review in result.reviews { review.dish.is_from(@records.pans()) }

  // No batch on the line goes unchecked, and nor does a leftover that's on hand.
  claim every batch in @records.batches {
    result.has_in_a_dish(batch, Tag { number: batch.number })
  }

  claim every it in @records.kept {
    @records.is_thrown_out(it.tag()) or result.has_in_a_dish(it.batch, it.tag())
  }

  // A batch that she has swapped in is checked for as long as the swap lasts, and no dish is there
  // without a batch or a swap.
  claim every dish: Text {
    @decision(dish).swap is none or any review in result.reviews { review.dish.id == dish }
  }

  claim every review in result.reviews {
    if @decision(review.dish.id).swap is some(swap) { review.served().has(swap.to.id()) }
  }

  claim every review in result.reviews {
    not review.dish.batches.is_empty() or review.decision.swap is not none
  }

  // No dish is served from a leftover that's been thrown out.
  claim if @swaps_to_no_discard() {
    every review in result.reviews {
      every it in @records.discards {
        not review.dish.batches.has(it.tag) and review.decision.swap?.to != it.tag
      }
    }
  }

  kitchen = kitchen_of(@records)
  dishes = @dishes()
  pins = Map.of(dishes, dish => (dish.id, @decision(dish.id).pin))
  pairs = pair_up(dishes, @records.cards, pins)

  var reviews = List<Review>()
  for at, dish in dishes {
    invariant reviews.size == at and every done in 0..at { reviews[done].dish == dishes[done] }
    invariant every review in reviews { review.is_true_of(kitchen) }

    reviews.push(@review_dish(kitchen, dish, pairs.first_where(pair => pair.dish == dish.id)))
  }

  strays = @records.cards.filter(posted => not pairs.any(pair => pair.card == posted.id))
  Check { kitchen, reviews, strays }
}

spec fn is_in_a_dish(dishes: [Dish], batch: Batch, tag: Tag) -> Bool {
  batch.station.is_blank()
    or any dish in dishes { dish.id == dish_id(batch) and dish.batches.has(tag) }
}

// A swapped dish stays on the line until its swap ends, even if its own batches have all gone.
fn Day.dishes(self) -> List<Dish> {
  claim every it in @records.batches { is_in_a_dish(result, it, Tag { number: it.number }) }
  claim every it in @records.kept {
    @records.is_thrown_out(it.tag()) or is_in_a_dish(result, it.batch, it.tag())
  }

  claim every id: Text {
    @decision(id).swap is none or any dish in result { dish.id == id }
  }

  claim every dish in result {
    dish.is_from(@records.pans())
      and (not dish.batches.is_empty() or @decision(dish.id).swap is not none)
  }

  cooked = dishes_of(@records.pans())
  ids = Set.of(cooked.map(dish => dish.id))
  others = @decisions.keys().filter(id => not ids.has(id))
  cooked + others.filter_map(id => @decision(id).swap?.dish(id, @records))
}

fn Day.review_dish(self, kitchen: Kitchen, dish: Dish, pair: Pair?) -> Review {
  claim result.dish == dish and result.is_true_of(kitchen) and @has(result)

  posted = copy @records.cards.first_where(posted => posted.id == pair?.card)
  review(kitchen, dish, posted, pair?.is_guess else false, @decision(dish.id))
}

pub fn Check.review_of(self, dish: Str) -> Review? {
  @reviews.first_where(review => review.dish.id == dish)
}

// The dishes that have a card to print, or one that's printed and not yet posted.
pub fn Check.to_print(self) -> List<Review> {
  @reviews.filter(review => review.replacement is not none)
}

// The dishes whose card is wrong or missing, and that nobody has decided about.
pub fn Check.undecided(self) -> List<Review> {
  @reviews.filter(review => review.status() is :wrong | :no_card)
}

// A dish is one problem however much is wrong with it, and so is a card that has no dish.
pub fn Check.open_problems(self) -> Int {
  @reviews.count(review => review.status().is_open) + @strays.size
}
