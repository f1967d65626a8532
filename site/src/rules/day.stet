// A day's work: the sheets, what the manager has decided, and the check of one against the other.
import json { Json }
import ./cooking { kitchen_of }
import ./kitchen { Kitchen }
import ./pairing { dishes_of, pair_up }
import ./records { Posted, Records }
import ./review { Decision, Review, review }

// `decisions` are by the dishes' ids.
pub data Day {
  records: Records = Records {},
  decisions: Map<Text, Decision> = Map(),
  is_sample: Bool = false,
}

pub Day is Json

// `strays` are the posted cards that belong to no dish.
pub data Check { kitchen: Kitchen, reviews: List<Review>, strays: List<Posted> }

pub fn Day.check(self) -> Check {
  kitchen = kitchen_of(@records)
  dishes = dishes_of(@records.batches)
  pins = Map.of(dishes, dish => (dish.id, @decision(dish.id).pin))
  pairs = pair_up(dishes, @records.cards, pins)

  reviews = dishes.map(dish => {
    pair = pairs.first_where(pair => pair.dish == dish.id)
    posted = copy @records.cards.first_where(posted => posted.id == pair?.card)
    review(kitchen, dish, posted, pair?.is_guess else false, @decision(dish.id))
  })

  strays = @records.cards.filter(posted => not pairs.any(pair => pair.card == posted.id))
  Check { kitchen, reviews, strays }
}

fn Day.decision(self, dish: Str) -> Decision { @decisions.get(dish) else Decision {} }

pub fn Check.review_of(self, dish: Str) -> Review? {
  @reviews.first_where(review => review.dish.id == dish)
}
