// Finds the dishes on the line, and the posted card that stands in front of each.
import json { Json }
import text_search
import ./names
import ./records { Batch, Pan, Posted, Tag }
import ./titles { without_promises }

// All the batches of one recipe at one station are one dish, and its card has to cover them all.
pub data Dish { key id: Text, name: Text, station: Text, batches: List<Tag> }

pub fn dish_id(batch: Batch) -> Text { "{names.key(batch.station)}\n{names.key(batch.recipe)}" }

// Each of its tags is that of a batch of this dish, which is on the line.
pub spec fn Dish.is_from(self, pans: [Pan]) -> Bool {
  every tag in @batches {
    any pan in pans {
      pan.tag() == tag and not pan.batch.station.is_blank() and dish_id(pan.batch) == @id
    }
  }
}

pub fn dishes_of(pans: [Pan]) -> List<Dish> {
  claim every pan in pans {
    pan.batch.station.is_blank() or any dish in result {
      dish.id == dish_id(pan.batch) and dish.batches.has(pan.tag())
    }
  }

  claim every dish in result { dish.is_from(pans) and not dish.batches.is_empty() }

  var dishes = Map<Text, Dish>()
  for at, pan in pans {
    invariant every id, dish in dishes {
      dish.id == id and dish.is_from(pans) and not dish.batches.is_empty()
    }

    invariant every done in pans[..at] {
      done.batch.station.is_blank()
        or (dishes.get(dish_id(done.batch)) is some(dish) and dish.batches.has(done.tag()))
    }

    batch = pan.batch
    if batch.station.is_blank() { continue }
    id = dish_id(batch)
    blank = Dish { id, name: batch.recipe, station: batch.station, batches: [] }
    dishes.get_or_insert(id, blank).batches.push(pan.tag())
  }

  dishes.values()
}

// What the manager has said about a dish's card. She hasn't said anything of a `matched` one, which
// is a sure match that a new card began from.
pub type Pin = by_name | card(Int) | no_card | matched(Int)
pub Pin is Json

pub fn Pin.card_id(self) -> Int? {
  if self is :card(id) | :matched(id) { id } else { none }
}

// A guess has to be confirmed before its dish counts as right.
pub data Pair { dish: Text, card: Int, is_guess: Bool }

const filler_words = ["a", "and", "&", "in", "of", "the", "with"]

// The words that tell one dish from another. Claims, accents, word order and plurals don't.
fn keywords_of(title: Str) -> Set<Text> {
  plain = text_search.fold(without_promises(title)).replace("’", "").replace("'", "")
  spaced = plain.replace("-", " ").replace(",", " ")
  words = spaced.words().list().filter(word => not filler_words.has(word))
  Set.of(words.map(word => Text(word.strip_suffix("s") else word)))
}

// The share of two names' words that they have in common, from 0 to 100.
fn likeness(one: Set<Text>, other: Set<Text>) -> Int {
  shared = one.count(word => other.has(word))
  if shared == 0 { 0 } else { 100 * shared / (one.size + other.size - shared) }
}

const least_likeness = 50

// A dish that a card might be for.
data Match { dish: Text, likeness: Int, is_beside: Bool, is_exact: Bool }

// The lower its rank, the better a match is.
fn Match.rank(self) -> (Int, Bool, Bool) { (-@likeness, not @is_beside, not @is_exact) }

fn matches(posted: Posted, dishes: [(Dish, Set<Text>)]) -> List<Match> {
  words = keywords_of(posted.card.title)
  dishes.filter_map(((dish, dish_words)) => {
    score = likeness(words, dish_words)
    if score < least_likeness { return none }
    Match {
      likeness: score,
      is_exact: names.are_same(posted.card.title, dish.name),
      is_beside: posted.station.is_blank() or names.are_same(posted.station, dish.station),
      dish: dish.id,
    }
  })
}

// Every pair that's worth considering, with the likeliest first. A pair is a guess unless the names
// and stations agree, and no other dish fits the card as well.
fn proposals(dishes: [Dish], cards: [Posted]) -> List<Pair> {
  worded = dishes.map(dish => (dish, keywords_of(dish.name)))
  var ranked = List<(Match, Pair)>()
  for posted in cards {
    found = matches(posted, worded)
    for fit in found {
      is_best = found.count(other => other.rank() <= fit.rank()) == 1
      is_sure = fit.likeness == 100 and fit.is_beside and is_best
      ranked.push((fit, Pair { dish: fit.dish, card: posted.id, is_guess: not is_sure }))
    }
  }

  ranked.sorted_by(entry => entry.0.rank()).map(entry => entry.1)
}

// Takes each pair in turn, unless its dish or its card has gone to an earlier one.
fn first_come(wanted: [Pair]) -> List<Pair> {
  claim every later in 0..result.size {
    every earlier in 0..later {
      result[earlier].dish != result[later].dish and result[earlier].card != result[later].card
    }
  }

  var pairs = List<Pair>()
  for pair in wanted {
    if pairs.all(other => other.dish != pair.dish and other.card != pair.card) { pairs.push(pair) }
  }

  pairs
}

// Pairs each dish with at most one card. `pins` are by the dishes' ids.
pub fn pair_up(dishes: [Dish], cards: [Posted], pins: Map<Text, Pin>) -> List<Pair> {
  var wanted = List<Pair>()
  for dish in dishes {
    if pins.get(dish.id)?.card_id() is some(card) and cards.any(posted => posted.id == card) {
      wanted.push(Pair { dish: dish.id, card, is_guess: false })
    }
  }

  // Only her word takes a dish out of the running for the other cards.
  open = dishes.filter(dish => (pins.get(dish.id) else :by_name) is :by_name | :matched(_))
  first_come(wanted + proposals(open, cards))
}
