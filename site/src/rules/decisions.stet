// What the manager has decided about a dish.
import json { Json }
import ./cards { Card, Words }
import ./names
import ./pairing { Dish, Pin }
import ./records { Records, Tag }

// `wording` is the card as she'd like it, which is corrected afresh each time that it's shown, so
// that it can't fall behind a later swap or a new label. `printed` is the card that was printed.
// `confirmed` are the words that she has said promise nothing.
pub data Decision {
  pin: Pin = :by_name,
  swap: Swap? = none,
  is_pulled: Bool = false,
  wording: Card? = none,
  printed: Card? = none,
  confirmed: List<Words> = [],
}

pub Decision is Json

// A swap `to` a batch withdraws all that its dish has had so far, but not those that are `added`
// later. It has the dish's names, since the dish stays even if its own batches all go.
pub data Swap {
  to: Tag,
  added: List<Tag> = [],
  recipe: Text,
  station: Text,
  // An early page saved no station, so only the key of its name is known.
  is_station_a_key: Bool = false,
}

pub Swap is Json

pub fn Swap.new(dish: Dish, to: Tag) -> Swap {
  Swap { to, recipe: dish.name, station: dish.station }
}

// Whether a swap has taken this batch of the dish off the line.
pub fn Decision.withdraws(self, tag: Tag) -> Bool {
  @swap is some(swap) and swap.to != tag and not swap.added.has(tag)
}

// The dish once it has no batch of its own. Its name is spelled as the swapped-in batch has it.
pub fn Swap.dish(self, id: Str, records: Records) -> Dish {
  claim result.id == id and result.batches.is_empty()

  recipes = records.pans().filter(pan => pan.tag() == @to).map(pan => pan.batch.recipe)
  station: Text = if @is_station_a_key {
    spelled(
      @station,
      records.kept.map(it => it.batch.station) + records.cards.map(it => it.station),
    )
  } else {
    @station
  }

  Dish { id, name: spelled(@recipe, recipes), station, batches: [] }
}

fn spelled(name: Str, spellings: [Text]) -> Text {
  spellings.first_where(it => names.are_same(it, name)) else name
}
