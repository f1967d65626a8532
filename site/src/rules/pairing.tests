import ./cards { Card }
import ./records { Records }

// Dishes and cards are each given as a name and a station. The answer has a line for each dish
// that gets a card, with the card's position, and a question mark if it's a guess.
fn paired(served: [(Str, Str)], posted: [(Str, Str)], pins: [Pin] = []) -> List<Text> {
  dishes = dishes_of(served.map(((recipe, station)) => Pan {
    batch: Batch { number: "", recipe, station },
  }))

  var cards = List<Posted>(), pinned = Map<Text, Pin>()
  for id, (title, station) in posted { cards.push(Posted { id, station, card: Card { title } }) }
  for at, pin in pins { pinned[dishes[at].id] = pin }

  pairs = pair_up(dishes, cards, pinned)
  dishes.filter_map(dish => {
    pair = try pairs.first_where(pair => pair.dish == dish.id)
    "{dish.name} {pair.card}{if pair.is_guess { "?" } else { "" }}"
  })
}

test "batches of one recipe at one station are one dish, and one with no station isn't served" {
  batches = [
    Batch { number: "1", recipe: "Soup", station: "Bar" },
    Batch { number: "2", recipe: "Soup" },
    Batch { number: "3", recipe: "soup", station: "bar" },
    Batch { number: "4", recipe: "Soup", station: "Deli" },
  ]
  dishes = dishes_of(Records { batches }.pans())
  expect dishes.map(dish => dish.batches.map(tag => tag.number).join(" ")) == ["1 3", "4"]
}

test "case, accents, plurals and claims don't keep a card from its dish" {
  expect paired([("Creme brulee", "Bar")], [("Gluten-Free Crème Brûlées", "bar")])
    == ["Creme brulee 0"]
  expect paired([("Mac and cheese", "Bar")], [("Mac & Cheese", "")]) == ["Mac and cheese 0"]
}

test "a similar name or another station is only a guess, and a distant name is no match" {
  expect paired([("Minestrone", "Bar")], [("Garden Minestrone", "Bar")]) == ["Minestrone 0?"]
  expect paired([("Soup", "Bar")], [("Soup", "Deli")]) == ["Soup 0?"]
  expect paired([("Soup", "Bar"), ("Soup", "Deli")], [("Soup", "")]) == ["Soup 0?"]
  expect paired([("Lentil soup", "Bar")], [("Clam Soup", "Bar")]) == []
}

test "a guess never takes a card from the dish that it names" {
  expect paired([("Fried rice", "Bar"), ("Rice", "Bar")], [("Rice", "Bar")]) == ["Rice 0"]
  expect paired([("Soup", "Bar"), ("Soup", "Deli")], [("Soup", "Deli"), ("Soup", "Bar")])
    == ["Soup 1", "Soup 0"]
}

test "the manager's word comes before any name" {
  served: List<(Str, Str)> = [("Soup", "Bar"), ("Stew", "Bar")]
  expect paired(served, [("Soup", "Bar")], pins: [:by_name, :card(0)]) == ["Stew 0"]
  expect paired(served, [("Soup", "Bar")], pins: [:no_card, :card(7)]) == []
}

test "a dish and its vegan version each get their own card" {
  served: List<(Str, Str)> = [("Brownies", "Bar"), ("Vegan brownies", "Bar")]
  expect paired(served, [("Vegan Brownies", "Bar"), ("Brownies", "Bar")])
    == ["Brownies 1", "Vegan brownies 0"]
  expect paired(served, [("Brownie (VG)", "Bar")]) == ["Brownies 0?"]
}
