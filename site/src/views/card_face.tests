import test_tabs
import ../driving { cards_to_print, change_card }
import ../hall { Hall }

with test_tabs

const kiwi = "Not suitable for kiwi allergies"
const traces = "May contain traces of other allergens"

test "a caution that names no allergen stays on the card, in place of the all-clear" {
  tab = Hall { recipes: "Pilaf,Rice; Bacon", cards: "Pilaf,Hot,{kiwi},Vegan; {traces}" }.open()
  change_card(tab, "Pilaf")
  expect cards_to_print(tab) == ["Pilaf {kiwi} {traces}"]
}
