import test_tabs { css }
import ../driving { cards_to_print, change_card, confirm_words, print_and_post, remark }
import ../hall { Hall }
import ../pilaf { Pilaf }

with test_tabs

const kiwi = "Not suitable for kiwi allergies"
const traces = "May contain traces of other allergens"
const ask_staff = "May be unsuitable for some diners. Please ask staff."

test "a caution that names no allergen stays on the card, in place of the all-clear" {
  tab = Hall { recipes: "Pilaf,Rice; Bacon", cards: "Pilaf,Hot,{kiwi},Vegan; {traces}" }.open()
  change_card(tab, "Pilaf")
  expect cards_to_print(tab) == ["Pilaf {kiwi} {traces}"]
  expect tab.texts(css(".cards .caution")) == [kiwi, traces]

  print_and_post(tab)
  expect remark(tab, "Pilaf") == "Card is right"
  tab.click("Change the card")
  tab.click("Sesame")
  tab.click("Use this card")
  expect cards_to_print(tab) == ["Pilaf Contains Sesame {kiwi} {traces}"]
}

test "a caution that comes with a claim gives way to a line that claims nothing" {
  tab = Hall { recipes: "Pilaf,Bacon", cards: "Pilaf,Hot,none,Vegan (may contain kiwi)" }.open()
  change_card(tab, "Pilaf")
  expect cards_to_print(tab) == ["Pilaf {ask_staff}"]
}

test "taking a caution off for unknown contents doesn't bring the all-clear once they're known" {
  tab = Hall { recipes: "Pilaf,Tub", cards: "Pilaf,Hot,{traces},Vegan" }.open()
  tab.click("Change the card")
  tab.click(traces)
  tab.click("Use this card")
  confirm_words(tab)
  tab.click("Enter the label of Tub")
  tab.click("Pork")
  tab.click("I've read the whole label, and that's everything")
  tab.click("Save the label")
  expect cards_to_print(tab) == ["Pilaf {ask_staff}"]
}

fn corrected(pilaf: Pilaf) -> List<Text> {
  tab = pilaf.open()
  change_card(tab, "Pilaf")
  cards_to_print(tab)
}

test "traces of nuts are listed, whatever leads up to them" {
  words = each("Could contain traces of nuts", "May also contain traces of nuts")
  expect corrected(Pilaf { recipe: "Rice; Honey", claims: "Vegan; {words}" })
    == ["Pilaf Contains Peanuts Tree nuts"]
}

test "a clear claim about nuts leaves the all-clear" {
  expect corrected(Pilaf { recipe: "Rice; Honey", claims: "Vegan; Nut-free; Halal" })
    == ["Pilaf Nut-free Contains no major allergens"]
}

test "other words about allergens under Claims give way to the line that says to ask" {
  words = each(
    "Prepared in a kitchen that also uses nuts",
    "Ask staff about allergens",
    "Might contain peanuts",
  )
  expect corrected(Pilaf { recipe: "Rice; Honey", claims: "Vegan; {words}" })
    == ["Pilaf {ask_staff}"]
}

test "words about allergens that sound safe give way to the line that says to ask" {
  expect corrected(Pilaf { recipe: "Rice; Peanut oil", claims: "Safe for nut allergies" })
    == ["Pilaf Contains Peanuts {ask_staff}"]
}

test "a card for unknown contents needs no line that says to ask, until they're known" {
  tab = Pilaf { recipe: "Rice; Spice tub", claims: "Vegan; Ask staff about allergens" }.open()
  confirm_words(tab)
  expect tab.texts(css(".new .face"))
    == ["Pilaf Some contents are unknown. May contain any allergen."]

  tab.click("Enter the label of Spice tub")
  tab.click("Pork")
  tab.click("I've read the whole label, and that's everything")
  tab.click("Save the label")
  expect cards_to_print(tab) == ["Pilaf {ask_staff}"]
}

test "a new title doesn't take away the nuts that the old one warned of" {
  tab = Pilaf {
    recipe: "Rice; Honey",
    title: "Pilaf (may contain nuts)",
    claims: "Vegan",
  }.open_paired()

  tab.click("Change the card")
  tab.type("Title", "Honey Pilaf")
  expect tab.is_checked("Peanuts") and tab.is_disabled("Peanuts") and tab.is_disabled("Nut-free")
  tab.click("Use this card")
  expect cards_to_print(tab) == ["Honey Pilaf Contains Peanuts Tree nuts"]
}
