import test_tabs { css }
import ../driving { cards_to_print, change_card, confirm_words, print_and_post, remark }
import ../hall { Hall }

with test_tabs

const kiwi = "Not suitable for kiwi allergies"
const traces = "May contain traces of other allergens"
const ask_staff = "May be unsuitable for some diners. Please ask staff."

test "a caution that names no allergen stays on the card, in place of the all-clear" {
  tab = Hall { recipes: "Pilaf,Rice; Bacon", cards: "Pilaf,Hot,{kiwi},Vegan; {traces}" }.open()
  change_card(tab, "Pilaf")
  expect cards_to_print(tab) == ["Pilaf {kiwi} {traces}"]
  expect tab.texts(css(".cards .caution")) == [kiwi, traces]

  print_and_post(tab)
  expect remark(tab, "Pilaf") == "Card is right"
  tab.click("Change the card")
  tab.click("Sesame")
  tab.click("Use this card")
  expect cards_to_print(tab) == ["Pilaf Contains Sesame {kiwi} {traces}"]
}

test "a caution that comes with a claim gives way to a line that claims nothing" {
  tab = Hall { recipes: "Pilaf,Bacon", cards: "Pilaf,Hot,none,Vegan (may contain kiwi)" }.open()
  change_card(tab, "Pilaf")
  expect cards_to_print(tab) == ["Pilaf {ask_staff}"]
}

test "taking a caution off for unknown contents doesn't bring the all-clear once they're known" {
  tab = Hall { recipes: "Pilaf,Tub", cards: "Pilaf,Hot,{traces},Vegan" }.open()
  tab.click("Change the card")
  tab.click(traces)
  tab.click("Use this card")
  confirm_words(tab)
  tab.click("Enter the label of Tub")
  tab.click("Pork")
  tab.click("I've read the whole label, and that's everything")
  tab.click("Save the label")
  expect cards_to_print(tab) == ["Pilaf {ask_staff}"]
}
