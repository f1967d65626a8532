import test_tabs { css }
import ../driving {
  cards_to_print, change_card, confirm_words, open_screen, print_and_post, remark,
}
import ../hall { Hall }

with test_tabs

const unknown_line = "Some contents are unknown. May contain any allergen."

const celiac_safe = Hall {
  recipes: "Celiac-safe pilaf,Tub",
  batches: "B1,Celiac-safe pilaf,Hot",
  cards: "Celiac-safe pilaf,Hot,unknown",
}

test "a title that isn't read doesn't vouch for unknown contents" {
  tab = celiac_safe.open()
  expect remark(tab, "Celiac-safe pilaf") == "Confirm wording"
  expect tab.texts(css("h1")) == ["1 card has words to confirm"]
  expect tab.texts(css(".words p"))[0].contains("Check the title “Celiac-safe pilaf”.")

  tab.click("Change the card")
  tab.type("Title", "Pilaf")
  tab.click("Use this card")
  expect remark(tab, "Celiac-safe pilaf") == "Confirm wording"
  confirm_words(tab)
  expect cards_to_print(tab) == ["Pilaf {unknown_line}"]

  print_and_post(tab)
  expect remark(tab, "Celiac-safe pilaf") == "Card is right"
  tab.reload()
  expect remark(tab, "Celiac-safe pilaf") == "Card is right"
}

test "words under Contains that aren't read aren't printed for unknown contents" {
  tab = Hall { recipes: "Pilaf,Tub", cards: "Pilaf,Hot,Safe for nut allergies" }.open()
  change_card(tab, "Pilaf")
  expect cards_to_print(tab) == []
  tab.set_printing(true)
  expect tab.texts(css(".paper")) == ["There are no new cards to print."]
}

test "she can take words off before she confirms the rest" {
  tab = Hall {
    recipes: "Pilaf,Tub",
    cards: "Pilaf,Hot,unknown; Safe for nut allergies; kiwi",
  }.open()

  expect remark(tab, "Pilaf") == "Confirm wording"
  expect tab.texts(css(".words p"))[0]
    .contains("“Pilaf”, and the words “Safe for nut allergies” and “kiwi”.")
  tab.click("Change the card")
  tab.click("Safe for nut allergies")
  tab.click("Use this card")
  confirm_words(tab)
  expect cards_to_print(tab) == ["Pilaf Contains kiwi {unknown_line}"]
}

test "a card that's waiting is held back if its dish's contents become unknown" {
  tab = Hall { recipes: "Pilaf,Rice; Flour", cards: "Pilaf,Hot,none" }.open()
  change_card(tab, "Pilaf")
  expect cards_to_print(tab) == ["Pilaf Contains Wheat"]

  open_screen(tab, "Trace")
  tab.type("Follow an ingredient or a batch", "Rice")
  tab.press("enter")
  tab.click("Edit its label")
  tab.click("I've read the whole label, and that's everything")
  tab.click("Save the label")
  expect cards_to_print(tab) == []
  open_screen(tab, "The line")
  expect remark(tab, "Pilaf") == "Has wheat and unknown contents"
  confirm_words(tab)
  expect cards_to_print(tab) == ["Pilaf Contains Wheat {unknown_line}"]
}

test "a confirmation is for those very words, and a true card needs no reprinting" {
  tab = Hall { recipes: "Pilaf,Tub", cards: "Pilaf,Hot,unknown" }.open()
  confirm_words(tab)
  expect remark(tab, "Pilaf") == "Card is right"
  tab.click("Change the card")
  tab.type("Title", "Pilaf ⒼⒻ")
  tab.click("Use this card")
  expect remark(tab, "Pilaf") == "Confirm wording"
  tab.click("Discard the new card")
  expect remark(tab, "Pilaf") == "Card is right" and cards_to_print(tab) == []
}

test "a confirmation doesn't let through a claim that's read" {
  tab = Hall { recipes: "Pilaf,Tub", cards: "Vegan Pilaf,Hot,unknown; no nuts,GF" }.open()
  confirm_words(tab)
  expect cards_to_print(tab) == ["Pilaf {unknown_line}"]
  tab.click("Pilaf")
  tab.click("Discard the new card")
  expect remark(tab, "Pilaf") == "Has unknown contents"
}

test "a swap to unknown contents isn't said to leave unconfirmed words right" {
  batches = "B1,Pilaf,Hot\nB2,Pilaf,,Tub"
  tab = Hall { recipes: "Pilaf,Rice", batches, cards: "Pilaf,Hot,unknown" }.open()
  tab.click("Swap the batch")
  expect tab.texts(css(".made .outcome"))
    == ["It has unknown contents, so you'd have to confirm the posted card's words."]
}

test "taking off words that warn of an allergen leaves the allergen on the card" {
  words = "Safe for kids but our kitchen handles sesame"
  tab = Hall { recipes: "Pilaf,Tub", cards: "Pilaf,Hot,{words}" }.open()
  tab.click("Change the card")
  tab.click(words)
  expect tab.texts(css(".preview .face")) == ["Pilaf Contains Sesame {unknown_line}"]
}
