import test_tabs { css, open_tab }
import ../driving { cards_to_print, change_card, confirm_words, open_dish, open_screen, remark }
import ../hall { Hall }
import ../pilaf { Pilaf }

with test_tabs

test "only the changed cards are printed, and swaps and pulls are listed as errands" {
  tab = open_tab("/")
  for name in ["Stuffed peppers", "Minestrone", "Chana masala"] { change_card(tab, name) }
  tab.click("Pull the dish")
  open_dish(tab, "Minestrone")
  tab.click("Swap the batch")
  tab.click("Serve B-093")

  open_screen(tab, "Print")
  expect tab.texts(css("hgroup"))
    == ["1 card to replace 6 posted cards are right, and won't be printed."]
  expect tab.texts(css(".count")) == ["1"]
  expect tab.texts(css(".cards .face"))
    == ["Stuffed Peppers Gluten-free Nut-free Contains Fish Celery"]
  expect tab.texts(css(".undecided p")) == [
    "5 dishes still have a wrong or missing card: Rice pilaf, Lentil shepherd's pie, "
      + "Butternut risotto, Spinach frittata and Apple crumble.",
  ]
  expect tab.texts(css(".errands li")) == [
    "Hot line: take away Chana masala and its card.",
    "Soups and sides: serve Minestrone from B-093, and not B-114.",
    "Soups and sides: take down the card “Clam Chowder”, which has no dish.",
  ]
}

test "every card is corrected, printed and posted, and then the line is right" {
  tab = open_tab("/")
  open_screen(tab, "Print")
  expect tab.texts(css("h1")) == ["No new cards to print"]
  tab.click("Correct all their cards")
  expect tab.texts(css("h1")) == ["7 cards to replace"]
  expect tab.is_visible("Passed over Chana masala, which only you can confirm.")
  expect tab.texts(css(".to-confirm button")) == ["Chana masala", "Mac and cheese"]
  tab.click("Chana masala")
  confirm_words(tab)
  open_screen(tab, "Print")
  expect tab.texts(css(".cards .face")) == [
    "Rice Pilaf Gluten-free Contains Fish Celery",
    "Lentil Shepherd's Pie Gluten-free Contains Fish Soy Celery",
    "Stuffed Peppers Gluten-free Nut-free Contains Fish Celery",
    "Butternut Risotto Gluten-free Contains Milk Fish Celery",
    "Spinach Frittata Vegetarian Contains Milk Egg Tree nuts Wheat",
    "Chana Masala Some contents are unknown. May contain any allergen.",
    "Minestrone Contains Fish Wheat Celery",
    "Apple crumble Contains Milk Gluten",
  ]

  expect not tab.is_visible("Mark 8 as posted")
  tab.click("Print 8 cards")
  tab.click("Mark 8 as posted")
  expect tab.texts(css("hgroup"))
    == ["No new cards to print 13 posted cards are right, and won't be printed."]
  open_screen(tab, "The line")
  expect remark(tab, "Apple crumble") == "Card is right"
}

test "a card that's edited after it was printed has to be printed again" {
  tab = open_tab("/")
  change_card(tab, "Minestrone")
  open_screen(tab, "Print")
  tab.click("Print 1 card")
  expect tab.is_visible("Mark 1 as posted")
  tab.click("Minestrone")
  tab.click("Edit the new card")
  tab.click("Dairy-free")
  tab.click("Use this card")
  open_screen(tab, "Print")
  expect tab.is_visible("Changed since it was printed") and not tab.is_visible("Mark 1 as posted")
}

test "the paper has the new cards and nothing else, whichever screen is showing" {
  tab = open_tab("/")
  change_card(tab, "Minestrone")
  expect tab.is_visible(css(".posted")) and not tab.is_visible(css(".paper"))
  tab.set_printing(true)
  expect not tab.is_visible(css(".posted"))
  expect tab.texts(css(".face")) == ["Minestrone Contains Fish Wheat Celery"]
  expect tab.texts(css(".cutout small")) == ["Soups and sides · B-114"]
}

const noodles = Hall {
  recipes: "Peanut noodle salad,Rice; Peanut oil",
  batches: "B1,Peanut noodle salad,Hot",
  cards: "Sesame Noodle Salad,Hot,sesame",
}

test "correcting every card doesn't give a dish the title of a near match" {
  tab = noodles.open()
  open_screen(tab, "Print")
  tab.click("Correct its card")
  expect cards_to_print(tab) == []
  expect tab.texts(css(".to-confirm li"))
    == ["Peanut noodle salad: “Sesame Noodle Salad” is only a near match for its card."]

  tab.click("Peanut noodle salad")
  tab.click("No")
  open_screen(tab, "Print")
  tab.click("Correct its card")
  expect cards_to_print(tab) == ["Peanut noodle salad Contains Peanuts"]
  expect tab.count(css(".to-confirm")) == 0
}

test "changing one card by hand confirms its pairing" {
  tab = noodles.open()
  change_card(tab, "Peanut noodle salad")
  expect not tab.is_visible("Yes, it is")
  expect cards_to_print(tab) == ["Sesame Noodle Salad Contains Peanuts Sesame"]
}

test "confirming a card's words doesn't confirm its pairing" {
  tab = Hall { ..noodles, recipes: "Peanut noodle salad,Tub" }.open()
  confirm_words(tab)
  expect tab.is_visible("Yes, it is") and cards_to_print(tab) == []
}

test "correcting every card passes over words that need confirming, and names their dish" {
  tab = Hall {
    recipes: "Pilaf,Tub\nToast,Flour",
    batches: "B1,Pilaf,Hot\nB2,Toast,Hot",
    cards: "Pilaf,Hot,unknown; Safe for nut allergies; kiwi",
  }.open()

  open_screen(tab, "Print")
  tab.click("Correct its card")
  expect cards_to_print(tab) == ["Toast Contains Wheat"]
  expect tab.texts(css(".to-confirm li"))
    == ["Pilaf: It has unknown contents, so its card's words need confirming."]
}

test "a card with no station goes with its dish, or else is listed under “No station”" {
  hall = Hall { ..Pilaf { recipe: "Rice" }.hall(), cards: "Pilaf,,none,Vegan\nPie,,wheat,Vegan" }
  tab = hall.open()
  expect tab.texts(css(".line h2.eyebrow, .place"))
    == ["No station", "Pie Card has no dish", "Hot", "Pilaf Card is right"]
  open_screen(tab, "Print")
  expect tab.texts(css(".errands li"))
    == ["No station: take down the card “Pie”, which has no dish."]
}
