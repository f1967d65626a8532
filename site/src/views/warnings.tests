import test_tabs { css }
import ../driving {
  cards_to_print, change_card, confirm_words, open_screen, print_and_post, remark, warnings,
}
import ../hall { Hall }

with test_tabs

const advice =
  "Diners trust the station's name, whatever the card says. Swap the batch or pull the dish."

const nut_free_bar = Hall {
  recipes: "Pilaf,Rice\nToast,Flour",
  batches: "B1,Pilaf,Nut-Free Bar,Peanut oil\nB2,Toast,Nut-Free Bar",
  cards: "Pilaf,Nut-Free Bar,peanuts\nToast,Nut-Free Bar,wheat",
}

test "peanuts at the Nut-Free Bar aren't called right, though their card is true" {
  tab = nut_free_bar.open()
  expect remark(tab, "Toast") == "Card is right"
  expect remark(tab, "Pilaf") == "Wrong station for peanuts"
  expect tab.texts(css("h1")) == ["1 dish is wrong for its station"]
  expect warnings(tab)
    == ["It has peanuts, which “Nut-Free Bar” rules out {advice} Peanut oil added Pilaf B1"]
  expect tab.texts(css(".ticket .denied b")) == ["Peanuts"]

  change_card(tab, "Pilaf")
  expect cards_to_print(tab) == []
  expect tab.texts(css(".errands li")) == ["Nut-Free Bar: swap or pull Pilaf, which has peanuts."]
}

test "a batch that keeps the station's claim makes the dish right" {
  tab = nut_free_bar.open()
  tab.click("Swap the batch")
  expect tab.texts(css(".fresh .outcome"))
    == ["It would have peanuts, which “Nut-Free Bar” rules out. Peanut oil added Pilaf B1/2"]
  tab.type("Peanut oil", "Leave it out")
  expect tab.texts(css(".fresh .outcome")) == ["The posted card would be right."]
  tab.click("Record and serve B1/2")
  expect remark(tab, "Pilaf") == "Card is right" and warnings(tab) == []
}

test "pulling a dish that's wrong for its station leaves no problem open" {
  tab = nut_free_bar.open()
  tab.click("Pull the dish")
  expect tab.texts(css("h1")) == ["Every dish on the line has a true card"]
  expect tab.count(css(".finding.open")) == 0
}

test "no new card makes up for bacon at the Vegan Station" {
  tab = Hall {
    recipes: "Pilaf,Rice; Bacon",
    batches: "B1,Pilaf,Vegan Station",
    cards: "Pilaf,Vegan Station,none,Vegan",
  }.open()

  expect tab.texts(css(".finding.open h3"))
    == ["It has pork, which “Vegan Station” rules out", "It has pork"]

  open_screen(tab, "Print")
  tab.click("Correct its card")
  open_screen(tab, "The line")
  expect remark(tab, "Pilaf") == "Wrong station for pork"
  print_and_post(tab)
  expect tab.texts(css(".posted .face")) == ["Pilaf Contains no major allergens"]
  expect remark(tab, "Pilaf") == "Wrong station for pork"
}

test "unknown contents break any claim or denial in a station's name, even with confirmed words" {
  station = each("GF Corner", "Sugar-Free Bar", "No Allergens Bar")
  tab = Hall { recipes: "Pilaf,Tub", batches: "B1,Pilaf,{station}", cards: "Pilaf,,unknown" }.open()
  confirm_words(tab)
  expect remark(tab, "Pilaf") == "Wrong station for unknown contents"
  expect tab.texts(css(".chain b")) == ["Tub", "Pilaf"]
}

const soup_of_broth = Hall {
  recipes: "Soup,Broth\nBroth,Soup",
  batches: "S1,Soup,Hot\nB1,Broth",
  cards: "Soup,Hot,none,Vegan",
}

test "batches that are made only of each other have unknown contents" {
  tab = soup_of_broth.open()
  expect remark(tab, "Soup") == "Has unknown contents"
  expect tab.texts(css(".chain")) == [
    "Soup S1 leads back to no ingredient: it's made only of Broth",
    "Broth B1 leads back to no ingredient: it's made only of Soup may be this batch Soup S1",
  ]
}

test "a batch whose row leaves out its recipe's only line has unknown contents" {
  tab = Hall { ..soup_of_broth, recipes: "Soup,Rice", batches: "S1,Soup,Hot,,Rice" }.open()
  expect remark(tab, "Soup") == "Has unknown contents"
  expect tab.texts(css(".chain")) == ["Soup S1 leads back to no ingredient: it's made without Rice"]
}

test "a dish's own ingredients don't vouch for a batch in it that's made of nothing" {
  batches = "S1,Soup,Hot,B1\nB1,Broth"
  tab = Hall { ..soup_of_broth, recipes: "Soup,Rice; Broth", batches }.open()
  expect tab.texts(css(".chain"))
    == ["Broth B1 leads back to no ingredient: it has no recipe Soup S1"]

  circle = Hall { ..soup_of_broth, recipes: "Soup,Rice; Broth\nBroth,Stock\nStock,Broth" }
  expect Hall { ..circle, batches: "{batches}\nB2,Stock" }.day().check().reviews[0].status()
    == :wrong
}

test "a circle with an ingredient behind it is read as any other batch is" {
  tab = Hall { ..soup_of_broth, recipes: "Soup,Broth; Rice\nBroth,Soup" }.open()
  expect remark(tab, "Soup") == "Card is right"
}
