// The example in README.md, step by step.
import test_tabs { css }
import ./driving { cards_to_print, chains, open_screen, remark }
import ./hall { Hall }

with test_tabs

test "the README's example runs from loading the sheets to posting a new card" {
  hall = Hall {
    labels: "Rice,none\nPlain stock,none\nHarbor stock,fish",
    recipes: "Broth,Plain stock\nPilaf,Rice; Broth",
    batches: "B1,Broth,,Harbor stock instead of Plain stock,\nB2,Pilaf,Hot,B1,",
    cards: "Pilaf,Hot,none,Vegan; Gluten-free",
  }

  tab = hall.open()
  expect remark(tab, "Pilaf") == "Has fish"
  expect chains(tab) == ["Harbor stock instead of Plain stock Broth B1 Pilaf B2"]

  tab.click("Change the card")
  tab.click("Use this card")
  expect cards_to_print(tab) == ["Pilaf Gluten-free Contains Fish"]

  tab.click("Print 1 card")
  tab.click("Mark 1 as posted")
  open_screen(tab, "The line")
  expect tab.texts(css("h1")) == ["Every dish on the line has a true card"]
}
