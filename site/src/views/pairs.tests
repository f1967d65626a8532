import test_tabs { css, open_tab }
import ../driving { open_dish, remark }
import ../hall { Hall }
import ../pilaf { Pilaf }

with test_tabs

test "a guessed pairing is confirmed or turned down" {
  tab = open_tab("/")
  open_dish(tab, "Mac and cheese")
  tab.click("Yes, it is")
  expect remark(tab, "Mac and cheese") == "Card is right"
  tab.click("Undo")
  tab.click("No")
  expect remark(tab, "Mac and cheese") == "No card"
  expect remark(tab, "Baked Mac & Cheese") == "Card has no dish"
}

test "a stray card is taken down, or checked against the dish that it's paired with" {
  tab = open_tab("/")
  open_dish(tab, "Clam Chowder")
  tab.click("Take it down")
  expect not tab.texts(css(".place b")).has("Clam Chowder")
  tab.click("Undo")
  tab.click("Pair it with a dish")
  tab.click("Apple crumble (Desserts)")
  expect tab.texts(css("article h2")) == ["Apple crumble"]
  expect remark(tab, "Apple crumble") == "Has gluten"
}

test "giving a dish another's card leaves that one without" {
  tab = open_tab("/")
  tab.click("Pick another card")
  tab.click("Brownies (Desserts)")
  expect remark(tab, "Lentil shepherd's pie") == "Has fish and celery"
  expect remark(tab, "Brownies") == "No card"
  expect remark(tab, "Lentil Shepherd's Pie") == "Card has no dish"
}

test "a dish that she says has no card would still need one after a swap" {
  tab = Hall { ..Pilaf { recipe: "Rice" }.hall(), batches: "B1,Pilaf,Hot\nB2,Pilaf" }.open()
  tab.click("Pick another card")
  tab.click("It has no card")
  expect tab.texts(css(".place")) == ["Pilaf No card", "Pilaf Card has no dish"]
  tab.click("Swap the batch")
  expect tab.texts(css(".made")) == ["B2 Serve B2 It would still need a card."]
}
