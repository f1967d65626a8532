import test_tabs { css }
import ../driving { change_card, open_screen, remark }
import ../hall { Hall }

with test_tabs

const celiac_safe = Hall {
  recipes: "Celiac-safe pilaf,Tub",
  batches: "B1,Celiac-safe pilaf,Hot",
  cards: "Celiac-safe pilaf,Hot,unknown",
}

test "a title that isn't read doesn't vouch for unknown contents" {
  expect remark(celiac_safe.open(), "Celiac-safe pilaf") != "Card is right"
}

test "words under Contains that aren't read aren't printed for unknown contents" {
  tab = Hall { recipes: "Pilaf,Tub", cards: "Pilaf,Hot,Safe for nut allergies" }.open()
  change_card(tab, "Pilaf")
  open_screen(tab, "Print")
  expect tab.texts(css(".cards .face")) == []
}
