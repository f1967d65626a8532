import test_tabs
import ../driving { remark }
import ../hall { Hall }

with test_tabs

const nut_free_bar = Hall {
  recipes: "Pilaf,Rice\nToast,Flour",
  batches: "B1,Pilaf,Nut-Free Bar,Peanut oil\nB2,Toast,Nut-Free Bar",
  cards: "Pilaf,Nut-Free Bar,peanuts\nToast,Nut-Free Bar,wheat",
}

test "peanuts at the Nut-Free Bar aren't called right, though their card is true" {
  tab = nut_free_bar.open()
  expect remark(tab, "Toast") == "Card is right"
  expect remark(tab, "Pilaf") != "Card is right"
}
