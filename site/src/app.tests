import test_tabs { css, open_tab }
import ./driving { open_dish }

with test_tabs

test "the line lists every dish and stray card by station, with its verdict" {
  tab = open_tab("/")
  expect tab.texts(css("nav h2")) == ["Hot line", "Soups and sides", "Desserts"]
  expect tab.texts(css(".place")) == [
    "Lentil shepherd's pie Has fish",
    "Stuffed peppers Has fish",
    "Butternut risotto Has fish",
    "Spinach frittata Has tree nuts and wheat",
    "Chana masala Has unknown contents",
    "Lemon roast chicken Card is right",
    "Mac and cheese Confirm pairing",
    "Rice pilaf Has fish",
    "Minestrone Has fish",
    "Crunchy slaw Card is right",
    "Garden salad Card is right",
    "Clam Chowder Card has no dish",
    "Apple crumble No card",
    "Brownies Card is right",
    "Fresh fruit Card is right",
  ]
}

test "a wrong card is marked in red pen, beside what was cooked" {
  tab = open_tab("/")
  open_dish(tab, "Spinach frittata")
  expect tab.texts(css(".posted del")) == ["Gluten-free", "Nut-free"]
  expect tab.texts(css(".posted ins")) == ["+ Tree nuts", "+ Wheat"]
  expect tab.texts(css(".ticket .batch")) == ["B-110 Thu 10:20 am"]
  expect tab.texts(css(".ticket li"))
    == ["Milk Cheddar", "Egg Eggs", "Tree nuts Cashews", "Wheat Macaroni"]
  expect tab.texts(css(".ticket .denied b")) == ["Tree nuts", "Wheat"]
}

test "only a dish whose contents are all known is said to have no allergens" {
  all_clear = "Every ingredient is accounted for, and none has a major allergen."
  tab = open_tab("/")
  open_dish(tab, "Garden salad")
  expect tab.is_visible(all_clear) and tab.count(css(".posted del")) == 0
  open_dish(tab, "Chana masala")
  expect not tab.is_visible(all_clear)
  expect tab.texts(css(".posted del"))
    == ["Vegan", "Gluten-free", "Nut-free", "Contains no major allergens"]
}
