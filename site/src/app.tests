import test_tabs { css, open_tab }
import ./driving {
  add_rows, chains, close_service, load, load_batches, load_sheet, notices, open_dish, put_on_line,
  open_screen, remark, throw_out, warnings,
}

with test_tabs

test "the line lists every dish and stray card by station, with its verdict" {
  tab = open_tab("/")
  expect tab.texts(css("nav h2")) == ["Hot line", "Soups and sides", "Desserts"]
  expect tab.texts(css(".place")) == [
    "Lentil shepherd's pie Has fish",
    "Stuffed peppers Has fish",
    "Butternut risotto Has fish",
    "Spinach frittata Has tree nuts and wheat",
    "Chana masala Has unknown contents",
    "Lemon roast chicken Card is right",
    "Mac and cheese Confirm pairing",
    "Rice pilaf Has fish",
    "Minestrone Has fish",
    "Crunchy slaw Card is right",
    "Garden salad Card is right",
    "Clam Chowder Card has no dish",
    "Apple crumble No card",
    "Brownies Card is right",
    "Fresh fruit Card is right",
  ]
}

test "a wrong card is marked in red pen, beside what was cooked" {
  tab = open_tab("/")
  open_dish(tab, "Spinach frittata")
  expect tab.texts(css(".posted del")) == ["Gluten-free", "Nut-free"]
  expect tab.texts(css(".posted ins")) == ["+ Tree nuts", "+ Wheat"]
  expect tab.texts(css(".ticket .batch")) == ["B-110 Thu 10:20 am"]
  expect tab.texts(css(".ticket li"))
    == ["Milk Cheddar", "Egg Eggs", "Tree nuts Cashews", "Wheat Macaroni"]
  expect tab.texts(css(".ticket .denied b")) == ["Tree nuts", "Wheat"]
}

test "only a dish whose contents are all known is said to have no allergens" {
  all_clear = "Every ingredient is accounted for, and none has a major allergen."
  tab = open_tab("/")
  open_dish(tab, "Garden salad")
  expect tab.is_visible(all_clear) and tab.count(css(".posted del")) == 0
  open_dish(tab, "Chana masala")
  expect not tab.is_visible(all_clear)
  expect tab.texts(css(".posted del"))
    == ["Vegan", "Gluten-free", "Nut-free", "Contains no major allergens"]
}

test "a warning shows its chain through a substitution and two sauces" {
  tab = open_tab("/")
  expect warnings(tab) == [
    "It has fish, which the card doesn't list The card can't claim “Vegan”. "
      + "Harbor stock instead of Meadow stock Vegetable broth B-101 Mushroom gravy B-102 "
      + "Lentil shepherd's pie B-107",
  ]
  expect tab.texts(css(".arrow.departure")) == ["instead of Meadow stock"]
}

test "a warning shows its chain through yesterday's leftovers" {
  tab = open_tab("/")
  open_dish(tab, "Spinach frittata")
  expect warnings(tab) == [
    "It has tree nuts, which the card doesn't list The card can't claim “Nut-free”. "
      + "Cashews instead of Sunflower seeds Basil pesto B-094 Pesto pasta B-095 leftover, reused "
      + "Spinach frittata B-110",
    "It has wheat, which the card doesn't list The card can't claim “Gluten-free”. "
      + "Macaroni Pesto pasta B-095 leftover, reused Spinach frittata B-110",
  ]
}

test "unknown contents rule out every claim, and show where they came in" {
  tab = open_tab("/")
  open_dish(tab, "Chana masala")
  expect warnings(tab) == [
    "Some of its contents are unknown "
      + "The card has to say so, and can't claim “Vegan”, “Gluten-free” or “Nut-free”. "
      + "Unlabeled spice mix instead of Garam masala Chana masala B-111 "
      + "Enter the label of Unlabeled spice mix",
  ]
}

test "a dish with no card has a warning for each allergen, until one is written" {
  tab = open_tab("/")
  open_dish(tab, "Apple crumble")
  expect warnings(tab) == [
    "It has milk, and no card says so Butter Apple crumble B-117",
    "It has gluten, and no card says so Rolled oats Apple crumble B-117",
  ]
  tab.click("Write a card")
  tab.click("Vegetarian")
  tab.click("Use this card")
  expect tab.texts(css(".new .face")) == ["Apple crumble Vegetarian Contains Milk Gluten"]
}

test "an allergen that's listed for nothing is traced to what was left out" {
  tab = open_tab("/")
  open_dish(tab, "Crunchy slaw")
  expect warnings(tab) == []
  expect tab.texts(css(".needless h3")) == ["The card lists sesame, but the dish has none"]
  expect tab.texts(css(".needless .chain"))
    == ["Sesame oil left out Slaw dressing B-105 Crunchy slaw B-115"]
}

test "the outline has every layer of a dish, with what each brings" {
  tab = open_tab("/")
  open_dish(tab, "Stuffed peppers")
  expect tab.texts(css(".part")) == [
    "Stuffed peppers B-108 Fish Celery",
    "Bell peppers",
    "Tomatoes",
    "Rice pilaf B-106 Fish Celery",
    "Basmati rice",
    "Onions",
    "Olive oil",
    "Vegetable broth B-101 Fish Celery",
    "Onions",
    "Carrots",
    "Harbor stock instead of Meadow stock Fish Celery",
  ]
}

test "a pulled dish stays pulled after a reload, until it's put back" {
  tab = open_tab("/")
  tab.click("Pull the dish")
  tab.reload()
  expect remark(tab, "Lentil shepherd's pie") == "Pulled"
  tab.click("Put it back")
  expect remark(tab, "Lentil shepherd's pie") == "Has fish"
}

test "a decision can be undone and redone, by the buttons or the keys" {
  tab = open_tab("/")
  tab.click("Pull the dish")
  tab.click("Undo")
  expect remark(tab, "Lentil shepherd's pie") == "Has fish" and tab.is_disabled("Undo")
  tab.press("ctrl+shift+z")
  expect remark(tab, "Lentil shepherd's pie") == "Pulled"
}

test "two tabs keep each other's decisions, and neither can undo the other's" {
  (first, second) = (open_tab("/"), open_tab("/"))
  open_dish(second, "Minestrone")
  second.click("Change the card")
  first.click("Pull the dish")
  second.click("Use this card")
  for tab in [first, second] {
    expect remark(tab, "Lentil shepherd's pie") == "Pulled"
    expect remark(tab, "Minestrone") == "Card to print"
  }

  expect first.is_disabled("Undo")
}

test "a phone shows the list or a dish, and no screen runs off its side" {
  tab = open_tab("/")
  tab.resize(360, 740)
  expect tab.is_visible(css("nav")) and not tab.is_visible(css("article"))
  open_dish(tab, "Spinach frittata")
  expect tab.is_visible(css("article")) and not tab.is_visible(css("nav"))
  tab.click("Change the card")
  tab.click("Use this card")
  for screen in ["Trace", "Sheets", "Print", "The line"] {
    open_screen(tab, screen)
    expect not tab.overflows_horizontally(css("html"))
  }

  tab.click("All dishes")
  expect tab.is_visible(css("nav"))
}

// A large hall: 1,500 ingredients, 300 sauces that each go into the next in runs of ten, and 150
// dishes. Only the first run of sauces has the ingredient with fish.
fn large_hall() -> List<(Text, Text)> {
  var ingredients = "Ingredient,Contains\nAnchovies,fish\n", recipes = "Recipe,Ingredients\n"
  var batches = "Batch,Recipe,Station,Used,Left out\n", cards = "Card,Station,Contains,Claims\n"
  for n in 0..1500 { ingredients.add("Item {n},none\n") }
  for n in 0..300 {
    base = if n == 0 { "Anchovies" } else if n % 10 == 0 { "Item 0" } else { "Sauce {n - 1}" }
    recipes.add("Sauce {n},{base}; Item {n}; Item {n + 300}; Item {n + 600}; Item 1499\n")
    batches.add("S{n},Sauce {n},,,\n")
  }

  for n in 0..150 {
    recipes.add("Dish {n},Sauce {2 * n}; Item {n + 900}; Item {n + 1100}; Item 1499\n")
    batches.add("D{n},Dish {n},Station {n / 15},S{2 * n},\n")
    cards.add("Dish {n},Station {n / 15},none,Vegan\n")
  }

  [("a.csv", ingredients), ("b.csv", recipes), ("c.csv", batches), ("d.csv", cards)]
}

test "a large hall is checked, corrected and traced" {
  set_time_limit(120s)

  tab = open_tab("/")
  files = large_hall()
  load(tab, files.map(file => (file.0[..], file.1[..])))
  open_screen(tab, "The line")
  expect tab.texts(css("h1")) == ["5 of 150 dishes have a wrong or missing card"]
  tab.click("Pull the dish")
  open_screen(tab, "Trace")
  expect tab.texts(css("h1")) == ["Anchovies reached 4 dishes on the line"]
  tab.type("Follow an ingredient or a batch", "Item 1499")
  tab.press("enter")
  expect tab.count(css(".node")) == 451
  open_screen(tab, "Print")
  tab.click("Correct all their cards")
  expect tab.texts(css(".cards .title")) == ["Dish 1", "Dish 2", "Dish 3", "Dish 4"]
}

test "a large hall is added to, closed with everything kept, and numbered afresh" {
  set_time_limit(120s)

  tab = open_tab("/")
  files = large_hall()
  load(tab, files.map(file => (file.0[..], file.1[..])))
  rows = files[2].1.cut('\n').1 else ""
  add_rows(tab, "{rows}D150,Dish 149,Station 9,S298; Anchovies")
  expect notices(tab)[1..] == [
    "Skipped 450 rows that were already on record.",
    "Dish 149 (Station 9) has a new warning about fish.",
  ]

  tab.click("Close the service")
  tab.type("Name of this service", "Monday")
  tab.click(css("dialog thead input"))
  tab.click("Select all 451")
  tab.click("Close, and keep 451 leftovers")
  load_sheet(tab, files[0].1.replace("Anchovies,fish", "Anchovies,none"))
  load_batches(tab, rows)
  expect tab.texts(css("h1")) == ["5 of 150 dishes have a wrong or missing card"]
  expect chains(tab)
    == ["Anchovies as of Monday Sauce 0 S0 of Monday shared number, may be this batch Dish 0 D0"]

  throw_out(tab, "S0 of Monday")
  expect notices(tab)[1..]
    == ["It still counts in S1 and D0, which may already have been made with it."]
  add_rows(tab, "D151,Dish 0,Station 9,S0")
  expect notices(tab) == ["Added 1 batch from your text."]
  open_screen(tab, "The line")
  expect remark(tab, "Dish 0") == "Has fish"
}

test "nothing that's clicked or typed at random breaks the page" {
  set_time_limit(120s)

  open_tab("/").run_random_steps(150)
}

test "nothing that's clicked or typed at random breaks a page that has leftovers" {
  set_time_limit(120s)

  tab = open_tab("/")
  close_service(tab, "Thursday lunch", ["B-091", "B-092", "B-093"])
  add_rows(
    tab,
    "B-092,Mushroom gravy\nF1,Lentil shepherd's pie,Hot line,B-092\nF2,Minestrone,Soups and sides",
  )
  put_on_line(tab, "B-093 of Thursday lunch", "Soups and sides")
  tab.run_random_steps(100)
}
