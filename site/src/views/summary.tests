import test_tabs { css, open_tab }
import ../driving { change_card, confirm_words, open_dish, open_screen }
import ../hall { Hall }
import ../pilaf { Pilaf }

with test_tabs

test "the wrong cards are counted, and put down to their causes" {
  tab = open_tab("/")
  expect tab.texts(css("h1")) == ["8 of 14 dishes have a wrong or missing card"]
  expect tab.texts(css(".cause")) == [
    "Harbor stock fish in 5 dishes",
    "Cashews tree nuts in 1 dish",
    "Macaroni wheat in 1 dish",
    "Unlabeled spice mix unknown contents in 1 dish",
  ]

  tab.click("Pull the dish")
  change_card(tab, "Spinach frittata")
  expect tab.texts(css("h1")) == ["6 of 14 dishes have a wrong or missing card"]
  expect tab.is_visible("That leaves out 1 dish whose new card has yet to go up.")
  expect tab.texts(css(".cause small")) == ["fish in 4 dishes", "unknown contents in 1 dish"]
  open_screen(tab, "Trace")
  expect tab.texts(css("h1")) == ["Harbor stock reached 4 dishes on the line"]
}

test "the line is only called true once every card is posted and paired" {
  tab = open_tab("/")
  open_screen(tab, "Print")
  tab.click("Correct all their cards")
  open_screen(tab, "The line")
  expect tab.texts(css("h1")) == ["1 of 14 dishes has a wrong or missing card"]
  open_dish(tab, "Chana masala")
  confirm_words(tab)
  expect tab.texts(css("h1")) == ["8 new cards have yet to go up"]
  tab.click("See the new cards")
  tab.click("Print 8 cards")
  tab.click("Mark 8 as posted")
  open_screen(tab, "The line")
  expect tab.texts(css("h1")) == ["2 cards have no sure dish"]

  tab.click("Next problem")
  tab.click("Yes, it is")
  tab.click("Next problem")
  tab.click("Take it down")
  expect tab.texts(css("h1")) == ["Every dish on the line has a true card"]
  expect not tab.is_visible("Next problem")
}

test "the open problems that the headline doesn't count are given beside it" {
  tab = Hall {
    recipes: "Pie,Flour\nBun,Flour\nTart,Flour\nSatay,Peanut oil\nDal,Tub\nPilaf,Rice",
    batches: "1,Pie,Hot\n2,Bun,Hot\n3,Tart,Gluten-Free Bar\n4,Satay,Nut-Free Bar\n5,Dal,Hot\n6,Pilaf,Hot",
    cards: "Pie,Hot,none\nSatay,Nut-Free Bar,peanuts\nDal,Hot,unknown\nPilaf,Hot,none",
  }.open()

  expect tab.texts(css("h1, .others"))
    == ["3 of 6 dishes have a wrong or missing card", "2 other open problems"]

  for name in ["Pie", "Bun", "Tart"] {
    open_dish(tab, name)
    tab.click("Pull the dish")
  }

  expect tab.texts(css("h1, .others"))
    == ["1 dish is wrong for its station", "1 other open problem"]
  open_dish(tab, "Satay")
  tab.click("Pull the dish")
  expect tab.texts(css("h1, .others")) == ["1 card has words to confirm"]
}

test "a near match and a card with no dish are open problems too" {
  expect open_tab("/").texts(css(".others")) == ["2 other open problems"]
}

test "the next problem after the last dish is the first" {
  tab = open_tab("/")
  open_dish(tab, "Brownies")
  tab.click("Next problem")
  expect tab.texts(css("article h2")) == ["Lentil shepherd's pie"]
}

test "with no sheets, the line and the map say what to do" {
  tab = open_tab("/")
  open_screen(tab, "Sheets")
  tab.click("Start empty")
  for screen in ["The line", "Trace"] {
    open_screen(tab, screen)
    tab.click("Go to the sheets")
    expect tab.is_visible("Load CSV files")
  }
}

test "the line shows four causes and counts the rest, and Trace shows them all" {
  tab = Pilaf { recipe: "Flour; Harbor stock; Peanut oil; Butter; Eggs; Cashews" }.open()
  first_four: List<Text> = ["Butter", "Eggs", "Harbor stock", "Peanut oil"]
  expect tab.texts(css(".cause b")) == first_four and tab.is_visible("and 2 more")
  open_screen(tab, "Trace")
  expect tab.texts(css(".cause b")) == first_four + ["Cashews", "Flour"]
}
