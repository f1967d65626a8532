import test_tabs { BrowserTab, css, open_tab }
import ../driving { change_card, follow, open_screen }

with test_tabs

test "a step of a chain opens the map of where it went, with each dish's verdict" {
  tab = open_tab("/")
  change_card(tab, "Minestrone")
  tab.click(css(".step b", text: "Harbor stock"))
  expect tab.texts(css("h1")) == ["Harbor stock reached 5 dishes on the line"]
  expect tab.texts(css(".concern")) == ["Fish", "Celery"]
  expect tab.texts(css(".stop")) == [
    "Harbor stock",
    "instead of Meadow stock Vegetable broth B-101",
    "Mushroom gravy B-102",
    "Lentil shepherd's pie B-107 Has fish",
    "Rice pilaf B-106 Has fish",
    "Stuffed peppers B-108 Has fish",
    "Butternut risotto B-109 Has fish",
    "Minestrone B-114 Card to print",
  ]
  tab.click(css(".node b", text: "Stuffed peppers"))
  expect tab.texts(css("article h2")) == ["Stuffed peppers"]
}

test "a line runs from each node to what it went into" {
  tab = open_tab("/")
  follow(tab, "cashew")
  expect tab.texts(css(".node b")) == ["Cashews", "Basil pesto", "Pesto pasta", "Spinach frittata"]
  expect tab.count(css(".stream")) == 3 and tab.count(css(".stream.departure")) == 2
  expect tab.attribute(css(".stream:not(.departure)"), "d") == "M 536 37 C 592 37, 592 37, 648 37"
}

test "Trace's count of dishes follows swaps, and leaves out pulled dishes" {
  tab = open_tab("/")
  tab.click("Pull the dish")
  follow(tab, "b-101")
  expect tab.texts(css("h1")) == ["Vegetable broth B-101 reached 4 dishes on the line"]
  follow(tab, "meadow")
  expect tab.texts(css("h1")) == ["Meadow stock reached no dish on the line"]

  open_screen(tab, "The line")
  tab.click(css(".place b", text: "Minestrone"))
  tab.click("Swap the batch")
  tab.click("Serve B-093")
  open_screen(tab, "Trace")
  expect tab.texts(css("h1")) == ["Meadow stock reached 1 dish on the line"]
}
