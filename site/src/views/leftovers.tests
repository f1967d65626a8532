import test_tabs { BrowserTab, css, open_tab }
import ../driving {
  add_rows, cards_to_print, chains, change_card, close_service, contents, load_batches, load_sheet,
  notices, open_screen, put_on_line, open_dish, relabel, remark, throw_out,
}
import ../hall { Hall }
import ../thursday { thursday_without_pie, thursday }

with test_tabs

test "a leftover of a leftover has all that was in it at each closing, and names both services" {
  tab = thursday.open()
  close_service(tab, "Thursday lunch", ["B2"])
  load_batches(tab, "F1,Pie,Hot,B2")
  load_sheet(tab, "Ingredient,Contains\nRice,none\nFlour,wheat\n{each("Harbor stock,none", "")}")
  relabel(tab, "Flour", "Sesame")
  close_service(tab, "Friday lunch", ["F1"])
  relabel(tab, "Flour", "Sesame")
  put_on_line(tab, "F1 of Friday lunch", "Hot")

  expect contents(tab) == ["Fish", "Wheat", "Sesame"]
  expect chains(tab) == [
    "Harbor stock as of Thursday lunch instead of Plain stock Broth B1 of Thursday lunch "
      + "Gravy B2 of Thursday lunch Pie F1 of Friday lunch",
    "Flour as of Friday lunch Gravy B2 of Thursday lunch Pie F1 of Friday lunch",
  ]
}

test "unknown contents stay in a leftover, which stays on the line until the service closes" {
  tab = Hall { ..thursday, batches: "{thursday.batches}; Tub" }.open()
  close_service(tab, "Thursday lunch", ["B5"])
  relabel(tab, "Tub", "I've read the whole label, and that's everything")
  put_on_line(tab, "B5 of Thursday lunch", "Hot")
  tab.click(css(".place b", text: "Pilaf"))
  expect remark(tab, "Pilaf") == "Has unknown contents"
    and tab.is_visible("These words promise nothing")
  expect chains(tab) == ["Tub as of Thursday lunch added Pilaf B5 of Thursday lunch"]

  load_batches(tab, "F1,Broth")
  expect remark(tab, "Pilaf") == "Has unknown contents"

  close_service(tab, "Friday lunch", [])
  expect not tab.is_visible(css(".leftovers"))
  open_screen(tab, "The line")
  expect tab.texts(css(".place")) == ["Pie Card has no dish", "Pilaf Card has no dish"]
  tab.click("Undo")
  expect remark(tab, "Pilaf") == "Has unknown contents"
}

test "a leftover goes to a station that she picks or names, and comes off again" {
  tab = thursday.open()
  close_service(tab, "Thursday lunch", ["B3", "B5"])
  tab.click("Put B5 of Thursday lunch on the line")
  expect tab.is_disabled("Put it on the line")
  tab.press_in("Its station", "down")
  tab.click(css("[role=option]", text: "Hot"))
  tab.click("Put it on the line")
  put_on_line(tab, "B3 of Thursday lunch", "Vegan Bar")
  expect remark(tab, "Pilaf") == "Card is right"
  tab.click(css(".place b", text: "Pie"))
  expect tab.is_visible("It has fish, which “Vegan Bar” rules out")

  open_screen(tab, "Sheets")
  expect notices(tab) == [
    "Put B3 of Thursday lunch on the line at Vegan Bar.",
    "Pie (Vegan Bar) has a new warning about fish.",
  ]
  tab.click("Take B3 of Thursday lunch off the line")
  expect tab.texts(css(".leftovers tbody tr")) == [
    "B3 Pie Thursday lunch fish and wheat Put on the line Throw out",
    "B5 Pilaf Thursday lunch no major allergens Hot Take off Throw out",
  ]
  open_screen(tab, "The line")
  expect tab.texts(css(".place")) == ["Pilaf Card is right", "Pie Card has no dish"]
}

const gravy = "B2 of Thursday lunch"
const pilaf = "B5 of Thursday lunch"

// The gravy has fish, and the pilaf is plain.
fn with_gravy_and_pilaf() -> BrowserTab {
  tab = thursday_without_pie.open()
  close_service(tab, "Thursday lunch", ["B2", "B5"])
  tab
}

fn listed(tab: BrowserTab) -> List<Text> { tab.texts(css(".leftovers tbody td:first-child")) }

test "a leftover that's thrown out stays out after a reload, and Undo brings it back" {
  tab = with_gravy_and_pilaf()
  throw_out(tab, gravy)
  expect notices(tab) == ["Threw out {gravy}. Undo takes that back."] and listed(tab) == ["B5"]
  tab.click("Undo")
  expect tab.texts(css(".leftovers tbody td"))[..4]
    == ["B2", "Gravy", "Thursday lunch", "fish and wheat"]

  throw_out(tab, gravy)
  tab.reload()
  open_screen(tab, "Sheets")
  expect listed(tab) == ["B5"]
  throw_out(tab, pilaf)
  expect not tab.is_visible(css(".leftovers"))
}

test "a pie that's added after the gravy is thrown out doesn't count it" {
  tab = with_gravy_and_pilaf()
  load_batches(tab, "F1,Broth\nF2,Gravy,,F1")
  is_thrown_out = each(true, false)
  if is_thrown_out { throw_out(tab, gravy) }
  add_rows(tab, "F3,Pie,Hot")
  open_screen(tab, "The line")
  if is_thrown_out {
    expect contents(tab) == ["Wheat"] and remark(tab, "Pie") == "Card is right"
  } else {
    expect remark(tab, "Pie") == "Has fish"
  }
}

test "once the only gravy is thrown out, a new pie has unknown contents and no fish" {
  tab = with_gravy_and_pilaf()
  throw_out(tab, gravy)
  load_batches(tab, "F1,Pie,Hot")
  expect contents(tab) == ["Wheat", "Unknown contents"]
  expect chains(tab).has("Gravy No batch on record Pie F1")
}

test "a new batch has a thrown-out leftover's number without sharing it" {
  tab = with_gravy_and_pilaf()
  throw_out(tab, gravy)
  load_batches(tab, "B1,Broth\nB2,Gravy,,B1\nB3,Pie,Hot,B2")
  expect remark(tab, "Pie") == "Card is right" and not tab.screen().contains("shared number")
  tab.click("Swap the batch")
  expect tab.texts(css(".fresh option")) == ["B2"]
  tab.click("Record and serve B3/2")
  expect remark(tab, "Pie") == "Card is right"
}

test "a leftover that's thrown out comes off the line, and can't be kept" {
  tab = with_gravy_and_pilaf()
  put_on_line(tab, pilaf, "Hot")
  expect remark(tab, "Pilaf") == "Card is right"
  throw_out(tab, pilaf)
  open_screen(tab, "The line")
  expect tab.texts(css(".place")) == ["Pie Card has no dish", "Pilaf Card has no dish"]
  open_screen(tab, "Sheets")
  tab.click("Close the service")
  expect tab.texts(css("dialog tbody tr")) == ["B2 Gravy Thursday lunch fish and wheat"]
}

test "throwing out a leftover ends a swap to it, names the new warning and undoes no pull" {
  tab = with_gravy_and_pilaf()
  load_batches(
    tab,
    "F1,Broth,,Harbor stock instead of Plain stock\nF2,Pilaf,Hot,F1\nF3,Pie,Hot,Rice instead of Gravy",
  )
  open_dish(tab, "Pie")
  tab.click("Pull the dish")
  open_dish(tab, "Pilaf")
  tab.click("Swap the batch")
  tab.click("Serve {pilaf}")
  expect remark(tab, "Pilaf") == "Card is right"

  throw_out(tab, pilaf)
  expect notices(tab)
    == ["Threw out {pilaf}. Undo takes that back.", "Pilaf (Hot) has a new warning about fish."]
  open_screen(tab, "The line")
  expect tab.texts(css(".place")) == ["Pilaf Has fish", "Pie Pulled"]
  expect tab.texts(css(".ticket .batch")) == ["F2"] and not tab.is_visible("Swap back")
  tab.click("Swap the batch")
  expect tab.is_visible("The kitchen has no other batch on record.")
}

test "a pie keeps the fish of a gravy that's thrown out, until it's cooked again" {
  tab = with_gravy_and_pilaf()
  load_batches(tab, "F1,Broth\nF2,Gravy,,F1\nF3,Pie,Hot,B2\nF4,Pie")
  throw_out(tab, gravy)
  expect notices(tab)[1..]
    == ["It still counts in F3 and F4, which may already have been made with it."]
  expect not tab.is_visible(css(".unmatched"))
  tab.reload()
  expect contents(tab) == ["Fish", "Wheat"]
  expect chains(tab)
    == ["Harbor stock instead of Plain stock Broth B1 of Thursday lunch Gravy {gravy} Pie F3"]

  tab.click("Swap the batch")
  expect tab.texts(css(".fresh option")) == ["F2"]
  tab.click("Record and serve F3/2")
  expect remark(tab, "Pie") == "Card is right"
}

test "a double click throws out only one leftover" {
  tab = with_gravy_and_pilaf()
  tab.double_click("Throw out {gravy}")
  expect listed(tab) == ["B5"]
}

test "another tab stops offering a leftover that's thrown out" {
  first = with_gravy_and_pilaf()
  second = open_tab("/")
  open_screen(second, "Sheets")
  second.click("Close the service")
  second.click("Select B5")
  throw_out(first, pilaf)
  expect second.texts(css("dialog tbody tr")) == ["B2 Gravy Thursday lunch fish and wheat"]
  expect second.is_visible("Close, and keep 0 leftovers")
}

test "the sample stays the sample, and only its leftovers can be thrown out" {
  tab = open_tab("/")
  open_screen(tab, "Sheets")
  expect not tab.screen().contains("Throw out")
  close_service(tab, "Thursday lunch", ["B-092", "B-102"])
  throw_out(tab, "B-102 of Thursday lunch")
  expect listed(tab) == ["B-092"] and tab.is_visible(css(".sample"))
}

// The leftover pilaf is the dish's only batch at Hot, and she has swapped it for one with fish.
fn swapped_away() -> BrowserTab {
  tab = thursday_without_pie.open()
  close_service(tab, "Thursday lunch", ["B5"])
  load_batches(tab, "F1,Broth,,Harbor stock instead of Plain stock\nF2,Pilaf,,F1")
  put_on_line(tab, pilaf, "Hot")
  open_dish(tab, "Pilaf")
  tab.click("Swap the batch")
  tab.click("Serve F2")
  change_card(tab, "Pilaf")
  tab
}

fn expect_served_from_f2(tab: BrowserTab) {
  expect cards_to_print(tab) == ["Pilaf Contains Fish"]
  expect tab.texts(css(".errands li"))
    == ["Hot: serve Pilaf from F2.", "Hot: take down the card “Pie”, which has no dish."]
  open_screen(tab, "The line")
  open_dish(tab, "Pilaf")
  expect tab.texts(css(".ticket .batch")) == ["F2"] and not tab.is_visible("Swap back")
}

test "a dish that she swapped away from a leftover stays when that's thrown out" {
  tab = swapped_away()
  throw_out(tab, pilaf)
  for _ in 0..2 {
    expect_served_from_f2(tab)
    tab.click("Swap the batch")
    expect tab.is_visible("The kitchen has no other batch on record.")
    tab.reload()
  }
}

test "a dish swapped from a leftover stays when that's taken off, and can be swapped or pulled" {
  tab = swapped_away()
  open_screen(tab, "Sheets")
  tab.click("Take {pilaf} off the line")
  expect_served_from_f2(tab)

  tab.click("Swap the batch")
  tab.click("Serve {pilaf}")
  expect remark(tab, "Pilaf") == "Card is right" and tab.is_visible("Serving {pilaf}.")
  tab.click("Pull the dish")
  expect remark(tab, "Pilaf") == "Pulled"

  throw_out(tab, pilaf)
  open_screen(tab, "The line")
  expect tab.texts(css(".place")) == ["Pie Card has no dish", "Pilaf Card has no dish"]
}

test "a dish whose leftover was cooked again outlasts it, until a new sheet ends the swap" {
  tab = thursday_without_pie.open()
  close_service(tab, "Thursday lunch", ["B1", "B5"])
  put_on_line(tab, pilaf, "Hot")
  open_dish(tab, "Pilaf")
  tab.click("Swap the batch")
  tab.type("Broth", "B1 of Thursday lunch")
  tab.click("Record and serve B5/2")
  expect remark(tab, "Pilaf") == "Has fish"

  throw_out(tab, pilaf)
  open_screen(tab, "The line")
  expect tab.texts(css(".place")) == ["Pilaf Has fish", "Pie Card has no dish"]
  load_batches(tab, "F1,Broth")
  expect tab.texts(css(".place")) == ["Pie Card has no dish", "Pilaf Card has no dish"]
}
