import random
import test_tabs { BrowserTab, css, open_tab }
import ../driving {
  chains, change_card, close_service, contents, follow, load, load_batches, load_sheet, notices,
  open_screen, relabel, remark,
}
import ../thursday { thursday_without_pie, thursday }
import ./ticks { set_ticked }

with test_tabs

const fishy_gravy =
  "Harbor stock instead of Plain stock Broth B1 of Thursday lunch Gravy B2 of Thursday lunch"

fn open_friday(rows: Str) -> BrowserTab {
  tab = thursday.open()
  close_service(tab, "Thursday lunch", ["B2"])
  load_batches(tab, rows)
  tab
}

test "she sees what's in each batch and what's still open, and none is ticked" {
  tab = thursday.open()
  open_screen(tab, "Sheets")
  tab.click("Close the service")
  expect tab.texts(css("dialog tbody tr")) == [
    "B1 Broth This service fish",
    "B2 Gravy This service fish and wheat",
    "B3 Pie This service fish and wheat",
    "B4 Broth This service no major allergens",
    "B5 Pilaf This service no major allergens",
  ]
  expect tab.texts(css(".unfinished")) == ["1 problem is still open. You can close all the same."]
  expect tab.count(css("dialog input:checked")) == 0
    and tab.is_disabled("Close, and keep 0 leftovers")

  tab.click("Cancel")
  open_screen(tab, "The line")
  change_card(tab, "Pie")
  open_screen(tab, "Sheets")
  tab.click("Close the service")
  expect tab.texts(css(".unfinished"))
    == ["No problem is still open. 1 new card has yet to go up, and will be dropped."]
}

test "closing leaves the cards and the leftovers, and Undo takes it back" {
  tab = thursday.open()
  tab.click("Pull the dish")
  close_service(tab, " Thursday lunch ", ["B2"])
  expect notices(tab) == ["Closed Thursday lunch, and kept 1 leftover. Undo takes that back."]
  expect tab.texts(css(".leftovers tbody td"))[..4]
    == ["B2", "Gravy", "Thursday lunch", "fish and wheat"]
  open_screen(tab, "The line")
  expect tab.texts(css(".place")) == ["Pie Card has no dish", "Pilaf Card has no dish"]
  tab.click("Undo")
  expect tab.texts(css(".place")) == ["Pie Pulled", "Pilaf Card is right"]
}

test "a pie that's made with yesterday's gravy has its fish, with the whole chain" {
  tab = open_friday("F1,Pie,Hot,B2")
  for _ in 0..2 {
    expect contents(tab) == ["Fish", "Wheat"] and chains(tab) == ["{fishy_gravy} Pie F1"]
    tab.reload()
  }

  load_batches(tab, "F1,Pie,Hot,B2; B4")
  expect contents(tab) == ["Fish", "Wheat", "Unknown contents"]
}

test "Trace runs through a leftover, from an ingredient or from an earlier batch" {
  tab = open_friday("F1,Pie,Hot,B2")
  follow(tab, "Harbor stock")
  expect tab.texts(css("h1")) == ["Harbor stock reached 1 dish on the line"]
  expect tab.texts(css(".node")) == [
    "Harbor stock",
    "Broth B1 of Thursday lunch",
    "Gravy B2 of Thursday lunch",
    "Pie F1 Has fish",
  ]
  follow(tab, "B1")
  expect tab.texts(css("h1")) == ["Broth B1 of Thursday lunch reached 1 dish on the line"]
}

test "later sheets take nothing out of a leftover, and a later label adds to it" {
  tab = open_friday("F1,Pie,Hot,B2")
  load_sheet(tab, "Recipe,Ingredients\nGravy,Rice\nPie,Gravy; Rice")
  load_sheet(tab, "Ingredient,Contains\nRice,none\nFlour,wheat\n{each("Harbor stock,none", "")}")
  expect contents(tab) == ["Fish", "Wheat"]

  relabel(tab, "Flour", "Sesame")
  expect contents(tab) == ["Fish", "Wheat", "Sesame"]
  expect chains(tab) == [
    "{fishy_gravy.replace("stock instead", "stock as of Thursday lunch instead")} Pie F1",
    "Flour Gravy B2 of Thursday lunch Pie F1",
  ]
}

test "a pie may have been made with yesterday's gravy, unless its row says otherwise" {
  tab = open_friday("F1,Broth\nF2,Gravy,,F1\nF3,Pie,Hot")
  expect chains(tab) == ["{fishy_gravy} may be this batch Pie F3"]
  load_batches(tab, "F1,Broth\nF2,Gravy,,F1\nF3,Pie,Hot,F2")
  expect remark(tab, "Pie") == "Card is right"
}

test "a sheet that numbers its batches afresh can't pass yesterday's gravy off as today's" {
  tab = open_friday("B1,Broth\nB2,Gravy,,B1\nB3,Pie,Hot,B2")
  expect remark(tab, "Pie") == "Has fish"
  expect chains(tab) == ["{fishy_gravy} shared number, may be this batch Pie B3"]
  follow(tab, "Gravy B2")
  expect tab.texts(css("h1, .concern")) == ["Gravy B2 reached 1 dish on the line", "Wheat"]
}

test "the sample stays the sample when it's closed, and its leftovers go when it does" {
  tab = open_tab("/")
  close_service(tab, "Thursday lunch", ["B-102"])
  expect tab.texts(css(".leftovers tbody td"))[..4]
    == ["B-102", "Mushroom gravy", "Thursday lunch", "fish, soy and celery"]
  expect tab.is_visible(css(".sample"))

  load_sheet(tab, "Ingredient,Contains\nRice,none")
  open_screen(tab, "Sheets")
  expect not tab.is_visible(css(".leftovers")) and not tab.is_visible(css(".sample"))
}

test "a tick doesn't pass to another batch when a second tab closes the service first" {
  first = open_friday("B2,Broth\nF1,Pie,Hot,B2")
  second = open_tab("/")
  open_screen(second, "Sheets")
  second.click("Close the service")
  second.type("Name of this service", "Friday lunch")
  second.click("Select F1")
  close_service(first, "Friday", ["F1"])
  expect second.texts(css("dialog tbody tr")) == ["F1 Pie Friday fish and wheat"]
  expect second.is_visible("Close, and keep 0 leftovers")
  load_batches(first, "F1,Broth")
  expect second.count(css("dialog tbody tr")) == 2
    and second.is_visible("Close, and keep 0 leftovers")
}

test "a phone shows what's in each batch, and nothing runs off its side" {
  tab = open_friday("F1,Pie,Hot,B2 instead of Gravy\nB2,Broth")
  tab.resize(360, 740)
  tab.click(css(".place b", text: "Pie"))
  expect not tab.overflows_horizontally(css("html"))
  open_screen(tab, "Sheets")
  expect not tab.overflows_horizontally(css("html"))
  tab.click("Close the service")
  expect tab.is_visible(css("dialog td", text: "no major allergens"))
  expect not tab.overflows_horizontally(css("dialog"))
}

fn open_closer() -> BrowserTab {
  tab = thursday_without_pie.open()
  open_screen(tab, "Sheets")
  tab.click("Close the service")
  tab.type("Name of this service", "Thursday lunch")
  tab
}

fn shown(tab: BrowserTab) -> List<Text> {
  tab.texts(css("dialog tbody tr")).map(row => Text(row.cut(' ').0))
}

fn ticked(tab: BrowserTab) -> List<Text> { shown(tab).filter(it => tab.is_checked("Select {it}")) }

fn search(tab: BrowserTab, words: Str) { tab.type("Search the batches on hand", words) }

test "a tick outlasts the search that found its batch" {
  tab = open_closer()
  search(tab, "gravy")
  tab.click("Select B2")
  search(tab, "pilaf")
  tab.click("Select B5")
  expect shown(tab) == ["B5"] and tab.is_visible("Close, and keep 2 leftovers")
  search(tab, "")
  expect shown(tab).size == 4 and ticked(tab) == ["B2", "B5"]

  tab.click("Close, and keep 2 leftovers")
  load_batches(tab, "F1,Broth\nF2,Gravy,,F1\nF3,Pie,Hot")
  expect remark(tab, "Pie") == "Has fish"
  expect chains(tab) == ["{fishy_gravy} may be this batch Pie F3"]
}

test "a tick doesn't outlast the closing dialog" {
  tab = open_closer()
  tab.click("Select B2")
  tab.click("Cancel")
  tab.click("Close the service")
  expect ticked(tab) == [] and tab.is_visible("Close, and keep 0 leftovers")
}

table Search | words: Str | finds: List<Text> {
  everything | ""         | ["B1", "B2", "B4", "B5"]
  broth      | "broth"    | ["B1", "B4"]
  fish       | "fish"     | ["B1", "B2"]
  pilaf      | "pilaf"    | ["B5"]
  nothing    | "soup"     | []
}

type Move = tick | tick_shown | tick_found | sort | clear

fn closing_button(kept: [Text]) -> Text {
  "Close, and keep {kept.size.with_noun("leftover", "leftovers")}"
}

// Each round is a search, and then something that she does with what it found. Opening a page is
// slow, so there are a few long runs.
test "closing keeps just the batches that she ticked, however she found them" {
  set_time_limit(120s)

  tab = open_closer()
  var wanted = List<Text>(), rng = random.new(each(1, 2, 3))
  for _ in 0..30 {
    (query, move) = (Search.all[rng.below(Search.all.size)], Move.all[rng.below(Move.all.size)])
    search(tab, query.words)
    rows = query.finds
    match move {
      :tick if not rows.is_empty() => {
        number = rows[rng.below(rows.size)]
        tab.click("Select {number}")
        set_ticked(edit wanted, number, not wanted.has(number))
      }
      :tick_shown if not rows.is_empty() => {
        tab.click("Select all rows shown")
        is_ticked = not rows.all(number => wanted.has(number))
        for number in rows { set_ticked(edit wanted, number, is_ticked) }
      }
      :tick_found if not rows.all(number => wanted.has(number)) => {
        tab.click("Select all {rows.size}")
        for number in rows { set_ticked(edit wanted, number, true) }
      }
      :sort => tab.click(css("dialog th button", text: "Recipe"))
      :clear if not wanted.is_empty() => {
        tab.click("Clear selection")
        wanted.clear()
      }
      else => {}
    }

    expect ticked(tab).sorted() == rows.filter(number => wanted.has(number))
    expect tab.is_visible(closing_button(wanted))
  }

  tab.click(closing_button(wanted))
  expect tab.texts(css(".leftovers tbody td:first-child")) == wanted.sorted()
}

test "a click with Shift ticks or unticks the run of rows since the last click" {
  tab = open_tab("/")
  open_screen(tab, "Sheets")
  tab.click("Close the service")
  tab.type("Name of this service", "Thursday lunch")
  tab.click("Select B-101")
  tab.key_down("shift")
  tab.click("Select B-104")
  expect tab.is_visible("Close, and keep 4 leftovers")
  tab.click("Select B-103")
  tab.key_up("shift")
  tab.click("Close, and keep 2 leftovers")
  expect tab.texts(css(".leftovers tbody td:first-child")) == ["B-101", "B-102"]
}
