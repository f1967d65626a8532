import test_tabs { css }
import ../driving {
  chains, close_service, contents, load_batches, load_sheet, notices, open_screen, put_on_line,
  relabel, remark,
}
import ../hall { Hall }
import ../thursday { thursday }

with test_tabs

test "a leftover of a leftover has all that was in it at each closing, and names both services" {
  tab = thursday.open()
  close_service(tab, "Thursday lunch", ["B2"])
  load_batches(tab, "F1,Pie,Hot,B2")
  load_sheet(tab, "Ingredient,Contains\nRice,none\nFlour,wheat\n{each("Harbor stock,none", "")}")
  relabel(tab, "Flour", "Sesame")
  close_service(tab, "Friday lunch", ["F1"])
  relabel(tab, "Flour", "Sesame")
  put_on_line(tab, "F1 of Friday lunch", "Hot")

  expect contents(tab) == ["Fish", "Wheat", "Sesame"]
  expect chains(tab) == [
    "Harbor stock as of Thursday lunch instead of Plain stock Broth B1 of Thursday lunch "
      + "Gravy B2 of Thursday lunch Pie F1 of Friday lunch",
    "Flour as of Friday lunch Gravy B2 of Thursday lunch Pie F1 of Friday lunch",
  ]
}

test "unknown contents stay in a leftover, which stays on the line until the service closes" {
  tab = Hall { ..thursday, batches: "{thursday.batches}; Tub" }.open()
  close_service(tab, "Thursday lunch", ["B5"])
  relabel(tab, "Tub", "I've read the whole label, and that's everything")
  put_on_line(tab, "B5 of Thursday lunch", "Hot")
  tab.click(css(".place b", text: "Pilaf"))
  expect remark(tab, "Pilaf") == "Has unknown contents"
    and tab.is_visible("These words promise nothing")
  expect chains(tab) == ["Tub as of Thursday lunch added Pilaf B5 of Thursday lunch"]

  load_batches(tab, "F1,Broth")
  expect remark(tab, "Pilaf") == "Has unknown contents"

  close_service(tab, "Friday lunch", [])
  expect not tab.is_visible(css(".leftovers"))
  open_screen(tab, "The line")
  expect tab.texts(css(".place")) == ["Pie Card has no dish", "Pilaf Card has no dish"]
  tab.click("Undo")
  expect remark(tab, "Pilaf") == "Has unknown contents"
}

test "a leftover goes to a station that she picks or names, and comes off again" {
  tab = thursday.open()
  close_service(tab, "Thursday lunch", ["B3", "B5"])
  tab.click("Put B5 of Thursday lunch on the line")
  expect tab.is_disabled("Put it on the line")
  tab.press_in("Its station", "down")
  tab.click(css("[role=option]", text: "Hot"))
  tab.click("Put it on the line")
  put_on_line(tab, "B3 of Thursday lunch", "Vegan Bar")
  expect remark(tab, "Pilaf") == "Card is right"
  tab.click(css(".place b", text: "Pie"))
  expect tab.is_visible("It has fish, which “Vegan Bar” rules out")

  open_screen(tab, "Sheets")
  expect notices(tab) == [
    "Put B3 of Thursday lunch on the line at Vegan Bar.",
    "Pie (Vegan Bar) has a new warning about fish.",
  ]
  tab.click("Take B3 of Thursday lunch off the line")
  expect tab.texts(css(".leftovers tbody tr")) == [
    "B3 Pie Thursday lunch fish and wheat Put on the line",
    "B5 Pilaf Thursday lunch no major allergens Hot Take off",
  ]
  open_screen(tab, "The line")
  expect tab.texts(css(".place")) == ["Pilaf Card is right", "Pie Card has no dish"]
}
