import test_tabs { becomes_true, css, open_tab }
import ../driving { add_rows, chains, notices, open_screen, remark }
import ../thursday { batch_headings, thursday_without_pie, thursday }
import ../pilaf { Pilaf }

with test_tabs

test "the whole sheet is added as it grows, and a row that differs is refused" {
  grown = "{thursday.batches}\nB6,Pilaf,Hot,B4; Peanut oil"
  tab = thursday.open()
  expect remark(tab, "Pie") == "Has fish" and remark(tab, "Pilaf") == "Card is right"
  tab.click("Pull the dish")
  add_rows(tab, grown)
  expect notices(tab) == [
    "Added 1 batch from your text.",
    "Skipped 5 rows that were already on record.",
    "Pilaf (Hot) has a new warning about peanuts.",
  ]

  add_rows(tab, grown)
  expect notices(tab)
    == ["Added 0 batches from your text.", "Skipped 6 rows that were already on record."]

  add_rows(tab, "B7,Broth\nB2,Gravy,,B4")
  expect tab.texts(css("dialog .alert"))
    == ["Nothing was added. This service's record has something different for B2."]
  tab.click("Cancel")
  expect tab.texts(css(".panel [role=tab]"))[1] == "Batches 6"
  open_screen(tab, "The line")
  expect remark(tab, "Pie") == "Pulled" and remark(tab, "Pilaf") == "Has peanuts"

  tab.click("Undo")
  expect remark(tab, "Pie") == "Pulled" and remark(tab, "Pilaf") == "Card is right"
}

test "a swapped dish is checked against a batch that's added later" {
  tab = thursday.open()
  add_rows(tab, "B6,Gravy,,B4\nB7,Pie,,B6")
  open_screen(tab, "The line")
  tab.click("Swap the batch")
  tab.click("Serve B7")
  expect remark(tab, "Pie") == "Card is right"

  add_rows(tab, "B8,Pie,Hot,B2")
  expect notices(tab)[1..] == ["Pie (Hot) has a new warning about fish."]
  tab.reload()
  expect remark(tab, "Pie") == "Has fish" and tab.is_visible("Serving B7 and B8 in place of B3.")
  expect chains(tab) == ["Harbor stock instead of Plain stock Broth B1 Gravy B2 Pie B8"]
}

test "a file is added to the sample, which stays the sample" {
  tab = open_tab("/")
  tab.click("Pull the dish")
  open_screen(tab, "Sheets")
  tab.click("Add batches")
  tab.add_file(
    "more.csv",
    "text/csv",
    "{batch_headings}\nB-120,Garden salad,Soups and sides,Cashews".bytes,
  )
  if each(true, false) {
    tab.drop_files(css(".adder"), ["more.csv"])
  } else {
    tab.type(css("dialog input[type=file]"), "more.csv")
  }

  expect becomes_true(5s, () => not tab.is_visible(css("dialog")))
  expect notices(tab) == [
    "Added 1 batch from more.csv.",
    "Garden salad (Soups and sides) has a new warning about tree nuts.",
  ]
  open_screen(tab, "The line")
  expect tab.is_visible(css(".sample")) and remark(tab, "Lentil shepherd's pie") == "Pulled"
}

test "only a sheet of batches can be added" {
  (text, reason) = each(
    ("Recipe,Ingredients\nPie,Rice", "Those are the headings of recipes, and not of batches."),
    ("B6,Pie,Hot", "Its first line needs the heading Card, Batch, Recipe or Ingredient."),
    ("{batch_headings}\nB6,Pie\nB6,Broth", "Two batches have the number B6."),
  )

  tab = open_tab("/")
  open_screen(tab, "Sheets")
  tab.click("Add batches")
  tab.type("The rows to add", text)
  tab.click("Add these rows")
  expect tab.texts(css("dialog .alert")) == ["Nothing was added. {reason}"]
  tab.click("Cancel")
  expect tab.is_disabled("Undo")
}

test "rows that are added in one tab keep what was decided and added in another" {
  first = thursday.open()
  second = open_tab("/")
  open_screen(second, "Sheets")
  second.click("Add batches")
  second.type("The rows to add", "{batch_headings}\nB6,Broth\nB7,Pilaf,Hot,B4; Peanut oil")
  first.click("Pull the dish")
  add_rows(first, "B6,Broth")
  second.click("Add these rows")
  expect notices(second)[0] == "Added 1 batch from your text."
  open_screen(first, "The line")
  expect remark(first, "Pie") == "Pulled" and remark(first, "Pilaf") == "Has peanuts"
}

test "an ingredient that a comma pushes under Left out makes the contents unknown" {
  tab = thursday_without_pie.open()
  add_rows(tab, "B6,Pilaf,Hot,B4, Peanut oil")
  expect notices(tab)
    == ["Added 1 batch from your text.", "Pilaf (Hot) has a new warning about unknown contents."]
  open_screen(tab, "The line")
  expect chains(tab)
    == ["Peanut oil Under Left out, but not in the recipe may hide what went in Pilaf B6"]
}

test "a line of the recipe under Left out leaves the contents known" {
  tab = thursday_without_pie.open()
  add_rows(tab, "B6,Pilaf,Hot,B4,Rice")
  expect notices(tab) == ["Added 1 batch from your text."]
  open_screen(tab, "The line")
  expect remark(tab, "Pilaf") == "Card is right"
}

test "two files that are dropped at once are both refused" {
  tab = Pilaf { recipe: "Rice" }.open()
  open_screen(tab, "Sheets")
  tab.click("Add batches")
  tab.add_file("a.csv", "text/csv", "{batch_headings}\nB2,Pilaf,Hot,Flour".bytes)
  tab.add_file("b.csv", "text/csv", "{batch_headings}\nB3,Pilaf,Hot,Butter".bytes)
  tab.drop_files(css(".adder"), ["a.csv", "b.csv"])
  expect tab.texts(css("dialog .alert")) == ["Nothing was added. Add one file at a time."]
  tab.click("Cancel")
  open_screen(tab, "The line")
  expect remark(tab, "Pilaf") == "Card is right"
}
