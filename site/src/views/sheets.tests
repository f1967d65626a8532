import test_tabs { BrowserTab, becomes_true, css, open_tab }
import ../driving { load, load_sheet, notices, open_screen, remark, warnings }
import ../pilaf { Pilaf }

with test_tabs

const cards = "Card,Station,Contains,Claims\nLeek Soup,Bar,none,Vegan"

const batches =
  "Batch,Recipe,Station,Used,Left out\n1,Roux\n2,Leek soup,Bar\n3,Leek soup,Bar,1; Ham"

const recipes = "Recipe,Ingredients\nRoux,Butter\nLeek soup,Leeks\nLeek soup,Roux"
const ingredients = "Ingredient,Contains\nButter,dairy\nLeeks,none\nHam,pork"

test "a manager's own four files are checked, and a card has to cover both pans" {
  tab = open_tab("/")
  load(tab, [("a.csv", ingredients), ("b.csv", cards), ("c.csv", batches), ("d.csv", recipes)])
  expect tab.texts(css(".panel [role=tab]"))
    == ["Cards 1", "Batches 3", "Recipes 3", "Ingredients 3"]
  expect tab.texts(css("tbody td")) == ["Leek Soup", "Bar", "none", "Vegan"]

  open_screen(tab, "The line")
  expect warnings(tab) == [
    "It has milk, which the card doesn't list The card can't claim “Vegan”. "
      + "Butter Roux 1 may be this batch Leek soup 2",
    "It has pork The card can't claim “Vegan”. Ham added Leek soup 3",
  ]

  tab.click("Swap the batch")
  tab.click("Serve 2")
  expect remark(tab, "Leek soup") == "Has milk" and tab.is_visible("Serving 2 in place of 3.")
}

test "the sample's labels don't vouch for real food" {
  tab = open_tab("/")
  expect tab.is_visible(css(".sample"))
  load(tab, [("c.csv", batches), ("d.csv", recipes)])
  expect not tab.is_visible(css(".sample"))
  expect tab.texts(css(".unmatched"))
    == ["No sheet says what's in Butter, Leeks or Ham, so those contents count as unknown."]
}

test "a file that can't be used is refused with the reason, and changes nothing" {
  tab = open_tab("/")
  load(tab, [("list.csv", "Dish,Price\nSoup,3")])
  expect tab.texts(css(".notices li")) == [
    "list.csv wasn't loaded. Its first line needs the heading Card, Batch, Recipe or Ingredient.",
  ]
  expect tab.is_visible(css(".sample")) and tab.is_disabled("Undo")

  tab.click("Dismiss")
  load(tab, [("a.csv", cards), ("b.csv", cards)])
  expect tab.texts(css(".notices li")) == [
    "Loaded 1 row of cards from a.csv.",
    "b.csv wasn't loaded. Another of these files has the cards.",
  ]
}

test "a new sheet of batches clears the old decisions, and says so" {
  cleared = "Your decisions about the old sheets were cleared. Undo brings both back."
  tab = open_tab("/")
  load(tab, [("c.csv", batches)])
  expect not tab.is_visible(cleared)
  tab.click("Dismiss")
  open_screen(tab, "The line")
  tab.click("Pull the dish")

  load(tab, [("c.csv", batches)])
  expect tab.is_visible(cleared)
  open_screen(tab, "The line")
  expect remark(tab, "Leek soup") == "No card"
  tab.click("Undo")
  expect remark(tab, "Leek soup") == "Pulled"
}

test "a sheet is edited as text, and a mistake keeps the dialog open" {
  tab = open_tab("/")
  open_screen(tab, "Sheets")
  tab.click("Paste or edit")
  tab.type("The sheet as text", recipes)
  tab.click("Use this sheet")
  expect tab.is_visible("Those are the headings of recipes, and this sheet is for cards.")
  tab.type("The sheet as text", "Card\tStation\tContains\tClaims\nBrownies\tDesserts\tmilk\t")
  tab.click("I'm only trying out the sample, so keep its other sheets")
  tab.click("Use this sheet")
  open_screen(tab, "The line")
  expect remark(tab, "Brownies") == "Has egg, wheat and soy"
}

test "an empty sheet downloads as a template, and emptying can be undone" {
  tab = open_tab("/")
  open_screen(tab, "Sheets")
  tab.click("Start empty")
  expect tab.is_visible("No cards are loaded yet.")
  tab.click("Download")
  expect tab.downloads().map(it => it.name) == ["cards.csv"]
  tab.click("Undo")
  expect tab.is_visible("Clam Chowder")
}

test "saved work that can't be read isn't passed off as the sample" {
  tab = open_tab("/")
  tab.store(:local, "day", "\{")
  tab.reload()
  expect tab.has_text(css(".alert"), "couldn't be read, so this is the sample")
}

fn paste(tab: BrowserTab, sheet: Sheet, text: Str) {
  open_screen(tab, "Sheets")
  tab.click(css(".panel [role=tab]", text: tab.texts(css(".panel [role=tab]"))[Int(sheet)]))
  tab.click("Paste or edit")
  tab.type("The sheet as text", text)
  tab.click("Use this sheet")
}

test "the sample's recipes and labels don't vouch for batches that are pasted" {
  tab = open_tab("/")
  paste(tab, :batches, "Batch,Recipe,Station,Used,Left out\n7,Brownies,Desserts")
  open_screen(tab, "The line")
  expect remark(tab, "Brownies") == "No card" and not tab.is_visible("Card is right")
}

test "loading a file doesn't erase a sheet that was pasted" {
  tab = open_tab("/")
  paste(tab, :cards, cards)
  load(tab, [("c.csv", batches)])
  expect becomes_true(5s, () => tab.is_visible("Loaded 3 rows of batches from c.csv."))
  expect tab.texts(css("tbody td")) == ["Leek Soup", "Bar", "none", "Vegan"]
}

fn type_cards() -> BrowserTab {
  tab = open_tab("/")
  open_screen(tab, "Sheets")
  tab.click("Start empty")
  tab.click("Paste or edit")
  tab.type("The sheet as text", cards)
  tab
}

// Tab indents in that field, so Escape and then Tab is the only way out of it.
test "a sheet can be typed and used with only a keyboard" {
  tab = type_cards()
  for key in ["escape", "tab", "tab", "enter"] { tab.press(key) }
  expect tab.texts(css("tbody td")) == ["Leek Soup", "Bar", "none", "Vegan"]
}

test "no key that moves the focus loses what's been typed" {
  tab = type_cards()
  for key in [each("escape", "tab"), each("escape", "tab", "shift+tab"), "escape", "escape"] {
    tab.press(key)
    expect tab.is_visible("The sheet as text")
      and tab.value("The sheet as text").contains("Leek Soup")
  }

  tab.click("Cancel")
  expect not tab.is_visible("The sheet as text")
}

test "Escape closes a sheet that hasn't been changed" {
  tab = open_tab("/")
  open_screen(tab, "Sheets")
  tab.click("Paste or edit")
  tab.press("escape")
  expect not tab.is_visible("The sheet as text")
}

test "a sheet that undoes a corrected label says so" {
  tab = open_tab("/")
  load(tab, [("a.csv", ingredients)])
  open_screen(tab, "Trace")
  tab.click("Edit its label")
  tab.click("Peanuts")
  tab.click("Save the label")

  paste(tab, :ingredients, ingredients)
  expect tab.texts(css(".notices li")) == [
    "Loaded 3 rows of ingredients from your text.",
    "The label of Butter no longer has peanuts. Undo brings the old sheet back.",
  ]
}

test "each allergen that a new file takes off a label is told of, and nothing else is" {
  (rows, lost) = each(
    ("BUTTER,none\nHam,pork", "Butter no longer has milk"),
    ("Butter,milk; egg\nHam,", "Ham no longer has pork"),
    ("Butter,none\nButter,milk\nLeeks,celery\nHam,pork", ""),
    ("Leeks,none", ""),  // What has no label has unknown contents.
  )

  tab = open_tab("/")
  load(tab, [("a.csv", ingredients)])
  expect tab.count(css(".notices li")) == 1
  tab.click("Dismiss")
  load(tab, [("b.csv", "Ingredient,Contains\n{rows}")])
  notice = "The label of {lost}. Undo brings the old sheet back."
  expect tab.texts(css(".notices li"))[1..].join("") == if lost.is_empty() { "" } else { notice }
}

test "a sheet whose columns are separated by semicolons needs quotes round a list" {
  tab = Pilaf { recipe: "Rice" }.open()
  load_sheet(tab, "Ingredient;Contains\nRice;milk; soy")
  expect remark(tab, "Pilaf") == "Card is right"
  open_screen(tab, "Sheets")
  expect notices(tab)
    == ["sheet.csv wasn't loaded. Line 2 has “soy” in a column with no heading of its own."]

  load_sheet(tab, "Ingredient;Contains\nRice;\"milk; soy\"")
  expect remark(tab, "Pilaf") == "Has milk and soy"
}

test "a file that isn't UTF-8 is refused, with advice on how to save it" {
  tab = Pilaf { recipe: "Rice" }.open()
  open_screen(tab, "Sheets")
  tab.click("Dismiss")
  tab.add_file("old.csv", "text/csv", concat(["Ingredient,Contains\nCr", [0xE8], "me,milk"]))
  tab.drop_files(css(".sheets"), ["old.csv"])
  expect becomes_true(5s, () => tab.is_visible(css(".notices")))
  expect notices(tab)
    == ["old.csv wasn't loaded. It isn't UTF-8 text. Save it from your spreadsheet as “CSV UTF-8”."]

  open_screen(tab, "The line")
  expect remark(tab, "Pilaf") == "Card is right"
}
