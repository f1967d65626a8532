// A small hall with five labels, for cases that need their own recipes, batches or cards.
import test_tabs { BrowserTab, css, open_tab }
import ./driving { load, open_dish, open_screen }
import ./rules/day { Day }
import ./rules/sheets

// Each field is the rows of a sheet, without its headings.
pub data Hall {
  labels: Text = "Rice,none\nFlour,wheat\nBacon,pork\nPeanut oil,peanuts\nTub,",
  recipes: Text,
  batches: Text = "B1,Pilaf,Hot",
  cards: Text,
}

fn Hall.files(self) -> List<(Text, Text)> {
  [
    ("ingredients.csv", "Ingredient,Contains\n{@labels}"),
    ("recipes.csv", "Recipe,Ingredients\n{@recipes}"),
    ("batches.csv", "Batch,Recipe,Station,Used,Left out\n{@batches}"),
    ("cards.csv", "Card,Station,Contains,Claims\n{@cards}"),
  ]
}

pub fn Hall.day(self) -> Day {
  var day = Day {}
  day.load_files(@files().map(file => sheets.read(file.1)))
  day
}

// Leaves the line showing.
pub fn Hall.open(self) -> BrowserTab {
  tab = open_tab("/")
  files = @files()
  load(tab, files.map(file => (file.0[..], file.1[..])))
  open_screen(tab, "The line")
  tab
}

// Pairs the only card with the only dish, if the page hasn't, and leaves that dish showing.
pub fn Hall.open_paired(self) -> BrowserTab {
  tab = @open()
  open_dish(tab, "Pilaf")
  tab.click(
    if tab.is_visible("Pick a posted card") { "Pick a posted card" } else { "Pick another card" }
  )
  tab.click(css("[role=menuitemradio]:first-child"))
  tab
}

// A pilaf of rice and one other food, with one batch and one card.
pub fn pilaf_with(
  food: Str,
  title: Str = "Pilaf",
  contains: Str = "none",
  claims: Str = "",
  station: Str = "Hot",
) -> Hall {
  Hall {
    labels: "Rice,none\nPeanut oil,peanuts\nHoney,honey\nButter,milk\nBacon,pork\nTub,",
    recipes: "Pilaf,Rice; {food}",
    batches: "B1,Pilaf,\"{station}\"",
    cards: "\"{title}\",\"{station}\",\"{contains}\",\"{claims}\"",
  }
}
