// A small hall with five labels, for cases that need their own recipes, batches or cards.
import test_tabs { BrowserTab, open_tab }
import ./driving { load, open_screen }
import ./rules/day { Day }
import ./rules/sheets

// Each field is the rows of a sheet, without its headings.
pub data Hall {
  labels: Text = "Rice,none\nFlour,wheat\nBacon,pork\nPeanut oil,peanuts\nTub,",
  recipes: Text,
  batches: Text = "B1,Pilaf,Hot",
  cards: Text,
}

fn Hall.files(self) -> List<(Text, Text)> {
  [
    ("ingredients.csv", "Ingredient,Contains\n{@labels}"),
    ("recipes.csv", "Recipe,Ingredients\n{@recipes}"),
    ("batches.csv", "Batch,Recipe,Station,Used,Left out\n{@batches}"),
    ("cards.csv", "Card,Station,Contains,Claims\n{@cards}"),
  ]
}

pub fn Hall.day(self) -> Day {
  var day = Day {}
  day.load_files(@files().map(file => sheets.read(file.1)))
  day
}

// Leaves the line showing.
pub fn Hall.open(self) -> BrowserTab {
  tab = open_tab("/")
  files = @files()
  load(tab, files.map(file => (file.0[..], file.1[..])))
  open_screen(tab, "The line")
  tab
}
