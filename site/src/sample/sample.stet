// A made-up Thursday lunch, on the day that the usual stock didn't come.
import ../rules/records { Records }
import ../rules/sheets

const cards: Str = embed "cards.csv"
const batches: Str = embed "batches.csv"
const recipes: Str = embed "recipes.csv"
const ingredients: Str = embed "ingredients.csv"

pub fn records() -> Records {
  var all = Records {}
  for text in [cards, batches, recipes, ingredients] {
    loaded = sheets.read(text) catch _ { panic("the sample's sheets can be read") }
    loaded.put_in(edit all)
  }

  all
}
