// One dish and its card, for trying the ways that a kitchen writes a cell.
import ./rules/concerns { Concern }
import ./rules/day { Day }
import ./rules/review { Review }
import ./rules/sheets

const labels = """
  Ingredient,Contains
  Rice,none
  Olive oil,none
  Plain stock,none
  House stock,none
  "Tomatoes, canned",none
  Peanut oil,peanuts
  Beef stock,meat
  Butter,milk
  Flour,wheat
  Spice tub,
  Stout,beer
  Worcestershire,Fish (anchovy)
  Praline,Tree nuts (pili)
  """

// Each field is a cell, as it's written on its sheet.
pub data Pilaf {
  used: Text = "",
  left_out: Text = "",
  contains: Text = "none",
  claims: Text = "",
  title: Text = "Pilaf",
  station: Text = "Hot",
}

pub fn Pilaf.files(self) -> List<(Text, Text)> {
  batch = "B1,Pilaf,{@station},\"{@used}\",\"{@left_out}\""
  card = "\"{@title}\",{@station},\"{@contains}\",\"{@claims}\""
  [
    ("ingredients.csv", labels),
    ("recipes.csv", "Recipe,Ingredients\nPilaf,Rice; Plain stock; Olive oil"),
    ("batches.csv", "Batch,Recipe,Station,Used,Left out\n{batch}"),
    ("cards.csv", "Card,Station,Contains,Claims\n{card}"),
  ]
}

// The verdict once the card is paired with the dish, whatever its title.
pub fn Pilaf.review(self) -> Review {
  var day = Day {}
  day.load_files(@files().map(file => sheets.read(file.1)))
  day.pair(day.check().reviews[0].dish.id, :card(0))
  day.check().reviews[0]
}

pub fn Pilaf.found(self) -> List<Concern> { @review().findings.map(finding => finding.concern) }
