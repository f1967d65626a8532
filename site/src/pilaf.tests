// One dish and its card, for trying the ways that a kitchen writes a cell.
import test_tabs { BrowserTab, css }
import ./driving { open_dish }
import ./hall { Hall }
import ./rules/concerns { Concern }
import ./rules/kitchen { Chain, Finding }
import ./rules/review { Review }

const labels = """
  Rice,none
  Olive oil,none
  Plain stock,none
  House stock,none
  "Tomatoes, canned",none
  Peanut oil,peanuts
  Beef stock,meat
  Harbor stock,fish
  Bacon,pork
  Honey,honey
  Butter,milk
  Eggs,egg
  Cashews,cashews
  Flour,wheat
  Spice tub,
  Stout,beer
  Worcestershire,Fish (anchovy)
  Praline,Tree nuts (pili)
  """

// Each field is a cell, as it's written on its sheet.
pub data Pilaf {
  recipe: Text = "Rice; Plain stock; Olive oil",
  used: Text = "",
  left_out: Text = "",
  contains: Text = "none",
  claims: Text = "",
  title: Text = "Pilaf",
  station: Text = "Hot",
}

pub fn Pilaf.hall(self) -> Hall {
  Hall {
    labels,
    recipes: "Pilaf,{@recipe}",
    batches: "B1,Pilaf,\"{@station}\",\"{@used}\",\"{@left_out}\"",
    cards: "\"{@title}\",\"{@station}\",\"{@contains}\",\"{@claims}\"",
  }
}

pub fn Pilaf.open(self) -> BrowserTab { @hall().open() }

// Pairs the card with the dish, whatever its title, and leaves that dish showing.
pub fn Pilaf.open_paired(self) -> BrowserTab {
  tab = @open()
  open_dish(tab, "Pilaf")
  tab.click(
    if tab.is_visible("Pick a posted card") { "Pick a posted card" } else { "Pick another card" }
  )
  tab.click(css("[role=menuitemradio]:first-child"))
  tab
}

// The verdict once the card is paired with the dish, whatever its title.
pub fn Pilaf.review(self) -> Review {
  var day = @hall().day()
  day.pair(day.check().reviews[0].dish.id, :card(0))
  day.check().reviews[0]
}

pub fn Pilaf.found(self) -> List<Concern> { @review().findings.map(finding => finding.concern) }

// What would be found in a dish, for trying a card with no kitchen behind it.
pub fn dish_with(found: [Concern]) -> List<Finding> {
  found.map(concern => Finding { concern, chains: [Chain { ids: [:batch("dish")] }] })
}
