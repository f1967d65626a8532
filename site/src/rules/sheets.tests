import ../sample/sample
import ./cards { Card }
import ./concerns { Concern }
import ./records { Use }

fn label(contains: Str) -> List<Concern> {
  read("Ingredient,Contains\nSauce,{contains}").records.ingredients[0].concerns
}

fn refusal(text: Str) -> Text {
  _ = read(text) catch problem { return problem.reason }
  "accepted"
}

test "a label is read as people write it" {
  expect label(`"Contains: Soy, EGGS and barley."`) == [:egg, :gluten, :soy]
  expect label("milk; may contain traces of nuts") == [:milk, :peanuts, :tree_nuts]
  expect label("None") == []
}

test "a label that's blank or not understood means unknown contents" {
  for blank in ["", " ", ";", "?", "-", ".", "/", "()", "N/A"] { expect label(blank) == [:unknown] }
  expect read("Ingredient,Contains\nSauce").records.ingredients[0].concerns == [:unknown]
  expect label("milk; seseme") == [:milk, :unknown]
  expect read("Ingredient,Contains\nSauce,seseme").remarks
    == ["“seseme” isn't a word that this page knows, so Sauce has unknown contents."]
}

test "a column of traces is read, and any other extra column is reported" {
  loaded = read("Ingredient,Price,Contains,May contain\nOats,3,none,gluten")
  expect loaded.records.ingredients[0].concerns == [:gluten]
  expect loaded.remarks == ["The column “Price” wasn't read."]
}

test "cells that are pasted from a spreadsheet can be in any order" {
  text = "recipe\t BATCH\tStation\tLeft out\tUsed\r\n\t\t\t\t\r\n"
    + "Soup\tB1\tBar\tSalt\tB0; Oil, olive Instead Of Butter\r\n"
  used: List<Use> = [Use { name: "B0" }, Use { name: "Oil, olive", instead_of: "Butter" }]
  expect read(text).records.batches
    == [Batch { number: "B1", recipe: "Soup", station: "Bar", used, left_out: ["Salt"] }]
}

test "a card keeps what this page doesn't follow, and a claim in the wrong column counts" {
  loaded = read("Card,Station,Contains,Claims\nTart,,egg; kiwi; nut-free,V; Halal")
  expect loaded.records.cards[0].card == Card {
    title: "Tart",
    listed: [:egg],
    also_listed: ["kiwi"],
    promises: [:vegetarian, :other("Halal"), :nut_free],
  }
}

test "a sheet that could be misread is refused, with the reason" {
  batches = "Batch,Recipe,Station,Used,Left out\n"
  expect refusal("") == "Its first line needs the heading Card, Batch, Recipe or Ingredient."
  expect refusal("Batch,Recipe,Station") == "A sheet of batches needs a column headed “Used”."
  expect refusal("{batches}B1,Soup\nb1,Stew") == "Two batches have the number b1."
  expect refusal("{batches}B1,Soup\nB2,") == "Line 3 has nothing under “Recipe”."
  expect refusal("Recipe,Ingredients\nSoup,Leeks,Cream")
    == "Line 2 has “Cream” in a column with no heading of its own."
  expect refusal("Ingredient,Contains,Contains\nSauce,milk,none")
    == "Line 2 has “none” in a column with no heading of its own."
  expect refusal("Recipe,Ingredients\n\"Soup,Leeks").starts_with("It isn't valid CSV")
}

test "each sheet reads back as it was written" {
  records = sample.records()
  expect Sheet.all.map(sheet => sheet.rows(records).size) == [14, 24, 20, 41]

  var read_back = Records {}
  for sheet in Sheet.all {
    loaded = read(sheet.write(records))
    expect loaded.sheet == sheet and loaded.remarks == []
    loaded.put_in(edit read_back)
  }

  expect read_back == records
}

test "any text under the headings is either read or refused" (sheet: Sheet, text: Text) {
  _ = refusal("{sheet.headings().join(",")}\n{text}")
}

test "two claims can share their last word" {
  loaded = read("Card,Station,Contains,Claims\nTart,,egg,Gluten and dairy free")
  expect loaded.records.cards[0].card.promises == [:free_of(:gluten), :free_of(:milk)]
}

const card_words = [
  "milk", "nuts", "kiwi", "unknown", "vegan", "GF", "dairy free", "no eggs", "Halal", "sugar-free",
  "not", "non", "on request", "may contain", "not suitable for", "(", ")", "and", ",", ";", "/",
]

type Picks = List<u8> where it.size <= 6

fn cell_of(picks: Picks) -> Text {
  picks.map(pick => card_words[pick % card_words.size]).join(" ")
}

fn compare_once_reloaded(contains: Str, claims: Str) {
  first = read("Card,Station,Contains,Claims\nPie,,\"{contains}\",\"{claims}\"").records
  (before, after) = (first.cards[0].card, read(Sheet.cards.write(first)).records.cards[0].card)
  expect after.promises.filter(it => it.is_printable() and not before.promises.has(it)) == []
  expect after.listed == before.listed
  expect Concern.all.filter(it => {
    Card { ..before, listed: [it] }.denies(it) and not Card { ..after, listed: [it] }.denies(it)
  }) == []
}

test "loading a downloaded card adds no claim and loses no fault" (contains: Picks, claims: Picks) {
  compare_once_reloaded(cell_of(contains), cell_of(claims))
}

test "an unclear claim keeps the word that it shares" {
  compare_once_reloaded("", "Our nut and dairy free pie")
}

test "an allergen that's typed after a comma doesn't vanish into the note" {
  loaded = read("Ingredient,Contains,Note\nStock,celery, fish")
  expect loaded.records.ingredients[0].concerns == [:fish, :celery]
}

test "a comma that's typed into any cell of the sample is never read as the next column" {
  sheet = each(Sheet.all)
  rows = sheet.rows(sample.records())
  var row = copy each(rows)
  row[each(0..row.size)].add(", sesame")
  expect refusal("{sheet.headings().join(",")}\n{row.join(",")}").starts_with("Line 2 has")
}

test "a note that's only a list of allergens counts, and any other note doesn't" {
  (note, concerns) = each(
    ("Fish", "fish"),
    ("May contain nuts", "nuts"),
    ("Goes well with fish", "none"),
    ("", "none"),
  )
  loaded = read("Ingredient,Contains,Note\nStock,none,{note}")
  expect loaded.records.ingredients[0].concerns == label(concerns)
}
