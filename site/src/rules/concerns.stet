// The things in food that a card has to be right about.
import json { Json }
import ./names

// Unknown contents are a concern like any other, so they travel from an ingredient to a dish by
// the same code that carries an allergen. A card has to list the allergens and the unknown. The
// last four only matter to a dietary claim.
pub table Concern | label: Str         | must_be_listed: Bool {
  milk            | "Milk"             | true
  egg             | "Egg"              | true
  fish            | "Fish"             | true
  shellfish       | "Shellfish"        | true
  peanuts         | "Peanuts"          | true
  tree_nuts       | "Tree nuts"        | true
  wheat           | "Wheat"            | true
  gluten          | "Gluten"           | true
  soy             | "Soy"              | true
  sesame          | "Sesame"           | true
  mustard         | "Mustard"          | true
  celery          | "Celery"           | true
  sulfites        | "Sulfites"         | true
  lupin           | "Lupin"            | true
  unknown         | "Unknown contents" | true
  meat            | "Meat"             | false
  pork            | "Pork"             | false
  honey           | "Honey"            | false
  alcohol         | "Alcohol"          | false
}

pub Concern is Json

// Only these four may be left off a card, so a concern that's added later has to be listed.
claim every concern: Concern {
  concern.must_be_listed == (concern is not :meat | :pork | :honey | :alcohol)
}

// The concerns that a word on a label stands for, which is none if the word isn't known.
pub fn concerns_named(word: Str) -> List<Concern> {
  key = names.key(word)
  match key {
    "dairy" | "lactose" | "whey" => [:milk]
    "eggs" => [:egg]
    "anchovy" | "anchovies" => [:fish]
    "crustaceans" | "molluscs" | "mollusks" | "shrimp" => [:shellfish]
    "nut" | "nuts" => [:peanuts, :tree_nuts]
    "peanut" => [:peanuts]
    "tree nut" | "almonds" | "cashews" | "hazelnuts" | "pecans" | "walnuts" => [:tree_nuts]
    "barley" | "rye" | "malt" => [:gluten]
    "soya" | "soybeans" => [:soy]
    "sulphites" => [:sulfites]
    "unknown" | "?" => [:unknown]
    "beef" | "chicken" | "lamb" | "poultry" | "turkey" => [:meat]
    "bacon" | "gelatin" | "ham" | "lard" => [:pork]
    "beer" | "wine" => [:alcohol]
    else => Concern.all.filter(concern => concern.label.lower_ascii() == key)
  }
}

// What else comes with a food that a label names. On a card, "beer" doesn't count as listing
// gluten.
pub fn concerns_implied(word: Str) -> List<Concern> {
  match names.key(word) {
    "beer" => [:gluten]
    "wine" => [:sulfites]
    else => []
  }
}

// Puts concerns in the table's order, with each of them once.
pub fn in_order(concerns: [Concern]) -> List<Concern> {
  claim every concern: Concern { result.has(concern) == concerns.has(concern) }

  Concern.all.filter(concern => concerns.has(concern))
}

test "every concern can be read back from its label" {
  for concern in Concern.all { expect concerns_named(concern.label) == [concern] }
}

expect concerns_named("  DAIRY ") == [:milk]
expect concerns_named("nuts") == [:peanuts, :tree_nuts]
expect concerns_named("kiwi") == []
expect in_order([:soy, :milk, :soy]) == [:milk, :soy]
