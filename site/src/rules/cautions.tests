import ../pilaf { dish_with }
import ./cards { Card }
import ./card_row { card_in }
import ./faces { face_of }

table Warning  | before: Str                       | after: Str {
  may_contain  | "May contain "                    | ""
  traces       | "Traces of "                      | "."
  contains     | "Contains: "                      | ""
  handles      | "Made in a kitchen that handles " | ""
  processes    | "Our supplier also processes "    | " (ask staff)"
  not_suitable | "Not suitable for "               | " allergies"
  not_safe     | "It isn't safe for a "            | " allergy"
  not_advised  | "NOT RECOMMENDED for "            | " allergy sufferers"
  not_for      | "Not for "                        | " allergies"
  unsuitable   | "Unsuitable for "                 | " allergies"
  unsafe       | "Unsafe for "                     | " allergies"
  not_free     | "This isn't free from "           | ""
  no_guarantee | "We can't guarantee against "     | ""
}

table Subject | text: Str {
  kiwi        | "kiwi"
  any_other   | "other food"
  both        | "kiwi and mango"
  either      | "kiwi/mango"
  several     | "kiwi, mango or papaya"
}

fn Warning.of(self, subject: Subject) -> Text { "{@before}{subject.text}{@after}" }

test "a caution that names no allergen is repeated word for word, and there's no all-clear" {
  words = each(Warning.all).of(each(Subject.all))
  for posted in [
    card_in("Pilaf", words, "Vegan"),
    card_in("Pilaf", "none", "Vegan; {words}"),
    card_in("Pilaf", "", "Vegan, {words} | Halal"),
  ] {
    new_card = posted.corrected(dish_with([:pork]))
    expect new_card == Card { title: "Pilaf", also_listed: [words] }
    expect face_of(new_card).lead != :all_clear
    expect new_card.corrected(dish_with([:meat])) == new_card
  }
}

table Claim | before: Str  | after: Str {
  joined    | "Vegan but " | ""
  bracketed | "Vegan ("    | ")"
  sentence  | ""           | ". Vegan"
  slashed   | "Vegan/"     | ""
  run_on    | ""           | " VG"
  comma     | ""           | ", vegan"
}

test "a caution that comes with a claim loses the claim, and gets no all-clear" (
  warning: Warning,
  subject: Subject,
  claimed: Claim,
) {
  words = "{claimed.before}{warning.of(subject)}{claimed.after}"
  for posted in [card_in("Pilaf", words, ""), card_in("Pilaf", "", "Vegan; {words}")] {
    new_card = posted.corrected(dish_with([:pork]))
    expect new_card.promises == []
    expect new_card.also_listed.all(it => not bare_words(it).any(word => word is "vegan" | "vg"))
    expect face_of(new_card).lead != :all_clear
  }
}

test "a caution gets no all-clear once unknown contents have come and gone" (
  warning: Warning,
  subject: Subject,
) {
  words = warning.of(subject)
  for posted in [card_in("Pilaf", words, ""), card_in("Pilaf", "", words)] {
    in_doubt = posted.corrected(dish_with([:unknown]))
    expect not in_doubt.denies(:unknown)
    expect face_of(Card { ..in_doubt, listed: [] }.corrected([])).lead != :all_clear
  }
}

// The lines that a new card has for a dish with pork, from its claims on.
fn lines_of(posted: Card) -> Text {
  face = face_of(posted.corrected(dish_with([:pork])))
  contents = face.allergens.map(it => Text(it.label)) + face.others
  lead: List<Text> = if face.lead is some(it) {
    [([Text(it.text)] + contents).join(" ")]
  } else {
    []
  }

  (face.claims + lead + face.cautions).join(" | ").replace(stand_in, "ASK")
}

fn new_lines(contains: Str, claims: Str) -> Text { lines_of(card_in("Pilaf", contains, claims)) }

test "the usual general cautions are repeated as they are" {
  words = each(
    "Not suitable for allergy sufferers",
    "Not suitable for vegan or vegetarian diets",
    "Not suitable for a gluten-free diet",
    "Not kiwi-free",
    "Not guaranteed allergen-free",
    "Made in a kitchen that is not allergen-free",
    "We cannot guarantee that it is allergen-free",
    "May contain allergens that are not listed, so please ask",
    "Nut traces",
    stand_in,
  )
  for posted in [card_in("Pilaf", words, ""), card_in("Pilaf", "", words)] {
    expect posted.corrected([]) == Card { title: "Pilaf", also_listed: [words] }
  }
}

test new_lines {
  "milk and may contain kiwi", ""                => "Contains Milk | may contain kiwi"
  "May contain kiwi, milk", ""                   => "Contains Milk | May contain kiwi"
  "Not safe for kiwi allergies, mango", ""       => "Contains mango | Not safe for kiwi allergies"
  "Unsafe for infants, may contain bones", ""    => "Unsafe for infants | may contain bones"
  "May contain kiwi", "May contain kiwi"         => "May contain kiwi"
  "", "May contain bones, Halal"                 => "May contain bones"
  "", "GF, may contain kiwi, mango"              => "Gluten-free | may contain kiwi, mango"
  "", "Contains pork and beef"                   => "Contains pork and beef"
  "", "May contain kiwi but suitable for vegans" => "ASK"
  "May contain kiwi but no other allergens", ""  => "ASK"
  "Not for children. Nut-free", ""               => "ASK"
  "", "May contain nuts"                         => "Contains Peanuts Tree nuts"
}

test "no stub of a caution is printed" {
  expect new_lines("", "Vegan (not free from kiwi)") == "ASK"
  expect new_lines("", "Our kitchen handles and processes nuts") == "Contains Peanuts Tree nuts"
}

test "words that only look like a warning leave the all-clear" {
  words = each("Contains no major allergens", "May contain: none", "No traces of kiwi", "Not spicy")
  expect new_lines(words, "") == "Contains no major allergens"
  expect new_lines("", "{words}; Not spicy, sugar-free") == "Contains no major allergens"
}

test "a caution in a title stays there, with no all-clear under it" {
  expect lines_of(Card { title: "Pilaf (may contain traces of allergens)" }) == ""
}

test "a card that lists unknown contents for nothing keeps its caution word for word" {
  expect new_lines("unknown; Not for kiwi allergies", "Vegan") == "Not for kiwi allergies"
}

table Filler | text: Str {
  ask        | "ask"
  about      | "about"
  could      | "could"
  contain    | "contain"
  traces     | "traces"
  of         | "of"
  from       | "from"
  safe       | "safe for"
  negation   | "not"
  denial     | "no"
  freedom    | "free"
  vegan      | "vegan"
  joiner     | "and"
  comma      | ","
  slash      | "/"
  bracketed  | "(also)"
}

table Allergen | text: Str {
  nuts         | "nuts"
  tree_nuts    | "Tree Nut"
  almond       | "almond"
  dairy        | "dairy"
  sesame       | "SESAME"
  celiacs      | "celiacs"
  allergens    | "allergens"
  allergy      | "food-allergy"
}

type Fillers = List<Filler> where it.size <= 3

// Nobody can say what these words mean, but they aren't a clear claim.
fn words_about(allergen: Allergen, before: Fillers, after: Fillers) -> Text {
  words = before.map(it => it.text) + ["nearby", allergen.text, "today"] + after.map(it => it.text)
  words.join(" ")
}

test "no words about allergens are corrected into the all-clear, under Claims or Contains" (
  allergen: Allergen,
  before: Fillers,
  after: Fillers,
) {
  words = words_about(allergen, before, after)
  for posted in [
    card_in("Pilaf", "none", words),
    card_in("Pilaf", "none", "Vegan; {words}"),
    card_in("Pilaf", "none", "Vegan | Vegan ({words})"),
    card_in("Pilaf", words, "Vegan"),
    card_in("Pilaf", "Not {words}", "Vegan"),
  ] {
    new_card = posted.corrected(dish_with([:honey]))
    expect face_of(new_card).lead != :all_clear
    expect face_of(new_card.corrected(dish_with([:pork]))).lead != :all_clear
  }
}

test "no words about allergens in a title's bracket are corrected into the all-clear" (
  allergen: Allergen,
  before: Fillers,
  after: Fillers,
) {
  words = words_about(allergen, before, after)
  for title in ["Pilaf (vegan, {words})", "Vegan Pilaf ({words})"] {
    expect face_of(Card { title }.corrected(dish_with([:honey]))).lead != :all_clear
  }
}

test "vague words about allergens under Claims always give way to the line that says to ask" {
  words =
    each("Ask about {each(Allergen.all).text}", "Nuts", "Not GF", "Not D.F.", "Eggless on request")
  expect new_lines("", "{words}; Halal") == "ASK"
  expect new_lines("soy", "Sesame-free; {words}") == "Sesame-free | Contains Soy | ASK"
  expect new_lines("", "May contain kiwi; {words}") == "May contain kiwi | ASK"
  expect new_lines("", "{words}; may contain soy, milk") == "Contains Milk Soy | ASK"
  expect new_lines("unknown", words) == "ASK"
  expect card_in("Pilaf", "", words).corrected(dish_with([:unknown]))
    == Card { title: "Pilaf", listed: [:unknown] }
}

test "a clear claim, a known caution or words about other things need no line that says to ask" {
  (claims, lines) = each(
    ("Gluten/dairy free", "Gluten-free | Dairy-free | Contains no major allergens"),
    ("Halal; Vegan on request; Ask about pork", "Contains no major allergens"),
    ("Vegan option, nut-free", "Nut-free | Contains no major allergens"),
    ("Risk of traces of sesame", "Contains Sesame"),
    ("Unsafe for egg/soy allergies", "Contains Egg Soy"),
    ("Not suitable for egg and soy allergies", "Contains Egg Soy"),
    ("May also contain traces of other allergens", "May also contain traces of other allergens"),
  )
  expect new_lines("", claims) == lines
}

test "a dish's name can have an allergen in it, and still get the all-clear" {
  title = each("Vegan Coconut Milk Curry", "Vegan Pilaf (no allergens)", "Pilaf (vegan, no nuts)")
  expect lines_of(Card { title }).ends_with("Contains no major allergens")
  expect lines_of(Card { title: "Vegan Pilaf - ask about allergens" }) == "ASK"
}
