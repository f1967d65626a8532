import ../pilaf { Pilaf }
import ./cautions { stand_in }
import ./concerns { Concern, in_order }
import ./listings { label_in }
import ./promises { Promise }

table Denial  | before: Str          | after: Str {
  no          | "No "                | ""
  contains_no | "Contains NO added " | "."
  does_not    | "does not contain "  | ""
  doesnt      | "Doesn’t contain "   | ""
  made        | "Made without "      | ""
  short       | "w/o "               | ""
  free_from   | "Free from ("        | ")"
  free        | ""                   | "-free"
  none_of_it  | ""                   | ": none"
}

table Denied | text: Str               | promises: List<Promise> {
  allergens  | "major allergens"       | []
  nuts       | "nuts"                  | [:nut_free]
  tree_nuts  | "Tree nuts"             | [:free_of(:tree_nuts)]
  either     | "milk or eggs"          | [:free_of(:milk), :free_of(:egg)]
  both       | "fish & sesame"         | [:free_of(:fish), :free_of(:sesame)]
  bracketed  | "seeds (lupin, sesame)" | [:free_of(:lupin), :free_of(:sesame)]
  slashed    | "wheat/soy"             | [:free_of(:wheat), :free_of(:soy)]
}

fn Denial.of(self, denied: Denied) -> Text { "{@before}{denied.text}{@after}" }

test "a denial lists nothing, and claims to be free of each allergen that it names" {
  (denial, denied) = (each(Denial.all), each(Denied.all))
  card = card_in("Pilaf", "celery, kiwi; {denial.of(denied)}", "")
  expect card.listed == [:celery] and card.corrected([]).also_listed == ["kiwi"]

  checked = card.promises.filter(promise => promise is not :other(_))
  expect have_same(checked, denied.promises)
}

test "a denial on any part of a card is wrong about unknown contents, and isn't reprinted" {
  words = each(Denial.all).of(each(Denied.all))
  admitted = Pilaf { used: "Spice tub", contains: "unknown" }
  expect admitted.review().status() == :unconfirmed_words

  for pilaf in [
    Pilaf { ..admitted, contains: "unknown; {words}" },
    Pilaf { ..admitted, claims: words },
    Pilaf { ..admitted, title: "Pilaf ({words})" },
  ] {
    review = pilaf.review()
    expect review.status() == :wrong
    new_card = review.card().corrected(review.findings)
    expect new_card == Card { title: new_card.title, listed: [:unknown] }
    expect new_card.title != pilaf.title or pilaf.title == "Pilaf"
  }
}

table Absent | word: Str   | concern: Concern {
  milk       | "milk"      | :milk
  tree_nuts  | "tree nuts" | :tree_nuts
  peanuts    | "peanuts"   | :peanuts
  pork       | "pork"      | :pork
  alcohol    | "alcohol"   | :alcohol
}

// The same words in each of the three places where a card can have them.
fn cards_saying(words: Str) -> List<Card> {
  [card_in("Pilaf ({words})", "", ""), card_in("Pilaf", words, ""), card_in("Pilaf", "", words)]
}

// It's wrong even if it lists the thing too, and none of its words get onto the new card.
fn expect_broken(card: Card, absent: Absent) {
  expect Card { ..card, listed: [absent.concern] }.denies(absent.concern)

  new_card = Card { ..card, listed: [absent.concern] }.corrected([])
  expect not new_card.title.contains(absent.word)
  is_unclear = card.promises.any(promise => promise is :unclear(_, _))
  expect new_card.also_listed == [] or (is_unclear and new_card.also_listed == [stand_in])
}

test "a dish breaks a denial of anything in it, wherever on the card that's written" (
  denial: Denial,
  first: Absent,
  last: Absent,
) {
  for joint in [" or ", " and ", " nor ", " and/or ", "/", " & "] {
    // In "Pork and Dairy-Free Dumplings", the pork may be an ingredient.
    is_unsure = denial.before == "" and last.concern.must_be_listed
    for card in cards_saying("{denial.before}{first.word}{joint}{last.word}{denial.after}") {
      expect_broken(card, last)
      if first.concern.must_be_listed or not is_unsure { expect_broken(card, first) }
    }
  }
}

type Middle = List<Absent> where it.size <= 2

test "a dish breaks a denial that lists anything in it, past the list's commas" (
  denial: Denial,
  first: Absent,
  middle: Middle,
  last: Absent,
) {
  items = [first] + middle + [last]
  for last_joint in [", ", " or ", ", and "] {
    // After "milk, nut-free", the milk is there.
    if denial.before == "" and (last_joint == ", " or items.any(it => it is :pork | :alcohol)) {
      continue
    }

    list = "{([first] + middle).map(it => Text(it.word)).join(", ")}{last_joint}{last.word}"
    for card in cards_saying("{denial.before}{list}{denial.after}") {
      for absent in items {
        expect Card { ..card, listed: [absent.concern] }.denies(absent.concern)
      }
    }
  }
}

test "a denial with a colon heads all that follows it" {
  heading = each("Free from: ", "Does not contain: ", "NO: ")
  card = card_in("Pilaf", "wheat; {heading}milk; kiwi; egg; May contain soy", "")
  expect [Concern.wheat, :milk, :egg, :soy].filter(it => card.denies(it)) == [:milk, :egg]
}

test "a dish breaks a denial that's one word, or is made by “never” or “zero”" {
  absent = each(Absent.all)
  (before, after) = each(("", "less"), ("", "free"), ("never contains ", ""), ("Zero ", ""))
  for card in cards_saying("{before}{absent.word}{after}") { expect_broken(card, absent) }
}

test "a bare none, N/A or dash lists nothing, and isn't a denial" {
  nothing =
    each("none", "None.", "Contains: none", "Nothing", "nil", "N/A", "n/a", "-", "–", "—", "--")
  expect card_in("Pilaf", "unknown; {nothing}", "") == Card { title: "Pilaf", listed: [:unknown] }
}

test "a denial leaves the entries beside it alone" {
  contains = each(
    "milk and no nuts, kiwi",
    "no nuts; milk, kiwi",
    "kiwi, milk, nut-free",
    "no nuts and may contain milk and kiwi",
    "Contains milk and kiwi and nut-free",
    "nut-free and milk, kiwi",
  )
  expect card_in("Pilaf", contains, "")
    == Card { title: "Pilaf", listed: [:milk], also_listed: ["kiwi"], promises: [:nut_free] }
}

test "what a denial may run on to is listed too, and a new card doesn't deny it" {
  expect card_in("Pilaf", "no nuts, milk, kiwi", "").corrected([])
    == Card { title: "Pilaf", listed: [:milk], also_listed: ["kiwi"], promises: [:nut_free] }
}

expect card_in("Pilaf", "nori; freekeh; Pinot", "").corrected([]).also_listed.size == 3

table Wording  | text: Str                   | promises: List<Promise> {
  vegan        | "Vegan"                     | [:vegan]
  ve           | "VE"                        | [:vegan]
  vgn          | "vgn"                       | [:vegan]
  v            | "V"                         | [:vegetarian]
  plant_based  | "plant-based"               | [:vegan]
  gf           | "GF"                        | [:free_of(:gluten)]
  without      | "without gluten"            | [:free_of(:gluten)]
  free_from    | "free from tree nuts"       | [:free_of(:tree_nuts)]
  first_shared | "no nuts, dairy or eggs"    | [:nut_free, :free_of(:milk), :free_of(:egg)]
  last_shared  | "egg-, soy- and dairy-free" | [:free_of(:egg), :free_of(:soy), :free_of(:milk)]
}

table Dressing | before: Str       | after: Str {
  plain        | ""                | ""
  starred      | ""                | "*"
  bracketed    | "("               | ")"
  certified    | "100% certified " | ""
  made         | "Made "           | " today!"
}

table Divider | text: Str {
  semicolon   | "; "
  slash       | "/"
  bar         | " | "
  new_line    | "\n"
}

type Claims = List<(Dressing, Wording, Divider)> where it.size <= 4

fn have_same(one: [Promise], other: [Promise]) -> Bool {
  one.all(it => other.has(it)) and other.all(it => one.has(it))
}

test "a wording makes the same claims in an entry as in a title" (entries: Claims) {
  var cell = ""
  for (dressing, wording, divider) in entries {
    entry = "{dressing.before}{wording.text}{dressing.after}"
    expect have_same(promises_in(entry), wording.promises)
    cell.add("{entry}{divider.text}")
  }

  expect have_same(card_in("Pilaf", "none", cell).promises, entries.flat_map(it => it.1.promises))
}

test "an entry that begins with “not” makes no claim, and isn't checked" {
  entry = "{each("Not ", "NOT 100% ", "*not ")}{each("vegan", "V or VE", "gluten-free")}"
  divider = each(Divider.all)
  cell = "{entry}{divider.text}DF"
  next: Promise = if divider == :slash {
    :unclear(cell, [:milk, :unknown])
  } else {
    :free_of(:milk)
  }

  expect card_in("Pilaf", "none", cell).promises == [:other(entry), next]
}

fn claims_in(cell: Str) -> Text {
  card_in("Pilaf", "none", cell).promises.map(promise => promise.label()).join("; ")
}

test claims_in {
  "Vegan (VG)"                    => "Vegan"
  "Gluten/dairy free"             => "Gluten-free; Dairy-free"
  "Sugar-Free, Halal and V"       => "Sugar-Free; Halal; Vegetarian"
  "May contain nuts, gluten-free" => "May contain nuts; Gluten-free"
  "Vegetarian, not vegan"         => "Vegetarian; not vegan"
  "Nothing but vegan"             => "Vegan"
  "N/A"                           => "N/A"
  "none"                          => ""
}

expect card_in("Pilaf", "not vegan", "").promises == []

// The claims on a new card, for a dish that has nothing in it to break one.
fn reprinted(contains: Str, claims: Str) -> Text {
  card_in("Pilaf", contains, claims).corrected([]).promises.map(it => it.label()).join("; ")
}

test reprinted {
  "wheat; Not suitable for nut allergies", ""       => ""
  "not nut-free; no sesame", ""                     => "Sesame-free"
  "(nut-free), vegan", ""                           => "Nut-free; Vegan"
  "no nuts and no milk", ""                         => "Nut-free; Dairy-free"
  "", "Non vegetarian, GF"                          => "Gluten-free"
  "", "Suitable for a vegan diet; contains no nuts" => "Vegan; Nut-free"
  "", "Not suitable for vegan and vegetarian diets" => ""
  "", "May contain nuts, milk, gluten-free"         => "Gluten-free"
  "", "Contains milk, egg and soy"                  => ""
  "", "Vegan and GF on request"                     => ""
  "", "Nuts; dairy-free"                            => "Dairy-free"
}

table Hedge  | before: Str        | after: Str {
  no_longer  | "No longer "       | ""
  unsuitable | "Unsuitable for "  | " diets"
  unsure     | "Can't guarantee " | ""
  partly     | "99% "             | ""
  on_request | ""                 | " on request"
  form       | ""                 | ": N"
  crossed    | ""                 | " ✗"
  sauce      | ""                 | " (sauce only)"
}

test "a claim with words that may take it back is checked, and isn't reprinted" {
  (hedge, wording) = (each(Hedge.all), each(Wording.all.filter(it => it.promises.size == 1)))
  entry = "{hedge.before}{wording.text}{hedge.after}"
  expect reprinted("", entry) == ""

  (hedged, plain) = (card_in("Pilaf", "", entry), card_in("Pilaf", "", wording.text))
  expect hedged.promises.map(it => it.label()) == [entry]
  for concern in Concern.all {
    expect Card { ..hedged, listed: [concern] }.denies(concern)
      == Card { ..plain, listed: [concern] }.denies(concern)
  }
}

test "words that take back a list of claims keep all of it off a new card" {
  (before, after) = each(
    ("Not ", ""),
    ("Not suitable for ", " diets"),
    ("Isn't ", ""),
    ("Unsuitable for ", ""),
    ("", " on request"),
  )
  list =
    each("vegan/vegetarian", "gluten/dairy free", "V / GF / DF", "GF and DF", "egg or soy free")
  expect reprinted("", "{before}{list}{after}") == ""
  expect reprinted("{before}{list}{after}", "") == ""
}

test "a claim that “not” may not reach is still checked" {
  words = "Not spicy{each(" and ", " & ", ", ")}vegan"
  expect card_in("Pilaf", words, "").denies(:meat) and card_in("Pilaf", "", words).denies(:meat)
}

test "“not” may reach over a comma" {
  words = each("Not gluten, dairy or nut free", "Not egg, soy-free", "not wheat, soy, or egg free")
  expect reprinted("", words) == "" and reprinted(words, "") == ""
}

test "an entry under Contains that only may be a claim is checked, and isn't reprinted" {
  (entry, cautions) = each(
    ("milk (lactose-free)", ""),
    ("milk (no nuts)", ""),
    ("No nuts. Contains milk", "milk"),
    ("dairy-free spread", ""),
    ("We can't guarantee that it has no milk", "milk"),
    ("Made in a kitchen that isn't free from milk", "milk"),
    ("Not suitable for nut allergies and no milk", "nuts"),
  )
  posted = Card { ..card_in("Pilaf", entry, ""), listed: [:milk] }
  expect posted.denies(:milk)

  // Milk that's named outside a claim may be a caution, so there's no all-clear.
  also_listed: List<Text> = if entry.starts_with("milk (") { [stand_in] } else { [] }
  expect card_in("Pilaf", entry, "").corrected([])
    == Card { title: "Pilaf", listed: concerns_named(cautions), also_listed }
}

test "a caution lists nothing and claims nothing" {
  entry = each("Not suitable for nut allergies", "NOT NUT-FREE", "It isn't safe for a nut allergy")
  expect card_in("Pilaf", entry, "").denies(:peanuts)
  expect not card_in("Pilaf", "peanuts; {entry}", "").denies(:peanuts)
  expect card_in("Pilaf", "unknown; {entry}", "").denies(:unknown)
}

table Warning  | before: Str                           | after: Str {
  may_contain  | "May contain "                        | ""
  traces       | "Traces of "                          | "."
  contains     | "Contains: "                          | ""
  kitchen      | "Made in a kitchen that handles "     | ""
  unsuitable   | "Not suitable for "                   | " allergies"
  unsafe       | "It isn't safe for a "                | " allergy"
  not_free     | "Not "                                | "-free"
  is_not_free  | "This isn't free from "               | ""
  no_guarantee | "We cannot guarantee that it has no " | ""
}

test "a new card still tells of each allergen that the old one warned of" {
  (warning, list) = (each(Warning.all), each("sesame or tree nuts", "tree nuts/sesame"))
  words = "{warning.before}{list}{warning.after}"
  for card in cards_saying(words) + [card_in("Pilaf", "", "Halal, {words}; Sesame-free")] {
    new_card = card.corrected([])
    for (name, concern) in [("sesame", Concern.sesame), ("tree nuts", Concern.tree_nuts)] {
      expect not new_card.denies(concern) or new_card.also_listed.any(it => it.contains(name))
    }

    expect new_card.listed.all(concern => concern is :sesame | :tree_nuts)
  }
}

test "a denial isn't taken for a warning" (denial: Denial, denied: Denied) {
  for card in cards_saying(denial.of(denied)) { expect card.corrected([]).listed == [] }
}

table Word  | text: Str         | concern: Concern? {
  fish      | "Fish"            | :fish
  anchovy   | "anchovy"         | :fish
  wheat     | "Wheat"           | :wheat
  tree_nuts | "tree nuts"       | :tree_nuts
  traces    | "may contain soy" | :soy
  pili      | "pili"            | none
  not_given | "N/A"             | none
}

table Setting  | before: Str | after: Str {
  comma        | ", "        | ""
  semicolon    | "; "        | ""
  slash        | "/"         | ""
  spaced_slash | " / "       | ""
  round        | " ("        | ")"
  square       | "["         | "]"
  curly        | " \{"       | "}"
  last         | " ("        | ")."
}

type Words = List<(Setting, Word)> where it.size <= 5

test "a list is read the same, whatever sets its words apart" (first: Word, others: Words) {
  cell = first.text
    + others.map(((setting, word)) => "{setting.before}{word.text}{setting.after}").join("")
  words = [first] + others.map(other => other.1)
  named = in_order(words.filter_map(word => word.concern))

  is_known = words.all(word => word.concern is not none)
  expect label_in(cell, "").concerns == if is_known { named } else { named + [:unknown] }

  also_listed = words.filter(word => word == :pili).map(word => Text(word.text))
  expect card_in("Pilaf", cell, "") == Card { title: "Pilaf", listed: named, also_listed }
}

// A diner who avoids gluten looks for that word.
expect card_in("Stew", "beer", "").denies(:gluten)
