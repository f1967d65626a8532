import ../hall { Hall }
import ../sample/sample
import ../thursday { add, close, dish, set_station, throw_out, thursday }
import ./records { Use }
import ./sheets { Sheet }

fn lunch() -> Day { Day { records: sample.records(), is_sample: true } }

fn verdicts(day: Day) -> List<Text> {
  day.check().reviews.map(review => {
    warnings = review.warnings.map(warning => " {warning.concern.name}")
    "{review.dish.name}: {review.status().name}{warnings.join("")}"
  })
}

test "the sample lunch has the faults that were planted in it" {
  expect verdicts(lunch()) == [
    "Rice pilaf: wrong fish",
    "Lentil shepherd's pie: wrong fish",
    "Stuffed peppers: wrong fish",
    "Butternut risotto: wrong fish",
    "Spinach frittata: wrong tree_nuts wheat",
    "Chana masala: wrong unknown",
    "Lemon roast chicken: right",
    "Mac and cheese: unconfirmed",
    "Minestrone: wrong fish",
    "Crunchy slaw: right",
    "Garden salad: right",
    "Apple crumble: no_card milk gluten",
    "Brownies: right",
    "Fresh fruit: right",
  ]
  expect lunch().check().strays.map(posted => posted.card.title) == ["Clam Chowder"]
}

fn change_card(edit day: Day, name: Str) {
  review = dish(day, name)
  day.reword(review, review.card())
  day.confirm_words(dish(day, name))
}

fn titles_to_print(day: Day) -> List<Text> {
  day.check().to_print().filter_map(review => review.replacement?.title)
}

fn reload(edit day: Day, sheet: Sheet) { day.load(sheets.read(sheet.write(day.records))) }

test "a changed card stops needing to be printed once a swap makes the old one right" {
  var day = lunch()
  soup = dish(day, "Minestrone").dish
  change_card(edit day, "Minestrone")
  expect titles_to_print(day) == ["Minestrone"]
  day.serve(soup, Tag { number: "B-093" })
  expect titles_to_print(day) == [] and dish(day, "Minestrone").status() == :right
  day.serve(soup, none)
  day.set_pulled(soup.id, true)
  expect titles_to_print(day) == []
}

test "pulling a dish doesn't take its allergens out of what was made from it" {
  var day = lunch()
  day.set_pulled(dish(day, "Rice pilaf").dish.id, true)
  expect dish(day, "Stuffed peppers").status() == :wrong
}

test "a card that has changed since it was printed isn't posted" {
  var day = lunch()
  change_card(edit day, "Minestrone")
  change_card(edit day, "Apple crumble")
  day.note_printed()
  day.relabel("harbor STOCK", [:fish, :celery, :soy])
  day.post_printed()
  expect dish(day, "Apple crumble").status() == :right
  expect dish(day, "Minestrone").status() == :to_print
  expect dish(day, "Minestrone").replacement?.listed == [:fish, :wheat, :soy, :celery]
}

test "a new sheet of batches forgets swaps and pulls, and a new sheet of cards forgets wordings" {
  var day = lunch()
  day.serve(dish(day, "Minestrone").dish, Tag { number: "B-093" })
  day.set_pulled(dish(day, "Rice pilaf").dish.id, true)
  change_card(edit day, "Chana masala")
  watched: List<Text> = ["Minestrone", "Rice pilaf", "Chana masala"]

  reload(edit day, :recipes)
  expect watched.map(name => dish(day, name).status()) == [:right, :pulled, :to_print]
  reload(edit day, :cards)
  expect watched.map(name => dish(day, name).status()) == [:right, :pulled, :wrong]
  reload(edit day, :batches)
  expect watched.map(name => dish(day, name).status()) == [:wrong, :wrong, :wrong]
}

type Few = Int where 0 <= it < 14

type Step =
  | pair(Few, Few)
  | unpair(Few)
  | swap(Few, Few)
  | pull(Few)
  | change(Few)
  | relabel(Few, Concern)
  | print
  | post

fn take_step(edit day: Day, step: Step) {
  reviews = day.check().reviews
  match step {
    :pair(at, card) => day.pair(reviews[at].dish.id, :card(card))
    :unpair(at) => day.pair(reviews[at].dish.id, :no_card)
    :swap(at, batch) => day.serve(reviews[at].dish, day.records.pans()[batch].tag())
    :pull(at) => day.set_pulled(reviews[at].dish.id, true)
    :change(at) => day.reword(reviews[at], reviews[at].card())
    :relabel(at, concern) => day.relabel(copy day.records.ingredients[at].name, [concern])
    :print => day.note_printed()
    :post => day.post_printed()
  }
}

test "whatever came before, confirming, correcting, printing and posting leaves no warning" (
  steps: [Step; 4],
) {
  set_time_limit(120s)

  var day = lunch()
  for step in steps { take_step(edit day, step) }
  for review in day.check().reviews {
    if review.is_guess and review.posted is some(posted) {
      day.pair(review.dish.id, :card(posted.id))
    }
  }

  for review in day.check().reviews { day.confirm_words(review) }
  day.correct_undecided()
  day.note_printed()
  day.post_printed()

  check = day.check()
  expect check.to_print().is_empty()
  expect check.reviews.all(review => review.decision.is_pulled or review.warnings.is_empty())

  // Every card is accounted for, once.
  placed = check.reviews.filter_map(review => review.posted) + check.strays
  expect placed.map(posted => posted.id).sorted() == day.records.cards.map(posted => posted.id)
}

test "a card goes to the dish that it was last paired with" {
  var day = lunch()
  for name in ["Rice pilaf", "Apple crumble"] { day.pair(dish(day, name).dish.id, :card(9)) }
  expect dish(day, "Apple crumble").posted?.card.title == "Clam Chowder"
  expect dish(day, "Rice pilaf").posted?.card.title == "Rice Pilaf"
}

test "a dish that loses its card to another loses the new card that began from it" {
  var day = lunch()
  day.pair(dish(day, "Minestrone").dish.id, :card(7))
  change_card(edit day, "Minestrone")
  expect titles_to_print(day) == ["Rice Pilaf"]
  day.pair(dish(day, "Rice pilaf").dish.id, :card(7))
  expect titles_to_print(day) == [] and dish(day, "Minestrone").status() == :wrong
}

test "a dish that loses its card to another loses the one that “Correct all” began from it" {
  var day = lunch()
  day.correct_undecided()
  day.pair(dish(day, "Minestrone").dish.id, :card(7))
  expect dish(day, "Rice pilaf").new_card is none and dish(day, "Minestrone").posted?.id == 7
}

table Name | text: Str {
  chili    | "Chili"
  vegan    | "Vegan chili"
  marked   | "Chili (GF)"
  bean     | "Bean chili"
}

type Food = rice | flour | tub
type Dishes = List<(Name, Food)> where 1 <= it.size <= 3
type Titles = List<Name> where it.size <= 3

fn correct_all_and_compare(dishes: [(Name, Food)], titles: [Name]) {
  var hall = Hall { recipes: "", batches: "", cards: "" }
  for at, (name, food) in dishes {
    hall.recipes.add("{name.text},Rice\n")
    hall.batches.add("B{at},{name.text},Hot,{food.name}\n")
  }

  for title in titles { hall.cards.add("{title.text},Hot,none\n") }

  var day = hall.day()
  before = copy day.check().reviews
  day.correct_undecided()
  for at, after in day.check().reviews {
    was = before[at]
    expect after.posted == was.posted and after.is_guess == was.is_guess
    expect after.words_to_confirm == was.words_to_confirm
    if was.is_guess or was.words_to_confirm is not none {
      expect after.decision == was.decision
    } else {
      expect (after.replacement is not none) == (was.status() is :wrong | :no_card)
    }
  }
}

test "correcting every card answers no question for her" (dishes: Dishes, titles: Titles) {
  correct_all_and_compare(dishes, titles)
}

test "correcting every card doesn't settle a pairing by taking a rival out of the running" {
  correct_all_and_compare([(:vegan, :flour), (:chili, :rice)], [:vegan, :marked])
}

// Both of its new cards had been printed, by a page that kept no confirmations.
const saved_earlier = `
  {"records":{
  "ingredients":[{"name":"Pilaf","concerns":["pork"]},{"name":"Dal","concerns":["unknown"]}],
  "batches":[{"number":"B1","recipe":"Pilaf","station":"Hot"},
    {"number":"B2","recipe":"Dal","station":"Hot"}]},
  "decisions":{
    "hot\npilaf":{"wording":{"title":"Pilaf","also_listed":["Not for kiwi allergies"],
      "promises":["vegan",{"other":"May contain bones"}]},"printed":{"title":"Pilaf"}},
    "hot\ndal":{"wording":{"title":"Dal"},"printed":{"title":"Dal","listed":["unknown"]}}}}
  `

test "a day that was saved earlier opens, and can't post a card that the rules now refuse" {
  var day = json.decode<Day>(saved_earlier)
  day.post_printed()
  expect day.records.cards == []
  expect dish(day, "Pilaf").replacement?.also_listed
    == ["Not for kiwi allergies", "May contain bones"]
  expect dish(day, "Dal").words_to_confirm?.title == "Dal"
}

const saved_with_swap = `
  {"records":{
  "ingredients":[{"name":"Dal"},{"name":"Ghee","concerns":["milk"]},{"name":"Ham","concerns":["pork"]}],
  "batches":[{"number":"B1","recipe":"Dal","station":"Hot","used":[{"name":"Ham"}]},
    {"number":"B2","recipe":"Dal"}]},
  "decisions":{"hot\ndal":{"serving":"B2"}}}
  `

// The text that an earlier page saved for this day, whose one decision is about the pilaf.
fn saved_as_version_1(day: Day, decision: Str) -> Text {
  json.fill(
    `{"records":?,"decisions":{"hot\npilaf":?}}`,
    day.records,
    json.decode<json.RawJson>(decision),
  )
}

test "a swap that was saved with or without its station outlasts its dish's own batch" {
  var day = thursday.day()
  close(edit day, "Thursday", ["B5"])
  add(edit day, "F1,Pilaf")
  set_station(edit day, "B5 of Thursday", "Hot")
  (decision, station) =
    each((`{"serving":"F1"}`, "Hot"), (`{"serving":"F1","station":"HOT"}`, "HOT"))
  day = json.decode<Day>(saved_as_version_1(day, decision))

  if each(true, false) {
    throw_out(edit day, "B5 of Thursday")
  } else {
    set_station(edit day, "B5 of Thursday", "")
  }

  expect dish(day, "Pilaf").dish.station == station
    and dish(day, "Pilaf").served() == [:batch("f1")]
}

test "a swapped dish keeps its station's name and claim, though nothing else is left there" {
  var day = thursday.day()
  close(edit day, "Thursday", ["B5"])
  add(edit day, "F1,Broth\nF2,Pilaf\nF3,Pilaf,,Peanut oil")
  set_station(edit day, "B5 of Thursday", "Nut-Free Bar")
  pilaf = dish(day, "Pilaf").dish
  day.serve(pilaf, Tag { number: "F2" })
  set_station(edit day, "B5 of Thursday", "")
  day.serve(pilaf, Tag { number: "F3" })
  expect dish(day, "Pilaf").dish.station == "Nut-Free Bar"
  expect dish(day, "Pilaf").station_warnings.map(it => it.concern) == [:peanuts]
}

test "a swap that was saved before there were leftovers still holds, and hides no added batch" {
  var day = json.decode<Day>(saved_with_swap)
  expect dish(day, "Dal").findings == []
  day.add_batches([
    Batch { number: "B3", recipe: "Dal", station: "Hot", used: [Use { name: "Ghee" }] },
  ])
  expect dish(day, "Dal").findings.map(finding => finding.concern) == [:milk]
}
