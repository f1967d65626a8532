import ../thursday { add, batch_headings, close, friday_without_gravy, load, throw_out, thursday }
import ./concerns { Concern }
import ./cooking { kitchen_of }
import ./records { Ingredient, Recipe, batch_id }

// The recipe calls for the first two.
table Food | concern: Concern {
  butter   | :milk
  eggs     | :egg
  tahini   | :sesame
  tamari   | :soy
}

type Used = List<(Food, Food?)> where it.size <= 3
type LeftOut = List<Food> where it.size <= 2

fn records_of(used: Used, left_out: LeftOut) -> Records {
  Records {
    ingredients: Food.all.map(food => Ingredient { name: food.name, concerns: [food.concern] }),
    recipes: [Recipe { name: "Mash", ingredients: ["butter", "eggs"] }],
    batches: [
      Batch {
        number: "M",
        recipe: "Mash",
        used: used.map(use => Use { name: use.0.name, instead_of: use.1.map(it => "{it.name}") }),
        left_out: left_out.map(food => "{food.name}"),
      },
    ],
  }
}

test "a batch that's cooked again has all that the dialog says it has" (
  used: Used,
  left_out: LeftOut,
  wanted: [u8; 5],
) {
  var records = records_of(used, left_out)
  slots = slots_of(records, records.pans()[0])
  picks = Map.of(
    List.filled_by(slots.size, at => Int(at)),
    at => (at, wanted[at] % slots[at].options.size),
  )
  fresh = cooked_again(records, records.pans()[0], picks)
  records.batches.push(fresh)
  found = kitchen_of(records).findings([batch_id(fresh.number)]).map(it => it.concern)

  var labels = List<Text>()
  for at, pick in picks { labels.push(slots[at].options[pick].label) }
  for food in Food.all {
    is_picked = labels.any(label => label.starts_with(food.name))
    way_back = "{food.name}, as the recipe says"
    is_shown_missing = slots.any(slot => slot.options.any(it => it.label == way_back))
    is_in_recipe = food is :butter | :eggs
    expect found.has(food.concern) == (is_picked or (is_in_recipe and not is_shown_missing))
  }
}

test "a batch that's cooked again doesn't take a leftover's number" {
  var day = thursday.day()
  add(edit day, "B3/2,Pie,,B2")
  close(edit day, "Thursday", ["B3", "B3/2"])
  expect cooked_again(day.records, day.records.pans()[0], Map()).number == "B3/3"
}

test "a number that's shared is one option, which names each batch that it may mean" {
  var day = thursday.day()
  close(edit day, "Thursday", ["B1", "B2"])
  add(edit day, "F1,Pie,Hot,b2\nF2,Gravy\nB2,Broth")
  [slot] = slots_of(day.records, day.records.pans()[0]) else panic("the pie used one thing")
  expect slot.title == "Broth or Gravy"
  expect slot.options.map(it => it.label) == ["B2 or B2 of Thursday", "B1 of Thursday", "F2"]
}

test "a leftover that's thrown out is no option, even for the batch that used it" {
  (others, labels, found) = each(
    ("F1,Broth\nF2,Gravy\nF3,Gravy", "F2; F3", "wheat"),
    ("F1,Broth\nB2,Gravy", "B2", "wheat"),
    ("F1,Broth", "Gravy, with no batch on record", "wheat unknown"),
  )

  var records = friday_without_gravy("P,Pie,Hot,B2\n{others}").records
  [slot] = slots_of(records, records.pans()[0]) else panic("the pie used one thing")
  expect slot.is_offered() and slot.options.map(it => it.label).join("; ") == labels

  fresh = cooked_again(records, records.pans()[0], Map())
  records.batches.push(fresh)
  findings = kitchen_of(records).findings([batch_id(fresh.number)])
  expect findings.map(it => it.concern.name).join(" ") == found
}

test "a batch that used a thrown-out leftover is kept with the name of its sauce" {
  var day = friday_without_gravy("P,Pie,Hot,B2")
  close(edit day, "Friday", ["P"])
  expect day.records.kept[0].batch.used == [Use { name: "Gravy" }]
}

test "a batch that's cooked again doesn't pass for a row that counts a thrown-out leftover" {
  var day = friday_without_gravy("P,Pie,Hot\nP/2,Pie")
  load(edit day, "{batch_headings}\nP,Pie,Hot")
  expect cooked_again(day.records, day.records.pans()[0], Map()).number == "P/3"
}
