import json
import ../thursday { add, chains_in, close, dish, load, thursday }
import ./day { Day }

fn in_leftovers(day: Day) -> List<Text> {
  chains_in(day, day.records.kept.map(leftover => leftover.tag().id()))
}

fn with_gravy() -> Day {
  var day = thursday.day()
  close(edit day, "Thursday", ["B2"])
  day
}

const to_gravy = "(instead of Plain stock) > Broth B1 of Thursday > Gravy B2 of Thursday"

test "the next service has the same sheets and the leftovers, and no batches or decisions" {
  var day = thursday.day()
  day.set_pulled(dish(day, "Pie").dish.id, true)
  close(edit day, "Thursday", ["B3"])
  expect day.decisions.is_empty() and day.check().reviews.is_empty()
  expect day.records.kept.map(it => it.tag().text()) == ["B3 of Thursday"]
  expect Records { ..day.records, kept: [], past: [] }
    == Records { ..thursday.day().records, batches: [] }

  close(edit day, "Friday", [])
  expect day.records.kept == [] and day.records.past == []
}

test "a leftover has its chains through batches that weren't kept, and is saved with them" {
  day = json.decode<Day>(json.encode(with_gravy()))
  expect in_leftovers(day)
    == ["fish: Harbor stock {to_gravy}", "wheat: Flour > Gravy B2 of Thursday"]
}

test "no later recipe or label takes anything out of a leftover" {
  var day = with_gravy()
  load(edit day, "Recipe,Ingredients\nGravy,Rice")
  load(edit day, "Ingredient,Contains\nFlour,wheat\n{each("Harbor stock,none", "Rice,none")}")
  expect in_leftovers(day)
    == ["fish: Harbor stock as of Thursday {to_gravy}", "wheat: Flour > Gravy B2 of Thursday"]
}

test "a label adds to a leftover for as long as it says so, or for good at the next closing" {
  var day = with_gravy()
  day.relabel("Harbor stock", [:soy, :unknown])
  expect in_leftovers(day).map(chain => chain.cut(' ').0) == ["fish:", "wheat:", "soy:", "unknown:"]

  day.relabel("Harbor stock", [:soy])
  close(edit day, "Friday", ["B2 of Thursday"])
  day.relabel("Harbor stock", [:pork])
  expect in_leftovers(day) == [
    "fish: Harbor stock as of Thursday {to_gravy}",
    "wheat: Flour > Gravy B2 of Thursday",
    "soy: Harbor stock as of Friday {to_gravy}",
    "pork: Harbor stock {to_gravy}",
  ]
}

test "a leftover that's kept day after day takes no more room" {
  var day = with_gravy()
  day.relabel("Harbor stock", [])
  close(edit day, "Friday", ["B2 of Thursday"])
  size = json.encode(day).size
  for _ in 0..5 { close(edit day, "Friday", ["B2 of Thursday"]) }
  expect json.encode(day).size == size
}

test "every kind of unknown contents is remembered, with its reason" {
  (row, chain) = each(
    ("X,Broth,,Tub", "Tub as of Friday (added) > Broth X of Thursday"),  // It was still blank then.
    ("X,Broth,,B9", "B9 as of Thursday (added) > Broth X of Thursday"),
    (
      "X,Broth,,,Salt",
      "Salt Not on any sheet, as of Thursday (may hide what went in) > Broth X of Thursday",
    ),
    ("X,Stew", "Stew X of Thursday leads back to no ingredient: it has no recipe"),
    (
      "X,Broth,,,Plain stock",
      "Broth X of Thursday leads back to no ingredient: it's made without Plain stock",
    ),
  )

  var day = thursday.day()
  add(edit day, row)
  close(edit day, "Thursday", ["X"])
  close(edit day, "Friday", ["X of Thursday"])
  load(edit day, "Recipe,Ingredients\nStew,Rice")
  for name in ["Tub", "B9", "Salt"] { day.relabel(name, []) }
  expect in_leftovers(day) == ["unknown: {chain}"]
}
