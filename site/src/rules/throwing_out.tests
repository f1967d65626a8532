// Throwing out a leftover: what's still on hand, and which batches still count it.
import json
import ../thursday {
  add, batch_headings, chains_in, close, dish, first_chain, fishy_gravy, found_in, friday,
  friday_without_gravy, in_pie, load, plain_pie, set_station, tag_of, throw_out,
}
import ./cooking { unmatched_names }
import ./explain { parts_of }
import ./pairing { Dish }
import ./records { Tag }
import ./changes { Change }
import ./day { Day }

const gravy = "B2 of Thursday"
const pilaf = "B5 of Thursday"

// Thursday's gravy has fish, and its pilaf is plain. Friday's pilaf has fish.
fn with_gravy_and_pilaf() -> Day {
  rows = "F1,Broth,,Harbor stock\nF2,Pilaf,Hot,F1\nF3,Pie,Hot,Rice instead of Gravy"
  friday(rows, kept: ["B2", "B5"])
}

fn on_hand(day: Day) -> List<Text> { day.records.pans().map(pan => pan.tag().text()) }

test "a leftover stays thrown out when the day is saved, and through a new sheet" {
  var day = with_gravy_and_pilaf()
  throw_out(edit day, gravy)
  day = json.decode<Day>(json.encode(day))
  load(edit day, "{batch_headings}\nS1,Broth")
  expect on_hand(day) == ["S1", pilaf]
}

test "only a leftover can be thrown out, and only once" {
  var day = with_gravy_and_pilaf()
  tag = tag_of(day, each(gravy, "F2"))
  throw_out(edit day, gravy)
  before = copy day
  Change.throw_out(tag).apply(edit day)
  expect day == before
}

test "throwing out a leftover leaves another that shares its number" {
  var day = with_gravy_and_pilaf()
  load(edit day, "{batch_headings}\nB2,Broth")
  close(edit day, "Thursday", ["B2", gravy])
  throw_out(edit day, gravy)
  expect day.records.pans().map(pan => pan.batch.recipe) == ["Gravy"]
}

test "throwing out a leftover ends each swap to it, and every other decision stays" {
  var day = with_gravy_and_pilaf()
  (hot, pie) = (dish(day, "Pilaf").dish, dish(day, "Pie").dish)
  cold = Dish { ..hot, id: "cold\npilaf", station: "Cold" }
  day.correct_undecided()
  day.note_printed()
  day.serve(pie, tag_of(day, gravy))
  day.set_pulled(cold.id, true)
  before = copy day.decisions
  for it in [hot, cold] { day.serve(it, tag_of(day, pilaf)) }
  set_station(edit day, pilaf, "Hot")
  expect found_in(day, "Pilaf") == []

  throw_out(edit day, pilaf)
  expect found_in(day, "Pilaf") == [:fish] and dish(day, "Pilaf").status() == :printed
  expect day.decisions.get(hot.id) == before.get(hot.id)
  expect day.decisions.get(cold.id) == before.get(cold.id)
  expect day.decision(pie.id).swap?.to.number == "B2"
}

test "a tab that hasn't heard that a leftover is thrown out can't serve it or keep it" {
  var day = with_gravy_and_pilaf()
  (tag, hot) = (tag_of(day, pilaf), dish(day, "Pilaf").dish)
  throw_out(edit day, pilaf)
  Change.serve(hot, tag).apply(edit day)
  Change.set_station(tag, "Hot").apply(edit day)
  expect dish(day, "Pilaf").served_tags() == [Tag { number: "F2" }]
  Change.close("Friday", [tag]).apply(edit day)
  expect day.records.kept == [] and day.records.past == [] and day.records.discards == []
}

const saved_with_leftover = `
  {"records":{"ingredients":[{"name":"Dal","concerns":["milk"]}],
  "batches":[{"number":"T1","recipe":"Dal","station":"Hot"}],
  "leftovers":[{"batch":{"number":"B1","recipe":"Dal"},"origin":{"service":"Monday","place":0}}],
  "past":[{"name":"Dal","detail":"B1 of Monday","inputs":[{"place":1}]},
    {"name":"Dal","detail":"as of Monday","label":"dal","concerns":["milk"]}]},
  "decisions":{"hot\ndal":{"serving":"B1","serving_origin":{"service":"Monday","place":0}}}}
  `

test "a day that was saved before anything could be thrown out has its leftover, and can lose it" {
  var day = json.decode<Day>(saved_with_leftover)
  expect dish(day, "Dal").served_tags() == [tag_of(day, "B1 of Monday")]
  throw_out(edit day, "B1 of Monday")
  expect on_hand(day) == ["T1"] and dish(day, "Dal").served_tags() == [tag_of(day, "T1")]
}

test "a leftover that's thrown out stays in each batch that used it, or may have" {
  rows = each(
    "F3,Pie,Hot,B2",
    "F3,Pie,Hot",
    "F1,Broth\nF2,Gravy,,F1\nF3,Pie,Hot",
    "F2,Gravy,,B2 instead of Broth\nF3,Pie,Hot,F2",
    plain_pie,
  )

  day = friday_without_gravy(rows)
  expect in_pie(day) == [:fish, :wheat] and unmatched_names(day.records) == []
  served = dish(day, "Pie").served()
  expect parts_of(day.check().kitchen, served) == parts_of(friday(rows).check().kitchen, served)
}

test "a thrown-out leftover stays in a row that's corrected, left off one sheet or kept" {
  var day = friday_without_gravy("F1,Broth\nF2,Gravy,,F1\nF3,Pie,Cold")
  load(edit day, "{batch_headings}\nF1,Broth")
  load(edit day, "{batch_headings}\nf3,Pie,Hot,Rice\nF1,Broth\nF2,Gravy,,F1")
  expect first_chain(day) == "{fishy_gravy} (may be this batch) > Pie f3"
  close(edit day, "Friday", ["f3"])
  set_station(edit day, "f3 of Friday", "Hot")
  expect in_pie(day) == [:fish, :wheat]
}

test "a row loses a thrown-out leftover if it names another batch, or is another recipe's" {
  var day = friday_without_gravy("F1,Broth\nF2,Gravy,,F1\nF3,Pie,Hot")
  rows = each("F1,Broth\nF2,Gravy,,F1\nF3,Pie,Hot,F2", "F2,Broth\nF3,Gravy\nF1,Pie,Hot")
  load(edit day, "{batch_headings}\n{rows}")
  expect in_pie(day) == [:wheat]
}

test "a new batch with a thrown-out leftover's number doesn't take it out of an earlier row" {
  var day = friday_without_gravy("F3,Pie,Hot,B2")
  add(edit day, "B1,Broth\nB2,Gravy,,B1\nF4,Pie,,B2")
  expect in_pie(day) == [:fish, :wheat]
  expect chains_in(day, [:batch("f4")]) == ["wheat: Flour > Gravy B2 > Pie F4"]
}

test "a new row that names a thrown-out leftover has all that was in it, and unknown contents" {
  var day = friday_without_gravy("F1,Broth\nF2,Gravy,,F1")
  number = each("F3", "B2")
  add(edit day, "{number},Pie,Hot,B2")
  expect in_pie(day) == [:fish, :wheat, :unknown]
  expect first_chain(day) == "{fishy_gravy} (may be this batch) > Pie {number}"
}

test "each row counts the leftovers that were thrown out after it" {
  var day = friday("F0,Broth\nF1,Pie", kept: ["B1", "B2"])
  throw_out(edit day, "B2 of Thursday")
  add(edit day, "F2,Pilaf")
  throw_out(edit day, "B1 of Thursday")
  add(edit day, "F3,Pilaf")
  expect chains_in(day, [:batch("f1")])[0] == "{fishy_gravy} (may be this batch) > Pie F1"
  expect chains_in(day, [:batch("f2")]).size == 1 and chains_in(day, [:batch("f3")]) == []
}

test "a sauce with no batch counts a thrown-out leftover only if an earlier row used the sauce" {
  (earlier, has_fish) = each(("F1,Pie", true), ("F1,Pilaf", false))
  var day = friday(earlier, kept: ["B1"])
  throw_out(edit day, "B1 of Thursday")
  add(edit day, "F2,Pie,Hot")
  expect in_pie(day).has(:fish) == has_fish and in_pie(day).has(:unknown)
}
