// What the kitchen has on hand, once a leftover is thrown out.
import json
import ../thursday {
  batch_headings, close, dish, found_in, friday, load, set_station, tag_of, throw_out, thursday,
}
import ./changes { Change }
import ./day { Day }

const gravy = "B2 of Thursday"
const pilaf = "B5 of Thursday"

// Thursday's gravy has fish, and its pilaf is plain. Friday's pilaf has fish.
fn with_gravy_and_pilaf() -> Day {
  rows = "F1,Broth,,Harbor stock\nF2,Pilaf,Hot,F1\nF3,Pie,Hot,Rice instead of Gravy"
  friday(rows, kept: ["B2", "B5"])
}

fn on_hand(day: Day) -> List<Text> { day.records.pans().map(pan => pan.tag().text()) }

test "it stays out when the day is saved, and through a new sheet" {
  var day = with_gravy_and_pilaf()
  throw_out(edit day, gravy)
  day = json.decode<Day>(json.encode(day))
  load(edit day, "{batch_headings}\nS1,Broth")
  expect on_hand(day) == ["S1", pilaf]
}

test "only a leftover can be thrown out, and only once" {
  var day = with_gravy_and_pilaf()
  tag = tag_of(day, each(gravy, "F2"))
  throw_out(edit day, gravy)
  before = copy day
  Change.throw_out(tag).apply(edit day)
  expect day == before
}

test "one that shares its number stays" {
  var day = with_gravy_and_pilaf()
  load(edit day, "{batch_headings}\nB2,Broth")
  close(edit day, "Thursday", ["B2", gravy])
  throw_out(edit day, gravy)
  expect day.records.pans().map(pan => pan.batch.recipe) == ["Gravy"]
}

test "a swap to it ends at every station, and every other decision stays" {
  var day = with_gravy_and_pilaf()
  (hot, pie) = (dish(day, "Pilaf").dish.id, dish(day, "Pie").dish.id)
  day.correct_undecided()
  day.note_printed()
  day.serve(pie, tag_of(day, gravy))
  day.set_pulled("cold\npilaf", true)
  before = copy day.decisions
  for id in [hot, "cold\npilaf"] { day.serve(id, tag_of(day, pilaf)) }
  set_station(edit day, pilaf, "Hot")
  expect found_in(day, "Pilaf") == []

  throw_out(edit day, pilaf)
  expect found_in(day, "Pilaf") == [:fish] and dish(day, "Pilaf").status() == :printed
  expect day.decisions.get(hot) == before.get(hot)
  expect day.decisions.get("cold\npilaf") == before.get("cold\npilaf")
  expect day.decision(pie).swapped_in()?.number == "B2"
}

test "a tab that hasn't heard of it can't serve it or keep it" {
  var day = with_gravy_and_pilaf()
  (tag, hot) = (tag_of(day, pilaf), dish(day, "Pilaf").dish.id)
  throw_out(edit day, pilaf)
  Change.serve(hot, tag).apply(edit day)
  Change.set_station(tag, "Hot").apply(edit day)
  expect dish(day, "Pilaf").served_tags() == [Tag { number: "F2" }]
  Change.close("Friday", [tag]).apply(edit day)
  expect day.records.leftovers == [] and day.records.past == [] and day.records.discards == []
}

const saved_with_leftover = `
  {"records":{"ingredients":[{"name":"Dal","concerns":["milk"]}],
  "batches":[{"number":"T1","recipe":"Dal","station":"Hot"}],
  "leftovers":[{"batch":{"number":"B1","recipe":"Dal"},"origin":{"service":"Monday","place":0}}],
  "past":[{"name":"Dal","detail":"B1 of Monday","inputs":[{"place":1}]},
    {"name":"Dal","detail":"as of Monday","label":"dal","concerns":["milk"]}]},
  "decisions":{"hot\ndal":{"serving":"B1","serving_origin":{"service":"Monday","place":0}}}}
  `

test "a day that was saved before anything could be thrown out has its leftover, and can lose it" {
  var day = json.decode<Day>(saved_with_leftover)
  expect dish(day, "Dal").served_tags() == [tag_of(day, "B1 of Monday")]
  throw_out(edit day, "B1 of Monday")
  expect on_hand(day) == ["T1"] and dish(day, "Dal").served_tags() == [tag_of(day, "T1")]
}
