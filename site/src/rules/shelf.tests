// How a later service comes to use a leftover.
import json
import ../thursday {
  add, batch_headings, chains_in, close, dish, found_in, friday, friday_without_gravy, load,
  set_station, tag_of, throw_out, thursday,
}
import ./concerns { Concern }
import ./cooking { unmatched_names }
import ./day { Day }
import ./explain { parts_of }
import ./faces { printout_of }
import ./phrases

fn in_pie(day: Day) -> List<Concern> { found_in(day, "Pie") }
fn first_chain(day: Day) -> Text { chains_in(day, dish(day, "Pie").served())[0] }

const fishy_gravy =
  "fish: Harbor stock (instead of Plain stock) > Broth B1 of Thursday > Gravy B2 of Thursday"

test "a row names a leftover by its number, and a batch that wasn't kept is on no sheet" {
  day = friday("F0,Gravy,,Peanut oil\nF1,Pie,Hot,b2")
  expect in_pie(day) == [:fish, :wheat] and first_chain(day) == "{fishy_gravy} > Pie F1"
  for lost in ["B1", "B4"] {
    with_lost = friday("F1,Pie,Hot,B2; {lost}")
    expect in_pie(with_lost) == [:fish, :wheat, :unknown]
    expect unmatched_names(with_lost.records) == [lost]
  }
}

test "if a row doesn't say which batch of a sauce it used, its leftovers count too" {
  fresh = "F1,Broth\nF2,Gravy,,F1"
  expect first_chain(friday("{fresh}\nF3,Pie,Hot")) == "{fishy_gravy} (may be this batch) > Pie F3"
  expect in_pie(friday("{fresh}\nF3,Pie,Hot,F2")) == [:wheat]
  expect in_pie(friday("F3,Pie,Hot")) == [:fish, :wheat]
}

test "a shared number means each batch that has it, and the chain says so" {
  day = friday("B1,Broth\nB2,Gravy,,B1\nB3,Pie,Hot,B2")
  expect first_chain(day) == "{fishy_gravy} (shared number, may be this batch) > Pie B3"
  expect chains_in(day, [:batch("b2")]) == ["wheat: Flour > Gravy B2"]

  expect first_chain(friday("B2,Broth\nB3,Pie,Hot,B2 instead of Gravy"))
    == "{fishy_gravy} (instead of Gravy; shared number, may be this batch) > Pie B3"
}

test "two leftovers can share a number, and the next service remembers the doubt" {
  var day = friday("B1,Broth,,Peanut oil\nB2,Gravy,,B1\nB3,Pie,,B2")
  close(edit day, "Friday", ["B2", "B3", "B2 of Thursday"])
  add(edit day, "S1,Pie,Hot,B3 instead of Gravy")
  expect first_chain(day)
    == "{fishy_gravy} (shared number, may be this batch) > Pie B3 of Friday (instead of Gravy) > Pie S1"

  load(edit day, "{batch_headings}\nS1,Pie,Hot,B2")
  expect in_pie(day) == [:fish, :peanuts, :wheat]
}

test "a number that may mean something else doesn't say which batch of the sauce was used" {
  nutty = "F1,Gravy,,Peanut oil instead of Broth"
  expect in_pie(friday("{nutty}\nB2,Broth\nF3,Pie,Hot,B2")) == [:fish, :peanuts, :wheat]
  expect in_pie(friday("{nutty}\nB4,Gravy\nF3,Pie,Hot,B4", kept: ["B4"])) == [:peanuts, :wheat]
}

test "a row that names its own number means the leftover that has it" {
  expect in_pie(friday("F1,Gravy,,Peanut oil\nB2,Pie,Hot,B2")) == [:fish, :wheat]
  expect in_pie(friday("B3,Pie,Hot,B2; B3")) == [:fish, :wheat, :unknown]
}

test "a batch that's made only of a leftover has known contents" {
  expect in_pie(friday("F1,Pie,Hot,B2,Rice")) == [:fish, :wheat]
}

const plain_pie = "B1,Broth\nB2,Gravy,,B1\nB3,Pie,Hot,B2"

test "a swap is to the very batch that she picked, whatever shares its number" {
  var day = friday(plain_pie, kept: ["B3"])
  pie = dish(day, "Pie").dish.id
  expect in_pie(day) == [:wheat]
  day.serve(pie, tag_of(day, "B3 of Thursday"))
  day = json.decode<Day>(json.encode(day))
  expect in_pie(day) == [:fish, :wheat]
  expect phrases.swap_text(dish(day, "Pie")) == "Serving B3 of Thursday in place of B3."
  day.serve(pie, tag_of(day, "B3"))
  expect in_pie(day) == [:wheat]
}

test "a leftover on the line is checked like an added batch, which no earlier swap hides" {
  var day = friday("{plain_pie}\nB4,Pie,,B2", kept: ["B3"])
  day.serve(dish(day, "Pie").dish.id, tag_of(day, "B4"))
  set_station(edit day, "B3 of Thursday", "hot")
  expect in_pie(day) == [:fish, :wheat]
  set_station(edit day, "B3 of Thursday", "")
  expect in_pie(day) == [:wheat]

  // A later swap withdraws it, until it's put on the line again.
  set_station(edit day, "B3 of Thursday", "Hot")
  day.serve(dish(day, "Pie").dish.id, tag_of(day, "B4"))
  expect phrases.errands(day.check())[0] == "Hot: serve Pie from B4, and not B3 or B3 of Thursday."
  set_station(edit day, "B3 of Thursday", "")
  set_station(edit day, "B3 of Thursday", "Hot")
  expect in_pie(day) == [:fish, :wheat]
}

test "it's checked against its station's claim, and stays on the line through a new sheet" {
  var day = friday("", kept: ["B3"])
  set_station(edit day, "B3 of Thursday", "Vegan Bar")
  day.set_pulled(dish(day, "Pie").dish.id, true)
  load(edit day, "{batch_headings}\nF1,Broth")
  expect dish(day, "Pie").station_warnings.map(it => it.concern) == [:fish]
  expect dish(day, "Pie").status().is_open

  close(edit day, "Friday", ["B3 of Thursday"])
  expect day.check().reviews.is_empty()
}

test "the name of a service isn't printed on a card" {
  var day = friday("", kept: ["B3"])
  set_station(edit day, "B3 of Thursday", "Hot")
  day.correct_undecided()
  expect printout_of(dish(day, "Pie"))?.footer == "Hot · B3"
}

test "a leftover that's thrown out stays in each batch that used it, or may have" {
  rows = each(
    "F3,Pie,Hot,B2",
    "F3,Pie,Hot",
    "F1,Broth\nF2,Gravy,,F1\nF3,Pie,Hot",
    "F2,Gravy,,B2 instead of Broth\nF3,Pie,Hot,F2",
    plain_pie,
  )

  day = friday_without_gravy(rows)
  expect in_pie(day) == [:fish, :wheat] and unmatched_names(day.records) == []
  served = dish(day, "Pie").served()
  expect parts_of(day.check().kitchen, served) == parts_of(friday(rows).check().kitchen, served)
}

test "it stays there when the row is corrected, or is left off one sheet, and at closing" {
  var day = friday_without_gravy("F1,Broth\nF2,Gravy,,F1\nF3,Pie,Cold")
  load(edit day, "{batch_headings}\nF1,Broth")
  load(edit day, "{batch_headings}\nf3,Pie,Hot,Rice\nF1,Broth\nF2,Gravy,,F1")
  expect first_chain(day) == "{fishy_gravy} (may be this batch) > Pie f3"
  close(edit day, "Friday", ["f3"])
  set_station(edit day, "f3 of Friday", "Hot")
  expect in_pie(day) == [:fish, :wheat]
}

test "a row is cleared by saying which batch it did use, and another recipe's row is a new one" {
  var day = friday_without_gravy("F1,Broth\nF2,Gravy,,F1\nF3,Pie,Hot")
  rows = each("F1,Broth\nF2,Gravy,,F1\nF3,Pie,Hot,F2", "F2,Broth\nF3,Gravy\nF1,Pie,Hot")
  load(edit day, "{batch_headings}\n{rows}")
  expect in_pie(day) == [:wheat]
}

test "a new batch with its number doesn't take it out of an earlier row" {
  var day = friday_without_gravy("F3,Pie,Hot,B2")
  add(edit day, "B1,Broth\nB2,Gravy,,B1\nF4,Pie,,B2")
  expect in_pie(day) == [:fish, :wheat]
  expect chains_in(day, [:batch("f4")]) == ["wheat: Flour > Gravy B2 > Pie F4"]
}

test "a new row that gives its number has all that was in it, and unknown contents" {
  var day = friday_without_gravy("F1,Broth\nF2,Gravy,,F1")
  number = each("F3", "B2")
  add(edit day, "{number},Pie,Hot,B2")
  expect in_pie(day) == [:fish, :wheat, :unknown]
  expect first_chain(day) == "{fishy_gravy} (may be this batch) > Pie {number}"
}

test "each row counts those that were thrown out after it" {
  var day = friday("F0,Broth\nF1,Pie", kept: ["B1", "B2"])
  throw_out(edit day, "B2 of Thursday")
  add(edit day, "F2,Pilaf")
  throw_out(edit day, "B1 of Thursday")
  add(edit day, "F3,Pilaf")
  expect chains_in(day, [:batch("f1")])[0] == "{fishy_gravy} (may be this batch) > Pie F1"
  expect chains_in(day, [:batch("f2")]).size == 1 and chains_in(day, [:batch("f3")]) == []
}

test "a sauce with no batch on record counts it only if an earlier row used that sauce" {
  (earlier, has_fish) = each(("F1,Pie", true), ("F1,Pilaf", false))
  var day = friday(earlier, kept: ["B1"])
  throw_out(edit day, "B1 of Thursday")
  add(edit day, "F2,Pie,Hot")
  expect in_pie(day).has(:fish) == has_fish and in_pie(day).has(:unknown)
}
