// How a later service comes to use a leftover.
import json
import ../thursday {
  add, batch_headings, chains_in, close, dish, first_chain, fishy_gravy, friday, in_pie, load,
  plain_pie, set_station, tag_of,
}
import ./cooking { unmatched_names }
import ./day { Day }
import ./explain { parts_of }
import ./faces { printout_of }
import ./phrases

test "a row names a leftover by its number, and a batch that wasn't kept is on no sheet" {
  day = friday("F0,Gravy,,Peanut oil\nF1,Pie,Hot,b2")
  expect in_pie(day) == [:fish, :wheat] and first_chain(day) == "{fishy_gravy} > Pie F1"
  for lost in ["B1", "B4"] {
    with_lost = friday("F1,Pie,Hot,B2; {lost}")
    expect in_pie(with_lost) == [:fish, :wheat, :unknown]
    expect unmatched_names(with_lost.records) == [lost]
  }
}

test "if a row doesn't say which batch of a sauce it used, its leftovers count too" {
  fresh = "F1,Broth\nF2,Gravy,,F1"
  expect first_chain(friday("{fresh}\nF3,Pie,Hot")) == "{fishy_gravy} (may be this batch) > Pie F3"
  expect in_pie(friday("{fresh}\nF3,Pie,Hot,F2")) == [:wheat]
  expect in_pie(friday("F3,Pie,Hot")) == [:fish, :wheat]
}

test "a shared number means each batch that has it, and the chain says so" {
  day = friday("B1,Broth\nB2,Gravy,,B1\nB3,Pie,Hot,B2")
  expect first_chain(day) == "{fishy_gravy} (shared number, may be this batch) > Pie B3"
  expect chains_in(day, [:batch("b2")]) == ["wheat: Flour > Gravy B2"]

  expect first_chain(friday("B2,Broth\nB3,Pie,Hot,B2 instead of Gravy"))
    == "{fishy_gravy} (instead of Gravy; shared number, may be this batch) > Pie B3"
}

test "two leftovers can share a number, and the next service remembers the doubt" {
  var day = friday("B1,Broth,,Peanut oil\nB2,Gravy,,B1\nB3,Pie,,B2")
  close(edit day, "Friday", ["B2", "B3", "B2 of Thursday"])
  add(edit day, "S1,Pie,Hot,B3 instead of Gravy")
  expect first_chain(day)
    == "{fishy_gravy} (shared number, may be this batch) > Pie B3 of Friday (instead of Gravy) > Pie S1"

  load(edit day, "{batch_headings}\nS1,Pie,Hot,B2")
  expect in_pie(day) == [:fish, :peanuts, :wheat]
}

test "a number that may mean something else doesn't say which batch of the sauce was used" {
  nutty = "F1,Gravy,,Peanut oil instead of Broth"
  expect in_pie(friday("{nutty}\nB2,Broth\nF3,Pie,Hot,B2")) == [:fish, :peanuts, :wheat]
  expect in_pie(friday("{nutty}\nB4,Gravy\nF3,Pie,Hot,B4", kept: ["B4"])) == [:peanuts, :wheat]
}

test "a row that names its own number means the leftover that has it" {
  expect in_pie(friday("F1,Gravy,,Peanut oil\nB2,Pie,Hot,B2")) == [:fish, :wheat]
  expect in_pie(friday("B3,Pie,Hot,B2; B3")) == [:fish, :wheat, :unknown]
}

test "a batch that's made only of a leftover has known contents" {
  expect in_pie(friday("F1,Pie,Hot,B2,Rice")) == [:fish, :wheat]
}

test "a swap is to the very batch that she picked, whatever shares its number" {
  var day = friday(plain_pie, kept: ["B3"])
  pie = dish(day, "Pie").dish
  expect in_pie(day) == [:wheat]
  day.serve(pie, tag_of(day, "B3 of Thursday"))
  day = json.decode<Day>(json.encode(day))
  expect in_pie(day) == [:fish, :wheat]
  expect phrases.swap_text(dish(day, "Pie")) == "Serving B3 of Thursday in place of B3."
  day.serve(pie, tag_of(day, "B3"))
  expect in_pie(day) == [:wheat]
}

test "a leftover on the line is checked like an added batch, which no earlier swap hides" {
  var day = friday("{plain_pie}\nB4,Pie,,B2", kept: ["B3"])
  day.serve(dish(day, "Pie").dish, tag_of(day, "B4"))
  set_station(edit day, "B3 of Thursday", "hot")
  expect in_pie(day) == [:fish, :wheat]
  set_station(edit day, "B3 of Thursday", "")
  expect in_pie(day) == [:wheat]

  // A later swap withdraws it, until it's put on the line again.
  set_station(edit day, "B3 of Thursday", "Hot")
  day.serve(dish(day, "Pie").dish, tag_of(day, "B4"))
  expect phrases.errands(day.check())[0] == "Hot: serve Pie from B4, and not B3 or B3 of Thursday."
  set_station(edit day, "B3 of Thursday", "")
  set_station(edit day, "B3 of Thursday", "Hot")
  expect in_pie(day) == [:fish, :wheat]
}

test "a leftover is checked against its station's claim, and stays there through a new sheet" {
  var day = friday("", kept: ["B3"])
  set_station(edit day, "B3 of Thursday", "Vegan Bar")
  day.set_pulled(dish(day, "Pie").dish.id, true)
  load(edit day, "{batch_headings}\nF1,Broth")
  expect dish(day, "Pie").station_warnings.map(it => it.concern) == [:fish]
  expect dish(day, "Pie").status().is_open

  close(edit day, "Friday", ["B3 of Thursday"])
  expect day.check().reviews.is_empty()
}

test "the name of a service isn't printed on a card" {
  var day = friday("", kept: ["B3"])
  set_station(edit day, "B3 of Thursday", "Hot")
  day.correct_undecided()
  expect printout_of(dish(day, "Pie"))?.footer == "Hot · B3"
}
