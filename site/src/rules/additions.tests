import ../sample/sample
import ../thursday { add, dish, found_in, thursday }
import ./day { Day }
import ./phrases
import ./records { Tag }
import ./sheets { Sheet }

test "a row that differs in any cell stops the whole addition" {
  row = each(
    "B2,Pie,,B1",
    "B2,Gravy,Hot,B1",
    "B2,Gravy,,B4",
    "B2,Gravy",
    "B2,Gravy,,B1 instead of Flour",
    "b2,Gravy,,B1,Flour",
  )

  var day = thursday.day()
  add(edit day, "B7,Broth\n{row}")
  expect day == thursday.day()
}

test "a row that was made at another time differs from its batch" {
  batch = Batch { number: "B1", recipe: "Broth", made: "7 am" }
  expect addition_of([Batch { ..batch, made: "8 am" }], [batch]).changed.size == 1
}

test "case and spacing aren't a change to a row that's added again" {
  var day = thursday.day()
  add(edit day, "b1,BROTH,,harbor  stock Instead of plain stock\nB7,Broth")
  expect day.records.batches
    == thursday.day().records.batches + [Batch { number: "B7", recipe: "Broth" }]
}

test "a sheet that's downloaded and added again adds nothing" {
  rows = sheets.read(Sheet.batches.write(sample.records())).records.batches
  expect addition_of(rows, sample.records().batches) == Addition { fresh: [], changed: [] }
}

fn swapped() -> Day {
  var day = thursday.day()
  add(edit day, "B6,Gravy,,B4\nB7,Pie,,B6")
  day.serve(dish(day, "Pie").dish, Tag { number: "B7" })
  day
}

test "a swap hides no batch that's added later, until the dish is swapped again" {
  var day = swapped()
  add(edit day, "B8,Pie,Hot,B6; Peanut oil\nB9,Pie,Cold,B2\nB10,Pie,,B2")
  add(edit day, "B3,Pie,Hot,B2\nB11,Pie,Hot,B6; Tub")
  expect found_in(day, "Pie") == [:peanuts, :wheat, :unknown]
  expect phrases.errands(day.check()) == ["Hot: serve Pie from B7, B8 and B11, and not B3."]
  expect dish(day, "Pie").if_serving(day.check().kitchen, Tag { number: "B7" }).warnings == []

  day.serve(dish(day, "Pie").dish, Tag { number: "B7" })
  expect found_in(day, "Pie") == [:wheat]
}

test "a card that was printed before a batch was added can't be posted without its allergens" {
  var day = thursday.day()
  day.correct_undecided()
  day.note_printed()
  add(edit day, "B6,Pie,Hot,B2; Peanut oil")
  day.post_printed()
  expect dish(day, "Pie").status() == :to_print
  expect dish(day, "Pie").replacement?.listed == [:fish, :peanuts, :wheat]
}

test "a dish is named for each warning that's new, however the batch reaches it" {
  (rows, told) = each(
    ("B7,Pie,Hot,B2", ""),
    ("B7,Pie,Hot,B2; Tub", "Pie (Hot) has a new warning about unknown contents."),
    ("B7,Broth,,Peanut oil", "Pilaf (Nut-Free Bar) has a new warning about peanuts."),
    ("B7,Gravy,Side,B1", "Gravy (Side) has a new warning about fish and wheat."),
  )

  // This pilaf's card lists peanuts, so only its station can be wrong about them.
  var hall = thursday
  hall.batches.add("\nB6,Pilaf,Nut-Free Bar")
  hall.cards.add("\nPilaf,Nut-Free Bar,fish; peanuts")
  var day = hall.day()
  before = day.check()
  add(edit day, rows)
  expect phrases.new_warnings(before, day.check()).join(" ") == told
}
