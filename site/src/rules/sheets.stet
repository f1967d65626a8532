// Reading and writing the four sheets as CSV. A sheet is recognized by its headings.
import csv
import ./card_row { card_in }
import ./cells
import ./listings
import ./names
import ./records { Batch, Ingredient, Posted, Recipe, Records }
import ./written

pub table Sheet | title: Str {
  cards         | "Cards"
  batches       | "Batches"
  recipes       | "Recipes"
  ingredients   | "Ingredients"
}

pub fn Sheet.headings(self) -> List<Text> {
  match self {
    :cards => ["Card", "Station", "Contains", "Claims"]
    :batches => ["Batch", "Recipe", "Made", "Station", "Used", "Left out"]
    :recipes => ["Recipe", "Ingredients"]
    :ingredients => ["Ingredient", "Contains", "Note"]
  }
}

const optional_headings = ["Made", "Note"]

pub data Unreadable { reason: Text }

// Only one sheet of `records` is filled in. `remarks` say what was passed over.
pub data Loaded { sheet: Sheet, records: Records = Records {}, remarks: List<Text> = [] }

// `cells` are by the keys of their headings.
data Row { line: Int, cells: Map<Text, Text> }

fn Row.get(self, heading: Str) -> Str { @cells.get(names.key(heading)) else "" }

fn Row.required(self, heading: Str) -> Text {
  cell = @get(heading)
  if cell.is_empty() {
    fail Unreadable { reason: "Line {@line} has nothing under “{heading}”." }
  }

  cell
}

// What else an ingredient may have. In "Stock,celery, fish", the fish lands under Note.
fn Row.traces(self) -> Text {
  note = @get("Note")
  if listings.is_only_concerns(note) { "{@get("May contain")};{note}" } else { @get("May contain") }
}

// Cells have semicolons of their own, so only the headings can say what separates them.
fn separator_of(text: Str) -> csv.Separator {
  (top, _) = text.trim().cut('\n')
  if top.has('\t') { '\t' } else if top.has(',') { ',' } else { ';' }
}

// Returns the headings, and the rows under them that aren't blank.
fn rows_of(text: Str) -> (List<Text>, List<Row>) {
  separator = separator_of(text)
  repaired = csv.repair(text, separator)
  var reader = csv.reader(repaired, separator), headings = List<Text>(), rows = List<Row>()
  while reader.next() {
    if reader.row.all(cell => cell.is_blank()) { continue }
    if headings.is_empty() {
      headings = reader.row.map(cell => Text(cell.trim()))
    } else {
      rows.push(row_of(headings, reader.row, reader.line))
    }
  }

  (headings, rows)
}

spec fn Row.has_cell(self, headings: [Text], column: Int, text: Str) -> Bool {
  text.is_blank()
    or @cells.get(names.key(headings.get(column) else "")) == csv.unescape_formula(text.trim())
}

fn row_of(headings: [Text], texts: [Text], line: Int) -> Row {
  claim if succeeds {
    every column, text in texts { result.has_cell(headings, column, text) }
  }

  var row = Row { line, cells: Map() }
  for column, text in texts {
    invariant every done in 0..column { row.has_cell(headings, done, texts[done]) }

    if text.is_blank() { continue }
    key = names.key(headings.get(column) else "")
    if key.is_empty() or row.cells.has(key) {
      fail Unreadable {
        reason: "Line {line} has “{text.trim()}” in a column with no heading of its own.",
      }
    }

    row.cells[key] = csv.unescape_formula(text.trim())
  }

  // A comma that's typed into a cell pushes the rest of the row into the wrong columns.
  if texts.size > headings.size {
    fail Unreadable {
      reason: "Line {line} has more cells than there are headings. Put quotes round any cell "
        + "that has a comma.",
    }
  }

  row
}

fn has_heading(headings: [Text], wanted: Str) -> Bool {
  headings.any(heading => names.are_same(heading, wanted))
}

fn sheet_with(headings: [Text]) -> Sheet {
  sheet = Sheet.all.first_where(sheet => has_heading(headings, sheet.headings()[0]))
    else fail Unreadable {
      reason: "Its first line needs the heading Card, Batch, Recipe or Ingredient.",
    }

  for wanted in sheet.headings() {
    if not has_heading(headings, wanted) and not optional_headings.has(wanted) {
      fail Unreadable { reason: "A sheet of {sheet.name} needs a column headed “{wanted}”." }
    }
  }

  sheet
}

// The record at a position has all that this row's cells say.
spec fn Loaded.has_row(self, at: Int, row: Row) -> Bool {
  match @sheet {
    :ingredients => @records.ingredients.get(at) is some(it) and row.is_ingredient(it)
    :recipes => @records.recipes.get(at) is some(it) and row.is_recipe(it)
    :batches => @records.batches.get(at) is some(it) and row.is_batch(it)
    :cards => @records.cards.get(at) is some(it) and it.id == at and row.is_card(it)
  }
}

spec fn Row.is_ingredient(self, it: Ingredient) -> Bool {
  it.name == @get("Ingredient")
    and it.concerns == listings.label_in(@get("Contains"), @traces()).concerns
}

spec fn Row.is_recipe(self, it: Recipe) -> Bool {
  it.name == @get("Recipe") and it.ingredients == cells.names_in(@get("Ingredients"))
}

spec fn Row.is_batch(self, it: Batch) -> Bool {
  it.number == @get("Batch")
    and it.recipe == @get("Recipe")
    and it.station == @get("Station")
    and it.used == cells.uses_in(@get("Used"))
    and it.left_out == cells.names_in(@get("Left out"))
}

spec fn Row.is_card(self, it: Posted) -> Bool {
  it.station == @get("Station")
    and it.card == card_in(@get("Card"), @get("Contains"), @get("Claims"))
}

spec fn Loaded.size(self) -> Int {
  match @sheet {
    :ingredients => @records.ingredients.size
    :recipes => @records.recipes.size
    :batches => @records.batches.size
    :cards => @records.cards.size
  }
}

fn Loaded.add_ingredient(edit self, row: Row) {
  name = row.required("Ingredient")
  label = listings.label_in(row.get("Contains"), row.traces())
  for word in label.strange {
    @remarks.push("“{word}” isn't a word that this page knows, so {name} has unknown contents.")
  }

  @records.ingredients.push(Ingredient { name, concerns: label.concerns, note: row.get("Note") })
}

fn Loaded.add_recipe(edit self, row: Row) {
  ingredients = cells.names_in(row.get("Ingredients"))
  @records.recipes.push(Recipe { name: row.required("Recipe"), ingredients })
}

fn Loaded.add_batch(edit self, row: Row) {
  @records.batches.push(Batch {
    number: row.required("Batch"),
    recipe: row.required("Recipe"),
    made: row.get("Made"),
    station: row.get("Station"),
    used: cells.uses_in(row.get("Used")),
    left_out: cells.names_in(row.get("Left out")),
  })
}

fn Loaded.add_card(edit self, row: Row) {
  card = card_in(row.required("Card"), row.get("Contains"), row.get("Claims"))
  @records.cards.push(Posted { id: @records.cards.size, station: row.get("Station"), card })
}

fn Loaded.add_rows(edit self, rows: [Row]) {
  proved require @size() == 0
  claim if succeeds {
    @size() == rows.size and every at, row in rows { @has_row(at, row) }
  }

  for at, row in rows {
    invariant @size() == at and every done in 0..at { @has_row(done, rows[done]) }

    match @sheet {
      :cards => @add_card(row)
      :batches => @add_batch(row)
      :recipes => @add_recipe(row)
      :ingredients => @add_ingredient(row)
    }
  }
}

fn refuse_repeated_numbers(batches: [Batch]) {
  claim succeeds == written.has_distinct_numbers(batches)

  var seen = Set<Text>()
  for at, batch in batches {
    invariant every key: Text { seen.has(key) == written.has_number(batches[..at], key) }

    if not seen.add(names.key(batch.number)) {
      fail Unreadable { reason: "Two batches have the number {batch.number}." }
    }
  }
}

pub fn read(text: Str) -> Loaded fails Unreadable {
  claim if succeeds { written.has_distinct_numbers(result.records.batches) }
  claim if succeeds and rows_of(text) returns (_, rows) {
    result.size() == rows.size and every at, row in rows { result.has_row(at, row) }
  }

  (headings, rows) = rows_of(text) catch csv.ParseError(problem) {
    fail Unreadable { reason: "It isn't valid CSV: {problem}." }
  }

  var loaded = Loaded { sheet: sheet_with(headings) }
  var understood = loaded.sheet.headings() + [""]
  if loaded.sheet == :ingredients { understood.push("May contain") }
  for heading in headings {
    if not has_heading(understood, heading) {
      loaded.remarks.push("The column “{heading}” wasn't read.")
    }
  }

  loaded.add_rows(rows)
  refuse_repeated_numbers(loaded.records.batches)
  loaded
}

pub spec fn have_distinct_numbers(files: [Loaded]) -> Bool {
  every at in 0..files.size { written.has_distinct_numbers(files[at].records.batches) }
}

pub spec fn Sheet.is_empty_in(self, records: Records) -> Bool {
  match self {
    :cards => records.cards.is_empty()
    :batches => records.batches.is_empty()
    :recipes => records.recipes.is_empty()
    :ingredients => records.ingredients.is_empty()
  }
}

// Puts this sheet in place of the one that `records` has.
pub fn Loaded.put_in(self, edit records: Records) {
  match @sheet {
    :cards => records.cards = @records.cards
    :batches => records.batches = @records.batches
    :recipes => records.recipes = @records.recipes
    :ingredients => records.ingredients = @records.ingredients
  }
}

// A sheet's cells, in the order of its headings.
pub fn Sheet.rows(self, records: Records) -> List<List<Text>> {
  match self {
    :cards => records.cards.map(posted => [
      posted.card.title,
      posted.station,
      listings.listing_text(posted.card.listed, others: posted.card.also_listed),
      posted.card.promises.map(promise => promise.label()).join("; "),
    ])
    :batches => records.batches.map(batch => [
      batch.number,
      batch.recipe,
      batch.made,
      batch.station,
      batch.used.map(use => use.text()).join("; "),
      batch.left_out.join("; "),
    ])
    :recipes => records.recipes.map(recipe => [recipe.name, recipe.ingredients.join("; ")])
    :ingredients =>
      records.ingredients.map(it => [it.name, listings.listing_text(it.concerns), it.note])
  }
}

pub fn Sheet.write(self, records: Records) -> Text {
  var writer = csv.Writer.for_people(',', line_ending: :lf)
  writer.write_row(@headings())
  for row in @rows(records) { writer.write_row(row) }
  writer.take_text()
}
