// A kitchen whose Thursday gravy has fish, for cases that run from one service to the next.
import ./hall { Hall }
import ./rules/changes { Change }
import ./rules/concerns { Concern }
import ./rules/day { Day }
import ./rules/explain { steps_of }
import ./rules/kitchen { Id }
import ./rules/records { Tag }
import ./rules/review { Review }
import ./rules/sheets

pub const batch_headings = "Batch,Recipe,Station,Used,Left out"

pub const thursday = Hall {
  labels: "Rice,none\nFlour,wheat\nPlain stock,none\nHarbor stock,fish\nPeanut oil,peanuts\nTub,",
  recipes: "Broth,Plain stock\nGravy,Broth; Flour\nPie,Gravy; Rice\nPilaf,Broth; Rice",
  cards: "Pie,Hot,wheat,Vegan\nPilaf,Hot,none,Vegan",
  batches: """
    B1,Broth,,Harbor stock instead of Plain stock
    B2,Gravy,,B1
    B3,Pie,Hot,B2
    B4,Broth
    B5,Pilaf,Hot,B4
    """,
}

pub const thursday_without_pie = Hall {
  ..thursday,
  batches: thursday.batches.replace("B3,Pie,Hot,B2\n", ""),
}

// The service after Thursday's, with these rows of its own. Thursday's gravy, B2, has fish.
pub fn friday(rows: Str, kept: List<Text> = ["B2"]) -> Day {
  var day = thursday.day()
  close(edit day, "Thursday", kept)
  load(edit day, "{batch_headings}\n{rows}")
  day
}

// Thursday's gravy is thrown out after these rows are on record.
pub fn friday_without_gravy(rows: Str) -> Day {
  var day = friday(rows)
  throw_out(edit day, "B2 of Thursday")
  day
}

pub fn add(edit day: Day, rows: Str) {
  Change.add_batches(sheets.read("{batch_headings}\n{rows}").records.batches).apply(edit day)
}

pub fn dish(day: Day, name: Str) -> Review {
  day.check().reviews.first_where(review => review.dish.name == name) else panic("no such dish")
}

pub fn found_in(day: Day, name: Str) -> List<Concern> {
  dish(day, name).findings.map(finding => finding.concern)
}

// `text` is a number, or as in "B2 of Thursday" for a leftover.
pub fn tag_of(day: Day, text: Str) -> Tag {
  day.records.pans().map(pan => pan.tag()).first_where(tag => tag.text() == text)
    else panic("no such batch")
}

pub fn close(edit day: Day, service: Str, kept: [Text]) {
  tags = kept.map(text => tag_of(day, text))
  Change.close(service, tags).apply(edit day)
}

pub fn set_station(edit day: Day, leftover: Str, station: Str) {
  tag = tag_of(day, leftover)
  Change.set_station(tag, station).apply(edit day)
}

pub fn throw_out(edit day: Day, leftover: Str) {
  tag = tag_of(day, leftover)
  Change.throw_out(tag).apply(edit day)
}

pub fn load(edit day: Day, sheet: Str) { Change.load_files([sheets.read(sheet)]).apply(edit day) }

// Each chain of each concern in some batches, as in "fish: Harbor stock > Broth B1".
pub fn chains_in(day: Day, batches: [Id]) -> List<Text> {
  kitchen = day.check().kitchen
  kitchen.findings(batches).flat_map(finding => finding.chains.map(chain => {
    steps = steps_of(kitchen, chain).map(step => {
      remark = if step.remark.is_empty() { "" } else { " ({step.remark})" }
      "{"{step.name} {step.detail}".trim()}{remark}"
    })

    "{finding.concern.name}: {steps.join(" > ")}"
  }))
}

pub fn in_pie(day: Day) -> List<Concern> { found_in(day, "Pie") }
pub fn first_chain(day: Day) -> Text { chains_in(day, dish(day, "Pie").served())[0] }

// The start of a chain that runs through Thursday's gravy.
pub const fishy_gravy =
  "fish: Harbor stock (instead of Plain stock) > Broth B1 of Thursday > Gravy B2 of Thursday"

// Friday's rows for a pie with no fish, which reuse Thursday's numbers.
pub const plain_pie = "B1,Broth\nB2,Gravy,,B1\nB3,Pie,Hot,B2"
