// A kitchen whose Thursday gravy has fish, for cases that run from one service to the next.
import ./hall { Hall }
import ./rules/changes { Change }
import ./rules/concerns { Concern }
import ./rules/day { Day }
import ./rules/review { Review }
import ./rules/sheets

pub const batch_headings = "Batch,Recipe,Station,Used,Left out"

pub const thursday = Hall {
  labels: "Rice,none\nFlour,wheat\nPlain stock,none\nHarbor stock,fish\nPeanut oil,peanuts\nTub,",
  recipes: "Broth,Plain stock\nGravy,Broth; Flour\nPie,Gravy; Rice\nPilaf,Broth; Rice",
  cards: "Pie,Hot,wheat,Vegan\nPilaf,Hot,none,Vegan",
  batches: """
    B1,Broth,,Harbor stock instead of Plain stock
    B2,Gravy,,B1
    B3,Pie,Hot,B2
    B4,Broth
    B5,Pilaf,Hot,B4
    """,
}

pub fn add(edit day: Day, rows: Str) {
  Change.add_batches(sheets.read("{batch_headings}\n{rows}").records.batches).apply(edit day)
}

pub fn dish(day: Day, name: Str) -> Review {
  day.check().reviews.first_where(review => review.dish.name == name) else panic("no such dish")
}

pub fn found_in(day: Day, name: Str) -> List<Concern> {
  dish(day, name).findings.map(finding => finding.concern)
}
