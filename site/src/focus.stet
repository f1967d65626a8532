// What the manager is looking at. None of this is saved.
import ./desk
import ./rules/kitchen { Id }
import ./rules/stations { stations_of }

pub table Screen | label: Str {
  line           | "The line"
  trace          | "Trace"
  sheets         | "Sheets"
  print          | "Print"
}

// A place on the line has a dish, or only a card.
pub type Place = dish(Text) | stray(Int)

pub var screen = Screen.line
pub var followed: Id? = none
var place: Place? = none

pub live stations = stations_of(desk.check, desk.today.records.cards)

live places = @stations.flat_map(station => {
  station.reviews.map(review => Place.dish(review.dish.id))
    + station.strays.map(posted => Place.stray(posted.id))
})

// The chosen place may have gone, as a card does when it's taken down.
pub live chosen = @places.first_where(it => it == @place)
pub live current = if @chosen is some(it) { it } else { @places.first() }

// The next place along the line that needs a decision, going round from the end to the start.
pub live next_open: Place? = {
  at = @places.find_where(it => it == @current) else 0
  (@places[at..] + @places[..at]).first_where(it => it != @current and needs_decision(it))
}

fn needs_decision(candidate: Place) -> Bool {
  match candidate {
    :dish(id) => desk.check.review_of(id) is some(review) and review.status().is_open
    :stray(_) => true
  }
}

pub fn show(next: Screen) { @screen = next }

pub fn show_place(next: Place) { (@screen, @place) = (:line, next) }

// On a phone, this goes back to the list.
pub fn leave_place() { @place = none }

pub fn follow(id: Id) { (@screen, @followed) = (:trace, id) }
