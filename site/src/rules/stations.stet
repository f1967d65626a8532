// Lays the line out by station, as someone would walk it.
import ./day { Check }
import ./names
import ./records { Posted }
import ./review { Review }

pub data Station { key name: Text, reviews: List<Review> = [], strays: List<Posted> = [] }

// The stations are in the order of the cards, and those that have no card come last.
pub fn stations_of(check: Check, cards: [Posted]) -> List<Station> {
  var stations = Map<Text, Station>()
  for posted in cards { _ = station_named(edit stations, posted.station) }
  for review in check.reviews {
    station_named(edit stations, review.dish.station).reviews.push(review)
  }

  for posted in check.strays {
    station_named(edit stations, posted.station).strays.push(posted)
  }

  stations.values().filter(station => station.reviews.size + station.strays.size > 0)
}

fn station_named(edit stations: Map<Text, Station>, name: Str) -> edit Station {
  title = station_name(name)
  stations.get_or_insert(names.key(title), Station { name: title })
}

pub fn station_name(name: Str) -> Text {
  if name.is_blank() { "No station" } else { name }
}
