// Reading and writing the lists that a sheet keeps in one cell.
import ./cards { Card }
import ./concerns { Concern, concerns_named, in_order }
import ./names
import ./promises { promise_against, promise_named }
import ./records { Use }
import ./titles { promises_in }

// Names are separated by semicolons or lines, since one such as "Tomatoes, canned" has a comma.
pub fn names_in(cell: Str) -> List<Text> {
  parts = cell.replace("\n", ";")
  parts.split(';').list().filter(part => not part.is_blank()).map(part => Text(part.trim()))
}

fn words_in(cell: Str) -> List<Text> {
  names_in(cell.replace(",", ";").replace(" and ", ";").replace("&", ";"))
}

pub fn uses_in(cell: Str) -> List<Use> {
  marker = " instead of "
  names_in(cell).map(entry => {
    at = entry.lower_ascii().find_bytes(marker) else return Use { name: entry }
    Use { name: entry[..at].trim(), instead_of: entry[at + marker.size..].trim() }
  })
}

// What a cell lists, and the words in it that this page doesn't know.
pub data Listing { concerns: List<Concern> = [], strange: List<Text> = [] }

// "May contain" counts as "contains".
const lead_ins = ["contains ", "may contain ", "traces of "]

fn listing_in(cell: Str) -> Listing {
  var listing = Listing {}
  for word in words_in(cell) {
    var key = names.key(word.replace(":", " ").replace(".", " "))
    for lead_in in lead_ins { key = key.strip_prefix(lead_in) else key }

    named = concerns_named(key)
    if named.is_empty() and key != "none" { listing.strange.push(word) }
    listing.concerns = in_order(listing.concerns + named)
  }

  listing
}

// An ingredient's contents are only known if its label is filled in, and every word is understood.
pub fn label_in(contains: Str, may_contain: Str) -> Listing {
  claim if not result.strange.is_empty() { result.concerns.has(:unknown) }

  var listing = listing_in("{contains};{may_contain}")
  if words_in(contains).is_empty() or not listing.strange.is_empty() {
    listing.concerns = in_order(listing.concerns + [:unknown])
  }

  listing
}

// Among the claims, a bare allergen is the first half of one such as "gluten and dairy free".
pub fn card_in(title: Str, contains: Str, claims: Str) -> Card {
  listing = listing_in(contains)

  // A claim such as "nut-free" is still a claim when it's written among the allergens.
  misplaced = listing.strange.flat_map(word => promises_in(word))
  Card {
    title,
    listed: listing.concerns,
    also_listed: listing.strange.filter(word => promises_in(word).is_empty()),
    promises: words_in(claims)
        .filter(word => names.key(word) != "none")
        .map(word => promise_against(word) else promise_named(word))
      + misplaced,
  }
}

pub fn listing_text(concerns: [Concern], others: [Text] = []) -> Text {
  words = concerns.map(concern => concern.label.lower_ascii()) + others
  if words.is_empty() { "none" } else { words.join("; ") }
}
