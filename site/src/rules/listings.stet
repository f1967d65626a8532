// Reading and writing a list of allergens, as a label has. A card's cells are cut up further in
// card_row.stet.
import ./cells { names_in }
import ./concerns { Concern, concerns_implied, concerns_named, in_order }
import ./names
import ./wordings { lead_ins }

// What a cell lists, and the words in it that this page doesn't know.
pub data Listing { concerns: List<Concern> = [], strange: List<Text> = [] }

pub fn has_lead_in(item: Str) -> Bool {
  lead_ins.any(lead_in => names.key(item.replace(":", " ")).starts_with(lead_in))
}

pub fn key_of(item: Str) -> Text {
  var key = names.key(item.replace(":", " ").replace(".", " "))
  for lead_in in lead_ins { key = key.strip_prefix(lead_in) else key }
  key
}

// A term is what's between semicolons, commas and "and".
pub fn terms_in(cell: Str) -> List<Text> {
  names_in(cell.replace(",", ";").replace(" and ", ";").replace("&", ";"))
}

// Splits a cell at its semicolons and slashes, apart from the one in "N/A".
pub fn split_at_slashes(cell: Str) -> List<Text> {
  var pieces = List<Text>()
  for name in names_in(cell) {
    for at, piece in names_in(name.replace("/", ";")) {
      is_whole = at > 0
        and " {key_of(pieces[pieces.size - 1])}".ends_with(" n")
        and "{key_of(piece)} ".starts_with("a ")
      if is_whole { pieces[pieces.size - 1].add("/{piece}") } else { pieces.push(piece) }
    }
  }

  pieces
}

// An item is one thing that's listed. It's a term that has been split at its brackets and slashes
// too, so "Fish (anchovy), wheat/gluten" has four.
pub fn items_in(cell: Str) -> List<Text> {
  var plain: Text = cell
  for bracket in ["(", ")", "[", "]", "\{", "}"] { plain = plain.replace(bracket, ";") }
  items = terms_in(plain).flat_map(term => split_at_slashes(term))
  items.filter(item => not key_of(item).is_empty())
}

// It has all that the word names, and a word that names nothing is "none" or is reported.
spec fn Listing.accounts_for(self, word: Str) -> Bool {
  named = concerns_named(key_of(word))
  (every concern in named { @concerns.has(concern) })
    and (not named.is_empty() or key_of(word) == "none" or @strange.has(word))
}

pub fn listing_of(words: [Text]) -> Listing {
  claim every word in words { result.accounts_for(word) }

  var listing = Listing {}
  for at, word in words {
    invariant every done in words[..at] { listing.accounts_for(done) }

    key = key_of(word)
    named = concerns_named(key)
    if named.is_empty() and key != "none" { listing.strange.push(word) }
    listing.concerns = in_order(listing.concerns + named)
  }

  listing
}

pub fn is_only_concerns(cell: Str) -> Bool { listing_of(items_in(cell)).strange.is_empty() }

fn label_words(contains: Str, may_contain: Str) -> List<Text> {
  items_in("{contains};{may_contain}")
}

// An ingredient's contents are only known if its label is filled in, and every word is understood.
pub fn label_in(contains: Str, may_contain: Str) -> Listing {
  claim if not result.strange.is_empty() { result.concerns.has(:unknown) }
  claim if items_in(contains).is_empty() { result.concerns.has(:unknown) }
  claim every word in label_words(contains, may_contain) { result.accounts_for(word) }

  words = label_words(contains, may_contain)
  var listing = listing_of(words)
  implied = words.flat_map(word => concerns_implied(key_of(word)))
  listing.concerns = in_order(listing.concerns + implied)
  if items_in(contains).is_empty() or not listing.strange.is_empty() {
    listing.concerns = in_order(listing.concerns + [:unknown])
  }

  listing
}

pub fn listing_text(concerns: [Concern], others: [Text] = []) -> Text {
  words = concerns.map(concern => concern.label.lower_ascii()) + others
  if words.is_empty() { "none" } else { words.join("; ") }
}
