// Reading and writing the lists that a sheet keeps in one cell.
import ./cards { Card }
import ./cautions { cautioned_allergens, is_general_caution, is_plain_caution }
import ./concerns { Concern, concerns_implied, concerns_named, in_order }
import ./denials {
  begins_with_not, casts_doubt, ends_in_denial, only_warns_off, is_denial, is_plain_denial,
  promises_against,
}
import ./entries { is_food, possible_promises }
import ./kitchen { Finding }
import ./mentions { has_vague_claim, is_any_vague }
import ./names
import ./promises { Promise, promise_against, unclear_promise }
import ./records { Use }
import ./titles { is_doubted, is_hedged, is_only_claims, promises_in }
import ./wordings { bare_words, lead_ins }

// Names are separated by semicolons or lines, since one such as "Tomatoes, canned" has a comma.
pub fn names_in(cell: Str) -> List<Text> {
  claim every part in cell.replace("\n", ";").split(';') {
    part.is_blank() or result.has(part.trim())
  }

  parts = cell.replace("\n", ";")
  parts.split(';').list().filter(part => not part.is_blank()).map(part => Text(part.trim()))
}

fn words_in(cell: Str) -> List<Text> {
  names_in(cell.replace(",", ";").replace(" and ", ";").replace("&", ";"))
}

const marker = " instead of "

// Only the marker and the spaces round it are dropped.
spec fn is_use_of(use: Use, entry: Str) -> Bool {
  match use.instead_of {
    none => use.name == entry
    some(planned) => any at in 0..=entry.size - marker.size {
      use.name == entry[..at].trim() and planned == entry[at + marker.size..].trim()
    }
  }
}

fn use_in(entry: Str) -> Use {
  claim is_use_of(result, entry)

  at = entry.lower_ascii().find_bytes(marker) else return Use { name: entry }
  Use { name: entry[..at].trim(), instead_of: entry[at + marker.size..].trim() }
}

pub fn uses_in(cell: Str) -> List<Use> {
  claim result.size == names_in(cell).size
  claim every at, entry in names_in(cell) { result.get(at) is some(use) and is_use_of(use, entry) }

  names_in(cell).map(entry => use_in(entry))
}

// What a cell lists, and the words in it that this page doesn't know.
pub data Listing { concerns: List<Concern> = [], strange: List<Text> = [] }

fn has_lead_in(entry: Str) -> Bool {
  lead_ins.any(lead_in => names.key(entry.replace(":", " ")).starts_with(lead_in))
}

fn key_of(entry: Str) -> Text {
  var key = names.key(entry.replace(":", " ").replace(".", " "))
  for lead_in in lead_ins { key = key.strip_prefix(lead_in) else key }
  key
}

// Splits a cell at its semicolons and slashes, apart from the one in "N/A".
fn split_at_slashes(cell: Str) -> List<Text> {
  var entries = List<Text>()
  for name in names_in(cell) {
    for at, part in names_in(name.replace("/", ";")) {
      is_whole = at > 0
        and " {key_of(entries[entries.size - 1])}".ends_with(" n")
        and "{key_of(part)} ".starts_with("a ")
      if is_whole { entries[entries.size - 1].add("/{part}") } else { entries.push(part) }
    }
  }

  entries
}

// The things that a label or a card lists, as in "Fish (anchovy), wheat/gluten".
fn items_in(cell: Str) -> List<Text> {
  var plain: Text = cell
  for bracket in ["(", ")", "[", "]", "\{", "}"] { plain = plain.replace(bracket, ";") }
  items = words_in(plain).flat_map(word => split_at_slashes(word))
  items.filter(item => not key_of(item).is_empty())
}

// It has all that the word names, and a word that names nothing is "none" or is reported.
spec fn Listing.accounts_for(self, word: Str) -> Bool {
  named = concerns_named(key_of(word))
  (every concern in named { @concerns.has(concern) })
    and (not named.is_empty() or key_of(word) == "none" or @strange.has(word))
}

fn listing_of(words: [Text]) -> Listing {
  claim every word in words { result.accounts_for(word) }

  var listing = Listing {}
  for at, word in words {
    invariant every done in words[..at] { listing.accounts_for(done) }

    key = key_of(word)
    named = concerns_named(key)
    if named.is_empty() and key != "none" { listing.strange.push(word) }
    listing.concerns = in_order(listing.concerns + named)
  }

  listing
}

pub fn is_only_concerns(cell: Str) -> Bool { listing_of(items_in(cell)).strange.is_empty() }

fn label_words(contains: Str, may_contain: Str) -> List<Text> {
  items_in("{contains};{may_contain}")
}

// An ingredient's contents are only known if its label is filled in, and every word is understood.
pub fn label_in(contains: Str, may_contain: Str) -> Listing {
  claim if not result.strange.is_empty() { result.concerns.has(:unknown) }
  claim if items_in(contains).is_empty() { result.concerns.has(:unknown) }
  claim every word in label_words(contains, may_contain) { result.accounts_for(word) }

  words = label_words(contains, may_contain)
  var listing = listing_of(words)
  implied = words.flat_map(word => concerns_implied(key_of(word)))
  listing.concerns = in_order(listing.concerns + implied)
  if items_in(contains).is_empty() or not listing.strange.is_empty() {
    listing.concerns = in_order(listing.concerns + [:unknown])
  }

  listing
}

// Splits a cell at its semicolons, and at the commas that aren't in brackets.
fn clauses_in(cell: Str) -> List<Text> {
  names_in(cell).flat_map(part => {
    var marked = "", depth = 0
    for c in part.chars {
      if c is '(' | '[' | '{' { depth += 1 }
      if c is ')' | ']' | '}' { depth -= 1 }
      marked.push_char(if c == ',' and depth <= 0 { ';' } else { c })
    }

    names_in(marked)
  })
}

// A denial isn't split. It takes in the allergens that "and" joins to it, as in "free from milk and
// eggs" or "gluten and dairy free", unless they're said to be there.
fn entries_of(clause: Str) -> List<Text> {
  spelled = clause.replace("&", " and ")
  parts = spelled.split_text(" and ").map(part => part.trim())
  after = parts.find_where(part => is_denial(part) and not ends_in_denial(part)) else parts.size
  before = parts.find_last_where(part => ends_in_denial(part)) else 0

  var entries = List<Text>(), denial = List<Text>()
  for at, part in parts {
    is_joined = (at < before or at > after)
      and not promises_against(part).is_empty()
      and not has_lead_in(part)
    if is_joined or is_denial(part) { denial.push(part) } else { entries += items_in(part) }
  }

  if not denial.is_empty() { entries.push(denial.join(" and ")) }
  entries
}

fn lists_nothing(entry: Str) -> Bool {
  key = key_of(entry)
  key is "none" | "nothing" | "nil" | "n/a"
    or key.char_list().all(c => c is '-' | '\u{2010}'..='\u{2015}' | '\u{2212}')
}

// Whether a denial may be the start of a list, as "Free from milk" is in "Free from milk, egg".
fn opens_list(clause: Str) -> Bool {
  last = clause.split_text(" and ").last() else clause
  is_denial(clause)
    and not (ends_in_denial(clause) and not clause.ends_with(":"))
    and not (begins_with_not(clause) or only_warns_off(clause) or clause.ends_with(")"))
    and (is_denial(last) or not has_lead_in(last))
}

// Whether it may be the end of one, as in "Egg, gluten and dairy free". "Egg, nut-free" has egg.
fn closes_list(clause: Str) -> Bool {
  ends_in_denial(clause) and names.key(clause).words().list().any(it => it is "and" | "or" | "&")
}

// Each denial that may run on past a comma, with all that it may take in. Those things are listed
// as well, since that's the other way to read them. After a colon, it runs past semicolons too.
fn run_on_denials(cell: Str) -> List<Text> {
  has_heading = clauses_in(cell).any(it => it.cut(':') is (heading, some(_)) and is_denial(heading))
  lists: List<Text> = if has_heading { [cell] } else { names_in(cell) }

  var denials = List<Text>()
  for clauses in lists.map(list => clauses_in(list)) {
    for at, clause in clauses {
      (before, after) = (clauses[..at], clauses[at + 1..])
      from = if closes_list(clause) { before.size - items_at_start(before.reversed()) } else { at }
      to = at + 1 + if opens_list(clause) { items_at_start(after) } else { 0 }
      taken_in = clauses[from..at] + clauses[at + 1..to]
      if taken_in.any(it => not promises_against(it).is_empty()) {
        denials.push(clauses[from..to].join(", "))
      }
    }
  }

  denials
}

// How many of these clauses come before one that says for itself whether something is in the dish.
fn items_at_start(clauses: [Text]) -> Size {
  clauses.find_where(it => is_denial(it) or has_lead_in(it)) else clauses.size
}

// The promises of an entry under Contains, or none of them if any is in doubt.
fn misplaced_promises(entry: Str) -> List<Promise> {
  claim every promise in result { states(entry, promise) or denies_plainly(entry, promise) }

  if begins_with_not(entry) { return [] }
  possible = possible_promises(entry)
  is_plain = is_plain_denial(entry)
    or (is_only_claims(entry) and possible.all(promise => promises_in(entry).has(promise)))
  if is_plain { possible } else { [] }
}

spec fn denies_plainly(entry: Str, promise: Promise) -> Bool {
  is_plain_denial(entry)
    and (promises_against(entry).has(promise) or promises_in(entry).has(promise))
}

// The claims of a clause stay with any words that may take them back, as in "V/GF on request".
fn entries_with_doubts(clause: Str) -> List<Text> {
  entries = entries_of(clause)
  foods = entries.filter(entry => is_food(entry))
  has_claim = entries.any(entry => not misplaced_promises(entry).is_empty())
  if entries.size > 1 and has_claim and is_doubted(clause) {
    foods + [Text(clause)]
  } else {
    entries
  }
}

// "Not gluten, dairy or nut free" is one caution, and isn't split at its comma.
fn whole_clauses(part: Str) -> List<Text> {
  clauses = clauses_in(part)
  from =
    clauses.find_where(it => begins_with_not(it) and not only_warns_off(it)) else return clauses
  rest = clauses[from..].join(", ")
  is_cut_short = only_warns_off(rest) and not promises_against(clauses[from]).is_empty()
  if is_cut_short { clauses[..from] + [rest] } else { clauses }
}

// Whether a caution goes on past a comma, as in "May contain kiwi, mango". In "Unsafe for kiwi
// allergies, mango", it has come to its end.
fn runs_on(caution: Str, next: Str) -> Bool {
  last_word = bare_words(caution).last() else ""
  has_ended =
    (last_word.starts_with("allerg") or last_word == "sufferers") and bare_words(next).size == 1
  is_plain_caution(caution)
    and not has_ended
    and not is_general_caution(next)
    and is_plain_caution("{caution}, {next}")
    and listing_of(items_in(next)).concerns.is_empty()
}

// Puts each plain caution together again, so that a new card can repeat all of it.
fn with_whole_cautions(clauses: [Text]) -> List<Text> {
  var joined = List<Text>()
  for clause in clauses {
    if joined.last() is some(last) and runs_on(last, clause) {
      joined[joined.size - 1].add(", {clause}")
    } else {
      joined.push(clause)
    }
  }

  joined
}

fn listing_under_contains(cell: Str) -> Listing {
  clauses = names_in(cell).flat_map(part => with_whole_cautions(whole_clauses(part)))
  entries = clauses.flat_map(clause => {
    parts = entries_with_doubts(clause)
    if is_plain_caution(clause) and listing_of(parts).concerns.is_empty() {
      [clause]
    } else {
      parts
    }
  })

  listing_of(entries.filter(entry => not lists_nothing(entry)))
}

// Under Claims, no word reaches past a semicolon or an upright bar. One may reach past a slash.
fn claim_groups(cell: Str) -> List<Text> { names_in(cell.replace("|", ";")) }

// Splits an entry at its commas, and at "and" unless a doubt reaches over that, as it does in
// "vegan and GF on request".
fn phrases_in(entry: Str) -> List<Text> {
  phrases = names_in(entry.replace(",", ";"))
  phrases.flat_map(phrase => if casts_doubt(phrase) { [phrase] } else { words_in(phrase) })
}

// Each stretch of a cell under Claims that can be read by itself, from "gluten/dairy free" down to
// the "V" in "Halal and V".
fn stretches_in(cell: Str) -> List<Text> {
  claim_groups(cell).flat_map(group => stretches_of(group))
}

// A doubt reaches over a slash, and a "not" reaches over the commas after it too.
fn stretches_of(group: Str) -> List<Text> {
  if is_doubted(group) {
    phrases = phrases_in(group)
    return phrases[..phrases.find_where(it => begins_with_not(it)) else phrases.size]
  }

  entries = split_at_slashes(group)
  [Text(group)] + entries + entries.flat_map(entry => phrases_in(entry))
}

// These words make the promise, and have nothing in them that could take it back.
spec fn states(words: Str, promise: Promise) -> Bool {
  promises_in(words).has(promise) and is_only_claims(words)
}

fn stated_in(stretches: [Text]) -> List<Promise> {
  claim every promise in result {
    any words in stretches { states(words, promise) }
  }

  stretches.filter(words => is_only_claims(words)).flat_map(words => promises_in(words))
}

// Reads one group under Claims, as its phrases and all that each may promise. They may share a
// word, as in "no nuts, dairy or eggs".
fn readings_of(group: Str) -> List<(Text, List<Promise>)> {
  together =
    Set.of(promises_in(parts_in(group).filter(part => not begins_with_not(part)).join(", ")))
  is_in_doubt = is_doubted(group)

  var by_words = Map<Text, List<Promise>>()
  for phrase in split_at_slashes(group).flat_map(entry => phrases_in(entry)) {
    readings = parts_in(phrase).flat_map(part => promises_of_part(part, together))

    // A claim that borrows a word or a doubt can't be shown or written out without its group.
    stands_alone =
      readings.all(it => it is :other(_) or (promises_in(phrase).has(it) and not is_in_doubt))
    by_words.get_or_insert(if stands_alone { phrase } else { Text(group) }, []).extend(readings)
  }

  by_words.map((words, readings) => (words, readings))
}

fn parts_in(words: Str) -> List<Text> { words_in(words).filter(part => names.key(part) != "none") }

fn promises_of_part(part: Str, together: Set<Promise>) -> List<Promise> {
  // A bare allergen is the first half of a claim such as "gluten/dairy free".
  if promise_against(part.replace(".", " ")) is some(promise) { return [promise] }

  // "Not vegan" and "may contain nuts" share no word with the claim beside them.
  if begins_with_not(part) or not concerns_named(key_of(part)).is_empty() { return [:other(part)] }

  found = promises_in(part) + promises_against(part).filter(promise => together.has(promise))
  if found.all(promise => promise is :other(_)) { [:other(part)] } else { found }
}

fn promises_under_claims(cell: Str) -> List<Promise> {
  claim every promise in result {
    if promise.is_printable() {
      any words in stretches_in(cell) { states(words, promise) }
    }
  }

  stated = stated_in(stretches_in(cell))
  var promises = List<Promise>()
  for (words, readings) in claim_groups(cell).flat_map(group => readings_of(group)) {
    invariant every promise in promises {
      if promise.is_printable() { stated.has(promise) }
    }

    doubtful = readings.filter(it => it.is_printable() and not stated.has(it))
    promises += readings.filter(it => not doubtful.has(it))
    if not doubtful.is_empty() { promises.push(unclear_promise(words, doubtful)) }
  }

  kept = with_general_cautions(cell, promises + parted_cautions(cell, promises))
  kept + absorbed_cautions(cell, kept)
}

// Puts each plain caution in place of the pieces that it was split into. Any other general caution
// is kept as its whole group, if reading the claim in it has left no sign of it.
fn with_general_cautions(cell: Str, promises: [Promise]) -> List<Promise> {
  claim every promise in result { promises.has(promise) or not promise.is_printable() }

  clauses = claim_groups(cell).flat_map(group => with_whole_cautions(clauses_in(group)))
  split_up = clauses.filter(it => is_plain_caution(it) and not promises.has(:other(it)))
  pieces = split_up.flat_map(it => readings_of(it)).flat_map(reading => reading.1)
  kept = promises.filter(it => it is not :other(_) or not pieces.has(it))
    + split_up.map(it => Promise.other(it))

  if kept.any(promise => is_general_caution(promise.label())) { return kept }
  kept + claim_groups(cell).filter(it => is_general_caution(it)).map(it => Promise.other(it))
}

// Each warning that splitting has parted from what it's about, as in "Unsafe for egg/soy
// allergies".
fn parted_cautions(cell: Str, promises: [Promise]) -> List<Promise> {
  claim every promise in result { not promise.is_printable() }

  kept = promises.flat_map(promise => cautioned_allergens(promise.label()))
  parted =
    claim_groups(cell).filter(group => not cautioned_allergens(group).all(it => kept.has(it)))
  parted.map(group => Promise.other(group))
}

// Each entry about allergens that has left no sign, because the claim in it is also made clearly,
// as in "Vegan; Vegan (ask about nuts)".
fn absorbed_cautions(cell: Str, promises: [Promise]) -> List<Promise> {
  claim every promise in result { not promise.is_printable() }

  if has_vague_claim(promises) { return [] }
  kept = promises.filter(it => not it.is_printable()).map(it => it.label())
  absorbed = claim_groups(cell).flat_map(group => {
    clear = stretches_of(group).filter(words => is_only_claims(words))
    split_at_slashes(group).flat_map(entry => phrases_in(entry)).filter(phrase => {
      is_any_vague([phrase])
        and not (clear.any(it => it.contains(phrase)) or kept.any(it => it.contains(phrase)))
    })
  })

  absorbed.map(phrase => Promise.other(phrase))
}

spec fn is_written(promise: Promise, contains: Str, claims: Str) -> Bool {
  (any words in stretches_in(claims) { states(words, promise) })
    or any entry in listing_under_contains(contains).strange {
      states(entry, promise) or denies_plainly(entry, promise)
    }
}

pub fn card_in(title: Str, contains: Str, claims: Str) -> Card {
  claim result.title == title
  claim every promise in result.promises {
    if promise.is_printable() { is_written(promise, contains, claims) }
  }

  listing = listing_under_contains(contains)
  claimed = promises_under_claims(claims)
  misplaced = listing.strange.flat_map(word => misplaced_promises(word))
  Card {
    title,
    listed: listing.concerns,
    also_listed: listing.strange.filter(word => misplaced_promises(word).is_empty())
      + run_on_denials(contains),
    promises: Set.of(claimed + misplaced).keys(),
  }
}

// Each claim on a corrected card was written in its row of the sheet, in so many words.
pub proof fn invents_no_claim(title: Str, contains: Str, claims: Str, findings: [Finding]) {
  claim if card_in(title, contains, claims) returns card
      and card.corrected(findings) returns new_card {
    every promise in new_card.promises {
      is_written(promise, contains, claims)
        or (promises_in(card.title).has(promise) and not is_hedged(card.title))
    }
  }
}

pub fn listing_text(concerns: [Concern], others: [Text] = []) -> Text {
  words = concerns.map(concern => concern.label.lower_ascii()) + others
  if words.is_empty() { "none" } else { words.join("; ") }
}
