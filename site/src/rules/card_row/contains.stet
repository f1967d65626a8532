// Reading the cell under a card's Contains.
part of card_row

// A denial isn't split. It takes in the allergens that "and" joins to it, as in "free from milk and
// eggs" or "gluten and dairy free", unless they're said to be there.
fn entries_of(clause: Str) -> List<Text> {
  spelled = clause.replace("&", " and ")
  terms = spelled.split_text(" and ").map(term => term.trim())
  after = terms.find_where(term => is_denial(term) and not ends_in_denial(term)) else terms.size
  before = terms.find_last_where(term => ends_in_denial(term)) else 0

  var entries = List<Text>(), denial = List<Text>()
  for at, term in terms {
    is_joined = (at < before or at > after)
      and not promises_against(term).is_empty()
      and not has_lead_in(term)
    if is_joined or is_denial(term) { denial.push(term) } else { entries += items_in(term) }
  }

  if not denial.is_empty() { entries.push(denial.join(" and ")) }
  entries
}

fn lists_nothing(entry: Str) -> Bool {
  key = key_of(entry)
  key is "none" | "nothing" | "nil" | "n/a"
    or key.char_list().all(c => c is '-' | '\u{2010}'..='\u{2015}' | '\u{2212}')
}

// Whether a denial may be the start of a list, as "Free from milk" is in "Free from milk, egg".
fn opens_list(clause: Str) -> Bool {
  last = clause.split_text(" and ").last() else clause
  is_denial(clause)
    and not (ends_in_denial(clause) and not clause.ends_with(":"))
    and not (begins_with_not(clause) or only_warns_off(clause) or clause.ends_with(")"))
    and (is_denial(last) or not has_lead_in(last))
}

// Whether it may be the end of one, as in "Egg, gluten and dairy free". "Egg, nut-free" has egg.
fn closes_list(clause: Str) -> Bool {
  ends_in_denial(clause) and names.key(clause).words().list().any(it => it is "and" | "or" | "&")
}

// Each denial that may run on past a comma, with all that it may take in. Those things are listed
// as well, since that's the other way to read them. After a colon, it runs past semicolons too.
fn run_on_denials(cell: Str) -> List<Text> {
  has_heading = clauses_in(cell).any(it => it.cut(':') is (heading, some(_)) and is_denial(heading))
  groups: List<Text> = if has_heading { [cell] } else { names_in(cell) }

  var denials = List<Text>()
  for clauses in groups.map(group => clauses_in(group)) {
    for at, clause in clauses {
      (before, after) = (clauses[..at], clauses[at + 1..])
      from = if closes_list(clause) {
        before.size - bare_clauses_at_start(before.reversed())
      } else {
        at
      }

      to = at + 1 + if opens_list(clause) { bare_clauses_at_start(after) } else { 0 }
      taken_in = clauses[from..at] + clauses[at + 1..to]
      if taken_in.any(it => not promises_against(it).is_empty()) {
        denials.push(clauses[from..to].join(", "))
      }
    }
  }

  denials
}

// How many of these clauses come before one that says for itself whether something is in the dish.
fn bare_clauses_at_start(clauses: [Text]) -> Size {
  clauses.find_where(it => is_denial(it) or has_lead_in(it)) else clauses.size
}

// The promises of an entry under Contains, or none of them if any is in doubt.
fn misplaced_promises(entry: Str) -> List<Promise> {
  claim every promise in result { states(entry, promise) or denies_plainly(entry, promise) }

  if begins_with_not(entry) { return [] }
  possible = possible_promises(entry)
  is_plain = is_plain_denial(entry)
    or (is_only_claims(entry) and possible.all(promise => promises_in(entry).has(promise)))
  if is_plain { possible } else { [] }
}

spec fn denies_plainly(entry: Str, promise: Promise) -> Bool {
  is_plain_denial(entry)
    and (promises_against(entry).has(promise) or promises_in(entry).has(promise))
}

// The claims of a clause stay with any words that may take them back, as in "V/GF on request".
fn entries_with_doubts(clause: Str) -> List<Text> {
  entries = entries_of(clause)
  foods = entries.filter(entry => is_food(entry))
  has_claim = entries.any(entry => not misplaced_promises(entry).is_empty())
  if entries.size > 1 and has_claim and is_doubted(clause) {
    foods + [Text(clause)]
  } else {
    entries
  }
}

// "Not gluten, dairy or nut free" is one caution, and isn't split at its comma.
fn whole_clauses(group: Str) -> List<Text> {
  clauses = clauses_in(group)
  from =
    clauses.find_where(it => begins_with_not(it) and not only_warns_off(it)) else return clauses
  rest = clauses[from..].join(", ")
  is_cut_short = only_warns_off(rest) and not promises_against(clauses[from]).is_empty()
  if is_cut_short { clauses[..from] + [rest] } else { clauses }
}

fn listing_under_contains(cell: Str) -> Listing {
  clauses = names_in(cell).flat_map(group => with_whole_cautions(whole_clauses(group)))
  entries = clauses.flat_map(clause => {
    split_up = entries_with_doubts(clause)
    if is_plain_caution(clause) and listing_of(split_up).concerns.is_empty() {
      [clause]
    } else {
      split_up
    }
  })

  listing_of(entries.filter(entry => not lists_nothing(entry)))
}
