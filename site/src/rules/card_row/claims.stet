// Reading the cell under a card's Claims.
part of card_row

// Under Claims, no word reaches past a semicolon or an upright bar. One may reach past a slash.
fn claim_groups(cell: Str) -> List<Text> { names_in(cell.replace("|", ";")) }

// Splits some words at their commas, and at "and" unless a doubt reaches over that, as it does in
// "vegan and GF on request".
fn split_at_commas(words: Str) -> List<Text> {
  phrases = names_in(words.replace(",", ";"))
  phrases.flat_map(phrase => if casts_doubt(phrase) { [phrase] } else { terms_in(phrase) })
}

fn phrases_in(group: Str) -> List<Text> {
  split_at_slashes(group).flat_map(piece => split_at_commas(piece))
}

// Each stretch of a cell under Claims that can be read by itself, from "gluten/dairy free" down to
// the "V" in "Halal and V".
fn stretches_in(cell: Str) -> List<Text> {
  claim_groups(cell).flat_map(group => stretches_of(group))
}

// A doubt reaches over a slash, and a "not" reaches over the commas after it too.
fn stretches_of(group: Str) -> List<Text> {
  if is_doubted(group) {
    phrases = split_at_commas(group)
    return phrases[..phrases.find_where(it => begins_with_not(it)) else phrases.size]
  }

  pieces = split_at_slashes(group)
  [Text(group)] + pieces + pieces.flat_map(piece => split_at_commas(piece))
}

fn stated_in(stretches: [Text]) -> List<Promise> {
  claim every promise in result {
    any words in stretches { states(words, promise) }
  }

  stretches.filter(words => is_only_claims(words)).flat_map(words => promises_in(words))
}

// Reads one group under Claims, as its phrases and all that each may promise. They may share a
// word, as in "no nuts, dairy or eggs".
fn readings_of(group: Str) -> List<(Text, List<Promise>)> {
  together =
    Set.of(promises_in(claim_terms(group).filter(term => not begins_with_not(term)).join(", ")))
  is_in_doubt = is_doubted(group)

  var by_words = Map<Text, List<Promise>>()
  for phrase in phrases_in(group) {
    readings = claim_terms(phrase).flat_map(term => promises_of_term(term, together))

    // A claim that borrows a word or a doubt can't be shown or written out without its group.
    stands_alone =
      readings.all(it => it is :other(_) or (promises_in(phrase).has(it) and not is_in_doubt))
    by_words.get_or_insert(if stands_alone { phrase } else { Text(group) }, []).extend(readings)
  }

  by_words.map((words, readings) => (words, readings))
}

fn claim_terms(words: Str) -> List<Text> {
  terms_in(words).filter(term => names.key(term) != "none")
}

fn promises_of_term(term: Str, together: Set<Promise>) -> List<Promise> {
  // A bare allergen is the first half of a claim such as "gluten/dairy free".
  if promise_against(term.replace(".", " ")) is some(promise) { return [promise] }

  // "Not vegan" and "may contain nuts" share no word with the claim beside them.
  if begins_with_not(term) or not concerns_named(key_of(term)).is_empty() { return [:other(term)] }

  found = promises_in(term) + promises_against(term).filter(promise => together.has(promise))
  if found.all(promise => promise is :other(_)) { [:other(term)] } else { found }
}

fn promises_under_claims(cell: Str) -> List<Promise> {
  claim every promise in result {
    if promise.is_printable() {
      any words in stretches_in(cell) { states(words, promise) }
    }
  }

  stated = stated_in(stretches_in(cell))
  var promises = List<Promise>()
  for (words, readings) in claim_groups(cell).flat_map(group => readings_of(group)) {
    invariant every promise in promises {
      if promise.is_printable() { stated.has(promise) }
    }

    doubtful = readings.filter(it => it.is_printable() and not stated.has(it))
    promises += readings.filter(it => not doubtful.has(it))
    if not doubtful.is_empty() { promises.push(unclear_promise(words, doubtful)) }
  }

  kept = with_general_cautions(cell, promises + parted_cautions(cell, promises))
  kept + absorbed_cautions(cell, kept)
}

// Puts each plain caution in place of the pieces that it was split into. Any other general caution
// is kept as its whole group, if reading the claim in it has left no sign of it.
fn with_general_cautions(cell: Str, promises: [Promise]) -> List<Promise> {
  claim every promise in result { promises.has(promise) or not promise.is_printable() }

  clauses = claim_groups(cell).flat_map(group => with_whole_cautions(clauses_in(group)))
  split_up = clauses.filter(it => is_plain_caution(it) and not promises.has(:other(it)))
  pieces = split_up.flat_map(it => readings_of(it)).flat_map(reading => reading.1)
  kept = promises.filter(it => it is not :other(_) or not pieces.has(it))
    + split_up.map(it => Promise.other(it))

  if kept.any(promise => is_general_caution(promise.label())) { return kept }
  kept + claim_groups(cell).filter(it => is_general_caution(it)).map(it => Promise.other(it))
}

// Each warning that splitting has parted from what it's about, as in "Unsafe for egg/soy
// allergies".
fn parted_cautions(cell: Str, promises: [Promise]) -> List<Promise> {
  claim every promise in result { not promise.is_printable() }

  kept = promises.flat_map(promise => cautioned_allergens(promise.label()))
  parted =
    claim_groups(cell).filter(group => not cautioned_allergens(group).all(it => kept.has(it)))
  parted.map(group => Promise.other(group))
}

// Each entry about allergens that has left no sign, because the claim in it is also made clearly,
// as in "Vegan; Vegan (ask about nuts)".
fn absorbed_cautions(cell: Str, promises: [Promise]) -> List<Promise> {
  claim every promise in result { not promise.is_printable() }

  if has_vague_claim(promises) { return [] }
  kept = promises.filter(it => not it.is_printable()).map(it => it.label())
  absorbed = claim_groups(cell).flat_map(group => {
    clear = stretches_of(group).filter(words => is_only_claims(words))
    phrases_in(group).filter(phrase => {
      is_any_vague([phrase])
        and not (clear.any(it => it.contains(phrase)) or kept.any(it => it.contains(phrase)))
    })
  })

  absorbed.map(phrase => Promise.other(phrase))
}
