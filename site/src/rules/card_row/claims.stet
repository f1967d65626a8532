// Reading the cell under a card's Claims.
part of card_row

// Under Claims, no word reaches past a semicolon or an upright bar. One may reach past a slash.
fn claim_groups(cell: Str) -> List<Text> { names_in(cell.replace("|", ";")) }

// Splits some words at their commas, and at "and" unless a doubt reaches over that, as it does in
// "vegan and GF on request".
fn split_at_commas(words: Str) -> List<Text> {
  phrases = names_in(words.replace(",", ";"))
  phrases.flat_map(phrase => if casts_doubt(phrase) { [phrase] } else { terms_in(phrase) })
}

fn phrases_in(group: Str) -> List<Text> {
  split_at_slashes(group).flat_map(piece => split_at_commas(piece))
}

// Each stretch of a cell under Claims that can be read by itself, from "gluten/dairy free" down to
// the "V" in "Halal and V".
fn stretches_in(cell: Str) -> List<Text> {
  claim_groups(cell).flat_map(group => stretches_of(group))
}

// A doubt reaches over a slash, and a "not" reaches over the commas after it too.
fn stretches_of(group: Str) -> List<Text> {
  if is_doubted(group) {
    phrases = split_at_commas(group)
    return phrases[..phrases.find_where(it => begins_with_not(it)) else phrases.size]
  }

  pieces = split_at_slashes(group)
  [Text(group)] + pieces + pieces.flat_map(piece => split_at_commas(piece))
}

fn stated_in(stretches: [Text]) -> List<Promise> {
  claim every promise in result {
    any words in stretches { states(words, promise) }
  }

  stretches.filter(words => is_only_claims(words)).flat_map(words => promises_in(words))
}

// Reads one group under Claims, as its phrases and all that each may promise. They may share a
// word, as in "no nuts, dairy or eggs".
fn readings_of(group: Str) -> List<(Text, List<Promise>)> {
  together =
    Set.of(promises_in(claim_terms(group).filter(term => not begins_with_not(term)).join(", ")))
  is_in_doubt = is_doubted(group)

  var by_words = Map<Text, List<Promise>>()
  for phrase in phrases_in(group) {
    readings = claim_terms(phrase).flat_map(term => promises_of_term(term, together))

    // A claim that borrows a word or a doubt can't be shown or written out without its group.
    stands_alone =
      readings.all(it => it is :other(_) or (promises_in(phrase).has(it) and not is_in_doubt))
    by_words.get_or_insert(if stands_alone { phrase } else { Text(group) }, []).extend(readings)
  }

  by_words.map((words, readings) => (words, readings))
}

fn claim_terms(words: Str) -> List<Text> {
  terms_in(words).filter(term => names.key(term) != "none")
}

fn promises_of_term(term: Str, together: Set<Promise>) -> List<Promise> {
  // A bare allergen is the first half of a claim such as "gluten/dairy free".
  if promise_against(term.replace(".", " ")) is some(promise) { return [promise] }

  // "Not vegan" and "may contain nuts" share no word with the claim beside them.
  if begins_with_not(term) or not concerns_named(key_of(term)).is_empty() { return [:other(term)] }

  found = promises_in(term) + promises_against(term).filter(promise => together.has(promise))
  if found.all(promise => promise is :other(_)) { [:other(term)] } else { found }
}

fn promises_by_phrase(cell: Str) -> List<Promise> {
  claim every promise in result {
    if promise.is_printable() {
      any words in stretches_in(cell) { states(words, promise) }
    }
  }

  stated = stated_in(stretches_in(cell))
  var promises = List<Promise>()
  for (words, readings) in claim_groups(cell).flat_map(group => readings_of(group)) {
    // A reading that no stretch states is only kept as an unclear one.
    invariant every promise in promises {
      if promise.is_printable() { stated.has(promise) }
    }

    doubtful = readings.filter(it => it.is_printable() and not stated.has(it))
    promises += readings.filter(it => not doubtful.has(it))
    if not doubtful.is_empty() { promises.push(unclear_promise(words, doubtful)) }
  }

  promises
}

// A cell's cautions and vague mentions, each as the piece of the cell that holds all of it.
data Alerts {
  // Groups that name allergens, such as "Unsafe for egg/soy allergies".
  of_allergens: List<Text>,
  // Clauses that can be repeated, such as "May contain kiwi and mango".
  plain: List<Text>,
  // Groups that name no allergen, even beside a claim, as in "Vegan but unsafe for kiwi allergies".
  general: List<Text>,
  // Phrases that only mention allergens, such as "Vegan (ask about nuts)".
  vague: List<Text>,
}

fn alerts_in(cell: Str) -> Alerts {
  groups = claim_groups(cell)
  clauses = groups.flat_map(group => with_whole_cautions(clauses_in(group)))
  Alerts {
    of_allergens: groups.filter(group => not cautioned_allergens(group).is_empty()),
    plain: clauses.filter(clause => is_plain_caution(clause)),
    general: groups.filter(group => is_general_caution(group)),
    vague: groups.flat_map(group => vague_phrases(group)),
  }
}

// A phrase such as "GF" is only vague if it's in no clear claim.
fn vague_phrases(group: Str) -> List<Text> {
  phrases = phrases_in(group).filter(phrase => is_any_vague([phrase]))
  if phrases.is_empty() { return [] }
  clear = stretches_of(group).filter(words => is_only_claims(words))
  phrases.filter(phrase => not clear.any(words => words.contains(phrase)))
}

fn as_written(alerts: [Text]) -> List<Promise> {
  claim every promise in result { not promise.is_printable() }

  alerts.map(words => Promise.other(words))
}

// Adds each alert that the phrases don't already give, so that a card says nothing twice.
fn Alerts.merged_with(self, phrases: [Promise]) -> List<Promise> {
  claim every promise in result { phrases.has(promise) or not promise.is_printable() }

  given = phrases.flat_map(it => cautioned_allergens(it.label()))
  of_allergens =
    @of_allergens.filter(words => cautioned_allergens(words).any(it => not given.has(it)))

  // A plain caution is printed again, so it has to be whole, and takes the place of its phrases.
  plain = @plain.filter(words => not phrases.has(:other(words)))
  pieces = plain.flat_map(words => readings_of(words)).flat_map(reading => reading.1)
  var merged = phrases.filter(it => it is not :other(_) or not pieces.has(it))
  merged += as_written(of_allergens + plain)

  // A new card repeats none of these, and only has to know whether there was one of each kind.
  if not merged.any(it => is_general_caution(it.label())) { merged += as_written(@general) }
  if not has_vague_claim(merged) {
    shown = unprintable_words(merged)
    merged += as_written(@vague.filter(phrase => not shown.any(words => words.contains(phrase))))
  }

  merged
}

// The cell is read twice, since a promise may be one word of a phrase, and a caution may run over
// several phrases.
fn promises_under_claims(cell: Str) -> List<Promise> {
  claim every promise in result {
    if promise.is_printable() {
      any words in stretches_in(cell) { states(words, promise) }
    }
  }

  alerts_in(cell).merged_with(promises_by_phrase(cell))
}
