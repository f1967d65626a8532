// Reading a card from its row of the sheet. Its two cells are cut up differently, since Contains
// lists things and Claims has wordings that can share a word, or take each other back.
//
// Under Contains, a cell has groups, a group has clauses, and a clause has entries:
// - A group is what's between semicolons or lines.
// - A clause is what's between commas that aren't in brackets.
// - An entry is what the card keeps as one. It's a whole denial or caution, or else an item.
//
// Under Claims, a cell has groups, a group has phrases, and a phrase has terms:
// - A group also ends at an upright bar.
// - A phrase is what's between slashes, commas and "and", unless a doubt reaches over the "and".
// - A term always ends at an "and".
// - A stretch isn't another level. It's a group or any piece of one that can be read by itself.
// - A caution is looked for in groups and clauses, since a phrase may be only a piece of one.
//
// Terms and items are those of any list, in listings.stet.
import ./cards { Card }
import ./cautions { cautioned_allergens, is_general_caution, is_plain_caution }
import ./cells { names_in }
import ./concerns { concerns_named }
import ./denials {
  begins_with_not, casts_doubt, ends_in_denial, is_denial, is_plain_denial, only_warns_off,
  promises_against,
}
import ./entries { is_food, possible_promises }
import ./kitchen { Finding }
import ./listings { Listing, has_lead_in, items_in, key_of, listing_of, split_at_slashes, terms_in }
import ./mentions { has_vague_claim, is_any_vague }
import ./names
import ./promises { Promise, promise_against, unclear_promise, unprintable_words }
import ./titles { is_doubted, is_hedged, is_only_claims, promises_in }
import ./wordings { bare_words }

part card_row/claims
part card_row/contains

// These words make the promise, and have nothing in them that could take it back.
spec fn states(words: Str, promise: Promise) -> Bool {
  promises_in(words).has(promise) and is_only_claims(words)
}

spec fn is_written(promise: Promise, contains: Str, claims: Str) -> Bool {
  (any words in stretches_in(claims) { states(words, promise) })
    or any entry in listing_under_contains(contains).strange {
      states(entry, promise) or denies_plainly(entry, promise)
    }
}

pub fn card_in(title: Str, contains: Str, claims: Str) -> Card {
  claim result.title == title
  claim every promise in result.promises {
    if promise.is_printable() { is_written(promise, contains, claims) }
  }

  listing = listing_under_contains(contains)
  claimed = promises_under_claims(claims)
  misplaced = listing.strange.flat_map(word => misplaced_promises(word))
  prove every promise in misplaced { is_written(promise, contains, claims) }

  Card {
    title,
    listed: listing.concerns,
    also_listed: listing.strange.filter(word => misplaced_promises(word).is_empty())
      + run_on_denials(contains),
    promises: Set.of(claimed + misplaced).keys(),
  }
}

// Each claim on a corrected card was written in its row of the sheet, in so many words.
pub proof fn invents_no_claim(title: Str, contains: Str, claims: Str, findings: [Finding]) {
  claim if card_in(title, contains, claims) returns card
      and card.corrected(findings) returns new_card {
    every promise in new_card.promises {
      is_written(promise, contains, claims)
        or (promises_in(card.title).has(promise) and not is_hedged(card.title))
    }
  }
}

// Splits a cell at its semicolons, and at the commas that aren't in brackets.
fn clauses_in(cell: Str) -> List<Text> {
  names_in(cell).flat_map(group => {
    var marked = "", depth = 0
    for c in group.chars {
      if c is '(' | '[' | '{' { depth += 1 }
      if c is ')' | ']' | '}' { depth -= 1 }
      marked.push_char(if c == ',' and depth <= 0 { ';' } else { c })
    }

    names_in(marked)
  })
}

// Whether a caution goes on past a comma, as in "May contain kiwi, mango". In "Unsafe for kiwi
// allergies, mango", it has come to its end.
fn runs_on(caution: Str, next: Str) -> Bool {
  last_word = bare_words(caution).last() else ""
  has_ended =
    (last_word.starts_with("allerg") or last_word == "sufferers") and bare_words(next).size == 1
  is_plain_caution(caution)
    and not has_ended
    and not is_general_caution(next)
    and is_plain_caution("{caution}, {next}")
    and listing_of(items_in(next)).concerns.is_empty()
}

// Puts each plain caution together again, so that a new card can repeat all of it.
fn with_whole_cautions(clauses: [Text]) -> List<Text> {
  var joined = List<Text>()
  for clause in clauses {
    if joined.last() is some(last) and runs_on(last, clause) {
      joined[joined.size - 1].add(", {clause}")
    } else {
      joined.push(clause)
    }
  }

  joined
}
