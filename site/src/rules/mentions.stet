// A vague mention speaks of allergens, and is neither a clear promise nor a known caution. There's
// no end to the ways of wording a caution, so it may be one.
import ./cautions { allergens_of, cautioned_allergens, has_caution, with_celiac_as_gluten }
import ./concerns { Concern }
import ./denials { is_plain_denial, promises_against }
import ./promises { Promise, promise_against, promise_named, unprintable_words }
import ./titles { denial_in, is_only_claims, promises_in, words_beside_claims }
import ./wordings { bare_words }

// The allergens that some words name in any way, even as "almond", "G.F." or "eggless".
fn allergens_named(text: Str) -> List<Concern> {
  words = with_celiac_as_gluten(text)
  plurals = words.filter_map(word => promise_against("{word}s"))
  claims = bare_words(text.replace(".", "")).map(word => promise_named(word))
  allergens_of(promises_against(words.join(" ")) + plurals + promises_in(text) + claims)
}

fn mentions_allergies(text: Str) -> Bool { bare_words(text).any(word => word.contains("allerg")) }

fn mentions_allergens(text: Str) -> Bool {
  mentions_allergies(text) or not allergens_named(text).is_empty()
}

// "Soy allergies" is only a piece of "Unsafe for egg/soy allergies".
fn is_piece_of(caution: Str, entry: Str) -> Bool {
  if not caution.contains(entry) { return false }
  (named, warned) = (allergens_named(entry), cautioned_allergens(caution))
  not named.is_empty() and named.all(concern => warned.has(concern))
}

// Whether one of these entries under Claims, which make no clear promise, is a vague mention.
pub fn is_any_vague(entries: [Text]) -> Bool {
  entries.any(entry => {
    mentions_allergens(entry)
      and not (has_caution(entry) or is_plain_denial(entry))
      and not entries.any(other => is_piece_of(other, entry))
  })
}

// Whether there's one among all that was read under Claims.
pub fn has_vague_claim(promises: [Promise]) -> Bool {
  is_any_vague(unprintable_words(promises).map(words => without_clear_claims(words, promises)))
}

// An unclear claim is kept with the words round it, such as the "GF" in "Vegan option, GF".
fn without_clear_claims(words: Str, promises: [Promise]) -> Text {
  words.split(',').list().filter(it => not is_made_clearly(it, promises)).join(",")
}

fn is_made_clearly(words: Str, promises: [Promise]) -> Bool {
  is_only_claims(words) and promises_in(words).all(promise => promises.has(promise))
}

// Whether an entry under Contains or a title's bracket has one, as "Not tested for nuts" does.
pub fn is_vague_aside(words: Str) -> Bool {
  mentions_allergens(words_beside_claims(words)) and not is_plain_denial(words)
}

// Outside a title's brackets an allergen is just a food, so only allergies in general count.
pub fn is_vague_title(title: Str) -> Bool {
  mentions_allergies(words_beside_claims(title)) and denial_in(title) is none
}
