// Words that warn of an allergen without listing it, such as "Not suitable for nut allergies". The
// sheets can't see cross-contact, so the posted card may be the only record of it.
import unicode
import ./concerns { Concern }
import ./denials { is_caution, is_denial, is_plain_denial, promises_against }
import ./entries { unclear_promise_in }
import ./promises { Promise, promise_against, promise_named }
import ./titles { promises_in }
import ./wordings { bare_words, caution_openings, disclaimers, linking_words, unchecked_promises }

fn begins_with_any(words: [Text], openings: [Text]) -> Bool {
  start = "{words[..min(2, words.size)].join(" ")} "
  openings.any(opening => start.starts_with(opening))
}

// "Not nut-free" is one too.
fn is_disclaimer(words: [Text]) -> Bool {
  if words is ["not", next, ..] and words.has("free") {
    if next == "tree" or promise_against(next) is not none { return true }
  }

  begins_with_any(words, disclaimers)
}

// Whether these words deny what comes next, as in "No traces" or "free from traces". "Could
// contain" and "Risk of" don't.
fn denies_next(words: [Text]) -> Bool {
  match words {
    [.., "no" | "never" | "without"] | [.., "no", _, "of"] | [.., "free", "from" | "of"] => true
    [.., "not" | "never" | "cannot", "contain"] => true
    else => false
  }
}

// The words that a warning is about, if one begins at a position.
fn warned_at(words: [Text], at: Size) -> List<Text> {
  rest = words[at..]
  if is_disclaimer(rest) { return copy rest }
  if denies_next(words[..at]) or not begins_with_any(rest, caution_openings) { return [] }

  // The warning ends where a denial begins, as in "may contain nuts, gluten-free".
  end = rest.find_where(word => word is "no" | "without" | "free") else return copy rest
  copy rest[..if rest[end] == "free" { end - 1 } else { end }]
}

fn with_celiac_as_gluten(text: Str) -> List<Text> {
  bare_words(text).map(word => {
    if word is "celiac" | "celiacs" | "coeliac" | "coeliacs" { Text("gluten") } else { word }
  })
}

fn allergens_of(promises: [Promise]) -> List<Concern> {
  var concerns = List<Concern>()
  for promise in promises {
    if promise == :nut_free { concerns += [:peanuts, :tree_nuts] }
    if promise is :free_of(concern) and concern.must_be_listed { concerns.push(concern) }
  }

  concerns
}

pub fn cautions_in(text: Str) -> List<Concern> {
  words = with_celiac_as_gluten(text)
  var concerns = List<Concern>()
  for at in 0..words.size {
    concerns += allergens_of(promises_against(warned_at(words, at).join(" ")))
  }

  concerns
}

test cautions_in {
  "Not suitable for coeliacs"       => [:gluten]
  "Not suitable for vegetarians"    => []
  "May contain egg, gluten-free"    => [:egg]
  "No nuts. Contains milk"          => [:milk]
  "Dairy-free pie (not egg-free)"   => [:egg]
  "Does not contain traces of nuts" => []
}

// The words of each part that can be read by itself, so that "Not spicy, gluten-free" is two.
fn sentences_in(text: Str) -> List<List<Text>> {
  marked = text.lower_ascii().replace(" - ", ".").replace(" but ", ".")
  unicode.split_where(marked, c => ".,;!()[]–—".chars.has(c)).map(sentence => bare_words(sentence))
}

// "Not kiwi-free" takes a claim back, though it isn't one that's checked.
fn takes_back(words: [Text]) -> Bool {
  is_disclaimer(words)
    or (words.first() == "not" and words.has("free") and is_caution(words.join(" ")))
}

// "Contains no nuts" and "May contain: none" begin as a warning does, and warn of nothing.
fn is_reassurance(words: [Text]) -> Bool {
  match if words is ["may", ..] { words[1..] } else { words } {
    ["contains" | "handles" | "processes"] => true
    ["contain" | "contains", "no" | "none" | "nothing" | "nil" | "zero" | "only", ..] => true
    ["contain" | "contains", "n", "a"] => true
    else => false
  }
}

fn has_warning(text: Str) -> Bool {
  words = bare_words(text)
  for at in 0..words.size {
    if not warned_at(words, at).is_empty() and not is_reassurance(words[at..]) { return true }
  }

  sentences_in(text).any(sentence => before_disclaimer(sentence).size < sentence.size)
}

fn before_disclaimer(words: [Text]) -> [Text] {
  for at in 0..words.size {
    if takes_back(words[at..]) { return words[..at] }
  }

  words
}

// A warning that no list of allergens can stand for, such as "Not suitable for allergy sufferers".
pub fn is_general_caution(text: Str) -> Bool { has_warning(text) and cautions_in(text).is_empty() }

fn promises_nothing(sentence: [Text]) -> Bool {
  unlinked = sentence.filter(word => not linking_words.has(word)).join(" ").replace(" or ", " not ")
  if promises_in(unlinked).any(promise => promise is not :other(_)) { return false }

  words = before_disclaimer(sentence)
  for at, word in words {
    rest = words[at..]
    is_warned_off = words[..at].any(it => it is "not" | "unsuitable" | "unsafe")
    if begins_with_any(rest, unchecked_promises) and not is_warned_off { return false }
    if is_denial(word)
        and not (begins_with_any(rest, caution_openings) or rest is ["not", "listed", ..]) {
      return false
    }
  }

  true
}

// A general caution that neither claims nor denies anything, so that it's true of any dish.
pub fn is_plain_caution(entry: Str) -> Bool {
  claim if result {
    is_general_caution(entry) and unclear_promise_in(entry) is none
  }

  // The "not free" that's read out of "Vegan, but not free from kiwi" has lost what it's about.
  is_general_caution(entry)
    and not bare_words(entry).join(" ").ends_with("not free")
    and unclear_promise_in(entry) is none
    and sentences_in(entry).all(sentence => promises_nothing(sentence))
}

// The allergens that some words name in any way, even as "almond", "G.F." or "eggless".
fn allergens_named(text: Str) -> List<Concern> {
  words = with_celiac_as_gluten(text)
  plurals = words.filter_map(word => promise_against("{word}s"))
  claims = bare_words(text.replace(".", "")).map(word => promise_named(word))
  allergens_of(promises_against(words.join(" ")) + plurals + promises_in(text) + claims)
}

pub fn mentions_allergies(text: Str) -> Bool {
  bare_words(text).any(word => word.contains("allerg"))
}

pub fn mentions_allergens(text: Str) -> Bool {
  mentions_allergies(text) or not allergens_named(text).is_empty()
}

// "Soy allergies" is only a piece of "Unsafe for egg/soy allergies".
fn is_piece_of(warning: Str, entry: Str) -> Bool {
  if not warning.contains(entry) { return false }
  (named, warned) = (allergens_named(entry), cautions_in(warning))
  not named.is_empty() and named.all(concern => warned.has(concern))
}

// Whether one of these entries speaks of allergens, and is neither a known warning nor just a list
// of what's absent. There's no end to the ways of wording a caution, so it may be one.
pub fn has_unread_caution(entries: [Text]) -> Bool {
  entries.any(entry => {
    mentions_allergens(entry)
      and not (has_warning(entry) or is_plain_denial(entry))
      and not entries.any(other => is_piece_of(other, entry))
  })
}

// What a new card says if it can't repeat a caution. A card that said nothing would be taken for
// the all-clear.
pub const stand_in = "May be unsuitable for some diners. Please ask staff."
