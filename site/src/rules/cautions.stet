// A caution warns of what may be in a dish, in a wording that the page knows. The sheets can't see
// cross-contact, so the posted card may be the only record of it.
//
// One that names allergens, as "Not suitable for nut allergies" does, puts them on a new card. One
// that names none is general. A general one is plain if it can be repeated word for word.
import unicode
import ./concerns { Concern }
import ./denials { only_warns_off, is_denial, promises_against }
import ./entries { unclear_promise_in }
import ./promises { Promise, promise_against }
import ./titles { promises_in }
import ./wordings { bare_words, caution_openings, disclaimers, linking_words, unchecked_promises }

fn begins_with_any(words: [Text], openings: [Text]) -> Bool {
  start = "{words[..min(2, words.size)].join(" ")} "
  openings.any(opening => start.starts_with(opening))
}

// "Not nut-free" is one too.
fn is_disclaimer(words: [Text]) -> Bool {
  if words is ["not", next, ..] and words.has("free") {
    if next == "tree" or promise_against(next) is not none { return true }
  }

  begins_with_any(words, disclaimers)
}

// Whether these words deny what comes next, as in "No traces" or "free from traces". "Could
// contain" and "Risk of" don't.
fn denies_next(words: [Text]) -> Bool {
  match words {
    [.., "no" | "never" | "without"] | [.., "no", _, "of"] | [.., "free", "from" | "of"] => true
    [.., "not" | "never" | "cannot", "contain"] => true
    else => false
  }
}

// The words that a caution is about, if one begins at a position.
fn cautioned_at(words: [Text], at: Size) -> List<Text> {
  rest = words[at..]
  if is_disclaimer(rest) { return copy rest }
  if denies_next(words[..at]) or not begins_with_any(rest, caution_openings) { return [] }

  // The caution ends where a denial begins, as in "may contain nuts, gluten-free".
  end = rest.find_where(word => word is "no" | "without" | "free") else return copy rest
  copy rest[..if rest[end] == "free" { end - 1 } else { end }]
}

pub fn with_celiac_as_gluten(text: Str) -> List<Text> {
  bare_words(text).map(word => {
    if word is "celiac" | "celiacs" | "coeliac" | "coeliacs" { Text("gluten") } else { word }
  })
}

pub fn allergens_of(promises: [Promise]) -> List<Concern> {
  var concerns = List<Concern>()
  for promise in promises {
    if promise == :nut_free { concerns += [:peanuts, :tree_nuts] }
    if promise is :free_of(concern) and concern.must_be_listed { concerns.push(concern) }
  }

  concerns
}

// The allergens that the cautions in a text name.
pub fn cautioned_allergens(text: Str) -> List<Concern> {
  words = with_celiac_as_gluten(text)
  var concerns = List<Concern>()
  for at in 0..words.size {
    concerns += allergens_of(promises_against(cautioned_at(words, at).join(" ")))
  }

  concerns
}

test cautioned_allergens {
  "Not suitable for coeliacs"       => [:gluten]
  "Not suitable for vegetarians"    => []
  "May contain egg, gluten-free"    => [:egg]
  "No nuts. Contains milk"          => [:milk]
  "Dairy-free pie (not egg-free)"   => [:egg]
  "Does not contain traces of nuts" => []
}

// The words of each part that can be read by itself, so that "Not spicy, gluten-free" is two.
fn sentences_in(text: Str) -> List<List<Text>> {
  marked = text.lower_ascii().replace(" - ", ".").replace(" but ", ".")
  unicode.split_where(marked, c => ".,;!()[]–—".chars.has(c)).map(sentence => bare_words(sentence))
}

// "Not kiwi-free" takes a claim back, though it isn't one that's checked.
fn takes_back(words: [Text]) -> Bool {
  is_disclaimer(words)
    or (words.first() == "not" and words.has("free") and only_warns_off(words.join(" ")))
}

// "Contains no nuts" and "May contain: none" begin as a caution does, and warn of nothing.
fn is_reassurance(words: [Text]) -> Bool {
  match if words is ["may", ..] { words[1..] } else { words } {
    ["contains" | "handles" | "processes"] => true
    ["contain" | "contains", "no" | "none" | "nothing" | "nil" | "zero" | "only", ..] => true
    ["contain" | "contains", "n", "a"] => true
    else => false
  }
}

pub fn has_caution(text: Str) -> Bool {
  words = bare_words(text)
  for at in 0..words.size {
    if not cautioned_at(words, at).is_empty() and not is_reassurance(words[at..]) { return true }
  }

  sentences_in(text).any(sentence => before_disclaimer(sentence).size < sentence.size)
}

fn before_disclaimer(words: [Text]) -> [Text] {
  for at in 0..words.size {
    if takes_back(words[at..]) { return words[..at] }
  }

  words
}

// A caution that no list of allergens can stand for, such as "Not suitable for allergy sufferers".
pub fn is_general_caution(text: Str) -> Bool {
  has_caution(text) and cautioned_allergens(text).is_empty()
}

fn promises_nothing(sentence: [Text]) -> Bool {
  unlinked = sentence.filter(word => not linking_words.has(word)).join(" ").replace(" or ", " not ")
  if promises_in(unlinked).any(promise => promise is not :other(_)) { return false }

  words = before_disclaimer(sentence)
  for at, word in words {
    rest = words[at..]
    is_warned_off = words[..at].any(it => it is "not" | "unsuitable" | "unsafe")
    if begins_with_any(rest, unchecked_promises) and not is_warned_off { return false }
    if is_denial(word)
        and not (begins_with_any(rest, caution_openings) or rest is ["not", "listed", ..]) {
      return false
    }
  }

  true
}

// A general caution that neither claims nor denies anything, so that it's true of any dish.
pub fn is_plain_caution(entry: Str) -> Bool {
  claim if result {
    is_general_caution(entry) and unclear_promise_in(entry) is none
  }

  // The "not free" that's read out of "Vegan, but not free from kiwi" has lost what it's about.
  is_general_caution(entry)
    and not bare_words(entry).join(" ").ends_with("not free")
    and unclear_promise_in(entry) is none
    and sentences_in(entry).all(sentence => promises_nothing(sentence))
}

// What a new card says if it can't repeat a caution. A card that said nothing would be taken for
// the all-clear.
pub const stand_in = "May be unsuitable for some diners. Please ask staff."
