// A title such as "Vegan Chili" makes promises too, and a diner believes them as readily as the
// small print.
import unicode
import ./concerns { Concern, concerns_named }
import ./denials { begins_denial, casts_doubt, is_negation }
import ./names
import ./promises { Promise, has_opening, promise_against, promise_named }

// A run of letters and digits. `gap` is all the spaces and marks before it, so that no mark can
// hide a claim. A title's last word is empty, and holds the marks at its end.
data Word { gap: Text, text: Text, key: Text }

// A promise that's made by the words of a title from `from` up to `to`.
data Mention { promise: Promise, from: Size, to: Size }

// "Does not contain any tree nuts" is as long as a promise gets.
const most_words = 6

// Word processors put in their own hyphens and spaces, which look the same on paper.
fn as_typed(title: Str) -> Text {
  var typed = ""
  for c in title.chars {
    if unicode.is_default_ignorable(c) { continue }
    typed.push_char(
      if c is '\u{2010}'..='\u{2013}' { '-' } else if c == '\u{a0}' { ' ' } else { c }
    )
  }

  typed
}

fn words_of(title: Str) -> List<Word> {
  chars = as_typed(title).char_list()
  var words = List<Word>(), gap = "", text = ""
  for at, c in chars + [' '] {
    is_apostrophe = c is '\'' | '’'
      and not text.is_empty()
      and chars.get(at + 1) is some(next)
      and unicode.is_letter(next)
    if unicode.is_word_char(c) or is_apostrophe {
      text.push_char(c)
      continue
    }

    if not text.is_empty() {
      words.push(Word { gap, text, key: names.key(text).replace("’", "'") })
      (gap, text) = ("", "")
    }

    gap.push_char(c)
  }

  words + [Word { gap, text: "", key: "" }]
}

fn keys_of(words: [Word]) -> Text { words.map(word => word.key).join(" ") }

fn is_free_range(words: [Word], at: Int) -> Bool {
  words[at].key == "free" and words.get(at + 1)?.key == "range"
}

fn known_mention(words: [Word], from: Size) -> Mention? {
  for to in from + 1..min(from + most_words + 1, words.size) {
    // "Eggs, free-range" and "Chicken, less salt" deny nothing.
    if is_free_range(words, to - 1) and words[to].gap == "-" { continue }
    if words[to - 1].key == "less" and words[to - 1].gap != "-" { continue }

    promise = promise_named(keys_of(words[from..to]))
    if promise is not :other(_) { return Mention { promise, from, to } }
  }

  none
}

// The promise that begins at a word, if one does.
fn mention_at(words: [Word], from: Size) -> Mention? {
  if known_mention(words, from) is some(known) { return known }

  // "Sugar-free" is a promise, though it can't be checked. "Cake Free of Nuts" isn't free of cake.
  next = try words.get(from + 1)
  is_hyphenated = next.gap == "-"
  if next.key != "free" or is_free_range(words, from + 1) { return none }
  if not is_hyphenated and known_mention(words, from + 1) is not none { return none }
  joint = if is_hyphenated { "-" } else { " " }
  Mention { promise: :other("{words[from].key}{joint}free"), from, to: from + 2 }
}

// Whether it's a promise about meat or the like, and not about an allergen.
fn is_dietary(promise: Promise) -> Bool {
  promise is :free_of(concern) and not concern.must_be_listed
}

fn is_joiner(word: Word) -> Bool { word.key is "and" | "or" | "nor" }

// Whether a mark ties a word to the one before it, as the next in a list.
fn is_tied(word: Word) -> Bool {
  word.gap == "-" or word.gap.char_list().any(c => ",/&+".chars.has(c))
}

// The promise to be free of what these words name, if they're all in the title and name one thing.
fn name_at(words: [Word], from: Int, to: Int) -> Mention? {
  if from < 0 or to >= words.size { return none }
  Mention { promise: try promise_against(keys_of(words[from..to])), from, to }
}

// In "Egg, Gluten and Dairy Free", the last word is shared. This widens a mention to the name
// before it, if a mark or a joining word ties the two.
fn widened_back(words: [Word], mention: Mention) -> Mention? {
  var to: Int = mention.from
  while to > 0 and is_joiner(words[to - 1]) { to -= 1 }
  if to == mention.from and not is_tied(words[to]) { return none }
  name = try (name_at(words, to - 2, to) else name_at(words, to - 1, to))

  // "Chicken and Gluten-Free Dumplings" aren't free of chicken.
  if is_dietary(name.promise) and not is_dietary(mention.promise) { return none }
  Mention { ..name, to: mention.to }
}

// The same for "No Nuts or Sesame", where the first word is shared.
fn widened_on(words: [Word], mention: Mention) -> Mention? {
  var from: Int = mention.to
  while is_joiner(words[from]) { from += 1 }
  if from == mention.to and not is_tied(words[from]) { return none }
  name = try (name_at(words, from, from + 2) else name_at(words, from, from + 1))
  Mention { ..name, from: mention.from }
}

fn widened(words: [Word], mention: Mention) -> Mention? {
  if words[mention.to - 1].key is "free" | "none" { return widened_back(words, mention) }
  if not has_opening(keys_of(words[mention.from..mention.to])) { return none }
  widened_on(words, mention)
}

// These go with a claim when it's taken out of a title. Any other mark might mean something.
const separators = ",.:;*!/|+-—\"'"

fn is_opener(c: Char) -> Bool { "{separators} ([“‘".chars.has(c) }
fn is_closer(c: Char) -> Bool { "{separators} )]”’".chars.has(c) }

fn text_of(words: [Word]) -> Text { words.map(word => "{word.gap}{word.text}").join("") }

// Splits a title into its plain words and the promises that it makes.
fn split(title: Str) -> (Text, List<Promise>) {
  var words = words_of(title), plain = "", promises = List<Promise>()

  // The words before `done` have been kept or taken out.
  var done: Size = 0
  for at in 0..words.size - 1 {
    if at < done { continue }
    rest = words[done..]
    var mention = mention_at(rest, at - done) else continue
    if at > done and is_negation(words[at - 1].text, words[at].gap) { continue }
    promises.push(mention.promise)
    while widened(rest, mention) is some(wider) {
      promises.push(wider.promise)
      mention = wider
    }

    plain.add(text_of(rest[..mention.from]))
    plain.add("{unicode.split_suffix_where(rest[mention.from].gap, is_opener).0} ")
    done += mention.to
    words[done].gap = unicode.split_prefix_where(words[done].gap, is_closer).1
  }

  plain.add(text_of(words[done..]))
  (plain.words().list().join(" "), promises)
}

pub fn promises_in(title: Str) -> List<Promise> { split(title).1 }

pub fn words_beside_claims(text: Str) -> Text { split(text).0 }

const harmless_words = [
  "&", "100%", "a", "all", "also", "and", "certified", "completely", "diet", "diets", "dish",
  "friendly", "fully", "is", "made", "naturally", "organic", "recipe", "this", "today",
]

const harmless_phrases = [
  ("contains no ", "no "), ("with no ", "no "), ("nothing but ", ""), ("suitable for ", ""),
]

// Whether some words make their claims and say nothing else. There's no end to the ways of taking a
// claim back, so any word that isn't known to be harmless might be one.
pub fn is_only_claims(words: Str) -> Bool {
  var text = names.key(words)
  for (phrase, gist) in harmless_phrases { text = text.replace(phrase, gist) }
  rest = unicode.split_where(split(text).0, c => is_opener(c) or is_closer(c))
  rest.all(word => word.is_empty() or harmless_words.has(word))
}

// Whether the words beside some claims may take them back. "May contain" is about something else.
pub fn is_doubted(words: Str) -> Bool {
  casts_doubt(names.key(split(words).0).replace("may contain", ""))
}

const blank_title = "Today's dish"

pub fn without_promises(title: Str) -> Text {
  claim promises_in(result).is_empty()

  var plain: Text = title
  while not promises_in(plain).is_empty() {
    plain = split(plain).0
    if plain.is_empty() { plain = blank_title }
  }

  plain
}

// Cuts a title's plain words where a denial begins, or at the bracket before it. A denial such as
// "no onions" makes no promise, and there's no telling where it ends.
fn cut_at_denial(title: Str) -> (Text, Text?) {
  plain = split(title).0
  words = plain.words().list()
  for at, word in words {
    if not begins_denial(word, words.get(at + 1) else "") { continue }
    from = words[..=at].find_last_where(it => it.starts_with("(")) else at
    return (words[..from].join(" "), words[from..].join(" "))
  }

  (plain, none)
}

pub fn denial_in(title: Str) -> Text? { cut_at_denial(title).1 }

pub fn is_only_a_name(text: Str) -> Bool {
  promises_in(text).is_empty() and denial_in(text) is none
}

// A station such as "Nut-Free Bar" is a claim too, and so is a batch's number such as "GF 12".
pub fn misleads(name: Str, concern: Concern) -> Bool {
  claim if concern == :unknown { result == not is_only_a_name(name) }

  promises_in(name).any(promise => promise.is_broken_by(concern))
    or (concern == :unknown and denial_in(name) is not none)
}

// Whether a title's other words may take back its claims, as in "Pie (not vegan or GF)". A dish is
// still checked against those claims, but they can't be printed apart from those words.
pub fn is_hedged(title: Str) -> Bool { denial_in(title) is not none or casts_doubt(split(title).0) }

// What a title can still say of a dish with unknown contents.
pub fn without_promises_or_denials(title: Str) -> Text {
  claim promises_in(result).is_empty() and denial_in(result) is none

  var plain: Text = title
  while not promises_in(plain).is_empty() or denial_in(plain) is not none {
    plain = cut_at_denial(plain).0
    if plain.is_empty() { plain = blank_title }
  }

  plain
}
