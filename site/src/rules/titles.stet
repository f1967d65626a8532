// A title such as "Vegan Chili" makes promises too, and a diner believes them as readily as the
// small print.
import ./concerns { concerns_named }
import ./denials { begins_denial, casts_doubt, is_negation }
import ./names
import ./promises { Promise, promise_against, promise_named }

// A promise that's made by the words of a title from `from` up to `to`.
data Mention { promise: Promise, from: Size, to: Size }

// "Free from tree nuts" is as long as a promise gets.
const most_words = 4

const punctuation = ["(", ")", "[", "]", ",", ".", ":", "*", "!", "/"]

fn bare(phrase: Str) -> Text {
  var text: Text = phrase
  for mark in punctuation { text = text.replace(mark, " ") }
  names.key(text)
}

// Word processors put in their own hyphens and spaces, which look the same on paper.
fn words_of(title: Str) -> List<Text> {
  plain = title.replace("\u{2011}", "-").replace("\u{2013}", "-").replace("\u{a0}", " ")
  plain.replace("/", "/ ").replace("(", " (").words().list().map(word => Text(word))
}

// "Sugar-free" and "sugar free" are promises, though they can't be checked. "Free range" isn't one.
fn says_free(phrase: [Text], next_word: Str) -> Bool {
  match phrase {
    [word] => bare(word).ends_with("-free")
    [_, word] => bare(word) == "free" and bare(next_word) != "range"
    else => false
  }
}

fn known_mention(words: [Text], from: Size) -> Mention? {
  for to in from + 1..=min(from + most_words, words.size) {
    promise = promise_named(bare(words[from..to].join(" ")))
    if promise is not :other(_) { return Mention { promise, from, to } }
  }

  none
}

// The promise that begins at a word, if one does.
fn mention_at(words: [Text], from: Size) -> Mention? {
  if known_mention(words, from) is some(known) { return known }

  // "Cake Free of Nuts" isn't free of cake.
  most = if known_mention(words, from + 1) is none { 2 } else { 1 }
  for to in from + 1..=min(from + most, words.size) {
    if says_free(words[from..to], words.get(to) else "") {
      return Mention { promise: :other(bare(words[from..to].join(" "))), from, to }
    }
  }

  none
}

fn is_allergen(word: Str) -> Bool { concerns_named(word).any(concern => concern.must_be_listed) }

fn is_joiner(word: Str) -> Bool { bare(word) is "and" | "or" | "&" }

// In "Egg, Gluten and Dairy Free", the last word is shared. This widens a mention to the allergen
// before it, if a comma, a slash or a joining word ties the two.
fn widened_back(words: [Text], mention: Mention) -> Mention? {
  before = try words[..mention.from].last()
  from = mention.from - if is_joiner(before) { 2 } else { 1 }
  word = bare((try words.get(from)).replace("-", " "))
  is_tied = is_joiner(before) or before.ends_with(",") or before.ends_with("/")
  if not is_tied or not is_allergen(word) { return none }
  Mention { promise: try promise_against(word), from, to: mention.to }
}

// The same for "No Nuts or Sesame", where the first word is shared.
fn widened_on(words: [Text], mention: Mention) -> Mention? {
  (last, after) = (words[mention.to - 1], try words.get(mention.to))
  to = mention.to + if is_joiner(after) { 2 } else { 1 }
  word = bare(try words.get(to - 1))
  is_tied = is_joiner(after) or last.ends_with(",") or last.ends_with("/")
  if not is_tied or not is_allergen(word) { return none }
  Mention { promise: try promise_against(word), from: mention.from, to }
}

fn widened(words: [Text], mention: Mention) -> Mention? {
  if mention.promise is :vegan | :vegetarian { return none }
  if bare(words[mention.to - 1]).ends_with("free") { return widened_back(words, mention) }
  widened_on(words, mention)
}

// Splits a title into its plain words and the promises that it makes.
fn split(title: Str) -> (Text, List<Promise>) {
  words = words_of(title)
  var plain = List<Text>(), promises = List<Promise>()

  // The words before `done` have been kept or taken out.
  var done: Size = 0
  for at in 0..words.size {
    if at < done { continue }
    rest = words[done..]
    var mention = mention_at(rest, at - done) else continue
    if at > done and is_negation(words[at - 1]) { continue }
    promises.push(mention.promise)
    while widened(rest, mention) is some(wider) {
      promises.push(wider.promise)
      mention = wider
    }

    plain.extend(rest[..mention.from])
    done += mention.to
  }

  plain.extend(words[done..])
  (plain.join(" ").replace("/ ", "/"), promises)
}

pub fn promises_in(title: Str) -> List<Promise> { split(title).1 }

const harmless_words = [
  "-", "&", "100%", "a", "all", "also", "and", "certified", "completely", "diet", "diets", "dish",
  "friendly", "fully", "is", "made", "naturally", "organic", "recipe", "this", "today",
]

const harmless_phrases = [
  ("contains no ", "no "), ("with no ", "no "), ("nothing but ", ""), ("suitable for ", ""),
]

// Whether some words make their claims and say nothing else. There's no end to the ways of taking a
// claim back, so any word that isn't known to be harmless might be one.
pub fn is_only_claims(words: Str) -> Bool {
  var text = names.key(words)
  for (phrase, gist) in harmless_phrases { text = text.replace(phrase, gist) }
  bare(split(text).0).words().list().all(word => harmless_words.has(word))
}

const blank_title = "Today's dish"

pub fn without_promises(title: Str) -> Text {
  claim promises_in(result).is_empty()

  var plain: Text = title
  while not promises_in(plain).is_empty() {
    plain = split(plain).0
    if plain.is_empty() { plain = blank_title }
  }

  plain
}

// Cuts a title's plain words where a denial begins, or at the bracket before it. A denial such as
// "no onions" makes no promise, and there's no telling where it ends.
fn cut_at_denial(title: Str) -> (Text, Text?) {
  plain = split(title).0
  words = plain.words().list()
  for at, word in words {
    if not begins_denial(word, words.get(at + 1) else "") { continue }
    from = words[..=at].find_last_where(it => it.starts_with("(")) else at
    return (words[..from].join(" "), words[from..].join(" "))
  }

  (plain, none)
}

pub fn denial_in(title: Str) -> Text? { cut_at_denial(title).1 }

// Whether a title's other words may take back its claims, as in "Pie (not vegan or GF)". A dish is
// still checked against those claims, but they can't be printed apart from those words.
pub fn is_hedged(title: Str) -> Bool { denial_in(title) is not none or casts_doubt(split(title).0) }

// What a title can still say of a dish with unknown contents.
pub fn without_promises_or_denials(title: Str) -> Text {
  claim promises_in(result).is_empty() and denial_in(result) is none

  var plain: Text = title
  while not promises_in(plain).is_empty() or denial_in(plain) is not none {
    plain = cut_at_denial(plain).0
    if plain.is_empty() { plain = blank_title }
  }

  plain
}
