// The dietary claims that a card makes. They're called promises here, since `claim` is Stet's word.
import json { Json }
import ./concerns { Concern, concerns_named }
import ./names

// `other` is a claim that ingredients alone can't settle, such as "halal" or "low sodium".
pub type Promise = vegan | vegetarian | nut_free | free_of(Concern) | other(Text)
pub Promise is Json

// The promises that the card editor always offers.
pub const usual: List<Promise> = [
  :vegan, :vegetarian, :free_of(:gluten), :free_of(:milk), :nut_free, :free_of(:egg),
  :free_of(:soy),
]

pub fn Promise.is_broken_by(self, concern: Concern) -> Bool {
  claim if concern == :unknown or self == :free_of(concern) { result }

  if concern == :unknown { return true }
  match self {
    :vegan => concern is :meat | :pork | :fish | :shellfish | :milk | :egg | :honey
    :vegetarian => concern is :meat | :pork | :fish | :shellfish
    :nut_free => concern is :peanuts | :tree_nuts

    // Wheat has gluten, and a label that only says "gluten" may mean wheat.
    :free_of(:gluten) | :free_of(:wheat) => concern is :gluten | :wheat
    :free_of(:meat) => concern is :meat | :pork
    :free_of(absent) => concern == absent
    :other(_) => false
  }
}

pub fn Promise.label(self) -> Text {
  match self {
    :vegan => "Vegan"
    :vegetarian => "Vegetarian"
    :nut_free => "Nut-free"
    :free_of(:milk) => "Dairy-free"
    :free_of(:peanuts) => "Peanut-free"
    :free_of(:tree_nuts) => "Tree nut-free"
    :free_of(concern) => "{concern.label}-free"
    :other(text) => text
  }
}

// Reads one claim from a card, such as "Gluten free", "no nuts" or "VG".
pub fn promise_named(text: Str) -> Promise {
  key = names.key(text.replace("-", " "))
  match key {
    "vegan" | "vg" | "plant based" => return :vegan
    "vegetarian" | "v" | "veggie" | "meatless" => return :vegetarian
    "gf" => return :free_of(:gluten)
    "df" | "non dairy" => return :free_of(:milk)
    else => {}
  }

  absent = key.strip_suffix(" free") else key.strip_prefix("no ") else ""
  match concerns_named(absent) {
    [:peanuts, :tree_nuts] => :nut_free
    [concern] if concern != :unknown => :free_of(concern)
    else => :other(text.trim())
  }
}

// A promise that's made by the words of a title from `from` up to `to`.
data Mention { promise: Promise, from: Size, to: Size }

const punctuation = ["(", ")", "[", "]", ",", ".", ":", "*", "!", "/"]

fn bare(word: Str) -> Text {
  var text: Text = word
  for mark in punctuation { text = text.replace(mark, " ") }
  text.trim()
}

// "Sugar-free" and "sugar free" are promises, though they can't be checked. "Free range" isn't one.
fn says_free(phrase: [Str], next_word: Str) -> Bool {
  match phrase {
    [word] => names.key(bare(word)).ends_with("-free")
    [_, word] => names.are_same(bare(word), "free") and not names.are_same(next_word, "range")
    else => false
  }
}

fn first_mention(words: [Str]) -> Mention? {
  for from in 0..words.size {
    for to in from + 1..=min(from + 2, words.size) {
      phrase = bare(words[from..to].join(" "))
      promise = promise_named(phrase)
      is_promise = promise is not :other(_) or says_free(words[from..to], words.get(to) else "")
      if is_promise { return Mention { promise, from, to } }
    }
  }

  none
}

// Splits a title such as "Vegan Chili" into its plain words and the promises that it makes.
fn split_title(title: Str) -> (Text, List<Promise>) {
  spaced = title.replace("/", "/ ").replace("(", " (")
  var words = spaced.words().list(), promises = List<Promise>()
  while first_mention(words) is some(mention) {
    words.remove_range(mention.from, mention.to)
    promises.push(mention.promise)
  }

  (words.join(" ").replace("/ ", "/"), promises)
}

// A title makes promises too, and a diner believes them as readily as the small print.
pub fn promises_in(title: Str) -> List<Promise> { split_title(title).1 }

pub fn without_promises(title: Str) -> Text {
  claim promises_in(result).is_empty()

  var plain: Text = title
  while not promises_in(plain).is_empty() {
    plain = split_title(plain).0
    if plain.is_empty() { plain = "Today's dish" }
  }

  plain
}
