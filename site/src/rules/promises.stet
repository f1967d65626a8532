// The dietary claims that a card makes. They're called promises here, since `claim` is Stet's word.
import json { Json }
import ./concerns { Concern, concerns_named }
import ./names
import ./wordings { promise_called, promise_endings, promise_openings }

// `other` is a claim that ingredients alone can't settle, such as "halal" or "low sodium".
// `unclear` is wording that a diner might take for a claim, such as "vegan on request". A dish is
// checked against it, but it's never reworded as the claim itself.
pub type Promise =
  | vegan
  | vegetarian
  | nut_free
  | free_of(Concern)
  | other(Text)
  | unclear(words: Text, ruled_out: List<Concern>)

pub Promise is Json

pub fn Promise.is_printable(self) -> Bool { self is not :other(_) | :unclear(_, _) }

// The words of those that a new card can't make, as they were written.
pub fn unprintable_words(promises: [Promise]) -> List<Text> {
  promises.filter(promise => not promise.is_printable()).map(promise => promise.label())
}

// Words that may be making any of these promises.
pub fn unclear_promise(words: Str, readings: [Promise]) -> Promise {
  claim not result.is_printable()
  claim every reading in readings {
    every concern: Concern {
      if reading.is_broken_by(concern) { result.is_broken_by(concern) }
    }
  }

  :unclear(words, Concern.all.filter(concern => readings.any(it => it.is_broken_by(concern))))
}

// The promises that the card editor always offers.
pub const usual: List<Promise> = [
  :vegan, :vegetarian, :free_of(:gluten), :free_of(:milk), :nut_free, :free_of(:egg),
  :free_of(:soy),
]

// Where a food comes from. Only claims read this, so that a slip in `is_broken_by` isn't in both.
// It has no `else`, so a new concern has to be given a row.
type Origin = flesh | living_animal | no_animal | anything

table origin_of(concern: Concern) -> Origin {
  :meat or :pork or :fish or :shellfish => :flesh
  :milk or :egg or :honey               => :living_animal
  :peanuts or :tree_nuts or :wheat or :gluten or :soy or :sesame => :no_animal
  :mustard or :celery or :sulfites or :lupin or :alcohol => :no_animal
  :unknown                              => :anything
}

// Whether someone who avoids one thing has to avoid a food whose label names another.
spec fn may_be(labeled: Concern, avoided: Concern) -> Bool {
  labeled == avoided
    or (labeled, avoided) is (:unknown, _) | (:wheat, :gluten) | (:gluten, :wheat) | (:pork, :meat)
}

pub fn Promise.is_broken_by(self, concern: Concern) -> Bool {
  claim if concern == :unknown or self == :free_of(concern) { result }

  // Each promise is broken by all that its diner avoids, and by nothing else.
  claim if self == :vegan { result == (origin_of(concern) != :no_animal) }
  claim if self == :vegetarian { result == (origin_of(concern) is :flesh | :anything) }
  claim if self == :nut_free {
    result == (may_be(concern, :peanuts) or may_be(concern, :tree_nuts))
  }

  claim if self is :free_of(avoided) { result == may_be(concern, avoided) }

  if concern == :unknown { return true }
  match self {
    :vegan => concern is :meat | :pork | :fish | :shellfish | :milk | :egg | :honey
    :vegetarian => concern is :meat | :pork | :fish | :shellfish
    :nut_free => concern is :peanuts | :tree_nuts

    // Wheat has gluten, and a label that only says "gluten" may mean wheat.
    :free_of(:gluten) | :free_of(:wheat) => concern is :gluten | :wheat
    :free_of(:meat) => concern is :meat | :pork
    :free_of(absent) => concern == absent
    :other(_) => false
    :unclear(_, ruled_out) => ruled_out.has(concern)
  }
}

pub fn Promise.label(self) -> Text {
  match self {
    :vegan => "Vegan"
    :vegetarian => "Vegetarian"
    :nut_free => "Nut-free"
    :free_of(:milk) => "Dairy-free"
    :free_of(:peanuts) => "Peanut-free"
    :free_of(:tree_nuts) => "Tree nut-free"
    :free_of(concern) => "{concern.label}-free"
    :other(text) | :unclear(text, _) => text
  }
}

// The promise to be free of the thing that a word names, if it names one.
pub fn promise_against(word: Str) -> Promise? {
  match concerns_named(word) {
    [:peanuts, :tree_nuts] => :nut_free
    [concern] if concern != :unknown => :free_of(concern)
    else => none
  }
}

// Whether some words begin by denying, so that the denial can go on to a list.
pub fn has_opening(key: Str) -> Bool { promise_openings.any(opening => key.starts_with(opening)) }

pub fn is_opening(key: Str) -> Bool { promise_openings.has("{key} ") }

// Reads one claim from a card, such as "Gluten free", "no nuts" or "VG".
pub fn promise_named(text: Str) -> Promise {
  key = names.key(text.replace("-", " "))
  if promise_called(key) is some(promise) { return promise }

  absent = promise_openings.filter_map(opening => key.strip_prefix(opening))
    + promise_endings.filter_map(ending => key.strip_suffix(ending))
  absent.filter_map(word => promise_against(word)).first() else :other(text.trim())
}
