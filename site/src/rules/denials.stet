// Words that say what isn't in a dish, such as "No major allergens" or "does not contain nuts".
import ./names
import ./promises { Promise, promise_against }
import ./wordings {
  allergen_groups, bare_words, cautions_with_not, denying_words, doubting_words, kinds_of_dish,
  plain_denial_openings,
}

pub fn is_denial(entry: Str) -> Bool { bare_words(entry).any(word => denying_words.has(word)) }

// "Not vegan" makes no claim.
pub fn begins_with_not(entry: Str) -> Bool { bare_words(entry).first() == "not" }

// Whether a word turns round the claim just after it, as in "Non vegetarian" or "isn't vegan". It
// doesn't if it ends a phrase, as in "Believe it or not, vegan".
pub fn is_negation(word: Str, gap: Str) -> Bool {
  bare_words(word).last() is some("non" | "not" | "never") and (gap.is_blank() or gap is "-" | "- ")
}

// Whether any of these words could take back a claim beside them, as in "GF on request".
pub fn casts_doubt(text: Str) -> Bool { bare_words(text).any(word => doubting_words.has(word)) }

// In "gluten and dairy free", the denial reaches back to the words before it.
pub fn ends_in_denial(entry: Str) -> Bool { is_denial(bare_words(entry).last() else "") }

// A promise to be free of each allergen that some words name. "Tree nuts" is one name.
pub fn promises_against(text: Str) -> List<Promise> {
  words = bare_words(text)
  var promises = List<Promise>()
  for at, word in words {
    pair = if at > 0 { promise_against("{words[at - 1]} {word}") } else { none }
    if (pair else promise_against(word)) is some(promise) { promises.push(promise) }
  }

  promises
}

const separators = ["(", ")", "/", " and ", " or ", " nor "]

// Whether a denial is a list of what's absent and nothing more. "Not suitable for nut allergies"
// isn't, and nor is "milk (lactose-free)".
pub fn is_plain_denial(entry: Str) -> Bool {
  key = names.key(entry.replace("’", "'").replace("-", " ").replace(":", " ").replace(".", " "))
  text = key.strip_prefix("contains ") else key

  var absent: Text = text.strip_suffix(" free") else text.strip_suffix(" none") else ""
  for opening in plain_denial_openings { absent = text.strip_prefix(opening) else absent }
  for separator in separators { absent = absent.replace(separator, ",") }

  items = absent.split(',').list().filter(item => not item.is_blank())
  not items.is_empty()
    and items.all(it => promise_against(it) is not none or allergen_groups.has(it.trim()))
}

// Whether a denial only warns people off and so promises nothing, as with "Not suitable for nut
// allergies" or "not nut-free".
pub fn only_warns_off(entry: Str) -> Bool {
  words = bare_words(entry)
  match words.filter(word => denying_words.has(word)).join(" ") {
    "not" => cautions_with_not.any(opening => words.join(" ").contains(opening))
    "not free" => words.first() == "not" and not words.has("and") and not words.has("but")
    else => false
  }
}

pub fn is_kind_of_dish(word: Str, next_word: Str) -> Bool {
  phrase = bare_words("{word} {next_word}").join(" ")
  kinds_of_dish.any(kind => phrase.starts_with(kind))
}

// Whether a word of a title is a denial. It isn't in "No Bake Cookies" or "Pho No. 5".
pub fn begins_denial(word: Str, next_word: Str) -> Bool {
  is_denial(word) and names.key(word) != "no." and not is_kind_of_dish(word, next_word)
}
