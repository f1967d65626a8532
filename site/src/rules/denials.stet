// Words that say what isn't in a dish, such as "No major allergens" or "does not contain nuts".
import unicode
import ./names

const denying_words = ["no", "not", "none", "without", "free"]

// "Doesn't" and "w/o" are spelled out.
fn words_of(text: Str) -> List<Text> {
  key = " {names.key(text)} ".replace("’", "'").replace("n't", " not").replace(" w/o ", " without ")
  words = unicode.split_where(key, c => not unicode.is_letter(c))
  words.filter(word => not word.is_empty()).map(word => Text(word))
}

pub fn is_denial(entry: Str) -> Bool { words_of(entry).any(word => denying_words.has(word)) }

const kinds_of_dish = ["no bake", "no churn", "no cook", "no knead", "free range"]

// Whether a word of a title is a denial. It isn't in "No Bake Cookies" or "Pho No. 5".
pub fn begins_denial(word: Str, next_word: Str) -> Bool {
  phrase = words_of("{word} {next_word}").join(" ")
  is_denial(word)
    and names.key(word) != "no."
    and not kinds_of_dish.any(kind => phrase.starts_with(kind))
}
