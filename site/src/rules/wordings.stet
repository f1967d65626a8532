// The lists of wordings by which a card is read. A new wording goes in the list for what it does:
//
// - A promise is a dietary claim, such as "Vegan" or "no nuts" (promises.stet, titles.stet).
// - A denial says that something is absent, though it may promise nothing that's checked, as "No
//   onions" doesn't (denials.stet).
// - A caution warns of what may be there, in a wording that's listed here (cautions.stet).
// - A vague mention speaks of allergens and is none of those, as "Ask staff about allergens" does.
//   It has no list, since it's whatever the lists miss (mentions.stet).
//
// The words for the foods themselves are in concerns.stet.
import unicode
import ./names
import ./promises { Promise }

// A text's words, in lower case and with no digits or marks. "Doesn't" and "w/o" are spelled out.
pub fn bare_words(text: Str) -> List<Text> {
  key = "{names.key(text)} ".replace("’", "'").replace("n't", " not").replace("w/o ", "without ")
  words = unicode.split_where(key, c => not unicode.is_letter(c))
  words.filter(word => not word.is_empty()).map(word => Text(word))
}

// The promises that have names of their own. A hyphen or a dot is a space here.
pub fn promise_called(key: Str) -> Promise? {
  match key {
    "vegan" | "vg" | "ve" | "vgn" | "plant based" => :vegan
    "vegetarian" | "v" | "veggie" | "meatless" => :vegetarian
    "gf" | "g f" => :free_of(:gluten)
    "df" | "d f" | "non dairy" => :free_of(:milk)
    else => none
  }
}

// Each says that the food after it is absent. One that extends another has to come after it.
const openings: List<Text> = [
  "no ", "no added ", "without ", "free of ", "free from ", "does not contain ", "doesn't contain ",
]

// The next two lists must differ. A promise is looked for among a text's words, and a plain denial
// is a whole entry as it's written. So "w/o" is two words in one and not in the other, and only an
// entry needs "made without". "Zero" and "never" aren't denying words, so they begin no denial. Nor
// does "any" make a plain one, which keeps "without any nuts or seeds" off a new card.
pub const promise_openings: List<Text> = openings + [
  "w o ",
  "zero ",
  "never contains ",
  "without any ",
  "does not contain any ",
  "doesn't contain any ",
]

pub const plain_denial_openings: List<Text> = openings + ["w/o ", "made without "]

// Each makes a promise of the food before it.
pub const promise_endings = ["free", "less", " none"]

// Any of these could take back a promise beside it, as in "GF on request".
pub const doubting_words = [
  "almost", "ask", "available", "cannot", "except", "may", "mostly", "nearly", "neither", "never",
  "non", "not", "option", "optional", "options", "request", "unless", "unsafe", "unsuitable",
]

// Only these are known not to, so a promise with any other word beside it isn't printed again.
pub const harmless_words = [
  "&", "100%", "a", "all", "also", "and", "certified", "completely", "diet", "diets", "dish",
  "friendly", "fully", "is", "made", "naturally", "organic", "recipe", "this", "today",
]

// Each is read as the words that it's paired with.
pub const harmless_phrases = [
  ("contains no ", "no "), ("with no ", "no "), ("nothing but ", ""), ("suitable for ", ""),
]

// Foods that aren't followed, and that belong to a list of promises even at its end. Compare "Sugar
// and Gluten Free Pilaf" with "Rice and Gluten-Free Dumplings".
pub const often_avoided = [
  "caffeine", "corn", "fat", "garlic", "grain", "msg", "oil", "onion", "onions", "salt", "sugar",
  "yeast",
]

// Any of these makes an entry a denial.
pub const denying_words = ["no", "not", "none", "without", "free"]

// In a title, these have such a word and deny nothing.
pub const kinds_of_dish = ["no bake", "no churn", "no cook", "no knead", "free range"]

// A plain denial may name these beside the allergens, as in "No major allergens".
pub const allergen_groups = ["allergens", "major allergens", "seeds"]

// The cautions that have a denying word, and so have to be told apart from denials.
pub const cautions_with_not: List<Text> = [
  "not suitable ", "not safe ", "not recommended ", "not for ",
]

// Each begins a caution, and is followed by what may be there. None can be longer than two words.
pub const caution_openings: List<Text> = cautions_with_not
  + ["may contain ", "contains ", "traces ", "handles ", "processes ", "unsuitable ", "unsafe "]

// Each begins a caution too, and is followed by a promise that can't be relied on.
pub const disclaimers: List<Text> = [
  "not free ", "not guarantee ", "not guaranteed ", "cannot guarantee ",
]

// These keep a "not" from the promise that it takes back, in "Not suitable for a vegan diet".
pub const linking_words = ["suitable", "safe", "recommended", "guaranteed", "for", "a"]

// Each promises something that isn't checked, so a caution that has one isn't repeated, unless it's
// being warned off.
pub const unchecked_promises: List<Text> = [
  "halal ", "kosher ", "low fat ", "low sodium ", "safe ", "suitable ",
]

// In a list of contents, these are passed over, so that "may contain" counts as "contains". The
// other cautions aren't here, since they don't list what follows them.
pub const lead_ins = ["contains ", "may contain ", "traces of "]
