// Words that warn of an allergen without listing it, such as "Not suitable for nut allergies". The
// sheets can't see cross-contact, so the posted card may be the only record of it.
import ./concerns { Concern }
import ./denials { promises_against, words_of }
import ./promises { promise_against }

// Each is followed by what may be there.
const alerts = [
  "may contain", "contains", "traces", "handles", "processes", "not suitable", "not safe",
  "not recommended", "not for", "unsuitable", "unsafe",
]

// Each is followed by a claim that can't be relied on.
const disclaimers = ["not free", "not guarantee", "not guaranteed", "cannot guarantee"]

fn begins_with_any(words: [Text], phrases: [Str]) -> Bool {
  start = "{words[..min(2, words.size)].join(" ")} "
  phrases.any(phrase => start.starts_with("{phrase} "))
}

// "Not nut-free" is one too.
fn is_disclaimer(words: [Text]) -> Bool {
  if words is ["not", next, ..] and words.has("free") {
    if next == "tree" or promise_against(next) is not none { return true }
  }

  begins_with_any(words, disclaimers)
}

// The words that a warning is about, if one begins at a position.
fn warned_at(words: [Text], at: Size) -> List<Text> {
  rest = words[at..]
  if is_disclaimer(rest) { return copy rest }

  // "No traces of nuts" is a denial.
  is_denied = words[..at].last() is some("no" | "never" | "without" | "contain" | "from" | "of")
  if is_denied or not begins_with_any(rest, alerts) { return [] }

  // The warning ends where a denial begins, as in "may contain nuts, gluten-free".
  end = rest.find_where(word => word is "no" | "without" | "free") else return copy rest
  copy rest[..if rest[end] == "free" { end - 1 } else { end }]
}

pub fn cautions_in(text: Str) -> List<Concern> {
  words = words_of(text).map(word => {
    if word is "celiac" | "celiacs" | "coeliac" | "coeliacs" { Text("gluten") } else { word }
  })

  var concerns = List<Concern>()
  for at in 0..words.size {
    for promise in promises_against(warned_at(words, at).join(" ")) {
      if promise == :nut_free { concerns += [:peanuts, :tree_nuts] }
      if promise is :free_of(concern) and concern.must_be_listed { concerns.push(concern) }
    }
  }

  concerns
}

test cautions_in {
  "Not suitable for coeliacs"       => [:gluten]
  "Not suitable for vegetarians"    => []
  "May contain egg, gluten-free"    => [:egg]
  "No nuts. Contains milk"          => [:milk]
  "Dairy-free pie (not egg-free)"   => [:egg]
  "Does not contain traces of nuts" => []
}
