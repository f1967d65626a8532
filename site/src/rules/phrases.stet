// Putting findings into words.
import ./concerns { Concern }
import ./review { Review }

// Joins words as a sentence does: "milk, egg and soy".
pub fn listed(words: [Text], last_joint: Str = "and") -> Text {
  last = words.last() else return ""
  if words.size == 1 { return last }
  "{words[..words.size - 1].join(", ")} {last_joint} {last}"
}

pub fn concerns_text(concerns: [Concern]) -> Text {
  listed(concerns.map(concern => concern.label.lower_ascii()))
}

// A dish's status in a few words, which for a wrong card say what it misses.
pub fn status_text(review: Review) -> Text {
  if review.status() != :wrong { return review.status().label }
  "Has {concerns_text(review.warnings.map(warning => warning.concern))}"
}

expect listed([]) == ""
expect concerns_text([:milk]) == "milk"
expect concerns_text([:milk, :tree_nuts, :soy]) == "milk, tree nuts and soy"
