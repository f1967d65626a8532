// Putting findings into words.
import ./cards { Card, Words }
import ./concerns { Concern }
import ./day { Check }
import ./kitchen { Finding, Kitchen }
import ./records { Batch, Tag, batch_id }
import ./review { Review }
import ./stations { station_name }

// Joins words as a sentence does: "milk, egg and soy".
pub fn listed(words: [Text], last_joint: Str = "and") -> Text {
  last = words.last() else return ""
  if words.size == 1 { return last }
  "{words[..words.size - 1].join(", ")} {last_joint} {last}"
}

pub fn concerns_text(concerns: [Concern]) -> Text {
  listed(concerns.map(concern => concern.label.lower_ascii()))
}

pub fn findings_text(findings: [Finding]) -> Text {
  concerns_text(findings.map(finding => finding.concern))
}

pub fn contents_text(findings: [Finding]) -> Text {
  if findings.is_empty() { "no major allergens" } else { findings_text(findings) }
}

fn tags_text(tags: [Tag], last_joint: Str = "and") -> Text {
  listed(tags.map(tag => tag.text()), last_joint: last_joint)
}

// Nothing is withdrawn if what the swap replaced was a leftover that has since left the line.
pub fn swap_text(review: Review) -> Text {
  (served, withdrawn) = (tags_text(review.served_tags()), tags_text(review.withdrawn()))
  if withdrawn.is_empty() {
    "Serving {served}."
  } else {
    "Serving {served} in place of {withdrawn}."
  }
}

// A dish's status in a few words, which for a wrong card or station say what it misses.
pub fn status_text(review: Review) -> Text {
  match review.status() {
    :wrong => "Has {findings_text(review.warnings)}"
    :off_station => "Wrong station for {findings_text(review.station_warnings)}"
    else => review.status().label
  }
}

// What the list of dishes says. Nobody opens a green row, so it owns up to an unchecked claim.
pub fn row_text(review: Review) -> Text {
  text = status_text(review)
  is_unsure = review.status() == :right and review.card().all_promises().any(it => it is :other(_))
  if is_unsure { "{text}, but something wasn't checked" } else { text }
}

pub fn warning_title(review: Review, concern: Concern) -> Text {
  if concern == :unknown { return "Some of its contents are unknown" }
  fact = "It has {concerns_text([concern])}"
  if review.posted is none { return "{fact}, and no card says so" }
  if review.card().omits(concern) { "{fact}, which the card doesn't list" } else { fact }
}

// What a dish has that its station's name says it hasn't, as in "peanuts, which “Nut-Free Bar”
// rules out".
pub fn against_station(review: Review, concerns: [Concern]) -> Text {
  "{concerns_text(concerns)}, which “{review.dish.station}” rules out"
}

// What a concern does to a card's claims, or none if it leaves them standing.
pub fn warning_detail(card: Card, concern: Concern) -> Text? {
  var broken = card.all_promises().filter(it => it.is_broken_by(concern)).map(it => it.label())
  if concern == :unknown { broken += card.denials() }
  claims = listed(Set.of(broken).map(words => "“{words}”"), last_joint: "or")
  match (concern, broken.is_empty()) {
    (:unknown, true) => "The card has to say so."
    (:unknown, false) => "The card has to say so, and can't claim {claims}."
    (_, true) => none
    (_, false) => "The card can't claim {claims}."
  }
}

pub fn words_text(words: Words) -> Text {
  title = "the title “{words.title}”"
  if words.others.is_empty() { return title }
  "{title}, and the words {listed(words.others.map(entry => "“{entry}”"))}"
}

// Why a dish's card has to wait for her.
pub fn questions_text(review: Review) -> Text {
  var questions = List<Text>()
  if review.is_guess {
    questions.push("“{review.card().title}” is only a near match for its card.")
  }

  if review.words_to_confirm is not none {
    questions.push("It has unknown contents, so its card's words need confirming.")
  }

  questions.join(" ")
}

// `others` are the open problems that the text doesn't count.
pub data Headline { text: Text, others: Int }

// The state of the whole line, by whatever is most pressing.
pub fn headline(check: Check) -> Headline {
  (text, counted) = most_pressing(check)
  Headline { text, others: check.open_problems() - counted }
}

// Returns the words, and how many open problems they count.
fn most_pressing(check: Check) -> (Text, Int) {
  (undecided, waiting) = (check.undecided().size, check.to_print().size)
  doubtful = check.strays.size + check.reviews.count(review => review.status() == :unconfirmed)
  off_station = check.reviews.count(review => review.status() == :off_station)
  unconfirmed = check.reviews.count(review => review.status() == :unconfirmed_words)
  dishes = check.reviews.size.with_noun("dish", "dishes")

  if check.reviews.is_empty() { return ("No batch is on the line yet", 0) }
  if undecided == 1 { return ("1 of {dishes} has a wrong or missing card", 1) }
  if undecided > 1 {
    return ("{undecided} of {dishes} have a wrong or missing card", undecided)
  }

  if off_station > 0 {
    text =
      off_station.with_noun("dish is wrong for its station", "dishes are wrong for their stations")
    return (text, off_station)
  }

  if unconfirmed > 0 {
    return ("{unconfirmed.with_noun("card has", "cards have")} words to confirm", unconfirmed)
  }

  if waiting > 0 {
    return ("{waiting.with_noun("new card has", "new cards have")} yet to go up", 0)
  }

  if doubtful > 0 {
    return ("{doubtful.with_noun("card has", "cards have")} no sure dish", doubtful)
  }

  ("Every dish on the line has a true card", 0)
}

// A sentence for each dish that has a warning which it didn't have before.
pub fn new_warnings(before: Check, after: Check) -> List<Text> {
  after.reviews.filter_map(review => {
    concerns = review.new_warnings(before.review_of(review.dish.id))
    if concerns.is_empty() { return none }
    "{review.dish.name} ({review.dish.station}) has a new warning about {concerns_text(concerns)}."
  })
}

// Which batches a leftover went into, or may have, since throwing it out doesn't clear them.
pub fn still_in_text(kitchen: Kitchen, batches: [Batch], leftover: Tag) -> Text? {
  users = batches.filter(
    it => kitchen.inputs(batch_id(it.number)).any(input => input.id == leftover.id())
  )
  if users.is_empty() { return none }
  "It still counts in {listed(users.map(it => it.number))}, which may already have been made with it."
}

// What has to be done on the line, apart from posting the new cards.
pub fn errands(check: Check) -> List<Text> {
  var errands = List<Text>()
  for review in check.reviews {
    dish = review.dish
    if review.decision.is_pulled {
      what = if review.posted is none { dish.name } else { "{dish.name} and its card" }
      errands.push("{dish.station}: take away {what}.")
    } else if review.decision.swap is not none {
      withdrawn = tags_text(review.withdrawn(), last_joint: "or")
      rest = if withdrawn.is_empty() { "" } else { ", and not {withdrawn}" }
      errands.push(
        "{dish.station}: serve {dish.name} from {tags_text(review.served_tags())}{rest}."
      )
    }

    if not review.decision.is_pulled and not review.station_warnings.is_empty() {
      found = findings_text(review.station_warnings)
      errands.push("{dish.station}: swap or pull {dish.name}, which has {found}.")
    }
  }

  for posted in check.strays {
    errands.push(
      "{station_name(posted.station)}: take down the card “{posted.card.title}”, which has no dish."
    )
  }

  errands
}

expect listed([]) == ""
expect concerns_text([:milk]) == "milk"
expect concerns_text([:milk, :tree_nuts, :soy]) == "milk, tree nuts and soy"
