// Every word that a diner reads on a card, so that the claims reach as far as the paper.
import ./cards { Card }
import ./cautions { is_general_caution }
import ./concerns { Concern }
import ./entries { is_food }
import ./kitchen { Kitchen }
import ./mentions { has_vague_claim }
import ./review { Review }
import ./titles { is_only_a_name, misleads }

// The words in front of a card's allergens.
pub table Lead | text: Str {
  contains     | "Contains"
  all_clear    | "Contains no major allergens"
}

const unknown_line = "Some contents are unknown. May contain any allergen."

// `others` follow the allergens, and each of `cautions` has a line of its own. So does `unknown`.
pub data Face {
  title: Text,
  claims: List<Text>,
  lead: Lead?,
  allergens: List<Concern>,
  others: List<Text>,
  cautions: List<Text>,
  unknown: Text?,
}

// `footer` is the small print that says where the card goes.
pub data Printout { card: Card, footer: Text }

// It says that some contents are unknown, and no part of it says that anything is absent.
pub spec fn Face.rules_nothing_out(self) -> Bool {
  @unknown == unknown_line
    and is_only_a_name(@title)
    and @claims.is_empty()
    and @lead != :all_clear
    and every entry in @others + @cautions { is_food(entry) }
}

// Someone who has to avoid this is told of it, and isn't given the all-clear.
pub spec fn Face.tells_of(self, concern: Concern) -> Bool {
  @lead != :all_clear
    and if concern == :unknown { @unknown == unknown_line } else { @allergens.has(concern) }
}

pub fn face_of(card: Card) -> Face {
  claim if card.admits_to_unknown() { result.rules_nothing_out() }
  claim every concern: Concern { result.tells_of(concern) == card.listed.has(concern) }
  claim if card.shows_general_caution() { result.lead != :all_clear }
  claim if result.lead == :all_clear { card.listed.is_empty() and card.also_listed.is_empty() }
  claim result.title == card.title
  claim result.cautions == card.also_listed.filter(entry => is_general_caution(entry))
  claim result.others == card.also_listed.filter(entry => not is_general_caution(entry))
  claim result.claims == card.promises.map(promise => promise.label())

  allergens = card.listed.filter(concern => concern != :unknown)
  others = card.also_listed.filter(entry => not is_general_caution(entry))
  lead: Lead? = if allergens.size + others.size > 0 {
    :contains
  } else if card.listed.is_empty() and not card.has_general_caution() {
    :all_clear
  } else {
    none
  }

  Face {
    title: card.title,
    claims: card.promises.map(promise => promise.label()),
    lead,
    allergens,
    others,
    cautions: card.also_listed.filter(entry => is_general_caution(entry)),
    unknown: if card.listed.has(:unknown) { unknown_line } else { none },
  }
}

fn footer_of(station: Str, numbers: Str, concerns: [Concern]) -> Text {
  claim result.is_empty() or every concern in concerns { not misleads(result, concern) }

  footers: List<Text> = ["{station} · {numbers}", numbers, station]
  footers.first_where(footer => concerns.all(concern => not misleads(footer, concern))) else ""
}

pub fn printout_of(review: Review) -> Printout? {
  claim result?.card == review.replacement
  claim if result is some(it) and not it.footer.is_empty() {
    every finding in review.findings { not misleads(it.footer, finding.concern) }
  }

  card = try review.replacement
  found = review.findings.map(finding => finding.concern)

  // A service's name is left off, since nobody has confirmed that it promises nothing.
  numbers = review.served_tags().map(tag => tag.number)
  footer = footer_of(review.dish.station, numbers.join(", "), found)
  Printout { card, footer }
}

spec fn may_warn(card: Card) -> Bool {
  (any concern: Concern { card.cautioned_allergens().has(concern) })
    or card.has_general_caution()
    or has_vague_claim(card.promises)
    or card.has_vague_aside()
}

// The paper has each allergen, promises nothing of unknown contents, and heeds each caution.
pub proof fn prints_the_truth(kitchen: Kitchen, review: Review) {
  require review.is_true_of(kitchen)

  claim if printout_of(review) returns some(printout) and face_of(printout.card) returns face {
    every concern: Concern {
      if concern.must_be_listed and kitchen.reaches(concern, review.served()) {
        face.tells_of(concern)
      }
    }
  }

  claim if printout_of(review) returns some(printout) and face_of(printout.card) returns face {
    if kitchen.reaches(:unknown, review.served()) {
      face.rules_nothing_out()
        and (printout.footer.is_empty() or is_only_a_name(printout.footer))
        and review.decision.confirmed.has(printout.card.words())
    }
  }

  claim if face_of(review.card()) returns face {
    if kitchen.reaches(:unknown, review.served()) and review.status() == :right {
      face.rules_nothing_out()
    }
  }

  claim if printout_of(review) returns some(printout) and face_of(printout.card) returns face {
    if review.posted is some(posted) and may_warn(posted.card) { face.lead != :all_clear }
  }
}
