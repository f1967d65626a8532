import ./cards { Card }
import ./cells { card_in }
import ./faces { face_of }
import ./kitchen { Chain, Finding }

table Warning  | before: Str                       | after: Str {
  may_contain  | "May contain "                    | ""
  traces       | "Traces of "                      | "."
  contains     | "Contains: "                      | ""
  handles      | "Made in a kitchen that handles " | ""
  processes    | "Our supplier also processes "    | " (ask staff)"
  not_suitable | "Not suitable for "               | " allergies"
  not_safe     | "It isn't safe for a "            | " allergy"
  not_advised  | "NOT RECOMMENDED for "            | " allergy sufferers"
  not_for      | "Not for "                        | " allergies"
  unsuitable   | "Unsuitable for "                 | " allergies"
  unsafe       | "Unsafe for "                     | " allergies"
  not_free     | "This isn't free from "           | ""
  no_guarantee | "We can't guarantee against "     | ""
}

table Subject | text: Str {
  kiwi        | "kiwi"
  any_other   | "other food"
  both        | "kiwi and mango"
  either      | "kiwi/mango"
  several     | "kiwi, mango or papaya"
}

fn Warning.of(self, subject: Subject) -> Text { "{@before}{subject.text}{@after}" }

fn dish_with(found: [Concern]) -> List<Finding> {
  found.map(concern => Finding { concern, chains: [Chain { ids: [:batch("dish")] }] })
}

test "a caution that names no allergen is repeated word for word, and there's no all-clear" {
  words = each(Warning.all).of(each(Subject.all))
  for posted in [
    card_in("Pilaf", words, "Vegan"),
    card_in("Pilaf", "none", "Vegan; {words}"),
    card_in("Pilaf", "", "Vegan, {words} | Halal"),
  ] {
    new_card = posted.corrected(dish_with([:pork]))
    expect new_card == Card { title: "Pilaf", also_listed: [words] }
    expect face_of(new_card).lead != :all_clear
    expect new_card.corrected(dish_with([:meat])) == new_card
  }
}

table Claim | before: Str  | after: Str {
  joined    | "Vegan but " | ""
  bracketed | "Vegan ("    | ")"
  sentence  | ""           | ". Vegan"
  slashed   | "Vegan/"     | ""
  run_on    | ""           | " VG"
  comma     | ""           | ", vegan"
}

test "if the entry makes a claim too, the claim goes, and there's still no all-clear" (
  warning: Warning,
  subject: Subject,
  claimed: Claim,
) {
  words = "{claimed.before}{warning.of(subject)}{claimed.after}"
  for posted in [card_in("Pilaf", words, ""), card_in("Pilaf", "", "Vegan; {words}")] {
    new_card = posted.corrected(dish_with([:pork]))
    expect new_card.promises == []
    expect new_card.also_listed.all(it => not words_of(it).any(word => word is "vegan" | "vg"))
    expect face_of(new_card).lead != :all_clear
  }
}

test "nor is there one once unknown contents have come and gone" (
  warning: Warning,
  subject: Subject,
) {
  words = warning.of(subject)
  for posted in [card_in("Pilaf", words, ""), card_in("Pilaf", "", words)] {
    in_doubt = posted.corrected(dish_with([:unknown]))
    expect not in_doubt.denies(:unknown)
    expect face_of(Card { ..in_doubt, listed: [] }.corrected([])).lead != :all_clear
  }
}
