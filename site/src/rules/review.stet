// The verdict on one dish. `Review.is_true_of` says what holds of any card that's printed or called
// right, and the other claims of `review` are about its warnings and its status.
import ./cards { Card, Words }
import ./concerns { Concern }
import ./decisions { Decision, Swap }
import ./kitchen { Finding, Id, Kitchen, has_unknown }
import ./pairing { Dish }
import ./records { Posted, Tag }
import ./titles { denial_in, misleads, promises_in }

pub table Status    | label: Str              | is_open: Bool {
  wrong             | "Card is wrong"         | true
  no_card           | "No card"               | true
  off_station       | "Wrong for its station" | true
  unconfirmed       | "Confirm pairing"       | true
  unconfirmed_words | "Confirm wording"       | true
  to_print          | "Card to print"         | false
  printed           | "Card to post"          | false
  pulled            | "Pulled"                | false
  right             | "Card is right"         | false
}

// `findings` are all the concerns in the dish, and `warnings` are those that its posted card
// denies. `station_warnings` are those that its station's name does. `new_card` is the one that
// she's asked for, and it's the `replacement` to print unless there are `words_to_confirm`. Only
// `review` can make one of these.
pub type Review {
  pub readonly dish: Dish,
  pub readonly posted: Posted?,
  pub readonly is_guess: Bool,
  pub readonly decision: Decision,
  pub readonly findings: List<Finding>,
  pub readonly warnings: List<Finding>,
  pub readonly station_warnings: List<Finding>,
  pub readonly new_card: Card?,
  pub readonly words_to_confirm: Words?,
  pub readonly replacement: Card?,
}

// The batches that are on the line.
fn served_tags(dish: Dish, decision: Decision) -> List<Tag> {
  swap = decision.swap else return dish.batches
  [swap.to] + dish.batches.filter(tag => tag != swap.to and swap.added.has(tag))
}

fn served(dish: Dish, decision: Decision) -> List<Id> {
  claim every id: Id {
    result.has(id)
      == ((decision.swap is some(swap) and id == swap.to.id())
        or any it in dish.batches { id == it.id() and not decision.withdraws(it) })
  }

  served_tags(dish, decision).map(tag => tag.id())
}

// A dish with no card is treated as if it had a blank one.
fn card_of(dish: Dish, posted: Posted?) -> Card {
  if posted is some(it) { it.card } else { Card { title: dish.name } }
}

fn new_card_for(posted: Posted?, decision: Decision, findings: [Finding]) -> Card? {
  claim if result is some(new_card) and has_unknown(findings) { new_card.admits_to_unknown() }
  claim if result is some(new_card) {
    every finding in findings { not new_card.denies(finding.concern) }
  }

  claim if result is some(new_card) and posted is some(it) { new_card.heeds(it.card) }

  if decision.is_pulled { return none }
  wording = try decision.wording
  old_card = posted?.card else return wording.corrected(findings)
  card = wording.heeding(old_card, findings).corrected(findings)

  is_good_as_it_is = old_card.warnings(findings).is_empty()
    and (wording.says_the_same(old_card) or card.says_the_same(old_card))
  if is_good_as_it_is { none } else { card }
}

// No list of wordings can tell that some words promise nothing, so for unknown contents she's
// asked. It's about the card that would stand by the dish, which for a wrong one is its correction.
fn words_to_confirm(
  card: Card,
  new_card: Card?,
  decision: Decision,
  findings: [Finding],
) -> Words? {
  claim if result is some(words) {
    has_unknown(findings) and not decision.is_pulled and not decision.confirmed.has(words)
  }

  claim if result is none and has_unknown(findings) and not decision.is_pulled {
    match new_card {
      some(it) => decision.confirmed.has(it.words())
      none => decision.confirmed.has(card.words()) or not card.warnings(findings).is_empty()
    }
  }

  if decision.is_pulled or not has_unknown(findings) { return none }

  words = match new_card {
    some(it) => it.words()
    none if card.warnings(findings).is_empty() => card.words()
    none => card.corrected(findings).words()
  }

  if decision.confirmed.has(words) { none } else { words }
}

// The station's name makes a claim that the concern breaks, or denies something of unknown
// contents.
spec fn sign_denies(station: Str, concern: Concern) -> Bool {
  opaque
  (any promise in promises_in(station) { promise.is_broken_by(concern) })
    or (concern == :unknown and denial_in(station) is not none)
}

fn station_warnings(station: Str, findings: [Finding]) -> List<Finding> {
  claim every finding: Finding {
    result.has(finding) == (findings.has(finding) and sign_denies(station, finding.concern))
  }

  findings.filter(finding => misleads(station, finding.concern))
}

// The concern was found, and it's denied by no card that's printed or called right. If the station
// denies it, the dish is an open problem for as long as it's on the line.
pub spec fn Review.allows_for(self, concern: Concern) -> Bool {
  (any finding in @findings { finding.concern == concern })
    and (if @replacement is some(new_card) { not new_card.denies(concern) })
    and (if @status() == :right { not @card().denies(concern) })
    and (if sign_denies(@dish.station, concern) { @status().is_open or @decision.is_pulled })
}

// It's never labeled free of anything, by a new card or by an old one that's let pass.
pub spec fn Review.admits_to_unknown(self) -> Bool {
  (if @replacement is some(new_card) { new_card.admits_to_unknown() })
    and (if @status() == :right { @card().admits_to_unknown() })
}

// A card that's printed or called right has no words of its own but those that she has confirmed.
pub spec fn Review.has_only_confirmed_words(self) -> Bool {
  (if @replacement is some(new_card) { @decision.confirmed.has(new_card.words()) })
    and (if @status() == :right { @decision.confirmed.has(@card().words()) })
}

// However she has reworded it, the new card heeds each caution on the one that it replaces.
pub spec fn Review.heeds_posted_card(self) -> Bool {
  if @replacement is some(new_card) and @posted is some(posted) { new_card.heeds(posted.card) }
}

pub spec fn Review.is_true_of(self, kitchen: Kitchen) -> Bool {
  (if kitchen.reaches(:unknown, @served()) { @admits_to_unknown() and @has_only_confirmed_words() })
    and @heeds_posted_card()
    and every concern: Concern {
      if kitchen.reaches(concern, @served()) { @allows_for(concern) }
    }
}

pub fn review(
  kitchen: Kitchen,
  dish: Dish,
  posted: Posted?,
  is_guess: Bool,
  decision: Decision,
) -> Review {
  spec batches = served(dish, decision)
  spec card = card_of(dish, posted)

  // An allergen in any ingredient reaches the dish, and there's a warning if the card denies it.
  claim every concern: Concern {
    (kitchen.reaches(concern, batches) and card.denies(concern))
      == any warning in result.warnings { warning.concern == concern }
  }

  // There's one about its station if the station's name denies it.
  claim every concern: Concern {
    (kitchen.reaches(concern, batches) and sign_denies(dish.station, concern))
      == any warning in result.station_warnings { warning.concern == concern }
  }

  // Every warning has the chain of ingredients behind it.
  claim every warning in result.station_warnings {
    warning.chains.size > 0 and kitchen.bears_out(warning, batches)
  }

  claim every warning in result.warnings {
    warning.chains.size > 0 and kitchen.bears_out(warning, batches)
  }

  // She's only asked about unknown contents, and never twice about the same words. Until she
  // answers, the dish is an open problem.
  claim if result.words_to_confirm is some(words) {
    kitchen.reaches(:unknown, batches)
      and not decision.confirmed.has(words)
      and result.status().is_open
  }

  // A card that's wrong is never called right, and is replaced once the manager says so.
  claim if result.status() == :right {
    posted is not none and result.warnings.is_empty() and not is_guess
  }

  claim if not result.warnings.is_empty()
      and decision.wording is not none
      and not decision.is_pulled {
    result.replacement is not none or result.words_to_confirm is not none
  }

  // No card is printed for a pulled dish, or to replace a true card with the same one.
  claim if result.replacement is some(new_card) {
    not decision.is_pulled
      and (posted is none or not result.warnings.is_empty() or not new_card.says_the_same(card))
  }

  claim result.dish == dish and result.posted == posted and result.decision == decision
  claim result.is_true_of(kitchen)

  findings = kitchen.findings(served(dish, decision))
  warnings = card_of(dish, posted).warnings(findings)
  new_card = new_card_for(posted, decision, findings)
  words = words_to_confirm(card_of(dish, posted), new_card, decision, findings)
  prove if kitchen.reaches(:unknown, batches) { has_unknown(findings) }
  prove if has_unknown(findings) and words is none and new_card is some(it) {
    decision.confirmed.has(it.words())
  }

  Review {
    dish,
    posted,
    is_guess,
    decision,
    findings,
    warnings,
    station_warnings: station_warnings(dish.station, findings),
    new_card,
    words_to_confirm: words,
    replacement: if words is none { new_card } else { none },
  }
}

// No card makes up for a station's claim, though a wrong or missing one is dealt with first.
pub fn Review.status(self) -> Status {
  status = @card_status()
  if @station_warnings.is_empty() or status is :pulled | :wrong | :no_card {
    status
  } else {
    :off_station
  }
}

// How far the work on its card has got, whatever its station's name says.
pub fn Review.card_status(self) -> Status {
  if @decision.is_pulled { return :pulled }
  if @replacement is some(card) {
    return if @decision.printed == card { :printed } else { :to_print }
  }

  if @posted is none { return :no_card }
  if not @warnings.is_empty() { return :wrong }
  if @is_guess { return :unconfirmed }
  if @words_to_confirm is none { :right } else { :unconfirmed_words }
}

// The verdict on the posted card, if another batch were served.
pub fn Review.if_serving(self, kitchen: Kitchen, tag: Tag) -> Review {
  decision = Decision { ..@decision, swap: Swap(@dish, tag), wording: none }
  review(kitchen, @dish, @posted, @is_guess, decision)
}

// Whether there's a question about its pairing or its words, which only she can answer.
pub fn Review.needs_confirming(self) -> Bool {
  not @decision.is_pulled and (@is_guess or @words_to_confirm is not none)
}

pub fn Review.warns_of(self, concern: Concern) -> Bool {
  has_concern(@warnings, concern) or has_concern(@station_warnings, concern)
}

// What its card or its station is wrong about, and wasn't in an earlier review of the dish.
pub fn Review.new_warnings(self, earlier: Review?) -> List<Concern> {
  @findings.map(it => it.concern).filter(concern => {
    was = earlier else return @warns_of(concern)
    (has_concern(@warnings, concern) and not has_concern(was.warnings, concern))
      or (has_concern(@station_warnings, concern)
        and not has_concern(was.station_warnings, concern))
  })
}

fn has_concern(findings: [Finding], concern: Concern) -> Bool {
  findings.any(it => it.concern == concern)
}

pub fn Review.card(self) -> Card { card_of(@dish, @posted) }
pub fn Review.served(self) -> List<Id> { served(@dish, @decision) }
pub fn Review.served_tags(self) -> List<Tag> { served_tags(@dish, @decision) }

// The batches that were put on the line, and that a swap has taken off.
pub fn Review.withdrawn(self) -> List<Tag> { @dish.batches.filter(tag => @decision.withdraws(tag)) }
