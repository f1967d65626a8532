// Where a card disagrees with a dish, and how to write one that doesn't.
import json { Json }
import ./cautions { cautioned_allergens, is_general_caution, is_plain_caution, stand_in }
import ./concerns { Concern, in_order }
import ./denials { is_denial }
import ./entries { is_food, unclear_promise_in }
import ./kitchen { Finding, has_unknown }
import ./mentions { has_vague_claim, is_vague_aside, is_vague_title }
import ./promises { Promise, unprintable_words }
import ./titles {
  asides_in, denial_in, is_hedged, promises_in, without_promises, without_promises_or_denials,
}

// `listed` has :unknown if the card says that some contents aren't known. `also_listed` has the
// other words under Contains. A new card repeats kiwi or a plain caution, but never a claim.
pub data Card {
  title: Text,
  listed: List<Concern> = [],
  also_listed: List<Text> = [],
  promises: List<Promise> = [],
}

pub Card is Json

// The words that a card has just as someone wrote them, which may mean more than the page can read.
pub data Words { title: Text, others: List<Text> }

pub Words is Json

pub fn Card.words(self) -> Words { Words { title: @title, others: @also_listed } }

pub fn Card.all_promises(self) -> List<Promise> {
  claim every promise in @promises { result.has(promise) }
  claim every promise in promises_in(@title) { result.has(promise) }
  claim if every entry in @also_listed { is_food(entry) or is_plain_caution(entry) } {
    every promise in result { @promises.has(promise) or promises_in(@title).has(promise) }
  }

  remarks = @also_listed.filter(entry => not is_food(entry))
  @promises + promises_in(@title) + remarks.filter_map(entry => unclear_promise_in(entry))
}

// The ways in which it says that something isn't in the dish, apart from its promises.
pub fn Card.denials(self) -> List<Text> {
  claim result.is_empty()
    == (denial_in(@title) is none and every entry in @also_listed { is_food(entry) })

  var denials = @also_listed.filter(entry => not is_food(entry))
  if denial_in(@title) is some(words) { denials.push(words) }
  denials
}

// The allergens that it warns of in words that a new card may not repeat.
pub fn Card.cautioned_allergens(self) -> List<Concern> {
  remarks = @also_listed.filter(entry => not is_food(entry))
  ([@title] + unprintable_words(@promises) + remarks).flat_map(words => cautioned_allergens(words))
}

// It has one where a new card can, which is in its title or on a line of its own.
pub spec fn Card.shows_general_caution(self) -> Bool {
  is_general_caution(@title) or any entry in @also_listed { is_general_caution(entry) }
}

// Whether any part of it warns of something besides the allergens that are followed.
pub fn Card.has_general_caution(self) -> Bool {
  claim if @shows_general_caution() { result }
  claim if result and @promises.is_empty() { @shows_general_caution() }

  is_general_caution(@title)
    or @also_listed.any(entry => is_general_caution(entry))
    or @promises.any(promise => not promise.is_printable() and is_general_caution(promise.label()))
}

// The cautions that a new card repeats word for word, from under Contains and then Claims.
pub fn Card.plain_cautions(self) -> List<Text> {
  claim every entry: Text {
    result.has(entry)
      == (is_plain_caution(entry) and (@also_listed.has(entry) or @promises.has(:other(entry))))
  }

  claimed =
    @promises.filter_map(promise => if promise is :other(words) { Text(words) } else { none })
  (@also_listed + claimed.filter(entry => not @also_listed.has(entry))).filter(
    entry => is_plain_caution(entry)
  )
}

// Whether it has a vague mention of allergens in its title, or in words under Contains that a new
// card leaves off. That only rules out the all-clear, while one under Claims always needs a line.
pub fn Card.has_vague_aside(self) -> Bool {
  asides = @also_listed.filter(entry => not is_food(entry)) + asides_in(@title)
  asides.any(words => is_vague_aside(words)) or is_vague_title(@title)
}

// It still tells of all that an earlier card warned of, or may have.
pub spec fn Card.heeds(self, earlier: Card) -> Bool {
  (every concern in earlier.cautioned_allergens() { @listed.has(concern) })
    and (if earlier.has_general_caution() { @shows_general_caution() })
    and (if has_vague_claim(earlier.promises) {
      @also_listed.has(stand_in) or @listed.has(:unknown)
    })
    and (if earlier.has_vague_aside() { @shows_general_caution() or not @listed.is_empty() })
}

// Whether it has to say to ask staff, for words on an earlier card that it doesn't repeat.
fn Card.needs_stand_in(self, earlier: Card, findings: [Finding]) -> Bool {
  lists_nothing = @listed.is_empty() and not findings.any(it => it.concern.must_be_listed)
  needs_caution = earlier.has_general_caution() or (lists_nothing and earlier.has_vague_aside())
  (needs_caution and not @has_general_caution())
    or (has_vague_claim(earlier.promises) and not has_unknown(findings))
}

fn with_stand_in(words: [Text]) -> List<Text> {
  claim result.has(stand_in) and is_food(stand_in)
  claim any entry in result { is_general_caution(entry) }
  claim every entry: Text { entry == stand_in or result.has(entry) == words.has(entry) }

  // No proof can read these words, so they're checked here.
  if not (is_general_caution(stand_in) and is_food(stand_in)) { panic("the stand-in only warns") }
  if words.has(stand_in) { words } else { words + [stand_in] }
}

// The manager's wording, with whatever she has taken out that the posted card warned of. It's then
// `corrected`, which never sees the posted card, and only answers for what it takes out itself.
pub fn Card.heeding(self, earlier: Card, findings: [Finding]) -> Card {
  claim result == Card {
    ..self,
    listed: @listed + earlier.cautioned_allergens(),
    also_listed: result.also_listed,
  }

  claim if earlier.shows_general_caution() or earlier.has_general_caution() {
    @has_general_caution() or result.shows_general_caution()
  }

  claim result.also_listed == @also_listed or result.shows_general_caution()
  claim if has_vague_claim(earlier.promises) and not has_unknown(findings) {
    result.also_listed.has(stand_in) and is_food(stand_in)
  }

  claim if earlier.has_vague_aside() {
    @has_general_caution()
      or result.shows_general_caution()
      or not result.listed.is_empty()
      or any it in findings { it.concern.must_be_listed }
  }

  claim every entry in @also_listed { result.also_listed.has(entry) }
  claim every entry in result.also_listed {
    @also_listed.has(entry) or (entry == stand_in and is_food(entry))
  }

  claim result.also_listed == @also_listed
    or has_vague_claim(earlier.promises)
    or (not @has_general_caution() and (earlier.has_general_caution() or earlier.has_vague_aside()))

  var card = Card { ..self, listed: @listed + earlier.cautioned_allergens() }
  if card.needs_stand_in(earlier, findings) { card.also_listed = with_stand_in(@also_listed) }
  card
}

pub fn Card.omits(self, concern: Concern) -> Bool {
  concern.must_be_listed and not @listed.has(concern)
}

// The card says that some contents aren't known, and no part of it claims or denies anything.
pub spec fn Card.admits_to_unknown(self) -> Bool {
  @listed.has(:unknown)
    and @promises.is_empty()
    and promises_in(@title).is_empty()
    and denial_in(@title) is none
    and every entry in @also_listed { not is_denial(entry) and promises_in(entry).is_empty() }
}

// Whether this card would mislead a diner about a dish that has the concern.
pub fn Card.denies(self, concern: Concern) -> Bool {
  claim if concern.must_be_listed and not @listed.has(concern) { result }
  claim if @all_promises().has(:free_of(concern)) { result }
  claim every promise: Promise {
    if (@promises.has(promise) or promises_in(@title).has(promise))
        and promise.is_broken_by(concern) {
      result
    }
  }

  claim if concern == :unknown { result == not @admits_to_unknown() }

  @omits(concern)
    or @all_promises().any(promise => promise.is_broken_by(concern))
    or (concern == :unknown and not @denials().is_empty())
}

// A warning is a finding that the card denies, so it always has its chains.
pub fn Card.warnings(self, findings: [Finding]) -> List<Finding> {
  claim every finding: Finding {
    result.has(finding) == (findings.has(finding) and @denies(finding.concern))
  }

  findings.filter(finding => @denies(finding.concern))
}

// The allergens that the card lists and the dish doesn't have. Unknown contents could be any of
// them, so a dish with those has no such list.
pub fn Card.needless(self, findings: [Finding]) -> List<Concern> {
  found = findings.map(finding => finding.concern)
  if found.has(:unknown) { return [] }
  @listed.filter(
    concern => not found.has(concern) and not (concern == :gluten and found.has(:wheat))
  )
}

// Whether a new card may make a promise. Nothing that's in the dish, or that the card tells of, may
// break it.
pub fn Card.may_promise(self, promise: Promise, findings: [Finding]) -> Bool {
  claim if result {
    not (has_unknown(findings) or @listed.has(:unknown) or @cautioned_allergens().has(:unknown))
  }

  promise.is_printable()
    and findings.all(finding => not promise.is_broken_by(finding.concern))
    and @listed.all(concern => not promise.is_broken_by(concern))
    and @cautioned_allergens().all(concern => not promise.is_broken_by(concern))
}

// The other words of a new card with this title and these allergens.
fn Card.words_to_repeat(self, title: Str, listed: [Concern], findings: [Finding]) -> List<Text> {
  claim every entry in result {
    is_food(entry) or (is_plain_caution(entry) and not has_unknown(findings))
  }

  claim every entry: Text {
    entry == stand_in
      or result.has(entry)
        == ((@also_listed.has(entry) and is_food(entry))
          or (@plain_cautions().has(entry) and not has_unknown(findings)))
  }

  claim if @shows_general_caution() or @has_general_caution() {
    is_general_caution(title) or any entry in result { is_general_caution(entry) }
  }

  claim if @also_listed.has(stand_in) and is_food(stand_in) { result.has(stand_in) }

  foods = @also_listed.filter(entry => is_food(entry))
  also_listed = if has_unknown(findings) {
    foods
  } else {
    foods.filter(entry => not is_plain_caution(entry)) + @plain_cautions()
  }

  // A caution may have gone with a claim, or with the title's bracket.
  needs_stand_in = Card { title, listed, also_listed }.needs_stand_in(self, findings)
  if needs_stand_in { with_stand_in(also_listed) } else { also_listed }
}

// Returns the card that's nearest to this one and true of the dish.
pub fn Card.corrected(self, findings: [Finding]) -> Card {
  claim every finding in findings { not result.denies(finding.concern) }
  claim if has_unknown(findings) { result.admits_to_unknown() }

  // The card doesn't contradict itself, though it may have a caution beside needless unknown
  // contents.
  claim every concern in result.listed { concern == :unknown or not result.denies(concern) }
  claim if result.listed.has(:unknown) {
    result.promises.is_empty()
      and promises_in(result.title).is_empty()
      and denial_in(result.title) is none
  }

  // It repeats the other words under Contains, except for denials and claims. Unless the dish has
  // unknown contents, it repeats each plain caution too.
  claim every entry: Text {
    entry == stand_in
      or result.also_listed.has(entry)
        == ((@also_listed.has(entry) and is_food(entry))
          or (@plain_cautions().has(entry) and not has_unknown(findings)))
  }

  claim if @shows_general_caution() or @has_general_caution() { result.shows_general_caution() }
  claim if @also_listed.has(stand_in) and is_food(stand_in) { result.also_listed.has(stand_in) }

  // A correction loses no allergen that the card told of, and keeps each claim that it may.
  claim every concern in @listed { result.listed.has(concern) }
  claim every concern in @cautioned_allergens() { result.listed.has(concern) }
  claim every promise in @promises {
    if @may_promise(promise, findings) { result.promises.has(promise) }
  }

  // Nor does it make anything up.
  claim every concern in result.listed {
    @listed.has(concern)
      or @cautioned_allergens().has(concern)
      or any finding in findings { finding.concern == concern }
  }

  claim if result.all_promises() returns kept and @all_promises() returns made {
    every promise in kept { made.has(promise) }
  }

  claim result.title == @title or promises_in(result.title).is_empty()
  claim every promise in result.promises {
    promise.is_printable()
      and (@promises.has(promise) or (promises_in(@title).has(promise) and not is_hedged(@title)))
  }

  required = findings.map(finding => finding.concern).filter(concern => concern.must_be_listed)
  in_title = promises_in(@title)
  is_title_true = in_title.all(promise => @may_promise(promise, findings))

  // If the title has to lose its claims, those that are still true join the others.
  var promises = copy @promises
  if not is_title_true and not is_hedged(@title) {
    promises += in_title.filter(it => not @promises.has(it))
  }

  listed = in_order(@listed + @cautioned_allergens() + required)
  prove every concern in listed {
    @listed.has(concern)
      or @cautioned_allergens().has(concern)
      or any finding in findings { finding.concern == concern }
  }

  title: Text = if listed.has(:unknown) {
    without_promises_or_denials(@title)
  } else if is_title_true {
    @title
  } else {
    without_promises(@title)
  }

  card = Card {
    title,
    listed,
    also_listed: @words_to_repeat(title, listed, findings),
    promises: promises.filter(promise => @may_promise(promise, findings)),
  }

  prove every promise in card.promises { @may_promise(promise, findings) }
  prove every promise in card.promises { @promises.has(promise) or in_title.has(promise) }
  prove if @all_promises() returns made {
    every promise in in_title { made.has(promise) }
  }

  prove if @all_promises() returns made {
    every promise in @promises { made.has(promise) }
  }

  prove card.promises.is_empty() or @may_promise(card.promises[0], findings)
  prove if card.listed.has(:unknown) { card.promises.is_empty() }

  // Its promises are in just its small print and its title, and the old card made each of them.
  prove every entry in card.also_listed { is_food(entry) or is_plain_caution(entry) }
  prove if @all_promises() returns made {
    every promise in card.promises { made.has(promise) }
  }

  prove if @all_promises() returns made and promises_in(title) returns titled {
    every promise in titled { made.has(promise) }
  }

  prove if card.all_promises() returns kept and promises_in(title) returns titled {
    every promise in kept { card.promises.has(promise) or titled.has(promise) }
  }

  prove if card.all_promises() returns kept and @all_promises() returns made {
    every promise in kept { made.has(promise) }
  }

  card
}

// Whether two cards say the same things, in whatever order.
pub fn Card.says_the_same(self, other: Card) -> Bool {
  claim result
    == (@title == other.title
      and (every concern: Concern { @listed.has(concern) == other.listed.has(concern) })
      and (every entry: Text { @also_listed.has(entry) == other.also_listed.has(entry) })
      and (every promise: Promise { @promises.has(promise) == other.promises.has(promise) }))

  @title == other.title
    and have_same(@listed, other.listed)
    and have_same(@also_listed, other.also_listed)
    and have_same(@promises, other.promises)
}

fn have_same<T: Equal>(one: [T], other: [T]) -> Bool {
  one.all(item => other.has(item)) and other.all(item => one.has(item))
}
