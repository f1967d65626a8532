// Where a dish and its card or station disagree, with the chain of ingredients behind each
// disagreement.
import ../desk
import ../rules/cards { Card }
import ../rules/concerns { Concern }
import ../rules/explain { missed_chain }
import ../rules/kitchen { Finding }
import ../rules/phrases
import ../rules/review { Review }
import ./label_editor { LabelButton }
import ./steps { Steps }
import ./symbols { ConcernIcon }

pub view Warnings(review: Review) {
  for warning in review.station_warnings {
    <Warning warning={warning} is_open={review.status().is_open}>
      <h3>"It has {phrases.against_station(review, [warning.concern])}"</h3>
      <p>
        "Diners trust the station's name, whatever the card says. Swap the batch or pull the dish."
      </p>
    </Warning>
  }
  for warning in review.warnings {
    <Warning warning={warning} is_open={review.card_status().is_open}>
      <h3>{phrases.warning_title(review, warning.concern)}</h3>
      if phrases.warning_detail(review.card(), warning.concern) is some(detail) { <p>{detail}</p> }
    </Warning>
  }
  for concern in review.card().needless(review.findings) {
    <Needless review={review} concern={concern}/>
  }
  <Unchecked card={review.card()}/>
}

// A warning stays in view once it's been dealt with, but more quietly.
view Warning(warning: Finding, is_open: Bool, children: view()) {
  <section class="finding denied" class.open={is_open}>
    <span class="symbol"><ConcernIcon concern={warning.concern}/></span>
    <div>children()</div>
    for at, chain in warning.chains key at {
      <Steps kitchen={desk.check.kitchen} chain={chain} is_linked/>
      if warning.concern == :unknown and chain.source() is :ingredient(_) {
        name = desk.check.kitchen.name_of(chain.source())
        <div class="row"><LabelButton id={chain.source()} label="Enter the label of {name}"/></div>
      }
    }
  </section>
}

// Listing too much endangers nobody, so this is a note and not a warning.
view Needless(review: Review, concern: Concern) {
  live missed = missed_chain(desk.check.kitchen, concern, review.served())

  <section class="finding needless">
    <span class="symbol"><ConcernIcon concern={concern}/></span>
    <div>
      <h3>"The card lists {phrases.concerns_text([concern])}, but the dish has none"</h3>
      <p>"That's safe, though it may put someone off a dish that they could eat."</p>
    </div>
    if @missed is some(chain) {
      <Steps kitchen={desk.check.kitchen} chain={chain} is_linked/>
    }
  </section>
}

// A card that's called right may still say things that this page can't judge.
view Unchecked(card: Card) {
  live words =
    card.all_promises().filter(it => it is :other(_)).map(it => it.label()) + card.also_listed

  if not @words.is_empty() {
    <p class="unchecked">"Not checked: {phrases.listed(@words.map(word => "“{word}”"))}."</p>
  }
}
