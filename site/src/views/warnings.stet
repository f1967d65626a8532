// Where a dish and its card disagree, with the chain of ingredients behind each disagreement.
import ../desk
import ../rules/cards { Card }
import ../rules/concerns { Concern }
import ../rules/explain { missed_chain, steps_of }
import ../rules/kitchen { Chain, Finding }
import ../rules/phrases
import ../rules/review { Review }
import ./symbols { ConcernIcon }

pub view Warnings(review: Review) {
  for warning in review.warnings {
    <Warning card={review.card()} warning={warning} is_open={review.status().is_open}/>
  }
  for concern in review.card().needless(review.findings) {
    <Needless review={review} concern={concern}/>
  }
}

// A warning stays in view once it's been dealt with, but more quietly.
view Warning(card: Card, warning: Finding, is_open: Bool) {
  <section class="finding denied" class.open={is_open}>
    <span class="symbol"><ConcernIcon concern={warning.concern}/></span>
    <div>
      <h3>{phrases.warning_title(card, warning.concern)}</h3>
      if phrases.warning_detail(card, warning.concern) is some(detail) { <p>{detail}</p> }
    </div>
    for at, chain in warning.chains key at { <Steps chain={chain}/> }
  </section>
}

// Listing too much endangers nobody, so this is a note and not a warning.
view Needless(review: Review, concern: Concern) {
  live missed = missed_chain(desk.check.kitchen, concern, review.served())

  <section class="finding needless">
    <span class="symbol"><ConcernIcon concern={concern}/></span>
    <div>
      <h3>"The card lists {phrases.concerns_text([concern])}, but the dish has none"</h3>
      <p>"That's safe, though it may put someone off a dish that they could eat."</p>
    </div>
    if @missed is some(chain) { <Steps chain={chain}/> }
  </section>
}

view Steps(chain: Chain) {
  <ol class="chain" aria-label="Chain of ingredients">
    for at, step in steps_of(desk.check.kitchen, chain) key at {
      <li>
        <span class="step">
          <b>{step.name}</b>
          if not step.detail.is_empty() { <small>{step.detail}</small> }
        </span>
        if step.link is some(link) {
          <span class="arrow" class.departure={link.is_departure}>{step.remark}</span>
        }
      </li>
    }
  </ol>
}
