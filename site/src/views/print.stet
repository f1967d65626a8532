// The cards that need replacing, on the screen and on paper.
import icons { Icon }
import widgets/toasts
import ../desk
import ../focus
import ../rules/faces { printout_of }
import ../rules/phrases
import ../rules/review { Review }
import ./card_face { CardFace }

live queue = desk.check.to_print()
live printed = @queue.count(review => review.card_status() == :printed)
live undecided = desk.check.undecided()
live to_confirm = desk.check.reviews.filter(review => review.needs_confirming())
live staying = desk.check.reviews.count(review => review.status() == :right)

fn print_cards() {
  desk.make(:note_printed)
  Window.print()
}

fn correct_cards() {
  passed_over =
    @undecided.filter(review => review.needs_confirming()).map(review => review.dish.name)
  if not passed_over.is_empty() {
    toasts.show("Passed over {phrases.listed(passed_over)}, which only you can confirm.")
  }

  desk.make(:correct_undecided)
}

fn post_cards() {
  toasts.show("{@printed.with_noun("new card is", "new cards are")} on the line.", kind: :success)
  desk.make(:post_printed)
}

pub view Print() {
  <div class="stack print">
    <header class="masthead">
      <hgroup>
        <h1>
          if @queue.is_empty() {
            "No new cards to print"
          } else {
            "{@queue.size.with_noun("card", "cards")} to replace"
          }
        </h1>
        <p>
          "{@staying.with_noun("posted card is", "posted cards are")} right, and won't be printed."
        </p>
      </hgroup>
      if not @queue.is_empty() {
        <button class.primary={@printed < @queue.size} on.click={print_cards()}>
          <Icon name={icons.printer}/>"Print {@queue.size.with_noun("card", "cards")}"
        </button>
      }
    </header>
    <Prompts/>
    if not @queue.is_empty() {
      <div class="cards">
        for review in @queue key review.dish.id { <Preview review={review}/> }
      </div>
    }
    <Errands/>
  </div>
}

view Prompts() {
  if not @undecided.is_empty() {
    <div class="prompt undecided" data-status="wrong">
      <p>
        <b>
          "{@undecided.size.with_noun("dish still has", "dishes still have")} a wrong or missing card: "
        </b>
        "{phrases.listed(@undecided.map(review => review.dish.name))}."
      </p>
      <button on.click={correct_cards()}>
        if @undecided.size == 1 { "Correct its card" } else { "Correct all their cards" }
      </button>
    </div>
  }
  if not @to_confirm.is_empty() {
    <div class="prompt to-confirm" data-status="unconfirmed">
      <p>
        <b>"These wait for you to confirm them, and correcting every card passes them over."</b>
      </p>
      <ul>
        for review in @to_confirm key review.dish.id {
          <li><DishLink review={review}/>": {phrases.questions_text(review)}"</li>
        }
      </ul>
    </div>
  }
  if @printed > 0 {
    <div class="prompt" data-status="printed">
      <p>"Once the printed cards are on the line, say so, and they become the posted ones."</p>
      <button class="primary" on.click={post_cards()}>"Mark {@printed} as posted"</button>
    </div>
  }
}

view DishLink(review: Review) {
  <button class="link" on.click={focus.show_place(:dish(review.dish.id))}>
    {review.dish.name}
  </button>
}

view Preview(review: Review) {
  card = review.replacement else return

  <figure>
    <CardFace card={card}/>
    <figcaption>
      <DishLink review={review}/>
      <span class="muted">
        if review.card_status() == :printed {
          "Printed"
        } else if review.decision.printed is not none {
          "Changed since it was printed"
        } else {
          {review.dish.station}
        }
      </span>
    </figcaption>
  </figure>
}

view Errands() {
  live errands = phrases.errands(desk.check)

  if not @errands.is_empty() {
    <section class="panel errands">
      <h2 class="eyebrow">"Also to do on the line"</h2>
      <ul>
        for at, errand in @errands key at { <li>{errand}</li> }
      </ul>
    </section>
  }
}

// This is all that's printed, whichever screen is showing, so a wrong card can't be.
pub view Paper() {
  <div class="paper">
    for review in @queue key review.dish.id {
      printout = printout_of(review) else continue
      <div class="cutout">
        <CardFace card={printout.card}/>
        <small>{printout.footer}</small>
      </div>
    }
    if @queue.is_empty() { <p>"There are no new cards to print."</p> }
  </div>
}
