// One dish: its posted card beside what was cooked.
import icons { Icon }
import ../desk
import ../rules/records { Posted }
import ../rules/review { Review }
import ./card_face { CardFace }
import ./choices { Choices }
import ./outline { Outline }
import ./pairs { CardPicker, DishPicker, Guess }
import ./symbols { StatusIcon }
import ./ticket { Ticket }
import ./warnings { Warnings }
import ./words { WordsToConfirm }

pub view Dish(review: Review) {
  live status = review.status()

  <header>
    <div><p class="eyebrow">{review.dish.station}</p><h2>{review.dish.name}</h2></div>
    <p class="verdict" data-status={@status.name}><StatusIcon status={@status}/>{@status.label}</p>
  </header>
  if review.is_guess and review.posted is some(posted) {
    <Guess dish={review.dish} posted={posted}/>
  }
  <WordsToConfirm review={review}/>
  <div class="papers" class.pulled={@status == :pulled}>
    <figure class="posted">
      <figcaption>
        <span class="eyebrow">"Posted card"</span><CardPicker review={review}/>
      </figcaption>
      if review.posted is some(posted) {
        <CardFace card={posted.card} denied={review.warnings.map(warning => warning.concern)}/>
      } else {
        <p class="gap">"No card is posted for this dish."</p>
      }
    </figure>
    <figure class="cooked">
      <figcaption class="eyebrow">"What was cooked"</figcaption>
      <Ticket review={review}/>
    </figure>
    if review.new_card is some(card) {
      <figure class="new">
        <figcaption class="eyebrow">
          if review.replacement is none { "New card, once it's confirmed" } else { "New card" }
        </figcaption>
        <CardFace card={card}/>
      </figure>
    }
  </div>
  <Choices review={review}/>
  <Warnings review={review}/>
  <Outline review={review}/>
}

// A posted card that no dish was found for.
pub view Stray(posted: Posted) {
  <header>
    <div><p class="eyebrow">{posted.station}</p><h2>{posted.card.title}</h2></div>
    <p class="verdict" data-status="stray"><Icon name={icons.unlink}/>"Card has no dish"</p>
  </header>
  <div class="papers">
    <figure class="posted">
      <figcaption class="eyebrow">"Posted card"</figcaption>
      <CardFace card={posted.card}/>
    </figure>
    <figure>
      <figcaption class="eyebrow">"What was cooked"</figcaption>
      <p class="gap">"No batch on the line goes with this card, so it hasn't been checked."</p>
    </figure>
  </div>
  <div class="row">
    <button class="primary" on.click={desk.make(:take_down(posted.id))}>
      <Icon name={icons.trash_2}/>"Take it down"
    </button>
    if not desk.check.reviews.is_empty() { <DishPicker posted={posted}/> }
  </div>
}
