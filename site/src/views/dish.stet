// One dish: its posted card beside what was cooked.
import ../rules/review { Review }
import ./card_face { CardFace }
import ./choices { Choices }
import ./outline { Outline }
import ./symbols { StatusIcon }
import ./ticket { Ticket }
import ./warnings { Warnings }

pub view Dish(review: Review) {
  live status = review.status()

  <header>
    <div><p class="eyebrow">{review.dish.station}</p><h2>{review.dish.name}</h2></div>
    <p class="verdict" data-status={@status.name}><StatusIcon status={@status}/>{@status.label}</p>
  </header>
  <div class="papers" class.pulled={@status == :pulled}>
    <figure class="posted">
      <figcaption class="eyebrow">"Posted card"</figcaption>
      if review.posted is some(posted) {
        <CardFace card={posted.card} denied={review.warnings.map(warning => warning.concern)}/>
      } else {
        <p class="gap">"No card is posted for this dish."</p>
      }
    </figure>
    <figure class="cooked">
      <figcaption class="eyebrow">"What was cooked"</figcaption>
      <Ticket review={review}/>
    </figure>
    if review.replacement is some(card) {
      <figure class="new">
        <figcaption class="eyebrow">"New card"</figcaption>
        <CardFace card={card}/>
      </figure>
    }
  </div>
  <Choices review={review}/>
  <Warnings review={review}/>
  <Outline review={review}/>
}
