// What the manager can do about a dish.
import icons { Icon }
import ../desk
import ../focus
import ../rules/phrases
import ../rules/review { Review }
import ./card_editor { CardEditor }
import ./swap { Swap }

type Dialog = card_editor | swap

pub view Choices(review: Review) {
  var open: Dialog? = none

  live card_label = if review.new_card is not none {
    "Edit the new card"
  } else if review.posted is none {
    "Write a card"
  } else {
    "Change the card"
  }

  <div class="row">
    if review.decision.is_pulled {
      <button on.click={desk.make(:set_pulled(review.dish.id, false))}>
        <Icon name={icons.rotate_ccw}/>"Put it back"
      </button>
      <p class="muted">"This dish is off the line, so no card will be printed for it."</p>
    } else {
      <button class.primary={review.status() is :wrong | :no_card} on.click={@open = :card_editor}>
        <Icon name={icons.pen_line}/>{@card_label}
      </button>
      <button on.click={@open = :swap}>
        <Icon name={icons.arrow_left_right}/>"Swap the batch"
      </button>
      <button on.click={desk.make(:set_pulled(review.dish.id, true))}>
        <Icon name={icons.ban}/>"Pull the dish"
      </button>
      if review.new_card is not none {
        <button class="ghost" on.click={desk.make(:reword(review, none))}>
          "Discard the new card"
        </button>
      }
    }
    if not review.status().is_open and focus.next_open is some(place) {
      <button class="ghost end" on.click={focus.show_place(place)}>
        "Next problem"<Icon name={icons.arrow_right}/>
      </button>
    }
  </div>
  if review.decision.swap is not none {
    <p class="swapped">
      <span>{phrases.swap_text(review)}</span>
      if not review.dish.batches.is_empty() {
        " "
        <button class="link" on.click={desk.make(:serve(review.dish, none))}>"Swap back"</button>
      }
    </p>
  }
  if @open == :swap { <Swap review={review} on.close={@open = none}/> }
  if @open == :card_editor { <CardEditor review={review} on.close={@open = none}/> }
}
