// Confirming and correcting which card goes with which dish.
import icons { Icon }
import widgets/menus
import ../desk
import ../focus
import ../rules/pairing { Dish }
import ../rules/records { Posted }
import ../rules/review { Review }

fn placed(name: Str, station: Str) -> Text {
  if station.is_blank() { name } else { "{name} ({station})" }
}

pub view Guess(dish: Dish, posted: Posted) {
  <div class="prompt" data-status="unconfirmed">
    <p>
      "Is {placed("“{posted.card.title}”", posted.station)} the card for this dish? "
      "It's the closest match."
    </p>
    <button class="small" on.click={desk.make(:pair(dish.id, :card(posted.id)))}>
      "Yes, it is"
    </button>
    <button class="small" on.click={desk.make(:pair(dish.id, :no_card))}>"No"</button>
  </div>
}

pub view CardPicker(review: Review) {
  fn pick(card: Int?) {
    if card == review.posted?.id and not review.is_guess { return }
    desk.make(:pair(review.dish.id, if card is some(id) { :card(id) } else { :no_card }))
  }

  <menus.Menu class="ghost small" disabled={desk.today.records.cards.is_empty()}>
    view label() {
      if review.posted is none { "Pick a posted card" } else { "Pick another card" }
    }
    for posted in desk.today.records.cards key posted.id {
      <menus.RadioItem checked={review.posted?.id == posted.id} on.click={pick(posted.id)}>
        {placed(posted.card.title, posted.station)}
      </menus.RadioItem>
    }
    <menus.RadioItem checked={review.posted is none} on.click={pick(none)}>
      "It has no card"
    </menus.RadioItem>
  </menus.Menu>
}

pub view DishPicker(posted: Posted) {
  fn pick(dish: Str) {
    desk.make(:pair(dish, :card(posted.id)))
    focus.show_place(:dish(dish))
  }

  <menus.Menu>
    view label() { <Icon name={icons.link}/>"Pair it with a dish" }
    for review in desk.check.reviews key review.dish.id {
      <menus.MenuItem on.click={pick(review.dish.id)}>
        {placed(review.dish.name, review.dish.station)}
      </menus.MenuItem>
    }
  </menus.Menu>
}
