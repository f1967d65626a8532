// Everything that the page can do to a day. Each is one step for Undo.
import ./cards { Card }
import ./day { Day }
import ./records { Batch }
import ./review { Review }

pub type Change =
  | reword(review: Review, wording: Card?)
  | set_pulled(dish: Text, is_pulled: Bool)
  | serve(dish: Text, number: Text?)
  | cook_again(dish: Text, batch: Batch)

pub fn Change.apply(self, edit day: Day) {
  match self {
    :reword(review, wording) => day.reword(review, wording)
    :set_pulled(dish, is_pulled) => day.set_pulled(dish, is_pulled)
    :serve(dish, number) => day.serve(dish, number)
    :cook_again(dish, batch) => day.cook_again(dish, batch)
  }
}
