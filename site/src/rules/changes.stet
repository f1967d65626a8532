// Everything that the page can do to a day. Each is one step for Undo.
import ./cards { Card }
import ./concerns { Concern }
import ./day { Day }
import ./pairing { Pin }
import ./records { Batch }
import ./review { Review }
import ./sheets { Loaded }

pub type Change =
  | reword(review: Review, wording: Card?)
  | set_pulled(dish: Text, is_pulled: Bool)
  | serve(dish: Text, number: Text?)
  | cook_again(dish: Text, batch: Batch)
  | pair(dish: Text, pin: Pin)
  | take_down(card: Int)
  | relabel(ingredient: Text, concerns: List<Concern>)
  | correct_undecided
  | note_printed
  | post_printed
  | load_files(files: List<Loaded>)
  | edit_sheet(sheet: Loaded)
  | start_over(day: Day)

pub fn Change.apply(self, edit day: Day) {
  match self {
    :reword(review, wording) => day.reword(review, wording)
    :set_pulled(dish, is_pulled) => day.set_pulled(dish, is_pulled)
    :serve(dish, number) => day.serve(dish, number)
    :cook_again(dish, batch) => day.cook_again(dish, batch)
    :pair(dish, pin) => day.pair(dish, pin)
    :take_down(card) => day.take_down(card)
    :relabel(ingredient, concerns) => day.relabel(ingredient, concerns)
    :correct_undecided => day.correct_undecided()
    :note_printed => day.note_printed()
    :post_printed => day.post_printed()
    :load_files(files) => day.load_files(files)
    :edit_sheet(sheet) => day.load(sheet)
    :start_over(fresh) => day = fresh
  }
}
