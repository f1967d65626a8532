// A day's work: the sheets, and what the manager has decided. Each of its parts has one job.
import json { Json }
import ./additions { addition_of }
import ./cards { Card, Words }
import ./closing { closed }
import ./concerns { Concern }
import ./cooking { is_map_of, kitchen_of }
import ./decisions { Decision, Swap }
import ./kitchen { Id, Kitchen }
import ./names
import ./pairing { Dish, Pair, Pin, dish_id, dishes_of, pair_up }
import ./records {
  Batch, Cooked, Discard, Ingredient, Leftover, Origin, Posted, Records, Tag, batch_id,
}
import ./review { Review, review }
import ./sheets { Loaded }
import ./written

part day/checking
part day/leftovers
part day/loading
part day/posting
part day/rewording
part day/swapping
part day/version_1

// `decisions` are by the dishes' ids.
pub data Day {
  records: Records = Records {},
  decisions: Map<Text, Decision> = Map(),
  is_sample: Bool = false,
}

pub Day is Json {
  is_saved = true
  version = 2
  fn upgrade(take old: DayV1) -> Day { old.upgraded() }
}

pub fn Day.decision(self, dish: Str) -> Decision { @decisions.get(dish) else Decision {} }

// Each dish is served from the same batches as before, or is still pulled.
pub spec fn Day.serves_as(self, before: Day) -> Bool {
  every dish: Text { @serves_dish_as(before, dish) }
}

pub spec fn Day.serves_dish_as(self, before: Day, dish: Str) -> Bool {
  @decision(dish).swap == before.decision(dish).swap
    and @decision(dish).is_pulled == before.decision(dish).is_pulled
}

pub spec fn Day.has_printed_nothing_since(self, before: Day) -> Bool {
  every dish: Text {
    @decision(dish).printed is none or @decision(dish).printed == before.decision(dish).printed
  }
}

pub spec fn Day.confirms_as(self, before: Day) -> Bool {
  every dish: Text { @decision(dish).confirmed == before.decision(dish).confirmed }
}

fn Day.decide(edit self, dish: Str, change: fn(edit Decision)) {
  change(edit @decisions.get_or_insert(dish, Decision {}))
}
