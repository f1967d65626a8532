// A day as it was saved while a swap was four fields of its decision. Only opening one reads this.
part of day

data DayV1 {
  records: Records = Records {},
  decisions: Map<Text, DecisionV1> = Map(),
  is_sample: Bool = false,
}

pub DayV1 is Json

data DecisionV1 {
  pin: Pin = :by_name,
  serving: Text? = none,
  is_pulled: Bool = false,
  wording: Card? = none,
  printed: Card? = none,
  confirmed: List<Words> = [],
  serving_origin: Origin? = none,
  added: List<Tag> = [],
  station: Text = "",
}

pub DecisionV1 is Json

fn DayV1.upgraded(self) -> Day {
  var decisions = Map<Text, Decision>()
  for dish, it in @decisions {
    decisions[dish] = Decision {
      pin: it.pin,
      swap: it.swap_of(dish),
      is_pulled: it.is_pulled,
      wording: it.wording,
      printed: it.printed,
      confirmed: it.confirmed,
    }
  }

  Day { records: @records, decisions, is_sample: @is_sample }
}

// It saved no recipe, and at first no station. The dish's id has the keys of both.
fn DecisionV1.swap_of(self, dish: Str) -> Swap? {
  (station_key, recipe_key) = dish.cut('\n')
  Swap {
    to: Tag { number: try @serving, origin: @serving_origin },
    added: @added,
    recipe: recipe_key else "",
    station: if @station.is_empty() { station_key } else { @station },
    is_station_a_key: @station.is_empty(),
  }
}
