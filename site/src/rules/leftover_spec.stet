// What a leftover remembers, stated from the past items alone, and the proof that no later sheet
// keeps any of it from a dish. Only claims read this.
import ./concerns { Concern }
import ./cooking { is_map_of, reaches_as_written }
import ./kitchen { Chain, Id, Kitchen }
import ./records { Leftover, PastItem, Records }
import ./written

// The place of a past item, then of one that went into it, and so on.
pub data Trail { places: List<Int> } where places.size > 0

pub spec fn is_link(past: [PastItem], part: Int, whole: Int) -> Bool {
  past.get(whole) is some(item) and any input in item.inputs { input.place == part }
}

pub spec fn had(past: [PastItem], place: Int, concern: Concern) -> Bool {
  past.get(place) is some(item) and item.concerns.has(concern)
}

pub spec fn Trail.bears_out(self, past: [PastItem], place: Int, concern: Concern) -> Bool {
  @places[0] == place
    and had(past, @places[@places.size - 1], concern)
    and every at in 1..@places.size { is_link(past, @places[at], @places[at - 1]) }
}

pub spec fn remembers(past: [PastItem], place: Int, concern: Concern) -> Bool {
  any trail: Trail { trail.bears_out(past, place, concern) }
}

// It isn't an ingredient, whose place a present one could take.
pub spec fn is_batch(past: [PastItem], place: Int) -> Bool {
  past.get(place) is some(item) and item.label is none
}

pub spec fn has_sound_leftovers(records: Records) -> Bool {
  every leftover in records.kept { is_batch(records.past, leftover.origin.place) }
}

// What brings a past item's concern now, which is the present ingredient if its label still has it.
spec fn bearer(records: Records, place: Int, concern: Concern) -> Id {
  item = records.past.get(place) else return :past(place)
  key = item.label else return :past(place)
  if written.is_still_labeled(records, item, concern) { :ingredient(key) } else { :past(place) }
}

proof fn is_followed(records: Records, trail: Trail, place: Int, concern: Concern) {
  require is_batch(records.past, place) and trail.bears_out(records.past, place, concern)
  claim written.reaches(records, concern, [:past(place)])

  spec places = trail.places
  spec ids = places.map(it => bearer(records, it, concern))
  prove every at in 1..places.size { written.stands_for(records, places[at], ids[at]) }
  prove written.bears_out(records, Chain { ids }, concern, [:past(place)])
}

proof fn forgets_nothing(records: Records, place: Int, concern: Concern) {
  require is_batch(records.past, place) and remembers(records.past, place, concern)
  claim written.reaches(records, concern, [:past(place)])

  prove every trail: Trail {
    if trail.bears_out(records.past, place, concern) {
      written.reaches(records, concern, [:past(place)])
    }
  } by {
    is_followed(records, trail, place, concern)
  }
}

// All that was in a leftover reaches each dish that's made from it, whatever the recipes, labels
// and batches now are. The chain runs from a dish to a leftover.
pub proof fn reaches_every_dish(
  records: Records,
  kitchen: Kitchen,
  leftover: Leftover,
  chain: Chain,
  served: [Id],
  concern: Concern,
) {
  require is_map_of(kitchen, records) and has_sound_leftovers(records)
  require records.kept.has(leftover) and remembers(records.past, leftover.origin.place, concern)
  require kitchen.is_real(chain, served) and chain.source() == :past(leftover.origin.place)
  claim if kitchen.chains(served) returns _ { kitchen.reaches(concern, served) }

  forgets_nothing(records, leftover.origin.place, concern)
  reaches_as_written(kitchen, records, [:past(leftover.origin.place)])
  kitchen.passes_on(chain, served, concern)
}
