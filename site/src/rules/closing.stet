// Closing a service. The part of the map that's in the kept batches is copied as it stands, so that
// no later sheet can take anything out of them.
import ./concerns { Concern }
import ./cooking { kitchen_of }
import ./explain { why_nothing }
import ./kitchen { Chain, Id, Kitchen }
import ./leftover_spec { Trail, has_sound_leftovers, is_batch, is_link, remembers }
import ./recook { row_to_keep }
import ./records { Batch, Leftover, Origin, Pan, PastInput, PastItem, Records, Tag }

part closing/lemmas

fn place_of(places: Map<Id, Int>, id: Id) -> Int {
  places.get(id) else panic("all that's in a kept batch has a place")
}

// Each past item names the service that it's from, which no later closing changes.
fn detail_of(kitchen: Kitchen, id: Id, service: Str) -> Text {
  detail = kitchen.items.get(id)?.detail else "Not on record"
  match id {
    :past(_) => detail
    :batch(_) => "{detail} of {service}"
    :ingredient(_) => "as of {service}"
    :recipe(_) | :unread(_) => "{detail}, as of {service}"
  }
}

fn label_of(records: Records, id: Id) -> Text? {
  match id {
    :ingredient(key) => key
    :past(place) => records.past.get(place)?.label
    else => none
  }
}

fn places_of(ids: [Id]) -> Map<Id, Int> {
  claim has_places(ids, result)

  var places = Map<Id, Int>()
  for place, id in ids { places[id] = place }

  places
}

fn past_item(
  records: Records,
  kitchen: Kitchen,
  id: Id,
  places: Map<Id, Int>,
  service: Str,
) -> PastItem {
  claim is_copy_of(result, kitchen, id, places) and result.label == label_of(records, id)

  PastItem {
    name: kitchen.name_of(id),
    detail: detail_of(kitchen, id, service),
    label: label_of(records, id),
    concerns: Concern.all.filter(concern => kitchen.brings(id, concern)),
    inputs: kitchen.inputs(id).map(it => PastInput {
      place: place_of(places, it.id),
      how: it.how,
      is_shared: it.is_shared,
    }),
    why_nothing: why_nothing(kitchen, id),
  }
}

spec fn is_left_from(leftover: Leftover, pan: Pan, service: Str) -> Bool {
  leftover.batch.number == pan.batch.number
    and leftover.batch.recipe == pan.batch.recipe
    and leftover.batch.station.is_empty()
    and leftover.origin.service == (pan.origin?.service else service)
}

fn leftover_of(records: Records, pan: Pan, service: Str, place: Int) -> Leftover {
  claim is_left_from(result, pan, service) and result.origin.place == place

  row = if pan.origin is none { row_to_keep(records, pan.batch) } else { pan.batch }
  Leftover {
    batch: Batch { ..row, station: "" },
    origin: Origin { service: pan.origin?.service else service, place },
  }
}

// The leftovers are the ticked batches, and each remembers just what was in it on the map.
pub spec fn has_kept(
  next: Records,
  records: Records,
  kitchen: Kitchen,
  service: Str,
  kept: [Tag],
) -> Bool {
  pans = records.pans().filter(pan => kept.has(pan.tag()))
  next.kept.size == pans.size and every at, leftover in next.kept {
    is_left_from(leftover, pans[at], service) and every it: Concern {
      remembers(next.past, leftover.origin.place, it) == kitchen.reaches(it, [pans[at].tag().id()])
    }
  }
}

// The records that the next service begins with.
pub fn closed(records: Records, service: Str, kept: [Tag]) -> Records {
  claim result
    == Records { ..records, batches: [], kept: result.kept, past: result.past, discards: [] }

  claim every leftover in result.kept { leftover.batch.station.is_empty() }
  claim if kitchen_of(records) returns map { has_kept(result, records, map, service, kept) }
  claim if has_sound_leftovers(records) { has_sound_leftovers(result) }

  kitchen = kitchen_of(records)
  pans = records.pans().filter(pan => kept.has(pan.tag()))
  ids = kitchen.chains(pans.map(pan => pan.tag().id())).keys()
  places = places_of(ids)
  past = ids.map(id => past_item(records, kitchen, id, places, service))

  leftovers = pans.map(pan => leftover_of(records, pan, service, place_of(places, pan.tag().id())))

  prove every at, leftover in leftovers {
    every it: Concern {
      remembers(past, leftover.origin.place, it) == kitchen.reaches(it, [pans[at].tag().id()])
    }
  } by {
    copies_contents(past, kitchen, ids, places, pans[at].tag().id(), leftover.origin.place, it)
  }

  prove if has_sound_leftovers(records) {
    every pan in pans { label_of(records, pan.tag().id()) is none }
  }

  Records { ..copy records, batches: [], kept: leftovers, past, discards: [] }
}
