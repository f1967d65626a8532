// Closing a service. The part of the map that's in the kept batches is copied as it stands, so that
// no later sheet can take anything out of them.
import ./concerns { Concern }
import ./cooking { kitchen_of }
import ./explain { why_nothing }
import ./kitchen { Id, Kitchen }
import ./recook { row_to_keep }
import ./records { Batch, Leftover, Origin, PastInput, PastItem, Records, Tag }

fn place_of(places: Map<Id, Int>, id: Id) -> Int {
  places.get(id) else panic("all that's in a kept batch has a place")
}

// Each past item names the service that it's from, which no later closing changes.
fn detail_of(kitchen: Kitchen, id: Id, service: Str) -> Text {
  detail = kitchen.items.get(id)?.detail else "Not on record"
  match id {
    :past(_) => detail
    :batch(_) => "{detail} of {service}"
    :ingredient(_) => "as of {service}"
    :recipe(_) | :unread(_) => "{detail}, as of {service}"
  }
}

fn label_of(records: Records, id: Id) -> Text? {
  match id {
    :ingredient(key) => key
    :past(place) => records.past.get(place)?.label
    else => none
  }
}

// The records that the next service begins with.
pub fn closed(records: Records, service: Str, kept: [Tag]) -> Records {
  kitchen = kitchen_of(records)
  pans = records.pans().filter(pan => kept.has(pan.tag()))
  ids = kitchen.chains(pans.map(pan => pan.tag().id())).keys()
  var places = Map<Id, Int>()
  for place, id in ids { places[id] = place }

  past = ids.map(id => PastItem {
    name: kitchen.name_of(id),
    detail: detail_of(kitchen, id, service),
    label: label_of(records, id),
    concerns: Concern.all.filter(concern => kitchen.brings(id, concern)),
    inputs: kitchen.inputs(id).map(it => PastInput {
      place: place_of(places, it.id),
      how: it.how,
      is_shared: it.is_shared,
    }),
    why_nothing: why_nothing(kitchen, id),
  })

  leftovers = pans.map(pan => Leftover {
    batch: Batch {
      ..if pan.origin is none { row_to_keep(records, pan.batch) } else { pan.batch },
      station: "",
    },
    origin: Origin {
      service: pan.origin?.service else service,
      place: place_of(places, pan.tag().id()),
    },
  })

  Records { ..copy records, batches: [], leftovers, past }
}
