// The lemmas by which a leftover is proved to remember just what was in it.
part of closing

// The past items have just the links and the concerns of these items of the map.
spec fn is_copy(past: [PastItem], kitchen: Kitchen, ids: [Id], places: Map<Id, Int>) -> Bool {
  past.size == ids.size
    and has_places(ids, places)
    and every at, item in past { is_copy_of(item, kitchen, ids[at], places) }
}

spec fn has_places(ids: [Id], places: Map<Id, Int>) -> Bool {
  (every id, place in places { ids.get(place) == id }) and every id in ids { places.has(id) }
}

spec fn is_copy_of(item: PastItem, kitchen: Kitchen, id: Id, places: Map<Id, Int>) -> Bool {
  (every it: Concern { item.concerns.has(it) == kitchen.brings(id, it) })
    and item.inputs.size == kitchen.inputs(id).size
    and every at, input in kitchen.inputs(id) { places.get(input.id) == item.inputs[at].place }
}

// Each chain on the map is a trail in the copy.
proof fn copies_chain(
  past: [PastItem],
  kitchen: Kitchen,
  ids: [Id],
  places: Map<Id, Int>,
  chain: Chain,
  place: Int,
  concern: Concern,
) {
  require is_copy(past, kitchen, ids, places) and places.get(chain.ids[0]) == place
  require kitchen.is_real(chain, [chain.ids[0]]) and kitchen.brings(chain.source(), concern)
  claim remembers(past, place, concern)

  prove every at in 0..chain.ids.size { places.has(chain.ids[at]) } by {
    has_place(past, kitchen, ids, places, chain, at)
  }

  spec trail = Trail { places: chain.ids.map(id => places.get(id) else 0) }
  prove every at in 0..chain.ids.size { ids.get(trail.places[at]) == chain.ids[at] }
  prove every at in 1..chain.ids.size { is_link(past, trail.places[at], trail.places[at - 1]) }
}

proof fn has_place(
  past: [PastItem],
  kitchen: Kitchen,
  ids: [Id],
  places: Map<Id, Int>,
  chain: Chain,
  at: Int,
) {
  require is_copy(past, kitchen, ids, places) and places.has(chain.ids[0])
  require kitchen.is_real(chain, [chain.ids[0]]) and 0 <= at < chain.ids.size
  claim places.has(chain.ids[at])

  if at > 0 { has_place(past, kitchen, ids, places, chain, at - 1) }
}

// And each trail is a chain.
proof fn copies_no_more(
  past: [PastItem],
  kitchen: Kitchen,
  ids: [Id],
  places: Map<Id, Int>,
  trail: Trail,
  id: Id,
  concern: Concern,
) {
  require is_copy(past, kitchen, ids, places) and places.get(id) == trail.places[0]
  require trail.bears_out(past, trail.places[0], concern)
  claim kitchen.reaches(concern, [id])

  spec chain = Chain { ids: trail.places.map(place => ids.get(place) else id) }
  prove every at in 1..chain.ids.size { kitchen.went_into(chain.ids[at], chain.ids[at - 1]) } by {
    prove is_link(past, trail.places[at], trail.places[at - 1])
  }
}

proof fn copies_contents(
  past: [PastItem],
  kitchen: Kitchen,
  ids: [Id],
  places: Map<Id, Int>,
  id: Id,
  place: Int,
  concern: Concern,
) {
  require is_copy(past, kitchen, ids, places) and places.get(id) == place
  claim remembers(past, place, concern) == kitchen.reaches(concern, [id])

  prove every chain: Chain {
    if kitchen.is_real(chain, [id]) and kitchen.brings(chain.source(), concern) {
      remembers(past, place, concern)
    }
  } by {
    copies_chain(past, kitchen, ids, places, chain, place, concern)
  }

  prove every trail: Trail {
    if trail.bears_out(past, place, concern) { kitchen.reaches(concern, [id]) }
  } by {
    copies_no_more(past, kitchen, ids, places, trail, id, concern)
  }
}
