// What went into what, and the search that follows a dish down through every layer.
import json { Json }
import ./concerns { Concern }

// Each case holds a name's key. A `recipe` stands for a preparation that has no batch on record.
// `unread` is words in a batch's row that can't be followed. They aren't an ingredient, since a
// label for them would make them the name of something that was left out. `past` is anything from
// an earlier service, by its place in the records.
pub type Id = ingredient(Text) | batch(Text) | recipe(Text) | unread(Text) | past(Int)

// How something came to be in a batch. It's `assumed` if the record doesn't say which batch of a
// preparation was used, so that it could have been this one.
pub type How = by_recipe | instead_of(Text) | added | assumed | unread
pub How is Json

// It `is_shared` if the row gave a number that another batch has too.
pub data Input { id: Id, how: How = :by_recipe, is_shared: Bool = false }

// `concerns` are the item's own, and leave out those that its inputs bring. `dropped` is what its
// recipe called for and it was made without. The last two fields are for what's past.
pub data Item {
  name: Text,
  detail: Text = "",
  concerns: List<Concern> = [],
  inputs: List<Input> = [],
  dropped: List<Id> = [],
  was_ingredient: Bool = false,
  why_nothing: Text? = none,
}

// Nothing is assumed about the items. They may name each other in a circle, or name one that's
// missing.
pub data Kitchen { items: Map<Id, Item> = Map() }

// A served batch, then something that went into it, then something that went into that, and so on.
pub data Chain { ids: List<Id> } where ids.size > 0

pub fn Chain.source(self) -> Id { @ids[@ids.size - 1] }

pub fn Kitchen.inputs(self, id: Id) -> List<Input> {
  item = @items.get(id) else return []
  item.inputs
}

pub fn Kitchen.name_of(self, id: Id) -> Str { @items.get(id)?.name else "Not on record" }

pub fn Kitchen.is_ingredient(self, id: Id) -> Bool {
  id is :ingredient(_) or (@items.get(id)?.was_ingredient else false)
}

// Whether an item brings a concern of its own. One that isn't on record has unknown contents.
pub fn Kitchen.brings(self, id: Id, concern: Concern) -> Bool {
  item = @items.get(id) else return concern == :unknown
  item.concerns.has(concern)
}

pub spec fn Kitchen.went_into(self, part: Id, whole: Id) -> Bool {
  any input in @inputs(whole) { input.id == part }
}

// The chain starts at a served batch, and each of its links is on record.
pub spec fn Kitchen.is_real(self, chain: Chain, served: [Id]) -> Bool {
  served.has(chain.ids[0])
    and every at in 1..chain.ids.size { @went_into(chain.ids[at], chain.ids[at - 1]) }
}

// Each chain is real, and is filed under the item that it ends at.
spec fn Kitchen.are_real(self, found: Map<Id, Chain>, served: [Id]) -> Bool {
  every id, chain in found { @is_real(chain, served) and chain.source() == id }
}

spec fn Kitchen.is_followed(self, id: Id, found: Map<Id, Chain>) -> Bool {
  every input in @inputs(id) { found.has(input.id) }
}

// Returns a chain to each thing that's in the served batches, however indirectly. The search goes
// a layer at a time, so each chain is a shortest one.
pub fn Kitchen.chains(self, served: [Id]) -> Map<Id, Chain> {
  claim every id, chain in result { @is_real(chain, served) and chain.source() == id }
  claim every chain: Chain {
    if @is_real(chain, served) { result.has(chain.source()) }
  }

  claim every id, _ in result { @is_followed(id, result) }

  var found = Map<Id, Chain>(), queue = List<Id>()
  for at, id in served {
    invariant @are_real(found, served) and every done in served[..at] { found.has(done) }
    invariant every other: Id { found.has(other) == queue.has(other) }

    found[id] = Chain { ids: [id] }
    queue.push(id)
  }

  var next: Size = 0
  while next < queue.size {
    // All that's been found is real and is queued, and the part before `next` has been followed.
    invariant @are_real(found, served) and every id in served { found.has(id) }
    invariant every other: Id { found.has(other) == queue.has(other) }
    invariant next <= queue.size and every at in 0..next { @is_followed(queue[at], found) }

    @follow(queue[next], edit found, edit queue, served)
    next += 1
  }

  // The queue is done, so every real chain ends at something that was found.
  prove every chain: Chain {
    if @is_real(chain, served) { found.has(chain.source()) }
  } by {
    @misses_nothing(found, chain, served, chain.ids.size - 1)
  }

  found
}

// Extends the chain to `whole` by each of its inputs that hasn't been found yet.
fn Kitchen.follow(
  self,
  take whole: Id,
  edit found: Map<Id, Chain>,
  edit queue: List<Id>,
  served: [Id],
) {
  proved require @are_real(found, served) and found.has(whole)
  proved require every id: Id { found.has(id) == queue.has(id) }
  claim @are_real(found, served) and @is_followed(whole, found)
  claim every id: Id { found.has(id) == queue.has(id) }
  claim every id, _ in old found { found.has(id) }
  claim queue.size >= old queue.size and queue[..old queue.size] == old queue

  chain = copy (found.get(whole) else panic("only what's been found is queued"))
  for input in @inputs(whole) {
    if found.has(input.id) { continue }
    found[input.id] = Chain { ids: chain.ids + [input.id] }
    queue.push(input.id)
  }
}

// Once every item that was found has been followed, no chain can lead out of them.
proof fn Kitchen.misses_nothing(self, found: Map<Id, Chain>, chain: Chain, served: [Id], at: Int) {
  require @is_real(chain, served) and 0 <= at < chain.ids.size
  require every id in served { found.has(id) }
  require every id, _ in found { @is_followed(id, found) }
  claim found.has(chain.ids[at])

  if at > 0 { @misses_nothing(found, chain, served, at - 1) }
}

// A leftover is as good as one here. If it led back to none, it has kept its unknown contents.
pub fn Kitchen.leads_to_ingredient(self, id: Id) -> Bool {
  claim result == any chain: Chain {
    @is_real(chain, [id]) and chain.source() is :ingredient(_) | :past(_)
  }

  // Nearly every batch has an ingredient of its own, and needs no search.
  if @inputs(id).first_where(input => input.id is :ingredient(_) | :past(_)) is some(input) {
    prove @is_real(Chain { ids: [id, input.id] }, [id])
    return true
  }

  @chains([id]).any((part, _) => part is :ingredient(_) | :past(_))
}

// Something is in the pot even if no ingredient is on record, and nobody can say what.
pub fn Kitchen.is_made_of_nothing(self, id: Id) -> Bool {
  id is :batch(_) and not @leads_to_ingredient(id)
}

// A concern that's in a dish, with a chain to each item that brings it.
pub data Finding { key concern: Concern, chains: List<Chain> } where chains.size > 0

pub fn has_unknown(findings: [Finding]) -> Bool { findings.any(it => it.concern == :unknown) }

// Whether a concern is in the served batches, by a chain of any length.
pub spec fn Kitchen.reaches(self, concern: Concern, served: [Id]) -> Bool {
  any chain: Chain { @is_real(chain, served) and @brings(chain.source(), concern) }
}

// Whatever is in something that went into the served batches is in them too.
pub proof fn Kitchen.passes_on(self, chain: Chain, served: [Id], concern: Concern) {
  require @is_real(chain, served) and @reaches(concern, [chain.source()])
  claim if @chains(served) returns _ { @reaches(concern, served) }

  if @chains(served) returns found {
    prove every rest: Chain {
      if @is_real(rest, [chain.source()]) { found.has(rest.source()) }
    } by {
      @misses_nothing(found, rest, [chain.source()], rest.ids.size - 1)
    }
  }
}

// Each chain of the finding is real, and ends at something that brings its concern.
pub spec fn Kitchen.bears_out(self, finding: Finding, served: [Id]) -> Bool {
  every chain in finding.chains {
    @is_real(chain, served) and @brings(chain.source(), finding.concern)
  }
}

pub fn Kitchen.findings(self, served: [Id]) -> List<Finding> {
  claim every concern: Concern {
    if @reaches(concern, served) {
      any finding in result { finding.concern == concern }
    }
  }

  claim every finding in result {
    @bears_out(finding, served) and @reaches(finding.concern, served)
  }

  all_chains = @chains(served).values()
  var findings = List<Finding>()
  for at, concern in Concern.all {
    invariant every done in Concern.all[..at] {
      if @reaches(done, served) {
        any finding in findings { finding.concern == done }
      }
    }

    chains = all_chains.filter(chain => @brings(chain.source(), concern))
    if not chains.is_empty() { findings.push(Finding { concern, chains }) }
  }

  findings
}
