// Turns chains into the steps that a person reads.
import ./concerns { Concern }
import ./kitchen { Chain, Id, Input, Kitchen }
import ./phrases { listed }

// How one thing got into the next. A `left_out` link is one that the recipe has and the batch
// doesn't.
pub table Link | is_departure: Bool {
  by_recipe    | false
  substituted  | true
  leftover     | true
  added        | true
  assumed      | true
  unread       | true
  left_out     | true
}

// `link` and `remark` are about how this step got into the next, so the last step has neither.
pub data Step { key id: Id, name: Text, detail: Text, link: Link? = none, remark: Text = "" }

pub fn link_of(kitchen: Kitchen, input: Input) -> (Link, Text) {
  doubt = "shared number, may be this batch"
  match input.how {
    :instead_of(planned) if input.is_shared => (:assumed, "instead of {planned}; {doubt}")
    _ if input.is_shared => (:assumed, doubt)
    :by_recipe => (:by_recipe, "")
    :instead_of(planned) => (:substituted, "instead of {planned}")
    :added if kitchen.is_ingredient(input.id) => (:added, "added")
    :added => (:leftover, "leftover, reused")
    :assumed => (:assumed, "may be this batch")
    :unread => (:unread, "may hide what went in")
  }
}

// Something with inputs is told apart by its batch's number. An ingredient's note is too long.
pub fn step_of(kitchen: Kitchen, id: Id) -> Step {
  detail = if id is :ingredient(_) { "" } else { kitchen.items.get(id)?.detail else "" }
  Step { id, name: kitchen.name_of(id), detail }
}

// How a batch came to lead back to no ingredient, if it did.
pub fn why_nothing(kitchen: Kitchen, id: Id) -> Text? {
  if not kitchen.is_made_of_nothing(id) { return kitchen.items.get(id)?.why_nothing }

  parts = kitchen.inputs(id).map(input => input.id)
  dropped = kitchen.items.get(id)?.dropped else []
  if not parts.is_empty() { return "it's made only of {names_of(kitchen, parts)}" }
  if not dropped.is_empty() { return "it's made without {names_of(kitchen, dropped)}" }
  "it has no recipe"
}

fn names_of(kitchen: Kitchen, ids: [Id]) -> Text {
  listed(Set.of(ids.map(id => Text(kitchen.name_of(id)))).keys())
}

// The steps run the way that the food went, from the ingredient to the dish.
pub fn steps_of(kitchen: Kitchen, chain: Chain) -> List<Step> {
  claim result.map(step => step.id) == chain.ids.reversed()

  var steps = List<Step>()
  for at, id in reverse chain.ids {
    var step = step_of(kitchen, id)
    if id == chain.source() and why_nothing(kitchen, id) is some(reason) {
      step.detail.add(" leads back to no ingredient: {reason}")
    }

    if at > 0 {
      input = copy kitchen.inputs(chain.ids[at - 1]).first_where(input => input.id == id)
      (link, remark) = if input is some(it) {
        link_of(kitchen, it)
      } else {
        (:left_out, "left out")
      }

      (step.link, step.remark) = (link, remark)
    }

    steps.push(step)
  }

  steps
}

// The chain by which a concern would have reached the dish, if nothing had been left out.
pub fn missed_chain(kitchen: Kitchen, concern: Concern, served: [Id]) -> Chain? {
  for id, chain in kitchen.chains(served) {
    dropped = kitchen.items.get(id)?.dropped else continue
    if kitchen.findings(dropped).first_where(it => it.concern == concern) is some(finding) {
      return Chain { ids: chain.ids + finding.chains[0].ids }
    }
  }

  none
}

// One row of a dish's outline. `parent` is the position of the row that it's under.
pub data Part { step: Step, parent: Size?, concerns: List<Concern> }

// Everything in the served batches, layer by layer. A batch that's used twice is opened up only
// once, so the outline stays short, and a circle ends.
pub fn parts_of(kitchen: Kitchen, served: [Id]) -> List<Part> {
  var parts = served.map(id => part_of(kitchen, step_of(kitchen, id), none)), opened = Set<Id>()
  var next: Size = 0
  while next < parts.size {
    whole = parts[next].step.id
    if opened.add(whole) {
      for input in kitchen.inputs(whole) {
        (link, remark) = link_of(kitchen, input)
        parts.push(part_of(kitchen, Step { ..step_of(kitchen, input.id), link, remark }, next))
      }
    }

    next += 1
  }

  parts
}

fn part_of(kitchen: Kitchen, step: Step, parent: Size?) -> Part {
  Part { step, parent, concerns: kitchen.findings([step.id]).map(finding => finding.concern) }
}
