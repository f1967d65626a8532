// A map of everything that one ingredient or batch went into.
import ./day { Check }
import ./explain { Link, Step, link_of, step_of }
import ./kitchen { Id, Input, Item, Kitchen }
import ./review { Review }

// `row` counts half rows, so that a node can sit midway between two that it went into.
// `top` is the first whole row of its branch. `remarks` say how the nodes before it got into it.
pub data Node { step: Step, column: Int, row: Int, top: Int, remarks: List<Text> = [] }

// `from` and `to` are positions among the nodes.
pub data Edge { from: Size, to: Size, link: Link }

// The first node is the one that's being followed.
pub data Flow { nodes: List<Node>, edges: List<Edge> }

// With every link turned round, the search that finds what's in a dish finds what a thing went
// into.
fn reversed(kitchen: Kitchen) -> Kitchen {
  var items = Map<Id, Item>()
  for id, item in kitchen.items {
    for input in item.inputs {
      items.get_or_insert(input.id, Item { name: "" }).inputs.push(Input { id })
    }
  }

  Kitchen { items }
}

// A node hangs from the input that's furthest along, and takes a row for each tip under it.
data Branch { id: Id, parent: Size?, column: Int, tips: Int = 0 }

// Puts each item after all that went into it, unless they form a circle.
fn branches_of(kitchen: Kitchen, start: Id) -> List<Branch> {
  var waiting = reversed(kitchen).chains([start]).keys().filter(id => id != start)
  var unplaced = Set.of(waiting), positions = Map<Id, Size>()
  var branches: List<Branch> = [Branch { id: start, parent: none, column: 0 }]
  positions[start] = 0

  while not waiting.is_empty() {
    ready = waiting.find_where(id => kitchen.inputs(id).all(input => not unplaced.has(input.id)))
    id = waiting.remove(ready else 0)
    parent = kitchen.inputs(id)
        .filter_map(input => positions.get(input.id))
        .max_by(at => branches[at].column)
      else panic("the search reached this item from an earlier one")

    unplaced.swap_remove(id)
    positions[id] = branches.size
    branches.push(Branch { id, parent, column: branches[parent].column + 1 })
  }

  for at in reverse 0..branches.size {
    branches[at].tips = max(branches[at].tips, 1)
    if branches[at].parent is some(parent) { branches[parent].tips += branches[at].tips }
  }

  branches
}

fn nodes_of(kitchen: Kitchen, start: Id) -> List<Node> {
  var nodes = List<Node>(), free_rows = List<Int>()
  for branch in branches_of(kitchen, start) {
    var top = 0
    if branch.parent is some(parent) {
      top = free_rows[parent]
      free_rows[parent] += branch.tips
    }

    free_rows.push(top)
    row = 2 * top + branch.tips - 1
    nodes.push(Node { step: step_of(kitchen, branch.id), column: branch.column, row, top })
  }

  nodes
}

// A line that skipped a column would pass behind a node, and seem to go into it. So such a link is
// put in words instead.
pub fn flow_from(kitchen: Kitchen, start: Id) -> Flow {
  var nodes = nodes_of(kitchen, start), edges = List<Edge>()
  for to in 0..nodes.size {
    for input in kitchen.inputs(nodes[to].step.id) {
      from = nodes.find_where(other => other.step.id == input.id) else continue
      (link, how) = link_of(kitchen, input)
      is_drawn = nodes[from].column + 1 == nodes[to].column
      if is_drawn { edges.push(Edge { from, to, link }) }

      remark: Text = if is_drawn { how } else { "and {nodes[from].step.name} directly" }
      if not remark.is_empty() and not nodes[to].remarks.has(remark) {
        nodes[to].remarks.push(remark)
      }
    }
  }

  Flow { nodes, edges }
}

// The dish that a batch is served as. If there are several, it's the one in most need of attention.
pub fn dish_from(check: Check, id: Id) -> Review? {
  check.reviews.filter(review => review.served().has(id)).min_by(review => Int(review.status()))
}

// How many dishes on the line have any of the flow in them.
pub fn Flow.dishes_reached(self, check: Check) -> Int {
  ids = Set.of(@nodes.map(node => node.step.id))
  check.reviews.count(review => {
    not review.decision.is_pulled and review.served().any(id => ids.has(id))
  })
}
