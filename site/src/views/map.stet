// Draws a flow from left to right, with a button for each node.
import ../desk
import ../focus
import ../rules/flow { Edge, Flow, Node, dish_from }
import ../rules/phrases
import ./symbols { StatusIcon }

// These are in pixels.
const node_width = 212
const node_height = 74
const column_gap = 112
const half_row = 47

fn left_of(node: Node) -> Int { node.column * (node_width + column_gap) }
fn top_of(node: Node) -> Int { node.row * half_row }
fn middle_of(node: Node) -> Int { top_of(node) + node_height / 2 }

fn curve(map: Flow, edge: Edge) -> Text {
  (from, to) = (map.nodes[edge.from], map.nodes[edge.to])
  (start, end) = (left_of(from) + node_width, left_of(to))
  (first, last, bend) = (middle_of(from), middle_of(to), column_gap / 2)
  "M {start} {first} C {start + bend} {first}, {end - bend} {last}, {end} {last}"
}

pub view FlowMap(map: Flow) {
  live width = (map.nodes.map(node => left_of(node)).max() else 0) + node_width
  live height = (map.nodes.map(node => top_of(node)).max() else 0) + node_height

  <div class="window">
    <div class="map" style.width="{@width}px" style.height="{@height}px">
      <svg width={@width} height={@height} aria-hidden="true">
        for at, edge in map.edges key at { <path class="pipe" d={curve(map, edge)}/> }
        for at, edge in map.edges key at {
          <path class="stream" class.departure={edge.link.is_departure} d={curve(map, edge)}/>
        }
      </svg>

      // A node comes just before all that hangs from it, which is how a phone lists them.
      for at, node in map.nodes.sorted_by(node => (node.top, node.column)) key node.step.id {
        <Stop node={node} is_start={at == 0}/>
      }
    </div>
  </div>
}

// A dish on the line opens beside its card. Anything else is followed in its turn.
view Stop(node: Node, is_start: Bool) {
  live served = dish_from(desk.check, node.step.id)

  <div
    class="stop"
    style.--column={node.column}
    style.left="{left_of(node)}px"
    style.top="{top_of(node)}px"
    style.width="{node_width}px"
    style.height="{node_height}px"
  >
    if not node.remarks.is_empty() {
      <em style.width="{column_gap}px">{node.remarks.join("; ")}</em>
    }
    <button
      class="plain node"
      class.start={is_start}
      title={node.step.name}
      data-status={@served.map(review => Text(review.status().name))}
      on.click={
        if @served is some(review) {
          focus.show_place(:dish(review.dish.id))
        } else {
          focus.follow(node.step.id)
        }
      }
    >
      <b>{node.step.name}</b>
      if not node.step.detail.is_empty() { <small>{node.step.detail}</small> }
      if @served is some(review) {
        <span><StatusIcon status={review.status()}/>{phrases.status_text(review)}</span>
      }
    </button>
  </div>
}
