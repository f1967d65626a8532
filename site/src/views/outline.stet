// Everything that's in a dish, as a tree.
import extra/tree_view
import extra/viewers/trees
import ../desk
import ../rules/explain { Part, parts_of }
import ../rules/review { Review }

pub view Outline(review: Review) {
  <section>
    <h3 class="eyebrow">"Everything in it"</h3>
    <Tree key={review.served_tags().map(tag => tag.text()).join(" ")} review={review}/>
  </section>
}

view Tree(review: Review) {
  live parts = parts_of(desk.check.kitchen, review.served())
  live outline = trees.from_records(
    List.filled_by(@parts.size, at => at),
    at => trees.Item { id: "{at}", label: @parts[at].step.name, starts_open: true },
    at => @parts[at].parent.map(parent => "{parent}"),
  )
  live tree = tree_view.tree(@outline)

  <tree_view.Rows tree={@tree} label="Everything in {review.dish.name}" class="tree">
    view row(row) {
      <tree_view.TreeRow tree={@tree} row={row}>
        if row.id.to_int() is some(at) and @parts.get(at) is some(part) {
          <Label part={part} review={review}/>
        }
      </tree_view.TreeRow>
    }
  </tree_view.Rows>
}

view Label(part: Part, review: Review) {
  <span class="part">
    <span>{part.step.name}</span>
    if not part.step.detail.is_empty() { <small>{part.step.detail}</small> }
    if not part.step.remark.is_empty() { <em>{part.step.remark}</em> }
    for concern in part.concerns {
      <span class="badge" class.danger={review.warns_of(concern)}>{concern.label}</span>
    }
  </span>
}
