import ../sample/sample
import ./cooking { kitchen_of }
import ./day { Day }
import ./records { Batch, Tag }

test "the new stock goes into a broth, and that into four preparations" {
  flow = flow_from(kitchen_of(sample.records()), :ingredient("harbor stock"))
  expect flow.nodes.map(node => "{node.step.name} {node.column},{node.row}") == [
    "Harbor stock 0,3",
    "Vegetable broth 1,3",
    "Mushroom gravy 2,0",
    "Rice pilaf 2,2",
    "Butternut risotto 2,4",
    "Minestrone 2,6",
    "Lentil shepherd's pie 3,0",
    "Stuffed peppers 3,2",
  ]
  expect flow.edges.map(edge => "{edge.from}{edge.to}")
    == ["01", "12", "13", "14", "15", "26", "37"]
}

test "a link that would skip a column is put in words" {
  flow = flow_from(kitchen_of(sample.records()), :ingredient("carrots"))
  pie = flow.nodes.find_where(node => node.step.detail == "B-107") else panic("the pie has carrots")
  expect flow.nodes[pie].remarks == ["and Carrots directly"]
  expect flow.edges.filter(edge => edge.to == pie).map(edge => flow.nodes[edge.from].step.detail)
    == ["B-102"]
}

test "a batch that's served at two stations is shown by the one that's worse off" {
  var day = Day { records: sample.records() }
  day.records.batches.push(Batch { number: "X", recipe: "Brownies", station: "Cafe" })
  day.serve(day.check().reviews[14].dish, Tag { number: "B-118" })
  expect dish_from(day.check(), :batch("b-118"))?.dish.station == "Cafe"
}

type Few = Int where 0 <= it < 7

test "a map has just what the item went into, and no two nodes overlap" (links: List<(Few, Few)>) {
  var kitchen = Kitchen {}
  for (part, whole) in links {
    edit item = kitchen.items.get_or_insert(:batch("{whole}"), Item { name: "{whole}" })
    item.inputs.push(Input { id: :batch("{part}") })
  }

  nodes = flow_from(kitchen, :batch("0")).nodes
  for number in 0..7 {
    id = Id.batch("{number}")
    has_it = kitchen.chains([id]).has(:batch("0"))
    expect nodes.count(node => node.step.id == id) == if has_it { 1 } else { 0 }
  }

  for node in nodes {
    expect nodes.count(it => it.column == node.column and (it.row - node.row).abs() < 2) == 1
  }
}
