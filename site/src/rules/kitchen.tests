fn kitchen_of(rows: [(Str, List<Concern>, List<Text>)]) -> Kitchen {
  var kitchen = Kitchen {}
  for (name, concerns, parts) in rows {
    inputs = parts.map(part => Input { id: :batch(part) })
    kitchen.items[:batch(name)] = Item { name, concerns, inputs }
  }

  kitchen
}

// Each chain of each finding, as in "fish: pie gravy stock".
fn trace(kitchen: Kitchen, dish: Str) -> List<Text> {
  var lines = List<Text>()
  for finding in kitchen.findings([:batch(dish)]) {
    for chain in finding.chains {
      path = chain.ids.map(id => kitchen.items.get(id)?.name else "?")
      lines.push("{finding.concern.name}: {path.join(" ")}")
    }
  }

  lines
}

test "an allergen reaches a dish through every layer, and not its neighbors" {
  kitchen = kitchen_of([
    ("stock", [:fish], []),
    ("gravy", [], ["stock"]),
    ("pie", [], ["gravy"]),
    ("salad", [], []),
  ])
  expect trace(kitchen, "pie") == ["fish: pie gravy stock"]
  expect trace(kitchen, "salad") == []
}

test "each source of an allergen has a chain, and it's the shortest" {
  kitchen = kitchen_of([
    ("butter", [:milk], []),
    ("cream", [:milk], []),
    ("roux", [], ["butter"]),
    ("sauce", [], ["roux", "cream"]),
    ("bake", [], ["sauce", "butter"]),
  ])
  expect trace(kitchen, "bake") == ["milk: bake butter", "milk: bake sauce cream"]
}

test "batches that name each other in a circle are each followed once" {
  kitchen = kitchen_of([("a", [], ["b"]), ("b", [], ["a", "egg"]), ("egg", [:egg], [])])
  expect trace(kitchen, "a") == ["egg: a b egg"]
}

test "something that isn't on record has unknown contents" {
  expect trace(kitchen_of([("soup", [], ["mystery"])]), "soup") == ["unknown: soup ?"]
}
