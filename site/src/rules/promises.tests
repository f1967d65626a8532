fn breakers(text: Str) -> List<Concern> {
  promise = promise_named(text)
  Concern.all.filter(concern => promise.is_broken_by(concern))
}

test "each claim is broken by just what a diner would expect" {
  expect breakers("Vegan") == [:milk, :egg, :fish, :shellfish, :unknown, :meat, :pork, :honey]
  expect breakers("vegetarian") == [:fish, :shellfish, :unknown, :meat, :pork]
  expect breakers("Gluten free") == [:wheat, :gluten, :unknown]
  expect breakers("wheat-free") == [:wheat, :gluten, :unknown]
  expect breakers("no nuts") == [:peanuts, :tree_nuts, :unknown]
  expect breakers("DF") == [:milk, :unknown]
  expect breakers("meat-free") == [:unknown, :meat, :pork]
  expect breakers("Halal") == [:unknown]
}

test "a claim reads back from its own label" {
  for promise in usual { expect promise_named(promise.label()) == promise }
  for concern in Concern.all.filter(concern => concern != :unknown) {
    expect promise_named(Promise.free_of(concern).label()) == :free_of(concern)
  }
}
