import ./promises { Promise }

// Each word that names a food, and not a kind of allergen, with who has to avoid that food.
table Food  | avoided_by: List<Promise> {
  whey      | [:free_of(:milk), :vegan]
  lactose   | [:free_of(:milk), :vegan]
  anchovy   | [:free_of(:fish), :vegan, :vegetarian]
  shrimp    | [:free_of(:shellfish), :vegan, :vegetarian]
  almonds   | [:free_of(:tree_nuts)]
  cashews   | [:free_of(:tree_nuts)]
  hazelnuts | [:free_of(:tree_nuts)]
  pecans    | [:free_of(:tree_nuts)]
  walnuts   | [:free_of(:tree_nuts)]
  barley    | [:free_of(:gluten)]
  rye       | [:free_of(:gluten)]
  malt      | [:free_of(:gluten)]
  beef      | [:vegan, :vegetarian]
  chicken   | [:vegan, :vegetarian]
  lamb      | [:vegan, :vegetarian]
  turkey    | [:vegan, :vegetarian]
  bacon     | [:free_of(:pork), :vegan, :vegetarian]
  gelatin   | [:free_of(:pork), :vegan, :vegetarian]
  ham       | [:free_of(:pork), :vegan, :vegetarian]
  lard      | [:free_of(:pork), :vegan, :vegetarian]
  beer      | [:free_of(:gluten), :free_of(:alcohol)]
  wine      | [:free_of(:sulfites), :free_of(:alcohol)]
}

test "a food on a label breaks the claims of all who avoid it, and no others" {
  food = each(Food.all)
  claims =
    Concern.all.filter(it => it is not :wheat | :meat | :unknown).map(it => Promise.free_of(it))
  concerns = label_in(food.name, "").concerns
  broken = (claims + [:vegan, :vegetarian]).filter(it => concerns.any(one => it.is_broken_by(one)))
  expect broken == food.avoided_by
}
