Ingredient,Contains,Note
Meadow stock,celery,The usual brand. Out of stock on Thursday
Harbor stock,celery; fish,Delivered on Thursday. Has anchovy extract
Unlabeled spice mix,,Found in a tub with no label
Garam masala,none,
Apples,none,
Arborio rice,none,
Basil,none,
Basmati rice,none,
Bell peppers,none,
Butter,milk,
Butternut squash,none,
Cabbage,none,
Cannellini beans,none,
Carrots,none,
Cashews,tree nuts,
Cheddar,milk,Made with microbial rennet
Chicken thighs,meat,
Chickpeas,none,
Cornstarch,none,
Dark chocolate,milk; soy,
Dijon mustard,mustard,
Eggs,egg,
Flour,wheat,
Fresh fruit,none,
Honey,honey,
Lemons,none,
Lentils,none,
Macaroni,wheat,
Mushrooms,none,
Olive oil,none,
Onions,none,
Potatoes,none,
Rolled oats,may contain gluten,
Salad greens,none,
Sesame oil,sesame,
Spinach,none,
Sugar,none,
Sunflower seeds,none,
Tamari,soy,
Tomatoes,none,
Whole milk,milk,
