Recipe,Ingredients
Vegetable broth,Meadow stock; Onions; Carrots
Mushroom gravy,Vegetable broth; Mushrooms; Tamari; Cornstarch
Mashed potatoes,Potatoes; Olive oil
Rice pilaf,Basmati rice; Vegetable broth; Onions; Olive oil
Minestrone,Vegetable broth; Tomatoes; Cannellini beans; Macaroni; Carrots
Butternut risotto,Arborio rice; Vegetable broth; Butternut squash; Butter
Lentil shepherd's pie,Lentils; Mushroom gravy; Mashed potatoes; Carrots
Stuffed peppers,Bell peppers; Rice pilaf; Tomatoes
Basil pesto,Basil; Sunflower seeds; Olive oil; Lemons
Pesto pasta,Macaroni; Basil pesto
Spinach frittata,Eggs; Spinach; Cheddar; Potatoes
Chana masala,Chickpeas; Tomatoes; Onions; Garam masala
Lemon roast chicken,Chicken thighs; Lemons; Olive oil
Cheese sauce,Butter; Flour; Whole milk; Cheddar; Dijon mustard
Mac and cheese,Macaroni; Cheese sauce
Slaw dressing,Sesame oil; Tamari; Honey; Lemons
Crunchy slaw,Cabbage; Carrots; Slaw dressing
Garden salad,Salad greens; Tomatoes; Olive oil; Lemons
Apple crumble,Apples; Rolled oats; Butter; Sugar
Brownies,Dark chocolate; Butter; Eggs; Flour; Sugar
