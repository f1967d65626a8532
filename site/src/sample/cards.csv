Card,Station,Contains,Claims
Lentil Shepherd's Pie,Hot line,soy; celery,Vegan; Gluten-free
Vegan Stuffed Peppers,Hot line,celery,Gluten-free; Nut-free
Butternut Risotto,Hot line,milk; celery,Vegetarian; Gluten-free
Spinach Frittata,Hot line,milk; egg,Vegetarian; Gluten-free; Nut-free
Chana Masala,Hot line,none,Vegan; Gluten-free; Nut-free
Lemon Roast Chicken,Hot line,none,Gluten-free; Dairy-free
Baked Mac & Cheese,Hot line,milk; wheat; mustard,Vegetarian
Rice Pilaf,Soups and sides,celery,Vegan; Gluten-free
Minestrone,Soups and sides,wheat; celery,Vegan
Clam Chowder,Soups and sides,milk; shellfish; wheat,
Crunchy Slaw,Soups and sides,soy; sesame,Vegetarian; Dairy-free
Garden Salad,Soups and sides,none,Vegan; Gluten-free; Nut-free
Brownies,Desserts,milk; egg; wheat; soy,Vegetarian
Fresh Fruit,Desserts,none,Vegan; Gluten-free
