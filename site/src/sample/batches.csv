Batch,Recipe,Made,Station,Used,Left out
B-091,Vegetable broth,Wed 2:10 pm,,,
B-092,Mushroom gravy,Wed 3:00 pm,,B-091,
B-093,Minestrone,Wed 3:20 pm,,B-091,
B-094,Basil pesto,Wed 3:45 pm,,Cashews instead of Sunflower seeds,
B-095,Pesto pasta,Wed 4:30 pm,,B-094,
B-101,Vegetable broth,Thu 7:15 am,,Harbor stock instead of Meadow stock,
B-102,Mushroom gravy,Thu 8:30 am,,B-101,
B-103,Mashed potatoes,Thu 8:40 am,,,
B-104,Cheese sauce,Thu 8:50 am,,,
B-105,Slaw dressing,Thu 9:00 am,,Olive oil instead of Sesame oil,
B-106,Rice pilaf,Thu 9:10 am,Soups and sides,B-101,
B-107,Lentil shepherd's pie,Thu 9:50 am,Hot line,B-102; B-103,
B-108,Stuffed peppers,Thu 10:00 am,Hot line,B-106,
B-109,Butternut risotto,Thu 10:15 am,Hot line,B-101,
B-110,Spinach frittata,Thu 10:20 am,Hot line,B-095,
B-111,Chana masala,Thu 10:25 am,Hot line,Unlabeled spice mix instead of Garam masala,
B-112,Lemon roast chicken,Thu 10:30 am,Hot line,,
B-113,Mac and cheese,Thu 10:35 am,Hot line,B-104,
B-114,Minestrone,Thu 10:40 am,Soups and sides,B-101,
B-115,Crunchy slaw,Thu 10:45 am,Soups and sides,B-105,
B-116,Garden salad,Thu 10:50 am,Soups and sides,,
B-117,Apple crumble,Thu 10:55 am,Desserts,,
B-118,Brownies,Thu 11:00 am,Desserts,,
B-119,Fresh fruit,Thu 11:05 am,Desserts,,
