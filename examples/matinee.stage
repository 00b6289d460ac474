# Seven plates. Positions are in metres: to the right, and then away from the audience.
speed 3.4

plate Saucer     at 4.0 0.6  lasts  7.5  spin 0.6
plate Teal Dish  at 1.9 0.2  lasts 15    spin 0.8
plate Platter    at 0.0 1.4  lasts 26    spin 1.3
plate Old Willow at 2.6 3.0  lasts 24    spin 1.0
plate Soup Bowl  at 5.6 3.0  lasts 25    spin 1.1
plate Chipped    at 6.2 0.3  lasts 12    spin 0.7
plate Charger    at 8.2 1.6  lasts 28    spin 1.2
