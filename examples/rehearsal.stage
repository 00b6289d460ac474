speed 2                                 # metres a second
plate Bowl   at 0 0  lasts 12  spin 1   # metres right and back, and then seconds
plate Saucer at 2 0  lasts 5   spin 0.4
plate Dish   at 4 0  lasts 14  spin 0.8
