2 loaves, ready to cut Sun 11:15
20% starter, water at 30C, 17 h in the fridge after shaping

Start each task at any time in its window.
Be on time for: Feed the starter, Mix, Stretch and fold, Fold again, Shape, Into the fridge, Preheat and bake.

Fri 19:30  Feed the starter (10 min)
             20 g starter, 90 g flour, 90 g water at room temperature
Sat 07:30  Mix (20 min)
             all 200 g of the fed starter, 900 g flour, 18 g salt,
             620 g water at 30C
Sat 08:30  Stretch and fold (5 min)
Sat 09:30  Fold again (5 min)
Sat 14:30  Shape (20 min)
             it should have risen by about 50%
             shape it, and leave it on the counter
Sat 15:30  Into the fridge (5 min)
Sun 08:00  Preheat and bake (135 min)
             preheat for 45 min, then bake 2 loads of 45 min
             keep each loaf in the fridge until it goes in
             let the bread cool for 1 h

At the oven it should be 82% proofed, with a pH of 4.3. No choice of times
in these windows takes it past 83%, and over 100% is overproofed.

              Flour  Water
Old starter    10 g   10 g
Feeding        90 g   90 g
Mix           900 g  620 g
Total        1000 g  720 g
