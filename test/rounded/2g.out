1 loaf, ready to cut Sun 10:30
15% starter, water at 24C, 15 h in the fridge after shaping

Start each task at any time in its window.
Be on time for: Feed the starter, Mix, Stretch and fold, Fold again, Shape, Into the fridge, Preheat and bake.

Fri 18:30  Feed the starter (10 min)
             4 g starter, 40 g flour, 40 g water at room temperature
Sat 07:30  Mix (20 min)
             all 84 g of the fed starter, 508 g flour, 11 g salt,
             348 g water at 24C
Sat 08:30  Stretch and fold (5 min)
Sat 09:30  Fold again (5 min)
Sat 16:30  Shape (20 min)
             it should have risen by about 55%
             shape it, and leave it on the counter
Sat 17:30  Into the fridge (5 min)
Sun 08:00  Preheat and bake (90 min)
             preheat for 45 min, then bake for 45 min
             keep each loaf in the fridge until it goes in
             let the bread cool for 1 h

At the oven it should be 86% proofed, with a pH of 4.3. No choice of times
in these windows takes it past 87%, and over 100% is overproofed.

             Flour  Water
Old starter    2 g    2 g
Feeding       40 g   40 g
Mix          508 g  348 g
Total        550 g  390 g
