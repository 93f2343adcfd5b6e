1 loaf, ready to cut Sat 21:00
16% starter, water at 24C, no cold rest

Start each task at any time in its window.
Be on time for: Feed the starter, Mix, Stretch and fold, Fold again, Shape, Preheat and bake.

Fri 22:30  Feed the starter (10 min)
             20 g starter, 50 g flour, 50 g water at room temperature
Sat 07:30  Mix (20 min)
             all 120 g of the fed starter, 690 g flour, 16 g salt,
             470 g water at 24C
Sat 08:30  Stretch and fold (5 min)
Sat 09:30  Fold again (5 min)
Sat 15:30  Shape (20 min)
             it should have risen by about 45%
             shape it, and leave it on the counter
Sat 18:30  Preheat and bake (90 min)
             preheat for 45 min, then bake for 45 min
             let the bread cool for 1 h

At the oven it should be 83% proofed, with a pH of 4.4. No choice of times
in these windows takes it past 84%, and over 100% is overproofed.

             Flour  Water
Old starter   10 g   10 g
Feeding       50 g   50 g
Mix          690 g  470 g
Total        750 g  530 g
