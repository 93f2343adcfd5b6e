12 loaves, ready to cut Sun 20:45-22:45
20% starter, water at 24C, 48 h in the fridge after shaping

Start each task at any time in its window.

Wed 10:00        Feed the starter (done)
Thu 08:30-09:30  Mix (20 min)
                   all 1200 g of the fed starter, 5400 g flour, 120 g salt,
                   3720 g water at 24C
Thu 10:15-10:45  Stretch and fold (5 min)
Thu 11:15-11:45  Fold again (5 min)
Fri 07:00-08:00  Shape (20 min)
                   it should have risen by about 55%
                   shape it, and leave it on the counter
Fri 11:00-12:00  Into the fridge (5 min)
Sun 10:00-12:00  Preheat and bake (585 min)
                   preheat for 45 min, then bake 12 loads of 45 min
                   keep each loaf in the fridge until it goes in
                   let the bread cool for 1 h

At the oven it should be 84% proofed, with a pH of 4.2. No choice of times
in these windows takes it past 90%, and over 100% is overproofed.

              Flour   Water
Old starter   200 g   200 g
Feeding       400 g   400 g
Mix          5400 g  3720 g
Total        6000 g  4320 g
