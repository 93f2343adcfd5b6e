2 loaves, ready to cut Sun 10:15-12:00
20% starter, water at 24C, 16 h in the fridge after shaping

Start each task at any time in its window.
Be on time for: Stretch and fold, Fold again, Shape.

Fri 21:10        Feed the starter (done)
Sat 07:30        Mix (done)
Sat 11:25        Stretch and fold (5 min)
Sat 15:00-15:10  Fold again (5 min)
                   skip this if the dough has already risen by 35%
Sat 15:45        Shape (20 min)
                   it should have risen by about 50%
                   shape it, and leave it on the counter
Sat 16:45-17:00  Into the fridge (5 min)
Sun 07:00-08:45  Preheat and bake (135 min)
                   preheat for 45 min, then bake 2 loads of 45 min
                   keep each loaf in the fridge until it goes in
                   let the bread cool for 1 h

At the oven it should be 81% proofed, with a pH of 4.3. No choice of times
in these windows takes it past 85%, and over 100% is overproofed.

              Flour  Water
Old starter    20 g   20 g
Feeding        80 g   80 g
Mix           900 g  620 g
Total        1000 g  720 g
