2 loaves, ready to cut Sun 10:15-12:15
20% starter, water at 24C, 15 h in the fridge after shaping

Start each task at any time in its window.

Fri 21:10        Feed the starter (done)
Sat 07:30        Mix (done)
Sat 09:00        Stretch and fold (done)
Sat 10:00        Fold again (done)
Sat 15:30-16:30  Shape (20 min)
                   it should have risen by about 55%
                   shape it, and leave it on the counter
Sat 16:50-17:50  Into the fridge (5 min)
Sun 07:00-09:00  Preheat and bake (135 min)
                   preheat for 45 min, then bake 2 loads of 45 min
                   keep each loaf in the fridge until it goes in
                   let the bread cool for 1 h

At the oven it should be 89% proofed, with a pH of 4.3. No choice of times
in these windows takes it past 98%, and over 100% is overproofed.

              Flour  Water
Old starter    20 g   20 g
Feeding        80 g   80 g
Mix           900 g  620 g
Total        1000 g  720 g

Other plans that fit, by their --cold-rest:
  bulk    20% starter, water at 24C, 11 h in the fridge before shaping
