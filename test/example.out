2 loaves, ready to cut Sun 10:15-12:00
20% starter, water at 24C, 15 h in the fridge after shaping

Start each task at any time in its window.

Fri 20:30-22:30  Feed the starter (10 min)
                   40 g starter, 80 g flour, 80 g water at room temperature
Sat 07:00-08:00  Mix (20 min)
                   all 200 g of the fed starter, 900 g flour, 20 g salt,
                   620 g water at 24C
Sat 08:45-09:15  Stretch and fold (5 min)
Sat 09:45-10:15  Fold again (5 min)
Sat 15:30-16:30  Shape (20 min)
                   it should have risen by about 55%
                   shape it, and leave it on the counter
Sat 16:50-17:30  Into the fridge (5 min)
Sun 07:00-08:45  Preheat and bake (135 min)
                   preheat for 45 min, then bake 2 loads of 45 min
                   keep each loaf in the fridge until it goes in
                   let the bread cool for 1 h

At the oven it should be 85% proofed, with a pH of 4.3. No choice of times
in these windows takes it past 100%, and over 100% is overproofed.

              Flour  Water
Old starter    20 g   20 g
Feeding        80 g   80 g
Mix           900 g  620 g
Total        1000 g  720 g

Other plans that fit, by their --cold-rest:
  skip    5% starter, water at 24C, no cold rest
  bulk    10% starter, water at 36C, 11 h in the fridge before shaping
