2 loaves, ready to cut Sun 10:15-12:00
20% starter, water at 77F, 15 h in the fridge after shaping

Start each task at any time in its window.

Fri 23:20        Feed the starter (done)
Sat 08:40        Mix (done)
Sat 08:55        Stretch and fold (done)
Sat 16:40        Shape (done)
Sat 17:50        Into the fridge (done)
Sun 07:00-08:45  Preheat and bake (135 min)
                   preheat for 45 min, then bake 2 loads of 45 min
                   keep each loaf in the fridge until it goes in
                   let the bread cool for 1 h

At the oven it should be 75% proofed, with a pH of 4.3. No choice of times
in these windows takes it past 77%, and over 100% is overproofed.

              Flour  Water
Old starter    20 g   20 g
Feeding        80 g   80 g
Mix           900 g  620 g
Total        1000 g  720 g
