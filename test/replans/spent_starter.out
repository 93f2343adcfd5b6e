2 loaves, ready to cut Sun 10:15-12:00
20% starter, water at 24C, 17 h in the fridge after shaping
The starter was past its peak at the mix, so the dough may rise more slowly than forecast.

Start each task at any time in its window.

Fri 19:00        Feed the starter (done)
Sat 07:30        Mix (done)
Sat 14:45        Shape (done)
Sat 15:15        Into the fridge (done)
Sun 07:00-08:45  Preheat and bake (135 min)
                   preheat for 45 min, then bake 2 loads of 45 min
                   keep each loaf in the fridge until it goes in
                   let the bread cool for 1 h

At the oven it should be 66% proofed, with a pH of 4.4. No choice of times
in these windows takes it past 68%, and over 100% is overproofed.

              Flour  Water
Old starter    20 g   20 g
Feeding        80 g   80 g
Mix           900 g  620 g
Total        1000 g  720 g
