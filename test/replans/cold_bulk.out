2 loaves, ready to cut Mon 13:30-14:00
20% starter, water at 24C, 11 h in the fridge before shaping

Start each task at any time in its window.

Sun 07:00        Feed the starter (done)
Sun 13:00        Mix (done)
Sun 13:45        Stretch and fold (done)
Sun 14:30        Fold again (done)
Sun 20:00        Into the fridge (done)
Mon 07:00-07:30  Shape (20 min)
                   it should have risen by about 60%
                   shape it straight from the fridge, and leave it on the counter
Mon 11:00-11:30  Preheat and bake (90 min)
                   preheat for 45 min, then bake for 45 min
                   let the bread cool for 1 h

At the oven it should be 70% proofed, with a pH of 4.4. No choice of times
in these windows takes it past 76%, and over 100% is overproofed.

              Flour  Water
Old starter    20 g   20 g
Feeding        80 g   80 g
Mix           900 g  620 g
Total        1000 g  720 g
