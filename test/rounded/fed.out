2 loaves, ready to cut Sat 18:00-18:15
22% starter, water at 36C, no cold rest

Start each task at any time in its window.
Be on time for: Stretch and fold, Fold again.

Fri 22:15        Feed the starter (done)
Sat 07:00-07:15  Mix (20 min)
                   all 215 g of the fed starter, 890 g flour, 20 g salt,
                   615 g water at 36C
Sat 08:00-08:10  Stretch and fold (5 min)
Sat 08:45-08:55  Fold again (5 min)
Sat 13:15-13:30  Shape (20 min)
                   it should have risen by about 45%
                   shape it, and leave it on the counter
Sat 15:30-15:45  Preheat and bake (90 min)
                   preheat for 45 min, then bake for 45 min
                   let the bread cool for 1 h

At the oven it should be 67% proofed, with a pH of 4.5. No choice of times
in these windows takes it past 71%, and over 100% is overproofed.

              Flour  Water
Old starter    17 g   17 g
Feeding        93 g   88 g
Mix           890 g  615 g
Total        1000 g  720 g
