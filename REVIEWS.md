# Reviews

## 2027-01-08, of c1c649f
**No bug was found.** One part of the `weigh to` ticket isn't met, since it conflicts with SPEC.md. It's the first question below.

### What was tried
- About 2,900 generated bakers, in 7,500 runs, with small recipes, stiff and liquid starters, steps of 1 g to 50 g, C and F, and up to a week's notice. Those who got a plan replanned after each task, on time or not. Each timetable was baked by a copy of the model in another language, at the ends of its windows and at odd minutes inside them. None touched a blocked period, overproofed, had an unripe starter or weighed more or less than its recipe. Every rounded feeding was in whole steps, and nobody who kept to a timetable was refused.
- About 1,950 plans for kitchens that swing between 12C and 34C, looking inside the windows for the times that leave the dough least risen. None was short.
- About 840 week-long plans and replans in cool kitchens, of which the slowest took 14 s. Also a kitchen reading for every minute, 5,000 `busy` lines and the largest recipe.
- Odd files: CR LF, a byte-order mark, tabs, capitals, non-breaking spaces, en dashes, a file given twice or cut short, the command's own output, bad steps and huge numbers. Also a link, a pipe, a folder and a full disk.

### For the owner to decide
These are gaps that README.md or NOTES.md names, and that could hurt a baker. Each starts from the file that `--example` prints.

1. **The mix isn't rounded, though the ticket asks for it.** Add `weigh to 5g`, and run with `--cold-rest skip`. After a feeding of 15 g, 15 g and 15 g, the mix is 977 g of flour and 698 g of water, so the baker still has to guess. The ticket would give 975 g and 700 g, but those total 998 g and 722 g, and SPEC.md wants exact totals. It happens in a replan too: after `did feed Fri 21:10 with 35g starter 80g flour 80g water`, with `start Sat 07:00`, the mix is 902 g and 623 g. Which rule should give way?
2. **A large step can give far more starter than the usual 5% to 40%,** and only the summary's percentage shows it. With `weigh to 50g`, 250 g of flour, 175 g of water and 5 g of salt, it's 60%. With 120 g, 78 g and 2 g, it's 125%, and the mix has 3 g of water, which is less than one step. Should such a plan be refused, or come with a warning?
3. **A spent starter is forecast as livelier than a ripe one.** Take `start Sat 08:00` and `did mix Sat 07:30 with water at 24C`, after a feeding of 40 g, 80 g and 80 g. If it was fed on Fri 21:10, shaping is at 15:15-16:15. If it was fed on Mon 21:10 and left out for over four days, shaping is earlier, at 15:00-15:25, with no warning. A real dough would probably be much slower. Should a replan warn when the starter was far past its peak?

Two more were tried, which the owner has already settled. If the clocks go back, the example's `--cold-rest skip` plan can reach 114% proof, where it promises at most 100%. And raising both `kitchen` lines by 3C in the README's replan warms the hours gone by too, and turns its plan into a refusal.

### A note on NOTES.md
It says that a dough that's overproofed by `start` is said to be so, "whatever else stands in the way". If `ready` has passed too, the command says only that, as the ticket for replans asked.
