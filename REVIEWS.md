# Reviews

## 2027-01-08, of c1c649f
**No bug was found.** One part of the `weigh to` ticket isn't met, since it conflicts with SPEC.md. It's the first question below.

### What was tried
- About 2,900 generated bakers, in 7,500 runs, with small recipes, stiff and liquid starters, steps of 1 g to 50 g, C and F, and up to a week's notice. Those who got a plan replanned after each task, on time or not. Each timetable was baked by a copy of the model in another language, at the ends of its windows and at odd minutes inside them. None touched a blocked period, overproofed, had an unripe starter or weighed more or less than its recipe. Every rounded feeding was in whole steps, and nobody who kept to a timetable was refused.
- About 1,950 plans for kitchens that swing between 12C and 34C, looking inside the windows for the times that leave the dough least risen. None was short.
- About 840 week-long plans and replans in cool kitchens, of which the slowest took 14 s. Also a kitchen reading for every minute, 5,000 `busy` lines and the largest recipe.
- Odd files: CR LF, a byte-order mark, tabs, capitals, non-breaking spaces, en dashes, a file given twice or cut short, the command's own output, bad steps and huge numbers. Also a link, a pipe, a folder and a full disk.

### For the owner to decide
These are gaps that README.md or NOTES.md names, and that could hurt a baker. Each starts from the file that `--example` prints.

1. **The mix isn't rounded, though the ticket asks for it.** Add `weigh to 5g`, and run with `--cold-rest skip`. After a feeding of 15 g, 15 g and 15 g, the mix is 977 g of flour and 698 g of water, so the baker still has to guess. The ticket would give 975 g and 700 g, but those total 998 g and 722 g, and SPEC.md wants exact totals. It happens in a replan too: after `did feed Fri 21:10 with 35g starter 80g flour 80g water`, with `start Sat 07:00`, the mix is 902 g and 623 g. Which rule should give way?
2. **A large step can give far more starter than the usual 5% to 40%,** and only the summary's percentage shows it. With `weigh to 50g`, 250 g of flour, 175 g of water and 5 g of salt, it's 60%. With 120 g, 78 g and 2 g, it's 125%, and the mix has 3 g of water, which is less than one step. Should such a plan be refused, or come with a warning?
3. **A spent starter is forecast as livelier than a ripe one.** Take `start Sat 08:00` and `did mix Sat 07:30 with water at 24C`, after a feeding of 40 g, 80 g and 80 g. If it was fed on Fri 21:10, shaping is at 15:15-16:15. If it was fed on Mon 21:10 and left out for over four days, shaping is earlier, at 15:00-15:25, with no warning. A real dough would probably be much slower. Should a replan warn when the starter was far past its peak?

Two more were tried, which the owner has already settled. If the clocks go back, the example's `--cold-rest skip` plan can reach 114% proof, where it promises at most 100%. And raising both `kitchen` lines by 3C in the README's replan warms the hours gone by too, and turns its plan into a refusal.

### A note on NOTES.md
It says that a dough that's overproofed by `start` is said to be so, "whatever else stands in the way". If `ready` has passed too, the command says only that, as the ticket for replans asked.

## 2027-01-08, of 7837f24
**One bug was found: a replan with many oven loads can take minutes.** No wrong timetable was found.

### The bug
Times are for the built program, on four cores with nothing else running. Run this file with no options:

    flour 1000g
    water 720g
    salt 20g
    loaves 16
    oven holds 1
    starter doubled in 8h at 22C fed 1:1:1
    kitchen 14C
    fridge 4C
    start Sun 21:05
    ready Sat
    asleep 23:00-07:00
    busy Sun 11:00-12:00
    did feed Sun 13:05 with 20g starter 20g flour 20g water

**The right answer** is a timetable within seconds. `--cold-rest shaped` finds the same plan in 0.2 s, and without the `did` line the whole bake is planned in 10 s. **The program** printed nothing for 4.5 minutes (15 minutes of processor time), and then gave that plan, with no others.

It also happens with loaves of an ordinary size, to a baker who has kept to the timetable. With `start Mon 18:00` and no `did` line, the next file is planned in 10 s, and asks for this very feeding. As it stands, it takes 61 s (4 minutes of processor time) to print, byte for byte, what `--cold-rest shaped` prints in 0.1 s.

    flour 6000g
    water 4320g
    salt 120g
    loaves 12
    oven holds 1
    starter doubled in 12h at 22C fed 1:2:2
    kitchen 17C
    fridge 4C
    start Wed 10:00
    ready Sun
    asleep 23:00-07:00
    did feed Wed 10:00 with 400g starter 400g flour 400g water

The slowest took 7.8 minutes, against 0.3 s with `--cold-rest shaped`. It's the first file with no `asleep` or `busy` line, and with `loaves 12`, `starter doubled in 6h at 24C fed 1:2:1`, `kitchen 11C at 05:00`, `kitchen 16C at 16:00`, `fridge 2C`, `start Fri 17:50`, `ready Thu 21:00-00:00` and the feeding at Fri 17:20.

It's milder with fewer loads. Take the file that `--example` prints, with no `busy` lines, `loaves 6`, a starter that doubled in 8h and `ready Mon`. It's planned in 2 s, and replanning just after its feeding took 19 s, with another run going on beside it.

### What was tried
- About 1,200 replans with only the feeding done, 1 to 16 loads, slow starters, fridges from 0C to 12C and up to six days to go. None crashed. Run three at a time, 18 were stopped at 40 s, and all of those had four loads or more.
- About 3,000 `--hourly` tables, whose rows, labels and figures agreed with their timetables. For 700 requests, the list of other plans agreed with what each `--cold-rest` gives.
- About 2,700 plans, replans and refusals, moved to other weekdays and across Sunday night. Only the days' names changed.
- About 1,300 refusals, each tried again three times with one more `busy` line. None turned into a plan.
- Jagged kitchen logs with a reading every 5 to 30 minutes (2 s at worst), a dough that's chilled too soon, a `did feed` just after `start`, and a `ready` that has begun.

### For the owner to decide
Each starts from the file that `--example` prints, with `start Sat 11:25`, `did feed Fri 21:10 with 40g starter 80g flour 80g water` and `did mix Sat 07:30 with water at 24C`.

1. **A time next week can read as one that's gone by.** Add `did shape Sat 11:00` and `did chill Sat 11:20`. The refusal ends "the dough passes 100% proof at Sat 00:30", which means next Saturday. The same words are used for a time that has passed, so a baker could throw good dough away. Should it say "next Sat"?
2. **A dough that's chilled too soon is never taken out to finish rising.** Add only `did chill Sat 11:20`, and set `fridge 3C`. It's refused, as "There isn't time for the dough to rise", though Sunday's bread is a day off and the baker is free from 15:00 to 19:30. In every plan, the bulk leaves the fridge only to be shaped. Should a replan offer time on the counter, or the refusal suggest it?
