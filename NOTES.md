# Notes

## Open questions about the spec
None.

## Rules that must always hold
1. I'm never asked to do anything while I'm busy or asleep, wherever in its window I start it.
2. The stages keep their order, whichever times I pick from the windows. What's left has its waits, including the one after the last task that I did.
3. The flour and the water that I weigh out add up to my recipe, to the gram, whatever the starter share and whatever I fed it.
4. I'm never offered a plan that's predicted to overproof, whichever times I pick from the windows, even if nothing else fits. That goes for every oven load, and for the weights and the water temperature as I'm told to measure them.
5. I'm asked to do nothing before `start`, and the bread is ready when I asked for it.
6. What I've done is never moved, changed or asked for again, and the forecast is for the dough that I really made.
7. If I've kept to a timetable, and replan after the feeding and before its next window closes with nothing else changed, I still get a plan.
8. With `weigh to`, the old starter that I'm told to weigh is always a whole number of steps, and at least one.
9. A time of overproofing that's a day or more ahead always says how far ahead it is.
10. I never lose a plan for the sake of speed.

## Other rules that a user would notice
- A recipe's flour and water include what's in the starter.
- `ready` means the first such period that ends after the done feeding, or after `start` if there's none, even if it has already begun. Blocked periods repeat weekly, and hours that end before they begin run into the next day.
- By default there's one loaf, the oven holds every loaf, and the fridge is at 4C.
- The kitchen changes steadily from each reading to the next, and every day is alike. Output uses the scale of the last `kitchen` line.
- Temperatures outside 0C to 38C are refused, since the model doesn't cover them. So are recipe weights over a tonne, and timed rises over a week.
- The starter is as wet as the feeding in its timed rise, and is taken to be as lively when it's fed as it was then.
- Salt slows the dough. The kind of flour counts only through the timed rise, and the amount of water only through the heat that it holds.
- The search tries starter at 5% to 40% of the flour, feedings from 1:1:1 to 1:10:10 (or as wet as the starter is), water at 12C to 36C (or the nearest whole degrees F), and at most one cold rest, of 3 hours or more and with no upper limit.
- It tries waits of over 48 hours between tasks only if no shorter plan with that kind of cold rest fits.
- All of the bake is hands-on: 45 minutes to preheat, and 45 for each load. The hour of cooling isn't.
- A refusal blames overproofing only if there's time for every task with a dough that overproofs. If the dough can't be ready by its last chance, it says that instead.
- The starter has doubled and isn't past its peak at the mix, the dough has risen by 35% before shaping, and a loaf is at least 65% proofed and has regained some gas before it's baked. A mix or a shaping that's done is exempt.
- Of the safe plans, it prefers wide windows, a loaf that's about 82% proofed, and ordinary amounts of starter and warmth. Windows stop at two hours for feeding and baking, half an hour for folds and an hour for the rest. A plan is offered however narrow its windows are.
- A fold that's still to come says to skip it if the dough has already risen by 35%, if the forecast has it risen that far with every task in the middle of its window. That changes no times.

### Weighing in steps
- Each feeding is worked out in whole grams and then rounded. It isn't tried unless each row of the totals has a gram of flour and of water, both before and after that. If that leaves no feeding, the refusal names the step.
- The preference for an ordinary amount of starter goes by the share before rounding. The summary and the list of other plans show the share after it, to the nearest percent, halves up.

### Replans
- A `did` line's time is when the task began, and is the latest such time at or before `start`. It can be any minute, but windows begin and end on five-minute marks.
- By their times, the done tasks have to be how one of the three orders begins, though folds may be missing, and no two may share a time. The weights have to leave a gram of flour and of water in each row of the totals. Otherwise it exits with 2 and names a `did` line.
- A `--cold-rest` that the done tasks rule out exits with 2, even if `ready` has passed.
- Folds that aren't done are dropped if the dough is shaped, is chilled, or has risen by 35% at `start`. A single `did fold` is the first fold.
- A done task shows its time, its title and `(done)`. The summary shows the starter's share to the nearest percent, halves up, and the water to the nearest degree, though the forecast uses both as they were given.
- If the mix is done, and the starter was past its peak then by the limit for a mix that's still to come, the timetable's third line says so. So does a refusal, after its advice, unless `ready` has passed.
- If the usual search finds no replan with some kind of cold rest, every five-minute mark is tried for each task that's left. Even with many oven loads, the answer comes within ten seconds on four cores.
- If `ready` ends at or before `start`, it exits with 1 and says only to check `start`, even of an overproofed dough.
- Otherwise a dough that's overproofed by `start` is said to be so, whatever else stands in the way.
- A refusal never advises an earlier `start`, and suggests another spot in one case only. If there isn't time to rise, and at `start` the dough is in the fridge, unshaped and risen by under 35% or shaped and under 65% proofed, it adds that the dough would rise faster on the counter. That comes just after the advice, and before any warning about the starter.
- If the dough is mixed, a refusal ends with the first five-minute mark at which the dough is overproofed if it's left where it is, unless that's over a week after `start`. From 24 hours after `start` on, it adds how many hours that is, to the nearest, halves up.
