# Notes

## Rules that must always hold
1. I'm never asked to do anything before `start`, or while I'm busy or asleep, wherever in its window I start it.
2. The stages keep their order, whichever times I pick from the windows. What's left has its waits, including the one after the last task that I did.
3. The flour and the water that I weigh out add up to my recipe, to the gram, whatever the starter share and whatever I fed it.
4. I'm never offered a plan that's predicted to overproof, whichever times I pick from the windows, even if nothing else fits. That goes for every oven load, and for the weights and the water temperature as I'm told to measure them.
5. The bread is ready when I asked for it.
6. What I've done is never moved, changed or asked for again, and the forecast is for the dough that I really made.
7. If I've kept to a timetable, and replan after the feeding and before its next window closes with nothing else changed, I still get a plan.
8. With `weigh to`, the old starter that I'm told to weigh is always a whole number of steps, and at least one.
9. A time of overproofing that's a day or more ahead always says how far ahead it is.
10. I never lose a plan for the sake of speed.

## Other rules that a user would notice
These are the ones that neither SPEC.md nor README.md gives.

### The file
- `ready` may be a period that has already begun. Blocked periods repeat weekly, and hours that end before they begin run into the next day.
- The kitchen changes steadily from each reading to the next, and every day is alike. Output uses the scale of the last `kitchen` line.
- Temperatures outside 0C to 38C are refused, since the model doesn't cover them. So are recipe weights over a tonne, and timed rises over a week.
- By their times, the done tasks have to be how a bake begins, with either kind of cold rest or none. Folds may be missing, and a single `did fold` is the first. No two tasks may share a time. Otherwise it exits with 2 and names a `did` line.
- A `--cold-rest` that the done tasks rule out exits with 2, even if `ready` has passed.

### The dough
- The starter is taken to be as lively when it's fed as it was in its timed rise.
- Salt slows the dough. The kind of flour counts only through the timed rise, and the amount of water only through the heat that it holds.
- A dough has risen enough to shape at 35%. A loaf is at least 65% proofed, and has regained some gas, before it's baked. A shaping that's done is exempt.
- Each row of the totals needs a gram of flour and of water. A feeding is worked out in whole grams and then rounded, and isn't tried unless that's so both before and after. If `weigh to` leaves no feeding, the refusal names the step. A `did feed` that falls short exits with 2, and its line is named.

### Choosing a plan
- The search tries starter at 5% to 40% of the flour, feedings from 1:1:1 to 1:10:10 (or as wet as the starter is), water at 12C to 36C (or the nearest whole degrees F), and at most one cold rest, of 3 hours or more and with no upper limit.
- It tries waits of over 48 hours between tasks, and after that a replan's every five-minute mark, only if it has found no plan with that kind of cold rest. Even with many oven loads, a replan is answered within ten seconds on four cores.
- All of the bake is hands-on: 45 minutes to preheat, and 45 for each load. The hour of cooling isn't.
- Of the safe plans, it prefers wide windows, a loaf that's about 82% proofed, and ordinary amounts of warmth and of starter, going by the share before rounding.
- Windows begin and end on five-minute marks, though a `did` time can be any minute. They stop at two hours for feeding and baking, half an hour for folds and an hour for the rest. A plan is offered however narrow its windows are.

### The timetable
- The summary and the list of other plans show the share of starter that's really weighed, to the nearest percent, halves up, and the water to the nearest degree. The forecast doesn't round either.
- Whether a fold may be skipped goes by the forecast with every task in the middle of its window, and changes no times.
- The warning about a spent starter is the third line. It goes by the same limit as a mix that's still to come.

### Refusals
- A refusal blames overproofing only if there's time for every task with a dough that overproofs. If the dough can't be ready by its last chance, it says that instead.
- If a replan's `ready` ends at or before `start`, it says only to check `start`. Otherwise a dough that's overproofed by `start` is said to be so, whatever else stands in the way.
- A replan is never told to start earlier, and is sent to another spot in one case only. The counter is suggested after "There isn't time", however cold the kitchen is, if at `start` the dough is in the fridge, and is either unshaped and risen by under 35%, or shaped and under 65% proofed.
- After that advice comes the warning about a spent starter, even if the dough has overproofed.
- Last comes the time of overproofing, which is the first five-minute mark at which the dough is over the limit. It's left out if it's over a week after `start`, and its hours are rounded to the nearest, halves up.
