# Notes

## Open questions about the spec
- Do a recipe's flour and water include what's in the starter? We say yes, since only then can the totals stay the same when the starter share changes.
- The spec gives no fermentation model, and no point at which dough is overproofed. The constants in src/dough.stet follow bakers' rules of thumb, and haven't been fitted to measured bakes.
- What should happen on the night when the clocks change? Times are weekdays on a wall clock, with no date, so the dough gets an hour more or less than was forecast. An extra hour on the counter adds about 12 points of proof to the example's plan with no cold rest, which overproofs it late in its windows. Avoiding that needs a date and a time zone, or a line that says that the clocks change.
- Is a plan with no slack worth a slower search? The search tries one feeding for each mixing time and share. One that tried three, on a finer grid, found a plan for 9 of 1,362 refused requests, and each had a task with no window at all.
- Should a plan with a very narrow window be offered? It is, with a "Be on time for" line. About one generated request in six that gets a plan has a window of under ten minutes, whichever cold rest it takes.
- Should a cold rest have an upper limit? We have none, apart from overproofing, so a baker who's away can be given one of several days.

## Rules that must always hold
1. I'm never asked to do anything while I'm busy or asleep, wherever in its window I start it.
2. The stages keep their order, whichever times I pick from the windows.
3. The flour and the water that I weigh out add up to my recipe, to the gram, whatever the starter share.
4. I'm never offered a plan that's predicted to overproof, whichever times I pick from the windows, even if nothing else fits. That goes for every oven load, and for the weights and the water temperature as they're printed.
5. Nothing starts before I can start, and the bread is ready when I asked for it.

## Other rules that a user would notice
- `ready` means the first such period that ends after `start`, even if it has already begun. Blocked periods repeat weekly, and hours that end before they begin run into the next day.
- By default there's one loaf, the oven holds every loaf, and the fridge is at 4C.
- The kitchen changes steadily from each reading to the next, and every day is alike. Output uses the scale of the last `kitchen` line.
- Temperatures outside 0C to 38C are refused, since the model doesn't cover them. So are weights over a tonne, and timed rises over a week.
- The starter is as wet as the feeding in its timed rise, and is taken to be as lively when it's fed as it was then.
- Salt slows the dough. The kind of flour counts only through the timed rise, and the amount of water only through the heat that it holds.
- The search tries starter at 5% to 40% of the flour, feedings from 1:1:1 to 1:10:10 (or as wet as the starter is), water at 12C to 36C (or the nearest whole degrees F), and at most one cold rest, of 3 hours or more.
- It tries waits of over 48 hours between tasks only if no shorter plan with that kind of cold rest fits.
- All of the bake is hands-on: 45 minutes to preheat, and 45 for each load. The hour of cooling isn't.
- A refusal blames overproofing only if there's time for every task with a dough that overproofs. If the dough can't be ready by its last chance, it says that instead.
- The starter has doubled and isn't past its peak at the mix, the dough has risen by 35% before shaping, and a loaf is at least 65% proofed and has regained some gas before it's baked.
- Of the safe plans, it prefers wide windows, a loaf that's about 82% proofed, and ordinary amounts of starter and warmth. Windows stop at two hours for feeding and baking, half an hour for folds and an hour for the rest.
