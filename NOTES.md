# Notes

## Open questions about the spec
- Do a recipe's flour and water include what's in the starter? We say yes, since only then can the totals stay the same when the starter share changes.
- The spec gives no fermentation model, and no point at which dough is overproofed. The constants in src/dough.stet follow bakers' rules of thumb, and haven't been fitted to measured bakes.

## Rules that must always hold
1. I'm never asked to do anything while I'm busy or asleep, wherever in its window I start it.
2. The stages keep their order, whichever times I pick from the windows.
3. The flour and the water that I weigh out add up to my recipe, to the gram, whatever the starter share.
4. I'm never offered a plan that's predicted to overproof, whichever times I pick from the windows, even if nothing else fits.
5. Nothing starts before I can start, and the bread is ready when I asked for it.
