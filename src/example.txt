# The recipe. Flour and water are totals, and include what's in the starter.
flour 1000g
water 720g
salt 20g
loaves 2
oven holds 1

# To round the feeding to your scale's steps, from 1g to 50g, add a line like
# this. The mix gets exactly what's left of the recipe.
# weigh to 5g

# One timed rise. The feeding is starter:flour:water, by weight.
starter doubled in 6h at 22C fed 1:2:2

# One kitchen temperature, or several through the day. C or F will do.
kitchen 19C at 05:00
kitchen 22C at 16:00
fridge 4C

# When you can start, and when the bread should be cool enough to cut.
start Fri 18:00
ready Sun 10:00-13:00

# When you can't touch the dough. With no day, it's every day.
asleep 23:00-07:00
busy Mon-Fri 08:30-17:30
busy Sat 11:30-15:00  # market and lunch
busy Sat 19:30-22:00  # dinner out
