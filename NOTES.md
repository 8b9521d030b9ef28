# Notes

## Open questions for the owner
None.

## Rules that must always hold
1. Every cent I've spent is in a pile, in a sale's cost or in a recorded loss.
2. An empty pile carries no cost, and no pile has a negative weight or cost.
3. A load takes its fair share of its pile's cost, and sorted products share a job's cost by their value.
4. A suggested buying price always leaves my margin at the learned yield.
5. An entry or a correction is saved whole or not at all, and one that's refused changes nothing.
6. Unless I change its date, a correction leaves my piles, profits, losses and offers as if I had entered it right the first time.

## Other rules
- A grade has one pile, at one average cost. Its name ignores case and extra spaces, starts with a letter or a digit, and has no `=`. A new name is refused if it only differs from another by an unusual space or an invisible character.
- Money and margins have two decimal places, weights three and prices four. An `@` price's total is rounded to the nearest cent, with a half going up.
- Entries take effect by date, and within a day in the order they were entered. A date after today, in local time, is refused, unless a correction only repeats its entry's date.
- `--before N` goes just before line N, or before N's correction if that comes earlier. A correction that was saved with no `corrects` field is only known by its own number.
- `--replace N --before M` moves the correction to just before M, on M's day. `--before` never goes with `--date`, even N's own.
- Taking more than a pile has is refused, and so is a job whose products outweigh its input. If the pile really has more, weigh it first.
- A short weighing moves the missing weight's cost to a loss, and doesn't lower an offer. A heavy one adds weight at no cost, and undoes no loss. A grade that has never been in the yard can't be weighed.
- Waste and worthless products take no cost. If a job yields nothing of value, its whole cost is a loss.
- A grade's price comes from its latest sale or `price` entry, even a sale for nothing. A new price doesn't divide earlier jobs again.
- A product's value is what it will bring, less the average expense of sorting and selling it, and never below 0.
- A product that has been sorted at least as much as sold, by weight, counts at what it yields in turn. Any other counts at its own price, as does one that leads back to the grade that it came from.
- A yield averages all of a grade's sorting jobs by weight.
- A grade that has been sorted is offered at its yield, after average expenses. If more of it is sold than sorted, it gets the lower of that and the offer at its own price.
- Mixing teaches no yield, since a blend's price would flatter its cheapest input. A grade that's only mixed needs its own price to get an offer.
- An offer's figures are rounded in the owner's favor. It says "don't buy" if even a free load would miss the margin. The margin is a share of the selling price, and has no default.
