# Notes

## Open questions for the owner
- **Is the margin a share of the selling price?** It's taken to be, so 20% leaves 20 of every 100 that the products sell for. It isn't a markup on cost.
- **Should old sorting jobs count for less?** A yield is the average of all of a grade's jobs, by weight, so it's slow to follow a supplier whose loads get worse.
- **Should a short weighing lower the buying price?** It's recorded as a loss, but only sorting jobs teach a yield, since a weighing can't tell a wet load from a theft.

## Rules that must always hold
1. Every cent I've spent is in a pile, in a sale's cost or in a recorded loss.
2. An empty pile carries no cost, and no pile has a negative weight or cost.
3. A load takes its fair share of its pile's cost, and sorted products share a job's cost by their value.
4. A suggested buying price always leaves my margin at the learned yield.
5. An entry is saved whole or not at all, and one that's refused changes nothing.
