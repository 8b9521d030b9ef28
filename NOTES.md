# Notes

## Open questions for the owner
None.

## Rules that must always hold
1. Every cent I've spent is in a pile, in a sale's cost or in a recorded loss.
2. An empty pile carries no cost, and no pile has a negative weight or cost.
3. A load takes its fair share of its pile's cost, and sorted products share a job's cost by their value.
4. A suggested buying price leaves my margin at the learned yield, after what I usually spend on freight, sorting, mixing and selling.
5. An entry or a correction is saved whole or not at all, and one that's refused changes nothing.
6. Unless I change its date, a correction leaves my piles, profits, losses and offers as if I had entered it right the first time.
7. Every book that I have still opens, with the same piles, profits and losses.
8. A supplier's offer leaves my margin on the weight that I pay for, at their own yield, after their short weight and my usual expenses.
9. Naming a supplier changes no pile, profit or loss, and nothing in plain `offers` or `yields`.
10. A supplier's weight sorted plus their weight short, in a grade, never exceeds the weight that I've bought from them by then.
11. A purchase with an expense leaves the same piles, profits and losses as one for the two amounts together.
12. Paid, in `suppliers`, is only the money that went to the supplier.

## Other rules

### Entries
- **Names.** A grade's or a supplier's name ignores case and extra spaces, starts with a letter or a digit, and has no `=`. A new one is refused if it only differs from another of its kind by an unusual space or an invisible character.
- **Numbers.** Money and margins have two decimal places, weights three and prices four. An `@` price's total is rounded to the nearest cent, with a half going up, so a load at the offered price can miss the margin by half a cent. An expense is never an `@` price.
- **Dates.** Entries take effect by date, and within a day in the order they were entered, so a correction with a new date goes last on that day. A date after today, in local time, is refused, unless a correction only repeats its entry's date.
- **`--before N`** goes just before the version of N that stands, on that one's day, or just before N if none does. With `--replace`, it goes by the book while the replaced entry still stood, so naming an earlier version of that entry keeps its place. It never goes with `--date`. A correction that was saved with no `corrects` field is only known by its own number.
- **Weights.** Taking more than a pile has is refused, as is a job whose products outweigh its input, or weighing a grade that has never been in the yard. A heavy weighing adds weight at no cost, and undoes no loss.
- **Receipts.** An entry's line gives its expense, unless that's 0, and then its supplier. If a correction names no supplier and the entry that it replaces did, whatever their kinds, the receipt ends with `no longer from NAME`.

### Values and offers
- **Dividing a job's cost.** A product's value is what it will bring, less the average expense of sorting and selling it, and never below 0. Mixing, blends and freight aren't counted. Waste and worthless products take no cost, and if nothing has value, the whole cost is a loss. A new price, even a first sale's, doesn't divide earlier jobs again.
- **Later stages.** A yield averages all of a grade's sorting jobs by weight. A product that has been sorted at least as much as sold, by weight, counts at what it yields in turn. Any other counts at its own price, as does one that leads back to the grade that it came from.
- **Circles, in offers.** A product that's usually sorted and leads back, has never been sold and isn't the source itself counts at its own price or at what its own jobs yield, whichever I could pay less for at my margin. The two aren't rounded first and may be below 0, and a tie goes to its own price. In those jobs, a product that leads back counts at its own price and any other as usual, so a separate circle further on gets its own stage.
- **An offer's basis.** A grade that has been sorted, but sold more, gets the lower of the offers at its yield and at its own price. An offer's figures are rounded in my favor. If it lacks a price, even for just one of two figures that it compares, it's `?` and names the grade.
- **Mixing, in offers.** Mixing teaches no yield, so a grade that's only mixed needs its own price. A mix's listed inputs share its expense by weight, each rounded up to the cent. A grade's shares are divided by its weight mixed, or by its weight sorted plus its weight sold if that's more, and rounded up to four places. That's added to its Expense on either basis, and wherever it counts as a product, so a grade that yields itself has it going in and coming out.
- **Blends, in offers.** Wherever a grade counts at its own price, its selling expense averages, by weight, its own sales and what it has put into blends under other names that have been sold. That weight counts at the expense per unit of the blend's own sales. Both rates are rounded up to four places. For every other rule, a blend's sale isn't the grade's.
- **Freight** is a grade's purchases' expenses divided by all the weight bought, rounded up to four places. For a supplier only their purchases count, unless I've never bought that grade from them. It isn't charged where the grade counts as a product, and one that's too large to be a price gives a `?`.
- **Cuts.** A supplier's price is multiplied by (bought - short) / bought, and rounded down. Freight then comes off any offer, and below 0 is "don't buy". Brings and Expense stay, and Basis adds each cut that isn't 0, with the short share rounded as a yield is. A row that's already `?` or "don't buy" has no cuts.

### Suppliers
- **Naming one.** A named job or weighing is refused unless I've bought that grade from them by then, even a weighing that isn't short. Unnamed entries don't count toward their weights. If the pile is also too small, or a price is missing, the refusal is the one that names the supplier. A report is refused for a name that has no purchase standing.
- **Blame.** A named weighing blames all the weight that's missing from the pile at that point, so a change to an earlier entry can change it. A heavy weighing takes back no blame, and doesn't add to the weight bought.
- **Their price list.** Where they have jobs for a grade, its yield and sorting expense come from those alone. All else is the whole yard's: what each product counts at, mixing, selling, and whether the lower offer as is can win. Where they have none, it starts from the yard's offer before its freight.
- **In `suppliers`,** Last paid is the price per unit, without its expense, of the purchase that takes effect last, to four places, with a half going up. It's `?` if it's too large to be a price. Pay up to is `?` until I set a margin.
