# Notes

## Open questions for the owner
None.

## Rules that must always hold
1. Every cent I've spent is in a pile, in a sale's cost or in a recorded loss.
2. An empty pile carries no cost, and no pile has a negative weight or cost.
3. A load takes its fair share of its pile's cost, and sorted products share a job's cost by their value.
4. A suggested buying price leaves my margin at the learned yield, after what I usually spend on freight, sorting, mixing and selling.
5. An entry or a correction is saved whole or not at all, and one that's refused changes nothing.
6. Unless I change its date, a correction leaves my piles, profits, losses and offers as if I had entered it right the first time.
7. Every book that I have still opens, with the same piles, profits and losses.
8. A supplier's offer leaves my margin on the weight that I pay for, at their own yield, after their short weight and my usual expenses.
9. Naming a supplier changes no pile, profit or loss, and nothing in plain `offers` or `yields`.
10. A supplier's weight sorted plus their weight short, in a grade, never exceeds the weight that I've bought from them by then.
11. A purchase with an expense leaves the same piles, profits and losses as one for the two amounts together.
12. Paid, in `suppliers`, is only the money that went to the supplier.

## Other rules
- A grade has one pile, at one average cost. Its name ignores case and extra spaces, starts with a letter or a digit, and has no `=`. A new name is refused if it only differs from another by an unusual space or an invisible character.
- Money and margins have two decimal places, weights three and prices four. An `@` price's total is rounded to the nearest cent, with a half going up, so a load at the offered price can miss the margin by half a cent.
- A purchase's expense goes on its grade's pile with its amount, and counts as money spent, even for a free load. It's a total, never an `@` price. The entry's line gives it before any supplier, unless it's 0. It's left out of Last paid.
- Entries take effect by date, and within a day in the order they were entered. A date after today, in local time, is refused, unless a correction only repeats its entry's date.
- `--before N` goes just before N's correction that stands, on its day, whether that's earlier or later. If there's none, it goes just before line N. A correction that was saved with no `corrects` field is only known by its own number.
- `--replace N --before M` moves the correction to where `--before M` would have gone while N still stood. So if M is an earlier version of N, it stays in N's place. `--before` never goes with `--date`, even N's own.
- Taking more than a pile has is refused, and so is a job whose products outweigh its input. If the pile really has more, weigh it first.
- A short weighing moves the missing weight's cost to a loss, and doesn't lower the yard's offer. A heavy one adds weight at no cost, and undoes no loss. A grade that has never been in the yard can't be weighed.
- Waste and worthless products take no cost. If a job yields nothing of value, its whole cost is a loss.
- A grade's price comes from its latest sale or `price` entry, even a sale for nothing. A new price doesn't divide earlier jobs again, even if it comes from a first sale.
- A small sale for nothing, or a small job of only waste, counts like any other.
- When a job's cost is divided, a product's value is what it will bring, less the average expense of sorting and selling it, and never below 0. Mixing isn't counted, nor is the selling of a blend that it goes into.
- A product that has been sorted at least as much as sold, by weight, counts at what it yields in turn. Any other counts at its own price, as does one that leads back to the grade that it came from.
- In an offer, a product that's usually sorted and leads back, has never been sold and isn't the source itself counts at its own price or at what its own jobs yield, whichever I could pay less for at my margin, after expenses. The two prices aren't rounded first, and may be below 0. A tie goes to its own price.
- In working out what those jobs yield, a product that leads back to it counts at its own price. Any other counts as usual, so a separate circle further on gets its own stage. If either figure lacks a price, the offer is `?` and names the grade.
- A yield averages all of a grade's sorting jobs by weight.
- A grade that has been sorted is offered at its yield, after average expenses. If more of it is sold than sorted, it gets the lower of that and the offer at its own price.
- Mixing teaches no yield, since a blend's price would flatter its cheapest input. A grade that's only mixed needs its own price to get an offer.
- For offers, a mix's expense is shared among its inputs by weight, and each listed input's share is rounded up to the cent. The grade that they go into has no share, unless it's an input too.
- A grade's mixing expense per unit is the total of its shares, divided by its weight that has gone into any mix, or by its weight sorted plus its weight sold if that's more. It's rounded up to four places.
- That's added to the grade's Expense, on either basis, and wherever it counts as a product in an offer. A grade that yields itself has it going in and coming out, since one charge could miss the margin.
- In offers, a grade's selling expense per unit averages, by weight, its own sales and what it has put into mixes under other names, rounded up to four places. That's used wherever it counts at its own price, as a product too.
- The mixed weight counts at the expense per unit of all the blend's own sales, itself rounded up to four places. It's left out if the blend has never been sold. For every other rule, the grade hasn't been sold just because its blend has.
- An offer's figures are rounded in the owner's favor. It says "don't buy" if even a free load would miss the margin. The margin is a share of the selling price, and has no default.
- A supplier's name follows the rules for a grade's. It's only compared with other suppliers' names, so it may be a grade's too.
- A named job or weighing is refused unless I've bought that grade from them by then, even a weighing that isn't short. Unnamed entries don't count toward a supplier's weights. If the pile is also too small, or a price is missing, the refusal is the one that names the supplier.
- A named weighing blames all the weight that's missing from the pile at that point, so a change to an earlier entry can change it. A heavy weighing takes back no blame, and doesn't add to the weight bought.
- A correction has only the name and the expense that I give it, so one without `--from` drops the name, and one without `--expense` drops the expense. If the replaced entry named a supplier and the correction names none, whatever their kinds, the receipt ends with `no longer from NAME`.
- Where a supplier has jobs for a grade, its yield and sorting expense on their price list come from those jobs alone. All else is the whole yard's: what each product counts at, mixing, selling, and whether the lower offer as is can win. Where they have none, it starts from the yard's offer before its freight.
- If any of their grade was short, that price is multiplied by (bought - short) / bought, and rounded down. Brings and Expense stay, and Basis adds the short share, rounded as a yield is. A `?` or "don't buy" row skips this.
- A grade's freight is its purchases' expenses divided by all the weight bought, delivered loads included, rounded up to four places. For a supplier only their purchases count, unless I've never bought that grade from them. It isn't charged where the grade counts as a product.
- Freight comes off Pay up to last, and below 0 is "don't buy". Brings and Expense stay, and Basis ends with the freight, unless it's 0. A row that freight turns into "don't buy" still shows its short share. One that's already `?` or "don't buy" skips this, and a freight that's too large to be a price gives a `?`.
- In `suppliers`, Last paid is the price per unit of the purchase that takes effect last, to four places, with a half going up. It's `?` if it's too large to be a price. Pay up to is `?` until I set a margin.
- A report is refused for a name that has no purchase standing.
