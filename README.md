# What the Scrap Cost

`scrap` carries the purchase cost of scrap through sorting, stripping and mixing. It prints the real profit on each sale, and the highest price worth paying for each grade.

Build it with `stet build -o tmp/scrap`, and put that file on your PATH.

## A load of cable

    $ scrap margin 20
    #1 2027-01-08 set the margin to 20%
    $ scrap price copper 3.00
    #2 2027-01-08 priced copper at 3.0000
    $ scrap price aluminum 0.50
    #3 2027-01-08 priced aluminum at 0.5000
    $ scrap buy cable 1000 @0.50
    #4 2027-01-08 bought 1,000 cable for 500.00
      cable: weight 0 -> 1,000, cost 0.00 -> 500.00
    $ scrap sort cable 1000 copper=300 aluminum=200 --expense 100
    #5 2027-01-08 sorted 1,000 cable into 300 copper + 200 aluminum, with 100.00 of expense
      aluminum: weight 0 -> 200, cost 0.00 -> 60.00
      cable: weight 1,000 -> 0, cost 500.00 -> 0.00
      copper: weight 0 -> 300, cost 0.00 -> 540.00
    $ scrap weigh copper 290
    #6 2027-01-08 weighed copper at 290
      copper: weight 300 -> 290, cost 540.00 -> 522.00
      loss #6: 18.00
    $ scrap sell copper 290 @3.10
    #7 2027-01-08 sold 290 copper for 899.00
      copper: weight 290 -> 0, cost 522.00 -> 0.00
      sale #7: cost 522.00, profit 377.00
    $ scrap offers
    Per unit of weight, leaving a margin of 20%:
    Grade     Pay up to  Brings  Expense  Basis
    aluminum     0.4000  0.5000   0.0000  sold as is
    cable        0.7240  1.0300   0.1000  sorted
    copper       2.4800  3.1000   0.0000  sold as is

## Commands

| Command | What it's for |
|-|-|
| `buy GRADE WEIGHT AMOUNT` | A purchase, or stock that you start with |
| `sort GRADE WEIGHT PRODUCT=WEIGHT...` | A sorting or stripping job. The weight that you don't list is waste |
| `mix INTO GRADE=WEIGHT...` | Moving scrap, with its cost, onto one pile |
| `sell GRADE WEIGHT AMOUNT` | A sale, which also sets the grade's price |
| `weigh GRADE WEIGHT` | What a whole pile really weighs |
| `price GRADE PRICE` | What one unit sells for. A new product needs a price before its first job. A guess is used as if it were true, so `--replace` a bad one |
| `margin PERCENT` | The share of the selling price that you want to keep |
| `piles`, `yields`, `offers` | What's in the yard, what each grade yields, and what to pay |
| `suppliers` | What you've bought from each supplier, and what to pay them |
| `sales`, `losses`, `log` | The history, from `--since DATE` if you like |

Use one unit for all weights. An AMOUNT is a total, as in `450`, or a price per unit, as in `@0.45`. `buy`, `sort`, `mix` and `sell` take `--expense TOTAL` for labor, freight or fees. To keep track of trash, price it at 0, list it as a product, and sell it for 0 with the dump's fee as the expense.

Enter a free sample or a throwaway as a weighing. A sale for nothing, or a job of only waste, counts however small it is. It can make its grade worthless, and the next job that yields only that grade is then all a loss. If that was job 5, a `price` entry with `--before 5` puts the wrong loss right. After a job of only waste a price isn't enough, since the grade counts at what it yields, so `--replace` that job with a weighing.

An entry is for today, unless you give `--date 2027-01-04`. To correct entry 4, enter it again with `--replace 4`. With no date, or with entry 4's own, the new entry takes its place. With a different date, it goes after the others of that day. `--before 4` slips in one that you forgot, just before entry 4 and on its day. If entry 4 has since been corrected, it goes just before the correction that stands, on that one's day. `void 4` cancels entry 4. Later costs and profits are worked out again, and a change that would make a later entry impossible is refused.

The entries are kept in scrap.json in the current folder, or in `--book FILE`. The exit code is 1 for a refusal, 2 for a wrong command line or a book that can't be read or saved, and 3 if the command was carried out but its output was lost.

## A load that you collect

Enter what the supplier gets as the AMOUNT, and the truck, or any other cost of getting the load to the yard, as its expense. In a new book:

    $ scrap buy cable 1000 500 --expense 60 --from ridge
    #1 2027-01-08 bought 1,000 cable for 500.00, with 60.00 of expense, from ridge
      cable: weight 0 -> 1,000, cost 0.00 -> 560.00

Both go on the pile, but Paid and Last paid in `suppliers` leave the expense out. If the truck's bill comes later, enter the purchase again with `--replace`. A correction has only the expense and the name that you give it, so repeat the `--from` too. If you leave it out, the receipt ends with a line such as `no longer from ridge`.

Offers allow for your usual freight, so Pay up to is what the supplier can get. A grade's freight is its purchases' expenses divided by all the weight bought, delivered loads included. It comes off the price last, and Basis shows it, as in `sorted, 0.0600 freight`. It isn't charged where the grade comes out of a job.

## What an offer counts

An offer leaves your margin after what you usually spend on freight, sorting, mixing and selling. Enter baling as a mix, as in `mix copper copper=300 --expense 150`. A mix's inputs share its expense by weight, which lowers their offers and those of the grades that yield them. It doesn't change how a sorting job's cost is divided.

If you ship a grade under another name, as with `mix bales copper=1000`, that weight counts at what selling bales costs per unit, once any have been sold. It's averaged by weight with the grade's own sales. This too is only for offers.

An offer can be too high in these cases:
- Its freight is an average. If most loads are delivered, one that you collect costs more than it allows.
- It leaves out weight that goes missing. Only a supplier's own offer allows for what they were short.
- It follows a grade through one mix only, and never to the blend's price. If you mix copper into `bales`, copper still counts at its own price, whatever the bales bring. What it costs to sort the bales, to mix them again or to sell that second blend is left out.
- Scrap that's mixed twice counts as twice the weight. If you blend a load and then bale it, enter one mix with both expenses.

A product that you usually sort counts at what it yields in turn, unless it leads back to its source, as wire does if some cable turns up in it. Then it counts at its own price, or, if you've never sold it, at what its own jobs yield if you could pay less for that. This goes one stage into the circle and no further: in those jobs, a product that leads back counts at its own price, even an old guess. So does a grade that comes out of its own job. Keep those prices up to date.

You can give each batch a name of its own. If thousands of them lead into each other, twice as many take the offers four times the time and memory: 2,000 lots in one chain take 0.2 s and 160 MB, and 8,000 take 3 s and 2.5 GB.

## Paying each supplier

`buy`, `sort` and `weigh` take `--from NAME`: who sold you the load, whose scrap the job sorted, or who's to blame for the missing weight. In a new book, with a margin of 20% and copper at 3.00:

    $ scrap buy cable 1000 @0.74 --from acme
    #3 2027-01-08 bought 1,000 cable for 740.00, from acme
      cable: weight 0 -> 1,000, cost 0.00 -> 740.00
    $ scrap sort cable 1000 copper=450 --expense 100 --from acme
    #4 2027-01-08 sorted 1,000 cable into 450 copper, with 100.00 of expense, from acme
      cable: weight 1,000 -> 0, cost 740.00 -> 0.00
      copper: weight 0 -> 450, cost 0.00 -> 840.00
    $ scrap buy cable 1000 @0.74 --from ridge
    #5 2027-01-08 bought 1,000 cable for 740.00, from ridge
      cable: weight 0 -> 1,000, cost 0.00 -> 740.00
    $ scrap weigh cable 900 --from ridge
    #6 2027-01-08 weighed cable at 900, from ridge
      cable: weight 1,000 -> 900, cost 740.00 -> 666.00
      loss #6: 74.00
    $ scrap sort cable 900 copper=225 --expense 90 --from ridge
    #7 2027-01-08 sorted 900 cable into 225 copper, with 90.00 of expense, from ridge
      cable: weight 900 -> 0, cost 666.00 -> 0.00
      copper: weight 450 -> 675, cost 840.00 -> 1,596.00
    $ scrap offers --from ridge
    Per unit of weight from ridge, leaving a margin of 20%:
    Grade   Pay up to  Brings  Expense  Basis
    cable      0.4500  0.7500   0.1000  their jobs, 10.00% short
    copper     2.4000  3.0000   0.0000  sold as is
    $ scrap suppliers
    Supplier  Grade  Bought  Sorted  Short    Paid  Last paid  Pay up to
    acme      cable   1,000   1,000      0  740.00     0.7400     0.9800
    ridge     cable   1,000     900    100  740.00     0.7400     0.4500

`offers --from NAME` is their price list, and `yields --from NAME` shows only their jobs. Where they have jobs for a grade, its yield and sorting expense come from those alone, and all else is the whole yard's. Where they have none, they start from the yard's offer before its freight. Either way, the price is then cut by the share of their weight that was short, and then by their own freight. For a grade that you've never bought from them, the freight is the grade's.

A named job or weighing is refused unless you've bought that grade from them by then, and enough of it to cover their weight sorted plus their weight short. A weighing that isn't short blames nothing. A correction has only the name that you give it, so `--replace` can add, change or drop one. A grade still has one pile at one average cost, and a named job still counts in the whole yard's yield.

There are two limits:
- Even one small job sets a supplier's yield.
- A job of several suppliers' scrap is entered without a name, so it only teaches the yard's yield.

## What's proved

The proofs begin with the book's entries and end with the figures. Reading the command line, turning an `@` price into a total, saving and opening the book, and printing the reports are only tested. So is that a missing price gives a refusal or a `?`, and never counts as 0.

**Costs**
- Every cent that the entries say was paid is in a pile, in a sale's cost or in a recorded loss.
- An empty pile carries no cost. No pile has a negative weight or cost, no sale or loss has a negative cost, and no total of money or weight in the books can overflow.
- A purchase puts its weight, its amount and its expense on its grade's pile. That leaves the same piles, sales and losses as a purchase for the two amounts together. That the later profits then agree too is only tested.
- A sale's cost is its share of its pile's cost by weight, to the nearest cent, plus its own expense. Each sale that stands is recorded once.
- A short weighing moves the missing weight's share, to the nearest cent, into one loss. A heavy one changes no cost.
- A mix takes each input's share from its own pile, to half a cent for each time that it's listed. All of that goes on the mixed pile, with the expense.
- A sorting job's cost is its input's share and its expense. Each product's pile gets its part of that by value, to less than a cent for each time that it's listed, and a worthless product gets none. If nothing has value, the whole cost is one loss.
- Each of those leaves every other pile, sale and loss alone. Which way a tied cent goes is only tested.

**Yields and offers**
- A grade's yield and expenses are the totals of its purchases, jobs, mixes and sales that stand. Its price comes from its latest sale or `price` entry, and the margin is the latest one.
- For offers, each input of a mix takes its share of the expense by weight, rounded up to the cent, and no cent is left out.
- For offers, a grade's selling expense averages its own sales and the weight that it has put into each other blend that has been sold, at the expense of that blend's own sales. Both are rounded up.
- A product's worth is what it brings after every stage of sorting that it usually goes on to, less the expenses of sorting and selling. If it leads back to its source, it counts at its own price, even an old guess. Each stage is rounded in your favor. A job's cost is divided by these worths.
- In an offer, a worth also allows for each grade's mixing expense per unit, and uses that selling expense. A product that leads back, has never been sold and isn't the source itself counts at the lower of its own price and one stage of its own jobs, at your margin.
- A suggested price leaves the margin at that yield and those worths. Unless the grade is usually sorted, it also leaves the margin if it's sold as it is. That's per unit of weight, before a load's total is rounded to the cent. It counts the grade's freight and the expenses of sorting, mixing and selling, but a real load can still miss the margin in the cases under "What an offer counts".
- It's the highest price that leaves the margin, for the figures under Brings and Expense and the freight, and "don't buy" means that even a free load wouldn't. That a grade gets an offer at all, and not a `?`, is only tested, as is which missing price a `?` names.
- However many rows `offers` or `suppliers` has, it only searches the yields once from each grade, and each worth that one row keeps for the next is the right one. How long a report takes is only tested.

**Suppliers**
- A supplier's weight bought, money paid, freight, yield and sorting expense for a grade are the totals of the entries that stand and name them. The money paid leaves out the purchases' expenses. A named weighing adds just what's missing from the pile to their weight short, and no other entry adds any.
- Their weight sorted plus their weight short never exceeds their weight bought, and a named job or weighing is refused unless that grade has been bought from them.
- Paying their offer for all the weight bought, and paying its freight, leaves the margin on what isn't short, at their own yield, or at the yard's if they have no jobs. Unless the yard usually sorts the grade, it also leaves the margin if the grade is sold as it is. The worths, expenses and limits are those of the yard's offers.
- Their offer is the highest price for the figures under Brings and Expense, times (bought - short) / bought, rounded down, less their freight. That those figures are no worse than they should be is only tested.
- An entry that's accepted with a name does just the same to the piles, sales, losses, prices and the yard's yields and expenses as it does without one.
- Last paid, and that each report's row takes the right supplier's totals and offer, are only tested. That includes the yard's offer that `suppliers` keeps for those who have no jobs.

**Entries**
- An entry goes after the others of its date, or just before the one that you name, on its day. If that one has a correction that stands, it goes just before the correction instead, on the correction's day. So does a correction with `--before`. That a correction is saved with the right entry's number is only tested, as is its warning about a dropped supplier. Voiding an entry changes no other entry.
- When a correction is accepted with no new date and no `--before`, the entries that stand have the dates, contents and order that they'd have if it had been entered right the first time. That the reports then agree is only tested.
- Every entry that stands is booked. That they're booked in the book's order is only tested, as is that an older book keeps the figures that it had.
- Moving scrap is refused if it isn't there or a job's products outweigh its input. An entry can also be refused for its date, its number, a missing price, a supplier whose purchases don't cover it, a name that looks like another or a figure that's too large. That those are the only refusals, and that a refusal changes nothing, are only tested.

## What's checked at run time

- A book's entries are in order of date, with no number missing or repeated, and no negative figure.
- Each change replays the whole book, and is only saved if every entry is still possible. It's proved that every command that writes a file goes through that check.

## What's tested

A plain model in src/model.tests is compared with the piles, sales, losses, offers and refusals, on drawn entries, with and without suppliers and freight. Those have fractional weights, missing prices and grades that lead back to each other, and every way for three grades to yield each other is tried too. The model is also compared with what the commands print. Drawn loads are bought at the offer, collected, baled, sorted and sold, under their own names or others, with drawn guesses and stray pieces, and the money has to leave the margin. So does the money for a supplier's drawn loads, which may be short, among others of any yield. Saving is tested with simulated crashes, power cuts and runs at the same time, and the built tool is run on ten years of entries, with few stages of sorting and with many, and with thousands of suppliers. The offers are also timed on thousands of batches that have their own names.
