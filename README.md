# What the Scrap Cost

`scrap` is a command for the owner of a scrap yard. A load that's bought as mixed cable may leave weeks later as copper, aluminum and trash. You enter each purchase, job, sale and weighing, and `scrap` carries the cost along with the metal. It tells you the real profit on each sale, and the highest price worth paying for each kind of scrap, which it calls a grade.

## A first load

Build it with `stet build -o tmp/scrap`, put that file on your PATH, and try this in an empty folder. You can leave out `--date` when an entry is for today.

    $ scrap margin 20 --date 2027-01-04
    #1 2027-01-04 set the margin to 20%
    $ scrap price copper 3.00 --date 2027-01-04
    #2 2027-01-04 priced copper at 3.0000
    $ scrap price aluminum 0.50 --date 2027-01-04
    #3 2027-01-04 priced aluminum at 0.5000
    $ scrap buy cable 1000 @0.50 --date 2027-01-04
    #4 2027-01-04 bought 1,000 cable for 500.00
      cable: weight 0 -> 1,000, cost 0.00 -> 500.00
    $ scrap sort cable 1000 copper=300 aluminum=200 --expense 100 --date 2027-01-05
    #5 2027-01-05 sorted 1,000 cable into 300 copper + 200 aluminum, with 100.00 of expense
      aluminum: weight 0 -> 200, cost 0.00 -> 60.00
      cable: weight 1,000 -> 0, cost 500.00 -> 0.00
      copper: weight 0 -> 300, cost 0.00 -> 540.00
    $ scrap sell copper 300 @3.10 --date 2027-01-06
    #6 2027-01-06 sold 300 copper for 930.00
      copper: weight 300 -> 0, cost 540.00 -> 0.00
      sale #6: cost 540.00, profit 390.00
    $ scrap offers
    Per unit of weight, leaving a margin of 20%:
    Grade     Pay up to  Brings  Expense  Basis
    aluminum     0.4000  0.5000   0.0000  sold as is
    cable        0.7240  1.0300   0.1000  sorted
    copper       2.4800  3.1000   0.0000  sold as is

The cable and the work on it cost 600.00. The copper had nine tenths of the value, so it took 540.00 of that. A unit of cable now brings 1.03 and costs 0.10 to sort, so you can pay up to 0.724 for it and still keep 20% of what it brings.

## Commands

| Command | What it does |
|-|-|
| `buy GRADE WEIGHT AMOUNT` | Enters a purchase, or stock that you start with. |
| `sort GRADE WEIGHT PRODUCT=WEIGHT...` | Enters a sorting or stripping job. The weight that you don't list is waste. |
| `mix INTO GRADE=WEIGHT...` | Moves scrap, with its cost, onto one pile. |
| `sell GRADE WEIGHT AMOUNT` | Enters a sale, which also sets the grade's price. |
| `weigh GRADE WEIGHT` | Enters what a whole pile really weighs. The cost of any missing weight is a loss. |
| `price GRADE PRICE` | Says what one unit sells for. A new product needs a price before its first job. |
| `margin PERCENT` | Sets the share of the selling price that you want to keep. Offers need one. |
| `void NUMBER` | Cancels an entry. |
| `piles`, `yields`, `offers` | Show what's in the yard, what each grade yields, and what to pay. |
| `suppliers` | Shows what you've bought from each supplier, and what to pay them. |
| `sales`, `losses`, `log` | Show the history, from `--since DATE` if you like. |

Each grade has one pile, at one average cost. Use one unit for all weights. An AMOUNT is a total, as in `450`, or a price per unit, as in `@0.45`.

`buy`, `sort`, `mix` and `sell` take `--expense TOTAL` for a truck, labor or fees, and offers allow for what you usually spend. For a load that you collect, enter what the supplier gets as the AMOUNT, and the truck as the expense. Enter baling as a mix, as in `mix copper copper=300 --expense 150`. To keep track of trash, price it at 0, list it as a product, and sell it for 0 with the dump's fee as the expense.

The entries are kept in scrap.json in the current folder, or in `--book FILE`. The exit code is 1 for a refusal, 2 for a wrong command line or a book that can't be read or saved, and 3 if the command was carried out but its output was lost.

### Suppliers

`buy`, `sort` and `weigh` take `--from NAME`, which says who sold you the load, whose scrap the job sorted, or who's to blame for the missing weight. `yields --from NAME` then shows only their jobs, and `offers --from NAME` is their price list. It goes by their own yield, if they have one, and takes off the share of their weight that was short and the cost of collecting their loads.

### Mistakes

To correct entry 4, enter it again in full with `--replace 4`. It keeps its place, unless you give it a different date or `--before`. Repeat any `--from` and `--expense`, or the correction drops them. To slip in an entry that you forgot, just before entry 4, use `--before 4`. Later costs and profits are worked out again, and a change that would make a later entry impossible is refused.

## Limits

An offer goes by averages, so a real load can still miss your margin:
- The cost of collecting is averaged over all loads. If most are delivered, one that you collect costs more than the offer allows.
- Weight that goes missing only lowers the offer of the supplier who's blamed for it, and never the yard's.
- A grade that's sorted at least as much as it's sold is offered as if all of it were sorted.
- An offer follows a grade through one mix only, and never to the blend's price. If you mix copper into `bales`, copper counts at its own price and at what it costs to sell the bales. What it costs to sort the bales, to mix them again or to sell that second blend is left out.
- Scrap that's mixed twice counts as twice the weight. If you blend a load and then bale it, enter one mix with both expenses.
- A supplier's yield covers only the first stage of sorting. If their cable yields wire, that counts at what all of the yard's wire yields.
- Even one small job sets a supplier's yield. A job of several suppliers' scrap has no name, so it only teaches the yard's yield.

Prices and entries are taken at their word:
- A guessed price is used as if it were true, so `--replace` a bad one.
- If some cable turns up in the wire that came from cable, the two grades make a circle. One stray piece is enough, and it lets an old guess at wire's price divide later jobs' costs. Offers look only one stage into a circle, so a guess can set those too, as it can for a grade that comes out of its own job. Keep those prices up to date.
- A sale for nothing, or a job of only waste, counts however small it is, so enter a free sample or a throwaway as a weighing. Otherwise its grade can become worthless, and the next job that yields only that grade is then all a loss. After a sale for nothing, put that right with a `price` entry `--before` the job. After a job of only waste, `--replace` that job with a weighing.
- A misspelled grade that has been sorted can't be corrected in one step. Add the right purchase with `--before` the job, replace the job, and void the wrong purchase.

You can give each batch a name of its own. But if thousands of them lead into each other, twice as many take the offers four times the time and memory. A chain of 2,000 lots takes 0.2 s and 160 MB, and one of 8,000 takes 3 s and 2.5 GB.

## What's proved

`stet prove` shows that these hold for every book. The proofs begin with the entries and end with the figures, before those are printed.

- Every cent that the entries say was paid is in a pile, in a sale's cost or in a recorded loss. An empty pile carries no cost, and no pile has a negative weight or cost.
- Scrap that leaves a pile takes its share of the pile's cost by weight, to within half a cent for each load. A job's products share its cost by their value, each to within a cent. No other pile, sale or loss changes.
- Yields, expenses and what you've bought from each supplier are the totals of the entries that aren't void. The prices and the margin are the latest ones.
- A price that's offered leaves your margin on each unit, at the learned yield and the average expenses, subject to the limits above. It's the highest price that does so for the figures beside it, and "don't buy" means that even a free load wouldn't.
- A supplier's price is worked out in the same way, rounded down, and leaves your margin after their short weight and the cost of collecting their loads. Their weight sorted plus their weight short never exceeds what you've bought from them.
- An entry that's accepted with a supplier's name does the same to the piles, sales, losses and the yard's yields as it would without one. A purchase with an expense puts the same cost on its pile as one for both amounts together.
- A new entry goes after the others of its date, or where `--before` says. A correction that keeps its place leaves the same entries in force, in the same order, as if you had been right the first time.

One rule is checked on every change: the whole book is worked through again, and is only saved if every entry is still possible. It's proved that no command can save without that check.

## What's only tested

- Reading the command line, saving and opening the book, and printing the receipts and reports are only tested. That includes putting the right supplier's figures in each row. Saving is tried with simulated crashes, power cuts and commands that run at the same time.
- It's only tested that a missing price gives a refusal or a `?`, that a grade gets an offer when it should, that no other entry is wrongly refused, and that a refusal changes nothing.
- It's only tested that the entries are worked through in the book's order, and that older books keep their figures. The proofs about a name, an expense and a correction stop at the entry itself, so it's only tested that the later reports agree too.
- Speed is only tested, on ten years of entries, thousands of suppliers and thousands of batches.

The tests also compare the figures with those of a slow, plain model, on random entries, and check that random loads bought at the offer really leave the margin. `stet test --thorough --scripts` runs them all.

## For programmers

NOTES.md has the rules that this page leaves out. In src/, book.stet holds the entries, yard.stet applies each one, and ledger.stet moves the cost. market.stet and accounts.stet learn the totals, worths.stet values a grade from them, and pricing.stet makes the offers. The tests of whole commands are in src/scenes/, by subject.
