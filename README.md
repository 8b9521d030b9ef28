# What the Scrap Cost

`scrap` carries the purchase cost of scrap through sorting, stripping and mixing. It prints the real profit on each sale, and the highest price worth paying for each grade.

Build it with `stet build -o tmp/scrap`, and put that file on your PATH.

## A load of cable

    $ scrap margin 20
    #1 2027-01-08 set the margin to 20%
    $ scrap price copper 3.00
    #2 2027-01-08 priced copper at 3.0000
    $ scrap price aluminum 0.50
    #3 2027-01-08 priced aluminum at 0.5000
    $ scrap buy cable 1000 @0.50
    #4 2027-01-08 bought 1,000 cable for 500.00
      cable: weight 0 -> 1,000, cost 0.00 -> 500.00
    $ scrap sort cable 1000 copper=300 aluminum=200 --expense 100
    #5 2027-01-08 sorted 1,000 cable into 300 copper + 200 aluminum, with 100.00 of expense
      aluminum: weight 0 -> 200, cost 0.00 -> 60.00
      cable: weight 1,000 -> 0, cost 500.00 -> 0.00
      copper: weight 0 -> 300, cost 0.00 -> 540.00
    $ scrap weigh copper 290
    #6 2027-01-08 weighed copper at 290
      copper: weight 300 -> 290, cost 540.00 -> 522.00
      loss #6: 18.00
    $ scrap sell copper 290 @3.10
    #7 2027-01-08 sold 290 copper for 899.00
      copper: weight 290 -> 0, cost 522.00 -> 0.00
      sale #7: cost 522.00, profit 377.00
    $ scrap offers
    Per unit of weight, leaving a margin of 20%:
    Grade     Pay up to  Brings  Expense  Basis
    aluminum     0.4000  0.5000   0.0000  sold as is
    cable        0.7240  1.0300   0.1000  sorted
    copper       2.4800  3.1000   0.0000  sold as is

## Commands

| Command | What it's for |
|-|-|
| `buy GRADE WEIGHT AMOUNT` | A purchase, or stock that you start with |
| `sort GRADE WEIGHT PRODUCT=WEIGHT...` | A sorting or stripping job. The weight that you don't list is waste |
| `mix INTO GRADE=WEIGHT...` | Moving scrap, with its cost, onto one pile |
| `sell GRADE WEIGHT AMOUNT` | A sale, which also sets the grade's price |
| `weigh GRADE WEIGHT` | What a whole pile really weighs |
| `price GRADE PRICE` | What one unit sells for. A new product needs a price before its first job, and a guess will do |
| `margin PERCENT` | The share of the selling price that you want to keep |
| `piles`, `yields`, `offers` | What's in the yard, what each grade yields, and what to pay |
| `sales`, `losses`, `log` | The history, from `--since DATE` if you like |

Use one unit for all weights. An AMOUNT is a total, as in `450`, or a price per unit, as in `@0.45`. `sort`, `mix` and `sell` take `--expense TOTAL` for labor, freight or fees. To keep track of trash, price it at 0, list it as a product, and sell it for 0 with the dump's fee as the expense.

An entry is for today, unless you give `--date 2027-01-04`. To correct entry 4, enter it again with `--replace 4`. With no date, or with entry 4's own, the new entry takes its place. With a different date, it goes after the others of that day. `--before 4` slips in one that you forgot, and `void 4` cancels entry 4. Later costs and profits are worked out again, and a change that would make a later entry impossible is refused.

The entries are kept in scrap.json in the current folder, or in `--book FILE`. The exit code is 1 for a refusal, 2 for a wrong command line or a book that can't be read or saved, and 3 if the command was carried out but its output was lost.

## What's proved

- Every cent that the entries say was paid is in a pile, in a sale's cost or in a recorded loss.
- An empty pile carries no cost, and no more weight is taken from a pile than it has.
- A sale's cost is its share of its pile's cost by weight, to the nearest cent, plus its own expense.
- The shares of a job's cost add up to it, and each is less than a cent from its product's exact part of the value. Finding the products' values, and putting each share on the right pile, is only tested.
- Given a yield and what its products are worth, the suggested price leaves the margin. It's also the highest that does, for the figures under Brings and Expense. Learning the yield, and following each product to its worth, is only tested.
- When a correction is accepted with no new date and no `--before`, the entries that stand have the dates, contents and order that they'd have if it had been entered right the first time. That the reports then agree, when a correction is refused, and that a refusal changes nothing are only tested.

That no cost is negative and that the book is in order of date are checked at run time. Mixing, weighing, corrections, the command line and the reports are otherwise only tested, by examples and, for the costs, against a plain model. Saving is tested with simulated crashes, power cuts and runs at the same time.
