# Reviews

## 2027-01-08, at 45f113d: no bug found

### What I tried
- 21,000 drawn commands through the built tool, in 300 books, with freight, suppliers, late entries, voids and corrections. I then typed each book's standing entries into a new one, with no names and with each purchase's two amounts as one. The piles, sales, losses, yields and offers agreed. Spent, Paid and Last paid matched my own sums, and `suppliers` matched `offers --from`. No refusal changed a book, and each hint about a missing price worked.
- Odd numbers, dates, time zones and names, and the largest amounts.
- A book that's cut short, empty, someone else's JSON, behind a link or piped in. Sixty runs at once, and output to a full disk.
- The saved books in src/fixtures, which print the same reports as with the build from before freight. That build refuses a book that has a purchase's expense, so it can't lose one.
- Books of 16,800 jobs, with a grade for each load, with circles, and with many stages.

### For the owner to decide
README.md or NOTES.md gives the rule behind each of these but the last, so I don't count them as bugs. Each could still cost you. They start from a new book with `margin 20`, and 1 to 5 also with `price copper 3`.

1. **An offer leaves out a purchase's freight.** After `buy cable 1000 @0.62 --expense 60 --from ridge`, `sort cable 1000 copper=300 --expense 100 --from ridge` and `sell copper 300 @3`, `suppliers` shows 0.6200 for both Last paid and Pay up to. The load made 13.3%. This is the open question in NOTES.md.
2. **An offer doesn't follow a grade into a mix under another name.** After `buy copper 1000 @2.4`, `mix bales copper=1000` and `sell bales 1000 @3 --expense 300`, copper is still offered at 2.4000, which made 10%. Baled as `mix copper copper=1000`, the sale's freight would count.
3. **The yard's offer leaves out short weight.** After `buy copper 1000 @2.4`, `weigh copper 900` and `sell copper 900 @3`, it's still 2.4000, which made 11.1% after the loss.
4. **Scrap that's mixed twice has its expense halved.** After `buy copper 1000 @2.4` and two of `mix copper copper=1000 --expense 100`, the offer allows 0.1000 a unit, where 0.2000 was spent.
5. **An old guess can set an offer.** After `price cable 5`, `buy cable 1000 500` and `sort cable 1000 cable=500 copper=150`, cable is offered at 2.3600. Sorted to the end it brings 0.90.
6. **A free sample can write off a job.** After `buy copper 1000 @2.4`, `sell copper 500 @3`, `sell copper 1 0` and `buy cable 1000 500`, the job `sort cable 1000 copper=300` is a loss of 500.00, and both offers are 0.0000.
7. **Entering the truck's bill can drop the supplier.** Ridge has two loads of 1,000 cable for 500, of which 100 was short, and cable sells at 1. Replacing one with `buy cable 1000 500 --expense 60`, with no `--from`, takes their Paid from 1,000.00 to 500.00 and their offer from 0.7600 to 0.7200. The receipt doesn't point that out.
8. **A supplier can be blamed for weight that they didn't lose.** After `buy cable 1000 500 --from ridge --date 2027-01-02` and `weigh cable 1000 --from ridge --date 2027-01-05`, a late `buy cable 400 200 --from acme --date 2027-01-03` makes ridge 400 short. The receipt shows the loss, but not the blame. And weighing again undoes neither the loss nor the blame of a mistyped weighing: only `--replace` or `void` does.
9. **Many stages of sorting make every command slow.** In a book of 16,800 jobs, where each sorted grade may yield any cleaner one, a `buy` took 4 s with 40 such grades, 22 s with 80 and 77 s with 120. I doubt that a real yard is that tangled. With 120 grades in four stages, it took from 0.6 s to 9 s, by how many products each grade had.
