# Reviews

## 2027-01-08, at 45f113d: no bug found

### What I tried
- 21,000 drawn commands through the built tool, in 300 books, with freight, suppliers, late entries, voids and corrections. I then typed each book's standing entries into a new one, with no names and with each purchase's two amounts as one. The piles, sales, losses, yields and offers agreed. Spent, Paid and Last paid matched my own sums, and `suppliers` matched `offers --from`. No refusal changed a book, and each hint about a missing price worked.
- Odd numbers, dates, time zones and names, and the largest amounts.
- A book that's cut short, empty, someone else's JSON, behind a link or piped in. Sixty runs at once, and output to a full disk.
- The saved books in src/fixtures, which print the same reports as with the build from before freight. That build refuses a book that has a purchase's expense, so it can't lose one.
- Books of 16,800 jobs, with a grade for each load, with circles, and with many stages.

### For the owner to decide
README.md or NOTES.md gives the rule behind each of these but the last, so I don't count them as bugs. Each could still cost you. They start from a new book with `margin 20`, and 1 to 5 also with `price copper 3`.

1. **An offer leaves out a purchase's freight.** After `buy cable 1000 @0.62 --expense 60 --from ridge`, `sort cable 1000 copper=300 --expense 100 --from ridge` and `sell copper 300 @3`, `suppliers` shows 0.6200 for both Last paid and Pay up to. The load made 13.3%. This is the open question in NOTES.md.
2. **An offer doesn't follow a grade into a mix under another name.** After `buy copper 1000 @2.4`, `mix bales copper=1000` and `sell bales 1000 @3 --expense 300`, copper is still offered at 2.4000, which made 10%. Baled as `mix copper copper=1000`, the sale's freight would count.
3. **The yard's offer leaves out short weight.** After `buy copper 1000 @2.4`, `weigh copper 900` and `sell copper 900 @3`, it's still 2.4000, which made 11.1% after the loss.
4. **Scrap that's mixed twice has its expense halved.** After `buy copper 1000 @2.4` and two of `mix copper copper=1000 --expense 100`, the offer allows 0.1000 a unit, where 0.2000 was spent.
5. **An old guess can set an offer.** After `price cable 5`, `buy cable 1000 500` and `sort cable 1000 cable=500 copper=150`, cable is offered at 2.3600. Sorted to the end it brings 0.90.
6. **A free sample can write off a job.** After `buy copper 1000 @2.4`, `sell copper 500 @3`, `sell copper 1 0` and `buy cable 1000 500`, the job `sort cable 1000 copper=300` is a loss of 500.00, and both offers are 0.0000.
7. **Entering the truck's bill can drop the supplier.** Ridge has two loads of 1,000 cable for 500, of which 100 was short, and cable sells at 1. Replacing one with `buy cable 1000 500 --expense 60`, with no `--from`, takes their Paid from 1,000.00 to 500.00 and their offer from 0.7600 to 0.7200. The receipt doesn't point that out.
8. **A supplier can be blamed for weight that they didn't lose.** After `buy cable 1000 500 --from ridge --date 2027-01-02` and `weigh cable 1000 --from ridge --date 2027-01-05`, a late `buy cable 400 200 --from acme --date 2027-01-03` makes ridge 400 short. The receipt shows the loss, but not the blame. And weighing again undoes neither the loss nor the blame of a mistyped weighing: only `--replace` or `void` does.
9. **Many stages of sorting make every command slow.** In a book of 16,800 jobs, where each sorted grade may yield any cleaner one, a `buy` took 4 s with 40 such grades, 22 s with 80 and 77 s with 120. I doubt that a real yard is that tangled. With 120 grades in four stages, it took from 0.6 s to 9 s, by how many products each grade had.

## 2027-01-08, at 5aae259: one bug, a slow report

### What I tried
- The last review mostly compared the tool with itself, so I wrote a separate model of the rules in NOTES.md. I ran 38,900 drawn commands through both, in 300 books, with circles, mixes, suppliers, moved corrections and `--before` a void entry. They agreed on what's refused, on each receipt's figures, and on all seven reports, with `--since` and `--from`.
- 400 runs killed at about the time that they save, a book with no room to grow, a backup moved over the book during a run, and closed output. No book was damaged, and no entry with a receipt was lost.
- Misplaced, repeated and empty options, names in other alphabets, and a file name that isn't UTF-8.
- README.md's advice on trash and on a wrong loss, and undoing mistakes.
- `offers` on books with a grade for each day's batch.

### Bug: `offers` takes minutes on a small book whose batches have their own names
A grade has one pile, so an owner who wants each day's wire kept apart has to name it. Some cable turns up in the wire, as in README.md. This is five years of one batch each working day, in 5,003 entries:

    scrap margin 20; scrap price copper 3; scrap price cable 0.75
    for n in $(seq 1250); do
      scrap buy cable 1000 500
      scrap price wire$n 1.5
      scrap sort cable 1000 wire$n=500
      scrap sort wire$n 500 copper=250 cable=1
    done
    scrap offers

**Right answer:** the report in a few seconds at most, since it's needed every day and the yard has just two stages of sorting. `piles` takes 0.09 s on this book, and `offers` takes 0.02 s on the same one without `cable=1`.

**What it did:** `offers` took 170 s. It took 1.1 s with 250 batches and 9.2 s with 500, so twice the batches take eight times as long. With cable in only every fourth of the 1,250, it took 10 s.

It also happens with no circle. Where each lot is sorted into copper and a remainder that joins the next lot, as in `sort lot7 1050 copper=300 lot8=50`, `offers` took 14 s for 1,000 lots and 118 s for 2,000, and `piles` 0.02 s. Both cases need hundreds of grade names.

### For the owner to decide
These go on from the list above. Each starts from a new book with `margin 20` and `price copper 3`. All but the last follow from a rule in README.md or NOTES.md.

10. **A supplier's offer misses a difference that only shows at the second stage.** Price wire at 1. Ridge and acme each sell you 1,000 cable, which is sorted under their name into 500 wire. Ridge's wire then gives 100 copper, and acme's 400. Both are offered 0.6000, which loses 300.00 on ridge's load. Naming them on the second job is refused, as "no wire has been bought from ridge". README.md's two limits for suppliers don't include this.
11. **An offer counts a grade as all sorted, though half is sold as it is.** After `buy cable 1000 @0.72`, `sort cable 500 copper=150`, `sell cable 500 @0.3` and `sell copper 150 @3`, cable is still offered at 0.7200, which lost 120.00. And before a grade's first sale, one piece is enough: `price bright 3.5`, `buy copper 1000 @2.4` and `sort copper 1 bright=1` raise copper's offer to 2.8000.
12. **One stray piece brings back an old guess in a job's costs.** Price wire at 2.5, cable at 0.75 and alu at 1, and buy cable at 0.50. Once wire has yielded 10% copper, `sort cable 1000 wire=500 alu=500` puts 384.62 on the alu. After `sort wire 100 copper=10 cable=1`, the same job puts 142.93 on it. Offers are guarded against this, but the profit on each sale isn't.
13. **A mistyped `--replace` can cancel any kind of entry.** If 4 is a sale, `buy brass 10 10 --replace 4` voids it, as the receipt shows. Voiding that purchase doesn't bring the sale back. Entering it again with `--before 4` does.
14. **`--before` can follow a date that you've corrected.** Enter 3 as 2026-01-05, and `--replace` it with 2027-01-05. A purchase with `--before 3` then lands in 2026, and changes that year's profits.
15. **A misspelled name is hard to correct once it's been sorted.** After `buy cabel 1000 500` and `sort cabel 1000 copper=300`, replacing either with `cable` is refused. You have to add the right purchase with `--before`, replace the job, and then void the wrong purchase, and nothing says so.
16. **Case isn't ignored for the Turkish ı and İ.** `buy bakır 100 100` and `buy BAKIR 100 300` make two piles, so `sell bakır 100 250` shows a profit of 150.00, where one pile would give 50.00. `demir` and `DEMİR` are two piles too. That's Unicode's usual way to compare names, so I don't count it as a bug.
