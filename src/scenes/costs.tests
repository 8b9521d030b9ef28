// How cost follows scrap from its purchase to its sale.
import server/scenarios
import ../main { enter, scrap, with_book }
import ./books { collected_loads, some_cable }

test "cost follows a load from its purchase to its sale" with scenarios {
  with_book(some_cable, () => {
    expect enter("sort Cable 1000 copper=300 aluminum=200 --expense 100") == """
      #4 2020-03-02 sorted 1,000 cable into 300 copper + 200 aluminum, with 100.00 of expense
        aluminum: weight 0 -> 200, cost 0.00 -> 60.00
        cable: weight 1,000 -> 0, cost 500.00 -> 0.00
        copper: weight 0 -> 300, cost 0.00 -> 540.00
      """
    expect enter("weigh copper 290") == """
      #5 2020-03-02 weighed copper at 290
        copper: weight 300 -> 290, cost 540.00 -> 522.00
        loss #5: 18.00
      """
    expect enter("mix 'light metal' copper=10 aluminum=200") == """
      #6 2020-03-02 mixed 10 copper + 200 aluminum into light metal
        aluminum: weight 200 -> 0, cost 60.00 -> 0.00
        copper: weight 290 -> 280, cost 522.00 -> 504.00
        light metal: weight 0 -> 210, cost 0.00 -> 78.00
      """
    expect enter("sell copper 200 @3.10 --expense 20") == """
      #7 2020-03-02 sold 200 copper for 620.00, with 20.00 of expense
        copper: weight 280 -> 80, cost 504.00 -> 144.00
        sale #7: cost 380.00, profit 240.00
      """
    expect scrap("piles") == """
      Pile         Weight    Cost
      copper           80  144.00
      light metal     210   78.00

      In piles        222.00
      In sales' cost  380.00
      In losses        18.00
      Spent           620.00
      """
  })
}

test "the reports show each profit and loss, from a date if one is given" with scenarios {
  with_book(some_cable, () => {
    _ = enter("sell cable 100 80")
    _ = enter("sort cable 10 --expense 2")
    _ = scrap("sell cable 200 @0.45 --date 2020-03-03")
    _ = scrap("weigh cable 650 --date 2020-03-03")
    expect scrap("sales") == """
      Sale   Date        Grade  Weight  Received    Cost  Profit
      #4     2020-03-02  cable     100     80.00   50.00   30.00
      #6     2020-03-03  cable     200     90.00  100.00  -10.00
      Total                               170.00  150.00   20.00
      """
    expect scrap("losses") == """
      Loss   Date        Grade  Weight   Cost  Cause
      #5     2020-03-02  cable      10   7.00  yielded no value
      #7     2020-03-03  cable      40  20.00  weighed short
      Total                             27.00
      """
    expect scrap("sales --since 2020-03-03").ends_with("    90.00  100.00  -10.00")
    expect scrap("losses --since 2020-03-03").ends_with("    20.00")
    expect scrap("log --since 2020-03-03") == """
      #6 2020-03-03 sold 200 cable for 90.00
      #7 2020-03-03 weighed cable at 650
      """
  })
}

test "a purchase's expense is on its receipt, and goes on its pile" with scenarios {
  with_book([], () => {
    expect enter(collected_loads[0]) == """
      #1 2020-03-03 bought 1,000 cable for 500.00, with 60.00 of expense
        cable: weight 0 -> 1,000, cost 0.00 -> 560.00
      """
    expect enter(collected_loads[1]) == """
      #2 2020-03-03 bought 500 cable for 375.00, with 40.50 of expense, from ridge
        cable: weight 1,000 -> 1,500, cost 560.00 -> 975.50
      """
    expect enter(collected_loads[2]) == """
      #3 2020-03-03 bought 2,000 steel for 0.00, with 80.00 of expense, from ridge
        steel: weight 0 -> 2,000, cost 0.00 -> 80.00
      """
    expect enter(collected_loads[3]) == """
      #4 2020-03-03 sold 600 cable for 540.00, with 10.00 of expense
        cable: weight 1,500 -> 900, cost 975.50 -> 585.30
        sale #4: cost 400.20, profit 139.80
      """
  })
}
