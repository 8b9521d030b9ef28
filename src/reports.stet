import unicode
import ./amounts { money_text, weight_text }
import ./ledger { Ledger }

pub fn piles(ledger: Ledger) -> Text {
  var rows: List<List<Text>> = [["Pile", "Weight", "Cost"]]
  for grade in ledger.piles.keys().sorted() {
    pile = ledger.pile(grade)
    if pile.weight > 0 {
      rows.push(["{grade}", weight_text(pile.weight), money_text(pile.cost)])
    }
  }

  totals: List<List<Text>> = [
    ["In piles", money_text(ledger.piles.values().sum(pile => pile.cost))],
    ["In sales' cost", money_text(ledger.sales.sum(sale => sale.cost))],
    ["In losses", money_text(ledger.losses.sum(loss => loss.cost))],
    ["Spent", money_text(ledger.spent)],
  ]
  unicode.format_table(rows, [:left, :right, :right])
    + "\n"
    + unicode.format_table(totals, [:left, :right])
}
