part of market

// Only a grade that has a yield is ever searched from.
pub proof fn searches_are_few(market: Market, known: Known, purpose: Purpose) {
  require market.is_right(known, purpose)
  claim known.searches() <= market.yields.size

  pigeonhole(known.reached.keys(), grade => grade, market.yields.keys())
}
