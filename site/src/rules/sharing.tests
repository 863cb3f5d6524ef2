type Few = Int where 0 <= it <= 3

// Tries every way of going on from this slot and this word.
fn least_cost(offers: [Offer], slot: Int, word: Int) -> F64? {
  if word == 4 { return 0.0 }
  var costs = List<F64>()
  for offer in offers {
    if offer.slot < slot or offer.from != word { continue }
    if least_cost(offers, offer.slot + 1, offer.to) is some(rest) { costs.push(offer.cost + rest) }
  }

  costs.min()
}

test "the chosen offers are a chain, and no other is cheaper" (drawn: List<(Few, Few, Few, i8)>) {
  offers = drawn.map(((slot, a, b, cost)) => Offer {
    slot,
    from: min(a, b),
    to: max(a, b) + 1,
    cost: F64(cost),
  })

  found = cheapest(offers, 4)
  expect found.map(chain => chain.sum(offer => offer.cost)) == least_cost(offers, 0, 0)
  chain = found else return
  expect chain[0].from == 0 and chain[chain.size - 1].to == 4
  for i in 1..chain.size {
    expect chain[i - 1].slot < chain[i].slot and chain[i - 1].to == chain[i].from
  }
}
