// Shares out a row of words among a row of slots, keeping both in order. The slots are guides when
// lines are being broken, and the stretches of one guide when a line is being set.

// An offer by one slot to take the words in `from..to`.
pub data Offer { slot: Int, from: Int, to: Int, cost: F64 }

data Chain { offers: List<Offer>, cost: F64 }

// The cheapest offers that take each word once, with at most one offer from each slot.
pub fn cheapest(offers: [Offer], word_count: Size) -> List<Offer>? {
  // For each number of words, this has the best way that's been found to place that many.
  var best = List<Chain?>.filled(word_count + 1, none)
  best[0] = Chain { offers: [], cost: 0.0 }

  // A slot's later words are tried first, so that none of its offers builds on another of its own.
  for offer in offers.sorted_by(offer => (offer.slot, -offer.from)) {
    before = best[offer.from] else continue
    cost = before.cost + offer.cost
    if best[offer.to] is some(rival) and rival.cost <= cost { continue }
    best[offer.to] = Chain { offers: before.offers + [offer], cost }
  }

  best[word_count]?.offers
}
