// The model of how bands are chosen, which tries every way to split the sizes. A split is a list of
// its bands' first sizes, and `prices` has the price of a band that starts at each size.

// The sorts are stable, so the last tie goes to the split whose bands start, and so end, soonest.
pub fn cheapest_split(
  smallest: Int,
  largest: Int,
  limit: Int,
  prices: Map<Int, Int>,
  free_from: Int?,
) -> List<Int> {
  allowed = every_split(smallest, largest).filter(firsts => firsts.size <= limit)
  allowed.sorted()
    .sorted_by(firsts => (takings(firsts, largest, prices, free_from), firsts.size))[0]
}

// Lists the first sizes of the bands, for every way to split the sizes.
fn every_split(smallest: Int, largest: Int) -> List<List<Int>> {
  var splits: List<List<Int>> = [[smallest]]
  for size in smallest + 1..=largest { splits += splits.map(firsts => firsts + [size]) }
  splits
}

fn takings(firsts: [Int], largest: Int, prices: Map<Int, Int>, free_from: Int?) -> Int {
  var cents = 0, price = 0
  for guests in firsts[0]..=largest {
    if firsts.has(guests) { price = prices[guests] }
    cents += payers(guests, free_from) * price
  }

  cents
}

// Counts the guests who pay. The first is the leader.
pub fn payers(guests: Int, free_from: Int?) -> Int {
  var count = 0
  for guest in 1..=guests {
    travels_free = guest == 1 and free_from is some(size) and guests >= size
    if not travels_free { count += 1 }
  }

  count
}
