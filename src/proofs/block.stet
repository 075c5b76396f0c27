// Why sums over a block's lanes agree with sums over its fares.
part of block

// Adding up the lanes' revenues gives the same as pricing each fare's total.
proof fn lanes_add_up(prices: [u32], sold: [[u32; lanes]], revenues: [Int], count: Int) {
  require sold.size == prices.size, 0 <= count <= revenues.size <= lanes
  require every k, cents in revenues { cents == worth(prices, sold_in(sold, k), prices.size) }
  claim revenues[..count].sum() == worth(prices, sold_by(sold, count), prices.size)
  decreases count

  if count > 0 {
    lanes_add_up(prices, sold, revenues, count - 1)
    totals.worth_adds_up(
      prices,
      sold_by(sold, count - 1),
      sold_in(sold, count - 1),
      sold_by(sold, count),
      prices.size,
    )
  }
}

proof fn lanes_fit(sold: [[u32; lanes]], seats: Int, count: Int) {
  require fits(sold, seats), 0 <= count <= lanes
  claim sold_by(sold, count).sum() <= seats * count
  decreases count

  if count > 0 {
    lanes_fit(sold, seats, count - 1)
    prove sold_by(sold, count).sum() == sold_by(sold, count - 1).sum() + flown(sold, count - 1)
  }
}
