test "a ledger adds up stretches, forgets a period, and counts the departure's passengers" {
  var ledger = Ledger(3), season = List.filled(3, [u32(1); lanes])
  for _ in 0..3 {
    ledger.add_as_cheapest(1, [120; lanes], [100; lanes])
    ledger.add_over_cheaper(2, [7; lanes])
  }

  expect ledger.first == 1 and ledger.entries[0].is_blank()
  expect ledger.fares[1].moments_cheapest[5] == 360 and ledger.fares[1].sold(5) == 300
  expect ledger.fares[2].moments_cheapest[5] == 0 and ledger.fares[2].sold(5) == 21

  ledger.end_period()
  ledger.add_as_cheapest(2, [9; lanes], [4; lanes])
  expect ledger.first == 2 and ledger.fares[2].sold(5) == 4
  ledger.show_all()
  expect ledger.first == 0 and ledger.fares[1] == FareSales.empty<lanes>()

  for _ in 0..2 { ledger.end_departure(325, edit season) }
  expect season.map(counts => counts[5]) == [1, 301, 26]
}
