import runtime
import sim
import tasks

fn sold(sales: LaneSales, k: Size) -> u16 { sales.as_cheapest[k] + sales.over_cheaper[k] }

test "a ledger adds up stretches, forgets a period, and counts the departure's passengers" {
  var ledger = Ledger(3), season = List.filled(3, [u32(1); lanes])
  for _ in 0..3 {
    ledger.add_as_cheapest(1, [120; lanes], [100; lanes])
    ledger.add_over_cheaper(2, [7; lanes])
  }

  expect ledger.first == 1 and ledger.entries[0].is_blank()
  expect ledger.fares[1].moments_cheapest[5] == 360 and sold(ledger.fares[1], 5) == 300
  expect ledger.fares[2].moments_cheapest[5] == 0 and sold(ledger.fares[2], 5) == 21

  ledger.end_period()
  ledger.add_as_cheapest(2, [9; lanes], [4; lanes])
  expect ledger.first == 2 and sold(ledger.fares[2], 5) == 4
  ledger.show_all()
  expect ledger.first == 0 and ledger.fares[1] == LaneSales.empty()

  for _ in 0..2 { ledger.end_departure(325, edit season) }
  expect season.map(counts => counts[5]) == [1, 301, 26]
}

// Returns why a departure is stopped, when one lane has 200 passengers at each fare but the last.
fn objection(seats: u16, lane: Size, fares: Size, last: u8) -> Text? {
  sim.allow_panics(1)
  tasks.isolated(() => {
    var ledger = Ledger(fares)
    var season = List.filled(fares, [u32(0); lanes])
    var bought = [u8(0); lanes]
    for fare in 0..fares {
      bought[lane] = if fare == fares - 1 { last } else { 200 }
      ledger.add_as_cheapest(fare, bought, bought)
    }

    ledger.end_departure(seats, edit season)
  }) catch _ {
    return runtime.last_stop()?.message else "stopped"
  }

  none
}

test "one passenger too many stops the run, in any lane" {
  lane = each(0..lanes)
  expect objection(407, lane, 3, 7) is none
  expect objection(407, lane, 3, 8) == "a departure has more passengers than seats"
}

test "a count of passengers can't wrap around to fit the largest cabin" {
  expect objection(65_535, 9, 328, 135) is none
  expect objection(65_535, 9, 328, 136) is not none
}
