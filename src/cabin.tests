const rich = Traveler { cheapest: 0, reach: 3 }
const thrifty = Traveler { cheapest: 0, reach: 1 }
const flexible = Traveler { cheapest: 2, reach: 3 }

fn three_fares(seats: u16) -> Cabin { Cabin(seats, [9999, 20001, 50000]) }

test "a high payer takes a cheap fare while it's open, and pays more once it closes" {
  var cabin = three_fares(4)
  bought = [rich, flexible, thrifty, rich, rich, rich].map(t => cabin.serve([2, 1, 0], t).bought)
  expect bought == [0, 2, none, 1, 2, none]
  expect cabin.revenue == 9999 + 50000 + 20001 + 50000
}

test "a dearer fare stays open while a cheaper one is" {
  var cabin = three_fares(4)
  expect cabin.serve([0, 4, 4], flexible) == Sighting { cheapest_open: 0, bought: 2 }
}

test "a hold above the cabin's size closes the fare" {
  var cabin = three_fares(4)
  expect cabin.serve([65_535, 4, 0], rich) == Sighting { cheapest_open: 2, bought: 2 }
}
