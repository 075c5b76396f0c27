// The airline's record of one departure. It's all that a forecast learns from.
import ./cabin { Sighting }
import ./model { Record }

// One fare in one booking period.
pub data FareSales {
  moments_cheapest: u16 = 0,  // How long it was the cheapest fare open.
  as_cheapest: u16 = 0,       // What it sold in that time.
  over_cheaper: u16 = 0,      // What it sold while a cheaper fare was open.
}

pub data Sales {
  moments: u16,  // The length of a period.
  periods: List<List<FareSales>>,
}

pub fn Sales.new(periods: Size, fares: Size, moments: u16) -> Sales {
  Sales { moments, periods: List.filled(periods, List.filled(fares, FareSales {})) }
}

pub fn FareSales.sold(self) -> u16 { @as_cheapest + @over_cheaper }

pub spec fn FareSales.record(self) -> Record {
  Record {
    moments_cheapest: @moments_cheapest,
    as_cheapest: @as_cheapest,
    over_cheaper: @over_cheaper,
  }
}

// Adds one moment to the record.
pub fn Sales.record(edit self, period: Size, sighting: Sighting) {
  edit fares = @periods[period]
  cheapest = sighting.cheapest_open else return
  fares[cheapest].moments_cheapest += 1

  bought = sighting.bought else return
  if bought == cheapest { fares[bought].as_cheapest += 1 } else { fares[bought].over_cheaper += 1 }
}
