// The airline's record of one departure, in each of `n` lanes. It's all that a forecast learns
// from.
import ./cabin { Sighting }
import ./model { Record }

// One fare in one booking period.
pub data FareSales<n> {
  moments_cheapest: [u16; n],  // How long it was the cheapest fare open.
  as_cheapest: [u16; n],       // What it sold in that time.
  over_cheaper: [u16; n],      // What it sold while a cheaper fare was open.
}

pub data Sales<n> {
  moments: u16,  // The length of a period.
  periods: List<List<FareSales<n>>>,
}

pub fn FareSales.empty<n>() -> FareSales<n> {
  FareSales<n> { moments_cheapest: [0; n], as_cheapest: [0; n], over_cheaper: [0; n] }
}

pub fn Sales.new<n>(periods: Size, fares: Size, moments: u16) -> Sales<n> {
  Sales<n> { moments, periods: List.filled(periods, List.filled(fares, FareSales.empty<n>())) }
}

pub inline fn FareSales.sold(self, lane: Size) -> u16 { @as_cheapest[lane] + @over_cheaper[lane] }

pub spec fn FareSales.record(self, lane: Int) -> Record {
  require 0 <= lane < n

  Record {
    moments_cheapest: @moments_cheapest[lane],
    as_cheapest: @as_cheapest[lane],
    over_cheaper: @over_cheaper[lane],
  }
}

// Adds one moment to a lane's record.
pub fn Sales.record(edit self, lane: Size, period: Size, sighting: Sighting) {
  edit fares = @periods[period]
  cheapest = sighting.cheapest_open else return
  fares[cheapest].moments_cheapest[lane] += 1

  bought = sighting.bought else return
  if bought == cheapest {
    fares[bought].as_cheapest[lane] += 1
  } else {
    fares[bought].over_cheaper[lane] += 1
  }
}
