// Flies 64 lanes through a season, under several methods at once.
import ./booking
import ./forecast { Forecast }
import ./market { Demand, Draws, Streams }
import ./marks { Marks, lanes }
import ./sales { FareSales, Sales }
import ./scenario { Method, Scenario }
import ./totals { Totals }

// The last block of a run may use only its first `size` lanes.
pub data Block { seed: u64, first_lane: u32, size: Size } where size <= lanes

// One method, and what it has come to believe in each lane.
pub type Airline { method: Method, forecast: Forecast<lanes> }

pub fn Airline.new(scenario: Scenario, take method: Method) -> Airline {
  Airline { method, forecast: Forecast.new<lanes>(scenario.fares) }
}

// One airline's season.
pub data Season { totals: Totals, lane_revenues: List<Int> }

// Each departure's travelers are drawn once, and every airline sells to them.
pub fn Block.fly_season(
  self,
  scenario: Scenario,
  demand: Demand,
  season: Int,
  edit airlines: [Airline],
) -> List<Season> {
  if airlines.is_empty() { return [] }

  (seats, fares, moments) = (u16(scenario.seats), scenario.fares.size, scenario.moments_per_period)
  (spans, sets) = (demand.spans(), demand.sets())
  var marks = List.filled(spans.size * sets, Marks.empty()), space = Draws()
  var sales = Sales.new<lanes>(scenario.periods(), fares, u16(moments))
  var sold = List.filled(airlines.size, List.filled(fares, [u32(0); lanes]))

  for departure in 0..scenario.departures_per_season {
    streams = Streams(@seed, @first_lane, scenario.departure_number(season, departure))
    for at, span in spans {
      demand.draw(streams, span, edit space, edit marks.chunk(at, sets))
    }

    for at, edit airline in airlines {
      plan = airline.forecast.plan()
      var left = [seats; lanes], holds = List<[u16; lanes]>()
      for number, span in spans {
        edit record = sales.periods[span.period]
        if span.first == 0 {
          holds = plan.holds(span.period, left)
          record.fill(FareSales.empty<lanes>())
        }

        stretch = demand.stretch(span, marks.chunk(number, sets))
        booking.sell_stretch(stretch, holds, edit left, edit record)
      }

      board(seats, sales, edit sold[at])
      airline.forecast.learn(airline.method, sales)
    }
  }

  prices = scenario.prices()
  List.filled_by(airlines.size, at => @close_books(prices, sold[at], airlines[at].forecast))
}

// Adds a departure's passengers to the season's count for each fare, and checks that they fit.
simd fn board(seats: u16, sales: Sales<lanes>, edit sold: [[u32; lanes]]) {
  var aboard = [u32(0); lanes]
  for fares in sales.periods {
    for fare, record in fares {
      edit count = sold[fare]
      for k in 0..lanes {
        aboard[k] += record.sold(k)
        count[k] += record.sold(k)
      }
    }
  }

  var fullest: u32 = 0
  for k in 0..lanes { fullest = max(fullest, aboard[k]) }
  if fullest > seats { panic("a departure has more passengers than seats") }
}

fn Block.close_books(
  self,
  prices: [u32],
  sold: [[u32; lanes]],
  forecast: Forecast<lanes>,
) -> Season {
  var totals = Totals(prices.size), lane_revenues = List.filled(@size, 0)
  for lane, edit revenue in lane_revenues {
    for fare, price in prices {
      revenue += Int(price) * sold[fare][lane]
      totals.sold[fare] += sold[fare][lane]
    }

    totals.revenue += revenue
    totals.high_payers += forecast.high_payers(lane)
  }

  Season { totals, lane_revenues }
}
