// What the analyst supplies, and the checks on it.
import json { Json }

// These ranges are what the vector lanes have room for. They also keep one lane's revenue for a
// season inside an Int.
pub type Count = Int where 1 <= it <= 65_535
pub type Money = Decimal(2)
pub type Price = Money where 0 < it <= 10_000_000
pub const max_fares = 255

type Budget = Money where 0 <= it <= 10_000_000
pub type People = F64 where 0.0 <= it <= 65_535.0
pub type Percent = Int where 0 <= it <= 100

type Name = Text
  where not it.is_blank(), "can't be blank",
    not it.chars.any(c => c.is_unsafe_to_print()), "can't have control characters"

pub data Fare {
  name: Name,
  price: Price,
  opening_forecast: List<People>,  // The buyers that are expected at first, in each period.
}

pub data Customer {
  name: Name,
  travelers: List<People>,  // How many come on average, in each booking period.
  pays_from: Budget,        // The most that each would pay is spread evenly over this range.
  pays_up_to: Budget,
  cheapest_fare: Name?,  // They can't accept the conditions of any fare below this one.
} where pays_from <= pays_up_to, "pays_from is above pays_up_to"

pub data Shock {
  from_season: Count,
  to_season: Count,
  demand_percent: Size? = none,
  customer: Name? = none,  // With none, the change in demand hits every type of customer.
  fare: Name? = none,
  price: Price? = none,  // What that fare costs everyone in these seasons.
}
  where from_season <= to_season, "from_season is after to_season",
    (fare is none) == (price is none), "fare and price go together",
    price is not none or demand_percent is not none, "a shock needs a price or a demand_percent",
    customer is none or demand_percent is not none, "customer goes with demand_percent"

pub type Rule = fixed | sales | unconstrained | sell_up | measured

pub data Method {
  name: Name,
  forecast: Rule,
  memory: Count = 20,  // Each departure moves the forecast 1/memory of the way to what it showed.
  sell_up_percent: List<Percent> = [],  // One for each booking period.
}
  where (forecast is :sell_up) == (sell_up_percent.size > 0),
    "sell_up_percent goes with the sell_up forecast, which needs it"

pub data Scenario {
  seats: Count,
  seasons: Count,
  departures_per_season: Count,
  moments_per_period: Count = 120,  // At most one traveler comes in each moment.
  fares: List<Fare>,                // `read` sorts them by their listed prices.
  customers: List<Customer>,
  shocks: List<Shock> = [],
  methods: List<Method>,
}

Scenario is Json

pub data Invalid { reason: Text }

pub fn read(source: [u8]) -> Scenario {
  // The fares are in the order of their listed prices. A shock can give a season another order,
  // which tariff.stet works out.
  claim if succeeds {
    every at in 1..result.fares.size { result.fares[at - 1].price < result.fares[at].price }
  }

  var scenario = json.decode_strict<Scenario>(source) catch e { fail Invalid { reason: "{e}" } }
  scenario.fares.sort_by(fare => fare.price.units)
  scenario.check_fares()
  scenario.check_customers()
  scenario.check_shocks()
  scenario.check_repricings()
  scenario.check_methods()
  scenario
}

pub fn Scenario.periods(self) -> Size { @fares[0].opening_forecast.size }

pub fn Scenario.find_fare(self, name: Str) -> Int? { @fares.find_where(fare => fare.name == name) }

// Numbers the departures of all seasons from 0.
pub fn Scenario.departure_number(self, season: Int, departure: Int) -> u32 {
  u32(season * @departures_per_season + departure)
}

// A departure's number chooses its travelers, so no two of a lane's may share one.
pub proof fn later_departures_have_higher_numbers(
  scenario: Scenario,
  a: (Size, Size),
  b: (Size, Size),
) {
  require a < b, b.0 < scenario.seasons
  require a.1 < scenario.departures_per_season, b.1 < scenario.departures_per_season
  claim scenario.departure_number(a.0, a.1) < scenario.departure_number(b.0, b.1)
}

pub fn Scenario.has_shock(self, season: Int) -> Bool { @shocks.any(shock => shock.covers(season)) }

// The file counts seasons from 1, and the code from 0.
pub fn Shock.covers(self, season: Int) -> Bool { @from_season - 1 <= season < @to_season }

// By season, whether one of the shocks has just started or ended.
pub fn turning_points(shocks: [Shock], seasons: Count) -> List<Bool> {
  claim result.size == seasons and every season, is_turning in result {
    is_turning == any shock in shocks { shock.covers(season) != shock.covers(season - 1) }
  }

  var marks = List.filled(seasons, false)
  for shock in shocks {
    marks[shock.from_season - 1] = true
    if shock.to_season < seasons { marks[shock.to_season] = true }
  }

  marks
}

fn check(holds: Bool, reason: Str) {
  if not holds { fail Invalid { reason } }
}

fn check_names(list: Str, names: [Text]) {
  check(not names.is_empty(), "{list} can't be empty")

  var seen = Set<Text>()
  for name in names {
    check(not seen.has(name), "two {list} are named {name}")
    seen.add(name)
  }
}

fn Scenario.check_fares(self) {
  check_names("fares", @fares.map(fare => fare.name))
  check(@fares.size <= max_fares, "there can be at most {max_fares} fares")
  check(@periods() > 0, "fare {@fares[0].name}: opening_forecast can't be empty")
  for at, fare in @fares {
    @check_periods("fare {fare.name}: opening_forecast", fare.opening_forecast.size)
    check(at == 0 or @fares[at - 1].price != fare.price, "two fares cost {fare.price}")
  }
}

fn Scenario.check_customers(self) {
  check_names("customers", @customers.map(customer => customer.name))
  for customer in @customers {
    @check_periods("customer {customer.name}: travelers", customer.travelers.size)
    if customer.cheapest_fare is some(name) {
      check(@find_fare(name) is not none, "customer {customer.name}: no fare is named {name}")
    }
  }
}

fn Scenario.check_methods(self) {
  check_names("methods", @methods.map(method => method.name))
  for method in @methods {
    if method.forecast is :sell_up {
      @check_periods("method {method.name}: sell_up_percent", method.sell_up_percent.size)
    }
  }
}

fn Scenario.check_periods(self, what: Str, size: Size) {
  check(
    size == @periods(),
    "{what} needs one number for each booking period, and fare {@fares[0].name} has {@periods()}",
  )
}

fn Scenario.check_shocks(self) {
  for shock in @shocks {
    check(shock.to_season <= @seasons, "a shock goes past the last season, which is {@seasons}")
    if shock.customer is some(name) {
      check(@customers.any(each => each.name == name), "shocks: no customer is named {name}")
    }

    if shock.fare is some(name) {
      check(@find_fare(name) is not none, "shocks: no fare is named {name}")
    }
  }
}

// A fare has one price in a season.
fn Scenario.check_repricings(self) {
  for fare in @fares {
    shocks = @shocks.filter(shock => shock.fare == fare.name).sorted_by(shock => shock.from_season)
    for at in 1..shocks.size {
      season = shocks[at].from_season
      check(shocks[at - 1].to_season < season, "two shocks price {fare.name} in season {season}")
    }
  }
}
