// What departures could have earned, and where the rest of it went. All amounts are in cents.
//
// A traveler's *top fare* is the dearest that they accept and can afford. Its price is the sum of
// the *steps* from each fare to the next, up to that one. So an amount needs no list of travelers,
// but only a count for each step, of those whose top fares reach it.
import ./marks { lanes }
import ./totals { worth }

// Who came for a departure in each lane. Both lists are by fare.
pub data Turnout {
  reached: List<[Int; lanes]>,   // The travelers whose top fare is this one or a dearer one.
  all_open: List<[u16; lanes]>,  // The tickets that they'd buy if no fare closed.
}

pub fn Turnout.new(fares: Size) -> Turnout {
  Turnout { reached: List.filled(fares, [0; lanes]), all_open: List.filled(fares, [u16(0); lanes]) }
}

// Who flew on one method's departure in each lane. Both lists are by fare.
pub data Manifest {
  top_fares: List<[u16; lanes]>,  // The passengers whose top fare is this one.
  tickets: List<[u16; lanes]>,    // Those who paid it.
}

pub fn Manifest.new(fares: Size) -> Manifest {
  nobody = List.filled(fares, [u16(0); lanes])
  Manifest { top_fares: nobody, tickets: nobody }
}

// What's for sale.
pub data Flight { seats: u16, prices: List<u32> }

inline fn Flight.step_to(self, fare: Size) -> u32 {
  if fare == 0 { @prices[0] } else { @prices[fare] - @prices[fare - 1] }
}

spec fn Flight.price(self, fare: Int) -> Int { @prices.get(fare) else 0 }

// How many seats would go to top fares from `fare` up, if the highest were seated first.
spec fn Flight.seats_from(self, turnout: Turnout, lane: Int, fare: Int) -> Int {
  is_fare = 0 <= fare < @prices.size and fare < turnout.reached.size and 0 <= lane < lanes
  if is_fare { min(turnout.reached[fare][lane], Int(@seats)) } else { 0 }
}

// The sum of those seats' top fares. From fare 0, it's the ceiling.
spec fn Flight.best_from(self, turnout: Turnout, lane: Int, fare: Int) -> Int {
  decreases @prices.size - fare

  if fare >= @prices.size { return 0 }
  seats = @seats_from(turnout, lane, fare) - @seats_from(turnout, lane, fare + 1)
  seats * @price(fare) + @best_from(turnout, lane, fare + 1)
}

// What one method earned and lost.
pub data Account {
  revenue: i128 = 0,
  buy_down: i128 = 0,
  empty_seats: i128 = 0,
  crowded_out: i128 = 0,
}

// Whether revenue and the three losses add up to a ceiling, and none is negative.
spec fn Account.explains(self, ceiling: Int) -> Bool {
  @revenue + @buy_down + @empty_seats + @crowded_out == ceiling
    and @revenue >= 0
    and @buy_down >= 0
    and @empty_seats >= 0
    and @crowded_out >= 0
}

inline fn Account.add(edit self, other: Account) {
  @revenue += other.revenue
  @buy_down += other.buy_down
  @empty_seats += other.empty_seats
  @crowded_out += other.crowded_out
}

// The totals of any number of departures.
pub type Losses {
  pub readonly departures: i128 = 0,
  pub readonly ceiling: i128 = 0,
  pub readonly all_open: i128 = 0,
  pub readonly accounts: List<Account>,  // In the order of the scenario's methods.
}
  claim every account in @accounts { account.explains(@ceiling) }

pub fn Losses.new(methods: Size) -> Losses { Losses { accounts: List.filled(methods, Account {}) } }

pub fn Losses.add(edit self, other: Losses) {
  require other.accounts.size == @accounts.size

  // No cent is lost, counted twice or moved to another method or amount.
  claim @departures == old @departures + other.departures
  claim @ceiling == old @ceiling + other.ceiling and @all_open == old @all_open + other.all_open
  claim @accounts.size == other.accounts.size and every method, account in @accounts {
    (a, b) = ((old @accounts)[method], other.accounts[method])
    account.revenue == a.revenue + b.revenue
      and account.buy_down == a.buy_down + b.buy_down
      and account.empty_seats == a.empty_seats + b.empty_seats
      and account.crowded_out == a.crowded_out + b.crowded_out
  }

  @departures += other.departures
  @ceiling += other.ceiling
  @all_open += other.all_open
  for method, edit account in @accounts { account.add(other.accounts[method]) }
}

// Returns the methods' positions, with the one that earned most first. Ties keep their order.
pub fn Losses.ranking(self) -> List<Int> {
  claim is_permutation(result, range_list(0, @accounts.size))
  claim every at in 1..result.size {
    (above, below) = (@accounts[result[at - 1]].revenue, @accounts[result[at]].revenue)
    above > below or above == below and result[at - 1] < result[at]
  }

  List.filled_by(@accounts.size, at => at).sorted_by(at => -@accounts[at].revenue)
}

// Adds one lane's departure, which has a manifest for each method.
pub fn Losses.add_departure(
  edit self,
  flight: Flight,
  turnout: Turnout,
  manifests: [Manifest],
  lane: Size,
) {
  require manifests.size == @accounts.size, lane < lanes

  // The ceiling and all open owe nothing to the manifests.
  claim @ceiling == old @ceiling + flight.best_from(turnout, lane, 0)
  claim @all_open == old @all_open + flight.worth_of(turnout.all_open, lane)

  // A method's revenue is what its own tickets cost.
  claim @accounts.size == manifests.size and every method, account in @accounts {
    account.revenue
      == (old @accounts)[method].revenue + flight.worth_of(manifests[method].tickets, lane)
  }

  @departures += 1
  @ceiling += flight.ceiling(turnout, lane)
  @all_open += flight.price_of(turnout.all_open, lane)
  for method, edit account in @accounts {
    account.add(flight.account(turnout, manifests[method], lane))
  }
}

spec fn in_lane(counts: [[u16; lanes]], lane: Int) -> [Int] {
  counts.map(row => Int(row.get(lane) else 0))
}

spec fn Flight.worth_of(self, tickets: [[u16; lanes]], lane: Int) -> Int {
  worth(@prices, in_lane(tickets, lane), @prices.size)
}

inline fn Flight.price_of(self, counts: [[u16; lanes]], lane: Size) -> Int {
  claim result >= 0 and result == @worth_of(counts, lane)

  var cents = 0
  for fare, price in @prices { cents += Int(price) * counts[fare][lane] }
  cents
}

// The part of the ceiling that's in the steps to `fare` and above.
spec fn Flight.steps_from(self, turnout: Turnout, lane: Int, fare: Int) -> Int {
  @best_from(turnout, lane, fare) - @price(fare - 1) * @seats_from(turnout, lane, fare)
}

inline fn Flight.ceiling(self, turnout: Turnout, lane: Size) -> Int {
  claim result == @best_from(turnout, lane, 0)

  var cents = 0
  for fare in reverse 0..@prices.size {
    invariant cents == @steps_from(turnout, lane, fare)

    cents += @step_to(fare) * min(turnout.reached[fare][lane], Int(@seats))
  }

  cents
}

inline fn Flight.account(self, turnout: Turnout, manifest: Manifest, lane: Size) -> Account {
  require manifest.top_fares.size == @prices.size
  claim result.explains(@best_from(turnout, lane, 0))
  claim result.revenue == @worth_of(manifest.tickets, lane)

  passengers = manifest.top_fares.sum(counts => Int(counts[lane]))
  empty = Size(@seats - passengers)

  // `flew` counts the passengers who reach a step. Only swapping one of the others can gain it.
  var flew = 0, top_fares = 0, empty_seats = 0, crowded_out = 0
  for fare in reverse 0..@prices.size {
    invariant flew == manifest.top_fares[fare..].sum(counts => Int(counts[lane]))
    invariant top_fares + empty_seats + crowded_out == @steps_from(turnout, lane, fare)
    invariant empty_seats >= 0 and crowded_out >= 0

    flew += manifest.top_fares[fare][lane]
    left_behind = Size(turnout.reached[fare][lane] - flew)
    seated = min(left_behind, empty)
    swapped = min(left_behind - seated, passengers - flew)
    prove flew + seated + swapped == @seats_from(turnout, lane, fare)

    step = Int(@step_to(fare))
    top_fares += step * flew
    empty_seats += step * seated
    crowded_out += step * swapped
  }

  revenue = @price_of(manifest.tickets, lane)
  Account { revenue, buy_down: Size(top_fares - revenue), empty_seats, crowded_out }
}
