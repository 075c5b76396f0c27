// What departures could have earned, and where the rest of it went. All amounts are in cents.
//
// A traveler's *top fare* is the dearest that they accept and can afford. Its price is the sum of
// the *steps* from each fare to the next, up to that one. So an amount needs no list of travelers,
// but only a count for each step, of those whose top fares reach it.
import ./marks { lanes }

// Who came for a departure in each lane. Both lists are by fare.
pub data Turnout {
  reached: List<[Int; lanes]>,   // The travelers whose top fare is this one or a dearer one.
  all_open: List<[u16; lanes]>,  // The tickets that they'd buy if no fare closed.
}

pub fn Turnout.new(fares: Size) -> Turnout {
  Turnout { reached: List.filled(fares, [0; lanes]), all_open: List.filled(fares, [u16(0); lanes]) }
}

// Who flew on one method's departure in each lane. Both lists are by fare.
pub data Manifest {
  top_fares: List<[u16; lanes]>,  // The passengers whose top fare is this one.
  tickets: List<[u16; lanes]>,    // Those who paid it.
}

pub fn Manifest.new(fares: Size) -> Manifest {
  nobody = List.filled(fares, [u16(0); lanes])
  Manifest { top_fares: nobody, tickets: nobody }
}

// What's for sale.
pub data Flight { seats: u16, prices: List<u32> }

inline fn Flight.step_to(self, fare: Size) -> u32 {
  if fare == 0 { @prices[0] } else { @prices[fare] - @prices[fare - 1] }
}

// What one method earned and lost.
pub data Account {
  revenue: i128 = 0,
  buy_down: i128 = 0,
  empty_seats: i128 = 0,
  crowded_out: i128 = 0,
}

inline fn Account.add(edit self, other: Account) {
  @revenue += other.revenue
  @buy_down += other.buy_down
  @empty_seats += other.empty_seats
  @crowded_out += other.crowded_out
}

// The totals of any number of departures.
pub type Losses {
  pub readonly departures: i128 = 0,
  pub readonly ceiling: i128 = 0,
  pub readonly all_open: i128 = 0,
  pub readonly accounts: List<Account>,  // In the order of the scenario's methods.
}

pub fn Losses.new(methods: Size) -> Losses { Losses { accounts: List.filled(methods, Account {}) } }

pub fn Losses.add(edit self, other: Losses) {
  require other.accounts.size == @accounts.size

  @departures += other.departures
  @ceiling += other.ceiling
  @all_open += other.all_open
  for method, edit account in @accounts { account.add(other.accounts[method]) }
}

// Returns the methods' positions, with the one that earned most first. Ties keep their order.
pub fn Losses.ranking(self) -> List<Int> {
  List.filled_by(@accounts.size, at => at).sorted_by(at => -@accounts[at].revenue)
}

// Adds one lane's departure, which has a manifest for each method.
pub fn Losses.add_departure(
  edit self,
  flight: Flight,
  turnout: Turnout,
  manifests: [Manifest],
  lane: Size,
) {
  require manifests.size == @accounts.size, lane < lanes

  @departures += 1
  @ceiling += flight.ceiling(turnout, lane)
  @all_open += flight.price_of(turnout.all_open, lane)
  for method, edit account in @accounts {
    account.add(flight.account(turnout, manifests[method], lane))
  }
}

inline fn Flight.price_of(self, counts: [[u16; lanes]], lane: Size) -> Int {
  var cents = 0
  for fare, price in @prices { cents += Int(price) * counts[fare][lane] }
  cents
}

inline fn Flight.ceiling(self, turnout: Turnout, lane: Size) -> Int {
  var cents = 0
  for fare in reverse 0..@prices.size {
    cents += @step_to(fare) * min(turnout.reached[fare][lane], Int(@seats))
  }

  cents
}

inline fn Flight.account(self, turnout: Turnout, manifest: Manifest, lane: Size) -> Account {
  passengers = manifest.top_fares.sum(counts => Int(counts[lane]))
  empty = Size(@seats - passengers)

  // `flew` counts the passengers who reach a step. Only swapping one of the others can gain it.
  var flew = 0, top_fares = 0, empty_seats = 0, crowded_out = 0
  for fare in reverse 0..@prices.size {
    flew += manifest.top_fares[fare][lane]
    left_behind = Size(turnout.reached[fare][lane] - flew)
    seated = min(left_behind, empty)
    swapped = min(left_behind - seated, passengers - flew)

    step = Int(@step_to(fare))
    top_fares += step * flew
    empty_seats += step * seated
    crowded_out += step * swapped
  }

  revenue = @price_of(manifest.tickets, lane)
  Account { revenue, buy_down: Size(top_fares - revenue), empty_seats, crowded_out }
}
