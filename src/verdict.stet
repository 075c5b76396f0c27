// Judges whether a method spirals down, and whether it recovers after a shock.
import big { Integer }
import ./fare_gap { FareGap }
import ./luck { Luck }
import ./totals { Totals }

// Fewer lanes than this get no verdict. However well they agree, they can all miss something rare.
const min_lanes = 16

// A smaller change in revenue than this counts as steady.
pub const drift_percent = 2

pub table Drift | text: Str {
  spirals       | "spirals down"
  overprotects  | "keeps too many seats"
  steady        | "holds steady"
  improves      | "improves"
  unclear       | "needs more lanes"
}

spec fn loses(last: Totals, opening: Totals) -> Bool { 100 * last.revenue < 98 * opening.revenue }
spec fn gains(last: Totals, opening: Totals) -> Bool { 100 * last.revenue > 102 * opening.revenue }

// Whether a smaller share is left of the average fare than of the passengers, with the divisions
// multiplied out: (revenue / passengers) / (its opening value) < passengers / (its opening value).
spec fn is_fare_down_more(last: Totals, opening: Totals) -> Bool {
  (ours, theirs) = (last.sold.sum(), opening.sold.sum())
  last.revenue * theirs * theirs < opening.revenue * ours * ours
}

// Compares the last season of a method that met no shocks with what the opening limits earn from
// the same travelers. Its own first season wouldn't do, since a quick method falls within that one.
pub fn drift(last: Totals, opening: Totals, luck: Luck<drift_percent>, fare_gap: FareGap) -> Drift {
  require last.revenue >= 0, opening.revenue >= 0
  require last.passengers() >= 0, opening.passengers() >= 0

  claim if luck.lanes < 16 { result is :unclear }

  // With more lanes, a verdict is held back just when luck could have decided it.
  claim if luck.lanes >= 16 {
    (result is :unclear)
      == (luck.could_cross_low()
        or luck.could_cross_high()
        or loses(last, opening) and fare_gap.is_in_doubt())
  }

  claim if result is :steady { not loses(last, opening) and not gains(last, opening) }
  claim if result is :improves { gains(last, opening) }

  // A loss of over 2% is put down to whichever fell by the larger share.
  claim if result is :spirals { loses(last, opening) and is_fare_down_more(last, opening) }
  claim if result is :overprotects {
    loses(last, opening) and not is_fare_down_more(last, opening)
  }

  if luck.lanes < min_lanes { return :unclear }
  if luck.could_cross_low() or luck.could_cross_high() { return :unclear }

  change = last.revenue - opening.revenue
  if change.abs() * 100 <= opening.revenue * drift_percent { return :steady }
  if change > 0 { return :improves }

  // A spiral loses more by selling too cheaply than by selling too little.
  if fare_gap.is_in_doubt() { return :unclear }
  ours = times_square(last.revenue, opening.passengers())
  theirs = times_square(opening.revenue, last.passengers())
  if ours.compare(theirs) < 0 { :spirals } else { :overprotects }
}

// A large run takes this past 128 bits, and a float would split an exact tie.
fn times_square(cents: i128, passengers: Int) -> Integer {
  claim result.value() == cents * passengers * passengers

  Integer.from_i128(cents).mul_int(passengers).mul_int(passengers)
}

// A method within this much of its twin is level with it.
pub const recovery_percent = 1

// The seasons `start..end` all have a shock, and the seasons `end..next` have none.
pub data Episode { start: Size, end: Size, next: Size }

pub fn episodes(shocked: [Bool]) -> List<Episode> {
  var found = List<Episode>(), at: Size = 0
  while shocked[at..].find(true) is some(wait) {
    start = at + wait
    end = start + (shocked[start..].find(false) else shocked.size - start)
    at = end + (shocked[end..].find(true) else shocked.size - end)
    found.push(Episode { start, end, next: at })
  }

  found
}

// Whether a season has no shock, and is the last before one or before the end.
pub fn ends_calm_spell(shocked: [Bool], season: Size) -> Bool {
  not shocked[season] and (season + 1 == shocked.size or shocked[season + 1])
}

// Where a method has caught up with its twin, this says how many seasons that took.
pub type Recovery =
  | unclear
  | still_behind
  | ends_ahead
  | recovers(Size)
  | rejoins_spiral(Size)
  | rejoins_path(Size)

spec fn is_behind(cents: Int, twin: Int) -> Bool { 100 * cents < 99 * twin }
spec fn is_ahead(cents: Int, twin: Int) -> Bool { 100 * cents > 101 * twin }
spec fn is_level(cents: Int, twin: Int) -> Bool { 99 * twin <= 100 * cents <= 101 * twin }

// Takes the revenue of each season since a shock ended, what the method's twin earned without
// shocks, the luck between the two in the last of those seasons, and the verdict on that twin.
pub fn recovery(
  actual: [i128],
  calm: [i128],
  last_luck: Luck<recovery_percent>,
  twin: Drift,
) -> Recovery {
  require calm.all(cents => cents >= 0)

  claim if last_luck.lanes < 16 { result is :unclear }

  // Catching up is only called a recovery, or a spiral, if the twin is known to be just that.
  claim if result is :recovers(_) { twin is :steady | :improves | :overprotects }
  claim if result is :rejoins_spiral(_) { twin is :spirals }

  // It's counted from the first season after which the method stays with its twin.
  claim if result is :rejoins_spiral(from) | :rejoins_path(from) {
    from < calm.size
      and (every at in from..calm.size { is_level(actual[at], calm[at]) })
      and (from == 0 or not is_level(actual[from - 1], calm[from - 1]))
  }

  claim if result is :recovers(from) {
    from < calm.size
      and (every at in from..calm.size { not is_behind(actual[at], calm[at]) })
      and (from == 0 or is_behind(actual[from - 1], calm[from - 1]))
  }

  // A method that hasn't come back is put on the side where it really ends.
  claim if result is :still_behind { is_behind(actual[actual.size - 1], calm[calm.size - 1]) }
  claim if result is :ends_ahead {
    is_ahead(actual[actual.size - 1], calm[calm.size - 1]) and twin is :spirals | :unclear
  }

  if last_luck.lanes < min_lanes { return :unclear }

  // A method that's ahead of a sound twin has recovered, but one above a spiral hasn't rejoined it.
  must_be_level = twin is :spirals | :unclear
  if last_luck.could_cross_low() { return :unclear }
  if must_be_level and last_luck.could_cross_high() { return :unclear }

  last = calm.size - 1
  seasons = seasons_to_recover(actual, calm, must_be_level) else {
    return if actual[last] > calm[last] { :ends_ahead } else { :still_behind }
  }

  match twin {
    :steady | :improves | :overprotects => :recovers(seasons)
    :spirals => :rejoins_spiral(seasons)
    :unclear => :rejoins_path(seasons)
  }
}

// Returns how many seasons it took to recover for good, or none if it hadn't by the last.
fn seasons_to_recover(actual: [i128], calm: [i128], must_be_level: Bool) -> Size? {
  require actual.size == calm.size, actual.size > 0

  for season in reverse 0..actual.size {
    lead = actual[season] - calm[season]
    distance = if must_be_level { lead.abs() } else { -lead }
    if distance * 100 > calm[season] * recovery_percent {
      return if season == actual.size - 1 { none } else { season + 1 }
    }
  }

  0
}
