// Plans fares that cost the same as one fare. Those at one price make up a *tier*, and limits.stet
// sees only the tiers.
part of outlook

// The limits of a season's fares, in the order of their prices.
pub type FareLimits {
  tiers: List<Size>,        // Each fare's tier.
  merged: Outlook? = none,  // If any fares are tied, the departure's outlook by tier.
  by_tier: Limits,
}
  claim every method { @tiers == old @tiers }

// Whether each fare shares a tier with the one below it just when it costs the same.
spec fn are_tiers(tiers: [Size], fares: [Fare]) -> Bool {
  tiers.size == fares.size and every at in 1..fares.size {
    tiers[at] == tiers[at - 1] + Int(fares[at].price != fares[at - 1].price)
  }
}

pub fn FareLimits.new(fares: [Fare]) -> FareLimits {
  claim are_tiers(result.tiers, fares)

  var prices = List<u32>(), tiers = List<Size>()
  for at, fare in fares {
    invariant at == 0
      or tiers[at - 1] == prices.size - 1 and prices.last() == fares[at - 1].price.units

    price = u32(fare.price.units)
    if prices.last() != price { prices.push(price) }
    tiers.push(prices.size - 1)
  }

  FareLimits { tiers, by_tier: Limits(prices, Forecast(fares).plan()) }
}

pub inline fn FareLimits.start_departure(edit self, outlook: Outlook) {
  count = @by_tier.prices.size
  if count < @tiers.size { @merged = outlook.merged(@tiers, count) }
  @by_tier.start_departure(@merged else outlook)
}

pub inline fn FareLimits.start_period(
  edit self,
  outlook: Outlook,
  period: Size,
  left: [u16; lanes],
) {
  @by_tier.start_period(@merged else outlook, period, left)
}

pub inline fn FareLimits.hold(edit self, outlook: Outlook, fare: Size) -> [u16; lanes] {
  // Every fare of the tier has this hold until the period ends.
  claim @by_tier.has_hold(@tiers[fare], result) and @by_tier.keeps_holds(old @by_tier)

  @by_tier.hold(@merged else outlook, @tiers[fare])
}

// Returns an outlook with one fare for each of `count` tiers, as `forecast.merged` does. It's only
// for setting limits.
fn Outlook.merged(self, tiers: [Size], count: Size) -> Outlook {
  loyal = if @loyal.is_empty() { @buyers[..] } else { @loyal[..] }
  Outlook {
    ..self,
    fares: count,
    buyers: add_up_tiers(tiers, @buyers, loyal),
    loyal: add_up_tiers(tiers, @loyal, loyal),
  }
}

// By period and then by tier, the first fare's row of `firsts` plus the others' rows of `others`.
simd fn add_up_tiers(tiers: [Size], firsts: [Row], others: [Row]) -> List<Row> {
  var sums = List<Row>()
  sums.reserve(firsts.size)
  for from in 0..firsts.size by tiers.size {
    for fare, tier in tiers {
      if fare > 0 and tier == tiers[fare - 1] {
        row = others[from + fare]
        edit sum = sums[sums.size - 1]
        for k in 0..lanes { sum[k] += row[k] }
      } else {
        sums.push(firsts[from + fare])
      }
    }
  }

  sums
}
