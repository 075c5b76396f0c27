// Turns an outlook's beliefs by rung into beliefs by tier, as `forecast.merged` does.
part of outlook

// What an outlook expects, by period and then by tier. Limits are set from nothing else of it.
pub data TierBeliefs { has_learned: Bool, buyers: [Row], loyal: [Row] }

// The space in which tied fares' beliefs are added up. It stays empty if there are no ties.
pub type TierSums { tiers: Tiers, buyers: List<Row> = [], loyal: List<Row> = [] }

pub fn TierSums.new(take tiers: Tiers) -> TierSums { TierSums { tiers } }

// Call this as each departure starts.
pub inline fn TierSums.add_up(edit self, outlook: Outlook) {
  if not @tiers.have_ties() { return }
  add_up_tiers(@tiers, outlook.buyers, outlook.loyal_buyers(), edit @buyers)
  add_up_tiers(@tiers, outlook.loyal, outlook.loyal_buyers(), edit @loyal)
}

// Takes the outlook that was last added up. With no ties, its own rows are already by tier.
pub inline fn TierSums.beliefs(self, outlook: Outlook) -> TierBeliefs {
  has_learned = outlook.has_learned
  if @tiers.have_ties() {
    TierBeliefs { has_learned, buyers: @buyers, loyal: @loyal }
  } else {
    TierBeliefs { has_learned, buyers: outlook.buyers, loyal: outlook.loyal }
  }
}

// In each period, a tier's sum is its first fare's row of `firsts` plus the others' rows of
// `others`.
simd fn add_up_tiers(tiers: Tiers, firsts: [Row], others: [Row], edit sums: List<Row>) {
  (rungs, periods) = (tiers.of_rung.size, firsts.size / tiers.of_rung.size)
  sums.clear()
  sums.reserve(periods * tiers.prices.size)
  for period in 0..periods {
    for rung, tier in tiers.of_rung {
      if edit sums.get(period * tiers.prices.size + tier) is some(sum) {
        row = others[period * rungs + rung]
        for k in 0..lanes { sum[k] += row[k] }
      } else {
        sums.push(firsts[period * rungs + rung])
      }
    }
  }
}
