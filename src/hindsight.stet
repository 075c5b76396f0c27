// Watches a block's sales, and keeps what no forecast may see: the top fare of everyone who came.
import ./block { Watcher }
import ./booking { Stretch }
import ./ledger { Ledger }
import ./losses { Flight, Losses, Manifest, Turnout }
import ./marks { Bytes, lanes }

pub type Hindsight {
  flight: Flight,
  from_lane: Size,  // Only the block's lanes in this range count.
  to_lane: Size,
  pub readonly losses: Losses,  // Of the season so far.

  // The departure that's on sale.
  crowd: Crowd,
  manifests: List<Manifest>,
}

pub fn Hindsight.new(
  take flight: Flight,
  methods: Size,
  from_lane: Size,
  to_lane: Size,
) -> Hindsight {
  crowd = Crowd(flight)
  manifests = List.filled(methods, Manifest(flight.prices.size))
  Hindsight { flight, from_lane, to_lane, losses: Losses(methods), crowd, manifests }
}

// Forgets the last season's losses, and takes the new one's prices.
pub fn Hindsight.start_season(edit self, prices: [u32]) {
  require prices.size == @flight.prices.size

  (@flight.prices, @losses) = (prices, Losses(@manifests.size))
}

// A departure's travelers, and a cabin that sells to them with every fare open.
type Crowd { turnout: Turnout, ledger: Ledger, left: [u16; lanes] }

fn Crowd.new(flight: Flight) -> Crowd {
  fares = flight.prices.size
  Crowd { turnout: Turnout(fares), ledger: Ledger(fares), left: [flight.seats; lanes] }
}

simd fn Crowd.add(edit self, stretch: Stretch) {
  proved require booking.are_in_order(stretch.floors)

  for fare, edit reached in @turnout.reached {
    marks = stretch.affords[fare]
    for k in 0..lanes { reached[k] += marks.total(k) }
  }

  _ = booking.sell_stretch(stretch, edit @left, edit @ledger, _ => [0; lanes])
  @ledger.end_period()
  for fare, edit tickets in @turnout.all_open { tickets = @ledger.sold[fare] }
}

pub Hindsight is Watcher {
  fn see_travelers(edit self, stretch: Stretch) { @crowd.add(stretch) }

  // A traveler flies just if they come before their top fare closes. Within a period the cheapest
  // open fare only rises, so a fare closes once it and those below it have had their time as the
  // cheapest.
  simd fn see_sale(edit self, method: Size, stretch: Stretch, first: u16, ledger: Ledger) {
    // No method's sale reaches the crowd, from which the ceiling and all open are worked out.
    claim identical(self, Hindsight { ..old self, manifests: @manifests })

    edit manifest = @manifests[method]
    var open_for = [u16(0); lanes], closed_at: Bytes = [0; lanes]
    for fare in ledger.first..ledger.fares.size {
      if ledger.entries[fare].was_cheapest {
        moments = ledger.fares[fare].moments_cheapest
        for k in 0..lanes { open_for[k] += moments[k] }
        for k in 0..lanes { closed_at[k] = u8(open_for[k].saturating_sub(first)) }
      }

      var flew = stretch.affords[fare].count_before(closed_at)
      if stretch.affords.get(fare + 1) is some(dearer) {
        richer = dearer.count_before(closed_at)
        for k in 0..lanes { flew[k] -= richer[k] }
      }

      edit passengers = manifest.top_fares[fare]
      for k in 0..lanes { passengers[k] += flew[k] }
      manifest.tickets[fare] = ledger.sold[fare]
    }
  }

  fn end_departure(edit self) {
    for lane in @from_lane..@to_lane {
      @losses.add_departure(@flight, @crowd.turnout, @manifests, lane)
    }

    @crowd = Crowd(@flight)
    @manifests.fill(Manifest(@flight.prices.size))
  }
}
