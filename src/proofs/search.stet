// Why a search on a draw's top two bytes finds its slot, unless it ties.
part of market

spec fn Sorter.can_search(self, rounds: Int, buckets: Int) -> Bool {
  @rounds <= rounds <= 6 and (buckets > 128 or @first_slots[1][0] == @last_draws.size)
}

// In the first `moments`, each draw that isn't marked as a tie has its slot.
spec fn Sorter.has_placed(
  self,
  streams: Streams,
  slots: [Bytes],
  ties: [u64; 128],
  moments: Int,
) -> Bool {
  moments <= slots.size <= max_moments and every moment in 0..moments {
    every k in 0..lanes {
      has_bit(ties[moment], k) or slots[moment][k] == slot_of(@slots, streams.lane(k).draw(moment))
    }
  }
}

// Whether a slot ends a band in a bucket, at a lower second byte than `key`.
spec fn ends_below(slots: [Slot], at: Int, bucket: Int, key: Int) -> Bool {
  ends_in(slots, at, bucket) and key_of(slots[at].last_draw) < key
}

// A search has passed only bands that end below its key, and can pass the rest in these `rounds`.
spec fn is_near(slots: [Slot], bucket: Int, key: Int, at: Int, rounds: Int) -> Bool {
  0 <= rounds <= 6
    and 0 <= at <= slots.size
    and (at == slot_of(slots, bucket << 23) or ends_below(slots, at - 1, bucket, key))
    and not ends_below(slots, at + (1 << rounds) - 1, bucket, key)
}

proof fn a_search_starts(sorter: Sorter, bucket: u8, key: u8, at: Int, rounds: Int, buckets: Int) {
  require sorter.can_search(rounds, buckets)
  require at
    == if bucket < 128 or buckets > 128 {
      sorter.first_slots[bucket / 128][bucket % 128]
    } else {
      sorter.first_slots[1][0]
    }

  claim is_near(sorter.slots, bucket, key, at, rounds)
  claim at == slot_of(sorter.slots, Int(bucket) << 23)

  prove sorter.first_slots[1][0] == slot_of(sorter.slots, 128 << 23)
}

// Where a search can be, a pivot is the end of a band in the search's own bucket, if there's one.
proof fn a_pivot_is_in_the_bucket(sorter: Sorter, bucket: u8, at: Int, round: Int) {
  require 0 <= round < 6, 0 <= at <= sorter.slots.size
  require at == slot_of(sorter.slots, Int(bucket) << 23) or ends_in(sorter.slots, at - 1, bucket)
  claim if ends_in(sorter.slots, at + (1 << round) - 1, bucket) {
    sorter.pivots[round][at] == key_of(sorter.slots[at + (1 << round) - 1].last_draw)
  } else {
    sorter.pivots[round][at] == no_pivot
  }
}

proof fn a_round_halves(sorter: Sorter, bucket: u8, key: u8, at: Int, round: Int) {
  require 0 <= round < 6, is_near(sorter.slots, bucket, key, at, round + 1)
  claim is_near(
    sorter.slots,
    bucket,
    key,
    if key > sorter.pivots[round][at] { at + (1 << round) } else { at },
    round,
  )

  a_pivot_is_in_the_bucket(sorter, bucket, at, round)
}

proof fn a_search_ends(sorter: Sorter, draw: Draw, at: Int) {
  require is_near(sorter.slots, draw >> 23, key_of(draw), at, 0)
  claim if not ends_in(sorter.slots, at, draw >> 23) or key_of(draw) != sorter.pivots[0][at] {
    at == slot_of(sorter.slots, draw)
  }
}
