// What a sorter's tables hold.
part of market

type Draw = u32 where it < draws

spec fn are_rising(bands: [Band]) -> Bool {
  every at, band in bands {
    every earlier in 0..at { bands[earlier].below <= band.below }
  }
}

spec fn are_bands(bands: [Band], fares: Int, floors: [u8]) -> Bool {
  are_rising(bands) and every band in bands {
    band.below <= draws
      and band.traveler.reach <= fares
      and (band.traveler.cheapest == 0 or floors.has(band.traveler.cheapest))
  }
}

// The slots are in order. The rest of a bucket runs to its end, and comes just before each bucket
// but the first in which a band ends.
spec fn are_laid_out(slots: [Slot]) -> Bool {
  slots.size < max_slots
    and (every at, slot in slots {
      slot.last_draw < draws
        and every earlier in 0..at { slots[earlier].last_draw <= slot.last_draw }
    })
    and every at, slot in slots {
      bucket = slot.last_draw >> 23
      if not slot.ends_band {
        slot.last_draw == ((bucket + 1) << 23) - 1
          and at + 1 < slots.size
          and slots[at + 1].last_draw > slot.last_draw
      } else if at == 0 {
        bucket == 0
      } else {
        slots[at - 1].last_draw >> 23 == bucket
          or not slots[at - 1].ends_band and slots[at - 1].last_draw + 1 == bucket << 23
      }
    }
}

// The first draw after the slots.
spec fn end_of(slots: [Slot]) -> Int {
  if slots.last() is some(slot) { slot.last_draw + 1 } else { 0 }
}

spec fn slot_of(slots: [Slot], draw: Int) -> Int {
  claim 0 <= result <= slots.size
  claim every at in 0..result { slots[at].last_draw < draw }
  claim result == slots.size or draw <= slots[result].last_draw

  slots.find_where(slot => draw <= slot.last_draw) else slots.size
}

spec fn traveler_of(slots: [Slot], slot: Int) -> Traveler { slots.get(slot)?.traveler else nobody }

spec fn traveler_in(slots: [Slot], draw: Int) -> Traveler {
  traveler_of(slots, slot_of(slots, draw))
}

spec fn has_first_slots(slots: [Slot], first_slots: [[SlotNumber; 128]; 2], buckets: Int) -> Bool {
  every bucket in 0..min(buckets, 256) {
    first_slots[bucket / 128][bucket % 128] == slot_of(slots, bucket << 23)
  }
}

// Whether a slot ends a band in a bucket.
spec fn ends_in(slots: [Slot], at: Int, bucket: Int) -> Bool {
  0 <= at < slots.size and slots[at].ends_band and slots[at].last_draw >> 23 == bucket
}

spec fn key_of(draw: u32) -> u8 { second_byte(u8.wrap(draw >> 15)) }

// Whether a round's pivots are right for the first `done` slots. A slot's pivot is the end of the
// band that the round would skip to, if that's in the same bucket.
spec fn has_round(slots: [Slot], pivots: [u8; max_slots], round: Int, done: Int) -> Bool {
  0 <= round < 6 and every from in 0..max_slots {
    at = from + (1 << round) - 1
    is_set = at < done and at < slots.size and ends_in(slots, at, slots[from].last_draw >> 23)
    pivots[from] == if is_set { key_of(slots[at].last_draw) } else { no_pivot }
  }
}

spec fn has_pivots(slots: [Slot], pivots: [[u8; max_slots]; 6], done: Int) -> Bool {
  every round in 0..6 { has_round(slots, pivots[round], round, done) }
}

spec fn has_enough_rounds(slots: [Slot], rounds: Int, done: Int) -> Bool {
  1 <= rounds <= 6 and every at, slot in slots {
    if at < done and slot.ends_band {
      at + 1 - slot_of(slots, (slot.last_draw >> 23) << 23) < 1 << rounds
    }
  }
}

// The sets of marks are those who afford each fare, and then those who insist on each floor.
spec fn is_in(traveler: Traveler, set: Int, fares: Int, floors: [u8]) -> Bool {
  if set < fares {
    traveler.reach > set
  } else {
    traveler.cheapest >= (floors.get(set - fares) else 0)
  }
}

spec fn Lookup.is_mirrored(self) -> Bool {
  every slot in 0..max_slots { @early[slot] < 16 and @late[slot] == Int(@early[slot]) * 16 }
}

spec fn is_marked(lookups: [Lookup], set: Int, slot: Int) -> Bool {
  0 <= set < sets_per_lookup * lookups.size
    and 0 <= slot < max_slots
    and has_bit(lookups[set / sets_per_lookup].early[slot], set % sets_per_lookup)
}

spec fn are_lookups(lookups: [Lookup], slots: [Slot], fares: Int, floors: [u8], done: Int) -> Bool {
  lookups.size == (fares + floors.size + sets_per_lookup - 1) / sets_per_lookup
    and (every lookup in lookups { lookup.is_mirrored() })
    and every set in 0..fares + floors.size {
      every slot in 0..max_slots {
        is_marked(lookups, set, slot)
          == (slot < done and is_in(traveler_of(slots, slot), set, fares, floors))
      }
    }
}

spec fn Sorter.has_sets(self, fares: Int, floors: [u8]) -> Bool {
  are_lookups(@lookups, @slots, fares, floors, @slots.size)
}

// Some sorter gives a draw its traveler, and the others give it nobody.
spec fn shares_out(sorters: [Sorter], draw: u32, traveler: Traveler) -> Bool {
  (every sorter in sorters {
    traveler_in(sorter.slots, draw) == traveler or traveler_in(sorter.slots, draw) == nobody
  })
    and (traveler == nobody
      or any sorter in sorters { traveler_in(sorter.slots, draw) == traveler })
}

// The same, while the last sorter is still only its slots.
spec fn is_shared_out(sorters: [Sorter], slots: [Slot], draw: u32, traveler: Traveler) -> Bool {
  (every sorter in sorters {
    traveler_in(sorter.slots, draw) == traveler or traveler_in(sorter.slots, draw) == nobody
  })
    and (traveler_in(slots, draw) == traveler
      or traveler_in(slots, draw) == nobody
        and any sorter in sorters { traveler_in(sorter.slots, draw) == traveler })
}

spec fn sort_like(sorters: [Sorter], bands: [Band], fares: Int, floors: [u8]) -> Bool {
  sorters.size > 0
    and (every sorter in sorters { sorter.has_sets(fares, floors) })
    and every draw: Draw { shares_out(sorters, draw, traveler_at(bands, draw)) }
}
