// Finds which band each lane's draw is in, by looking up its top two bytes in tables.
//
// The first byte picks one of 256 *buckets*. A bucket in which bands end has a *slot* for each of
// them, and one more for the rest, which also serves the buckets after it in which none ends. A
// search on the second byte then picks the slot. That leaves a few draws in 65,536 that tie with
// the end of a band, and those are placed one at a time.
part of market

// A sorter's tables each fill one vector. A period that needs more slots gets several sorters.
const max_slots = 64

// It looks up this many sets of marks at once.
const sets_per_lookup = 4

// No key's second byte is this high, so a pivot that is stops a search and never ties.
const no_pivot: u8 = 255

type SlotNumber = u8 where it < max_slots

type Sorter {
  first_slots: [[SlotNumber; 128]; 2],  // By bucket, in two halves.
  last_draws: List<u32>,                // By slot.
  rounds: Size,
  pivots: [[u8; max_slots]; 6],  // Above `pivots[round][slot]`, a search moves up 2^round slots.
  lookups: List<Lookup>,
  slots: ProofOnly<List<Slot>>,
}
  claim are_laid_out(@slots) and @last_draws == @slots.map(slot => slot.last_draw)
  claim has_first_slots(@slots, @first_slots, 256)
  claim has_pivots(@slots, @pivots, @slots.size) and has_enough_rounds(@slots, @rounds, @slots.size)

// By slot, a bit for each of four sets that its travelers are in. `late` has the same bits as
// `early`, in the high half of the byte.
data Lookup { early: [u8; max_slots], late: [u8; max_slots] }

fn bucket_of(draw: u32) -> Int { draw >> 23 }

inline fn second_byte(byte: u8) -> u8 { min(byte, no_pivot - 1) }

// The draws up to `last_draw` that no earlier slot has. The rest of a bucket doesn't end a band.
data Slot { last_draw: u32, traveler: Traveler, ends_band: Bool }

fn sorters_of(bands: [Band], fares: Size, floors: [u8]) -> List<Sorter> {
  proved require are_bands(bands, fares, floors)
  claim sort_like(result, bands, fares, floors)

  var sorters = List<Sorter>(), slots = List<Slot>(), start: u32 = 0
  for at, band in bands {
    invariant are_laid_out(slots) and end_of(slots) == start
    invariant start == if at == 0 { 0 } else { bands[at - 1].below }
    invariant every sorter in sorters { sorter.has_sets(fares, floors) }
    invariant every draw: Draw {
      is_shared_out(
        sorters,
        slots,
        draw,
        if draw < start { traveler_at(bands, draw) } else { nobody },
      )
    }

    if band.below == start { continue }

    // A later sorter has nobody below its first band, and an earlier one has nobody after its last.
    if slots.size + 3 > max_slots {
      sorters.push(Sorter(slots, fares, floors))
      slots.clear()
      add_band(edit slots, Band { below: start, traveler: nobody })
    }

    add_band(edit slots, band)
    start = band.below
  }

  sorters.push(Sorter(slots, fares, floors))
  sorters
}

fn add_band(edit slots: List<Slot>, band: Band) {
  proved require are_laid_out(slots), slots.size + 3 <= max_slots
  proved require end_of(slots) < band.below <= draws
  claim are_laid_out(slots) and end_of(slots) == band.below and slots.size <= (old slots).size + 2
  claim every draw: Draw {
    is_new = end_of(old slots) <= draw < band.below
    traveler_in(slots, draw) == if is_new { band.traveler } else { traveler_in(old slots, draw) }
  }

  slot = Slot { last_draw: band.below - 1, traveler: band.traveler, ends_band: true }
  bucket = bucket_of(slot.last_draw)
  if bucket > bucket_of(slots.last()?.last_draw else 0) {
    slots.push(Slot { ..slot, last_draw: u32((bucket << 23) - 1), ends_band: false })
  }

  slots.push(slot)
}

// The slot after `slots` has nobody.
fn Sorter.new(slots: [Slot], fares: Size, floors: [u8]) -> Sorter {
  proved require are_laid_out(slots)
  claim result.slots == slots and result.has_sets(fares, floors)

  last_draws = slots.map(slot => slot.last_draw)
  var first_slots: [[SlotNumber; 128]; 2] = [[0; 128]; 2]
  for bucket in 0..256 {
    invariant has_first_slots(slots, first_slots, bucket)

    first_slots[bucket / 128][bucket % 128] = exact_slot(last_draws, u32(bucket << 23))
  }

  var rounds: Size = 1, pivots = [[no_pivot; max_slots]; 6]
  for at, slot in slots {
    invariant has_pivots(slots, pivots, at) and has_enough_rounds(slots, rounds, at)

    if not slot.ends_band { continue }
    earlier = at - exact_slot(last_draws, u32(bucket_of(slot.last_draw) << 23))
    rounds = max(rounds, (earlier + 1).bit_width())
    for round in 0..(earlier + 1).bit_width() {
      invariant every other in 0..6 {
        has_round(slots, pivots[other], other, if other < round { at + 1 } else { at })
      }

      pivots[round][at + 1 - (1 << round)] = second_byte(u8.wrap(slot.last_draw >> 15))
    }
  }

  lookups = lookups_of(slots, fares, floors)
  Sorter { first_slots, last_draws, rounds, pivots, lookups, slots: proof_only(slots) }
}

fn lookups_of(slots: [Slot], fares: Size, floors: [u8]) -> List<Lookup> {
  require slots.size < max_slots
  claim are_lookups(result, slots, fares, floors, slots.size)

  no_sets = Lookup { early: [0; max_slots], late: [0; max_slots] }
  var lookups = List.filled((fares + floors.size).ceil_div(sets_per_lookup), no_sets)
  for at, slot in slots {
    invariant are_lookups(lookups, slots, fares, floors, at)

    spec before = lookups
    for set in 0..fares + floors.size {
      invariant lookups.size == before.size and every lookup in lookups { lookup.is_mirrored() }
      invariant every other in 0..fares + floors.size {
        every place in 0..max_slots {
          is_marked(lookups, other, place)
            == if place == at and other < set {
              is_in(slot.traveler, other, fares, floors)
            } else {
              is_marked(before, other, place)
            }
        }
      }

      is_member = if set < fares {
        slot.traveler.reach > set
      } else {
        slot.traveler.cheapest >= floors[set - fares]
      }

      if is_member {
        lookups[set / sets_per_lookup].mark(at, set % sets_per_lookup)
      }
    }
  }

  lookups
}

fn Lookup.mark(edit self, slot: Size, set: Size) {
  require slot < max_slots, set < sets_per_lookup
  claim if (old self).is_mirrored() { @is_mirrored() }
  claim every place in 0..max_slots {
    every bit in 0..sets_per_lookup {
      has_bit(@early[place], bit)
        == (has_bit((old @early)[place], bit) or place == slot and bit == set)
    }
  }

  @early[slot] |= u8(1) << set
  @late[slot] |= u8(16) << set
}

fn exact_slot(last_draws: [u32], draw: u32) -> u8 {
  claim every slots: List<Slot> {
    if are_laid_out(slots) and last_draws == slots.map(slot => slot.last_draw) {
      result == slot_of(slots, draw)
    }
  }

  u8(last_draws.partition_point(last => last < draw))
}

// Fills `slots` from the next moments of `streams`.
inline fn Sorter.sort(self, streams: Streams, edit slots: [Bytes]) {
  claim every moment, row in slots {
    every k in 0..lanes { row[k] == slot_of(@slots, streams.lane(k).draw(moment)) }
  }

  var ties = [u64(0); 128]
  is_sparse = @first_slots[1][0] == @last_draws.size
  match (@rounds, is_sparse) {
    (1, true) => @search<1, 128>(streams, edit slots, edit ties)
    (1, false) => @search<1, 256>(streams, edit slots, edit ties)
    (2, true) => @search<2, 128>(streams, edit slots, edit ties)
    (2, false) => @search<2, 256>(streams, edit slots, edit ties)
    (3, true) => @search<3, 128>(streams, edit slots, edit ties)
    (3 | 4, _) => @search<4, 256>(streams, edit slots, edit ties)
    else => @search<6, 256>(streams, edit slots, edit ties)
  }

  for first in 0..ties.size by 64 {
    invariant every moment in 0..min(first, ties.size) { ties[moment] == 0 }

    var moments = masks.bitmask_x64(k => ties[first + k] != 0)
    while moments != 0 {
      invariant @has_placed(streams, slots, ties, slots.size)
      invariant every moment in 0..first + 64 {
        ties[moment] == 0 or has_bit(moments, moment - first)
      }

      moment = first + masks.first_set_bit(moments)
      while ties[moment] != 0 {
        invariant every other in 0..first + 64 {
          ties[other] == 0 or has_bit(moments, other - first)
        }

        lane = masks.first_set_bit(ties[moment])
        slots[moment][lane] = exact_slot(@last_draws, streams.draw(lane, moment))
        ties[moment] = masks.clear_first_set_bit(ties[moment])
      }

      moments = masks.clear_first_set_bit(moments)
    }
  }
}

// It needs at least the sorter's own `rounds`, and enough `buckets` for the last to have nobody.
simd fn Sorter.search<rounds, buckets>(
  self,
  streams: Streams,
  edit slots: [Bytes],
  edit ties: [u64; 128],
) {
  require slots.size <= max_moments
  proved require @can_search(rounds, buckets)
  claim @has_placed(streams, slots, ties, slots.size)

  simd512.enable()

  // Each pass works on three moments, since each step of one has to wait for the step before.
  var moving = copy streams
  var coming = Keys.of(moving.start_hashes())
  var started = moving.start_hashes()
  prove every k in 0..lanes { moving.lane(k) == streams.lane(k).after(2) } by {
    moments_add_up(streams.lane(k), 1, 1)
  }

  for moment in 0..slots.size {
    invariant @has_placed(streams, slots, ties, moment)
    invariant every k in 0..lanes {
      stream = streams.lane(k)
      coming.are_of(k, stream.draw(moment))
        and moving.lane(k) == stream.after(moment + 2)
        and started[k % 4][k / 4] == start_hash(stream.after(moment + 2).counter)
    }

    prove every k in 0..lanes { moving.lane(k).after(1) == streams.lane(k).after(moment + 3) } by {
      moments_add_up(streams.lane(k), moment + 2, 1)
    }

    key = copy coming
    coming = Keys.of(started)
    started = moving.start_hashes()
    (slot, tied) = @place<rounds, buckets>(key)
    ties[moment] = tied
    slots[moment] = slot
  }
}

// Returns each lane's slot, and a mask of the lanes that tie, whose slots may be wrong.
inline fn Sorter.place<rounds, buckets>(self, key: Keys) -> (Bytes, u64) {
  proved require @can_search(rounds, buckets)
  claim every k in 0..lanes {
    every draw: Draw {
      if key.are_of(k, draw) and not has_bit(result.1, k) { result.0[k] == slot_of(@slots, draw) }
    }
  }

  var slot = [u8(0); lanes]
  for k in 0..lanes {
    at = Int(key.first[k] & 127)
    high = if buckets > 128 { @first_slots[1][at] } else { @first_slots[1][0] }
    slot[k] = if key.first[k] < 128 { @first_slots[0][at] } else { high }
  }

  prove every k in 0..lanes {
    is_near(@slots, key.first[k], key.second[k], slot[k], rounds)
  } by {
    a_search_starts(self, key.first[k], key.second[k], slot[k], rounds, buckets)
  }

  spec start = slot
  var pivot = [u8(0); lanes]
  for round in reverse 0..rounds {
    invariant every k in 0..lanes { is_near(@slots, key.first[k], key.second[k], slot[k], round) }
    invariant every k in 0..lanes {
      if round == rounds {
        slot[k] == start[k]
      } else if rounds == 1 {
        pivot[k] == @pivots[0][start[k]] and slot[k] == start[k] + Int(key.second[k] > pivot[k])
      } else {
        true
      }
    }

    spec before = slot
    for k in 0..lanes {
      pivot[k] = @pivots[round][Int(slot[k] & 63)]
      slot[k] = if key.second[k] > pivot[k] { slot[k] + (u8(1) << round) } else { slot[k] }
    }

    prove every k in 0..lanes { is_near(@slots, key.first[k], key.second[k], slot[k], round) } by {
      a_round_halves(self, key.first[k], key.second[k], before[k], round)
    }
  }

  // Only the pivot just above a draw's slot can tie with it.
  if rounds > 1 {
    for k in 0..lanes { pivot[k] = @pivots[0][Int(slot[k] & 63)] }
  }

  prove every k in 0..lanes {
    every draw: Draw {
      if key.are_of(k, draw) and key.second[k] != pivot[k] { slot[k] == slot_of(@slots, draw) }
    }
  } by {
    a_search_ends(self, draw, slot[k])
  }

  (slot, masks.bitmask_x64(k => key.second[k] == pivot[k]))
}

// Marks each moment in the sets that its slot's traveler is in. With `adds`, it keeps their old
// marks.
inline fn Sorter.write(self, slots: [Bytes; max_moments], adds: Bool, edit sets: [Marks]) {
  proved require every lookup in @lookups { lookup.is_mirrored() }
  proved require @lookups.size == (sets.size + sets_per_lookup - 1) / sets_per_lookup
  claim every set, marks in sets { @has_written(slots, adds, (old sets)[set], marks, set) }

  for number, lookup in @lookups {
    invariant every set, marks in sets {
      if set < sets_per_lookup * number {
        @has_written(slots, adds, (old sets)[set], marks, set)
      } else {
        marks == (old sets)[set]
      }
    }

    edit group = sets.chunk_up_to(number, sets_per_lookup)
    match group.size {
      1 => lookup.write<1>(slots, adds, edit group)
      2 => lookup.write<2>(slots, adds, edit group)
      3 => lookup.write<3>(slots, adds, edit group)
      else => lookup.write<4>(slots, adds, edit group)
    }
  }
}

// Writes the first `count` of the lookup's sets, or with `adds`, adds to what's in them.
simd fn Lookup.write<count>(self, slots: [Bytes; max_moments], adds: Bool, edit sets: [Marks]) {
  require sets.size == count, count <= sets_per_lookup
  proved require @is_mirrored()
  claim @has_written(slots, adds, old sets, sets, max_moments)

  simd512.enable()
  for first in 0..max_moments by 8 {
    invariant @has_written(slots, adds, old sets, sets, first)

    bits = @rows(slots[first..first + 8])
    spec before = sets
    for set in 0..count {
      invariant every other, marks in sets {
        every row in 0..rows {
          every k in 0..lanes {
            (had, new) = (before[other].bits[row][k], bits[other][k])
            marks.bits[row][k]
              == if other >= set or row != first / 8 { had } else if adds { had | new } else { new }
          }
        }
      }

      edit into = sets[set].bits[first / 8]
      for k in 0..lanes {
        into[k] = if adds { into[k] | bits[set][k] } else { bits[set][k] }
      }
    }
  }
}

// Turns eight moments' slots into a row of bits for each of the lookup's sets.
inline fn Lookup.rows(self, slots: [Bytes]) -> [Bytes; sets_per_lookup] {
  require slots.size == 8
  proved require @is_mirrored()
  claim every set in 0..sets_per_lookup {
    every k in 0..lanes {
      every moment in 0..8 {
        has_bit(result[set][k], moment) == @has(slots[moment][k], set)
      }
    }
  }

  // Row i starts with moments i and i + 4, by set, and each half of a byte is then transposed.
  var bits = [[u8(0); lanes]; 4]
  for i in 0..4 {
    for k in 0..lanes {
      bits[i][k] = @early[Int(slots[i][k] & 63)] | @late[Int(slots[i + 4][k] & 63)]
    }
  }

  prove every k in 0..lanes {
    every i in 0..4 {
      every set in 0..sets_per_lookup {
        has_bit(bits[i][k], set) == @has(slots[i][k], set)
          and has_bit(bits[i][k], set + 4) == @has(slots[i + 4][k], set)
      }
    }
  }

  (a, c) = exchange(bits[0], bits[2], 2, 0x33)
  (b, d) = exchange(bits[1], bits[3], 2, 0x33)
  (first, second) = exchange(a, b, 1, 0x55)
  (third, fourth) = exchange(c, d, 1, 0x55)
  prove every k in 0..lanes {
    every set in 0..sets_per_lookup {
      every moment in 0..8 {
        has_bit([first[k], second[k], third[k], fourth[k]][set], moment)
          == has_bit(bits[moment % 4][k], set + 4 * (moment / 4))
      }
    }
  } by {
    transposes([bits[0][k], bits[1][k], bits[2][k], bits[3][k]], set, moment)
  }

  [first, second, third, fourth]
}

// Swaps the bits of `b` that are in `low` with the bits of `a` that are `shift` above those.
inline fn exchange(a: Bytes, b: Bytes, shift: Int, low: u8) -> (Bytes, Bytes) {
  require 0 < shift <= 2
  claim every k in 0..lanes {
    (result.0[k], result.1[k]) == exchanged(a[k], b[k], shift, low)
  }

  var new_a = [u8(0); lanes], new_b = [u8(0); lanes]
  for k in 0..lanes {
    new_a[k] = (a[k] & low) | ((b[k] <<% shift) & ~low)
    new_b[k] = ((a[k] >> shift) & low) | (b[k] & ~low)
  }

  (new_a, new_b)
}
