// Why `surely_keeps` is right, despite rounding.
part of outlook

spec fn are_in_range(seats: F32, demand: F32, unsold: F32) -> Bool {
  1.0 <= seats <= 65_535.0 and 0.0 <= demand <= 1e18 and unsold <= 1.0
}

// What's known of `z`, the quantile of a chance, from `q`, which is twice the chance less 1.
spec fn is_bounded(q: F32, z: F32) -> Bool {
  -1.0 <= q <= 1.0
    and -3.0 <= z <= 3.0
    and (q < 1e-8 or z >= 1.298 * q)
    and (q > -1e-8 or z >= 2.643 * q)
    and (q < -1e-8 or z >= -1e-7)
}

proof fn a_high_chance_covers(seats: F32, demand: F32, q: F32, z: F32) {
  require are_in_range(seats, demand, 1.0), is_bounded(q, z), q > 0.0
  require q * q * demand * 1.68 >= (seats - demand).mul_add((seats - demand).abs(), 0.001)
  claim seats <= demand + demand.sqrt() * z

  shortfall = seats - demand
  if shortfall >= 0.01 {
    prove demand.sqrt() * z >= 1.001 * shortfall
  } else if shortfall >= -0.01 {
    // Only the thousandth to spare is at stake here.
    prove demand.sqrt() * z >= 0.02
  } else {
    // The demand alone covers the seats.
    cases demand <= 1e6
  }
}

proof fn a_low_chance_covers(seats: F32, demand: F32, q: F32, z: F32) {
  require are_in_range(seats, demand, 1.0), is_bounded(q, z), q <= 0.0
  require q * q * demand * -7.0 >= (seats - demand).mul_add((seats - demand).abs(), 0.001)
  claim seats <= demand + demand.sqrt() * z

  shortfall = seats - demand
  prove shortfall <= -0.01

  // Otherwise the spread is too small to matter.
  if demand <= 1e6 and q <= -1e-8 { the_root_is_smaller(demand, q, z, shortfall) }
}

proof fn the_root_is_smaller(demand: F32, q: F32, z: F32, shortfall: F32) {
  require 0.5 <= demand <= 1e6,
    -1.0 <= q <= -1e-8,
    2.643 * q <= z <= 3.0,
    -2e6 <= shortfall <= -0.01
  require q * q * demand * -7.0 >= shortfall * shortfall.abs() * 1.000_01
  claim demand.sqrt() * z >= 0.9995 * shortfall
}
