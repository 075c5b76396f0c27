// Why `surely_keeps` is right, despite rounding.
part of outlook

spec fn are_in_range(seats: F32, demand: F32, unsold: F32) -> Bool {
  1.0 <= seats <= 65_535.0 and 0.0 <= demand <= 1e18 and unsold <= 1.0
}

// What's known of `z`, the quantile of a chance, from `q`, which is twice the chance less 1.
spec fn is_bounded(q: F32, z: F32) -> Bool {
  -1.0 <= q <= 1.0
    and -3.0 <= z <= 3.0
    and (q < 1e-8 or z >= 1.298 * q)
    and (q > -1e-8 or z >= 2.643 * q)
    and (q < -1e-8 or z >= -1e-7)
}

proof fn the_quantile_is_bounded(chance: F32) {
  require 0.0 < chance <= 1.0
  claim is_bounded(2.0 * chance - 1.0, normal_quantile(chance))
}

proof fn a_high_chance_covers(seats: F32, demand: F32, q: F32, z: F32) {
  require are_in_range(seats, demand, 1.0), is_bounded(q, z), q > 0.0
  require q * q * demand * 1.68 >= (seats - demand).mul_add((seats - demand).abs(), 0.001)
  claim seats <= demand + demand.sqrt() * z

  shortfall = seats - demand
  prove demand >= 0.1
  if shortfall >= 0.01 {
    prove q >= 1e-8
    prove q * q * demand * 1.68 >= shortfall * shortfall * 0.9999
    prove demand.sqrt() * z >= 1.001 * shortfall
  } else if shortfall >= -0.01 {
    prove q * q * demand >= 0.0005
    prove q >= 1e-8
    prove demand.sqrt() * z >= 0.02
  } else if demand <= 1e6 {
    prove demand.sqrt() * z >= -0.001
  } else {
    prove demand.sqrt() <= 0.01 * demand
    prove demand.sqrt() * z >= -0.1 * demand
  }
}

proof fn a_low_chance_covers(seats: F32, demand: F32, q: F32, z: F32) {
  require are_in_range(seats, demand, 1.0), is_bounded(q, z), q <= 0.0
  require q * q * demand * -7.0 >= (seats - demand).mul_add((seats - demand).abs(), 0.001)
  claim seats <= demand + demand.sqrt() * z

  shortfall = seats - demand
  prove shortfall <= -0.01
  if demand > 1e6 {
    prove demand.sqrt() <= 0.01 * demand
    prove demand.sqrt() * z >= -0.1 * demand
  } else if q > -1e-8 {
    prove demand.sqrt() * z >= -0.001
  } else {
    the_root_is_smaller(demand, q, z, shortfall)
  }
}

proof fn the_root_is_smaller(demand: F32, q: F32, z: F32, shortfall: F32) {
  require 0.5 <= demand <= 1e6,
    -1.0 <= q <= -1e-8,
    2.643 * q <= z <= 3.0,
    -2e6 <= shortfall <= -0.01
  require q * q * demand * -7.0 >= shortfall * shortfall.abs() * 1.000_01
  claim demand.sqrt() * z >= 0.9995 * shortfall

  cases z <= 0.0
}
