// Bounds on the rounding in a squared distance.
part of detail

proof fn tolerance_covers_rounding(from: Vector, to: Vector) {
  require is_in_range(from), is_in_range(to)

  spec wide = wide_squared_distance(from, to)
  spec distance = squared_distance(to - from)
  claim clearly_under(wide) <= F64(distance.low) <= wide * (1.0 - 1e-8)
  claim wide * (1.0 + 1e-8) < F64(distance.high) <= clearly_over(wide)
  claim 0.0 <= wide <= 1e38, distance.low.abs() <= 1e38, distance.high.abs() <= 1e38

  (offset, exact) = (to - from, to.to_f64() - from.to_f64())
  offset_error(from.x, to.x)
  square_error(offset.x, exact.x)
  offset_error(from.y, to.y)
  square_error(offset.y, exact.y)
  offset_error(from.z, to.z)
  square_error(offset.z, exact.z)
  sum_error(offset.times(offset), exact.times(exact))
  bounds_error(offset.x * offset.x + offset.y * offset.y + offset.z * offset.z, wide)
}

spec fn is_square(rounded: F32, exact: F64) -> Bool {
  0.0 <= exact <= 5e36
    and 0.0 <= rounded <= 5e36
    and exact * (1.0 - 1.85e-7) - 1e-44 <= F64(rounded) <= exact * (1.0 + 1.85e-7) + 1e-44
}

proof fn square_error(rounded: F32, exact: F64) {
  require is_offset(rounded, exact)
  claim is_square(rounded * rounded, exact * exact) by {
    cases exact >= 0.0, rounded >= 0.0, F64(rounded) >= exact, exact.abs() <= 1e-30
  }
}

proof fn sum_error(rounded: Vector, exact: Vec3<F64>) {
  require is_square(rounded.x, exact.x),
    is_square(rounded.y, exact.y),
    is_square(rounded.z, exact.z)
  claim is_sum(rounded.x + rounded.y + rounded.z, exact.x + exact.y + exact.z)
}

spec fn is_sum(rounded: F32, exact: F64) -> Bool {
  0.0 <= exact <= 2e37
    and 0.0 <= rounded <= 2e37
    and exact * (1.0 - 3.1e-7) - 1e-42 <= F64(rounded) <= exact * (1.0 + 3.1e-7) + 1e-42
}

proof fn bounds_error(rounded: F32, wide: F64) {
  require is_sum(rounded, wide)

  spec error = rounded * tolerance + F32.smallest_normal()
  claim clearly_under(wide) <= F64(rounded - error) <= wide * (1.0 - 1e-8) by {
    cases rounded >= error
  }

  claim wide * (1.0 + 1e-8) < F64(rounded + error) <= clearly_over(wide)
}

proof fn widening_keeps_order(distance: F32, limit: F32) {
  require distance.abs() <= 1e38
  claim (distance > limit) == (F64(distance) > F64(limit)) by { cases limit.abs() <= 2e38 }
}
