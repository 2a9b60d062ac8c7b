// Bounds on the rounding in a squared distance.
part of detail

proof fn tolerance_covers_rounding(from: Vector, to: Vector) {
  require is_in_range(from), is_in_range(to)

  spec wide = wide_squared_distance(from, to)
  spec distance = squared_distance(to - from)
  claim clearly_under(wide) <= F64(distance.low) <= wide * (1.0 - 1e-8)
  claim wide * (1.0 + 1e-8) < F64(distance.high) <= clearly_over(wide)
  claim 0.0 <= wide <= 1e38, distance.low.abs() <= 1e38, distance.high.abs() <= 1e38

  sum_is_close(from, to)
  bounds_error(plain_sum(to - from), wide)
}

pub spec fn plain_sum(offset: Vector) -> F32 {
  offset.x * offset.x + offset.y * offset.y + offset.z * offset.z
}

pub proof fn sum_is_close(from: Vector, to: Vector) {
  require is_in_range(from), is_in_range(to)
  claim is_sum(plain_sum(to - from), wide_squared_distance(from, to))

  // The errors add up through each offset, each square and their sum.
  (offset, exact) = (to - from, to.to_f64() - from.to_f64())
  offset_error(from.x, to.x)
  square_error(offset.x, exact.x)
  offset_error(from.y, to.y)
  square_error(offset.y, exact.y)
  offset_error(from.z, to.z)
  square_error(offset.z, exact.z)
  sum_error(offset.times(offset), exact.times(exact))
}

spec fn is_square(rounded: F32, exact: F64) -> Bool {
  0.0 <= exact <= 5e36
    and 0.0 <= rounded <= 5e36
    and exact * (1.0 - 1.85e-7) - 1e-44 <= F64(rounded) <= exact * (1.0 + 1.85e-7) + 1e-44
}

proof fn square_error(rounded: F32, exact: F64) {
  require is_offset(rounded, exact)
  claim is_square(rounded * rounded, exact * exact) by {
    cases exact >= 0.0, rounded >= 0.0, F64(rounded) >= exact, exact.abs() <= 1e-30
  }
}

proof fn sum_error(rounded: Vector, exact: Vec3<F64>) {
  require is_square(rounded.x, exact.x),
    is_square(rounded.y, exact.y),
    is_square(rounded.z, exact.z)
  claim is_sum(rounded.x + rounded.y + rounded.z, exact.x + exact.y + exact.z)
}

pub spec fn is_sum(rounded: F32, exact: F64) -> Bool {
  0.0 <= exact <= 2e37
    and 0.0 <= rounded <= 2e37
    and exact * (1.0 - 3.1e-7) - 1e-42 <= F64(rounded) <= exact * (1.0 + 3.1e-7) + 1e-42
}

proof fn bounds_error(rounded: F32, wide: F64) {
  require is_sum(rounded, wide)

  spec error = rounded * tolerance + F32.smallest_normal()
  claim clearly_under(wide) <= F64(rounded - error) <= wide * (1.0 - 1e-8)

  claim wide * (1.0 + 1e-8) < F64(rounded + error) <= clearly_over(wide)
}

proof fn widening_keeps_order(distance: F32, limit: F32) {
  require distance.abs() <= 1e38
  claim (distance > limit) == (F64(distance) > F64(limit))
}

// What the vector code takes a sphere's squared distance to be.
pub spec fn estimate(eye: Vector?, center: Vector) -> Estimate {
  if eye is some(from) {
    fused_squared_distance(center - from)
  } else {
    Estimate { low: flat_distance, high: flat_distance }
  }
}

pub proof fn estimate_agrees(eye: Vector?, center: Vector, limit: F32) {
  require is_eye(eye), is_in_range(center)
  claim if estimate(eye, center).low > limit { appears_beyond(eye, center, limit) }
  claim if appears_beyond(eye, center, limit) { estimate(eye, center).high > limit }

  if eye is some(from) { fused_estimate_agrees(from, center, limit) }
}

pub proof fn fused_estimate_agrees(from: Vector, to: Vector, limit: F32) {
  require is_in_range(from), is_in_range(to)

  spec distance = fused_squared_distance(to - from)
  claim if distance.low > limit { is_beyond(from, to, limit) }
  claim if is_beyond(from, to, limit) { distance.high > limit }

  // Its bounds are so wide that `is_beyond` has a sure answer outside them.
  fused_estimate_is_wide(from, to)
  widening_keeps_order(distance.low, limit)
  widening_keeps_order(distance.high, limit)
}

pub spec fn Estimate.is_clear_of(self, wide: F64) -> Bool {
  0.0 <= wide <= 2e37
    and F64(@low) <= clearly_under(wide)
    and F64(@high) >= clearly_over(wide)
    and @low.abs() <= 1e38
    and @high.abs() <= 1e38
}

pub proof fn fused_estimate_is_wide(from: Vector, to: Vector) {
  require is_in_range(from), is_in_range(to)
  claim fused_squared_distance(to - from).is_clear_of(wide_squared_distance(from, to))

  (offset, exact) = (to - from, to.to_f64() - from.to_f64())
  offset_error(from.x, to.x)
  offset_error(from.y, to.y)
  offset_error(from.z, to.z)
  square_error(offset.x, exact.x)
  square_error(offset.y, exact.y)
  square_error(offset.z, exact.z)
  fused_sum_error(offset, exact.times(exact))
  fused_bounds_error(fused_sum(offset), wide_squared_distance(from, to))
}

spec fn fused_sum(offset: Vector) -> F32 {
  offset.x.mul_add(offset.x, offset.y.mul_add(offset.y, offset.z * offset.z))
}

spec fn is_fused_sum(rounded: F32, exact: F64) -> Bool {
  0.0 <= exact <= 2e37
    and 0.0 <= rounded <= 2e37
    and exact * (1.0 - 5e-7) - 1e-42 <= F64(rounded) <= exact * (1.0 + 5e-7) + 1e-42
}

proof fn fused_sum_error(offset: Vector, exact: Vec3<F64>) {
  require offset.x.abs() <= 2.1e18, offset.y.abs() <= 2.1e18, offset.z.abs() <= 2.1e18
  require is_square(offset.x * offset.x, exact.x),
    is_square(offset.y * offset.y, exact.y),
    is_square(offset.z * offset.z, exact.z)
  claim is_fused_sum(fused_sum(offset), exact.x + exact.y + exact.z)

  // Each of the two fused steps rounds once.
  partial = offset.y.mul_add(offset.y, offset.z * offset.z)
  fused_step(offset.y, offset.z * offset.z)
  fused_step(offset.x, partial)
  fused_steps(offset.times(offset), exact, partial, fused_sum(offset))
}

spec fn is_fused(fused: F32, square: F32, rest: F32) -> Bool {
  apart = F64(square) + F64(rest)
  0.0 <= fused <= 2e37
    and apart * (1.0 - 1.3e-7) - 1e-44 <= F64(fused) <= apart * (1.0 + 1.3e-7) + 1e-44
}

proof fn fused_steps(squares: Vector, exact: Vec3<F64>, partial: F32, whole: F32) {
  require is_square(squares.x, exact.x),
    is_square(squares.y, exact.y),
    is_square(squares.z, exact.z)
  require is_fused(partial, squares.y, squares.z), is_fused(whole, squares.x, partial)
  claim is_fused_sum(whole, exact.x + exact.y + exact.z)

  // Each fused step adds its own error to that of the squares.
  (two, three) = (exact.y + exact.z, exact.x + exact.y + exact.z)
  prove 0.0 <= three <= 2e37
  prove F64(partial) >= two * (1.0 - 3.3e-7) - 1e-43
  prove F64(partial) <= two * (1.0 + 3.3e-7) + 1e-43
  prove F64(whole) >= three * (1.0 - 5e-7) - 1e-42
  prove F64(whole) <= three * (1.0 + 5e-7) + 1e-42
}

proof fn fused_step(length: F32, rest: F32) {
  require length.abs() <= 2.1e18, 0.0 <= rest <= 1.1e37
  claim is_fused(length.mul_add(length, rest), length * length, rest) by { cases length >= 0.0 }
}

proof fn fused_bounds_error(rounded: F32, wide: F64) {
  require is_fused_sum(rounded, wide)

  spec low = rounded.mul_add(1.0 - 4.0 * tolerance, -16.0 * F32.smallest_normal())
  spec high = rounded.mul_add(1.0 + 4.0 * tolerance, 16.0 * F32.smallest_normal())
  claim F64(low) <= clearly_under(wide) and low.abs() <= 1e38
  claim F64(high) >= clearly_over(wide) and high.abs() <= 1e38
}

pub proof fn fused_estimate_grows(nearer: Vector, offset: Vector) {
  require 0.0 <= nearer.x <= offset.x.abs() <= 3e18,
    0.0 <= nearer.y <= offset.y.abs() <= 3e18,
    0.0 <= nearer.z <= offset.z.abs() <= 3e18
  claim fused_squared_distance(nearer).low <= fused_squared_distance(offset).low

  prove fused_sum(nearer) <= fused_sum(offset) by {
    cases offset.x >= 0.0, offset.y >= 0.0, offset.z >= 0.0
  }
}

pub proof fn fused_estimate_shrinks(farther: Vector, offset: Vector) {
  require offset.x.abs() <= farther.x <= 3e18,
    offset.y.abs() <= farther.y <= 3e18,
    offset.z.abs() <= farther.z <= 3e18
  claim fused_squared_distance(offset).high <= fused_squared_distance(farther).high

  prove fused_sum(offset) <= fused_sum(farther)
}

pub proof fn limit_grows(a: Boundary, b: Boundary, radius: F32, larger: F32) {
  require a.factor <= b.factor, 0.0 <= radius <= larger <= 1e18
  claim a.limit(radius) <= b.limit(larger)

  product_grows(radius * radius, larger * larger, a.factor, b.factor)
}

proof fn product_grows(a: F32, b: F32, c: F32, d: F32) {
  require 0.0 <= a <= b <= 2e36, 0.0 <= c <= d <= F32.max_value()
  claim a * c <= b * d

  // One factor grows, and then the other.
  prove a * c <= b * c
  prove b * c <= b * d
}
