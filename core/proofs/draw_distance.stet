// Bounds on the rounding in the test of a draw distance.
part of draw_distance

spec fn squared_reach(draw_distance: F32, radius: F32) -> F64 {
  reach = F64(draw_distance) + F64(radius)
  reach * reach
}

// A sphere is admitted if it reaches the draw distance, and not if it clearly misses it.
pub proof fn margin_covers_rounding(position: Vector, draw_distance: F32, sphere: Sphere) {
  require is_in_range(position), draw_distance > 0.0
  claim if is_reached(position, draw_distance, sphere) { admits(position, draw_distance, sphere) }
  claim if is_clearly_missed(position, draw_distance, sphere) {
    not admits(position, draw_distance, sphere)
  }

  prove squared_reach(draw_distance, sphere.radius) >= 0.0

  margins_are_in_order(squared_reach(draw_distance, sphere.radius))
  detail.fused_estimate_is_wide(position, sphere.center)
}

proof fn margins_are_in_order(squared: F64) {
  require squared >= 0.0
  claim squared * (1.0 + 1e-9) <= squared * (1.0 + margin) <= squared * (1.0 + 1e-7)
}

pub proof fn infinity_admits_all(position: Vector, sphere: Sphere) {
  require is_in_range(position)
  claim admits(position, F32.infinity(), sphere)

  detail.fused_estimate_is_wide(position, sphere.center)
}

pub proof fn estimate_agrees(position: Vector, draw_distance: F32, sphere: Sphere) {
  require is_in_range(position), draw_distance > 0.0

  spec distance = detail.fused_squared_distance(sphere.center - position)
  spec most = limit(draw_distance, sphere.radius)
  claim if admits(position, draw_distance, sphere) {
    distance.low <= most
  } else {
    distance.high > most
  }

  detail.fused_estimate_is_wide(position, sphere.center)
  limit_decides(
    distance,
    wide_squared_distance(position, sphere.center),
    draw_distance,
    sphere.radius,
  )
}

proof fn limit_decides(distance: Estimate, wide: F64, draw_distance: F32, radius: F32) {
  require distance.is_clear_of(wide), draw_distance > 0.0, 0.0 <= radius <= 1e18

  spec (most, exact) = (limit(draw_distance, radius), squared_reach(draw_distance, radius))
  claim if wide <= exact * (1.0 + margin) { distance.low <= most } else { distance.high > most }

  if draw_distance <= 1e19 {
    limit_error(draw_distance, radius)
  } else {
    // No two points are this far apart.
    prove most >= 9e37 and exact >= 9e37
  }
}

proof fn sum_decides(squared: F32, wide: F64, draw_distance: F32, radius: F32) {
  require detail.is_sum(squared, wide), draw_distance > 0.0, 0.0 <= radius <= 1e18

  spec (most, exact) = (limit(draw_distance, radius), squared_reach(draw_distance, radius))
  claim is_close_call(squared, most) or (squared <= most) == (wide <= exact * (1.0 + margin))

  if draw_distance <= 1e19 {
    limit_error(draw_distance, radius)
    clear_call(squared, most)
  } else {
    prove most >= 9e37 and exact >= 9e37
  }
}

proof fn clear_call(squared: F32, most: F32) {
  require 0.0 <= squared <= 2e37, 0.0 <= most <= 2e38

  spec gap = F64(squared) * 9e-7 + 1e-38
  claim is_close_call(squared, most)
    or if squared <= most { F64(most) > F64(squared) + gap } else { F64(most) < F64(squared) - gap }
}

proof fn limit_error(draw_distance: F32, radius: F32) {
  require 0.0 < draw_distance <= 1e19, 0.0 <= radius <= 1e18

  spec (most, exact) = (limit(draw_distance, radius), squared_reach(draw_distance, radius))
  claim 0.0 <= exact <= 2e38 and 0.0 <= most <= 2e38
  claim exact * (1.0 - 3e-7) - 1e-43 <= F64(most) <= exact * (1.0 + 3e-7) + 1e-43

  (rounded, reach) = (draw_distance + radius, F64(draw_distance) + F64(radius))
  square_error(rounded, reach)
}

proof fn square_error(rounded: F32, exact: F64) {
  require 0.0 <= rounded <= 1.2e19, 0.0 <= exact <= 1.2e19
  require (F64(rounded) - exact).abs() <= 6.1e-8 * exact + 1e-44

  spec square = exact * exact
  claim square * (1.0 - 3e-7) - 1e-43 <= F64(rounded * rounded) <= square * (1.0 + 3e-7) + 1e-43
}

pub proof fn limit_grows(draw_distance: F32, radius: F32, larger: F32) {
  require draw_distance > 0.0, 0.0 <= radius <= larger <= 1e18
  claim limit(draw_distance, radius) <= limit(draw_distance, larger)

  (a, b) = (draw_distance + radius, draw_distance + larger)
  prove 0.0 < a <= b
  prove a * a <= b * a
  prove b * a <= b * b
}
