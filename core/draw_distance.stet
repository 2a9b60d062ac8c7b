// The test of a sphere against a view's draw distance.
//
// A sphere counts if any of it is within the draw distance, as it does if any of it is inside a
// plane. Going by its center alone would drop spheres that reach into the view.
part proofs/draw_distance

import ./detail { Estimate, wide_squared_distance }
import ./sphere { Sphere, Vector, is_in_range }

pub data BadDrawDistance {}

pub BadDrawDistance is Shown {
  fn text(self) -> Text {
    "a view's draw distance must be over 0, or infinity for none"
  }
}

// Some of the sphere is within the draw distance. The allowance is far more than F64 can be off by.
pub spec fn is_reached(position: Vector, draw_distance: F32, sphere: Sphere) -> Bool {
  wide_squared_distance(position, sphere.center)
    <= squared_reach(draw_distance, sphere.radius) * (1.0 + 1e-9)
}

pub spec fn is_clearly_missed(position: Vector, draw_distance: F32, sphere: Sphere) -> Bool {
  wide_squared_distance(position, sphere.center)
    > squared_reach(draw_distance, sphere.radius) * (1.0 + 1e-7)
}

// This is far more than a squared distance can be off by in F64, so rounding can't drop a sphere.
const margin = 1e-8

// Whether a sphere gets to within the draw distance of this position. In an F32, the squares of
// very small lengths would underflow, and all look alike.
pub inline fn admits(position: Vector, draw_distance: F32, sphere: Sphere) -> Bool {
  reach = F64(draw_distance) + F64(sphere.radius)
  (sphere.center.to_f64() - position.to_f64()).length_squared() <= reach * reach * (1.0 + margin)
}

// The same answer, but only a close call needs F64.
pub inline fn admits_quickly(position: Vector, draw_distance: F32, sphere: Sphere) -> Bool {
  proved require is_in_range(position), draw_distance > 0.0
  claim result == admits(position, draw_distance, sphere)

  proof infinity_admits_all(position, sphere)
  if draw_distance == F32.infinity() { return true }

  offset = sphere.center - position
  squared = offset.x * offset.x + offset.y * offset.y + offset.z * offset.z
  most = limit(draw_distance, sphere.radius)
  if is_close_call(squared, most) { return settle(position, draw_distance, sphere) }

  proof {
    detail.sum_is_close(position, sphere.center)
    sum_decides(
      squared,
      wide_squared_distance(position, sphere.center),
      draw_distance,
      sphere.radius,
    )
  }

  squared <= most
}

// `simd` is only here to keep this out of line. Inlined, a caller's loop that becomes vector code
// would run it for every sphere, even with no draw distance.
simd fn settle(position: Vector, draw_distance: F32, sphere: Sphere) -> Bool {
  claim result == admits(position, draw_distance, sphere)

  admits(position, draw_distance, sphere)
}

// Each of the two can be off by about 3e-7 of itself.
inline fn is_close_call(squared: F32, most: F32) -> Bool {
  (squared - most).abs() <= squared * 1e-6 + 1e-37
}

// The squared distance at which a sphere of this radius just reaches the draw distance, rounded to
// an F32. The plain test, batches and boxes all compare with it, and leave close calls to `admits`.
pub inline fn limit(draw_distance: F32, radius: F32) -> F32 {
  (draw_distance + radius) * (draw_distance + radius)
}
