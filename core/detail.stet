// Chooses a detail level from how large a sphere appears.
//
// Its apparent size is radius / (distance * half_height), which is about the share of the screen's
// height that it would cover in the middle of the view. Squared distances are compared instead, so
// there's no division or square root.
//
// The distance is from an "eye". An orthographic lens has none, and shows every sphere as if it
// were one unit away.
part proofs/detail

import math
import vectors { Vec3 }
import ./proofs/rounding { is_offset, offset_error }
import ./sphere { Vector, is_in_range }

// 0 is the most detail. It's the number of cutoffs that a sphere's apparent size is under.
pub type Level = u8

pub const max_cutoffs = 255

pub type BadCutoffs = too_many | out_of_range | out_of_order

pub BadCutoffs is Shown {
  fn text(self) -> Text {
    match self {
      :too_many => "a level is one byte, so there can be at most 255 cutoffs"
      :out_of_range => "each cutoff must be finite and over 0"
      :out_of_order => "each cutoff must be smaller than the one before it"
    }
  }
}

// A cutoff as one lens sees it: the squared distance beyond which a unit sphere loses a level.
pub data Boundary { factor: F32 } where 0.0 <= factor <= F32.max_value()

pub fn boundaries(cutoffs: [F32], half_height: F64) -> List<Boundary> fails BadCutoffs {
  claim if succeeds { result.size == cutoffs.size and result.size <= max_cutoffs }

  if cutoffs.size > max_cutoffs { fail :too_many }
  for i, cutoff in cutoffs {
    if not 0.0 < cutoff < F32.infinity() { fail :out_of_range }
    if i > 0 and cutoff >= cutoffs[i - 1] { fail :out_of_order }
  }

  // A factor stays finite, since infinity times a radius of 0 would be a NaN.
  cutoffs.map(cutoff => {
    Boundary { factor: min(F32((half_height * cutoff).powi(-2)), F32.max_value()) }
  })
}

// The squared distance beyond which a sphere of this radius loses a level.
pub inline fn Boundary.limit(self, radius: F32) -> F32 { radius * radius * @factor }

// The true squared distance is somewhere from `low` to `high`.
pub data Estimate { low: F32, high: F32 }

// The squared distance of every sphere, if there's no eye.
pub const flat_distance: F32 = 1.0

// Five roundings of 2^-24 each go into a squared distance. This allows for eight.
const tolerance = 1.0 / 2_097_152.0

pub inline fn squared_distance(offset: Vector) -> Estimate {
  rounded = offset.x * offset.x + offset.y * offset.y + offset.z * offset.z
  error = rounded * tolerance + F32.smallest_normal()
  Estimate { low: rounded - error, high: rounded + error }
}

// The same in fewer instructions. It's only used to skip `level`, and allows for four times as much
// error, so that it never settles a call that `level` would find close.
pub inline fn fused_squared_distance(offset: Vector) -> Estimate {
  rounded = offset.x.mul_add(offset.x, offset.y.mul_add(offset.y, offset.z * offset.z))
  Estimate {
    low: rounded.mul_add(1.0 - 4.0 * tolerance, -16.0 * F32.smallest_normal()),
    high: rounded.mul_add(1.0 + 4.0 * tolerance, 16.0 * F32.smallest_normal()),
  }
}

// Rounding can put two almost equal distances in the wrong order, and the nearer sphere could then
// get less detail. So when the estimate is too close to a limit to tell, the exact distance
// decides.
pub fn level(all: [Boundary], eye: Vector?, center: Vector, radius: F32) -> Level {
  require all.size <= max_cutoffs
  proved require is_eye(eye), is_in_range(center)

  claim result <= all.size
  claim result == all.count(boundary => appears_beyond(eye, center, boundary.limit(radius)))

  Level(all.count(boundary => appears_beyond(eye, center, boundary.limit(radius))))
}

pub spec fn is_eye(eye: Vector?) -> Bool {
  if eye is some(from) { is_in_range(from) } else { true }
}

pub inline fn appears_beyond(eye: Vector?, center: Vector, limit: F32) -> Bool {
  proved require is_eye(eye), is_in_range(center)

  if eye is some(from) { is_beyond(from, center, limit) } else { flat_distance > limit }
}

// The squared distance between two points, to within 1e-15 of itself.
pub spec fn wide_squared_distance(from: Vector, to: Vector) -> F64 {
  (to.to_f64() - from.to_f64()).length_squared()
}

// A limit that's outside these two is too far from a squared distance for rounding to matter.
pub spec fn clearly_under(squared: F64) -> F64 { squared * (1.0 - 1e-6) - 1e-37 }
pub spec fn clearly_over(squared: F64) -> F64 { squared * (1.0 + 1e-6) + 1e-37 }

// Whether the squared distance between two points is over the limit.
pub inline fn is_beyond(from: Vector, to: Vector, limit: F32) -> Bool {
  proved require is_in_range(from), is_in_range(to)

  spec wide = wide_squared_distance(from, to)
  claim if F64(limit) < clearly_under(wide) { result }
  claim if result { F64(limit) < clearly_over(wide) }

  // The estimate never answers a call that's too close for it.
  claim if wide * (1.0 - 1e-8) <= F64(limit) <= wide * (1.0 + 1e-8) {
    result == is_exactly_beyond(from, to, limit)
  }

  distance = squared_distance(to - from)
  proof {
    tolerance_covers_rounding(from, to)

    // The claims compare in F64, and the code in F32.
    widening_keeps_order(distance.low, limit)
    widening_keeps_order(distance.high, limit)
  }

  distance.low > limit or (distance.high > limit and is_exactly_beyond(from, to, limit))
}

// This has no rounding at all. It multiplies (a - b)^2 out, since a product of two F32s is exact in
// an F64.
fn is_exactly_beyond(from: Vector, to: Vector, limit: F32) -> Bool {
  (a, b) = (from.to_f64(), to.to_f64())
  (aa, ab, bb) = (a.times(a), a.times(b) * -2.0, b.times(b))
  math.exact_sum([aa.x, ab.x, bb.x, aa.y, ab.y, bb.y, aa.z, ab.z, bb.z, -F64(limit)]) > 0.0
}
