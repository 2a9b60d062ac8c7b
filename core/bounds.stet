// Boxes around spheres, so that most spheres never have to be tested.
//
// Skipping by a box can't change an answer. Rounding never reverses an order: if a <= b, then
// a + c <= b + c in F32 too, and likewise for a product by c >= 0. So the very test that a sphere
// gets, with each product at its best or its worst, bounds its answer for every sphere in the box.
// Any other formula, such as one with the box's middle and half its size, would lose that.
import masks
import vectors { vec3 }
import ./detail
import ./frustum { PlaneSet }
import ./mask { each_lane, larger, smaller }
import ./sphere { Packed, Vector, max_length }
import ./view { View }

// A box holds its spheres' centers, and knows their largest radius. Its limits are the largest x,
// y, z and radius, and then the largest of their negatives, so one instruction grows all of them.
pub type Bounds { limits: [F32; 8] }
  claim every k in 0..8 { @limits[k] <= max_length }

pub spec fn Bounds.holds(self, sphere: Packed) -> Bool {
  -@limits[4] <= sphere.x <= @limits[0]
    and -@limits[5] <= sphere.y <= @limits[1]
    and -@limits[6] <= sphere.z <= @limits[2]
    and sphere.radius <= @limits[3]
}

pub spec fn Bounds.covers(self, other: Bounds) -> Bool {
  every sphere: Packed {
    if other.holds(sphere) { @holds(sphere) }
  }
}

pub const empty = Bounds { limits: [-F32.infinity(); 8] }

const signs: [F32; 8] = [1.0, 1.0, 1.0, 1.0, -1.0, -1.0, -1.0, -1.0]

pub inline fn Bounds.include(edit self, sphere: Packed) {
  claim @holds(sphere) and @covers(old self)

  numbers = [sphere.x, sphere.y, sphere.z, sphere.radius]
  for k in 0..8 {
    invariant every i in 0..8 {
      identical(
        @limits[i],
        if i < k { larger(numbers[i % 4] * signs[i], old @limits[i]) } else { old @limits[i] },
      )
    }

    @limits[k] = larger(numbers[k % 4] * signs[k], @limits[k])
  }

  proof {
    negating(sphere.x)
    negating(sphere.y)
    negating(sphere.z)
  }
}

proof fn negating(number: F32) { claim identical(number * -1.0, -number) }

pub simd fn around(spheres: [Packed]) -> Bounds {
  claim every sphere in spheres { result.holds(sphere) }

  var box = empty
  for at, sphere in spheres {
    invariant every i in 0..at { box.holds(spheres[i]) }

    box.include(sphere)
  }

  box
}

pub simd fn around_boxes(boxes: [Bounds]) -> Bounds {
  claim every box in boxes { result.covers(box) }

  var all = empty
  for at, box in boxes {
    invariant every i in 0..at { all.covers(boxes[i]) }

    all.merge(box)
  }

  all
}

inline fn Bounds.merge(edit self, other: Bounds) {
  claim @covers(other) and @covers(old self)

  for k in 0..8 { @limits[k] = larger(other.limits[k], @limits[k]) }
}

pub inline fn Bounds.size(self) -> Vector {
  vec3(@limits[0] + @limits[4], @limits[1] + @limits[5], @limits[2] + @limits[6])
}

// How many boxes are tested side by side.
pub const width = 16

type Row = [F32; width]
const zeros: Row = [0.0; width]

// What a box leaves to be settled for its spheres.
pub data Outlook {
  // The planes that may not admit them all.
  planes: PlaneSet,
  // None of them has a lower level.
  least_level: u32,
  // The `frustum.estimate_error` of each is at most this.
  error: F32,
}

// An Outlook for each of the boxes that may have a sphere in view.
pub type Survey {
  pub readonly reached: u16 = 0,
  planes: [u32; width] = [0; width],
  least_level: [u32; width] = [0; width],
  error: Row = zeros,
}

pub fn Survey.new() -> Survey { Survey {} }

pub inline fn Survey.outlook(self, box: Size) -> Outlook {
  Outlook { planes: @planes[box], least_level: @least_level[box], error: @error[box] }
}

// Tests the boxes against these planes. The other planes have to admit all of their spheres.
pub simd fn Survey.run(edit self, boxes: [Bounds], planes: PlaneSet, view: View) {
  require boxes.size == width

  var offsets = Offsets { low: [zeros; 3], high: [zeros; 3] }, radius = zeros, reach = zeros
  for axis in 0..3 {
    from = view.position.component(axis)
    for k in 0..width { offsets.high[axis][k] = boxes[k].limits[axis] - from }
    for k in 0..width { offsets.low[axis][k] = -boxes[k].limits[axis + 4] - from }
  }

  for k in 0..width { radius[k] = boxes[k].limits[3] }
  for k in 0..width { reach[k] = frustum.reach(offsets.farthest(k), radius[k]) }

  // An empty box has no radius.
  var reached = masks.bitmask_x16(k => radius[k] >= 0.0), cut = [u32(0); width]
  each_lane(planes, i => {
    plane = view.planes[i]
    var best = zeros, worst = zeros
    for k in 0..width {
      (a, b) =
        (plane.normal.times(offsets.low_corner(k)), plane.normal.times(offsets.high_corner(k)))
      best[k] = larger(a.x, b.x) + larger(a.y, b.y) + larger(a.z, b.z) + plane.camera_depth
      worst[k] = smaller(a.x, b.x) + smaller(a.y, b.y) + smaller(a.z, b.z) + plane.camera_depth
    }

    reached &= masks.bitmask_x16(k => best[k] >= -reach[k])
    bit = u32(1) << i
    for k in 0..width {
      cut[k] |= if worst[k] < 0.0 { bit } else { 0 }
    }
  })

  @reached = reached
  if reached == 0 { return }

  var nearest = zeros, least_level = [u32(0); width]
  for k in 0..width { nearest[k] = detail.squared_distance(offsets.nearest(k)).low }
  for boundary in view.boundaries {
    // This counts at most 255 boundaries, so nothing wraps, and a guard would only slow the loop.
    for k in 0..width {
      least_level[k] +%= u32(nearest[k] > boundary.limit(radius[k]))
    }
  }

  (@planes, @least_level) = (cut, least_level)
  for k in 0..width {
    @error[k] = frustum.estimate_error(offsets.farthest(k), radius[k])
  }
}

// The ends of each box along each axis, measured from the camera.
type Offsets { low: [Row; 3], high: [Row; 3] }

inline fn Offsets.low_corner(self, k: Size) -> Vector { vec3(@low[0][k], @low[1][k], @low[2][k]) }

inline fn Offsets.high_corner(self, k: Size) -> Vector {
  vec3(@high[0][k], @high[1][k], @high[2][k])
}

// The distance along each axis to the farthest point of a box.
inline fn Offsets.farthest(self, k: Size) -> Vector { largest(-@low_corner(k), @high_corner(k)) }

// The distance along each axis to the nearest point of a box.
inline fn Offsets.nearest(self, k: Size) -> Vector {
  largest(largest(@low_corner(k), -@high_corner(k)), Vector.zero())
}

inline fn largest(a: Vector, b: Vector) -> Vector {
  vec3(larger(a.x, b.x), larger(a.y, b.y), larger(a.z, b.z))
}
