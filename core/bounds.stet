// Boxes around spheres, so that most spheres never have to be tested.
//
// Skipping by a box can't change an answer. Rounding never reverses an order: if a <= b, then
// a + c <= b + c in F32 too, and likewise for a product by c >= 0. So the very test that a sphere
// gets, with each product at its best or its worst, bounds its answer for every sphere in the box.
// Any other formula, such as one with the box's middle and half its size, would lose that.
part proofs/bounds

import masks
import vectors { vec3 }
import ./detail
import ./draw_distance
import ./frustum { Plane, PlaneSet, all_planes, plane_count }
import ./mask { each_lane, larger, smaller }
import ./sphere { Packed, Vector, is_in_range, max_length }
import ./view { Checks, View }

// A box holds its spheres' centers, and knows their largest radius. Its limits are the largest x,
// y, z and radius, and then the largest of their negatives, so one instruction grows all of them.
pub type Bounds { limits: [F32; 8] }
  claim every k in 0..8 { @limits[k] <= max_length }

pub spec fn Bounds.holds(self, sphere: Packed) -> Bool {
  -@limits[4] <= sphere.x <= @limits[0]
    and -@limits[5] <= sphere.y <= @limits[1]
    and -@limits[6] <= sphere.z <= @limits[2]
    and sphere.radius <= @limits[3]
}

pub spec fn Bounds.covers(self, other: Bounds) -> Bool {
  every sphere: Packed {
    if other.holds(sphere) { @holds(sphere) }
  }
}

pub const empty = Bounds { limits: [-F32.infinity(); 8] }

const signs: [F32; 8] = [1.0, 1.0, 1.0, 1.0, -1.0, -1.0, -1.0, -1.0]

pub inline fn Bounds.include(edit self, sphere: Packed) {
  claim @holds(sphere) and @covers(old self)

  numbers = [sphere.x, sphere.y, sphere.z, sphere.radius]
  for k in 0..8 {
    invariant every i in 0..8 {
      identical(
        @limits[i],
        if i < k { larger(numbers[i % 4] * signs[i], old @limits[i]) } else { old @limits[i] },
      )
    }

    @limits[k] = larger(numbers[k % 4] * signs[k], @limits[k])
  }

  proof {
    negating(sphere.x)
    negating(sphere.y)
    negating(sphere.z)
  }
}

proof fn negating(number: F32) { claim identical(number * -1.0, -number) }

pub simd fn around(spheres: [Packed]) -> Bounds {
  claim every sphere in spheres { result.holds(sphere) }

  var box = empty
  for sphere in spheres { box.include(sphere) }
  box
}

pub simd fn around_boxes(boxes: [Bounds]) -> Bounds {
  claim every box in boxes { result.covers(box) }

  var all = empty
  for box in boxes { all.merge(box) }
  all
}

inline fn Bounds.merge(edit self, other: Bounds) {
  claim @covers(other) and @covers(old self)

  for k in 0..8 { @limits[k] = larger(other.limits[k], @limits[k]) }
}

pub inline fn Bounds.size(self) -> Vector {
  vec3(@limits[0] + @limits[4], @limits[1] + @limits[5], @limits[2] + @limits[6])
}

// How many boxes are tested side by side.
pub const width = 16

type Row = [F32; width]
const zeros: Row = [0.0; width]

// What a box leaves to be settled for its spheres.
pub data Outlook {
  // The checks that some of them may fail.
  checks: Checks,
  // None of them has a lower level.
  least_level: u32,
  // The `frustum.estimate_error` of each is at most this.
  error: F32,
}

// Whether the outlook is right about this sphere.
pub spec fn Outlook.suits(self, view: View, sphere: Packed) -> Bool {
  @checks.planes <= all_planes
    and view.admits_apart_from(@checks, sphere)
    and @least_level <= view.boundaries.size
    and (every i in 0..@least_level { view.is_past(i, sphere) })
    and frustum.estimate_error(sphere.center() - view.position, sphere.radius) <= @error <= 1e19
}

// An Outlook for each of the boxes that may have a sphere in view.
pub type Survey {
  pub readonly reached: u16 = 0,
  planes: [PlaneSet; width] = [0; width],
  has_draw_distance: [Bool; width] = [false; width],
  least_level: [u32; width] = [0; width],
  error: Row = zeros,
}

pub fn Survey.new() -> Survey { Survey {} }

pub inline fn Survey.outlook(self, box: Size) -> Outlook {
  checks = Checks { planes: @planes[box], has_draw_distance: @has_draw_distance[box] }
  Outlook { checks, least_level: @least_level[box], error: @error[box] }
}

// Whether the survey is right about a sphere in one of its boxes.
pub spec fn Survey.suits(self, box: Size, view: View, sphere: Packed) -> Bool {
  box < width
    and if has_bit(@reached, box) {
      @outlook(box).suits(view, sphere)
    } else {
      not view.shows(sphere)
    }
}

// Puts the boxes through these checks. All of their spheres have to pass the view's other checks.
pub simd fn Survey.run(edit self, boxes: [Bounds], checks: Checks, view: View) {
  require boxes.size == width
  claim every k in 0..width {
    every sphere: Packed {
      if boxes[k].holds(sphere) and view.admits_apart_from(checks, sphere) {
        @suits(k, view, sphere)
      }
    }
  }

  offsets = Offsets.of(boxes, view.position)
  radius = row_of(k => boxes[k].limits[3])
  sides = test_planes(proof_only(boxes), offsets, radius, checks.planes, view)
  range = if checks.has_draw_distance {
    test_draw_distance(proof_only(boxes), offsets, radius, view)
  } else {
    Range { reached: u16.max_value(), is_cut: [false; width] }
  }

  @reached = sides.reached & range.reached
  prove every k in 0..width {
    every sphere: Packed {
      if boxes[k].holds(sphere) and boxes[k].is_missed(view) { not view.shows(sphere) }
    }
  } by {
    missing(boxes[k], view, sphere)
  }

  if @reached == 0 { return }

  @planes = sides.cut
  @has_draw_distance = range.is_cut
  @least_level = least_levels(proof_only(boxes), distances(boxes, offsets, view), radius, view)
  @error = row_of(k => frustum.estimate_error(offsets.extent(k).farthest(), radius[k]))
  prove every k in 0..width {
    every sphere: Packed {
      if boxes[k].holds(sphere) and view.admits_apart_from(checks, sphere) {
        @outlook(k).suits(view, sphere)
      }
    }
  } by {
    surveying(boxes[k], view, sphere)
  }
}

// The boxes that reach the inner side of each plane, and for each box, the planes that cut it.
data Sides { reached: u16, cut: [PlaneSet; width] }

inline fn test_planes(
  boxes: ProofOnly<[Bounds]>,
  offsets: Offsets,
  radius: Row,
  planes: PlaneSet,
  view: View,
) -> Sides {
  proved require are_measured(boxes, offsets, radius, view)
  claim every k in 0..width { has_bit(result.reached, k) or boxes[k].is_missed(view) }
  claim every k in 0..width {
    boxes[k].is_cut_only_by(result.cut[k], view, planes, plane_count)
  }

  reach = row_of(k => frustum.reach(offsets.extent(k).farthest(), radius[k]))

  proof frustum.masking(planes)

  // An empty box has no radius.
  var reached = masks.bitmask_x16(k => radius[k] >= 0.0), cut = [u32(0); width]
  each_lane(planes & all_planes, i => {
    // A box is only dropped if it's empty, or wholly beyond a plane.
    invariant every k in 0..width { has_bit(reached, k) or boxes[k].is_missed(view) }
    invariant every k in 0..width {
      boxes[k].is_cut_only_by(cut[k], view, planes, min(i, plane_count))
    }

    plane = view.planes[i]
    best = row_of(k => offsets.extent(k).best(plane))
    worst = row_of(k => offsets.extent(k).worst(plane))
    prove every k in 0..width { (best[k] >= -reach[k]) != boxes[k].is_beyond(view, i) }
    prove every k in 0..width { (worst[k] < 0.0) != boxes[k].is_inside(view, i) }
    prove every k in 0..width {
      boxes[k].is_cut_only_by(
        cut[k] | if worst[k] < 0.0 { u32(1) << i } else { 0 },
        view,
        planes,
        i + 1,
      )
    } by {
      cutting(cut[k], i)
    }

    reached &= masks.bitmask_x16(k => best[k] >= -reach[k])
    bit = u32(1) << i
    cut = row_of(k => cut[k] | if worst[k] < 0.0 { bit } else { 0 })
  })

  Sides { reached, cut }
}

// The boxes that reach the draw distance, and for each box, whether it may stick out past it.
data Range { reached: u16, is_cut: [Bool; width] }

inline fn test_draw_distance(
  boxes: ProofOnly<[Bounds]>,
  offsets: Offsets,
  radius: Row,
  view: View,
) -> Range {
  proved require are_measured(boxes, offsets, radius, view)
  claim every k in 0..width {
    has_bit(result.reached, k) != boxes[k].is_beyond_draw_distance(view)
  }

  claim every k in 0..width { result.is_cut[k] != boxes[k].is_within_draw_distance(view) }

  nearest = offsets.nearest()
  farthest = row_of(k => detail.fused_squared_distance(offsets.extent(k).farthest()).high)
  limit = row_of(k => draw_distance.limit(view.draw_distance, radius[k]))
  clear = draw_distance.limit(view.draw_distance, 0.0)
  Range {
    reached: masks.bitmask_x16(k => nearest[k] <= limit[k]),
    is_cut: row_of(k => farthest[k] > clear),
  }
}

// No sphere in a box has a smaller squared distance from the view's eye than this.
inline fn distances(boxes: [Bounds], offsets: Offsets, view: View) -> Row {
  require boxes.size == width
  proved require every k in 0..width {
    identical(offsets.extent(k), boxes[k].extent(view.position))
  }

  claim every k in 0..width { identical(result[k], boxes[k].nearest(view)) }

  match view.eye {
    :own(_) => offsets.nearest()
    :borrowed(eye) => Offsets.of(boxes, eye).nearest()
    :absent => [detail.flat_distance; width]
  }
}

inline fn least_levels(
  boxes: ProofOnly<[Bounds]>,
  nearest: Row,
  radius: Row,
  view: View,
) -> [u32; width] {
  proved require boxes.size == width,
    every k in 0..width {
      identical(nearest[k], boxes[k].nearest(view)) and identical(radius[k], boxes[k].limits[3])
    }

  claim every k in 0..width { boxes[k].is_past(view, result[k]) }

  var levels = [u32(0); width]
  for i, boundary in view.boundaries {
    invariant every k in 0..width { levels[k] <= i and boxes[k].is_past(view, levels[k]) }

    // This counts at most 255 boundaries, so nothing wraps, and a guard would only slow the loop.
    levels = row_of(k => levels[k] +% u32(nearest[k] > boundary.limit(radius[k])))
    prove every k in 0..width { levels[k] <= i + 1 and boxes[k].is_past(view, levels[k]) } by {
      passing(boxes[k], view, i, levels[k])
    }
  }

  levels
}

// Works something out for each box, side by side.
inline fn row_of<T: Plain>(item: fn(masks.Lane16) -> T) -> [T; width] {
  claim every k in 0..width { identical(result[k], item(k)) }

  var row = [item(0); width]
  for k in 0..width { row[k] = item(k) }
  row
}

// The ends of each box along each axis, measured from a camera.
type Offsets { low: [Row; 3], high: [Row; 3] }

inline fn Offsets.of(boxes: [Bounds], position: Vector) -> Offsets {
  require boxes.size == width
  claim every k in 0..width { identical(result.extent(k), boxes[k].extent(position)) }

  var offsets = Offsets { low: [zeros; 3], high: [zeros; 3] }
  for axis in 0..3 {
    invariant every done in 0..axis { offsets.has_ends(done, boxes, position) }

    from = position.component(axis)
    offsets.high[axis] = row_of(k => boxes[k].limits[axis] - from)
    offsets.low[axis] = row_of(k => -boxes[k].limits[axis + 4] - from)
  }

  offsets
}

inline fn Offsets.nearest(self) -> Row {
  row_of(k => detail.fused_squared_distance(@extent(k).nearest()).low)
}

// The ends of one box.
data Extent { low: Vector, high: Vector }

inline fn Offsets.extent(self, k: Size) -> Extent {
  Extent {
    low: vec3(@low[0][k], @low[1][k], @low[2][k]),
    high: vec3(@high[0][k], @high[1][k], @high[2][k]),
  }
}

// The most and the least that a point of the box can be inside the plane.
inline fn Extent.best(self, plane: Plane) -> F32 {
  (a, b) = (plane.normal.times(@low), plane.normal.times(@high))
  larger(a.x, b.x) + larger(a.y, b.y) + larger(a.z, b.z) + plane.camera_depth
}

inline fn Extent.worst(self, plane: Plane) -> F32 {
  (a, b) = (plane.normal.times(@low), plane.normal.times(@high))
  smaller(a.x, b.x) + smaller(a.y, b.y) + smaller(a.z, b.z) + plane.camera_depth
}

// The distance along each axis to the farthest point of the box.
inline fn Extent.farthest(self) -> Vector { largest(-@low, @high) }

// The distance along each axis to the nearest point of the box.
inline fn Extent.nearest(self) -> Vector { largest(largest(@low, -@high), Vector.zero()) }

inline fn largest(a: Vector, b: Vector) -> Vector {
  vec3(larger(a.x, b.x), larger(a.y, b.y), larger(a.z, b.z))
}
