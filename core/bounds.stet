// Boxes around 64 batches, one in each lane, so that most spheres never have to be tested.
//
// Skipping by a box can't change an answer. Rounding never reverses an order: if a <= b, then
// a + c <= b + c in F32 too, and likewise for a product by c >= 0. So the very test that a sphere
// gets, given a box's best or worst corner, bounds its answer for every sphere in the box. Any
// other formula, such as one with the box's middle and half its size, would lose that.
import vectors { Axis, vec3 }
import ./frustum
import ./mask { Lane, Mask, Row, has_lane, lanes, lanes_where, zeros }
import ./sphere { Sphere, Vector }
import ./view { View }

// An end of a box along one axis.
type End = Int where 0 <= it <= 1
const low: End = 0
const high: End = 1

// A box holds its spheres' centers, and `radius` is at least the largest of their radii.
pub type Bounds { ends: [[Row; 2]; 3], radius: Row }

pub fn Bounds.new() -> Bounds { Bounds { ends: [[zeros; 2]; 3], radius: zeros } }

// Leaves a box with nothing in it.
pub fn Bounds.clear(edit self, lane: Lane) {
  for edit axis in @ends {
    (axis[low][lane], axis[high][lane]) = (F32.infinity(), -F32.infinity())
  }

  @radius[lane] = 0.0
}

pub fn Bounds.include(edit self, lane: Lane, sphere: Sphere) {
  for axis in 0..3 {
    at = sphere.center.component(axis)
    if at < @ends[axis][low][lane] { @ends[axis][low][lane] = at }
    if at > @ends[axis][high][lane] { @ends[axis][high][lane] = at }
  }

  if sphere.radius > @radius[lane] { @radius[lane] = sphere.radius }
}

// `reached` has the boxes that may have a sphere in view. For each plane, `inside` has the boxes
// whose spheres it's sure to admit.
pub data Survey { reached: Mask, inside: [Mask; 6] }

pub inline fn Survey.is_inside(self, lane: Lane) -> [Bool; 6] {
  var by_plane = [false; 6]
  for i, boxes in @inside { by_plane[i] = has_lane(boxes, lane) }
  by_plane
}

pub simd fn Bounds.survey(self, used: Mask, view: View) -> Survey {
  var reach = zeros
  for lane in 0..lanes {
    farthest = vec3(
      @farthest(0, lane, view.position.x),
      @farthest(1, lane, view.position.y),
      @farthest(2, lane, view.position.z),
    )

    reach[lane] = frustum.reach(farthest, @radius[lane])
  }

  var survey = Survey { reached: used, inside: [0; 6] }
  for i, plane in view.planes {
    survey.reached &= lanes_where(lane => {
      plane.admits(@corner(lane, plane.normal) - view.position, reach[lane])
    })

    if survey.reached == 0 { break }
    survey.inside[i] = lanes_where(lane => {
      plane.admits(@corner(lane, -plane.normal) - view.position, 0.0)
    })
  }

  survey
}

// The corner of a box that's farthest in this direction.
inline fn Bounds.corner(self, lane: Lane, toward: Vector) -> Vector {
  vec3(
    @ends[0][end_toward(toward.x)][lane],
    @ends[1][end_toward(toward.y)][lane],
    @ends[2][end_toward(toward.z)][lane],
  )
}

inline fn end_toward(direction: F32) -> End {
  if direction > 0.0 { high } else { low }
}

// The distance along one axis to the farther end of a box.
inline fn Bounds.farthest(self, axis: Axis, lane: Lane, from: F32) -> F32 {
  (below, above) = (from - @ends[axis][low][lane], @ends[axis][high][lane] - from)
  if below > above { below } else { above }
}
