// The six planes of a camera's view, and the test of a sphere against one.
//
// An "offset" is a point minus the camera's position. Working with offsets keeps the rounding
// errors in proportion to the distance from the camera, however far that is from the world's
// origin.
part proofs/frustum

import vectors { Vec3 }
import ./camera as cameras { Axes, BadCamera, Camera, OffCenterCamera, OrthographicCamera }
import ./mask { smaller }
import ./proofs/rounding { is_offset, offset_error }
import ./sphere { Sphere, Vector, is_in_range }

// Each length in the test of a plane is rounded up to seven times, by at most 2^-24 of itself. The
// test allows 16 times 2^-24 of each length as a margin, so that rounding can't drop a sphere.
const margin = 1.0 / 1_048_576.0

// One of the view's planes before it's rounded. The normal points into the view. `camera_depth` is
// how far inside the plane the camera is.
pub data Face { normal: Vec3<F64>, camera_depth: F32 }

// A Face as spheres are tested against it. The bounds on rounding need a normal that's no longer
// than this. It comes from `tan` and `hypot`, which proofs can't follow, so it's checked.
pub data Plane { normal: Vector, camera_depth: F32 }
  where normal.x.abs() <= 1.0,
    normal.y.abs() <= 1.0,
    normal.z.abs() <= 1.0,
    camera_depth >= -F32.max_value()

// A view's planes are its left, right, bottom, top, near and far, in that order.
pub const plane_count = 6

// Has a bit for each of a view's planes.
pub type PlaneSet = u32

pub const all_planes: PlaneSet = (1 << plane_count) - 1

pub fn centered_faces(camera: Camera) -> [Face; plane_count] fails BadCamera {
  axes = cameras.axes(camera.forward, camera.up)
  height = cameras.centered_half_height(camera)
  width = height * camera.aspect
  sides = perspective_sides(axes, left: -width, right: width, bottom: -height, top: height)
  with_ends(sides, axes.forward, camera.near, camera.far)
}

pub fn off_center_faces(camera: OffCenterCamera) -> [Face; plane_count] fails BadCamera {
  axes = cameras.axes(camera.forward, camera.up, camera.handedness)
  sides = perspective_sides(
    axes,
    left: F64(camera.left).tan(),
    right: F64(camera.right).tan(),
    bottom: F64(camera.bottom).tan(),
    top: F64(camera.top).tan(),
  )

  with_ends(sides, axes.forward, camera.near, camera.far)
}

pub fn orthographic_faces(camera: OrthographicCamera) -> [Face; plane_count] fails BadCamera {
  axes = cameras.axes(camera.forward, camera.up, camera.handedness)
  sides = [
    Face { normal: axes.right, camera_depth: -camera.left },
    Face { normal: -axes.right, camera_depth: camera.right },
    Face { normal: axes.up, camera_depth: -camera.bottom },
    Face { normal: -axes.up, camera_depth: camera.top },
  ]

  with_ends(sides, axes.forward, camera.near, camera.far)
}

// Adds the near and far faces to the four sides.
inline fn with_ends(
  sides: [Face; 4],
  forward: Vec3<F64>,
  near: F32,
  far: F32,
) -> [Face; plane_count] {
  [left, right, bottom, top] = sides
  near_face = Face { normal: forward, camera_depth: -near }
  far_face = Face { normal: -forward, camera_depth: far }
  [left, right, bottom, top, near_face, far_face]
}

// Takes where the edges are, one unit ahead of the camera.
inline fn perspective_sides(axes: Axes, left: F64, right: F64, bottom: F64, top: F64) -> [Face; 4] {
  [
    side(axes.forward, axes.right, -left),
    side(axes.forward, -axes.right, right),
    side(axes.forward, axes.up, -bottom),
    side(axes.forward, -axes.up, top),
  ]
}

// A plane through the camera, which spreads away from `inward` by `slope` for each unit ahead.
fn side(forward: Vec3<F64>, inward: Vec3<F64>, slope: F64) -> Face {
  Face { normal: (forward * slope + inward) / slope.hypot(1.0), camera_depth: 0.0 }
}

// How far a sphere is from touching the inner side of a face, for a camera at this position.
pub spec fn Face.gap(self, position: Vector, sphere: Sphere) -> F64 {
  depth = @normal.dot(sphere.center.to_f64() - position.to_f64()) + F64(@camera_depth)
  -depth - F64(sphere.radius)
}

// A sphere's radius, plus its distances from the camera along the three axes.
pub spec fn lengths(position: Vector, sphere: Sphere) -> F64 {
  offset = sphere.center.to_f64() - position.to_f64()
  offset.x.abs() + offset.y.abs() + offset.z.abs() + F64(sphere.radius)
}

// The allowance here is far more than a Face or a gap can be off by in F64.
pub spec fn Face.is_reached(self, position: Vector, sphere: Sphere) -> Bool {
  @gap(position, sphere) <= 1e-8 * lengths(position, sphere) + 1e-40
}

pub spec fn Face.is_clearly_missed(self, position: Vector, sphere: Sphere) -> Bool {
  @gap(position, sphere) >= 5e-6 * lengths(position, sphere) + 1e-37
}

// The faces, rounded to F32 and moved outward by their margins.
pub fn planes(exact: [Face; plane_count], position: ProofOnly<Vector>) -> [Plane; plane_count] {
  proved require is_in_range(position)
  claim every i in 0..plane_count { result[i].stands_for(exact[i], position) }

  var all = [rounded(exact[0]); plane_count]
  for i in 1..plane_count { all[i] = rounded(exact[i]) }

  prove every i in 0..plane_count { all[i].stands_for(exact[i], position) } by {
    margin_covers_rounding(exact[i], all[i], position)
  }

  all
}

// The plane admits each sphere that reaches the face, and none that clearly misses it.
pub spec fn Plane.stands_for(self, face: Face, position: Vector) -> Bool {
  every sphere: Sphere {
    (not face.is_reached(position, sphere) or @shows(position, sphere))
      and not (face.is_clearly_missed(position, sphere) and @shows(position, sphere))
  }
}

fn rounded(face: Face) -> Plane {
  claim result.is_rounded_from(face)

  Plane { normal: face.normal.to_f32(), camera_depth: padded(face.camera_depth) }
}

// Moves a plane outward by its share of the margin, and by more than an underflow can lose.
fn padded(camera_depth: F32) -> F32 {
  camera_depth + (camera_depth.abs() * margin + F32.smallest_normal())
}

// A sphere's radius, with its margin.
pub inline fn reach(offset: Vector, radius: F32) -> F32 {
  radius + (offset.x.abs() + offset.y.abs() + offset.z.abs()) * margin
}

// Whether a sphere with this reach gets to the inner side of the plane.
pub inline fn Plane.admits(self, offset: Vector, sphere_reach: F32) -> Bool {
  @depth(offset) >= -sphere_reach
}

inline fn Plane.depth(self, offset: Vector) -> F32 {
  @normal.x * offset.x + @normal.y * offset.y + @normal.z * offset.z + @camera_depth
}

// The same for all six planes, in two comparisons. Most spheres are off to the left or the right,
// so they only get the first.
pub inline fn all_admit(six: [Plane; plane_count], offset: Vector, sphere_reach: F32) -> Bool {
  proved require offset.x.abs() <= 2.1e18, offset.y.abs() <= 2.1e18, offset.z.abs() <= 2.1e18
  claim result == every plane in six { plane.admits(offset, sphere_reach) }

  // A NaN would hide the other depth that it's compared with.
  prove every plane in six { not plane.depth(offset).is_nan() } by {
    depth_is_a_number(plane, offset)
  }

  proof {
    least_decides(six[0].depth(offset), six[1].depth(offset), -sphere_reach)
    least_decides(six[2].depth(offset), six[3].depth(offset), -sphere_reach)
    least_decides(six[4].depth(offset), six[5].depth(offset), -sphere_reach)
    least_decides(
      least_depth(six[2], six[3], offset),
      least_depth(six[4], six[5], offset),
      -sphere_reach,
    )
  }

  least_depth(six[0], six[1], offset) >= -sphere_reach
    and smaller(least_depth(six[2], six[3], offset), least_depth(six[4], six[5], offset))
      >= -sphere_reach
}

inline fn least_depth(a: Plane, b: Plane, offset: Vector) -> F32 {
  smaller(a.depth(offset), b.depth(offset))
}

// What `admits` says of a sphere, for a camera at this position.
pub spec fn Plane.shows(self, position: Vector, sphere: Sphere) -> Bool {
  offset = sphere.center - position
  @admits(offset, reach(offset, sphere.radius))
}

// A quicker test, for many spheres at once. The plane admits a sphere if this is over
// `-camera_depth` by more than `estimate_error`, and doesn't if it's under by more than that.
pub inline fn Plane.estimate(self, offset: Vector, radius: F32) -> F32 {
  @normal.x.mul_add(offset.x, @normal.y.mul_add(offset.y, @normal.z.mul_add(offset.z, radius)))
}

// In units of 2^-24 of these lengths, the margin is 16, and the roundings of the two tests come to
// under 16 more. This allows 64. That covers the rounding of `camera_depth` too, since a sphere
// is only close to a plane if its lengths add up to about that much or more.
pub inline fn estimate_error(offset: Vector, radius: F32) -> F32 {
  (offset.x.abs() + offset.y.abs() + offset.z.abs() + radius) * (4.0 * margin)
    + F32.smallest_normal()
}
