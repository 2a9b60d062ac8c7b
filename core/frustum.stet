// The six planes of a camera's view, and the test of a sphere against one.
//
// An "offset" is a point minus the camera's position. Working with offsets keeps the rounding
// errors in proportion to the distance from the camera, however far that is from the world's
// origin.
import vectors { Vec3 }
import ./camera { Axes, Camera, half_height }
import ./sphere { Vector }

// Each length in the test of a plane is rounded up to seven times, by at most 2^-24 of itself. The
// test allows 16 times 2^-24 of each length as a margin, so that rounding can't drop a sphere.
const margin = 1.0 / 1_048_576.0

// The normal points into the view. `camera_depth` is how far inside the plane the camera is.
pub data Plane { normal: Vector, camera_depth: F32 }

// Has a bit for each of a view's planes.
pub type PlaneSet = u32

pub const all_planes: PlaneSet = 0b11_1111

pub fn planes(camera: Camera, axes: Axes) -> [Plane; 6] {
  height = half_height(camera)
  width = height * camera.aspect
  [
    side(axes.forward, axes.right, width),
    side(axes.forward, -axes.right, width),
    side(axes.forward, axes.up, height),
    side(axes.forward, -axes.up, height),
    rounded(axes.forward, -camera.near),
    rounded(-axes.forward, camera.far),
  ]
}

// A plane through the camera, which spreads away from `inward` by `slope` for each unit ahead.
fn side(forward: Vec3<F64>, inward: Vec3<F64>, slope: F64) -> Plane {
  rounded((forward * slope + inward) / slope.hypot(1.0), 0.0)
}

// Moves the plane outward by its share of the margin, and by more than an underflow can lose.
fn rounded(normal: Vec3<F64>, camera_depth: F32) -> Plane {
  padding = camera_depth.abs() * margin + F32.smallest_normal()
  Plane { normal: normal.to_f32(), camera_depth: camera_depth + padding }
}

// A sphere's radius, with its margin.
pub inline fn reach(offset: Vector, radius: F32) -> F32 {
  radius + (offset.x.abs() + offset.y.abs() + offset.z.abs()) * margin
}

// Whether a sphere with this reach gets to the inner side of the plane.
pub inline fn Plane.admits(self, offset: Vector, sphere_reach: F32) -> Bool {
  depth = @normal.x * offset.x + @normal.y * offset.y + @normal.z * offset.z + @camera_depth
  depth >= -sphere_reach
}

// A quicker test, for many spheres at once. The plane admits a sphere if this is over
// `-camera_depth` by more than `estimate_error`, and doesn't if it's under by more than that.
pub inline fn Plane.estimate(self, offset: Vector, radius: F32) -> F32 {
  @normal.x.mul_add(offset.x, @normal.y.mul_add(offset.y, @normal.z.mul_add(offset.z, radius)))
}

// In units of 2^-24 of these lengths, the margin is 16, and the roundings of the two tests come to
// under 16 more. This allows 64. That covers the rounding of `camera_depth` too, since a sphere
// is only close to a plane if its lengths add up to about that much or more.
pub inline fn estimate_error(offset: Vector, radius: F32) -> F32 {
  (offset.x.abs() + offset.y.abs() + offset.z.abs() + radius) * (4.0 * margin)
    + F32.smallest_normal()
}
