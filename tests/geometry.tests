// Random cameras, and the shape of their views in F64. None of it shares code with the package.
import random { Rng }
import vectors { Vec3, vec3 }
import visibility { Camera, Handedness, OffCenterCamera, OrthographicCamera, Sphere }

// It sees the points with |x| <= -2z and |y| <= -z, from z = -1 to z = -100.
pub const simple_camera = Camera {
  position: vec3(0.0, 0.0, 0.0),
  forward: vec3(0.0, 0.0, -1.0),
  field_of_view: F32(90.0).to_radians(),
  aspect: 2.0,
  near: 1.0,
  far: 100.0,
}

pub fn any_direction(edit rng: Rng) -> Vec3<F64> {
  unit(vec3(rng.normal(), rng.normal(), rng.normal()))
}

// A number from 10^low to 10^high.
pub fn any_magnitude(edit rng: Rng, low: F64, high: F64) -> F64 {
  F64(10.0).pow(low + (high - low) * rng.float())
}

// Most views are of an everyday size, but some are so small that their lengths underflow, and some
// come close to the largest coordinates.
pub fn any_camera(edit rng: Rng) -> Camera {
  far = any_magnitude(edit rng, 0.0, 4.0) * [1.0, 1.0, 1.0, 1e-40, 1e-22, 1e10][rng.below(6)]
  Camera {
    position: (any_direction(edit rng) * far * any_magnitude(edit rng, -4.0, 3.0)).to_f32(),
    forward: any_direction(edit rng).to_f32(),
    up: any_direction(edit rng).to_f32(),
    field_of_view: F32(
      3.1 * any_magnitude(edit rng, if rng.chance(0.2) { -5.0 } else { -0.7 }, 0.0)
    ),
    aspect: F32(any_magnitude(edit rng, -1.0, 1.0)),
    near: if rng.chance(0.2) { 0.0 } else { F32(far * any_magnitude(edit rng, -5.0, -0.1)) },
    far: F32(far),
  }
}

// The same with any lens that's allowed, from the narrowest to the widest, and with directions of
// any length.
pub fn any_odd_camera(edit rng: Rng) -> Camera {
  (narrow, wide) =
    (any_magnitude(edit rng, -44.0, 0.0), 3.1415925 - any_magnitude(edit rng, -8.0, 0.0))
  most = [2.0, 38.0][rng.below(2)]
  Camera {
    ..any_camera(edit rng),
    forward: (any_direction(edit rng) * any_magnitude(edit rng, -38.0, 38.0)).to_f32(),
    up: (any_direction(edit rng) * any_magnitude(edit rng, -38.0, 38.0)).to_f32(),
    field_of_view: F32([narrow, wide, 1.0][rng.below(3)]),
    aspect: F32(any_magnitude(edit rng, -most, most)),
  }
}

// Its opposite edges are often on the same side of forward, and some are as close to each other, or
// to a right angle, as they can be.
pub fn any_off_center(edit rng: Rng) -> OffCenterCamera {
  base = any_camera(edit rng)
  ((left, right), (bottom, top)) = (any_angles(edit rng), any_angles(edit rng))
  OffCenterCamera {
    position: base.position,
    forward: base.forward,
    up: base.up,
    handedness: Handedness.all[rng.below(2)],
    left,
    right,
    bottom,
    top,
    near: base.near,
    far: base.far,
  }
}

fn any_angles(edit rng: Rng) -> (F32, F32) {
  (a, b) = (any_angle(edit rng), any_angle(edit rng))
  other = if a == b or rng.chance(0.1) { a.nextafter(0.0) } else { b }
  (min(a, other), max(a, other))
}

fn any_angle(edit rng: Rng) -> F32 {
  (narrow, wide) =
    (any_magnitude(edit rng, -44.0, 0.0), 1.57079625 - any_magnitude(edit rng, -9.0, 0.0))
  size = if rng.chance(0.8) { 0.001 + 1.5 * rng.float() } else { [narrow, wide][rng.below(2)] }
  F32(if rng.chance(0.5) { size } else { -size })
}

// The box is often far to one side of the camera, or behind it. Its ends are finite.
pub fn any_orthographic(edit rng: Rng) -> OrthographicCamera {
  base = any_camera(edit rng)
  ((left, right), (bottom, top)) = (any_ends(edit rng, base.far), any_ends(edit rng, base.far))
  (near, far) = any_ends(edit rng, base.far)
  OrthographicCamera {
    position: base.position,
    forward: base.forward,
    up: base.up,
    handedness: Handedness.all[rng.below(2)],
    left,
    right,
    bottom,
    top,
    near,
    far,
  }
}

fn any_ends(edit rng: Rng, scale: F32) -> (F32, F32) {
  low = if rng.chance(0.2) {
    0.0
  } else {
    F32(rng.normal() * scale * any_magnitude(edit rng, -3.0, 1.0))
  }

  high = low + F32(any_magnitude(edit rng, -5.0, 1.0) * scale)
  (low, max(high, low.nextafter(F32.infinity())))
}

pub type Face = left | right | bottom | top | near | far

// A point on the surface of a view, measured from the camera, and the way straight out from there.
pub data Contact { point: Vec3<F64>, outward: Vec3<F64> }

// The point is often on an edge or a corner of the face.
pub fn any_contact(edit rng: Rng, camera: Camera, face: Face) -> Contact {
  ahead = unit(camera.forward.to_f64())
  up = unit(camera.up.to_f64() - ahead * camera.up.to_f64().dot(ahead))
  right = ahead.cross(up)
  tall = F64(camera.field_of_view) / 2.0
  wide = (tall.tan() * camera.aspect).atan()

  var x = any_fraction(edit rng), y = any_fraction(edit rng), z = any_fraction(edit rng)
  var outward = ahead
  match face {
    :left => (x, outward) = (0.0, -right * wide.cos() - ahead * wide.sin())
    :right => (x, outward) = (1.0, right * wide.cos() - ahead * wide.sin())
    :bottom => (y, outward) = (0.0, -up * tall.cos() - ahead * tall.sin())
    :top => (y, outward) = (1.0, up * tall.cos() - ahead * tall.sin())
    :near => (z, outward) = (0.0, -ahead)
    :far => z = 1.0
  }

  ray = ahead + right * (wide.tan() * (2.0 * x - 1.0)) + up * (tall.tan() * (2.0 * y - 1.0))
  Contact { point: ray * (F64(camera.near) * (1.0 - z) + F64(camera.far) * z), outward }
}

pub fn any_off_center_contact(edit rng: Rng, camera: OffCenterCamera, face: Face) -> Contact {
  (right, up, ahead) = directions(camera.forward, camera.up, camera.handedness)
  at = any_place_on(edit rng, face)
  (l, r, b, t) = (F64(camera.left), F64(camera.right), F64(camera.bottom), F64(camera.top))
  outward = match face {
    :left => ahead * l.sin() - right * l.cos()
    :right => right * r.cos() - ahead * r.sin()
    :bottom => ahead * b.sin() - up * b.cos()
    :top => up * t.cos() - ahead * t.sin()
    :near => -ahead
    :far => ahead
  }

  ray = ahead + right * between(l.tan(), r.tan(), at.x) + up * between(b.tan(), t.tan(), at.y)
  Contact { point: ray * between(camera.near, camera.far, at.z), outward }
}

pub fn any_orthographic_contact(edit rng: Rng, camera: OrthographicCamera, face: Face) -> Contact {
  (right, up, ahead) = directions(camera.forward, camera.up, camera.handedness)
  at = any_place_on(edit rng, face)
  point = right * between(camera.left, camera.right, at.x)
    + up * between(camera.bottom, camera.top, at.y)
    + ahead * between(camera.near, camera.far, at.z)
  Contact { point, outward: [-right, right, -up, up, -ahead, ahead][Int(face)] }
}

// Right, up and ahead.
fn directions(
  forward: Vec3<F32>,
  upward: Vec3<F32>,
  handedness: Handedness,
) -> (Vec3<F64>, Vec3<F64>, Vec3<F64>) {
  ahead = unit(forward.to_f64())
  up = unit(upward.to_f64() - ahead * upward.to_f64().dot(ahead))
  (if handedness is :right_handed { ahead.cross(up) } else { up.cross(ahead) }, up, ahead)
}

// How far a point of the face is from left to right, bottom to top, and near to far.
fn any_place_on(edit rng: Rng, face: Face) -> Vec3<F64> {
  (x, y, z) = (any_fraction(edit rng), any_fraction(edit rng), any_fraction(edit rng))
  match face {
    :left => vec3(0.0, y, z)
    :right => vec3(1.0, y, z)
    :bottom => vec3(x, 0.0, z)
    :top => vec3(x, 1.0, z)
    :near => vec3(x, y, 0.0)
    :far => vec3(x, y, 1.0)
  }
}

fn between(from: F64, to: F64, fraction: F64) -> F64 { from * (1.0 - fraction) + to * fraction }

// A sphere outside the view, with the smallest radius that reaches the contact's point.
pub fn grazing_sphere(edit rng: Rng, camera: Camera, contact: Contact) -> Sphere {
  sphere_beside(camera.position, contact, any_magnitude(edit rng, -8.0, 3.0) * camera.far)
}

// The same, with its center about this far out.
pub fn sphere_beside(position: Vec3<F32>, contact: Contact, away: F64) -> Sphere {
  center = (position.to_f64() + contact.point + contact.outward * away).to_f32()
  distance = (center.to_f64() - position.to_f64() - contact.point).length()
  radius = F32(distance)
  Sphere(center, if F64(radius) < distance { radius.nextafter(F32.infinity()) } else { radius })
}

fn any_fraction(edit rng: Rng) -> F64 {
  if rng.chance(0.25) { F64(rng.below(2)) } else { rng.float() }
}

fn unit(vector: Vec3<F64>) -> Vec3<F64> { vector / vector.length() }

// Spheres of one radius, all around the camera, that each appear this large to within rounding.
pub fn shell(edit rng: Rng, camera: Camera, apparent_size: F64, count: Size) -> List<Sphere> {
  distance = F64(camera.far) * any_magnitude(edit rng, -1.0, 0.0)
  radius = F32(apparent_size * distance * (F64(camera.field_of_view) / 2.0).tan())
  List.filled_by(count, _ => {
    Sphere((camera.position.to_f64() + any_direction(edit rng) * distance).to_f32(), radius)
  })
}
