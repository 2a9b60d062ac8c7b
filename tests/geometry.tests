// Random cameras, and the shape of their views in F64. None of it shares code with the package.
import random { Rng }
import vectors { Vec3, vec3 }
import visibility { Camera, Sphere }

// It sees the points with |x| <= -2z and |y| <= -z, from z = -1 to z = -100.
pub const simple_camera = Camera {
  position: vec3(0.0, 0.0, 0.0),
  forward: vec3(0.0, 0.0, -1.0),
  field_of_view: F32(90.0).to_radians(),
  aspect: 2.0,
  near: 1.0,
  far: 100.0,
}

pub fn any_direction(edit rng: Rng) -> Vec3<F64> {
  unit(vec3(rng.normal(), rng.normal(), rng.normal()))
}

// A number from 10^low to 10^high.
pub fn any_magnitude(edit rng: Rng, low: F64, high: F64) -> F64 {
  F64(10.0).pow(low + (high - low) * rng.float())
}

// Most views are of an everyday size, but some are so small that their lengths underflow, and some
// come close to the largest coordinates.
pub fn any_camera(edit rng: Rng) -> Camera {
  far = any_magnitude(edit rng, 0.0, 4.0) * [1.0, 1.0, 1.0, 1e-40, 1e-22, 1e10][rng.below(6)]
  Camera {
    position: (any_direction(edit rng) * far * any_magnitude(edit rng, -4.0, 3.0)).to_f32(),
    forward: any_direction(edit rng).to_f32(),
    up: any_direction(edit rng).to_f32(),
    field_of_view: F32(
      3.1 * any_magnitude(edit rng, if rng.chance(0.2) { -5.0 } else { -0.7 }, 0.0)
    ),
    aspect: F32(any_magnitude(edit rng, -1.0, 1.0)),
    near: if rng.chance(0.2) { 0.0 } else { F32(far * any_magnitude(edit rng, -5.0, -0.1)) },
    far: F32(far),
  }
}

// The same with any lens that's allowed, from the narrowest to the widest, and with directions of
// any length.
pub fn any_odd_camera(edit rng: Rng) -> Camera {
  (narrow, wide) =
    (any_magnitude(edit rng, -44.0, 0.0), 3.1415925 - any_magnitude(edit rng, -8.0, 0.0))
  most = [2.0, 38.0][rng.below(2)]
  Camera {
    ..any_camera(edit rng),
    forward: (any_direction(edit rng) * any_magnitude(edit rng, -38.0, 38.0)).to_f32(),
    up: (any_direction(edit rng) * any_magnitude(edit rng, -38.0, 38.0)).to_f32(),
    field_of_view: F32([narrow, wide, 1.0][rng.below(3)]),
    aspect: F32(any_magnitude(edit rng, -most, most)),
  }
}

pub type Face = left | right | bottom | top | near | far

// A point on the surface of a view, measured from the camera, and the way straight out from there.
pub data Contact { point: Vec3<F64>, outward: Vec3<F64> }

// The point is often on an edge or a corner of the face.
pub fn any_contact(edit rng: Rng, camera: Camera, face: Face) -> Contact {
  ahead = unit(camera.forward.to_f64())
  up = unit(camera.up.to_f64() - ahead * camera.up.to_f64().dot(ahead))
  right = ahead.cross(up)
  tall = F64(camera.field_of_view) / 2.0
  wide = (tall.tan() * camera.aspect).atan()

  var x = any_fraction(edit rng), y = any_fraction(edit rng), z = any_fraction(edit rng)
  var outward = ahead
  match face {
    :left => (x, outward) = (0.0, -right * wide.cos() - ahead * wide.sin())
    :right => (x, outward) = (1.0, right * wide.cos() - ahead * wide.sin())
    :bottom => (y, outward) = (0.0, -up * tall.cos() - ahead * tall.sin())
    :top => (y, outward) = (1.0, up * tall.cos() - ahead * tall.sin())
    :near => (z, outward) = (0.0, -ahead)
    :far => z = 1.0
  }

  ray = ahead + right * (wide.tan() * (2.0 * x - 1.0)) + up * (tall.tan() * (2.0 * y - 1.0))
  Contact { point: ray * (F64(camera.near) * (1.0 - z) + F64(camera.far) * z), outward }
}

// A sphere outside the view, with the smallest radius that reaches the contact's point.
pub fn grazing_sphere(edit rng: Rng, camera: Camera, contact: Contact) -> Sphere {
  away = contact.outward * (any_magnitude(edit rng, -8.0, 3.0) * camera.far)
  center = (camera.position.to_f64() + contact.point + away).to_f32()
  distance = (center.to_f64() - camera.position.to_f64() - contact.point).length()
  radius = F32(distance)
  Sphere(center, if F64(radius) < distance { radius.nextafter(F32.infinity()) } else { radius })
}

fn any_fraction(edit rng: Rng) -> F64 {
  if rng.chance(0.25) { F64(rng.below(2)) } else { rng.float() }
}

fn unit(vector: Vec3<F64>) -> Vec3<F64> { vector / vector.length() }

// Spheres of one radius, all around the camera, that each appear this large to within rounding.
pub fn shell(edit rng: Rng, camera: Camera, apparent_size: F64, count: Size) -> List<Sphere> {
  distance = F64(camera.far) * any_magnitude(edit rng, -1.0, 0.0)
  radius = F32(apparent_size * distance * (F64(camera.field_of_view) / 2.0).tan())
  List.filled_by(count, _ => {
    Sphere((camera.position.to_f64() + any_direction(edit rng) * distance).to_f32(), radius)
  })
}
