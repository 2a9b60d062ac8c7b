import random
import vectors { vec3 }
import ../tests/geometry {
  any_camera, any_contact, any_odd_camera, any_off_center, any_off_center_contact, any_orthographic,
  any_orthographic_contact, simple_camera,
}

// The proofs about rounding start from the faces, and allow for them to be off by 1e-8.
test "the faces are where the view ends, to within 1e-10" (seed: u64) {
  var rng = random.new(seed)
  camera = if each(false, true) { any_odd_camera(edit rng) } else { any_camera(edit rng) }
  all = centered_faces(camera)
  for i, which in geometry.Face.all { expect all[i].touches(any_contact(edit rng, camera, which)) }
}

test "an off-center camera's faces are where its view ends, to within 1e-10" (seed: u64) {
  var rng = random.new(seed)
  camera = any_off_center(edit rng)
  for i, face in off_center_faces(camera) {
    expect face.touches(any_off_center_contact(edit rng, camera, geometry.Face.all[i]))
  }
}

test "an orthographic camera's faces are where its box ends, to within 1e-10" (seed: u64) {
  var rng = random.new(seed)
  camera = any_orthographic(edit rng)
  for i, face in orthographic_faces(camera) {
    expect face.touches(any_orthographic_contact(edit rng, camera, geometry.Face.all[i]))
  }
}

fn Face.touches(self, contact: geometry.Contact) -> Bool {
  depth = @normal.dot(contact.point) + F64(@camera_depth)
  (@normal + contact.outward).length() <= 1e-10 and depth.abs() <= 1e-10 * contact.point.length()
}

test "an up that's almost parallel to forward gives the same faces" (seed: u64) {
  var rng = random.new(seed)

  // These are whole numbers, so that their sum is exact in an F32.
  forward = vec3(F32(rng.between(1, 16_000_000)), F32(rng.between(1, 16_000_000)), -12_345_679.0)
  up = vec3(F32(rng.between(1, 2)), F32(rng.between(-2, 2)), 0.0)
  upright = centered_faces(Camera { ..simple_camera, forward, up })
  for i, face in centered_faces(Camera { ..simple_camera, forward, up: forward + up }) {
    expect (face.normal - upright[i].normal).length() <= 1e-10
  }
}

test "the most extreme cameras are accepted, and have planes" {
  (least, most) = (F32(1e-45), F32.max_value())
  camera = Camera {
    position: Vector { x: 1e18, y: -1e18, z: 0.0 },
    forward: Vector { x: each(F32(0.0), least, most), y: 0.0, z: each(-least, F32(1.0), most) },
    up: Vector { x: each(F32(0.0), most), y: each(least, most), z: each(F32(0.0), most) },
    field_of_view: each(least, F32(1.0), F32(3.1415925)),
    aspect: each(least, F32(1.0), most),
    near: most,
    far: F32.infinity(),
  }

  cameras.check_centered(camera)
  expect planes(centered_faces(camera), proof_only(camera.position))
    .all(plane => (plane.normal.length() - 1.0).abs() <= 1e-6)
}
