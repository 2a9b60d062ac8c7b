import random
import vectors { vec3 }
import visibility { OffCenterCamera, Sphere, View }
import ./answers { answer, sphere_at }
import ./geometry {
  Face, any_direction, any_magnitude, any_off_center, any_off_center_contact, sphere_beside,
}
import ./views { refusal }

fn degrees(angle: F32) -> F32 { angle.to_radians() }

// It sees only what's above forward and to its right.
const quarter = OffCenterCamera {
  position: vec3(0.0, 0.0, 0.0),
  forward: vec3(0.0, 0.0, -1.0),
  left: 0.0,
  right: degrees(45.0),
  bottom: 0.0,
  top: degrees(45.0),
  near: 0.1,
  far: 1000.0,
}

test "an off-center view returns what's between its four edges" {
  spheres = [
    sphere_at(20.0, 20.0, -40.0, 1.5),
    sphere_at(-1.0, 10.0, -40.0, 1.0),  // This one only touches.
    sphere_at(-20.0, 20.0, -40.0, 1.5),
    sphere_at(20.0, -20.0, -40.0, 1.5),
    sphere_at(50.0, 20.0, -40.0, 1.5),
  ]

  expect answer(spheres, View.off_center(quarter)) == [(0, 1), (1, 2)]
}

test "opposite edges may be on the same side of forward" {
  view = View.off_center(OffCenterCamera { ..quarter, left: degrees(20.0) })
  expect answer([sphere_at(20.0, 20.0, -40.0, 1.5), sphere_at(5.0, 20.0, -40.0, 1.5)], view)
    == [(0, 1)]
}

test "the world's handedness says which way is right" {
  spheres = [sphere_at(20.0, 20.0, 40.0, 1.5), sphere_at(-20.0, 20.0, 40.0, 1.5)]
  camera = OffCenterCamera { ..quarter, forward: vec3(0.0, 0.0, 1.0) }
  expect answer(spheres, View.off_center(OffCenterCamera { ..camera, handedness: :left_handed }))
    == [(0, 1)]
  expect answer(spheres, View.off_center(camera)) == [(1, 1)]
}

test "a sphere that barely reaches an off-center view is never dropped" (seed: u64) {
  var rng = random.new(seed), spheres = List<Sphere>()
  camera = any_off_center(edit rng)
  for i in 0..120 {
    contact = any_off_center_contact(edit rng, camera, Face.all[i % 6])

    // The widest views reach beyond the largest coordinates.
    if contact.point.length() > 5e17 { continue }
    away = any_magnitude(edit rng, -8.0, 3.0) * camera.far
    spheres.push(sphere_beside(camera.position, contact, away))
  }

  expect answer(spheres, View.off_center(camera)).size == spheres.size
}

test "an off-center level changes at its cutoff, at any scale and through any lens" (seed: u64) {
  var rng = random.new(seed)
  camera = OffCenterCamera { ..any_off_center(edit rng), position: vec3(0.0, 0.0, 0.0) }

  // This is tan(top) - tan(bottom), in a form that loses nothing when they're close.
  (top, bottom) = (F64(camera.top), F64(camera.bottom))
  height = (top - bottom).sin() / (top.cos() * bottom.cos())
  for _ in 0..100 {
    (radius, distance) =
      (any_magnitude(edit rng, -18.0, 18.0), any_magnitude(edit rng, -18.0, 18.0))
    size = 2.0 * radius / (distance * height)
    if not 1e-18 <= radius / distance <= 1e18 or size > 3e38 { continue }
    view = View.off_center(camera, [F32(size * 1.000001), F32(size * 0.999999)])
    expect view.level_of(Sphere((any_direction(edit rng) * distance).to_f32(), F32(radius))) == 1
  }
}

test "the widest and narrowest angles are accepted, with the most extreme cutoffs" {
  (least, widest) = (F32(1e-45), degrees(90.0).nextafter(0.0))
  (low, high) = each((-widest, widest), (widest.nextafter(0.0), widest), (-least, F32(0.0)))
  camera = OffCenterCamera {
    ..quarter,
    left: low,
    right: high,
    bottom: low,
    top: high,
    near: 0.0,
    far: F32.infinity(),
  }

  view = View.off_center(camera, [F32.max_value(), 1.0, 0.99999994, least])
  expect answer([sphere_at(0.0, 0.0, 0.0, 1.0)], view) == [(0, 0)]
}

test "an angle that isn't under a right angle is refused by name" {
  bad = each(degrees(90.0), degrees(-90.0), F32(45.0), F32.infinity(), F32.nan())
  (camera, name) = each(
    (OffCenterCamera { ..quarter, left: bad }, "left"),
    (OffCenterCamera { ..quarter, right: bad }, "right"),
    (OffCenterCamera { ..quarter, bottom: bad }, "bottom"),
    (OffCenterCamera { ..quarter, top: bad }, "top"),
  )

  expect refusal(() => View.off_center(camera))
    == "an off-center camera's {name} must be over -pi/2 and under pi/2 radians"
}

test "angles that are equal or the wrong way round are refused" {
  (low, high) = (degrees(10.0), degrees(each(F32(10.0), F32(-10.0))))
  expect refusal(() => View.off_center(OffCenterCamera { ..quarter, left: low, right: high }))
    == "a camera's left must be under its right"
  expect refusal(() => View.off_center(OffCenterCamera { ..quarter, bottom: low, top: high }))
    == "a camera's bottom must be under its top"
}

test "the rest of an off-center camera is checked as a centered one is" {
  near = each(F32(-1.0), F32.nan(), F32.infinity())
  expect refusal(() => View.off_center(OffCenterCamera { ..quarter, near }))
    == "a camera's near must be finite and at least 0"
  expect View.off_center(OffCenterCamera { ..quarter, far: each(F32(0.1), F32.nan()) }) fails :far
  expect View.off_center(OffCenterCamera {
    ..quarter,
    position: vec3(2e18, 0.0, 0.0),
  }) fails :position

  expect View.off_center(OffCenterCamera { ..quarter, forward: vec3(0.0, 0.0, 0.0) }) fails :forward
  expect View.off_center(OffCenterCamera { ..quarter, up: quarter.forward }) fails :up
  expect View.off_center(quarter, [0.1, 0.2]) fails :out_of_order
}
