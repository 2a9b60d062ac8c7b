import random
import vectors { vec3 }
import visibility { Camera, Sphere, View }
import ./answers { answer, sphere_at }
import ./geometry { Face, any_camera, any_contact, any_magnitude, grazing_sphere, simple_camera }
import ./views { player, refusal }

test "a point on each face is kept, and one just past it is dropped" {
  view = View(simple_camera)
  (point, step) = each(
    (vec3(-20.0, 0.0, -10.0), vec3(-0.001, 0.0, 0.0)),
    (vec3(20.0, 0.0, -10.0), vec3(0.001, 0.0, 0.0)),
    (vec3(0.0, -10.0, -10.0), vec3(0.0, -0.001, 0.0)),
    (vec3(0.0, 10.0, -10.0), vec3(0.0, 0.001, 0.0)),
    (vec3(0.0, 0.0, -1.0), vec3(0.0, 0.0, 0.001)),
    (vec3(0.0, 0.0, -100.0), vec3(0.0, 0.0, -0.001)),
  )

  expect view.may_show(Sphere(point.to_f32(), 0.0))
  expect not view.may_show(Sphere((point + step).to_f32(), 0.0))
}

test "a sphere around the whole view is kept" {
  expect View(simple_camera).may_show(Sphere(vec3(0.0, 0.0, 5000.0), 1e18))
}

test "a sphere outside an edge of the view is kept if it reaches inside both planes" {
  spheres = [sphere_at(1020.0, 0.0, -1008.0, 10.0), sphere_at(1023.0, 0.0, -1008.0, 10.0)]
  expect answer(spheres, View(player)) == [(0, 3)]
}

test "a view with no end reaches the edge of the world, but only ahead" {
  view = View(Camera { ..simple_camera, far: each(F32.infinity(), F32.max_value()) })
  expect view.may_show(Sphere(vec3(0.0, 0.0, -1e18), 0.0))
  expect not view.may_show(Sphere(vec3(0.0, 0.0, 1.0), 1.0))
}

expect View(Camera { ..simple_camera, field_of_view: 60.0 }) fails :field_of_view
expect View(Camera { ..simple_camera, forward: vec3(0.0, -1.0, 0.0) }) fails :up

test "a refusal says what's wrong" {
  expect refusal(() => View(Camera { ..player, position: vec3(2e18, 0.0, 0.0) }))
    == "a camera's coordinates must be from -1e18 to 1e18"
  expect refusal(() => View(Camera { ..player, forward: vec3(0.0, 0.0, 0.0) }))
    == "a camera's forward must be finite, and not zero"
  expect refusal(() => View(Camera { ..player, field_of_view: 60.0 }))
    == "a camera's field of view must be over 0 and under pi radians"
  expect refusal(() => View(Camera { ..player, aspect: 0.0 }))
    == "a camera's aspect must be finite and over 0"
  expect refusal(() => View(player, [0.1, 0.1]))
    == "each cutoff must be smaller than the one before it"
  expect refusal(() => sphere_at(0.0, 0.0, 0.0, -1.0)) == "a sphere's radius must be from 0 to 1e18"
}

test "a sphere that barely reaches the view is never dropped" (seed: u64) {
  var rng = random.new(seed)
  camera = any_camera(edit rng)
  view = View(camera)
  for face in Face.all {
    for _ in 0..20 {
      contact = any_contact(edit rng, camera, face)
      expect view.may_show(grazing_sphere(edit rng, camera, contact))
    }
  }
}

test "a sphere that a margin of 2^-23 would drop is kept" {
  view = View(Camera {
    position: vec3(0.004838969558477402, -0.22848697006702423, 0.0398576520383358),
    forward: vec3(-0.002276461571455002, -0.011934157460927963, -0.006458153482526541),
    up: vec3(0.15766480565071106, 0.9612111449241638, -0.22630709409713745),
    field_of_view: 1.0470000505447388,
    aspect: 0.9729002118110657,
    near: 0.0,
    far: F32.infinity(),
  })

  center = vec3<F32>(0.5398181676864624, -0.23712573945522308, -0.026112671941518784)
  expect view.may_show(Sphere(center, 0.48717042803764343))
}

test "a point at the camera is in a view that starts there, far from the world's origin" {
  position = vec3<F32>(266058.38, -848180.1, -653266.06)
  view = View(Camera {
    position,
    forward: vec3(-0.17228757, 0.78409994, 0.59624183),
    up: vec3(-0.24363971, -0.96913654, -0.037604336),
    field_of_view: 0.6404844,
    aspect: 3.5126958,
    near: 0.0,
    far: 4444.9478,
  })

  expect view.may_show(Sphere(position, each(F32(0.0), F32(2.1683827e-19))))
}

test "a sphere that misses a plane by 1/100,000 of its distance and radius is dropped" (seed: u64) {
  var rng = random.new(seed)
  camera = any_camera(edit rng)
  view = View(camera)
  for face in Face.all {
    // Measuring from the contact's point instead would add its rounding to a far shorter offset.
    camera_depth = match face {
      :near => -F64(camera.near)
      :far => F64(camera.far)
      else => 0.0
    }

    for _ in 0..20 {
      contact = any_contact(edit rng, camera, face)
      center = grazing_sphere(edit rng, camera, contact).center
      offset = center.to_f64() - camera.position.to_f64()
      beyond = offset.dot(contact.outward) - camera_depth
      radius = beyond - (offset.length() + beyond) * 1e-5 - 1e-37
      if radius >= 0.0 { expect not view.may_show(Sphere(center, F32(radius))) }
    }
  }
}
