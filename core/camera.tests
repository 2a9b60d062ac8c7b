const good = Camera {
  position: vec3(0.0, 0.0, 0.0),
  forward: vec3(0.0, 0.0, -1.0),
  field_of_view: 1.0,
  aspect: 2.0,
  near: 1.0,
  far: 100.0,
}

test "the axes don't depend on the lengths of the directions, or on a tilted up" {
  length = each(F32(1e-44), F32(1.0), F32(3e38))
  found = axes(vec3(0.0, 0.0, -length), vec3(0.0, length, length))
  expect (found.right - vec3(1.0, 0.0, 0.0)).length() < 1e-15
  expect (found.up - vec3(0.0, 1.0, 0.0)).length() < 1e-15
  expect (found.forward - vec3(0.0, 0.0, -1.0)).length() < 1e-15
}

test "a view may start at the camera and never end" {
  check_centered(Camera { ..good, near: 0.0, far: F32.infinity() })
}

test "a camera with no view is refused" {
  expect axes(Vec3.zero(), good.up) fails :forward
  expect axes(good.forward, Vec3.zero()) fails :up
  expect axes(vec3(1.0, 2.0, 3.0), vec3(-3.0, -6.0, -9.0)) fails :up
  expect check_centered(Camera {
    ..good,
    field_of_view: each(F32(0.0), F32(-1.0)),
  }) fails :field_of_view

  expect check_centered(Camera { ..good, field_of_view: pi }) fails :field_of_view
  expect check_centered(Camera { ..good, aspect: each(F32(0.0), F32(-2.0)) }) fails :aspect
  expect check_centered(Camera { ..good, near: -1.0 }) fails :near
  expect check_centered(Camera {
    ..good,
    far: each(F32(1.0), F32(0.5), -F32.infinity()),
  }) fails :far

  expect check_centered(Camera { ..good, far: F32.nan() }) fails :far
}

test "a number that isn't finite is refused" {
  bad = each(F32.nan(), F32.infinity(), -F32.infinity())
  expect check_centered(Camera { ..good, position: vec3(0.0, bad, 0.0) }) fails :position
  expect axes(vec3(bad, 0.0, 1.0), good.up) fails :forward
  expect axes(good.forward, vec3(0.0, 1.0, bad)) fails :up
  expect check_centered(Camera { ..good, field_of_view: bad }) fails :field_of_view
  expect check_centered(Camera { ..good, aspect: bad }) fails :aspect
  expect check_centered(Camera { ..good, near: bad }) fails :near
}
