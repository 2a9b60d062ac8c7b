import vectors { vec3 }

expect Sphere(vec3(1.0, 2.0, 3.0), 0.0).center == vec3(1.0, 2.0, 3.0)
expect Sphere(vec3(1e18, -1e18, 0.0), 1e18).radius == 1e18
expect Sphere(vec3(0.0, 0.0, 0.0), -0.5) fails :radius

test "a number that's out of range is refused wherever it stands" {
  bad = each(F32.nan(), F32.infinity(), -F32.infinity(), F32(2e18), F32(-2e18))
  expect Sphere(vec3(bad, 0.0, 0.0), 1.0) fails :center
  expect Sphere(vec3(0.0, bad, 0.0), 1.0) fails :center
  expect Sphere(vec3(0.0, 0.0, bad), 1.0) fails :center
  expect Sphere(vec3(0.0, 0.0, 0.0), bad) fails :radius
}
