import random
import vectors { vec3 }
import visibility { Camera, Level, Sphere, View }
import ./geometry { any_camera, any_direction, any_magnitude, shell, simple_camera }

fn level_at(view: View, distance: F32, radius: F32 = 1.0) -> Level {
  view.level_of(Sphere(vec3(0.0, 0.0, -distance), radius))
}

test "by default, detail drops under 20%, 5% and 1% of the screen's height" {
  (distance, level) =
    each((0.0, 0), (4.99, 0), (5.01, 1), (19.9, 1), (20.1, 2), (99.9, 2), (100.1, 3))
  radius = each(F32(0.001), F32(1.0), F32(1e15))
  expect level_at(View(simple_camera), F32(distance) * radius, radius) == level
}

test "a level counts the cutoffs that the apparent size is under, in any direction" (seed: u64) {
  var rng = random.new(seed)
  position = (any_direction(edit rng) * 100.0).to_f32()
  camera = Camera { ..any_camera(edit rng), position }
  view = View(camera, [2.0, 0.25, 0.03125])
  half_height = (F64(camera.field_of_view) / 2.0).tan()
  for _ in 0..100 {
    center = position + (any_direction(edit rng) * any_magnitude(edit rng, -2.0, 12.0)).to_f32()
    distance = (center.to_f64() - position.to_f64()).length()
    size = any_magnitude(edit rng, -2.0, 1.0)
    level = view.level_of(Sphere(center, F32(size * distance * half_height)))
    expect level >= [2.0, 0.25, 0.03125].count(cutoff => size * 1.000001 < cutoff)
    expect level <= [2.0, 0.25, 0.03125].count(cutoff => size * 0.999999 < cutoff)
  }
}

// Outside these ranges a square can underflow or overflow, as README.md says.
test "a level changes at its cutoff, at any scale and through any lens" (seed: u64) {
  var rng = random.new(seed)
  field_of_view = F32(3.14 * any_magnitude(edit rng, -18.0, 0.0))
  half_height = (F64(field_of_view) / 2.0).tan()
  for _ in 0..100 {
    (radius, distance) =
      (any_magnitude(edit rng, -18.0, 18.0), any_magnitude(edit rng, -18.0, 18.0))
    if not 1e-18 <= radius / distance <= 1e18 { continue }
    size = radius / (distance * half_height)
    view =
      View(Camera { ..simple_camera, field_of_view }, [F32(size * 1.000001), F32(size * 0.999999)])
    expect view.level_of(Sphere((any_direction(edit rng) * distance).to_f32(), F32(radius))) == 1
  }
}

test "zooming in brings detail back" {
  expect level_at(View(simple_camera), 50.0) == 2
  expect level_at(View(Camera { ..simple_camera, field_of_view: 0.21 }), 50.0) == 1
  expect level_at(View(Camera { ..simple_camera, field_of_view: 0.19 }), 50.0) == 0
}

test "a point has the least detail, however small the cutoff" {
  expect level_at(View(simple_camera, [0.5, 1e-40]), 2.0, radius: 0.0) == 2
}

test "there can be from 1 to 256 levels" {
  cutoffs = List.filled_by(256, i => F32(300 - i))
  expect level_at(View(simple_camera, []), 50.0) == 0
  expect level_at(View(simple_camera, cutoffs[..255]), 50.0) == 255
  expect View(simple_camera, cutoffs) fails :too_many
}

test "the most extreme cutoffs are accepted, through any lens" {
  (least, most) = (F32(1e-45), F32.max_value())
  camera = Camera { ..simple_camera, field_of_view: each(least, F32(1.0), F32(3.1415925)) }
  view = View(camera, [most, most.nextafter(0.0), 1.0, 0.99999994, 1e-30, 2.0 * least, least])
  expect view.level_count() == 8
  expect level_at(view, 0.0) == 0 and level_at(view, 1.0, radius: 0.0) == 7
}

test "cutoffs must be positive and falling" {
  expect View(simple_camera, [
    each(F32(0.0), F32(-1.0), F32.nan(), F32.infinity()),
  ]) fails :out_of_range
  expect View(simple_camera, [0.5, 0.1, each(F32(0.1), F32(0.2))]) fails :out_of_order
}

test "a difference in distance counts even if it's too small for an F64" {
  view = View(Camera { ..simple_camera, field_of_view: F32(2.0 * F64(0.5).atan()) }, [0.5])
  expect view.level_of(Sphere(vec3(0.0, 0.0, -4.0), 1.0)) == 0
  expect view.level_of(Sphere(vec3(1e-30, 0.0, -4.0), 1.0)) == 1
}

test "the nearer never gets less detail, even within rounding of a cutoff" (seed: u64) {
  var rng = random.new(seed)
  camera = any_camera(edit rng)
  view = View(camera)
  var spheres = shell(edit rng, camera, [0.2, 0.05, 0.01][rng.below(3)], 100)
  spheres.sort_by(sphere => (sphere.center.to_f64() - camera.position.to_f64()).length_squared())
  expect spheres.map(sphere => view.level_of(sphere)).is_sorted()
}
