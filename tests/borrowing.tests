import random { Rng }
import vectors { vec3 }
import visibility { Camera, Id, Level, OffCenterCamera, OrthographicCamera, Sphere, View }
import ../demo/sample { overhead_sun }
import ./answers { answer, sphere_at }
import ./geometry { any_camera, any_direction, any_magnitude, any_orthographic, shell }
import ./views { any_view, player }

const left_eye = Camera { ..player, position: vec3(-0.03, 0.0, 0.0) }
const right_eye = Camera { ..player, position: vec3(0.03, 0.0, 0.0) }

const sun = overhead_sun(vec3(0.0, 100.0, 0.0))

test "a sun borrows the player's levels, and the player can borrow the sun's" {
  spheres = [
    sphere_at(0.0, 0.0, 0.0, 1.0),
    sphere_at(0.0, 0.0, -4.0, 1.0),
    sphere_at(0.0, 0.0, 10.0, 1.0),
    sphere_at(0.0, 0.0, -50.0, 1.0),
    sphere_at(0.0, 5000.0, 0.0, 1.0),
    sphere_at(0.0, 0.0, -300.0, 1.0),
  ]

  (light, seen) = (View.orthographic(sun), View(player))
  expect answer(spheres, light.with_levels_of(seen)) == [(0, 0), (1, 0), (2, 1), (3, 2), (4, 3)]
  expect answer(spheres, light) == [(0, 3), (1, 3), (2, 3), (3, 3), (4, 3)]
  expect answer(spheres, seen.with_levels_of(light)) == [(0, 3), (1, 3), (3, 3), (5, 3)]
}

test "two eyes agree once one borrows from the other" {
  spheres = [sphere_at(10.0, 0.0, -17.32, 1.0)]
  (left, right) = (View(left_eye), View(right_eye))
  borrower = right.with_levels_of(left)
  expect answer(spheres, borrower) == [(0, 2)]
  expect answer(spheres, left) == [(0, 2)] and answer(spheres, right) == [(0, 1)]
}

test "a borrower has the first lender's levels, and as many of them" {
  (cutoffs, count, level) = each(([F32(0.2), 0.05, 0.01].list(), 4, 2), ([F32(0.5)].list(), 2, 1))
  left = View(left_eye, cutoffs)
  right = View(right_eye).with_levels_of(left)
  for view in [left, right, View.orthographic(sun).with_levels_of(right)] {
    expect view.level_count() == count
    expect answer([sphere_at(10.0, 0.0, -17.32, 1.0)], view) == [(0, Level(level))]
  }
}

test "a borrower picks its own objects, even those that the lender can't see" {
  spheres = [sphere_at(0.0, 0.0, -4.0, 1.0), sphere_at(0.0, 0.0, 10.0, 1.0)]
  mirror = View(Camera { ..player, position: vec3(0.0, 0.0, 9.0), forward: vec3(0.0, 0.0, 1.0) })
  expect answer(spheres, mirror) == [(1, 0)]
  expect answer(spheres, mirror.with_levels_of(View(player))) == [(1, 1)]
}

test "a view with a draw distance can borrow from itself, or through another lens" {
  eighth_turn = F32(45.0).to_radians()
  eye = OffCenterCamera {
    position: vec3(0.0, 0.0, -200.0),
    forward: vec3(0.0, 0.0, 1.0),
    handedness: :left_handed,
    left: 0.0,
    right: eighth_turn,
    bottom: -eighth_turn,
    top: eighth_turn,
    near: 0.1,
    far: 1000.0,
  }

  spheres = [
    sphere_at(10.0, 0.0, -180.0, 2.0),
    sphere_at(10.0, 0.0, -95.0, 8.0),
    sphere_at(-10.0, 0.0, -180.0, 2.0),
    sphere_at(10.0, 0.0, -90.0, 8.0),
  ]

  view = View.off_center(eye).with_draw_distance(100.0)
  box = View.orthographic(OrthographicCamera { ..sun, bottom: -25.0, top: 25.0 })
  expect answer(spheres, view) == [(0, 1), (1, 1)]
  expect answer(spheres, view.with_levels_of(view)) == [(0, 1), (1, 1)]
  expect answer(spheres, view.with_levels_of(View(player))) == [(0, 2), (1, 1)]
  expect answer(spheres, view.with_levels_of(box)) == [(0, 1), (1, 0)]
}

// The objects that one view picks, with the levels that another gives them.
fn mixed(spheres: [Sphere], picker: View, lender: View) -> List<(Id, Level)> {
  answer(spheres, picker).map(((id, _)) => (id, lender.level_of(spheres[id])))
}

// A camera somewhere else, which looks at this one.
fn any_onlooker(edit rng: Rng, camera: Camera) -> Camera {
  away = any_direction(edit rng)
  distance = F64(camera.far) * any_magnitude(edit rng, -7.0, 3.0)
  position = (camera.position.to_f64() + away * distance).to_f32()
  Camera {
    ..any_camera(edit rng),
    position,
    forward: -away.to_f32(),
    field_of_view: 3.0,
    near: 0.0,
    far: F32.infinity(),
  }
}

test "a borrowed level is the lender's, even within rounding of a cutoff" (seed: u64) {
  var rng = random.new(seed)
  camera = any_camera(edit rng)
  lender = View(camera, [0.5, 0.050000004, 0.05, 0.049999997, 0.01])
  picker = View(any_onlooker(edit rng, camera))
  spheres = shell(edit rng, camera, 0.05, 150)
  expect answer(spheres, picker.with_levels_of(lender)) == mixed(spheres, picker, lender)
}

test "a batch that's far from the borrower has detail if it's near the lender, and the reverse" {
  (here, there) = (View(player), View(Camera { ..player, position: vec3(0.0, 0.0, 900.0) }))
  spheres = List.filled_by(1000, i => sphere_at(0.0, 0.0, F32(900 - i), 1.0))
  (picker, lender) = each((here, there), (there, here))
  expect answer(spheres, picker.with_levels_of(lender)) == mixed(spheres, picker, lender)
}

test "any view can borrow from any other, directly or through a third" (seed: u64) {
  var rng = random.new(seed)
  (picker, lender, middle) = (any_view(edit rng), any_view(edit rng), any_view(edit rng))

  // Some scenes have only small spheres, so that whole batches are past a cutoff.
  largest = 3.0 * rng.float() - 1.0
  spheres = List.filled_by(1200, _ => {
    center = any_direction(edit rng) * (400.0 * rng.float())
    Sphere(center.to_f32(), F32(any_magnitude(edit rng, largest - 2.0, largest)))
  })

  expected = mixed(spheres, picker, lender)
  for view in [
    picker.with_levels_of(lender),
    picker.with_levels_of(middle.with_levels_of(lender)),
    picker.with_levels_of(middle).with_levels_of(lender),
  ] {
    expect view.level_count() == lender.level_count() and answer(spheres, view) == expected
  }
}

test "a level that's borrowed from a box is the box's, even within rounding of a cutoff" (
  seed: u64,
) {
  var rng = random.new(seed)
  camera = any_orthographic(edit rng)
  lender = View.orthographic(camera, [0.5, 0.050000004, 0.05, 0.049999997, 0.01])
  at_cutoff = F32(0.05 * (F64(camera.top) - F64(camera.bottom)) / 2.0).bits()
  spheres = List.filled_by(
    130,
    i => sphere_at(0.0, 0.0, -50.0, F32.from_bits(max(at_cutoff, 6) - 6 + u32(i / 10))),
  )
  expect answer(spheres, View(player).with_levels_of(lender))
    == mixed(spheres, View(player), lender)
}
