import random { Rng }
import vectors { Vec3, vec3 }
import visibility { BadDrawDistance, Camera, Id, OffCenterCamera, OrthographicCamera, Sphere, View }
import ./answers { CheckedScene, answer, sphere_at }
import ./geometry { Contact, any_camera, any_direction, any_magnitude, sphere_beside }
import ./views { any_view, player }

const five = [
  sphere_at(0.0, 0.0, -90.0, 1.0),
  sphere_at(50.0, 0.0, -60.0, 5.0),
  sphere_at(70.0, 0.0, -90.0, 1.0),
  sphere_at(0.0, 0.0, -150.0, 2.0),
  sphere_at(0.0, 0.0, 50.0, 1.0),
]

test "a view ends at its draw distance, or at far if that's sooner" {
  expect answer(five, View(player)) == [(0, 2), (1, 1), (2, 3), (3, 2)]
  expect answer(five, View(player).with_draw_distance(100.0)) == [(0, 2), (1, 1)]
  expect answer(five, View(Camera { ..player, far: 80.0 }).with_draw_distance(100.0)) == [(1, 1)]
}

test "an object at exactly the draw distance is returned, and one just past it isn't" {
  spheres = [
    sphere_at(60.0, 0.0, -80.0, 0.0),
    sphere_at(0.0, 0.0, -100.0, 2.0),
    sphere_at(0.0, 0.0, -100.1, 0.0),
  ]

  expect answer(spheres, View(player).with_draw_distance(100.0)) == [(0, 3), (1, 2)]
}

test "a sphere that reaches into the view is kept, though its center is past the draw distance" {
  spheres = [
    sphere_at(0.0, 0.0, -130.0, 50.0),
    sphere_at(63.0, 0.0, -84.0, 5.0),  // This one only touches it.
    sphere_at(63.0, 0.0, -84.0, 4.999),
  ]

  expect answer(spheres, View(player).with_draw_distance(100.0)) == [(0, 0), (1, 2)]
}

test "a draw distance drops a sphere only once all of it is past" {
  spheres = [-140.0, -150.0, -151.0].map(z => sphere_at(0.0, 0.0, F32(z), 50.0))
  view = View(player).with_draw_distance(100.0)
  expect answer(spheres, view) == [(0, 0), (1, 0)]
  expect answer(spheres, view.with_draw_distance(F32.infinity())) == [(0, 0), (1, 0), (2, 0)]
}

test "the draw distance is tested apart from the planes" {
  beside = [sphere_at(130.0, 0.0, -65.0, 50.0), sphere_at(140.0, 0.0, -65.0, 50.0)]
  expect answer(beside, View(player).with_draw_distance(100.0)) == [(0, 0)]

  // This draw distance is under near, so nothing is really in view.
  ahead = [sphere_at(0.0, 0.0, -1.0, 1.0), sphere_at(0.0, 0.0, -1.1, 1.0)]
  expect answer(ahead, View(player).with_draw_distance(0.05)) == [(0, 0)]
}

test "another draw distance replaces the first, and leaves the first view as it was" {
  view = View(player).with_draw_distance(100.0)
  expect answer(five, view.with_draw_distance(120.0)) == [(0, 2), (1, 1), (2, 3)]
  expect answer(five, view.with_draw_distance(F32.infinity())) == [(0, 2), (1, 1), (2, 3), (3, 2)]
  expect answer(five, view.with_draw_distance(0.05)).is_empty()
  expect answer(five, view) == [(0, 2), (1, 1)]
}

test "an orthographic view ends at its draw distance, behind it too" {
  view = View.orthographic(OrthographicCamera {
    position: player.position,
    forward: player.forward,
    left: -50.0,
    right: 50.0,
    bottom: -25.0,
    top: 25.0,
    near: -F32.infinity(),
    far: F32.infinity(),
  })

  spheres = [
    sphere_at(0.0, 0.0, -90.0, 2.0),
    sphere_at(0.0, 0.0, 90.0, 2.0),
    sphere_at(48.0, 0.0, -95.0, 2.0),
    sphere_at(0.0, 0.0, 5000.0, 2.0),
  ]

  expect answer(spheres, view.with_draw_distance(100.0)) == [(0, 1), (1, 1)]
}

test "an off-center view ends at its draw distance" {
  view = View.off_center(OffCenterCamera {
    position: player.position,
    forward: player.forward,
    left: 0.0,
    right: F32(45.0).to_radians(),
    bottom: 0.0,
    top: F32(45.0).to_radians(),
    near: 0.1,
    far: 1000.0,
  })

  spheres = [sphere_at(20.0, 20.0, -40.0, 1.5), sphere_at(60.0, 60.0, -80.0, 1.5)]
  expect answer(spheres, view.with_draw_distance(100.0)) == [(0, 1)]
}

test "a borrower keeps its own draw distance, and measures it from its own position" {
  lender = View(player).with_draw_distance(100.0)
  second = View(Camera { ..player, position: vec3(0.0, 0.0, -200.0) })
  spheres = [sphere_at(0.0, 0.0, -250.0, 5.0), sphere_at(0.0, 0.0, -400.0, 5.0)]
  expect answer(spheres, second.with_levels_of(lender)) == [(0, 2), (1, 2)]
  expect answer(spheres, second.with_draw_distance(100.0).with_levels_of(lender)) == [(0, 2)]
  expect answer(spheres, second.with_levels_of(lender).with_draw_distance(100.0)) == [(0, 2)]
}

fn culled_ids(edit scene: CheckedScene, view: View) -> List<Id> {
  scene.check_cull(view).map(((id, _)) => id)
}

test "a row of objects is cut at the draw distance, after a regroup and after moves" {
  view = View(player).with_draw_distance(500.5)
  var scene = CheckedScene()
  for n in 1..=1000 { scene.put(Id(n), sphere_at(0.0, 0.0, F32(-n), 0.25)) }
  first_500 = List.filled_by(500, i => Id(i + 1))
  expect culled_ids(edit scene, view) == first_500
  scene.regroup()
  expect culled_ids(edit scene, view) == first_500
  scene.put(1, sphere_at(0.0, 0.0, -800.0, 0.25))
  scene.put(1000, sphere_at(0.0, 0.0, -10.0, 0.25))
  expect culled_ids(edit scene, view) == first_500[1..] + [1000]
}

test "a draw distance that isn't over 0 is refused by name" {
  bad = each(F32(0.0), F32(-0.0), F32(-1.0), -F32.infinity(), F32.nan())
  expect View(player).with_draw_distance(bad) fails BadDrawDistance {}
  expect "{BadDrawDistance {}}".contains("draw distance")
}

// A view whose planes keep every sphere near it, so that only a draw distance can drop one.
fn open_view(position: Vec3<F32>) -> View {
  View.orthographic(OrthographicCamera {
    position,
    forward: player.forward,
    left: -1e18,
    right: 1e18,
    bottom: -1e18,
    top: 1e18,
    near: -F32.infinity(),
    far: F32.infinity(),
  })
}

// A sphere whose center is past the draw distance, with the smallest radius that reaches it.
fn touching_sphere(edit rng: Rng, position: Vec3<F32>, draw_distance: F32) -> Sphere {
  outward = any_direction(edit rng)
  away = any_magnitude(edit rng, -8.0, 3.0) * draw_distance
  sphere_beside(position, Contact { point: outward * F64(draw_distance), outward }, away)
}

test "a sphere that barely reaches the draw distance is kept, and one that misses it isn't" (
  seed: u64,
) {
  var rng = random.new(seed)
  camera = any_camera(edit rng)
  view = open_view(camera.position).with_draw_distance(camera.far)
  touching = List.filled_by(100, _ => touching_sphere(edit rng, camera.position, camera.far))
  expect answer(touching, view).size == touching.size

  missing = touching.filter_map(sphere => {
    distance = (sphere.center.to_f64() - camera.position.to_f64()).length()
    radius = distance * (1.0 - 2e-7) - F64(camera.far) - 1e-45
    if radius >= 0.0 { some(Sphere(sphere.center, F32(radius))) } else { none }
  })

  expect answer(missing, view).is_empty()
}

test "a box around one or two spheres near the draw distance decides as they would" (seed: u64) {
  var rng = random.new(seed)
  camera = any_camera(edit rng)
  view = open_view(camera.position).with_draw_distance(camera.far)
  for _ in 0..30 {
    spheres = List.filled_by(rng.between(1, 2), _ => {
      sphere = touching_sphere(edit rng, camera.position, camera.far)
      Sphere(sphere.center, sphere.radius * F32([0.0, 1.0 - 3e-6 * rng.float()][rng.below(2)]))
    })

    _ = answer(spheres, view)
  }
}

test "the smallest and largest draw distances are kept to" {
  (tiny, view) = (F32.from_bits(1), open_view(player.position))
  specks = List.filled_by(3, i => sphere_at(0.0, tiny * F32(i), 0.0, 0.0))
  expect answer(specks, view.with_draw_distance(tiny)) == [(0, 3), (1, 3)]

  corner = vec3<F32>(1e18, 1e18, 1e18)
  endless = View(Camera { ..player, position: -corner, forward: corner, far: F32.infinity() })
  spheres = [Sphere(corner, 1e18), Sphere(corner, 0.0)]
  expect answer(spheres, endless.with_draw_distance(2.4e18)).is_empty()
  expect answer(spheres, endless.with_draw_distance(3.4e18)) == [(0, 0)]
  expect answer(spheres, endless.with_draw_distance(each(F32(3.5e18), F32.max_value())))
    == [(0, 0), (1, 3)]
}

test "in any view, a shorter draw distance only takes objects away" (seed: u64) {
  var rng = random.new(seed)
  (own, lender) = (any_view(edit rng), any_view(edit rng).with_draw_distance(1.0))
  view = if rng.chance(0.5) { own } else { own.with_levels_of(lender) }
  spheres = List.filled_by(1200, _ => {
    center = any_direction(edit rng) * (400.0 * rng.float())
    Sphere(center.to_f32(), F32(any_magnitude(edit rng, -1.0, 1.5)))
  })

  draw_distance = F32(any_magnitude(edit rng, 1.0, 3.0))
  longer = answer(spheres, view.with_draw_distance(draw_distance * 2.0))
  expect Set.of(answer(spheres, view)).has_all(Set.of(longer))
  expect Set.of(longer).has_all(Set.of(answer(spheres, view.with_draw_distance(draw_distance))))
}
