import vectors { vec3 }
import visibility { BadDrawDistance, Camera, Id, OffCenterCamera, OrthographicCamera, Scene, View }
import ./answers { answer, culled, sphere_at }
import ./geometry { simple_camera }

const player = Camera { ..simple_camera, aspect: 1.0, near: 0.1, far: 1000.0 }

const five = [
  sphere_at(0.0, 0.0, -90.0, 1.0),
  sphere_at(50.0, 0.0, -60.0, 5.0),
  sphere_at(70.0, 0.0, -90.0, 1.0),
  sphere_at(0.0, 0.0, -150.0, 2.0),
  sphere_at(0.0, 0.0, 50.0, 1.0),
]

test "a view ends at its draw distance, or at far if that's sooner" {
  expect answer(five, View(player)) == [(0, 2), (1, 1), (2, 3), (3, 2)]
  expect answer(five, View(player).with_draw_distance(100.0)) == [(0, 2), (1, 1)]
  expect answer(five, View(Camera { ..player, far: 80.0 }).with_draw_distance(100.0)) == [(1, 1)]
}

test "an object at exactly the draw distance is returned, and one just past it isn't" {
  spheres = [
    sphere_at(60.0, 0.0, -80.0, 0.0),
    sphere_at(0.0, 0.0, -100.0, 2.0),
    sphere_at(0.0, 0.0, -100.1, 0.0),
  ]

  expect answer(spheres, View(player).with_draw_distance(100.0)) == [(0, 3), (1, 2)]
}

test "a sphere that reaches into the view is kept, though its center is past the draw distance" {
  spheres = [
    sphere_at(0.0, 0.0, -130.0, 50.0),
    sphere_at(63.0, 0.0, -84.0, 5.0),  // This one only touches it.
    sphere_at(63.0, 0.0, -84.0, 4.999),
  ]

  expect answer(spheres, View(player).with_draw_distance(100.0)) == [(0, 0), (1, 2)]
}

test "another draw distance replaces the first, and leaves the first view as it was" {
  view = View(player).with_draw_distance(100.0)
  expect answer(five, view.with_draw_distance(120.0)) == [(0, 2), (1, 1), (2, 3)]
  expect answer(five, view.with_draw_distance(F32.infinity())) == [(0, 2), (1, 1), (2, 3), (3, 2)]
  expect answer(five, view.with_draw_distance(0.05)).is_empty()
  expect answer(five, view) == [(0, 2), (1, 1)]
}

test "an orthographic view ends at its draw distance, behind it too" {
  view = View.orthographic(OrthographicCamera {
    position: player.position,
    forward: player.forward,
    left: -50.0,
    right: 50.0,
    bottom: -25.0,
    top: 25.0,
    near: -F32.infinity(),
    far: F32.infinity(),
  })

  spheres = [
    sphere_at(0.0, 0.0, -90.0, 2.0),
    sphere_at(0.0, 0.0, 90.0, 2.0),
    sphere_at(48.0, 0.0, -95.0, 2.0),
    sphere_at(0.0, 0.0, 5000.0, 2.0),
  ]

  expect answer(spheres, view.with_draw_distance(100.0)) == [(0, 1), (1, 1)]
}

test "an off-center view ends at its draw distance" {
  view = View.off_center(OffCenterCamera {
    position: player.position,
    forward: player.forward,
    left: 0.0,
    right: F32(45.0).to_radians(),
    bottom: 0.0,
    top: F32(45.0).to_radians(),
    near: 0.1,
    far: 1000.0,
  })

  spheres = [sphere_at(20.0, 20.0, -40.0, 1.5), sphere_at(60.0, 60.0, -80.0, 1.5)]
  expect answer(spheres, view.with_draw_distance(100.0)) == [(0, 1)]
}

test "a borrower keeps its own draw distance, and measures it from its own position" {
  lender = View(player).with_draw_distance(100.0)
  second = View(Camera { ..player, position: vec3(0.0, 0.0, -200.0) })
  spheres = [sphere_at(0.0, 0.0, -250.0, 5.0), sphere_at(0.0, 0.0, -400.0, 5.0)]
  expect answer(spheres, second.with_levels_of(lender)) == [(0, 2), (1, 2)]
  expect answer(spheres, second.with_draw_distance(100.0).with_levels_of(lender)) == [(0, 2)]
  expect answer(spheres, second.with_levels_of(lender).with_draw_distance(100.0)) == [(0, 2)]
}

fn culled_ids(scene: Scene, view: View) -> List<Id> { culled(scene, view).map(((id, _)) => id) }

test "a row of objects is cut at the draw distance, after a regroup and after moves" {
  view = View(player).with_draw_distance(500.5)
  var scene = Scene()
  for n in 1..=1000 { scene.put(Id(n), sphere_at(0.0, 0.0, F32(-n), 0.25)) }
  first_500 = List.filled_by(500, i => Id(i + 1))
  expect culled_ids(scene, view) == first_500
  scene.regroup()
  expect culled_ids(scene, view) == first_500
  scene.put(1, sphere_at(0.0, 0.0, -800.0, 0.25))
  scene.put(1000, sphere_at(0.0, 0.0, -10.0, 0.25))
  expect culled_ids(scene, view) == first_500[1..] + [1000]
}

test "a draw distance that isn't over 0 is refused by name" {
  bad = each(F32(0.0), F32(-0.0), F32(-1.0), -F32.infinity(), F32.nan())
  expect View(player).with_draw_distance(bad) fails BadDrawDistance {}
  expect "{BadDrawDistance {}}".contains("draw distance")
}
