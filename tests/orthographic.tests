import random
import vectors { vec3 }
import visibility { Id, OrthographicCamera, Sphere, View }
import ../demo/sample { overhead_sun }
import ./answers { answer, sphere_at }
import ./geometry {
  Face, any_direction, any_magnitude, any_orthographic, any_orthographic_contact, sphere_beside,
}
import ./views { refusal }

const box = OrthographicCamera {
  position: vec3(0.0, 0.0, 0.0),
  forward: vec3(0.0, 0.0, -1.0),
  left: -50.0,
  right: 50.0,
  bottom: -25.0,
  top: 25.0,
  near: 0.0,
  far: 1000.0,
}

const infinity = F32.infinity()

test "a level goes by the radius, at any distance" {
  spheres = [
    sphere_at(0.0, 0.0, -10.0, 6.0),
    sphere_at(0.0, 0.0, -900.0, 6.0),
    sphere_at(40.0, 0.0, -500.0, 2.0),
    sphere_at(0.0, -20.0, -5.0, 0.5),
    sphere_at(0.0, 0.0, -5.0, 0.0),
  ]

  expect answer(spheres, View.orthographic(box)) == [(0, 0), (1, 0), (2, 1), (3, 2), (4, 3)]
}

test "a box keeps what touches it, and may begin or end behind the camera" {
  spheres = [
    sphere_at(52.0, 0.0, -100.0, 2.0),
    sphere_at(0.0, 0.0, 2.0, 2.0),
    sphere_at(52.1, 0.0, -100.0, 2.0),
    sphere_at(0.0, 0.0, 5000.0, 2.0),
  ]

  expect answer(spheres, View.orthographic(box)) == [(0, 1), (1, 1)]
  expect answer(spheres, View.orthographic(OrthographicCamera { ..box, near: -infinity }))
    == [(0, 1), (1, 1), (3, 1)]
  behind = OrthographicCamera { ..box, near: -6000.0, far: -4000.0 }
  expect answer(spheres, View.orthographic(behind)) == [(3, 1)]
}

test "the world's handedness says which side of a box is its right" {
  spheres = [sphere_at(20.0, 20.0, 40.0, 1.5), sphere_at(-20.0, 20.0, 40.0, 1.5)]
  camera = OrthographicCamera { ..box, forward: vec3(0.0, 0.0, 1.0), left: 0.0 }
  expect answer(spheres, View.orthographic(OrthographicCamera {
    ..camera,
    handedness: :left_handed,
  })) == [(0, 1)]

  expect answer(spheres, View.orthographic(camera)) == [(1, 1)]
}

test "the largest box holds the whole world, and one beyond it holds nothing" {
  spheres = [sphere_at(1e18, -1e18, 1e18, 1e18), sphere_at(-1e18, 1e18, -1e18, 0.0)]
  (widest, most) = (
    OrthographicCamera { ..box, left: -1e18, right: 1e18, bottom: -1e18, top: 1e18 },
    F32.max_value(),
  )
  end = each(most, infinity)
  expect answer(spheres, View.orthographic(OrthographicCamera { ..widest, near: -end, far: end }))
    == [(0, 0), (1, 3)]
  (near, far) = each((-infinity, -most), (most, infinity))
  expect answer(spheres, View.orthographic(OrthographicCamera { ..widest, near, far })).is_empty()
}

test "a distant sun still keeps what's under it, though its box widens" {
  spheres = [0.0, 201.0, 210.0].map(x => sphere_at(F32(x), 0.0, 0.0, 1.0))
  height = each(F32(0.0), F32(10_000.0), F32(100_000.0), F32(1.5e11))
  sun = OrthographicCamera { ..overhead_sun(vec3(0.0, height, 0.0)), far: infinity }
  found = answer(spheres, View.orthographic(sun))
  expect found == [(0, 3), (1, 3)] or (height == 1.5e11 and found == [(0, 3), (1, 3), (2, 3)])
}

test "a flat game gets just the tiles on its screen, whatever their depths" {
  set_time_limit(120s)
  var rng = random.new(1), tiles = List<Sphere>(), on_screen = List<Id>()
  for x in -158..=157 {
    for y in -158..=157 {
      if x.abs() <= 16 and y.abs() <= 10 { on_screen.push(Id(tiles.size)) }
      tiles.push(sphere_at(F32(x), F32(y), F32(rng.between(-100, 0)), 0.5))
    }
  }

  screen = OrthographicCamera {
    ..box,
    left: -16.0,
    right: 16.0,
    bottom: -10.0,
    top: 10.0,
    far: infinity,
  }

  expect answer(tiles, View.orthographic(screen)).map(((id, _)) => id) == on_screen
  expect on_screen.size == 693
}

test "a sphere that barely reaches a box is never dropped" (seed: u64) {
  var rng = random.new(seed)
  camera = any_orthographic(edit rng)
  spheres = List.filled_by(120, i => {
    contact = any_orthographic_contact(edit rng, camera, Face.all[i % 6])
    sphere_beside(
      camera.position,
      contact,
      any_magnitude(edit rng, -8.0, 2.0) * contact.point.length(),
    )
  })

  (near, far) = each((camera.near, camera.far), (-infinity, camera.far), (camera.near, infinity))
  expect answer(spheres, View.orthographic(OrthographicCamera { ..camera, near, far })).size == 120
}

test "an orthographic level changes at its cutoff, at any scale and any distance" (seed: u64) {
  var rng = random.new(seed)
  for _ in 0..100 {
    (a, b) = (F32(any_magnitude(edit rng, -44.0, 18.0)), F32(any_magnitude(edit rng, -44.0, 18.0)))
    (bottom, top) = [(-a, b), (a.nextafter(0.0), a)][rng.below(2)]
    radius = any_magnitude(edit rng, -18.0, 18.0)
    size = 2.0 * radius / (F64(top) - F64(bottom))
    center = (any_direction(edit rng) * any_magnitude(edit rng, -44.0, 18.0)).to_f32()

    // The first and last cutoffs are as extreme as any can be.
    around = [F32(size * 1.000001), F32(size * 0.999999)].list()
    (cutoffs, level) = if size < 3e38 {
      ([F32.max_value()].list() + around + [F32(1e-45)], 2)
    } else {
      ([F32(1e38)].list(), 0)
    }

    view = View.orthographic(OrthographicCamera { ..box, bottom, top }, cutoffs)
    expect view.level_of(Sphere(center, F32(radius))) == level
    expect view.level_of(Sphere(center, 0.0)) == cutoffs.size
  }
}

test "a size that's exactly a cutoff isn't under it" {
  spheres = [sphere_at(0.0, 0.0, -9.0, 8.0), sphere_at(0.0, 0.0, -9.0, F32(8.0).nextafter(0.0))]
  view = View.orthographic(OrthographicCamera { ..box, bottom: -32.0, top: 32.0 }, [0.25])
  expect answer(spheres, view) == [(0, 0), (1, 1)]
}

test "an edge that's out of range is refused by name" {
  over = F32(1e18).nextafter(infinity)
  bad = each(over, -over, infinity, -infinity, F32.nan())
  (camera, name) = each(
    (OrthographicCamera { ..box, left: bad }, "left"),
    (OrthographicCamera { ..box, right: bad }, "right"),
    (OrthographicCamera { ..box, bottom: bad }, "bottom"),
    (OrthographicCamera { ..box, top: bad }, "top"),
  )

  expect refusal(() => View.orthographic(camera))
    == "an orthographic camera's {name} must be from -1e18 to 1e18"
}

test "edges that are equal or the wrong way round are refused" {
  high = each(F32(5.0), F32(-5.0))
  expect refusal(() => View.orthographic(OrthographicCamera { ..box, left: 5.0, right: high }))
    == "a camera's left must be under its right"
  expect refusal(() => View.orthographic(OrthographicCamera { ..box, bottom: 5.0, top: high }))
    == "a camera's bottom must be under its top"
}

test "a box needs a near, and a far that's over it" {
  no_near = OrthographicCamera { ..box, near: each(F32.nan(), infinity), far: infinity }
  expect refusal(() => View.orthographic(no_near))
    == "an orthographic camera's near must be finite, or minus infinity"
  (near, far) = each(
    (-infinity, -infinity),
    (F32(-1.0), F32(-1.0)),
    (F32(0.0), F32(-1.0)),
    (F32(0.0), F32.nan()),
  )
  expect refusal(() => View.orthographic(OrthographicCamera { ..box, near, far }))
    == "a camera's far must be over its near"
}

test "the rest of an orthographic camera is checked as a centered one is" {
  downward = OrthographicCamera { ..box, forward: vec3(0.0, -1.0, 0.0) }
  expect refusal(() => View.orthographic(downward))
    == "a camera's up must be finite, and neither zero nor parallel to its forward"
  expect View.orthographic(OrthographicCamera {
    ..box,
    position: vec3(0.0, F32.nan(), 0.0),
  }) fails :position

  expect View.orthographic(OrthographicCamera {
    ..box,
    forward: vec3(0.0, 0.0, 0.0),
  }) fails :forward

  expect View.orthographic(box, [0.1, 0.2]) fails :out_of_order
}
