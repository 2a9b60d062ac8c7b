import vectors { vec3 }
import ../tests/answers { CheckedScene }
import ./camera { Camera }

test "objects that come and go reuse the gaps, even if the scene is never regrouped again" {
  sphere = Sphere(vec3(0.0, 0.0, 0.0), 1.0)
  var scene = Scene()
  for id in 0..200 { scene.put(Id(id), sphere) }
  if each(false, true) { scene.regroup() }
  for id in 0..2000 {
    scene.remove(Id(id))
    scene.put(Id(id + 200), sphere)
  }

  expect scene.size() == 200 and scene.batches.count() <= 8
}

test "a new object joins its neighbors, and a regroup then leaves room for more" {
  var scene = Scene()
  for id in 0..640 { scene.put(Id(id), Sphere(vec3(F32(id), 0.0, 0.0), 1.0)) }
  scene.regroup()
  for id in 0..640 by 4 {
    scene.remove(Id(id))
    scene.put(Id(id + 1000), Sphere(vec3(F32(id) + 0.5, 0.0, 0.0), 1.0))
  }

  expect scene.batches.count() == 10
  scene.regroup()
  expect scene.batches.used.all(used => used.count_ones() <= 60)
  for id in 0..640 by 4 {
    expect scene.get(Id(id + 1000))?.center == vec3(F32(id) + 0.5, 0.0, 0.0)
  }
}

test "a regroup after any amount of coming and going leaves the batches mostly full" {
  var scene = Scene()
  for id in 0..200 { scene.put(Id(id), Sphere(vec3(F32(id), 0.0, 0.0), 1.0)) }
  scene.regroup()
  for id in 0..20_000 {
    scene.remove(Id(id))
    scene.put(Id(id + 200), Sphere(vec3(F32(id % 200), 0.0, 0.0), 1.0))
  }

  scene.regroup()
  expect scene.size() == 200 and scene.batches.count() == 4
}

test "a regroup gathers objects whose only moves are still in the queue" {
  var scene = Scene()
  for id in 0..128 { scene.put(Id(id), Sphere(vec3(F32(id), 0.0, 0.0), 1.0)) }
  scene.regroup()
  scene.queue.set_limit(queue.capacity)  // As in a large scene.
  scene.put(0, Sphere(vec3(127.0, 0.0, 0.0), 1.0))
  scene.put(127, Sphere(vec3(0.0, 0.0, 0.0), 1.0))
  scene.regroup()
  expect scene.batches.spheres[..lanes].all(sphere => sphere.x < 64.0)
}

data Put { id: u8, is_ahead: Bool }

test "puts count at once, while they wait in the queue and after" (
  before: List<Put>,
  later: List<Put>,
) {
  view = View(Camera {
    position: vec3(0.0, 0.0, 0.0),
    forward: vec3(0.0, 0.0, -1.0),
    field_of_view: 1.0,
    aspect: 1.0,
    near: 0.0,
    far: F32.infinity(),
  })

  stride = each(Id(1), Id(1 << 24))  // The second makes them all collide.
  var checked = CheckedScene()
  for i, put in before + later {
    if i == before.size { checked.scene.queue.set_limit(queue.capacity) }  // As in a large scene.
    z = F32(i + 2) * if put.is_ahead { -5.0 } else { 5.0 }
    checked.put(Id(put.id % 32) * stride, Sphere(vec3(0.0, 0.0, z), 1.0))
  }

  for _ in 0..2 {
    checked.check_cull(view)
    checked.check_contents()
    checked.scene.apply_queue()
  }
}
