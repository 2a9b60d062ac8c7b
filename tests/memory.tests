import random
import tasks
import vectors { vec3 }
import visibility { Id, Scene, Sphere }

// A scene of this size takes about 53 KB.
const full_size = 2048

fn sphere_of(id: Int) -> Sphere { Sphere(vec3(F32(id), 0.0, 0.0), 1.0) }

fn full_scene() -> Scene {
  var scene = Scene()
  for id in 0..full_size { scene.put(Id(id), sphere_of(id)) }
  scene
}

// Holds 16 of these scenes at once, and returns the size of one. The test stops if they don't fit,
// along with the one that's being made, in this many bytes each.
fn hold_within(bytes_each: Size, make: fn() -> Scene) -> Size {
  tasks.isolated(limits: tasks.Limits { memory: 16 * bytes_each }, () => {
    scenes = List.filled_by(16, _ => make())
    scenes[0].size()
  })
}

test "halving once is enough for a scene to give memory back" {
  left = hold_within(40_000, () => {
    var scene = full_scene()
    for id in 0..full_size by 2 { scene.remove(Id(id)) }
    scene.regroup()
    scene
  })

  expect left == full_size / 2
}

test "a scene that halves again and again gives its memory back" {
  left = hold_within(25_000, () => {
    var scene = full_scene()
    for size in [1024, 512, 256, 128, 64] {
      for id in size..2 * size { scene.remove(Id(id)) }
      scene.regroup()
    }

    scene
  })

  expect left == 64
}

test "a small scene is small after a regroup, however it got there" (seed: u64) {
  left = hold_within(25_000, () => {
    var rng = random.new(seed), scene = full_scene(), ids = List.filled_by(full_size, id => Id(id))
    rng.shuffle(edit ids)

    // A step removes a few objects or most of them, and may bring some back under fresh ids.
    most_removed = rng.between(30, 95)
    while ids.size > 64 {
      removed = max(ids.size * rng.between(10, most_removed) / 100, 1)
      for id in ids.split_off(max(ids.size - removed, 64)) { scene.remove(id) }
      if ids.size > 64 and rng.chance(0.3) {
        for _ in 0..removed / 2 {
          id = Id(rng.below(1 << 32))
          if scene.get(id) is none { ids.push(id) }
          scene.put(id, sphere_of(rng.below(full_size)))
        }
      }

      if rng.chance(0.8) { scene.regroup() }
    }

    scene.regroup()
    scene
  })

  expect left == 64
}
