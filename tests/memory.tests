import tasks
import vectors { vec3 }
import visibility { Id, Scene, Sphere }

// A scene of this size takes about 53 KB.
const full_size = 2048

fn sphere_of(id: Int) -> Sphere { Sphere(vec3(F32(id), 0.0, 0.0), 1.0) }

fn full_scene() -> Scene {
  var scene = Scene()
  for id in 0..full_size { scene.put(Id(id), sphere_of(id)) }
  scene
}

// Holds 16 of these scenes at once, in less memory than eight full ones would take. The test stops
// if they don't fit. Returns the size of one.
fn hold_in_little_memory(make: fn() -> Scene) -> Size {
  tasks.isolated(limits: tasks.Limits { memory: 400_000 }, () => {
    scenes = List.filled_by(16, _ => make())
    scenes[0].size()
  })
}

test "a scene that halves again and again gives its memory back" {
  left = hold_in_little_memory(() => {
    var scene = full_scene()
    for size in [1024, 512, 256, 128, 64] {
      for id in size..2 * size { scene.remove(Id(id)) }
      scene.regroup()
    }

    scene
  })

  expect left == 64
}
