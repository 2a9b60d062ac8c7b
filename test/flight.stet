// Checks every frame of the sample flight against a loop that tests one sphere at a time, while
// some of the objects move.
import vectors { vec3 }
import visibility { Id, Level, Sphere, View, Visible }
import ../demo/sample { frame_count }

data WrongObject { frame: Int, id: Int }
data EmptyFrame { frame: Int }

fn main() {
  var spheres = sample.asteroids()
  var scene = sample.scene_of(spheres)
  scene.regroup()

  var visible = Visible()
  for frame in 0..frame_count {
    for id in frame..spheres.size by frame_count {
      drift = vec3(F32(id % 41 - 20), F32(id % 43 - 21), F32(id % 47 - 23))
      spheres[id] = Sphere(spheres[id].center + drift, spheres[id].radius)
      scene.put(Id(id), spheres[id])
    }

    view = View(sample.camera_at(frame))
    scene.cull(view, edit visible)
    if visible.ids.is_empty() { fail EmptyFrame { frame } }

    var levels = List<Level?>.filled(spheres.size, none)
    for i, id in visible.ids {
      if levels[id] is not none { fail WrongObject { frame, id } }
      levels[id] = visible.levels[i]
    }

    for id, sphere in spheres {
      expected: Level? = if view.may_show(sphere) { view.level_of(sphere) } else { none }
      if levels[id] != expected { fail WrongObject { frame, id } }
    }
  }
}
