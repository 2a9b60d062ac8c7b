// Checks every frame of the sample flight against a loop that tests one sphere at a time.
import visibility { Level, View, Visible }
import ../demo/sample { frame_count }

data WrongObject { frame: Int, id: Int }
data EmptyFrame { frame: Int }

fn main() {
  spheres = sample.asteroids()
  var scene = sample.scene_of(spheres)
  scene.regroup()

  var visible = Visible()
  for frame in 0..frame_count {
    view = View(sample.camera_at(frame))
    scene.cull(view, edit visible)
    if visible.ids.is_empty() { fail EmptyFrame { frame } }

    var levels = List<Level?>.filled(spheres.size, none)
    for i, id in visible.ids {
      if levels[id] is not none { fail WrongObject { frame, id } }
      levels[id] = visible.levels[i]
    }

    for id, sphere in spheres {
      expected: Level? = if view.may_show(sphere) { view.level_of(sphere) } else { none }
      if levels[id] != expected { fail WrongObject { frame, id } }
    }
  }
}
