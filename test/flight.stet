// Checks every frame of the sample flight against a loop that tests one sphere at a time, while
// some of the objects move. It checks the sun's view too, whose levels have to match the camera's,
// and the camera's with a draw distance.
import vectors { vec3 }
import visibility { Id, Level, Scene, Sphere, View, Visible }
import ../demo/sample { frame_count }
import ../tests/compare

data WrongCull { frame: Int, mismatch: compare.Mismatch }
data WrongShadow { frame: Int, id: Int }
data WrongInFog { frame: Int, id: Int }
data EmptyFrame { frame: Int }

fn main() {
  asteroids = sample.asteroids()
  var scene = sample.scene_of(asteroids), objects = compare.numbered(asteroids)
  scene.regroup()

  var visible = Visible()
  for frame in 0..frame_count {
    for id in frame..objects.size by frame_count {
      drift = vec3(F32(id % 41 - 20), F32(id % 43 - 21), F32(id % 47 - 23))
      moved = Sphere(asteroids[id].center + drift, asteroids[id].radius)
      objects[id] = (Id(id), moved)
      scene.put(Id(id), moved)
    }

    view = View(sample.camera_at(frame))
    sun = View.orthographic(sample.sun_at(frame)).with_levels_of(view)
    seen = checked_levels(scene, objects, view, frame, edit visible)
    shadows = checked_levels(scene, objects, sun, frame, edit visible)
    for id in visible.ids {
      if seen[id] is not none and seen[id] != shadows[id] { fail WrongShadow { frame, id } }
    }

    if visible.ids.all(id => seen[id] is none) { fail EmptyFrame { frame } }

    foggy = view.with_draw_distance(sample.draw_distance)
    position = sample.camera_at(frame).position.to_f64()
    for id, level in checked_levels(scene, objects, foggy, frame, edit visible) {
      (_, sphere) = objects[id]
      distance = (sphere.center.to_f64() - position).length()
      past = distance - F64(sphere.radius) - F64(sample.draw_distance)
      if level != seen[id] and (past <= 0.0 or level is not none) { fail WrongInFog { frame, id } }
      if level is not none and past > 0.001 { fail WrongInFog { frame, id } }
    }
  }
}

// Culls the scene, and returns each object's level, if it's in view.
fn checked_levels(
  scene: Scene,
  objects: [(Id, Sphere)],
  view: View,
  frame: Int,
  edit visible: Visible,
) -> List<Level?> {
  if compare.cull(scene, objects, view, edit visible) is some(mismatch) {
    fail WrongCull { frame, mismatch }
  }

  if visible.ids.is_empty() { fail EmptyFrame { frame } }
  var levels = List<Level?>.filled(objects.size, none)
  for i, id in visible.ids { levels[id] = visible.levels[i] }
  levels
}
