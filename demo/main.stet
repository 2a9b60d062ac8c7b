// Flies a camera through the sample scene, and prints what a renderer would be given to draw.
import visibility { View, Visible }
import ./sample { frame_count }

fn print_row(cells: [Text]) { Console.print(cells.map(cell => cell.pad_start(9)).join("")) }

fn main() {
  var scene = sample.scene_of(sample.asteroids())
  scene.regroup()

  var visible = Visible(), culling_time = 0s
  print_row(["frame", "visible", "level 0", "level 1", "level 2", "level 3"])

  for frame in 0..frame_count {
    start = Clock.monotonic()
    view = View(sample.camera_at(frame))
    scene.cull(view, edit visible)
    culling_time += Clock.monotonic() - start

    if frame % 100 == 0 {
      var per_level = List.filled(view.level_count(), 0)
      for level in visible.levels { per_level[level] += 1 }
      print_row(["{frame}", "{visible.ids.size}"] + per_level.map(count => "{count}"))
    }
  }

  Console.print(
    "Culled {scene.size()} objects in {(culling_time / frame_count).micros()} us a frame."
  )
}
