// Plays the demo's game, in which objects move, come and go, and checks its frames against a loop
// that tests one sphere at a time.
import visibility { Camera, Id, Level, Scene, Sphere, View, Visible }
import ../demo/sample
import ../demo/world { World }

data WrongFrame { objects: Int, frame: Int }

fn agrees(scene: Scene, game: World, camera: Camera) -> Bool {
  view = View(camera)
  var visible = Visible(), expected = List<(Id, Level)>()
  scene.cull(view, edit visible)
  for object in game.objects {
    sphere = Sphere(object.center, object.radius)
    if scene.get(object.id) != sphere { return false }
    if view.may_show(sphere) { expected.push((object.id, view.level_of(sphere))) }
  }

  found = List.filled_by(visible.ids.size, i => (visible.ids[i], visible.levels[i]))
  scene.size() == game.objects.size and found.sorted() == expected.sorted()
}

fn play(objects: Size, frames: Size, check_every: Size) {
  var game = World(objects)
  var scene = game.load()
  game.shuffle()
  for frame in 0..frames {
    if frame % 300 == 0 { scene.regroup() }
    ahead = sample.camera_at(frame)
    is_checked = frame % check_every == 0

    // The first check finds moves in the scene's queue, and the second finds a new object there.
    game.move_a_tenth(frame, edit scene)
    if is_checked and not agrees(scene, game, ahead) { fail WrongFrame { objects, frame } }
    game.replace_some(edit scene)
    if is_checked and not agrees(scene, game, Camera { ..ahead, forward: -ahead.forward }) {
      fail WrongFrame { objects, frame }
    }
  }
}

fn main() {
  play(100_000, sample.frame_count, check_every: 7)
  play(1_000_000, 320, check_every: 63)
}
