// Plays the demo's game, in which objects move, come and go, and checks its frames against a loop
// that tests one sphere at a time.
import visibility { Camera, Id, Level, OffCenterCamera, Scene, Sphere, View, Visible }
import ../demo/sample
import ../demo/world { World }

data WrongFrame { objects: Int, frame: Int }

fn agrees(scene: Scene, game: World, view: View) -> Bool {
  var visible = Visible(), expected = List<(Id, Level)>()
  scene.cull(view, edit visible)
  for object in game.objects {
    sphere = Sphere(object.center, object.radius)
    if scene.get(object.id) != sphere { return false }
    if view.may_show(sphere) { expected.push((object.id, view.level_of(sphere))) }
  }

  found = List.filled_by(visible.ids.size, i => (visible.ids[i], visible.levels[i]))
  scene.size() == game.objects.size and found.sorted() == expected.sorted()
}

// Takes the other kinds of view in turn.
fn other_view(frame: Int, turn: Int) -> View {
  ahead = sample.camera_at(frame)
  sun = View.orthographic(sample.sun_at(frame))
  eye = View.off_center(OffCenterCamera {
    position: ahead.position + 0.03,
    forward: ahead.forward,
    up: ahead.up,
    handedness: :left_handed,
    left: -0.9,
    right: 0.7,
    bottom: -0.6,
    top: 0.5,
    near: ahead.near,
    far: F32.infinity(),
  })

  match turn % 4 {
    0 => sun
    1 => eye
    2 => sun.with_levels_of(eye)
    else => eye.with_levels_of(sun)
  }
}

fn play(objects: Size, frames: Size, check_every: Size) {
  var game = World(objects)
  var scene = game.load()
  game.shuffle()
  for frame in 0..frames {
    if frame % 300 == 0 { scene.regroup() }
    ahead = sample.camera_at(frame)
    is_checked = frame % check_every == 0

    // The first check finds moves in the scene's queue, and the second finds a new object there.
    game.move_a_tenth(frame, edit scene)
    if is_checked and not agrees(scene, game, View(ahead)) { fail WrongFrame { objects, frame } }
    game.replace_some(edit scene)
    if is_checked and not agrees(scene, game, View(Camera { ..ahead, forward: -ahead.forward })) {
      fail WrongFrame { objects, frame }
    }

    if is_checked {
      other = other_view(frame, frame / check_every)
      for view in [other, other.with_draw_distance(F32(250 + frame))] {
        if not agrees(scene, game, view) { fail WrongFrame { objects, frame } }
      }
    }
  }
}

fn main() {
  play(100_000, sample.frame_count, check_every: 7)
  play(1_000_000, 320, check_every: 63)
}
