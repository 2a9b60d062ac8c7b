// Plays the demo's game, in which objects move, come and go, and checks its frames against a loop
// that tests one sphere at a time.
import visibility { Camera, OffCenterCamera, Scene, Sphere, View, Visible }
import ../demo/sample
import ../demo/world { World }
import ../tests/compare { Mismatch }

data WrongFrame { objects: Int, frame: Int, mismatch: Mismatch }

fn check(scene: Scene, game: World, view: View, frame: Int) {
  objects = game.objects.map(object => (object.id, Sphere(object.center, object.radius)))
  var visible = Visible()
  found = compare.contents(scene, objects) else compare.cull(scene, objects, view, edit visible)
  if found is some(mismatch) { fail WrongFrame { objects: objects.size, frame, mismatch } }
}

// Takes the other kinds of view in turn.
fn other_view(frame: Int, turn: Int) -> View {
  ahead = sample.camera_at(frame)
  sun = View.orthographic(sample.sun_at(frame))
  eye = View.off_center(OffCenterCamera {
    position: ahead.position + 0.03,
    forward: ahead.forward,
    up: ahead.up,
    handedness: :left_handed,
    left: -0.9,
    right: 0.7,
    bottom: -0.6,
    top: 0.5,
    near: ahead.near,
    far: F32.infinity(),
  })

  match turn % 4 {
    0 => sun
    1 => eye
    2 => sun.with_levels_of(eye)
    else => eye.with_levels_of(sun)
  }
}

fn play(objects: Size, frames: Size, check_every: Size) {
  var game = World(objects)
  var scene = game.load()
  game.shuffle()
  for frame in 0..frames {
    if frame % 300 == 0 { scene.regroup() }
    ahead = sample.camera_at(frame)
    is_checked = frame % check_every == 0

    // The first check finds moves in the scene's queue, and the second finds a new object there.
    game.move_a_tenth(frame, edit scene)
    if is_checked { check(scene, game, View(ahead), frame) }
    game.replace_some(edit scene)
    if not is_checked { continue }

    behind = View(Camera { ..ahead, forward: -ahead.forward })
    other = other_view(frame, frame / check_every)
    for view in [behind, other, other.with_draw_distance(F32(250 + frame))] {
      check(scene, game, view, frame)
    }
  }
}

fn main() {
  play(100_000, sample.frame_count, check_every: 7)
  play(1_000_000, 320, check_every: 63)
}
