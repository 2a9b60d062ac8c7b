// Games in which objects keep arriving under new ids, and the check that each one ends with.
import random { Rng }
import vectors { vec3 }
import visibility { Id, Level, Scene, Sphere, View, Visible }
import ./sample

// Ids that go up by a step, and wrap.
pub data Stride { first: Id = 0, step: Id = 1 }

pub fn Stride.id(self, n: Int) -> Id { @first +% (Id.wrap(n) *% @step) }

// The sample's asteroids, one after another, so that a game needn't keep them. In a world that
// moves on, each is `drift` farther along x than the last.
pub type Asteroids { rng: Rng, drift: F64, x: F64 = 0.0 }

pub fn Asteroids.new(drift: F64 = 0.0) -> Asteroids { Asteroids { rng: random.new(1), drift } }

pub fn Asteroids.next(edit self) -> Sphere {
  sphere = sample.any_asteroid(edit @rng)
  @x += @drift
  Sphere(sphere.center + vec3(F32(@x), 0.0, 0.0), sphere.radius)
}

pub data WrongScene { problem: Text }

// Checks that the scene holds just the asteroids from number `from` up to `to`, and that a cull of
// the sample's first frame returns what the plain test picks.
pub fn check(scene: Scene, from: Size, to: Size, id_of: fn(Int) -> Id, drift: F64 = 0.0) {
  if scene.size() != to - from { fail WrongScene { problem: "its size is {scene.size()}" } }

  view = View(sample.camera_at(0))
  var asteroids = Asteroids(drift), expected = List<(Id, Level)>(), visible = Visible()
  for n in 0..to {
    sphere = asteroids.next()
    if n < from { continue }
    if scene.get(id_of(n)) != sphere { fail WrongScene { problem: "it lost id {id_of(n)}" } }
    if view.may_show(sphere) { expected.push((id_of(n), view.level_of(sphere))) }
  }

  scene.cull(view, edit visible)
  found = List.filled_by(visible.ids.size, i => (visible.ids[i], visible.levels[i]))
  if found.sorted() != expected.sorted() { fail WrongScene { problem: "its cull is wrong" } }
}

pub fn check_gone(scene: Scene, id: Id) {
  if scene.get(id) is not none { fail WrongScene { problem: "it has id {id}" } }
}
