// Games in which objects keep arriving under new ids, and the check that each one ends with.
import random { Rng }
import vectors { vec3 }
import visibility { Id, Scene, Sphere, View, Visible }
import ../tests/compare { Mismatch }
import ../demo/sample

// Ids that go up by a step, and wrap.
pub data Stride { first: Id = 0, step: Id = 1 }

pub fn Stride.id(self, n: Int) -> Id { @first +% (Id.wrap(n) *% @step) }

// The sample's asteroids, one after another, so that a game needn't keep them. In a world that
// moves on, each is `drift` farther along x than the last.
pub type Asteroids { rng: Rng, drift: F64, x: F64 = 0.0 }

pub fn Asteroids.new(drift: F64 = 0.0) -> Asteroids { Asteroids { rng: random.new(1), drift } }

pub fn Asteroids.next(edit self) -> Sphere {
  sphere = sample.any_asteroid(edit @rng)
  @x += @drift
  Sphere(sphere.center + vec3(F32(@x), 0.0, 0.0), sphere.radius)
}

// Checks that the scene holds just the asteroids from number `from` up to `to`, and that a cull of
// the sample's first frame returns what the plain test picks.
pub fn check(scene: Scene, from: Size, to: Size, id_of: fn(Int) -> Id, drift: F64 = 0.0) {
  var asteroids = Asteroids(drift), visible = Visible()
  for _ in 0..from { _ = asteroids.next() }
  objects = List.filled_by(to - from, i => (id_of(from + i), asteroids.next()))
  view = View(sample.camera_at(0))
  found = compare.contents(scene, objects) else compare.cull(scene, objects, view, edit visible)
  if found is some(mismatch) { fail mismatch }
}

pub fn check_gone(scene: Scene, id: Id) {
  if scene.get(id) is not none { fail Mismatch.sphere(id) }
}
