import random { Rng }
import vectors { vec3 }
import visibility { Camera, Id, Level, Scene, Sphere, View, Visible }
import ./answers { CheckedScene, sphere_at }
import ./geometry { Face, any_camera, any_contact, grazing_sphere, shell, simple_camera }
import ./views { player }

test "a new scene has nothing in view" {
  var scene = CheckedScene()
  expect scene.check_cull(View(simple_camera)).is_empty()
}

test "an object is judged where it was last put, until it's removed" {
  view = View(simple_camera)
  id = each(Id(0), Id.max_value())
  var scene = CheckedScene()
  scene.put(id, Sphere(vec3(0.0, 0.0, 10.0), 1.0))
  expect scene.check_cull(view).is_empty()
  scene.put(id, Sphere(vec3(0.0, 0.0, -10.0), 1.0))
  expect scene.check_cull(view) == [(id, 1)]
  scene.put(id, Sphere(vec3(0.0, 0.0, 10.0), 12.0))
  expect scene.check_cull(view) == [(id, 0)]
  scene.remove(id)
  expect scene.check_cull(view).is_empty()
}

test "a copy of a scene goes its own way, even with moves still waiting in it" {
  var original = CheckedScene()
  for id in 1..=1000 { original.put(Id(id), sphere_at(0.0, 0.0, 50.0, 1.0)) }
  original.regroup()
  original.put(1, sphere_at(0.0, 0.0, -4.0, 1.0))
  original.put(2, sphere_at(0.0, 0.0, -10.0, 1.0))

  var other = copy original
  other.remove(1)
  other.put(2, sphere_at(0.0, 0.0, -50.0, 1.0))
  other.regroup()
  original.put(3, sphere_at(0.0, 0.0, -200.0, 1.0))

  expect original.size() == 1000 and other.size() == 999
  expect original.check_cull(View(player)) == [(1, 0), (2, 1), (3, 3)]
  expect other.check_cull(View(player)) == [(2, 2)]
}

test "ids may run down past 0, and a scene that's been emptied can be used again" {
  view = View(player)
  left: List<Id> = [1, 4_294_967_294, 4_294_967_295]
  var scene = CheckedScene()
  for id in [Id(1), 0, 4_294_967_295, 4_294_967_294] {
    scene.put(id, sphere_at(0.0, 0.0, -10.0, 1.0))
  }

  scene.remove(0)
  scene.remove(7)  // This one was never there.
  expect scene.size() == 3 and scene.check_cull(view) == left.map(id => (id, Level(1)))

  for id in left { scene.remove(id) }
  scene.regroup()
  expect scene.size() == 0 and scene.check_cull(view).is_empty()

  scene.put(0, sphere_at(0.0, 0.0, -4.0, 1.0))
  expect scene.check_cull(view) == [(0, 0)]
}

test "levels have no memory" {
  var scene = CheckedScene()
  for (z, level) in [(-99.9, 2), (-100.1, 3), (-99.9, 2)] {
    scene.put(1, sphere_at(0.0, 0.0, F32(z), 1.0))
    expect scene.check_cull(View(player)) == [(1, Level(level))]
  }
}

test "a Visible forgets the frame before" {
  var scene = Scene(), visible = Visible()
  scene.put(1, Sphere(vec3(0.0, 0.0, -10.0), 1.0))
  scene.put(2, Sphere(vec3(0.0, 0.0, 50.0), 1.0))
  scene.cull(View(simple_camera), edit visible)
  scene.cull(View(Camera { ..simple_camera, forward: vec3(0.0, 0.0, 1.0) }), edit visible)
  expect visible.ids == [2] and visible.levels == [2]
}

test "a batch that's partly used returns only its objects" {
  // The view includes the origin, which is where a lane that was never used would be.
  view = View(Camera { ..simple_camera, position: vec3(0.0, 0.0, 10.0) })
  count = each(1, 63, 64, 65, 128, 129)
  var scene = CheckedScene()
  for id in 0..=count { scene.put(Id(id), Sphere(vec3(0.0, 0.0, 0.0), 1.0)) }
  scene.remove(0)
  expect scene.check_cull(view) == List.filled_by(count, i => (Id(i + 1), Level(1)))
}

test "levels within rounding of a cutoff agree with the plain version" (seed: u64) {
  var rng = random.new(seed)
  camera = Camera { ..any_camera(edit rng), field_of_view: 3.0 }
  var scene = CheckedScene.of(shell(edit rng, camera, 0.05, 150))

  // Three of these are so close that a sphere can be within rounding of them all.
  scene.check_cull(View(camera, [0.5, 0.050000004, 0.05, 0.049999997, 0.01]))
}

test "a scene can use from 1 to 256 levels" {
  count = each(0, 255)
  var scene = CheckedScene()
  scene.put(7, Sphere(vec3(0.0, 0.0, -50.0), 1.0))
  view = View(simple_camera, List.filled_by(count, i => F32(300 - i)))
  expect scene.check_cull(view) == [(7, Level(count))]
}

test "the largest lengths don't overflow" {
  corner = vec3<F32>(1e18, 1e18, 1e18)
  view = View(Camera { ..simple_camera, position: -corner, forward: corner, far: F32.infinity() })
  var scene = CheckedScene()
  scene.put(1, Sphere(corner, 1e18))
  scene.put(2, Sphere(corner, 1.0))
  expect scene.check_cull(view) == [(1, 0), (2, 3)]
}

// A step changes a run of ids, so that a few steps make a scene grow and shrink by hundreds.
data Run { first: u8, count: u8 }
type Step = put(Run) | pile_up(Run) | remove(Run) | regroup

fn Run.ids(self) -> List<Id> { List.filled_by(@count, i => Id(i + @first)) }

fn any_sphere(edit rng: Rng, camera: Camera) -> Sphere {
  contact = any_contact(edit rng, camera, Face.all[rng.below(6)])
  sphere = grazing_sphere(edit rng, camera, contact)

  // Some are clearly out of view, and some are about where the margin for rounding ends.
  shrink = [0.0, 0.5, 3e-6 * rng.float()][rng.below(3)]
  Sphere(sphere.center, sphere.radius * F32(1.0 - shrink))
}

test "the box around one or two spheres decides as they would themselves" (seed: u64) {
  var rng = random.new(seed)
  camera = any_camera(edit rng)
  view = View(if rng.chance(0.2) { Camera { ..camera, far: F32.infinity() } } else { camera })
  for _ in 0..50 {
    var scene =
      CheckedScene.of(List.filled_by(rng.between(1, 2), _ => any_sphere(edit rng, camera)))
    scene.check_cull(view)
  }
}

test "a scene grows past 64 batches, shrinks back and grows again" {
  view = View(Camera { ..simple_camera, position: vec3(4090.0, 0.0, 0.0) })
  var scene = CheckedScene()
  for size in [4200, 4097, 4096, 4000, 4097, 4200] {
    for id in scene.model.size..size { scene.put(Id(id), Sphere(vec3(F32(id), 0.0, -50.0), 1.0)) }
    for id in size..scene.model.size { scene.remove(Id(id)) }
    scene.check_cull(view)
  }
}

test "a changing scene agrees with the plain version" (seed: u64, steps: List<Step>) {
  var rng = random.new(seed), scene = CheckedScene()
  camera = any_camera(edit rng)
  view = View(camera)
  for step in steps {
    match step {
      :put(run) => for id in run.ids() { scene.put(id, any_sphere(edit rng, camera)) }
      // A batch of equal spheres has the tightest box that there can be.
      :pile_up(run) => {
        sphere = any_sphere(edit rng, camera)
        for id in run.ids() { scene.put(id, sphere) }
      }
      :remove(run) => for id in run.ids() { scene.remove(id) }
      :regroup => scene.regroup()
    }

    scene.check_cull(view)
  }

  scene.check_contents()
}

type Edit = put(u8) | remove(u8) | regroup

test "get finds what was last put, and an edit leaves other ids alone" (edits: List<Edit>) {
  // The ids are in a row, share their low bits, end at the largest, or are scattered.
  stride = each(Id(1), Id(1 << 24), Id.max_value(), Id(2_654_435_761))
  ids = List.filled_by(40, i => Id(i) *% stride)
  var scene = CheckedScene()
  for i, change in edits {
    match change {
      :put(n) => scene.put(ids[n % 40], Sphere(vec3(F32(i), 0.0, -50.0), 1.0))
      :remove(n) => scene.remove(ids[n % 40])
      :regroup => scene.regroup()
    }

    scene.check_ids(ids)
  }
}

// Puts only wait in the queue of a scene that has 256 objects, and it takes 16,384 to fill one.
test "a scene that's large enough to queue its puts agrees with a Map" (seed: u64) {
  var rng = random.new(seed), scene = CheckedScene()
  size = [300, 1100, 17_000][rng.below(3)]
  stride = [Id(1), Id(1 << 12), Id.max_value(), Id(2_654_435_761)][rng.below(4)]
  for n in 0..size {
    scene.put(Id(n) *% stride, Sphere(vec3(F32(n % 200), 0.0, F32(n / 200)), 0.5))
  }

  // The edits are to a few ids, so that one is often in the queue twice. Some of them are new.
  ids = List.filled_by(20, i => Id(if i < 15 { rng.below(size) } else { size + i }) *% stride)
  view = View(simple_camera)
  for step in 1..=300 {
    id = ids[rng.below(ids.size)]
    if rng.chance(0.02) {
      scene.remove(id)
    } else if rng.chance(0.003) {
      scene.regroup()
    } else {
      scene.put(id, Sphere(vec3(0.0, 0.0, F32(rng.between(-150, 50))), 1.0))
    }

    scene.check_ids(ids)
    if step % 60 == 0 { scene.check_cull(view) }
  }

  scene.check_contents()
}

test "spheres within rounding of a plane agree with the plain version" (seed: u64) {
  var rng = random.new(seed), scene = CheckedScene()
  camera = any_camera(edit rng)
  view = View(camera)
  for id in 0..3 {
    // Find the smallest radius that's kept at this spot, and try those on both sides of it.
    center = any_sphere(edit rng, camera).center
    var dropped: u32 = 0, kept = F32(1e18).bits()
    while kept - dropped > 1 {
      middle = (dropped + kept) / 2
      if view.may_show(Sphere(center, F32.from_bits(middle))) {
        kept = middle
      } else {
        dropped = middle
      }
    }

    for step in 0..64 {
      sphere = Sphere(center, min(F32.from_bits(max(kept, 32) - 32 + u32(step)), 1e18))
      scene.put(Id(id * 64 + step), sphere)
    }
  }

  scene.check_cull(view)
}

test "an object at the edge of the world doesn't blur the rest of its batch" {
  view = View(simple_camera)
  var scene = CheckedScene()
  for id in 0..128 {
    scene.put(Id(id), Sphere(vec3(if id == 5 { 1e18 } else { F32(id) }, 0.0, -30.0), 1.0))
  }

  scene.check_cull(view)
}
