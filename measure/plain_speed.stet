// Checks that the plain test doesn't pay for a draw distance that a view doesn't have, for
// test/timing.sh. It's timed beside a test of six planes and nothing else.
import vectors { Vec3, vec3 }
import visibility { Camera, OffCenterCamera, OrthographicCamera, Sphere, View }
import extra/timing
import ../demo/sample

// These share no code with the package, so that what slows it down can't slow them too.
data Plane { normal: Vec3<F32>, camera_depth: F32 }
data SixPlanes { position: Vec3<F32>, planes: [Plane; 6] }

fn SixPlanes.may_show(self, sphere: Sphere) -> Bool {
  offset = sphere.center - @position
  reach = sphere.radius + (offset.x.abs() + offset.y.abs() + offset.z.abs()) / 1_048_576.0
  @planes.all(plane => {
    normal = plane.normal
    normal.x * offset.x + normal.y * offset.y + normal.z * offset.z + plane.camera_depth >= -reach
  })
}

// Both tests keep every asteroid, so that each gets the whole test.
const wide_box = SixPlanes {
  position: vec3(0.0, 0.0, 0.0),
  planes: [Plane { normal: vec3(0.6, 0.0, 0.8), camera_depth: 1e4 }; 6],
}

inline fn sum_of_levels(spheres: [Sphere], view: View, is_kept: fn(Sphere) -> Bool) -> Int {
  var sum = 0
  for sphere in spheres {
    if is_kept(sphere) { sum += Int(view.level_of(sphere)) }
  }

  sum
}

fn is_as_fast(name: Str, spheres: [Sphere], view: View) -> Bool {
  if not spheres.all(sphere => view.may_show(sphere) and wide_box.may_show(sphere)) {
    Console.print("{name}: an asteroid was dropped")
    return false
  }

  // The cases take turns and count at their best, since the machine may be busy.
  both = timing.inputs([(view, wide_box)])
  for _ in 0..3 {
    report = timing.run(timing.Options { time_per_case: 300ms, rounds: 150 }, (edit bench) => {
      bench.time("view", both, ((tested, _)) => spheres.count(sphere => tested.may_show(sphere)))
      bench.time("planes", both, ((_, box)) => spheres.count(sphere => box.may_show(sphere)))
      bench.time("view's levels", both, ((tested, _)) => {
        sum_of_levels(spheres, tested, sphere => tested.may_show(sphere))
      })

      bench.time("planes' levels", both, ((tested, box)) => {
        sum_of_levels(spheres, tested, sphere => box.may_show(sphere))
      })
    })

    best = report.cases.map(case => case.best())
    (alone, with_levels) = (best[0] / best[1], best[2] / best[3])
    Console.print(
      "{name}: {alone.to_fixed(2)} times as long, or {with_levels.to_fixed(2)} with levels"
    )
    if alone <= 1.25 and with_levels <= 1.1 { return true }
  }

  false
}

fn main() -> u8 {
  spheres = sample.asteroids()
  camera = Camera {
    ..sample.camera_at(0),
    position: vec3(0.0, 0.0, 5000.0),
    forward: vec3(0.0, 0.0, -1.0),
    up: vec3(0.0, 1.0, 0.0),
    far: 10_000.0,
  }

  eye = View.off_center(OffCenterCamera {
    position: camera.position,
    forward: camera.forward,
    left: -0.9,
    right: 0.7,
    bottom: -0.6,
    top: 0.5,
    near: 0.1,
    far: F32.infinity(),
  })

  sun = View.orthographic(OrthographicCamera {
    ..sample.sun_at(0),
    left: -4000.0,
    right: 4000.0,
    bottom: -4000.0,
    top: 4000.0,
    far: 4000.0,
  })

  // These are all the ways to come by a view with no draw distance.
  foggy = View(camera).with_draw_distance(100.0)
  verdicts = [
    is_as_fast("centered", spheres, View(camera)),
    is_as_fast("off-center", spheres, eye),
    is_as_fast("orthographic", spheres, sun),
    is_as_fast("borrowing from a view that has one", spheres, sun.with_levels_of(foggy)),
    is_as_fast("with one taken away", spheres, foggy.with_draw_distance(F32.infinity())),
  ]

  if verdicts.has(false) { 1 } else { 0 }
}
