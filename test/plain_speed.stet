// Checks that the plain test doesn't pay for a draw distance that a view doesn't have. It's timed
// beside a test of six planes and nothing else, which is what it was before there were any.
import vectors { Vec3, vec3 }
import visibility { Camera, Sphere, View }
import extra/timing
import ../demo/sample

data Plane { normal: Vec3<F32>, camera_depth: F32 }
data SixPlanes { position: Vec3<F32>, planes: [Plane; 6] }

fn SixPlanes.may_show(self, sphere: Sphere) -> Bool {
  offset = sphere.center - @position
  reach = sphere.radius + (offset.x.abs() + offset.y.abs() + offset.z.abs()) / 1_048_576.0
  @planes.all(plane => {
    normal = plane.normal
    normal.x * offset.x + normal.y * offset.y + normal.z * offset.z + plane.camera_depth >= -reach
  })
}

// Both tests keep every asteroid, so that each gets the whole test.
const wide_box = SixPlanes {
  position: vec3(0.0, 0.0, 0.0),
  planes: [Plane { normal: vec3(0.6, 0.0, 0.8), camera_depth: 1e4 }; 6],
}

inline fn sum_of_levels(spheres: [Sphere], view: View, is_kept: fn(Sphere) -> Bool) -> Int {
  var sum = 0
  for sphere in spheres {
    if is_kept(sphere) { sum += Int(view.level_of(sphere)) }
  }

  sum
}

fn is_as_fast(name: Str, spheres: [Sphere], view: View) -> Bool {
  if not spheres.all(sphere => view.may_show(sphere) and wide_box.may_show(sphere)) {
    Console.print("{name}: an asteroid was dropped")
    return false
  }

  // The cases take turns and count at their best, since the machine may be busy.
  both = timing.inputs([(view, wide_box)])
  for _ in 0..3 {
    report = timing.run(timing.Options { rounds: 300 }, (edit bench) => {
      bench.time("view", both, ((tested, _)) => spheres.count(sphere => tested.may_show(sphere)))
      bench.time("planes", both, ((_, box)) => spheres.count(sphere => box.may_show(sphere)))
      bench.time("view's levels", both, ((tested, _)) => {
        sum_of_levels(spheres, tested, sphere => tested.may_show(sphere))
      })

      bench.time("planes' levels", both, ((tested, box)) => {
        sum_of_levels(spheres, tested, sphere => box.may_show(sphere))
      })
    })

    best = report.cases.map(case => case.best())
    (alone, with_levels) = (best[0] / best[1], best[2] / best[3])
    Console.print(
      "{name}: {alone.to_fixed(2)} times as long, or {with_levels.to_fixed(2)} with levels"
    )
    if alone <= 1.25 and with_levels <= 1.1 { return true }
  }

  false
}

fn main() -> u8 {
  spheres = sample.asteroids()
  camera = Camera {
    ..sample.camera_at(0),
    position: vec3(0.0, 0.0, 5000.0),
    forward: vec3(0.0, 0.0, -1.0),
    up: vec3(0.0, 1.0, 0.0),
    far: 10_000.0,
  }

  if is_as_fast("centered", spheres, View(camera)) { 0 } else { 1 }
}
