# visibility
A Stet package that tells a 3D game which objects may be in view, and how much detail each deserves.
It tests bounding spheres 64 at a time with vector instructions, and skips whole batches that are out
of view.

Add it with `stet add PATH/TO/THIS/FOLDER game/visibility`, and then:

```stet
import game/visibility { Camera, Scene, Sphere, View, Visible }
import vectors { vec3 }

fn main() {
  var scene = Scene(), visible = Visible()
  scene.put(1, Sphere(vec3(0.0, 0.0, -5.0), 1.0))
  scene.put(2, Sphere(vec3(30.0, 0.0, -400.0), 1.0))
  scene.put(3, Sphere(vec3(0.0, 0.0, 50.0), 1.0))  // This one is behind the camera.
  scene.regroup()

  // Do the rest in each frame.
  camera = Camera {
    position: vec3(0.0, 0.0, 0.0),
    forward: vec3(0.0, 0.0, -1.0),
    field_of_view: F32(60.0).to_radians(),
    aspect: 16.0 / 9.0,
    near: 0.1,
    far: 1000.0,
  }

  scene.cull(View(camera), edit visible)
  for i, id in visible.ids { Console.print("draw {id} at level {visible.levels[i]}") }
}
```

It prints `draw 1 at level 0` and `draw 2 at level 3`.

| Call | What it does |
|-|-|
| `Sphere(center, radius)` | Fails on a NaN, a negative radius, or a number beyond ±1e18, where squared distances would soon overflow. |
| `scene.put(id, sphere)` | Adds an object, or moves it. The id is any u32 that you choose. |
| `scene.remove(id)`, `scene.get(id)`, `scene.size()` | Remove an object, find its sphere, and count them all. |
| `scene.regroup()` | Gathers neighbors into the same batches. It only affects speed and order. Call it after loading, and again once many objects have come, gone or moved far. |
| `View(camera)`, `View(camera, cutoffs)` | Prepares a perspective camera, or fails and names what's wrong. The field of view is vertical, and `far` may be infinite. `up` is +y unless you give one, as you must to look straight up or down. |
| `scene.cull(view, edit visible)` | Fills `visible.ids` and `visible.levels`, in no particular order. It doesn't change the scene, so several cameras can share one. |
| `view.may_show(sphere)`, `view.level_of(sphere)` | The plain version, for one sphere. |

## Detail levels
A sphere's apparent size is `radius / (distance * tan(field_of_view / 2))`, which is about the share
of the screen's height that it would cover in the middle of the view. Level 0 has the most detail,
and an object loses a level for each cutoff that its size is under. The cutoffs are
`[0.2, 0.05, 0.01]` unless you pass your own, largest first and at most 255.

## The sample scene
A camera flies for 1,000 frames among 100,000 asteroids, and sees about 6,000 at a time.

    stet build demo/main.stet -o tmp/demo && tmp/demo      # what's in view, level by level
    stet build demo/bench.stet -o tmp/bench && tmp/bench   # the times below

| On one core of a Xeon server | AVX-512 | AVX2 |
|-|-:|-:|
| A frame | 15 µs | 23 µs |
| A frame, if the scene was never regrouped | 140 µs | 240 µs |
| A frame, one sphere at a time | 1,500 µs | 1,500 µs |
| Moving all 100,000 objects | 3.3 ms | 3.3 ms |
| `regroup` | 8 ms | 8 ms |

## What's proved, and what's tested
Proved, for calls that return:
- A sphere is accepted exactly when its numbers are in range.
- `get` finds what was just `put`, and nothing after a `remove`. Neither call changes what `get`
  finds for another id. That `regroup` doesn't either is only tested.
- `visible.ids` and `visible.levels` have the same size, and `level_of` is at most the number of
  cutoffs.

The geometry and the vector code are only tested:
- A sphere that reaches into the view is kept. The test uses spheres that barely touch the faces,
  edges and corners of random views, which it works out separately in F64.
- A sphere that misses a plane by 1/100,000 of its distance plus its radius is dropped. One that's
  outside an edge or a corner, but not wholly beyond any one plane, is kept.
- `cull` picks exactly the plain version's objects and levels, as objects are added, moved, removed
  and regrouped, and in every frame of the sample flight.
- Levels follow the formula above, and of two objects of the same size, the nearer never gets less
  detail, even when their distances differ by less than an F32 can show.

Cameras and cutoffs are checked at run time, when a View is made.
