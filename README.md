# visibility
This is a Stet package for 3D games whose worlds hold far more than the camera can see. You give it
a bounding sphere for each object. In each frame, it tells you which objects may be in view, and how
much detail each deserves. Finding those is called a *cull*, and it takes about 10 µs for 100,000
objects.

An object whose sphere reaches into the view is never dropped, though a few just outside the edges
and corners may be kept. [A later section](#whats-proved-and-whats-tested) says how much of that is
proved, and how much is only tested.

## Cull a frame
Add the package with `stet add PATH/TO/THIS/FOLDER game/visibility`. Put your objects in a `Scene`
as you load them. Then in each frame, make a `View` from your camera, and cull into a `Visible`.

```stet
import game/visibility { Camera, Scene, Sphere, View, Visible }
import vectors { vec3 }

fn main() {
  var scene = Scene(), visible = Visible()
  scene.put(1, Sphere(vec3(0.0, 0.0, -5.0), 1.0))
  scene.put(2, Sphere(vec3(30.0, 0.0, -400.0), 1.0))
  scene.put(3, Sphere(vec3(0.0, 0.0, 50.0), 1.0))  // This one is behind the camera.
  scene.regroup()

  // Do the rest in each frame.
  camera = Camera {
    position: vec3(0.0, 0.0, 0.0),
    forward: vec3(0.0, 0.0, -1.0),
    field_of_view: F32(60.0).to_radians(),
    aspect: 16.0 / 9.0,
    near: 0.1,
    far: 1000.0,
  }

  scene.cull(View(camera), edit visible)
  for i, id in visible.ids { Console.print("draw {id} at level {visible.levels[i]}") }
}
```

It prints `draw 1 at level 0` and `draw 2 at level 3`. Level 0 has the most detail.

| Call | What it does |
|-|-|
| `Sphere(center, radius)` | It fails on a NaN, a negative radius, or a number beyond ±1e18. |
| `scene.put(id, sphere)` | It adds an object, or moves it. The id is any u32 that you choose. |
| `scene.remove(id)` | It removes an object, and does nothing if there isn't one with that id. |
| `scene.get(id)`, `scene.size()` | These find an object's sphere, and count the objects. |
| `scene.regroup()` | It gathers neighbors into batches of 64, which a cull can skip whole. That only affects speed and order. |
| `View(camera)`, `View(camera, cutoffs)` | It prepares a centered perspective camera, or fails and names what's wrong. The field of view is vertical, and `far` may be infinite. `up` is +y unless you give one, as you must to look straight up or down. |
| `scene.cull(view, edit visible)` | It fills `visible.ids` and `visible.levels`, in no particular order. It doesn't change the scene, so several cameras can share one. |
| `view.may_show(sphere)`, `view.level_of(sphere)` | These are the *plain test*, which gives the same answers for one sphere. |

## Keep it fast
- **Regroup after loading,** and again once many objects have come, gone or moved far. It takes
  about 2 ms for 100,000 objects, and makes a cull over ten times as fast. A scene never regroups by
  itself, since that could make a frame late.
- **Keep one `Visible`** from frame to frame, so that its memory is reused.
- **Count ids out in order,** or keep an index in their low bits. Random ids take up to twice as
  long to move, and twice the memory. Ids that all share their low bits are far worse: at a million
  objects, multiples of 1,024 take 9 to 12 times as long to move as ids in order.
- **Remove an object that isn't needed.** Parking it far away slows down the rest of its batch.
- **Build for fused multiply-add,** which any processor with AVX2 has. For Wasm, pass
  `--wasm-features fused-mul-add`. In Node, a frame takes 0.08 to 0.10 ms with it, and 0.63 to 0.66
  ms without. The answers are the same, but an engine that lacks it refuses the whole module.
- **In a flat game that uses depth for its drawing order, scale the depths down,** until they span
  no more than the map's width. Or give every sphere the same depth, and keep the order yourself.
- **Don't put great numbers of spheres right at a cutoff between two levels.** Seen in perspective,
  each costs about 60 times as much as another sphere. That only matters if very many are there.

## Detail levels
A sphere's apparent size is about the share of the screen's height that it would cover. An object
loses a level for each cutoff that its size is under. The cutoffs are `[0.2, 0.05, 0.01]` unless you
pass your own, largest first and at most 255. Levels have no memory, so an object that hovers at a
cutoff can change level in each frame.

| Lens | Apparent size |
|-|-|
| Centered | `radius / (distance * tan(field_of_view / 2))` |
| Off-center | `2 * radius / (distance * (tan(top) - tan(bottom)))` |
| Orthographic | `2 * radius / (top - bottom)` |

The distance is measured straight from the sphere's center to the camera.

## A draw distance
A game's fog ends at the same distance in every direction, but the corners of the far plane are much
farther off. To leave out what's lost in the fog, give any view a draw distance:

    scene.cull(View(camera).with_draw_distance(1200.0), edit visible)

- An object is dropped once all of its sphere is farther than that, in a straight line from the
  view's own position. One that reaches exactly that far is kept, wherever its center is.
- The six planes still apply, so `far` can end the view sooner. Levels don't change.
- It has to be over 0, or the call fails with `BadDrawDistance`. It may be under `near`. Infinity
  means none, which is what a view starts with.
- A second draw distance replaces the first. The view that you call it on isn't changed.
- It isn't borrowed with levels. A borrower keeps its own, whenever it got it.

## Other lenses
An `OffCenterCamera` suits a headset's eye, and an `OrthographicCamera` suits a sun or a flat game.
Pass one to `View.off_center` or `View.orthographic`, which take cutoffs too.

Each has a `position`, `forward`, `up`, `near` and `far`, and four edges: `left`, `right`, `bottom`
and `top`. Leftward and downward are negative. Left has to be under right, and bottom under top, but
both may be on the same side of forward.

| Lens | Its edges | `near` | `far` |
|-|-|-|-|
| Off-center | Angles from forward in radians, strictly between -pi/2 and pi/2 | Finite, and at least 0 | Over `near`, and may be infinite |
| Orthographic | Distances from the position, within ±1e18 | May be negative, or minus infinity | Over `near`, and may be negative or infinite |

The world is right-handed unless the camera says `handedness: :left_handed`. Looking along -z with
+y up, right is +x in a right-handed world, and -x in a left-handed one.

## A shadow pass
A sun picks its own objects, and borrows the player's levels so that each shadow matches its object.
One eye of a headset can borrow from the other in the same way.

`view.with_levels_of(lender)` returns a view that picks the same objects as before. It gives each
the level that the lender would, by the lender's position, lens and cutoffs, even if the lender
can't see it. Any view can lend, including a borrower, and it needn't be culled.

```stet
import game/visibility { Camera, OrthographicCamera, Scene, Sphere, View, Visible }
import vectors { vec3 }

fn main() {
  var scene = Scene(), casters = Visible()
  scene.put(1, Sphere(vec3(0.0, 0.0, -5.0), 1.0))
  scene.put(2, Sphere(vec3(0.0, 5000.0, 0.0), 1.0))  // This one is out of sight, overhead.
  scene.put(3, Sphere(vec3(0.0, 0.0, -300.0), 1.0))  // This one is off the shadow map.
  scene.regroup()

  // Do the rest in each frame.
  player = View(Camera {
    position: vec3(0.0, 0.0, 0.0),
    forward: vec3(0.0, 0.0, -1.0),
    field_of_view: F32(60.0).to_radians(),
    aspect: 16.0 / 9.0,
    near: 0.1,
    far: 1000.0,
  })

  sun = View.orthographic(OrthographicCamera {
    position: vec3(0.0, 0.0, 0.0),
    forward: vec3(0.0, -1.0, 0.0),
    up: vec3(0.0, 0.0, -1.0),
    left: -200.0,
    right: 200.0,
    bottom: -200.0,
    top: 200.0,
    near: -F32.infinity(),  // This keeps everything toward the sun.
    far: 200.0,
  })

  scene.cull(sun.with_levels_of(player), edit casters)
  for i, id in casters.ids { Console.print("shadow of {id} at level {casters.levels[i]}") }
}
```

It prints `shadow of 1 at level 0` and `shadow of 2 at level 3`.

**Put an orthographic view's position near what it shows,** and not where the sun really is. To keep
everything toward the sun, set `near` to minus infinity, as above. To allow for rounding, each side
of the box moves out by about a millionth of an object's distance from the position, or up to twice
that if the box slants. That's 0.1 from a height of 100,000, but 143,000 from the real sun's 1.5e11,
which takes in the whole sample scene.

## Limits
- Coordinates and radii can be up to 1e18 in size. Much beyond that, squared distances overflow.
- Through a perspective lens, levels follow the formulas above to a part in a million if the radius
  and the distance are at least 1e-18, and neither is over 1e18 times the other. Through an
  orthographic one, they do so at any distance and in any box, if the radius is 0 or at least 1e-18.
  Beyond that range, a level can be far off. Borrowed levels have their lender's range.
- At a million objects, no put or remove takes over a quarter as long as a regroup, whatever the
  ids. The first put into a copy of such a scene can take 15 ms, though.
- While its ids are one unbroken run, a scene takes about 26 bytes an object, and peaks within a
  quarter of what it would with the lowest ids. The run may start anywhere, count up or down, wrap
  past the largest id and move on for good. Other ids can take [several times as
  much](#what-ids-cost).

## What's proved, and what's tested
**These are proved,** for every scene, every sphere and every kind of view:
- **A scene keeps what you give it.** `get` finds what was last `put` under an id, and nothing in a
  new scene or after a `remove`. Neither call affects another id, and `regroup` affects none.
- **A cull gives exactly the plain test's answer.** It returns each object that passes `may_show`
  once, with its `level_of`, and returns no other.
- **Rounding never drops an object.** A sphere is kept if it reaches inside each of the six planes,
  and some of it is within the draw distance.
- **An object that's clearly outside is dropped.** That means that all of its sphere is beyond one
  plane by `(distance + radius) / 100,000 + 1e-37` or more, or that its distance is over
  `draw distance + radius` by a part in ten million. A sphere outside a corner may still be kept.
- **A draw distance adds nothing to what the planes keep, and changes no level.** It replaces the
  last one, and is accepted exactly when it's over 0.
- **A view that borrows has exactly its lender's levels,** and as many of them. It picks the same
  objects as before, and still measures a draw distance from its own position.
- **Of two spheres with the same radius, the nearer never gets less detail,** by their distances
  from the camera that the levels come from. Near ties are only tested: those where the squared
  distances differ by less than three parts in a million, plus 3e-37. If that camera is
  orthographic, the two always get the same level.
- A sphere is accepted exactly when its numbers are in range.
- `visible.ids` and `visible.levels` have the same size, and no level is over the number of cutoffs.

The claims are in scene.stet, view.stet, sphere.stet and visible.stet in core/, and their lemmas are
in core/proofs/.

**These are only tested,** and are where the proofs stop:
- The six planes are where the camera says. The proofs take the planes as given, and allow for them
  to be off by 1e-8 of a sphere's distance. A test finds them within 1e-10 of geometry that it works
  out separately, for any lens and either handedness. Others try spheres that barely touch the
  faces, edges and corners of random views.
- Levels change where the formulas say, over the ranges under Limits. The proofs compare levels with
  each other, and would still hold if every object got level 0.
- The nearer sphere never gets less detail in a near tie. An exact sum settles the closest, and a
  test compares its answers with integer arithmetic.
- No call panics or runs forever. `get` is proved not to panic, but the other proofs are about calls
  that return.
- `size` counts the objects. Valid cameras and cutoffs are accepted, and others are refused.
- `regroup` gathers neighbors and frees a halved scene's memory, gaps are reused, and batches past
  the draw distance are skipped. These only affect speed and memory.
- Pauses and a run's peak keep to their limits, and with no draw distance the plain test takes about
  as long as six planes alone. Scripts measure those, with many kinds of id and of view.

Tests also compare changing scenes with a Map. Scripts check every frame of the sample flight, with
and without a draw distance, and of its shadow pass. They check some frames of the game too, with up
to a million objects, and what the two programs on this page print.

**These are checked each time a View is made:**
- The camera and the cutoffs make sense. The call fails if they don't.
- Each plane's normal is at most 1 along each axis, and the distances at which levels change are
  numbers and in order. The proofs rely on those two facts but can't show them, since they can't
  follow `tan`. A bug there would panic. Tests try the most extreme cameras and cutoffs.

## Where things are
| Place | What's there |
|-|-|
| visibility.stet | It lists the types that a game can import. |
| core/ | This is the package's code. A .tests file there tests the inside of the module beside it. |
| core/proofs/ | These are the lemmas behind the claims. The prover saves its longest searches in proofs/. |
| demo/ | These are examples to read and run: the sample flight, a game and a benchmark. |
| tests/ | These are quick tests of what a game can call, and their helpers. `stet test` runs them. |
| test/ | These are slower scripts that run whole programs at real sizes. `stet test --scripts` runs them too. |
| measure/ | These programs measure time and memory for the scripts in test/. |
| NOTES.md | It has the rules that any change has to keep. |

## Measurements
These are from one core of a Xeon server. In the sample scene, a camera flies for 1,000 frames among
100,000 asteroids, and sees about 6,000 at a time, or 4,200 with a draw distance of 1,200. The sun
of the shadow pass above follows it, and finds about 700.

    stet build demo/main.stet -o tmp/demo && tmp/demo      # what's in view, level by level
    stet build demo/bench.stet -o tmp/bench && tmp/bench   # the times below

| The sample scene | AVX-512 | AVX2 |
|-|-:|-:|
| A frame | 9 µs | 15 µs |
| A frame, with a draw distance of 1,200 | 8 µs | 13 µs |
| A shadow pass, with borrowed levels | 3 µs | 5 µs |
| A frame, if the scene was never regrouped | 125 µs | 240 µs |
| A frame, one sphere at a time | 900 µs | 900 µs |
| Moving all 100,000 objects | 0.5 ms | 0.5 ms |
| `regroup` | 1.8 ms | 2.2 ms |

Through any lens, and with or without a draw distance, a cull takes about as long as a centered one
that returns as many objects. Borrowing levels from a perspective view adds about a fifth to that.
A scene that's much deeper than it's wide is slower, since a regroup cuts it into layers and a view
has to look in each. For 693 tiles of a flat map that's 316 wide, a cull takes 2 µs with depths of
up to 100, 7 µs with 1,000 and 50 µs with 100,000.

demo/game.stet plays the flight as a game would. In each frame a tenth of the objects move, one in
2,000 is replaced, and two cameras are culled and read. It regroups every 300 frames.

    stet build demo/game.stet -o tmp/game && tmp/game 100000 20 moving

| Loading, and 1,000 frames | AVX-512 | AVX2 | Peak memory |
|-|-:|-:|-:|
| 100,000 objects | 113 ms | 129 ms | 7 MB |
| The same, with nothing moving | 24 ms | 37 ms | 7 MB |
| 1,000,000 objects | 1.7 s | 1.9 s | 70 MB |

About half of that memory is the game's own.

### What ids cost
| A million objects, with ids | Longest pause | `regroup` | Peak memory | In a long game | With 60,000 more |
|-|-:|-:|-:|-:|-:|
| In one run | 1 to 6 ms | 40 ms | 25 MB | 34 MB | 30 MB |
| Scattered, by a step of 2,654,435,761 | 5 to 10 ms | 60 ms | 40 MB | 63 MB | 74 MB |
| Random | 5 to 6 ms | 55 ms | 44 MB | 68 MB | 79 MB |
| Multiples of 1,024 | 8 ms | 100 ms | 84 MB | 100 MB | 128 MB |

- A pause comes when one of the scene's lists doubles and the allocator copies it. That's likelier
  once the process has freed a large block, such as an earlier scene.
- The long game replaces its oldest object under the next id, and regroups every 150,000. The last
  column is the peak when 60,000 objects are added after a regroup.
- A run with gaps, or one that leaves an old id behind, takes memory for the missing ids too. Using
  every other id peaks at 34 MB, and once most are missing it costs about as much as scattered ids.
  So does a run of high ids that's loaded in a shuffled order, until it's regrouped.

These commands measure pauses and peaks:

    stet build measure/pauses.stet -o tmp/pauses && tmp/pauses
    stet build measure/peak.stet -o tmp/peak && tmp/peak --step 1024 --add 60000
