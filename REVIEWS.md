# Reviews

## 2027-01-06, of 46fd001
**No bug found.** These were tried from a separate project that had added the package:
- 3,000 random histories of puts, removes, regroups and copies, with up to 40,000 objects, half with
  AVX-512 and half with AVX2. They had many ties, ±0, subnormals, ±1e18, colliding ids, extreme
  lenses and up to 255 cutoffs. All 90,000 culls matched the plain test, and `get` and `size` matched
  a Map.
- 990,000 spheres on or near the faces, edges, corners and draw distances of 3,000 views of every
  kind, some with borrowed levels, against geometry worked out separately in Python. None was wrongly
  dropped or kept, and every level followed README.md's formulas.
- Ten million objects in a grid, a line, a shell, one spot and other layouts, with far, a draw
  distance or neither. Bad cameras, cutoffs and draw distances, which were refused by name.
- The demo, the benchmark, a release of README.md's shadow pass, and builds for Wasm and JavaScript.

### For the owner to decide
The first three are gaps that NOTES.md or README.md names. The view is the one in the ticket's cases.
1. **A draw distance goes by a sphere's near side, and not its center.** With a draw distance of 100,
   (0, 0, -140) with radius 50 is returned, at level 0. The ticket's "as for levels" would drop it,
   and SPEC.md keeps it. This is the open question in NOTES.md.
2. **The draw distance and each plane are tested apart,** so a game may draw a few things in vain.
   With 100, (130, 0, -65) with radius 50 is returned at level 0, though it's about 10 clear of the
   view. With 0.05, which is under near and leaves no view at all, (0, 0, -1) with radius 1 is too.
3. **Levels have no memory.** A unit sphere has level 2 at a distance of 99.999 and level 3 at
   100.001, so one that hovers there flickers.
4. **In a browser, a cull can be slower than the plain test.** README.md says that fused multiply-add
   may have to be emulated, but not what that costs. These are best times for one frame of 100,000
   asteroids with 7,590 in view, and the answers were the same. The last two rows ran in Node.

   | | Regrouped | Never regrouped | One sphere at a time |
   |-|-:|-:|-:|
   | Native | 0.02 ms | 0.18 ms | 2 ms |
   | Wasm | 0.7 ms | 15 ms | 3 ms |
   | JavaScript | 5.7 ms | 68 ms | 7 ms |

5. **A sphere that's right at a cutoff costs about 50 times as much as another,** and README.md's
   tips don't say so. It only matters if very many are. A million unit spheres at (0, 0, -100) take
   92 ms to cull, and a million points at the position of a camera whose near is 0 take 260 ms. A
   million visible spheres in a line take 1.3 ms.

## 2027-01-06, of 131efed
**No wrong answer, lost object or panic found.** Two promises about speed aren't kept, and come first
in the list below. These were tried from a separate project, where the review above didn't look:
- 600,000 spheres within rounding of three adjacent cutoffs, with radii from 1e-25 to 1e13, put in
  order by exact integer distances in Python. The nearer never got less detail, 39,000 exact ties got
  equal levels, and a borrower of a borrower always agreed. The `--dev`, `--min`, AVX2 and JavaScript
  builds printed the same bytes as the plain build.
- Every scene size from 0 to 2,199, through ten regroups with more and more turnover, and then emptied
  and used again. The game demo with 0 to 2,001 objects.
- Long games, of up to 100 million replacements, with and without regroups. Ids counted up, counted
  down, were scattered or wrapped past 2^32, and one world kept moving on. Each ended with 32 views
  culling one scene on several threads, which matched the plain test.
- Flat games, distant and slanting suns, a sky sphere, teleports, and a pool that starts at the origin.
- One caller built against the package before each of the last two tickets. Its answers were the same.

It builds for arm64 Linux, but that wasn't run. Nor was a Mac, Windows, or an x86 without AVX2.

### For the owner to decide
None of these breaks a rule in NOTES.md or costs more than a fraction of a second. Times are with
AVX-512. The "flat view" is orthographic, at the origin and along -z, with left -16, right 16,
bottom -10, top 10, near 0 and an infinite far.
1. **The plain test got slower for callers with no draw distance,** though the ticket says that they
   "are no slower". These are the best times of releases, for a loop over 100,000 asteroids like the
   sample's. The camera has the sample's lens and looks along -z. `cull` takes about as long as it did.

   | | Before (d3e62e9) | Now |
   |-|-:|-:|
   | `may_show`, from the origin, with 7,790 in view | 1.9 ms | 2.2 ms |
   | The same, with `level_of` | 2.2 ms | 2.2 ms |
   | `may_show`, from (0, 0, 5000) with far 10,000, so all are in view | 0.78 ms | 1.10 ms |
   | The same, with `level_of` | 1.11 ms | 1.35 ms |

2. **A flat game that uses depth for its drawing order culls up to 50 times slower than README.md
   says.** That and its ticket promise about the time of a centered cull that returns as many. Put
   100,000 tiles of radius 0.5 on a unit grid 316 wide around the origin, give each a random whole
   depth, and regroup. The flat view returns 693 of them.

   | Depths up to | The flat view | A centered view of about 700 of the same scene |
   |-:|-:|-:|
   | 0 | 2 µs | 2 µs |
   | 1,000 | 9 µs | 4 µs |
   | 10,000 | 22 µs | 3 µs |
   | 100,000 | 67 µs | 1.3 µs |

3. **An orthographic box widens by a millionth of the depth.** That's inside the margin that README.md
   gives, but it can be more than SPEC.md's "a few just outside the corners". The flat view keeps
   (25, 0, -1e7) with radius 0.5, which is 8.5 clear of it. The sample's sun, with an infinite far,
   returns 1,032 asteroids from the origin, 2,136 from a height of 1e8, and all 100,000 from the real
   sun's 1.5e11. README.md doesn't say to keep a sun's position near the scene.
4. **"About 26 bytes an object" only holds while ids start near 0,** even if they're counted out in
   order. A process with a million objects peaks at 28 MB if ids start at 0, and 43 MB if they start at
   3,000,000. After the oldest is replaced under a fresh id 9 million times, with a regroup every
   150,000, it has peaked at 69 MB. It grows no further.
5. **One replacement can make a frame late, if ids aren't in order.** In that same game, the 187,594th
   remove and put takes about 80 ms if the ids are multiples of 4,096, and 8 ms if they're scattered.
   In order, it takes 1 ms. README.md's tip gives only the average cost of such ids.
