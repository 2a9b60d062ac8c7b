# Reviews

## 2027-01-06, of 46fd001
**No bug found.** These were tried from a separate project that had added the package:
- 3,000 random histories of puts, removes, regroups and copies, with up to 40,000 objects, half with
  AVX-512 and half with AVX2. They had many ties, ±0, subnormals, ±1e18, colliding ids, extreme
  lenses and up to 255 cutoffs. All 90,000 culls matched the plain test, and `get` and `size` matched
  a Map.
- 990,000 spheres on or near the faces, edges, corners and draw distances of 3,000 views of every
  kind, some with borrowed levels, against geometry worked out separately in Python. None was wrongly
  dropped or kept, and every level followed README.md's formulas.
- Ten million objects in a grid, a line, a shell, one spot and other layouts, with far, a draw
  distance or neither. Bad cameras, cutoffs and draw distances, which were refused by name.
- The demo, the benchmark, a release of README.md's shadow pass, and builds for Wasm and JavaScript.

### For the owner to decide
The first three are gaps that NOTES.md or README.md names. The view is the one in the ticket's cases.
1. **A draw distance goes by a sphere's near side, and not its center.** With a draw distance of 100,
   (0, 0, -140) with radius 50 is returned, at level 0. The ticket's "as for levels" would drop it,
   and SPEC.md keeps it. This is the open question in NOTES.md.
2. **The draw distance and each plane are tested apart,** so a game may draw a few things in vain.
   With 100, (130, 0, -65) with radius 50 is returned at level 0, though it's about 10 clear of the
   view. With 0.05, which is under near and leaves no view at all, (0, 0, -1) with radius 1 is too.
3. **Levels have no memory.** A unit sphere has level 2 at a distance of 99.999 and level 3 at
   100.001, so one that hovers there flickers.
4. **In a browser, a cull can be slower than the plain test.** README.md says that fused multiply-add
   may have to be emulated, but not what that costs. These are best times for one frame of 100,000
   asteroids with 7,590 in view, and the answers were the same. The last two rows ran in Node.

   | | Regrouped | Never regrouped | One sphere at a time |
   |-|-:|-:|-:|
   | Native | 0.02 ms | 0.18 ms | 2 ms |
   | Wasm | 0.7 ms | 15 ms | 3 ms |
   | JavaScript | 5.7 ms | 68 ms | 7 ms |

5. **A sphere that's right at a cutoff costs about 50 times as much as another,** and README.md's
   tips don't say so. It only matters if very many are. A million unit spheres at (0, 0, -100) take
   92 ms to cull, and a million points at the position of a camera whose near is 0 take 260 ms. A
   million visible spheres in a line take 1.3 ms.
