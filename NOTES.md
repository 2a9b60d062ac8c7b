# Notes

## Open questions
Is a copy of a scene meant to keep rule 8? README.md says that the first put into one can take 15
ms, which is over a quarter of a 40 ms regroup. The scripts don't time copies.

## Rules that must always hold
These hold for every sphere that's accepted, however large or small, and for every kind of view:
centered, off-center or orthographic, with its own levels or borrowed ones, and with a draw distance
or none.

1. An object whose sphere reaches into the view, or just touches it, is never dropped. It makes no
   difference how small it appears, where its center is, which hand the world has or how numbers
   round.
2. An object is never returned if its whole sphere is clearly beyond one of the six planes, or
   clearly past the draw distance. That's measured straight from the view's own position.
3. The objects and levels are exactly those picked by testing one sphere at a time.
4. Of two visible objects of the same size, the nearer never gets less detail. "Nearer" is the
   straight distance from the sphere's center to the camera that its level comes from.
5. An object is judged where it was last put, is returned at most once, and is gone once removed.
6. A view that borrows levels gives every object exactly the level that its lender gave it when they
   were borrowed, even right at a cutoff.
7. A draw distance only takes objects out of the answer. It never changes a level, and a view that
   has none doesn't pay for one, in a cull or in the plain test.
8. At a million objects, no put or remove takes over a quarter as long as a regroup, whatever the
   ids.
9. While a scene's ids are one unbroken run, its peak memory is within a quarter of what it is with
   the lowest ids, wherever the run starts and however far it has moved on.

## Other rules
- Each plane and the draw distance are tested apart, so a sphere that reaches inside each is kept
  even if it misses the view. On a 16:9 screen, its center can be 3 radii from a far corner at a
  field of view of 60 degrees, and 46 at 170. One that reaches both the near plane and a draw
  distance under near is kept too, though nothing is in view.
- A radius under about 1e-23 gets the level of a point, through any lens.
- If several of a camera's values are wrong, the refusal names just one of them.
- A scene keeps the memory of removed objects for new ones, though a gap among regrouped objects
  only takes a new one from the same part of the world. A regroup frees that memory once the scene
  has halved, however many regroups that took. The process may still keep it for its own later use.
