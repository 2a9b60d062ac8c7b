# Notes

## Open questions
None.

## Rules that must always hold
These hold for every kind of view: centered, off-center or orthographic, with its own levels or
borrowed ones, and with a draw distance or none.

1. An object whose sphere reaches into the view is never dropped, whatever the lens or the
   handedness, and not even by rounding. That includes one whose center is past the draw distance.
2. An object that's clearly beyond one of the view's six planes is never returned.
3. The objects and levels are exactly those picked by testing one sphere at a time.
4. Of two visible objects of the same size, the nearer never gets less detail. "Nearer" is the
   straight distance from the sphere's center to the camera that its level comes from.
5. An object is judged where it was last put, is returned at most once, and is gone once removed.
6. A view that borrows levels gives every object exactly the level that its lender gives it, even
   right at a cutoff.
7. An object whose whole sphere is clearly past the draw distance is never returned. That's measured
   straight from the view's own position, whatever its lens, and whoever it borrows levels from.
8. A draw distance never adds an object to the answer, and never changes a level.

These limit what a game pays:

9. At a million objects, no put or remove takes over a quarter as long as a regroup, whatever the
   ids.
10. While a scene's ids are one unbroken run, its peak memory is within a quarter of what it is with
    the lowest ids, wherever the run starts and however far it has moved on.
11. A view with no draw distance doesn't pay for one, in a cull or in the plain test.

## Other rules
- A sphere that only touches the view counts as reaching into it.
- A sphere is kept unless it's beyond one of the six planes, even near a corner. On a 16:9 screen,
  its center can be 3 radii from a far corner at a field of view of 60 degrees, and 46 at 170.
- The draw distance is tested apart from the planes. So a sphere that reaches both it and the near
  plane is kept, even if the draw distance is under near and leaves nothing in view.
- No object is dropped for being small. It just gets the last level.
- A radius under about 1e-23 gets the level of a point, through any lens.
- A sphere outside the range that README.md gives for levels is accepted and keeps the rules above.
- A view borrows the levels that its lender has at that moment, and doesn't follow it afterward.
- If several of a camera's values are wrong, the refusal names just one of them.
- Levels have no memory, so an object that hovers at a cutoff can change level in each frame.
- Removing an id that isn't in the scene does nothing.
- A scene never regroups by itself, since that could make a frame late.
- A scene keeps the memory of removed objects for new ones, though a gap among regrouped objects
  only takes a new one from the same part of the world.
- A regroup frees that memory once the scene has halved, however many regroups that took. The
  process may still keep it for its own later use.
