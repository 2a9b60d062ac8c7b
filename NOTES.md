# Notes

## Open questions
- Does "nearer" mean distance or depth? Here it's the straight distance from the camera to the
  sphere's center, so turning on the spot never changes a level.
- Are orthographic or off-center cameras needed, as for shadow maps or headsets? Here a camera has
  a centered perspective.
- How far is "just outside the corners"? Here a sphere is kept unless it's beyond one of the six
  planes. On a 16:9 screen, its center can then be 3 radii from a far corner at a field of view of
  60 degrees, and 46 at 170. A test against the view's edges would keep fewer, and take longer.
- Do levels matter at lengths under 1e-18, or where a radius and a distance are over 1e18 times
  apart? Here such a sphere is accepted and keeps the rules below, but its level can be far from
  its apparent size. The alternatives are to refuse it, or to work out levels in F64, which would be
  slower.

## Rules that must always hold
1. An object whose sphere reaches into the view is never dropped, not even by rounding.
2. An object that's clearly beyond one of the view's six planes is never returned.
3. The objects and levels are exactly those picked by testing one sphere at a time.
4. Of two visible objects of the same size, the nearer never gets less detail.
5. An object is judged where it was last put, is returned at most once, and is gone once removed.

## Other rules
- A sphere that only touches the view counts as reaching into it.
- No object is dropped for being small. It just gets the last level.
- A radius under about 1e-23 gets the level of a point.
- Levels have no memory, so an object that hovers at a cutoff can change level in each frame.
- Removing an id that isn't in the scene does nothing.
- A scene never regroups by itself, since that could make a frame late.
- A scene keeps the memory of removed objects for new ones, though a gap among regrouped objects
  only takes a new one from the same part of the world.
- A regroup frees that memory once the scene has halved, however many regroups that took. The
  process may still keep it for its own later use.
