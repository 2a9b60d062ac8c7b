// Tests a batch of spheres side by side, with the same arithmetic that View uses for one.
// The loops over all the lanes become vector instructions.
import vectors { vec3 }
import ./detail { Level }
import ./frustum
import ./mask { Lane, Mask, all_lanes, each_lane, lanes, lanes_where, zeros }
import ./sphere { Sphere, Vector }
import ./view { View }
import ./visible { Id, Visible }

// A sphere's numbers are stored together, so that moving it touches one cache line. They're only
// sorted into rows here, in registers.
pub data Batch { spheres: [Sphere], ids: [Id] } where spheres.size == lanes and ids.size == lanes

inline fn Batch.center(self, lane: Lane) -> Vector { @spheres[lane].center }

// Adds the spheres in the `used` lanes that may be in view to `visible`. It skips the planes that
// the whole batch is known to be inside.
pub simd fn Batch.cull(self, used: Mask, is_inside: [Bool; 6], view: View, edit visible: Visible) {
  kept = if is_inside.has(false) { used & @admitted(is_inside, view) } else { used }
  if kept != 0 { visible.add_lanes(kept, @ids, @levels(kept, view)) }
}

inline fn Batch.admitted(self, is_inside: [Bool; 6], view: View) -> Mask {
  var x = zeros, y = zeros, z = zeros, reach = zeros
  for lane in 0..lanes {
    offset = @center(lane) - view.position
    (x[lane], y[lane], z[lane]) = (offset.x, offset.y, offset.z)
    reach[lane] = frustum.reach(offset, @spheres[lane].radius)
  }

  var admitted = all_lanes
  for i, plane in view.planes {
    if is_inside[i] { continue }
    admitted &= lanes_where(lane => plane.admits(vec3(x[lane], y[lane], z[lane]), reach[lane]))
  }

  admitted
}

// Only the `wanted` lanes are sure to be right.
inline fn Batch.levels(self, wanted: Mask, view: View) -> [Level; lanes] {
  var low = zeros, high = zeros
  for lane in 0..lanes {
    distance = detail.squared_distance(@center(lane) - view.position)
    (low[lane], high[lane]) = (distance.low, distance.high)
  }

  // These count at most 255 boundaries, so nothing wraps, and a guard would only slow the loop.
  var least = [u32(0); lanes], most = [u32(0); lanes]
  for boundary in view.boundaries {
    for lane in 0..lanes {
      limit = boundary.limit(@spheres[lane].radius)
      least[lane] +%= u32(low[lane] > limit)
      most[lane] +%= u32(high[lane] > limit)
    }
  }

  var levels = [Level(0); lanes]
  for lane in 0..lanes { levels[lane] = Level.wrap(least[lane]) }

  // About one sphere in a million is too close to a limit for the estimate to decide.
  unsure = wanted & lanes_where(lane => least[lane] != most[lane])
  each_lane(unsure, lane => {
    levels[lane] =
      detail.level(view.boundaries, view.position, @center(lane), @spheres[lane].radius)
  })

  levels
}
