// Tests a batch of spheres side by side. The loops over all the lanes become vector instructions.
//
// Quick estimates decide almost every sphere. Each comes with a bound on its error, and where that
// leaves any doubt, the plain version's arithmetic decides.
import vectors { vec3 }
import ./bounds { Outlook }
import ./detail { Level }
import ./frustum { PlaneSet }
import ./mask { Mask, all_lanes, each_lane, has_lane, lanes, lanes_where, zeros }
import ./sphere { Packed }
import ./view { View }

// Returns the `used` lanes that may be in view, and sets their levels.
pub inline fn cull(
  spheres: [Packed],
  used: Mask,
  outlook: Outlook,
  view: View,
  edit levels: [Level; lanes],
) -> Mask {
  require spheres.size == lanes

  guess = estimate(spheres, used, outlook, view, edit levels)

  // About one sphere in a million is too close to a limit for the estimate to decide.
  each_lane(guess.unsure_of_level, lane => { levels[lane] = view.level_of(spheres[lane].unpack()) })
  if guess.unsure_of_planes == 0 {
    guess.kept
  } else {
    guess.kept & admitted(spheres, outlook.planes, view)
  }
}

// `kept` has every lane that may be in view. The other masks are parts of it.
data Guess { kept: Mask, unsure_of_planes: Mask, unsure_of_level: Mask }

simd fn estimate(
  spheres: [Packed],
  used: Mask,
  outlook: Outlook,
  view: View,
  edit levels: [Level; lanes],
) -> Guess {
  require spheres.size == lanes

  var x = zeros, y = zeros, z = zeros, radius = zeros
  for lane in 0..lanes {
    offset = spheres[lane].center() - view.position
    (x[lane], y[lane], z[lane], radius[lane]) = (offset.x, offset.y, offset.z, spheres[lane].radius)
  }

  var kept = used, unsure_of_planes: Mask = 0
  each_lane(outlook.planes, i => {
    plane = view.planes[i]
    var lead = zeros
    for lane in 0..lanes {
      lead[lane] = plane.estimate(vec3(x[lane], y[lane], z[lane]), radius[lane])
    }

    kept &= lanes_where(lane => lead[lane] >= -plane.camera_depth - outlook.error)
    unsure_of_planes |= lanes_where(lane => lead[lane] <= -plane.camera_depth + outlook.error)
  })

  if kept == 0 {
    return Guess { kept, unsure_of_planes: 0, unsure_of_level: 0 }
  }

  var low = zeros, high = zeros
  for lane in 0..lanes {
    distance = detail.fused_squared_distance(vec3(x[lane], y[lane], z[lane]))
    (low[lane], high[lane]) = (distance.low, distance.high)
  }

  // These count at most 255 boundaries, so nothing wraps, and a guard would only slow the loop.
  var counts = [Level.wrap(outlook.least_level); lanes], unsure_of_level: Mask = 0
  for boundary in view.boundaries[outlook.least_level..] {
    var limit = zeros
    for lane in 0..lanes { limit[lane] = boundary.limit(radius[lane]) }
    beyond = lanes_where(lane => low[lane] > limit[lane])
    unsure_of_level |= beyond ^ lanes_where(lane => high[lane] > limit[lane])
    for lane in 0..lanes { counts[lane] +%= Level(has_lane(beyond, lane)) }
  }

  levels = counts
  Guess { kept, unsure_of_planes: kept & unsure_of_planes, unsure_of_level: kept & unsure_of_level }
}

// The lanes that these planes admit, by the plain arithmetic. This uses vectors too, since one
// object that's very far from the rest of its batch leaves doubt about all of them.
simd fn admitted(spheres: [Packed], planes: PlaneSet, view: View) -> Mask {
  require spheres.size == lanes

  var x = zeros, y = zeros, z = zeros, reach = zeros
  for lane in 0..lanes {
    offset = spheres[lane].center() - view.position
    (x[lane], y[lane], z[lane]) = (offset.x, offset.y, offset.z)
    reach[lane] = frustum.reach(offset, spheres[lane].radius)
  }

  var kept = all_lanes
  each_lane(planes, i => {
    plane = view.planes[i]
    kept &= lanes_where(lane => plane.admits(vec3(x[lane], y[lane], z[lane]), reach[lane]))
  })

  kept
}
