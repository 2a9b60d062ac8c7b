// Tests a batch of spheres side by side. The loops over all the lanes become vector instructions.
//
// Quick estimates decide almost every sphere. Each comes with a bound on its error, and where that
// leaves any doubt, the plain version's arithmetic decides.
part proofs/batch

import vectors { vec3 }
import ./bounds { Outlook }
import ./detail { Level, flat_distance }
import ./draw_distance
import ./frustum { PlaneSet, all_planes, plane_count }
import ./mask { Mask, Row, all_lanes, each_lane, has_lane, lanes, lanes_where, row_of, zeros }
import ./sphere { Packed, Vector }
import ./view { Checks, View }

// Returns the `used` lanes that may be in view, and sets their levels.
pub inline fn cull(
  spheres: [Packed],
  used: Mask,
  outlook: Outlook,
  view: View,
  edit levels: [Level; lanes],
) -> Mask {
  require spheres.size == lanes
  claim every lane in 0..lanes {
    if not has_bit(used, lane) {
      not has_bit(result, lane)
    } else if outlook.suits(view, spheres[lane]) {
      has_bit(result, lane) == view.shows(spheres[lane])
        and (not has_bit(result, lane) or levels[lane] == view.level(spheres[lane]))
    }
  }

  guess = if outlook.checks.has_draw_distance {
    estimate_with_draw_distance(spheres, used, outlook, view, edit levels)
  } else {
    estimate_without_draw_distance(spheres, used, outlook, view, edit levels)
  }

  // A few spheres in a million are too close to a limit for the estimate to decide.
  each_lane(guess.unsure_of_level, lane => {
    invariant every k in 0..lanes {
      if has_bit(guess.kept, k) and outlook.suits(view, spheres[k]) {
        levels[k] == view.level(spheres[k]) or (k >= lane and has_bit(guess.unsure_of_level, k))
      }
    }

    proof view.is_plain(spheres[lane])
    levels[lane] = view.level_of(spheres[lane].unpack())
  })

  if guess.unsure_of_checks == 0 {
    guess.kept
  } else {
    guess.kept & admitted(spheres, outlook.checks, view)
  }
}

// `kept` has every lane that may be in view. The other masks are parts of it.
data Guess { kept: Mask, unsure_of_checks: Mask, unsure_of_level: Mask }

// These two each get their own copy of `estimate`, since even a branch that isn't taken leaves the
// loop over the planes short of registers.
simd fn estimate_with_draw_distance(
  spheres: [Packed],
  used: Mask,
  outlook: Outlook,
  view: View,
  edit levels: [Level; lanes],
) -> Guess {
  require spheres.size == lanes
  claim result.is_right(levels, spheres, used, outlook, view)

  estimate(spheres, used, outlook, view, edit levels, has_draw_distance: true)
}

simd fn estimate_without_draw_distance(
  spheres: [Packed],
  used: Mask,
  outlook: Outlook,
  view: View,
  edit levels: [Level; lanes],
) -> Guess {
  require spheres.size == lanes
  proved require not outlook.checks.has_draw_distance
  claim result.is_right(levels, spheres, used, outlook, view)

  estimate(spheres, used, outlook, view, edit levels, has_draw_distance: false)
}

inline fn estimate(
  spheres: [Packed],
  used: Mask,
  outlook: Outlook,
  view: View,
  edit levels: [Level; lanes],
  has_draw_distance: Bool,
) -> Guess {
  require spheres.size == lanes
  proved require has_draw_distance or not outlook.checks.has_draw_distance
  claim result.is_right(levels, spheres, used, outlook, view)

  rows = Rows.of(spheres, view.position)
  var (kept, unsure) = estimate_planes(proof_only(spheres), rows, used, outlook, view)
  if has_draw_distance {
    (near, doubtful) = estimate_draw_distance(proof_only(spheres), rows, view)
    kept &= near
    unsure |= doubtful
  }

  if kept == 0 {
    return Guess { kept, unsure_of_checks: 0, unsure_of_level: 0 }
  }

  unsure_of_level = match view.eye {
    :own(_) => estimate_levels(
      proof_only(spheres),
      rows.distances(),
      rows.radius,
      outlook,
      view,
      edit levels,
    )
    :borrowed(eye) => estimate_borrowed_levels(spheres, eye, outlook, view, edit levels)
    :absent => estimate_flat_levels(spheres, outlook, view, edit levels)
  }

  Guess { kept, unsure_of_checks: kept & unsure, unsure_of_level: kept & unsure_of_level }
}

// A batch's offsets from a camera, and its radii.
type Rows { x: Row, y: Row, z: Row, radius: Row }

inline fn Rows.of(spheres: [Packed], position: Vector) -> Rows {
  require spheres.size == lanes
  claim result.are_from(spheres, position, lanes)

  var rows = Rows { x: zeros, y: zeros, z: zeros, radius: zeros }
  for lane in 0..lanes {
    offset = spheres[lane].center() - position
    (rows.x[lane], rows.y[lane], rows.z[lane]) = (offset.x, offset.y, offset.z)
    rows.radius[lane] = spheres[lane].radius
  }

  rows
}

inline fn Rows.offset(self, lane: Size) -> Vector { vec3(@x[lane], @y[lane], @z[lane]) }

// Each lane's squared distance from the eye is somewhere from `low` to `high`.
data Distances { low: Row, high: Row }

inline fn Rows.distances(self) -> Distances {
  Distances {
    low: row_of(lane => detail.fused_squared_distance(@offset(lane)).low),
    high: row_of(lane => detail.fused_squared_distance(@offset(lane)).high),
  }
}

// Returns the `used` lanes that may be inside the planes, and the lanes that it's unsure of.
inline fn estimate_planes(
  spheres: ProofOnly<[Packed]>,
  rows: Rows,
  used: Mask,
  outlook: Outlook,
  view: View,
) -> (Mask, Mask) {
  proved require rows.are_from(spheres, view.position, lanes)
  claim are_planes_right(result.0, result.1, spheres, used, outlook, view, plane_count)

  proof frustum.masking(outlook.checks.planes)
  var kept = used, unsure: Mask = 0
  each_lane(outlook.checks.planes & all_planes, i => {
    invariant are_planes_right(kept, unsure, spheres, used, outlook, view, min(i, plane_count))

    plane = view.planes[i]
    lead = row_of(lane => plane.estimate(rows.offset(lane), rows.radius[lane]))
    near = lanes_where(lane => lead[lane] >= -plane.camera_depth - outlook.error)
    doubtful = lanes_where(lane => lead[lane] <= -plane.camera_depth + outlook.error)
    prove every lane in 0..lanes {
      if outlook.suits(view, spheres[lane]) {
        if view.plane_shows(i, spheres[lane]) {
          has_bit(near, lane)
        } else {
          has_bit(doubtful, lane)
        }
      }
    } by {
      frustum.estimate_agrees(plane, rows.offset(lane), rows.radius[lane], outlook.error)
    }

    kept &= near
    unsure |= doubtful
  })

  (kept, unsure)
}

// Returns the lanes that may reach the draw distance, and the lanes that may not.
inline fn estimate_draw_distance(
  spheres: ProofOnly<[Packed]>,
  rows: Rows,
  view: View,
) -> (Mask, Mask) {
  proved require rows.are_from(spheres, view.position, lanes)
  claim every lane in 0..lanes {
    has_bit(if view.draw_distance_shows(spheres[lane]) { result.0 } else { result.1 }, lane)
  } by {
    draw_distance.estimate_agrees(view.position, view.draw_distance, spheres[lane].unpack())
  }

  distances = rows.distances()
  limit = row_of(lane => draw_distance.limit(view.draw_distance, rows.radius[lane]))
  near = lanes_where(lane => distances.low[lane] <= limit[lane])
  doubtful = lanes_where(lane => distances.high[lane] > limit[lane])
  (near, doubtful)
}

// Sets the levels, and returns the lanes that it's unsure of.
inline fn estimate_levels(
  spheres: ProofOnly<[Packed]>,
  distances: Distances,
  radius: Row,
  outlook: Outlook,
  view: View,
  edit levels: [Level; lanes],
) -> Mask {
  proved require are_measured(spheres, distances, radius, view.eye.position())
  claim are_levels_right(levels, result, spheres, outlook, view, view.boundaries.size)

  // These count at most 255 boundaries, so nothing wraps, and a guard would only slow the loop.
  var counts = [Level.wrap(outlook.least_level); lanes], unsure: Mask = 0
  prove are_levels_right(counts, unsure, spheres, outlook, view, outlook.least_level) by {
    starting(counts, spheres, outlook, view)
  }

  for i, boundary in view.boundaries[outlook.least_level..] {
    invariant are_levels_right(counts, unsure, spheres, outlook, view, outlook.least_level + i)

    limit = row_of(lane => boundary.limit(radius[lane]))
    beyond = lanes_where(lane => distances.low[lane] > limit[lane])
    maybe_beyond = lanes_where(lane => distances.high[lane] > limit[lane])
    prove every lane in 0..lanes {
      if view.is_past(outlook.least_level + i, spheres[lane]) {
        has_bit(maybe_beyond, lane)
      } else {
        not has_bit(beyond, lane)
      }
    } by {
      detail.estimate_agrees(view.eye.position(), spheres[lane].center(), limit[lane])
    }

    unsure |= beyond ^ maybe_beyond
    counts = row_of(lane => counts[lane] +% Level(has_lane(beyond, lane)))
  }

  levels = counts
  unsure
}

// The same for a borrowed eye. This and the next aren't inlined, since that would slow down a view
// that has its own eye.
simd fn estimate_borrowed_levels(
  spheres: [Packed],
  eye: Vector,
  outlook: Outlook,
  view: View,
  edit levels: [Level; lanes],
) -> Mask {
  require spheres.size == lanes
  proved require identical(view.eye.position(), some(eye))
  claim are_levels_right(levels, result, spheres, outlook, view, view.boundaries.size)

  rows = Rows.of(spheres, eye)
  estimate_levels(proof_only(spheres), rows.distances(), rows.radius, outlook, view, edit levels)
}

// The same for a view that has no eye.
simd fn estimate_flat_levels(
  spheres: [Packed],
  outlook: Outlook,
  view: View,
  edit levels: [Level; lanes],
) -> Mask {
  require spheres.size == lanes
  proved require view.eye is :absent
  claim are_levels_right(levels, result, spheres, outlook, view, view.boundaries.size)

  // These are exact, so even a scene whose radii are all right at a cutoff leaves no doubt.
  flat = Distances { low: [flat_distance; lanes], high: [flat_distance; lanes] }
  radius = row_of(lane => spheres[lane].radius)
  estimate_levels(proof_only(spheres), flat, radius, outlook, view, edit levels)
}

// The lanes that pass these checks, by the plain arithmetic. This uses vectors too, since one
// object that's very far from the rest of its batch leaves doubt about all of them.
simd fn admitted(spheres: [Packed], checks: Checks, view: View) -> Mask {
  require spheres.size == lanes
  claim every lane in 0..lanes { has_bit(result, lane) == passes(spheres[lane], checks, view) }

  rows = Rows.of(spheres, view.position)
  reach = row_of(lane => frustum.reach(rows.offset(lane), rows.radius[lane]))

  proof frustum.masking(checks.planes)
  var kept = all_lanes
  each_lane(checks.planes & all_planes, i => {
    invariant every lane in 0..lanes {
      has_bit(kept, lane) == is_inside(spheres[lane], checks.planes, view, min(i, plane_count))
    }

    plane = view.planes[i]
    inside = lanes_where(lane => plane.admits(rows.offset(lane), reach[lane]))
    prove every lane in 0..lanes { has_bit(inside, lane) == view.plane_shows(i, spheres[lane]) }
    kept &= inside
  })

  if checks.has_draw_distance {
    kept &= lanes_where(
      lane => draw_distance.admits(view.position, view.draw_distance, spheres[lane].unpack())
    )
  }

  kept
}
