// What each stage of a batch's test has established.
part of batch

spec fn Rows.are_from(self, spheres: [Packed], position: Vector, end: Int) -> Bool {
  spheres.size == lanes and end <= lanes and every lane in 0..end {
    identical(@offset(lane), spheres[lane].center() - position)
      and identical(@radius[lane], spheres[lane].radius)
  }
}

spec fn are_measured(spheres: [Packed], distances: Distances, radius: Row, eye: Vector?) -> Bool {
  spheres.size == lanes and every lane in 0..lanes {
    identical(distances.low[lane], detail.estimate(eye, spheres[lane].center()).low)
      and identical(distances.high[lane], detail.estimate(eye, spheres[lane].center()).high)
      and identical(radius[lane], spheres[lane].radius)
  }
}

// Whether those of the `planes` that are before `end` admit a sphere.
spec fn is_inside(sphere: Packed, planes: PlaneSet, view: View, end: Int) -> Bool {
  every i in 0..end { not has_bit(planes, i) or view.plane_shows(i, sphere) }
}

spec fn passes(sphere: Packed, checks: Checks, view: View) -> Bool {
  is_inside(sphere, checks.planes, view, plane_count)
    and (not checks.has_draw_distance or view.draw_distance_shows(sphere))
}

// It drops only lanes that are unused or out of view, and it's right about whatever it's sure of.
spec fn Guess.is_right(
  self,
  levels: [Level; lanes],
  spheres: [Packed],
  used: Mask,
  outlook: Outlook,
  view: View,
) -> Bool {
  spheres.size == lanes and every lane in 0..lanes {
    if not has_bit(used, lane) {
      not has_bit(@kept, lane)
    } else if not outlook.suits(view, spheres[lane]) {
      true
    } else if has_bit(@kept, lane) {
      (has_bit(@unsure_of_checks, lane) or passes(spheres[lane], outlook.checks, view))
        and (has_bit(@unsure_of_level, lane) or levels[lane] == view.level(spheres[lane]))
    } else {
      not view.shows(spheres[lane])
    }
  }
}

// A lane that's been dropped is unused or out of view. One that's kept is inside the planes before
// `end`, unless it's marked as unsure.
spec fn are_planes_right(
  kept: Mask,
  unsure: Mask,
  spheres: [Packed],
  used: Mask,
  outlook: Outlook,
  view: View,
  end: Int,
) -> Bool {
  spheres.size == lanes and every lane in 0..lanes {
    if not has_bit(used, lane) {
      not has_bit(kept, lane)
    } else if not outlook.suits(view, spheres[lane]) {
      true
    } else if has_bit(kept, lane) {
      has_bit(unsure, lane) or is_inside(spheres[lane], outlook.checks.planes, view, end)
    } else {
      not view.shows(spheres[lane])
    }
  }
}

spec fn are_levels_right(
  levels: [Level; lanes],
  unsure: Mask,
  spheres: [Packed],
  outlook: Outlook,
  view: View,
  end: Int,
) -> Bool {
  spheres.size == lanes and every lane in 0..lanes {
    if outlook.suits(view, spheres[lane]) {
      has_bit(unsure, lane) or levels[lane] == view.level_among(end, spheres[lane])
    }
  }
}

proof fn starting(levels: [Level; lanes], spheres: [Packed], outlook: Outlook, view: View) {
  require spheres.size == lanes,
    every lane in 0..lanes { levels[lane] == Level.wrap(outlook.least_level) }
  claim are_levels_right(levels, 0, spheres, outlook, view, outlook.least_level)

  prove every lane in 0..lanes {
    if outlook.suits(view, spheres[lane]) {
      levels[lane] == view.level_among(outlook.least_level, spheres[lane])
    }
  } by {
    view.counts_each_boundary(outlook.least_level, spheres[lane])
  }
}
