// Why what's worked out for a box holds for each sphere in it.
part of bounds

spec fn Offsets.has_ends(self, axis: Int, boxes: [Bounds], position: Vector) -> Bool {
  0 <= axis < 3 and boxes.size == width and every k in 0..width {
    identical(@high[axis][k], boxes[k].limits[axis] - position.component(axis))
      and identical(@low[axis][k], -boxes[k].limits[axis + 4] - position.component(axis))
  }
}

spec fn Bounds.extent(self, position: Vector) -> Extent {
  Extent {
    low: vec3(-@limits[4], -@limits[5], -@limits[6]) - position,
    high: vec3(@limits[0], @limits[1], @limits[2]) - position,
  }
}

spec fn are_measured(boxes: [Bounds], offsets: Offsets, radius: Row, view: View) -> Bool {
  boxes.size == width and every k in 0..width {
    identical(offsets.extent(k), boxes[k].extent(view.position))
      and identical(radius[k], boxes[k].limits[3])
  }
}

spec fn Bounds.is_beyond(self, view: View, plane: Int) -> Bool {
  extent = @extent(view.position)
  0 <= plane < plane_count
    and not (extent.best(view.planes[plane]) >= -frustum.reach(extent.farthest(), @limits[3]))
}

spec fn Bounds.is_inside(self, view: View, plane: Int) -> Bool {
  0 <= plane < plane_count and not (@extent(view.position).worst(view.planes[plane]) < 0.0)
}

spec fn Bounds.is_beyond_draw_distance(self, view: View) -> Bool {
  not (detail.fused_squared_distance(@extent(view.position).nearest()).low
    <= draw_distance.limit(view.draw_distance, @limits[3]))
}

spec fn Bounds.is_within_draw_distance(self, view: View) -> Bool {
  not (detail.fused_squared_distance(@extent(view.position).farthest()).high
    > draw_distance.limit(view.draw_distance, 0.0))
}

spec fn Bounds.is_missed(self, view: View) -> Bool {
  not (@limits[3] >= 0.0)
    or (any i in 0..plane_count { @is_beyond(view, i) })
    or @is_beyond_draw_distance(view)
}

// The box is inside each of the `planes` before `end`, apart from those in `cut`.
spec fn Bounds.is_cut_only_by(self, cut: PlaneSet, view: View, planes: PlaneSet, end: Int) -> Bool {
  cut <= all_planes and every i in 0..end {
    has_bit(cut, i) or not has_bit(planes, i) or @is_inside(view, i)
  }
}

spec fn Bounds.nearest(self, view: View) -> F32 {
  if view.eye.position() is some(eye) {
    detail.fused_squared_distance(@extent(eye).nearest()).low
  } else {
    detail.flat_distance
  }
}

// Whether the box is beyond the first `count` boundaries, unless it's empty.
spec fn Bounds.is_past(self, view: View, count: Int) -> Bool {
  count <= view.boundaries.size
    and (not (@limits[3] >= 0.0)
      or every i in 0..count { @nearest(view) > view.boundaries[i].limit(@limits[3]) })
}

proof fn cutting(cut: PlaneSet, plane: Int) {
  require cut <= all_planes, 0 <= plane < plane_count
  claim cut | (u32(1) << plane) <= all_planes by bits
  claim every i in 0..plane_count {
    has_bit(cut | (u32(1) << plane), i) == (has_bit(cut, i) or i == plane)
  } by bits
}

proof fn passing(box: Bounds, view: View, boundary: Int, count: Int) {
  require 0 <= boundary < view.boundaries.size, count <= boundary + 1
  claim if box.nearest(view) > view.boundaries[boundary].limit(box.limits[3]) {
    box.is_past(view, count)
  }

  radius = box.limits[3]
  if radius >= 0.0 {
    prove every i in 0..count {
      view.boundaries[i].limit(radius) <= view.boundaries[boundary].limit(radius)
    } by {
      // A box that's past one boundary is past all the earlier ones.
      view.has_boundaries_in_order(i, boundary)
      detail.limit_grows(view.boundaries[i], view.boundaries[boundary], radius, radius)
    }
  }
}

spec fn is_between(low: F32, offset: F32, high: F32) -> Bool {
  -3e18 <= low <= offset <= high <= 3e18
}

spec fn Extent.has(self, offset: Vector) -> Bool {
  is_between(@low.x, offset.x, @high.x)
    and is_between(@low.y, offset.y, @high.y)
    and is_between(@low.z, offset.z, @high.z)
}

proof fn subtracting(low: F32, at: F32, high: F32, from: F32) {
  require low <= 1e18, high <= 1e18, -low <= at <= high, from.abs() <= 1e18
  claim is_between(-low - from, at - from, high - from)
}

proof fn measuring(box: Bounds, position: Vector, sphere: Packed) {
  require box.holds(sphere), is_in_range(position)
  claim box.extent(position).has(sphere.center() - position)
  claim 0.0 <= sphere.radius <= box.limits[3] <= 1e18

  // Subtracting the camera's position keeps the order along each axis.
  subtracting(box.limits[4], sphere.x, box.limits[0], position.x)
  subtracting(box.limits[5], sphere.y, box.limits[1], position.y)
  subtracting(box.limits[6], sphere.z, box.limits[2], position.z)
}

proof fn multiplying(factor: F32, low: F32, offset: F32, high: F32) {
  require factor.abs() <= 1.0, is_between(low, offset, high)

  spec (a, b) = (factor * low, factor * high)
  claim -4e18 <= smaller(a, b) <= factor * offset <= larger(a, b) <= 4e18
}

proof fn adding(low: Vector, high: Vector, depth: F32) {
  require -4e18 <= low.x <= high.x <= 4e18,
    -4e18 <= low.y <= high.y <= 4e18,
    -4e18 <= low.z <= high.z <= 4e18
  require depth >= -F32.max_value()
  claim low.x + low.y + low.z + depth <= high.x + high.y + high.z + depth

  prove -2e19 <= low.x + low.y + low.z <= high.x + high.y + high.z <= 2e19
}

proof fn depth_is_bounded(extent: Extent, offset: Vector, plane: Plane) {
  require extent.has(offset)

  spec normal = plane.normal
  spec depth = normal.x * offset.x + normal.y * offset.y + normal.z * offset.z + plane.camera_depth
  claim extent.worst(plane) <= depth <= extent.best(plane)

  multiplying(normal.x, extent.low.x, offset.x, extent.high.x)
  multiplying(normal.y, extent.low.y, offset.y, extent.high.y)
  multiplying(normal.z, extent.low.z, offset.z, extent.high.z)
  (a, b) = (normal.times(extent.low), normal.times(extent.high))
  adding(
    vec3(smaller(a.x, b.x), smaller(a.y, b.y), smaller(a.z, b.z)),
    normal.times(offset),
    plane.camera_depth,
  )
  adding(normal.times(offset), largest(a, b), plane.camera_depth)
}

proof fn lengths_are_bounded(extent: Extent, offset: Vector, radius: F32, most: F32) {
  require extent.has(offset), 0.0 <= radius <= most <= 1e18
  claim 0.0 <= frustum.reach(offset, radius) <= frustum.reach(extent.farthest(), most)
  claim frustum.estimate_error(offset, radius)
    <= frustum.estimate_error(extent.farthest(), most)
    <= 1e19

  frustum.margins_grow(offset, extent.farthest(), radius, most)
}

proof fn distance_is_bounded(box: Bounds, view: View, sphere: Packed) {
  require box.holds(sphere)
  claim box.nearest(view) <= detail.estimate(view.eye.position(), sphere.center()).low

  if view.eye.position() is some(eye) {
    measuring(box, eye, sphere)
    detail.fused_estimate_grows(box.extent(eye).nearest(), sphere.center() - eye)
  }
}

proof fn draw_distance_is_bounded(box: Bounds, view: View, sphere: Packed) {
  require box.holds(sphere)
  claim if view.draw_distance_shows(sphere) {
    not box.is_beyond_draw_distance(view)
  } else {
    not box.is_within_draw_distance(view)
  }

  (extent, offset) = (box.extent(view.position), sphere.center() - view.position)
  measuring(box, view.position, sphere)
  detail.fused_estimate_grows(extent.nearest(), offset)
  detail.fused_estimate_shrinks(extent.farthest(), offset)
  draw_distance.limit_grows(view.draw_distance, 0.0, sphere.radius)
  draw_distance.limit_grows(view.draw_distance, sphere.radius, box.limits[3])
  draw_distance.estimate_agrees(view.position, view.draw_distance, sphere.unpack())
}

proof fn missing(box: Bounds, view: View, sphere: Packed) {
  claim if box.holds(sphere) and box.is_missed(view) { not view.shows(sphere) }

  if box.holds(sphere) {
    (extent, offset) = (box.extent(view.position), sphere.center() - view.position)
    measuring(box, view.position, sphere)
    lengths_are_bounded(extent, offset, sphere.radius, box.limits[3])
    draw_distance_is_bounded(box, view, sphere)
    prove every i in 0..plane_count {
      not (box.is_beyond(view, i) and view.plane_shows(i, sphere))
    } by {
      depth_is_bounded(extent, offset, view.planes[i])
    }
  }
}

proof fn surveying(box: Bounds, view: View, sphere: Packed) {
  spec (extent, offset) = (box.extent(view.position), sphere.center() - view.position)
  claim if box.holds(sphere) {
    (every i in 0..plane_count {
      if box.is_inside(view, i) { view.plane_shows(i, sphere) }
    })
      and (not box.is_within_draw_distance(view) or view.draw_distance_shows(sphere))
      and (every i in 0..view.boundaries.size {
        if box.nearest(view) > view.boundaries[i].limit(box.limits[3]) { view.is_past(i, sphere) }
      })
      and frustum.estimate_error(offset, sphere.radius)
        <= frustum.estimate_error(extent.farthest(), box.limits[3])
        <= 1e19
      and box.limits[3] >= 0.0
  }

  if box.holds(sphere) {
    measuring(box, view.position, sphere)
    lengths_are_bounded(extent, offset, sphere.radius, box.limits[3])
    draw_distance_is_bounded(box, view, sphere)
    prove every i in 0..plane_count {
      if box.is_inside(view, i) { view.plane_shows(i, sphere) }
    } by {
      depth_is_bounded(extent, offset, view.planes[i])
    }

    prove every i in 0..view.boundaries.size {
      if box.nearest(view) > view.boundaries[i].limit(box.limits[3]) { view.is_past(i, sphere) }
    } by {
      boundary = view.boundaries[i]
      distance_is_bounded(box, view, sphere)
      detail.limit_grows(boundary, boundary, sphere.radius, box.limits[3])
      detail.estimate_agrees(view.eye.position(), sphere.center(), boundary.limit(sphere.radius))
    }
  }
}
