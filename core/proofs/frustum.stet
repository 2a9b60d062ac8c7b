// Bounds on the rounding in the test of a plane.
part of frustum

spec fn Plane.is_rounded_from(self, face: Face) -> Bool {
  identical(@normal, face.normal.to_f32()) and identical(@camera_depth, padded(face.camera_depth))
}

spec fn is_near(rounded: F32, exact: F64, error: F64) -> Bool {
  exact - error <= F64(rounded) <= exact + error
}

proof fn margin_covers_rounding(face: Face, plane: Plane, position: Vector) {
  require is_in_range(position), plane.is_rounded_from(face)
  claim plane.stands_for(face, position)

  prove every sphere: Sphere {
    (not face.is_reached(position, sphere) or plane.shows(position, sphere))
      and not (face.is_clearly_missed(position, sphere) and plane.shows(position, sphere))
  } by {
    margin_covers_sphere(face, plane, position, sphere)
  }
}

proof fn margin_covers_sphere(face: Face, plane: Plane, position: Vector, sphere: Sphere) {
  require is_in_range(position), plane.is_rounded_from(face)
  claim if face.is_reached(position, sphere) { plane.shows(position, sphere) }
  claim if face.is_clearly_missed(position, sphere) { not plane.shows(position, sphere) }

  (normal, offset) = (plane.normal, sphere.center - position)
  exact = sphere.center.to_f64() - position.to_f64()
  offset_error(position.x, sphere.center.x)
  offset_error(position.y, sphere.center.y)
  offset_error(position.z, sphere.center.z)
  product_error(face.normal.x, offset.x, exact.x)
  product_error(face.normal.y, offset.y, exact.y)
  product_error(face.normal.z, offset.z, exact.z)
  sum_error(normal.times(offset), face.normal.times(exact), exact.abs())
  margin_error(offset, exact)
  margin_decides(
    normal.x * offset.x + normal.y * offset.y + normal.z * offset.z,
    face.normal.dot(exact),
    exact.x.abs() + exact.y.abs() + exact.z.abs(),
    (offset.x.abs() + offset.y.abs() + offset.z.abs()) * margin,
    sphere.radius,
    face.camera_depth,
  )
}

spec fn is_product(rounded: F32, exact: F64, length: F64) -> Bool {
  0.0 <= length <= 3e18
    and rounded.abs() <= 4e18
    and exact.abs() <= 4e18
    and exact.abs() <= 1.00001 * length + 1e-44
    and is_near(rounded, exact, 2.2e-7 * length + 1e-42)
}

proof fn product_error(normal: F64, offset: F32, exact: F64) {
  require F32(normal).abs() <= 1.0, is_offset(offset, exact)
  claim is_product(F32(normal) * offset, normal * exact, exact.abs())

  prove normal.abs() <= 1.000001
  prove (F64(F32(normal)) - normal).abs() <= 6e-8
  prove (F64(F32(normal) * offset) - normal * F64(offset)).abs()
    <= 1.3e-7 * F64(offset).abs() + 1e-44
  prove (normal * F64(offset) - normal * exact).abs() <= 7e-8 * exact.abs() + 1e-43 by {
    cases exact >= 0.0, normal >= 0.0, F64(offset) >= exact, offset >= 0.0
  }

  prove (F64(F32(normal) * offset) - normal * exact).abs() <= 2.1e-7 * exact.abs() + 5e-43
}

spec fn is_dot(rounded: F32, exact: F64, length: F64) -> Bool {
  0.0 <= length <= 1e19
    and rounded.abs() <= 2e19
    and exact.abs() <= 2e19
    and exact.abs() <= 1.0001 * length + 1e-43
    and is_near(rounded, exact, 3.6e-7 * length + 1e-41)
}

proof fn sum_error(rounded: Vector, exact: Vec3<F64>, length: Vec3<F64>) {
  require is_product(rounded.x, exact.x, length.x),
    is_product(rounded.y, exact.y, length.y),
    is_product(rounded.z, exact.z, length.z)
  claim is_dot(
    rounded.x + rounded.y + rounded.z,
    exact.x + exact.y + exact.z,
    length.x + length.y + length.z,
  ) by {
    cases rounded.x >= 0.0, rounded.y >= 0.0, rounded.z >= 0.0
  }
}

spec fn is_margin(rounded: F32, length: F64) -> Bool {
  0.0 <= rounded <= 1e19 and 9e-7 * length - 1e-44 <= F64(rounded) <= 1e-6 * length + 1e-44
}

proof fn margin_error(offset: Vector, exact: Vec3<F64>) {
  require is_offset(offset.x, exact.x), is_offset(offset.y, exact.y), is_offset(offset.z, exact.z)
  claim is_margin(
    (offset.x.abs() + offset.y.abs() + offset.z.abs()) * margin,
    exact.x.abs() + exact.y.abs() + exact.z.abs(),
  )

  length_error(offset.x, exact.x)
  length_error(offset.y, exact.y)
  length_error(offset.z, exact.z)
}

proof fn length_error(offset: F32, exact: F64) {
  require is_offset(offset, exact)
  claim 0.999 * exact.abs() - 2e-44 <= F64(offset.abs()) <= 1.001 * exact.abs() + 2e-44 by {
    cases offset >= 0.0, exact >= 0.0, F64(offset) >= exact
  }
}

proof fn margin_decides(
  dot: F32,
  exact: F64,
  length: F64,
  extra: F32,
  radius: F32,
  camera_depth: F32,
) {
  require is_dot(dot, exact, length), is_margin(extra, length), 0.0 <= radius <= 1e18
  require padded(camera_depth) >= -F32.max_value()

  spec is_admitted = dot + padded(camera_depth) >= -(radius + extra)
  spec gap = -(exact + F64(camera_depth)) - F64(radius)
  claim if gap <= 1e-8 * (length + F64(radius)) + 1e-40 { is_admitted }
  claim if gap >= 5e-6 * (length + F64(radius)) + 1e-37 { not is_admitted }

  if camera_depth.abs() <= 1e20 {
    depth = F64(camera_depth)
    prove depth + 8e-7 * depth.abs() + 1e-38
        <= F64(padded(camera_depth))
        <= depth + 1.1e-6 * depth.abs() + 2e-38 by {
      cases camera_depth >= 0.0
    }

    prove if gap <= 1e-8 * (length + F64(radius)) + 1e-40 { is_admitted }
    prove if gap >= 5e-6 * (length + F64(radius)) + 1e-37 { not is_admitted } by {
      cases camera_depth >= 0.0, dot >= 0.0, exact >= 0.0
    }
  } else if camera_depth > 0.0 {
    prove is_admitted and gap < 0.0
  } else {
    prove camera_depth >= -F32.max_value()
    prove not is_admitted and gap > 1e19
  }
}

pub proof fn estimate_agrees(plane: Plane, offset: Vector, radius: F32, error: F32) {
  require offset.x.abs() <= 3e18, offset.y.abs() <= 3e18, offset.z.abs() <= 3e18
  require 0.0 <= radius <= 1e18, estimate_error(offset, radius) <= error <= 1e19

  spec lead = plane.estimate(offset, radius)
  spec is_admitted = plane.admits(offset, reach(offset, radius))
  claim if is_admitted { lead >= -plane.camera_depth - error }
  claim is_admitted or lead <= -plane.camera_depth + error

  normal = plane.normal
  dot = normal.x * offset.x + normal.y * offset.y + normal.z * offset.z
  length = offset.x.abs() + offset.y.abs() + offset.z.abs()
  fused_error(normal, offset, radius)
  error_decides(lead, dot, length, radius, plane.camera_depth, error)
}

spec fn is_lead(lead: F32, dot: F32, length: F32, radius: F32) -> Bool {
  0.0 <= length <= 1e19
    and dot.abs() <= 2e19
    and lead.abs() <= 2e19
    and F64(dot).abs() <= 1.001 * F64(length) + 1e-43
    and is_near(lead, F64(dot) + F64(radius), 5e-7 * (F64(length) + F64(radius)) + 1e-42)
}

proof fn fused_error(normal: Vector, offset: Vector, radius: F32) {
  require normal.x.abs() <= 1.0, normal.y.abs() <= 1.0, normal.z.abs() <= 1.0
  require offset.x.abs() <= 3e18,
    offset.y.abs() <= 3e18,
    offset.z.abs() <= 3e18,
    0.0 <= radius <= 1e18
  claim is_lead(
    normal.x.mul_add(offset.x, normal.y.mul_add(offset.y, normal.z.mul_add(offset.z, radius))),
    normal.x * offset.x + normal.y * offset.y + normal.z * offset.z,
    offset.x.abs() + offset.y.abs() + offset.z.abs(),
    radius,
  )
}

proof fn error_decides(
  lead: F32,
  dot: F32,
  length: F32,
  radius: F32,
  camera_depth: F32,
  error: F32,
) {
  require is_lead(lead, dot, length, radius),
    0.0 <= radius <= 1e18,
    camera_depth >= -F32.max_value()
  require (length + radius) * (4.0 * margin) + F32.smallest_normal() <= error <= 1e19

  spec is_admitted = dot + camera_depth >= -(radius + length * margin)
  claim if is_admitted { lead >= -camera_depth - error }
  claim is_admitted or lead <= -camera_depth + error

  if camera_depth.abs() <= 1e20 {
    prove if is_admitted { lead >= -camera_depth - error } by {
      cases camera_depth >= 0.0, dot >= 0.0
    }

    prove is_admitted or lead <= -camera_depth + error by { cases camera_depth >= 0.0, dot >= 0.0 }
  } else if camera_depth > 0.0 {
    prove is_admitted and lead >= -camera_depth - error
  } else {
    prove not is_admitted and lead <= -camera_depth + error
  }
}

pub proof fn masking(planes: PlaneSet) {
  claim every i in 0..64 {
    has_bit(planes & all_planes, i) == (i < plane_count and has_bit(planes, i))
  } by bits
}

pub proof fn margins_grow(offset: Vector, farther: Vector, radius: F32, larger: F32) {
  require offset.x.abs() <= farther.x.abs() <= 3e18,
    offset.y.abs() <= farther.y.abs() <= 3e18,
    offset.z.abs() <= farther.z.abs() <= 3e18
  require 0.0 <= radius <= larger <= 1e18
  claim 0.0 <= reach(offset, radius) <= reach(farther, larger)
  claim estimate_error(offset, radius) <= estimate_error(farther, larger) <= 1e19

  prove 0.0
    <= offset.x.abs() + offset.y.abs() + offset.z.abs()
    <= farther.x.abs() + farther.y.abs() + farther.z.abs()
    <= 1e19
}

proof fn depth_is_a_number(plane: Plane, offset: Vector) {
  require offset.x.abs() <= 2.1e18, offset.y.abs() <= 2.1e18, offset.z.abs() <= 2.1e18
  claim not plane.depth(offset).is_nan()

  lead = plane.normal.x * offset.x + plane.normal.y * offset.y + plane.normal.z * offset.z
  prove lead.abs() <= 1e19
  sum_is_a_number(lead, plane.camera_depth)
}

proof fn sum_is_a_number(lead: F32, camera_depth: F32) {
  require lead.abs() <= 1e19, camera_depth >= -F32.max_value()
  claim not (lead + camera_depth).is_nan()
}

proof fn least_decides(a: F32, b: F32, limit: F32) {
  require not a.is_nan(), not b.is_nan()
  claim not smaller(a, b).is_nan() and (smaller(a, b) >= limit) == (a >= limit and b >= limit)
}
