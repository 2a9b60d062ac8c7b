// The plain version's answers, in the terms that the proofs of the vector code use.
part of view

internal spec fn View.plane_shows(self, plane: Int, sphere: Packed) -> Bool {
  0 <= plane < plane_count and @planes[plane].shows(@position, sphere.unpack())
}

internal spec fn View.draw_distance_shows(self, sphere: Packed) -> Bool {
  draw_distances.admits(@position, @draw_distance, sphere.unpack())
}

internal spec fn View.shows(self, sphere: Packed) -> Bool {
  (every i in 0..plane_count { @plane_shows(i, sphere) }) and @draw_distance_shows(sphere)
}

// The sphere passes every check that isn't among these.
internal spec fn View.admits_apart_from(self, checks: Checks, sphere: Packed) -> Bool {
  (every i in 0..plane_count { has_bit(checks.planes, i) or @plane_shows(i, sphere) })
    and (checks.has_draw_distance or @draw_distance_shows(sphere))
}

internal spec fn View.is_past(self, boundary: Int, sphere: Packed) -> Bool {
  0 <= boundary < @boundaries.size
    and detail.appears_beyond(
      @eye.position(),
      sphere.center(),
      @boundaries[boundary].limit(sphere.radius),
    )
}

// How many of the first `count` boundaries a sphere is past.
internal spec fn View.level_among(self, count: Int, sphere: Packed) -> Int {
  claim 0 <= result <= max(count, 0)

  if count <= 0 {
    0
  } else {
    @level_among(count - 1, sphere) + Int(@is_past(count - 1, sphere))
  }
}

internal spec fn View.level(self, sphere: Packed) -> Int { @level_among(@boundaries.size, sphere) }

internal proof fn View.counts_each_boundary(self, count: Int, sphere: Packed) {
  require 0 <= count, every i in 0..count { @is_past(i, sphere) }
  claim @level_among(count, sphere) == count
}

internal proof fn View.is_plain(self, sphere: Packed) {
  claim @shows(sphere) == @may_show(sphere.unpack())
  claim @level(sphere) == @level_of(sphere.unpack())
}

internal proof fn View.has_boundaries_in_order(self, i: Int, j: Int) {
  require 0 <= i <= j < @boundaries.size
  decreases j - i
  claim @boundaries[i].factor <= @boundaries[j].factor

  if i < j { @has_boundaries_in_order(i, j - 1) }
}
