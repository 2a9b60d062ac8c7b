// A camera that's ready to test spheres, and the plain test of one sphere at a time.
part proofs/view

import ./camera as cameras { BadCamera, BadLens, Camera, OffCenterCamera, OrthographicCamera }
import ./detail { BadCutoffs, Boundary, Level, max_cutoffs, wide_squared_distance }
import ./draw_distance as draw_distances { BadDrawDistance }
import ./frustum { Face, Plane, PlaneSet, all_planes, plane_count }
import ./sphere { Packed, Sphere, Vector, is_in_range }

// Levels go by the distance from a view's eye.
internal type Eye =
  // It's at the view's position, so a cull can use the same offsets for planes and for levels. This
  // repeats the position, so that `level_of` finds either kind of eye in the same place.
  | own(Vector)
  // It's where the lender's eye is.
  | borrowed(Vector)
  // The levels come from an orthographic lens, so distance makes no difference.
  | absent

internal inline fn Eye.position(self) -> Vector? {
  match self {
    :own(point) | :borrowed(point) => point
    :absent => none
  }
}

// A cull relies on the boundaries being in order, to skip those that a whole batch is past.
pub type View {
  internal readonly position: Vector,
  internal readonly planes: [Plane; plane_count],
  // It's measured from the position, and is infinite if there's none.
  internal readonly draw_distance: F32,
  internal readonly eye: Eye,
  internal readonly boundaries: List<Boundary>,
}
  where boundaries.size <= max_cutoffs,
    every i in 1..boundaries.size { boundaries[i - 1].factor <= boundaries[i].factor }
  claim is_in_range(@position) and detail.is_eye(@eye.position()) and @draw_distance > 0.0
  claim if @eye is :own(point) { identical(point, @position) }

const default_cutoffs: [F32] = [0.2, 0.05, 0.01]

// Each cutoff is a share of the screen's height, and the largest comes first. An object loses one
// level of detail for each cutoff that it appears smaller than.
pub fn View.new(camera: Camera, cutoffs: [F32] = default_cutoffs) -> View
    fails BadCamera | BadCutoffs {
  claim if succeeds { result.level_count() == cutoffs.size + 1 }
  claim if succeeds {
    result.keeps_to(frustum.centered_faces(camera), camera.position)
  }

  claim if succeeds { identical(result.eye.position(), some(camera.position)) }

  cameras.check_centered(camera)
  faces = frustum.centered_faces(camera)
  half_height = cameras.centered_half_height(camera)
  View.of(camera.position, faces, cutoffs, half_height, eye: :own(camera.position))
}

pub fn View.off_center(camera: OffCenterCamera, cutoffs: [F32] = default_cutoffs) -> View
    fails BadCamera | BadLens | BadCutoffs {
  claim if succeeds { result.level_count() == cutoffs.size + 1 }
  claim if succeeds {
    result.keeps_to(frustum.off_center_faces(camera), camera.position)
  }

  claim if succeeds { identical(result.eye.position(), some(camera.position)) }

  cameras.check_off_center(camera)
  faces = frustum.off_center_faces(camera)
  half_height = cameras.off_center_half_height(camera)
  View.of(camera.position, faces, cutoffs, half_height, eye: :own(camera.position))
}

pub fn View.orthographic(camera: OrthographicCamera, cutoffs: [F32] = default_cutoffs) -> View
    fails BadCamera | BadLens | BadCutoffs {
  claim if succeeds { result.level_count() == cutoffs.size + 1 }
  claim if succeeds {
    result.keeps_to(frustum.orthographic_faces(camera), camera.position)
  }

  // Where a sphere is makes no difference to its level.
  claim if succeeds {
    every a: Sphere {
      every b: Sphere {
        if identical(a.radius, b.radius) { result.level_of(a) == result.level_of(b) }
      }
    }
  }

  cameras.check_orthographic(camera)
  faces = frustum.orthographic_faces(camera)
  half_height = cameras.orthographic_half_height(camera)
  View.of(camera.position, faces, cutoffs, half_height, eye: :absent)
}

fn View.of(
  position: Vector,
  faces: [Face; plane_count],
  cutoffs: [F32],
  half_height: F64,
  eye: Eye,
) -> View fails BadCutoffs {
  proved require is_in_range(position), eye is :absent or identical(eye, :own(position))
  claim if succeeds {
    result.level_count() == cutoffs.size + 1 and result.keeps_to(faces, position)
  }

  claim if succeeds { identical(result.eye, eye) }

  prove every sphere: Sphere { draw_distances.admits(position, F32.infinity(), sphere) } by {
    draw_distances.infinity_admits_all(position, sphere)
  }

  // allow(slow-guard): the boundaries' order is checked once for each view, and there are few.
  View {
    position,
    planes: frustum.planes(faces, proof_only(position)),
    draw_distance: F32.infinity(),
    eye,
    boundaries: detail.boundaries(cutoffs, half_height),
  }
}

// The view is at this position, and has no draw distance. Rounding never drops a sphere that
// reaches the inner side of all six faces, and never keeps one that's clearly beyond any of them.
spec fn View.keeps_to(self, faces: [Face; plane_count], position: Vector) -> Bool {
  identical(@position, position)
    and @draw_distance == F32.infinity()
    and (every sphere: Sphere {
      if faces.all(face => face.is_reached(position, sphere)) { @may_show(sphere) }
    })
    and every sphere: Sphere {
      if faces.any(face => face.is_clearly_missed(position, sphere)) { not @may_show(sphere) }
    }
}

// A view that picks the same objects as this one, and gives each the level that the lender gives
// it, even if the lender can't see it.
pub fn View.with_levels_of(self, lender: View) -> View {
  claim every sphere: Sphere { result.may_show(sphere) == @may_show(sphere) }
  claim every sphere: Sphere { result.level_of(sphere) == lender.level_of(sphere) }
  claim result.level_count() == lender.level_count()
  claim identical(result.eye.position(), lender.eye.position())
  claim identical(result.position, @position) and identical(result.planes, @planes)

  View {
    position: @position,
    planes: @planes,
    draw_distance: @draw_distance,
    eye: if lender.eye.position() is some(point) { :borrowed(point) } else { :absent },
    boundaries: lender.boundaries,
  }
}

// The same view, but ending at this distance from its position in every direction, in place of any
// draw distance that it had. Infinity means none.
pub fn View.with_draw_distance(self, draw_distance: F32) -> View fails BadDrawDistance {
  claim succeeds == (draw_distance > 0.0)

  // It keeps what the six planes keep and the new draw distance reaches, and no more.
  claim if succeeds {
    every sphere: Sphere {
      if @is_inside_planes(sphere) and draw_distances.is_reached(@position, draw_distance, sphere) {
        result.may_show(sphere)
      }
    }
  }

  claim if succeeds {
    every sphere: Sphere {
      if not @is_inside_planes(sphere)
          or draw_distances.is_clearly_missed(@position, draw_distance, sphere) {
        not result.may_show(sphere)
      }
    }
  }

  claim if succeeds {
    every sphere: Sphere { result.level_of(sphere) == @level_of(sphere) }
  }

  claim if succeeds { identical(result, View { ..self, draw_distance }) }

  if not draw_distance > 0.0 { fail BadDrawDistance {} }
  prove every sphere: Sphere {
    if draw_distances.admits(@position, draw_distance, sphere) {
      not draw_distances.is_clearly_missed(@position, draw_distance, sphere)
    } else {
      not draw_distances.is_reached(@position, draw_distance, sphere)
    }
  } by {
    draw_distances.margin_covers_rounding(@position, draw_distance, sphere)
  }

  View { ..self, draw_distance }
}

spec fn View.is_inside_planes(self, sphere: Sphere) -> Bool {
  every plane in @planes { plane.shows(@position, sphere) }
}

// The checks that some spheres still have to pass. A box that's wholly inside a plane, or wholly
// within the draw distance, saves its spheres that check.
internal data Checks { planes: PlaneSet, has_draw_distance: Bool }

// The checks that a cull begins with.
internal fn View.checks(self) -> Checks {
  claim result.planes <= all_planes and every sphere: Packed { @admits_apart_from(result, sphere) }

  prove every sphere: Packed {
    draw_distances.admits(@position, F32.infinity(), sphere.unpack())
  } by {
    draw_distances.infinity_admits_all(@position, sphere.unpack())
  }

  Checks { planes: all_planes, has_draw_distance: @draw_distance < F32.infinity() }
}

pub fn View.level_count(self) -> Int { @boundaries.size + 1 }

// True if the sphere reaches into the view, and for some spheres just outside its edges and
// corners.
pub inline fn View.may_show(self, sphere: Sphere) -> Bool {
  claim result
    == (@is_inside_planes(sphere) and draw_distances.admits(@position, @draw_distance, sphere))

  offset = sphere.center - @position
  frustum.all_admit(@planes, offset, frustum.reach(offset, sphere.radius))
    and draw_distances.admits_quickly(@position, @draw_distance, sphere)
}

// The detail that a sphere deserves, whether or not it's in view.
pub fn View.level_of(self, sphere: Sphere) -> Level {
  claim result < @level_count()

  detail.level(@boundaries, @eye.position(), sphere.center, sphere.radius)
}

// Distances that are closer than this are told apart by an exact sum, which is only tested.
// With no eye, it holds wherever the two spheres are.
pub proof fn nearer_never_gets_less_detail(view: View, nearer: Sphere, farther: Sphere) {
  require identical(nearer.radius, farther.radius)
  require if view.eye.position() is some(eye) {
    detail.clearly_over(wide_squared_distance(eye, nearer.center))
      <= detail.clearly_under(wide_squared_distance(eye, farther.center))
  }

  claim view.level_of(nearer) <= view.level_of(farther)
}
