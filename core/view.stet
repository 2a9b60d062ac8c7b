// A camera that's ready to test spheres, and the plain test of one sphere at a time.
part proofs/view

import ./camera as cameras { BadCamera, Camera }
import ./detail { BadCutoffs, Boundary, Level, max_cutoffs, wide_squared_distance }
import ./frustum { Plane, PlaneSet }
import ./sphere { Packed, Sphere, Vector, is_in_range }

// A cull relies on the boundaries being in order, to skip those that a whole batch is past.
pub type View {
  internal readonly position: Vector,
  internal readonly planes: [Plane; 6],
  // Levels go by the distance from here.
  internal readonly eye: Vector,
  // The eye is at the position, so a cull can use the same offsets for planes and for levels.
  internal readonly has_own_eye: Bool,
  internal readonly boundaries: List<Boundary>,
}
  where boundaries.size <= max_cutoffs,
    every i in 1..boundaries.size { boundaries[i - 1].factor <= boundaries[i].factor }
  claim is_in_range(@position) and is_in_range(@eye)
  claim if @has_own_eye { identical(@eye, @position) }

// Each cutoff is a share of the screen's height, and the largest comes first. An object loses one
// level of detail for each cutoff that it appears smaller than.
pub fn View.new(camera: Camera, cutoffs: [F32] = [0.2, 0.05, 0.01]) -> View
    fails BadCamera | BadCutoffs {
  claim if succeeds { result.level_count() == cutoffs.size + 1 }

  // Rounding never drops a sphere that reaches the inner side of all six faces, and never keeps one
  // that's clearly beyond any of them.
  claim if succeeds {
    every sphere: Sphere {
      if frustum.faces(camera).all(face => face.is_reached(camera.position, sphere)) {
        result.may_show(sphere)
      }
    }
  }

  claim if succeeds {
    every sphere: Sphere {
      if frustum.faces(camera).any(face => face.is_clearly_missed(camera.position, sphere)) {
        not result.may_show(sphere)
      }
    }
  }

  cameras.check(camera)

  // allow(slow-guard): the boundaries' order is checked once for each view, and there are few.
  View {
    position: camera.position,
    planes: frustum.planes(camera),
    eye: camera.position,
    has_own_eye: true,
    boundaries: detail.boundaries(cutoffs, cameras.half_height(camera)),
  }
}

// A view that picks the same objects as this one, and gives each the level that the lender gives
// it, even if the lender can't see it.
pub fn View.with_levels_of(self, lender: View) -> View {
  claim every sphere: Sphere { result.may_show(sphere) == @may_show(sphere) }
  claim every sphere: Sphere { result.level_of(sphere) == lender.level_of(sphere) }
  claim result.level_count() == lender.level_count()

  View {
    position: @position,
    planes: @planes,
    eye: lender.eye,
    has_own_eye: false,
    boundaries: lender.boundaries,
  }
}

pub fn View.level_count(self) -> Int { @boundaries.size + 1 }

// True if the sphere reaches into the view, and for some spheres just outside its edges and
// corners.
pub fn View.may_show(self, sphere: Sphere) -> Bool {
  claim result == every plane in @planes { plane.shows(@position, sphere) }

  offset = sphere.center - @position
  reach = frustum.reach(offset, sphere.radius)
  @planes.all(plane => plane.admits(offset, reach))
}

// The detail that a sphere deserves, whether or not it's in view.
pub fn View.level_of(self, sphere: Sphere) -> Level {
  claim result < @level_count()

  detail.level(@boundaries, @eye, sphere.center, sphere.radius)
}

// Distances that are closer than this are told apart by an exact sum, which is only tested.
pub proof fn nearer_never_gets_less_detail(view: View, nearer: Sphere, farther: Sphere) {
  require identical(nearer.radius, farther.radius)
  require detail.clearly_over(wide_squared_distance(view.eye, nearer.center))
    <= detail.clearly_under(wide_squared_distance(view.eye, farther.center))

  claim view.level_of(nearer) <= view.level_of(farther)
}
