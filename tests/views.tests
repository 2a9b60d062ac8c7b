// Cameras and views that several files of tests use.
import random { Rng }
import visibility { Camera, OffCenterCamera, OrthographicCamera, View }
import ./geometry {
  any_camera, any_direction, any_magnitude, any_off_center, any_orthographic, simple_camera,
}

// It's at the origin and looks along -z, with a field of view of 90 degrees.
pub const player = Camera { ..simple_camera, aspect: 1.0, near: 0.1, far: 1000.0 }

// A view through any lens, from somewhere near the origin, which sees a few hundred units at most.
pub fn any_view(edit rng: Rng) -> View {
  position = (any_direction(edit rng) * any_magnitude(edit rng, -2.0, 3.0)).to_f32()
  cutoffs = List.filled_by(rng.below(7), i => F32(0.5 * F64(0.3).powi(i)))
  (near, far) = (F32(rng.below(20)), [F32(300.0), F32.infinity()][rng.below(2)])
  match rng.below(3) {
    0 => View(Camera { ..any_camera(edit rng), position, near, far }, cutoffs)
    1 => View.off_center(
      OffCenterCamera { ..any_off_center(edit rng), position, near, far },
      cutoffs,
    )
    else => {
      (left, bottom) = (F32(rng.between(-200, 50)), F32(rng.between(-200, 50)))
      (right, top) = (left + F32(rng.between(1, 400)), bottom + F32(rng.between(1, 400)))
      camera = OrthographicCamera {
        ..any_orthographic(edit rng),
        position,
        left,
        right,
        bottom,
        top,
        near: -far,
        far,
      }

      View.orthographic(camera, cutoffs)
    }
  }
}

// The words that a call fails with.
pub fn refusal<T, E: Shown>(make: fn() -> T fails E) -> Text {
  _ = make() catch e { return "{e}" }
  "accepted"
}
