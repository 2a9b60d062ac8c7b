// How a game describes its camera.
import math { pi }
import vectors { Vec3, vec3 }
import ./sphere { Vector, is_in_range }

// A perspective camera. It suits left-handed and right-handed worlds alike.
pub data Camera {
  position: Vector,
  // The direction that it looks in, of any length but 0.
  forward: Vector,
  // Which way is up on the screen. It needn't be at right angles to `forward`.
  up: Vector = vec3(0.0, 1.0, 0.0),
  // The angle from the bottom of the screen to the top, in radians.
  field_of_view: F32,
  // The screen's width over its height.
  aspect: F32,
  // Where the view begins and ends along `forward`. `far` may be infinite.
  near: F32,
  far: F32,
}

// Names the field of a Camera that's wrong.
pub type BadCamera = position | forward | up | field_of_view | aspect | near | far

pub BadCamera is Shown {
  fn text(self) -> Text {
    match self {
      :position => "a camera's coordinates must be from -1e18 to 1e18"
      :forward => "a camera's forward must be finite, and not zero"
      :up => "a camera's up must be finite, and neither zero nor parallel to its forward"
      :field_of_view => "a camera's field of view must be over 0 and under pi radians"
      :aspect => "a camera's aspect must be finite and over 0"
      :near => "a camera's near must be finite and at least 0"
      :far => "a camera's far must be over its near"
    }
  }
}

// Fails unless the camera's position and lens make sense. `axes` checks its directions.
pub fn check(camera: Camera) fails BadCamera {
  if not is_in_range(camera.position) { fail :position }
  if not 0.0 < camera.field_of_view < pi { fail :field_of_view }
  if not 0.0 < camera.aspect < F32.infinity() { fail :aspect }
  if not 0.0 <= camera.near < F32.infinity() { fail :near }
  if not camera.far > camera.near { fail :far }
}

// Three unit vectors at right angles.
pub data Axes { right: Vec3<F64>, up: Vec3<F64>, forward: Vec3<F64> }

pub fn axes(camera: Camera) -> Axes fails BadCamera {
  forward = camera.forward.to_f64().normalize() else fail :forward

  // A product of two F32s is exact in an F64. So crossing the vectors as they were given, and not
  // their unit vectors, stays accurate even when they're almost parallel.
  right = camera.forward.to_f64().cross(camera.up.to_f64()).normalize() else fail :up
  Axes { right, up: right.cross(forward), forward }
}

// Half the height of the view, one unit ahead of the camera.
pub fn half_height(camera: Camera) -> F64 { (F64(camera.field_of_view) / 2.0).tan() }
