// How a game describes its camera.
import math { pi }
import vectors { Vec3, vec3 }
import ./sphere { Vector, is_in_range, max_length }

// A centered perspective camera. It suits left-handed and right-handed worlds alike.
pub data Camera {
  position: Vector,
  // The direction that it looks in, of any length but 0.
  forward: Vector,
  // Which way is up on the screen. It needn't be at right angles to `forward`.
  up: Vector = vec3(0.0, 1.0, 0.0),
  // The angle from the bottom of the screen to the top, in radians.
  field_of_view: F32,
  // The screen's width over its height.
  aspect: F32,
  // Where the view begins and ends along `forward`. `far` may be infinite.
  near: F32,
  far: F32,
}

// Looking along -z with +y up, right is +x in a right-handed world, and -x in a left-handed one.
pub type Handedness = right_handed | left_handed

// A perspective camera whose edges are given one by one, as a headset reports them for an eye. Its
// other fields are as in a Camera.
pub data OffCenterCamera {
  position: Vector,
  forward: Vector,
  up: Vector = vec3(0.0, 1.0, 0.0),
  handedness: Handedness = :right_handed,
  // Angles from `forward`, in radians. Leftward and downward are negative.
  left: F32,
  right: F32,
  bottom: F32,
  top: F32,
  near: F32,
  far: F32,
}

// A camera whose view is a box, as for a sun's shadow map or a flat game. Its position and
// directions are as in a Camera.
pub data OrthographicCamera {
  position: Vector,
  forward: Vector,
  up: Vector = vec3(0.0, 1.0, 0.0),
  handedness: Handedness = :right_handed,
  // Distances from the position. Leftward and downward are negative.
  left: F32,
  right: F32,
  bottom: F32,
  top: F32,
  // Where the box begins and ends along `forward`. Either may be negative or infinite.
  near: F32,
  far: F32,
}

// Names the field of a Camera that's wrong. The other cameras use it where their rule is the same.
pub type BadCamera = position | forward | up | field_of_view | aspect | near | far

pub BadCamera is Shown {
  fn text(self) -> Text {
    match self {
      :position => "a camera's coordinates must be from -1e18 to 1e18"
      :forward => "a camera's forward must be finite, and not zero"
      :up => "a camera's up must be finite, and neither zero nor parallel to its forward"
      :field_of_view => "a camera's field of view must be over 0 and under pi radians"
      :aspect => "a camera's aspect must be finite and over 0"
      :near => "a camera's near must be finite and at least 0"
      :far => "a camera's far must be over its near"
    }
  }
}

pub type Edge = left | right | bottom | top

// Names what's wrong with a lens that has four edges.
pub type BadLens = angle(Edge) | distance(Edge) | left_and_right | bottom_and_top | box_near

pub BadLens is Shown {
  fn text(self) -> Text {
    match self {
      :angle(edge) => "an off-center camera's {edge.name} must be over -pi/2 and under pi/2 radians"
      :distance(edge) => "an orthographic camera's {edge.name} must be from -1e18 to 1e18"
      :left_and_right => "a camera's left must be under its right"
      :bottom_and_top => "a camera's bottom must be under its top"
      :box_near => "an orthographic camera's near must be finite, or minus infinity"
    }
  }
}

// Each of these three fails unless the camera's position and lens make sense. `axes` checks its
// directions.
pub fn check_centered(camera: Camera) fails BadCamera {
  check_position(camera.position)
  if not 0.0 < camera.field_of_view < pi { fail :field_of_view }
  if not 0.0 < camera.aspect < F32.infinity() { fail :aspect }
  check_perspective_depths(camera.near, camera.far)
}

pub fn check_off_center(camera: OffCenterCamera) fails BadCamera | BadLens {
  check_position(camera.position)
  check_edges([camera.left, camera.right, camera.bottom, camera.top], (edge, angle) => {
    if not angle.abs() < pi / 2.0 { fail BadLens.angle(edge) }
  })

  check_perspective_depths(camera.near, camera.far)
}

pub fn check_orthographic(camera: OrthographicCamera) fails BadCamera | BadLens {
  check_position(camera.position)
  check_edges([camera.left, camera.right, camera.bottom, camera.top], (edge, distance) => {
    if not distance.abs() <= max_length { fail BadLens.distance(edge) }
  })

  if not camera.near < F32.infinity() { fail :box_near }
  if not camera.far > camera.near { fail :far }
}

fn check_position(position: Vector) fails BadCamera {
  if not is_in_range(position) { fail :position }
}

// Takes a number for each Edge, and the lens's own check of one of them.
fn check_edges(edges: [F32; 4], check_one: fn(Edge, F32) fails BadLens) fails BadLens {
  for i, edge in Edge.all { check_one(edge, edges[i]) }

  [left, right, bottom, top] = edges
  if left >= right { fail :left_and_right }
  if bottom >= top { fail :bottom_and_top }
}

// A perspective view can't begin behind its camera.
fn check_perspective_depths(near: F32, far: F32) fails BadCamera {
  if not 0.0 <= near < F32.infinity() { fail :near }
  if not far > near { fail :far }
}

// Three unit vectors at right angles.
pub data Axes { right: Vec3<F64>, up: Vec3<F64>, forward: Vec3<F64> }

pub fn axes(ahead: Vector, up: Vector, handedness: Handedness = :right_handed) -> Axes
    fails BadCamera {
  forward = ahead.to_f64().normalize() else fail :forward

  // A product of two F32s is exact in an F64. So crossing the vectors as they were given, and not
  // their unit vectors, stays accurate even when they're almost parallel.
  right = ahead.to_f64().cross(up.to_f64()).normalize() else fail :up
  Axes {
    right: if handedness is :left_handed { -right } else { right },
    up: right.cross(forward),
    forward,
  }
}

// Half the height of the view, one unit ahead of the camera.
pub fn centered_half_height(camera: Camera) -> F64 { (F64(camera.field_of_view) / 2.0).tan() }

pub fn off_center_half_height(camera: OffCenterCamera) -> F64 {
  (F64(camera.top).tan() - F64(camera.bottom).tan()) / 2.0
}

pub fn orthographic_half_height(camera: OrthographicCamera) -> F64 {
  (F64(camera.top) - F64(camera.bottom)) / 2.0
}
