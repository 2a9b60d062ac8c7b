// The sample scene: a field of asteroids, 4 km across and 1 km thick, and a flight through it.
import math { tau }
import random { Rng }
import vectors { Vec3, vec3 }
import visibility { Camera, Id, OrthographicCamera, Scene, Sphere }

pub const object_count = 100_000
pub const frame_count = 1000

// Where the fog ends, in a flight that has any.
pub const draw_distance: F32 = 1200.0

pub fn asteroids(count: Size = object_count) -> List<Sphere> {
  var rng = random.new(1)
  List.filled_by(count, _ => any_asteroid(edit rng))
}

// Radii run from half a meter to 20 m, and most are small.
pub fn any_asteroid(edit rng: Rng) -> Sphere {
  place = vec3(rng.float() - 0.5, rng.float() - 0.5, rng.float() - 0.5)
  radius = 0.5 * F64(40.0).pow(rng.float().powi(2))
  Sphere(place.times(vec3(4000.0, 1000.0, 4000.0)).to_f32(), F32(radius))
}

// Each sphere's id is its index.
pub fn scene_of(spheres: [Sphere]) -> Scene {
  var scene = Scene()
  for i, sphere in spheres { scene.put(Id(i), sphere) }
  scene
}

// The camera flies a figure of eight. It looks where it's going, and banks from side to side.
pub fn camera_at(frame: Int) -> Camera {
  angle = tau * F64(frame) / F64(frame_count)
  forward = (path(angle + 0.001) - path(angle)).normalize() else panic("the camera never stops")
  sky = vec3(0.0, 1.0, 0.0)
  Camera {
    position: path(angle).to_f32(),
    forward: forward.to_f32(),
    up: (sky + sky.cross(forward) * (0.5 * angle.sin())).to_f32(),
    field_of_view: F32(60.0).to_radians(),
    aspect: 16.0 / 9.0,
    near: 0.1,
    far: 1200.0,
  }
}

// The sun follows the camera.
pub fn sun_at(frame: Int) -> OrthographicCamera { overhead_sun(camera_at(frame).position) }

// It shines straight down on a square 400 m wide, from as high up as the world goes.
pub fn overhead_sun(position: Vec3<F32>) -> OrthographicCamera {
  OrthographicCamera {
    position,
    forward: vec3(0.0, -1.0, 0.0),
    up: vec3(0.0, 0.0, -1.0),
    left: -200.0,
    right: 200.0,
    bottom: -200.0,
    top: 200.0,
    near: -F32.infinity(),
    far: 200.0,
  }
}

fn path(angle: F64) -> Vec3<F64> {
  vec3(1400.0 * angle.sin(), 200.0 * (3.0 * angle).sin(), 900.0 * (2.0 * angle).sin())
}
