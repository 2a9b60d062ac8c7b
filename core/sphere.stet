// Points and bounding spheres.
import vectors { Vec3, vec3 }

pub type Vector = Vec3<F32>

// The largest coordinate or radius. Much beyond it, a squared distance would overflow an F32.
pub const max_length: F32 = 1e18

// A NaN isn't in range.
pub fn is_in_range(point: Vector) -> Bool {
  claim result == [point.x, point.y, point.z].all(at => -1e18 <= at <= 1e18)

  point.x.abs() <= max_length and point.y.abs() <= max_length and point.z.abs() <= max_length
}

// A sphere that encloses an object. A radius of 0 makes it a point.
pub type Sphere { pub readonly center: Vector, pub readonly radius: F32 }
  claim is_in_range(@center) and 0.0 <= @radius <= max_length

pub Sphere is Equal

pub type BadSphere = center | radius

pub BadSphere is Shown {
  fn text(self) -> Text {
    match self {
      :center => "a sphere's coordinates must be from -1e18 to 1e18"
      :radius => "a sphere's radius must be from 0 to 1e18"
    }
  }
}

pub fn Sphere.new(center: Vector, radius: F32) -> Sphere fails BadSphere {
  claim succeeds == (is_in_range(center) and 0.0 <= radius <= max_length)
  claim if succeeds { result.center == center and result.radius == radius }

  // A game makes a sphere for each move, so two tests pass all but the very largest.
  if center.dot(center) + radius * radius <= 1e35 and radius >= 0.0 {
    return Sphere { center, radius }
  }

  if not is_in_range(center) { fail :center }
  if not 0.0 <= radius <= max_length { fail :radius }
  Sphere { center, radius }
}

// A Sphere as it's stored. The compiler can load a run of these as vectors, but it would read a
// record inside a record one number at a time.
internal type Packed {
  pub readonly x: F32,
  pub readonly y: F32,
  pub readonly z: F32,
  pub readonly radius: F32,
}
  claim is_in_range(vec3(@x, @y, @z)) and 0.0 <= @radius <= max_length

// Fills a place that no object is using.
internal const placeholder = Packed { x: 0.0, y: 0.0, z: 0.0, radius: 0.0 }

internal inline fn Sphere.pack(self) -> Packed {
  Packed { x: @center.x, y: @center.y, z: @center.z, radius: @radius }
}

internal inline fn Packed.center(self) -> Vector { vec3(@x, @y, @z) }

internal inline fn Packed.unpack(self) -> Sphere { Sphere { center: @center(), radius: @radius } }
