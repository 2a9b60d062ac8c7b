// A camera that's ready to test spheres, and the plain test of one sphere at a time.
import ./camera as cameras { BadCamera, Camera }
import ./frustum { Plane }
import ./sphere { Sphere, Vector }

pub type View { internal readonly position: Vector, internal readonly planes: [Plane; 6] }

pub fn View.new(camera: Camera) -> View fails BadCamera {
  cameras.check(camera)
  View { position: camera.position, planes: frustum.planes(camera, cameras.axes(camera)) }
}

// True if the sphere reaches into the view, and for some spheres just outside its edges and
// corners.
pub fn View.may_show(self, sphere: Sphere) -> Bool {
  offset = sphere.center - @position
  reach = frustum.reach(offset, sphere.radius)
  @planes.all(plane => plane.admits(offset, reach))
}
