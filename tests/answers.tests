// A view's objects and levels, in an order that tests can compare.
import vectors { vec3 }
import visibility { Id, Level, Scene, Sphere, View, Visible }

pub fn culled(scene: Scene, view: View) -> List<(Id, Level)> {
  var visible = Visible()
  scene.cull(view, edit visible)
  List.filled_by(visible.ids.size, i => (visible.ids[i], visible.levels[i])).sorted()
}

// The plain version, which tests one sphere at a time.
pub fn plainly_culled(spheres: Map<Id, Sphere>, view: View) -> List<(Id, Level)> {
  var found = List<(Id, Level)>()
  for id, sphere in spheres {
    if view.may_show(sphere) { found.push((id, view.level_of(sphere))) }
  }

  found.sorted()
}

// Numbers the spheres from 0.
fn numbered(spheres: [Sphere]) -> Map<Id, Sphere> {
  Map.of_pairs(List.filled_by(spheres.size, i => (Id(i), spheres[i])))
}

// What a cull returns from a new scene of these spheres, which has to be what the plain version
// does.
pub fn answer(spheres: [Sphere], view: View) -> List<(Id, Level)> {
  var scene = Scene()
  for i, sphere in spheres { scene.put(Id(i), sphere) }
  found = culled(scene, view)
  expect found == plainly_culled(numbered(spheres), view)
  scene.regroup()
  expect culled(scene, view) == found
  found
}

pub fn sphere_at(x: F32, y: F32, z: F32, radius: F32) -> Sphere { Sphere(vec3(x, y, z), radius) }
