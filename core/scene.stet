// The bounding spheres of a world's objects.
import ./sphere { Sphere }
import ./view { View }
import ./visible { Id, Visible }

pub type Scene { spheres: Map<Id, Sphere> }

pub fn Scene.new() -> Scene {
  claim every id: Id { result.get(id) is none }

  Scene { spheres: Map() }
}

pub fn Scene.size(self) -> Size { @spheres.size }

pub fn Scene.get(self, id: Id) -> Sphere? { @spheres.get(id) }

// Adds an object, or moves and resizes the one that has this id.
pub fn Scene.put(edit self, id: Id, sphere: Sphere) {
  claim identical(@get(id), some(sphere))
  claim every other: Id { other == id or identical(@get(other), (old self).get(other)) }

  @spheres[id] = sphere
}

// Does nothing if no object has this id.
pub fn Scene.remove(edit self, id: Id) {
  claim @get(id) is none
  claim every other: Id { other == id or identical(@get(other), (old self).get(other)) }

  @spheres.swap_remove(id)
}

// Replaces what's in `visible` with the objects that may be in view, and their levels.
pub fn Scene.cull(self, view: View, edit visible: Visible) {
  visible.clear()
  for id, sphere in @spheres {
    if view.may_show(sphere) { visible.push(id, view.level_of(sphere)) }
  }
}
