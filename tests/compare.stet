// Compares a Scene with the objects that it should hold, and a cull with the plain test.
//
// This isn't a .tests file, so that the programs in test/ can use it too.
import visibility { Id, Level, Scene, Sphere, View, Visible }

// A view's objects and their levels, in order of id.
pub type Answer = List<(Id, Level)>

pub type Mismatch = size(Size) | sphere(Id) | missed(Id, Level) | extra(Id, Level) | repeated

pub Mismatch is Shown {
  fn text(self) -> Text {
    match self {
      :size(size) => "the scene's size is wrongly {size}"
      :sphere(id) => "the scene is wrong about id {id}"
      :missed(id, level) => "a cull didn't return id {id} at level {level}"
      :extra(id, level) => "a cull wrongly returned id {id} at level {level}"
      :repeated => "a cull returned an object twice"
    }
  }
}

// Gives each sphere its index as an id.
pub fn numbered(spheres: [Sphere]) -> List<(Id, Sphere)> {
  List.filled_by(spheres.size, i => (Id(i), spheres[i]))
}

// Returns none if the scene holds just these objects.
pub fn contents(scene: Scene, objects: [(Id, Sphere)]) -> Mismatch? {
  if scene.size() != objects.size { return :size(scene.size()) }
  for (id, sphere) in objects {
    if scene.get(id) != sphere { return :sphere(id) }
  }

  none
}

// Culls the scene into `visible`, and returns none if that's just what the plain test picks from
// these objects.
pub fn cull(scene: Scene, objects: [(Id, Sphere)], view: View, edit visible: Visible) -> Mismatch? {
  var expected = Answer()
  for (id, sphere) in objects {
    if view.may_show(sphere) { expected.push((id, view.level_of(sphere))) }
  }

  scene.cull(view, edit visible)
  found = answer_in(visible)
  if found == by_id(expected) { none } else { difference(Set.of(found), Set.of(expected)) }
}

pub fn answer_in(visible: Visible) -> Answer {
  by_id(List.filled_by(visible.ids.size, i => (visible.ids[i], visible.levels[i])))
}

fn by_id(take answer: Answer) -> Answer {
  answer.sort_by_int(((id, _)) => id)
  answer
}

fn difference(found: Set<(Id, Level)>, expected: Set<(Id, Level)>) -> Mismatch {
  for (id, level) in expected.difference(found) { return :missed(id, level) }
  for (id, level) in found.difference(expected) { return :extra(id, level) }
  :repeated
}
