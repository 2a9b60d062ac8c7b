// Scenes whose every cull is checked against the plain test.
import vectors { vec3 }
import visibility { Id, Scene, Sphere, View, Visible }
import ./compare { Answer }

// A Scene, and a Map of what it should hold. One Visible serves all of its culls, as in a game.
pub data CheckedScene {
  scene: Scene = Scene(),
  model: Map<Id, Sphere> = Map(),
  visible: Visible = Visible(),
}

pub fn CheckedScene.new() -> CheckedScene { CheckedScene {} }

// Numbers the spheres from 0.
pub fn CheckedScene.of(spheres: [Sphere]) -> CheckedScene {
  var checked = CheckedScene()
  for i, sphere in spheres { checked.put(Id(i), sphere) }
  checked
}

pub fn CheckedScene.put(edit self, id: Id, sphere: Sphere) {
  @model[id] = sphere
  @scene.put(id, sphere)
}

pub fn CheckedScene.remove(edit self, id: Id) {
  @model.swap_remove(id)
  @scene.remove(id)
}

pub fn CheckedScene.size(self) -> Size { @scene.size() }

pub fn CheckedScene.regroup(edit self) { @scene.regroup() }

// What a cull returns, which has to be what the plain test picks.
pub fn CheckedScene.check_cull(edit self, view: View) -> ignorable Answer {
  expect compare.cull(@scene, @objects(), view, edit @visible) == none
  compare.answer_in(@visible)
}

// The scene has to hold just the Map's objects.
pub fn CheckedScene.check_contents(self) { expect compare.contents(@scene, @objects()) == none }

// The same for its size and a few ids, which needn't be in the Map.
pub fn CheckedScene.check_ids(self, ids: [Id]) {
  expect @size() == @model.size and ids.all(id => @scene.get(id) == @model.get(id))
}

fn CheckedScene.objects(self) -> List<(Id, Sphere)> { @model.map((id, sphere) => (id, sphere)) }

// What a cull returns from a new scene of these spheres, both before and after a regroup.
pub fn answer(spheres: [Sphere], view: View) -> Answer {
  var scene = CheckedScene.of(spheres)
  scene.check_cull(view)
  scene.regroup()
  scene.check_cull(view)
}

pub fn sphere_at(x: F32, y: F32, z: F32, radius: F32) -> Sphere { Sphere(vec3(x, y, z), radius) }
