// The bounding spheres of a world's objects.
import ./batch { Batch }
import ./bounds { Bounds }
import ./grouping
import ./mask { each_lane, first_lanes, lanes }
import ./sphere { Sphere }
import ./view { View }
import ./visible { Id, Visible }

// Holds one sphere for each object, under the game's own id for it.
pub type Scene {
  // An object's "slot" is its position in this map.
  spheres: Map<Id, Sphere>,
  // The same objects in the same order, so only the last batch has lanes that aren't in use.
  batches: List<Batch>,
  // A box for each batch. Boxes grow as objects move, and `regroup` makes them tight again.
  bounds: List<Bounds>,
}

pub fn Scene.new() -> Scene {
  claim every id: Id { result.get(id) is none }

  Scene { spheres: Map(), batches: [], bounds: [] }
}

pub fn Scene.size(self) -> Size { @spheres.size }

pub fn Scene.get(self, id: Id) -> Sphere? { @spheres.get(id) }

// Adds an object, or moves and resizes the one that has this id.
pub fn Scene.put(edit self, id: Id, sphere: Sphere) {
  claim identical(@get(id), some(sphere))
  claim every other: Id { other == id or identical(@get(other), (old self).get(other)) }

  slot = @spheres.position_or_insert(id, sphere)
  @spheres.value_at(slot) = sphere
  @copy_to_batch(slot)
}

// Does nothing if no object has this id.
pub fn Scene.remove(edit self, id: Id) {
  claim @get(id) is none
  claim every other: Id { other == id or identical(@get(other), (old self).get(other)) }

  slot = @spheres.position(id) else return
  @spheres.swap_remove(id)  // The last object takes its slot.
  if slot < @spheres.size { @copy_to_batch(slot) }
  @batches.truncate(@spheres.size.ceil_div(lanes))
  @bounds.truncate(@batches.size.ceil_div(lanes))
}

// Gathers neighbors into the same batches, so that `cull` can skip most of the world. Call it after
// loading, and again once many objects have come, gone or moved far. It changes how fast `cull` is
// and the order of its answer, but never which objects or levels it picks.
pub fn Scene.regroup(edit self) {
  var objects = replace(edit @spheres, Map()).into_list()
  grouping.arrange(edit objects)
  @spheres = Map.of_pairs(objects)
  @batches.clear()
  @bounds.clear()
  for slot in 0..@spheres.size { @copy_to_batch(slot) }
}

fn Scene.copy_to_batch(edit self, slot: Size) {
  require slot < @spheres.size

  index = slot / lanes
  if index == @batches.size { @add_batch() }
  sphere = @spheres.value_at(slot)
  @batches[index].set(slot % lanes, @spheres.key_at(slot), sphere)
  @bounds[index / lanes].include(index % lanes, sphere)
}

fn Scene.add_batch(edit self) {
  index = @batches.size
  @batches.push(Batch())
  if index % lanes == 0 { @bounds.push(Bounds()) }
  @bounds[index / lanes].clear(index % lanes)
}

// Replaces what's in `visible` with the objects that may be in view, and their levels.
pub fn Scene.cull(self, view: View, edit visible: Visible) {
  visible.clear()
  for group, bounds in @bounds {
    survey = bounds.survey(first_lanes(@batches.size - group * lanes), view)
    each_lane(survey.reached, lane => {
      index = group * lanes + lane
      used = first_lanes(@spheres.size - index * lanes)
      @batches[index].cull(used, survey.is_inside(lane), view, edit visible)
    })
  }
}
