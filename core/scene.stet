// The bounding spheres of a world's objects.
import ./batch { Batch }
import ./bounds { Bounds }
import ./grouping
import ./mask { each_lane, first_lanes, lanes }
import ./slots { Slots }
import ./sphere { Sphere, placeholder }
import ./view { View }
import ./visible { Id, Visible }

// Holds one sphere for each object, under the game's own id for it.
pub type Scene {
  count: Size,
  // An object's "slot" is its position in these lists, which always hold whole batches.
  spheres: List<Sphere>,
  ids: List<Id>,
  slots: Slots,
  // A box for each batch. Boxes grow as objects move, and `regroup` makes them tight again.
  bounds: List<Bounds>,
}

pub fn Scene.new() -> Scene {
  tested claim every id: Id { result.get(id) is none }

  Scene { count: 0, spheres: [], ids: [], slots: Slots(), bounds: [] }
}

pub fn Scene.size(self) -> Size { @count }

pub fn Scene.get(self, id: Id) -> Sphere? { @spheres[try @slots.find(id)] }

// Adds an object, or moves and resizes the one that has this id.
pub fn Scene.put(edit self, id: Id, sphere: Sphere) {
  @store(@slots.find(id) else @add(id), sphere)
}

// Does nothing if no object has this id.
pub fn Scene.remove(edit self, id: Id) {
  slot = @slots.remove(id) else return
  @count -= 1
  if slot < @count {
    // The last object takes its slot.
    @ids[slot] = @ids[@count]
    @slots.remove(@ids[slot])
    @slots.add(@ids[slot], slot)
    @store(slot, @spheres[@count])
  }

  @spheres.truncate(@count.round_up(lanes))
  @ids.truncate(@spheres.size)
  @bounds.truncate(@count.ceil_div(lanes * lanes))
}

// Gathers neighbors into the same batches, so that `cull` can skip most of the world. Call it after
// loading, and again once many objects have come, gone or moved far. It changes how fast `cull` is
// and the order of its answer, but never which objects or levels it picks.
pub fn Scene.regroup(edit self) {
  var objects = List.filled_by(@count, slot => (@ids[slot], @spheres[slot]))
  grouping.arrange(edit objects)
  @slots.reset(@count)
  @count = 0
  @spheres.clear()
  @ids.clear()
  @bounds.clear()
  for (id, sphere) in objects { @store(@add(id), sphere) }
}

inline fn Scene.store(edit self, slot: Size, sphere: Sphere) {
  @spheres[slot] = sphere
  @bounds[slot / lanes / lanes].include(slot / lanes % lanes, sphere)
}

// Gives a new object a slot.
fn Scene.add(edit self, id: Id) -> Size {
  slot = @count
  if slot == @spheres.size { @add_batch() }
  @count += 1
  @ids[slot] = id
  @slots.add(id, slot)
  slot
}

fn Scene.add_batch(edit self) {
  index = @spheres.size / lanes
  @spheres.grow_by(lanes, placeholder)
  @ids.grow_by(lanes, 0)
  @slots.make_room(@spheres.size)
  if index % lanes == 0 { @bounds.push(Bounds()) }
  @bounds[index / lanes].clear(index % lanes)
}

// Replaces what's in `visible` with the objects that may be in view, and their levels.
pub fn Scene.cull(self, view: View, edit visible: Visible) {
  visible.clear()
  for group, bounds in @bounds {
    survey = bounds.survey(first_lanes(@spheres.size / lanes - group * lanes), view)
    each_lane(survey.reached, lane => {
      index = group * lanes + lane
      batch = Batch { spheres: @spheres.chunk(index, lanes), ids: @ids.chunk(index, lanes) }
      batch.cull(first_lanes(@count - index * lanes), survey.is_inside(lane), view, edit visible)
    })
  }
}
