// The bounding spheres of a world's objects.
import ./batches { Batches }
import ./grouping { Object }
import ./mask { each_lane, lanes }
import ./slots { Slots }
import ./sphere { Sphere }
import ./view { View }
import ./visible { Id, Visible }

// Holds one sphere for each object, under the game's own id for it.
pub type Scene {
  count: Size = 0,
  batches: Batches = Batches(),
  slots: Slots = Slots(),
  // The batches before this one hold neighbors. The rest are "loose", and take objects from
  // anywhere.
  first_loose: Size = 0,
  // The loose batches that aren't full.
  open: List<Size> = [],
}

pub fn Scene.new() -> Scene {
  tested claim every id: Id { result.get(id) is none }

  Scene {}
}

pub fn Scene.size(self) -> Size { @count }

pub fn Scene.get(self, id: Id) -> Sphere? { @batches.spheres[try @slots.find(id)].unpack() }

// Adds an object, or moves and resizes the one that has this id.
pub fn Scene.put(edit self, id: Id, sphere: Sphere) {
  if @slots.find(id) is some(slot) { @batches.move(slot, sphere.pack()) } else { @add(id, sphere) }
}

// Does nothing if no object has this id.
pub fn Scene.remove(edit self, id: Id) {
  slot = @slots.remove(id) else return
  batch = slot / lanes
  if batch >= @first_loose and @batches.is_full(batch) { @open.push(batch) }
  @batches.remove(slot)
  @count -= 1
}

// Gathers neighbors into the same batches, so that `cull` can skip most of the world. Call it after
// loading, and again once many objects have come, gone or moved far. It changes how fast `cull` is
// and the order of its answer, but never which objects or levels it picks.
pub fn Scene.regroup(edit self) {
  var objects = List<Object>()
  for batch, used in @batches.used {
    each_lane(used, lane => {
      objects.push(
        (@batches.ids[batch * lanes + lane], @batches.spheres[batch * lanes + lane].unpack())
      )
    })
  }

  grouping.arrange(edit objects)
  self = Scene()
  for (id, sphere) in objects { @add(id, sphere) }
  @first_loose = @batches.count()
  @open.clear()
}

// Replaces what's in `visible` with the objects that may be in view, and their levels.
pub fn Scene.cull(self, view: View, edit visible: Visible) { @batches.cull(view, edit visible) }

fn Scene.add(edit self, id: Id, sphere: Sphere) {
  batch = @open.last() else @open_a_batch()
  @slots.add(id, @batches.add(batch, id, sphere.pack()))
  if @batches.is_full(batch) { @open.pop() }
  @count += 1
}

fn Scene.open_a_batch(edit self) -> Size {
  batch = @batches.count()
  @batches.add_empty()
  @slots.make_room(@batches.count() * lanes)
  @open.push(batch)
  batch
}
