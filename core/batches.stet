// Stores objects in batches of 64, and keeps a box around each batch.
import masks
import ./batch { Batch }
import ./bounds { Bounds }
import ./mask { Mask, all_lanes, each_lane, first_lanes, lanes }
import ./sphere { Sphere, placeholder }
import ./view { View }
import ./visible { Id, Visible }

pub type Batches {
  // An object's "slot" is its position in these two lists. It keeps it until the next regroup.
  pub readonly spheres: List<Sphere>,
  pub readonly ids: List<Id>,
  // The lanes of each batch that hold an object.
  pub readonly used: List<Mask>,
  // Boxes grow as objects move, and a regroup makes them tight again.
  bounds: List<Bounds>,
}

pub fn Batches.new() -> Batches { Batches { spheres: [], ids: [], used: [], bounds: [] } }

pub fn Batches.count(self) -> Size { @used.size }

pub fn Batches.is_full(self, batch: Size) -> Bool { @used[batch] == all_lanes }

pub fn Batches.add_empty(edit self) {
  batch = @count()
  @spheres.grow_by(lanes, placeholder)
  @ids.grow_by(lanes, 0)
  @used.push(0)
  if batch % lanes == 0 { @bounds.push(Bounds()) }
  @bounds[batch / lanes].clear(batch % lanes)
}

// Returns the new object's slot.
pub inline fn Batches.add(edit self, batch: Size, id: Id, sphere: Sphere) -> Size {
  require not @is_full(batch)

  lane = masks.first_set_bit(~@used[batch])
  slot = batch * lanes + lane
  @used[batch] |= Mask(1) << lane
  @ids[slot] = id
  @move(slot, sphere)
  slot
}

pub inline fn Batches.move(edit self, slot: Size, sphere: Sphere) {
  @spheres[slot] = sphere
  @bounds[slot / lanes / lanes].include(slot / lanes % lanes, sphere)
}

// This leaves a gap. Filling it with an object from elsewhere would stretch the batch's box.
pub fn Batches.remove(edit self, slot: Size) {
  batch = slot / lanes
  @used[batch] &= ~(Mask(1) << (slot % lanes))
  if @used[batch] == 0 { @bounds[batch / lanes].clear(batch % lanes) }
}

pub fn Batches.cull(self, view: View, edit visible: Visible) {
  for group, bounds in @bounds {
    survey = bounds.survey(first_lanes(@count() - group * lanes), view)
    each_lane(survey.reached, lane => {
      index = group * lanes + lane
      batch = Batch { spheres: @spheres.chunk(index, lanes), ids: @ids.chunk(index, lanes) }
      batch.cull(@used[index], survey.is_inside(lane), view, edit visible)
    })
  }
}
