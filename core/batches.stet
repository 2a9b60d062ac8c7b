// Stores objects in batches of 64, and keeps a box around each batch.
import masks
import ./batch
import ./bounds { Bounds, Survey }
import ./detail { Level }
import ./frustum { all_planes }
import ./grouping { Regions }
import ./mask { Mask, all_lanes, each_lane, first_lanes, lanes }
import ./sphere { Packed, placeholder }
import ./view { View }
import ./visible { Id, Visible }

// A group is the batches whose boxes are tested together.
const group_size = bounds.width

pub type Batches {
  // An object's "slot" is its position in these two lists. It keeps it until the next regroup. A
  // sphere's numbers are together, so that moving it touches one cache line.
  pub readonly spheres: List<Packed> = [],
  pub readonly ids: List<Id> = [],
  // The lanes of each batch that hold an object.
  pub readonly used: List<Mask> = [],
  // A box around each batch, and one around each group. Both lists are padded with empty ones to
  // fill a survey. Boxes grow as objects move, and a regroup makes them tight again.
  boxes: List<Bounds> = [],
  group_boxes: List<Bounds> = [],
}

pub fn Batches.new() -> Batches { Batches {} }

pub fn Batches.count(self) -> Size { @used.size }

// This is always true. A loop that asks first needs no guards on its boxes.
pub inline fn Batches.has_every_box(self) -> Bool {
  @spheres.size <= @boxes.size * lanes and @boxes.size <= @group_boxes.size * group_size
}

pub fn Batches.is_full(self, index: Size) -> Bool { @used[index] == all_lanes }

pub fn Batches.add_empty(edit self) { @grow_to(@count() + 1) }

fn Batches.grow_to(edit self, count: Size) {
  @spheres.grow_to(count * lanes, placeholder)
  @ids.grow_to(count * lanes, 0)
  @used.grow_to(count, 0)
  @boxes.grow_to(count.round_up(group_size), bounds.empty)
  @group_boxes.grow_to((@boxes.size / group_size).round_up(bounds.width), bounds.empty)
}

// Adds an object to the batch with this index, and returns its slot.
pub inline fn Batches.add(edit self, index: Size, id: Id, sphere: Packed) -> Size {
  require not @is_full(index)

  lane = masks.first_set_bit(~@used[index])
  slot = index * lanes + lane
  @used[index] |= Mask(1) << lane
  @ids[slot] = id
  @move(slot, sphere)
  slot
}

pub inline fn Batches.move(edit self, slot: Size, sphere: Packed) {
  @spheres.prefetch(slot)  // Stores wait their turn, but this doesn't.
  @spheres[slot] = sphere
  @boxes[slot / lanes].include(sphere)
  @group_boxes[slot / (lanes * group_size)].include(sphere)
}

// This leaves a gap. Filling it with an object from elsewhere would stretch the batch's box.
pub fn Batches.remove(edit self, slot: Size) {
  index = slot / lanes
  @used[index] &= ~(Mask(1) << (slot % lanes))
  if @used[index] == 0 {
    @boxes[index] = bounds.empty
    @fit_group_box(index / group_size)
  }
}

// Gathers neighbors into the same batches, which changes their slots, and leaves `spare` lanes free
// in each. It works in place.
pub fn Batches.regroup(edit self, spare: Size) -> Regions {
  size = @close_gaps()
  batch_size = lanes - spare
  regions = grouping.arrange(edit @spheres[..size], edit @ids[..size], batch_size)

  has_shrunk = regions.count() < @count() / 2
  self = Batches { spheres: @spheres.take(), ids: @ids.take() }
  @spheres.truncate(size)
  @ids.truncate(size)
  @grow_to(regions.count())
  if has_shrunk {
    @spheres.shrink_to_fit()
    @ids.shrink_to_fit()
  }

  for index in reverse 0..regions.count() {
    (from, to) = (index * batch_size, index * lanes)
    members = min(size - from, batch_size)
    if from != to {
      @spheres.copy_items(from, to, members)
      @ids.copy_items(from, to, members)
    }

    @used[index] = first_lanes(members)
    @boxes[index] = bounds.around(@spheres[to..to + members])
  }

  for group in 0..@boxes.size / group_size { @fit_group_box(group) }
  regions
}

// Moves all the objects to the front, and returns how many there are. It leaves `used` out of date.
fn Batches.close_gaps(edit self) -> Size {
  var size: Size = 0
  for index, used in @used {
    if used == all_lanes and size == index * lanes {
      size += lanes
      continue
    }

    each_lane(used, lane => {
      (@spheres[size], @ids[size]) = (@spheres[index * lanes + lane], @ids[index * lanes + lane])
      size += 1
    })
  }

  size
}

simd fn Batches.fit_group_box(edit self, group: Size) {
  var around = bounds.empty
  for box in @boxes.chunk(group, group_size) { around.merge(box) }
  @group_boxes[group] = around
}

// Replaces what's in `visible` with the objects that may be in view, and their levels. It leaves
// out the few in the `hidden` slots.
pub fn Batches.cull(self, view: View, hidden: [Size], edit visible: Visible) {
  var found: Size = 0, groups = Survey(), members = Survey(), levels = [Level(0); lanes]
  for first in 0..@group_boxes.size by bounds.width {
    groups.run(@group_boxes[first..first + bounds.width], all_planes, view)
    each_lane(groups.reached, k => {
      group = first + k
      members.run(@boxes.chunk(group, group_size), groups.outlook(k).planes, view)
      visible.grow_to(found + members.reached.count_ones() * lanes)
      hidden_lanes = lanes_in_group(hidden, group)
      each_lane(members.reached, member => {
        index = group * group_size + member
        shown = @used[index] & ~hidden_lanes[member]
        spheres = @spheres.chunk(index, lanes)
        kept = batch.cull(spheres, shown, members.outlook(member), view, edit levels)
        if kept != 0 {
          found = visible.write_lanes(found, kept, @ids.chunk(index, lanes), levels)
        }
      })
    })
  }

  visible.truncate(found)
}

// For each batch of a group, its lanes that are among these slots.
inline fn lanes_in_group(slots: [Size], group: Size) -> [Mask; group_size] {
  var by_member = [Mask(0); group_size]
  for slot in slots {
    index = slot / lanes
    if index / group_size == group { by_member[index % group_size] |= Mask(1) << (slot % lanes) }
  }

  by_member
}
