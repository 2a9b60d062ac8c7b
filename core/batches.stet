// Stores objects in batches of 64, and keeps a box around each batch.
part proofs/batches

import masks
import ./batch
import ./bounds { Bounds, Survey }
import ./detail { Level }
import ./grouping { Regions }
import ./mask { Mask, all_lanes, each_lane, first_lanes, lanes }
import ./proofs/order { is_reordered }
import ./sphere { Packed, placeholder }
import ./view { View }
import ./visible as visibles { Id, Visible, lanes_of }

// A group is the batches whose boxes are tested together.
const group_size = bounds.width
const group_slots = group_size * lanes

pub type Batches {
  // An object's "slot" is its position in these two lists. It keeps it until the next regroup. A
  // sphere's numbers are together, so that moving it touches one cache line.
  pub readonly spheres: List<Packed> = [],
  pub readonly ids: List<Id> = [],
  // The lanes of each batch that hold an object.
  pub readonly used: List<Mask> = [],
  // A box around each batch, and one around each group. Both lists are padded with empty ones to
  // fill a survey. Boxes grow as objects move, and a regroup makes them tight again.
  boxes: List<Bounds> = [],
  group_boxes: List<Bounds> = [],
  // A regroup can cut `spheres` and `ids` short and keep their memory. This is the longest that
  // it has found them since they last gave it back.
  most_slots: Size = 0,
}
  claim @ids.size == @spheres.size and @used.size * lanes <= @spheres.size
  claim @used.size <= @boxes.size <= @group_boxes.size * group_size
  claim are_boxed(@spheres, @used, @boxes, lanes)
  claim are_boxed(@spheres, @used, @group_boxes, group_slots)

// Whether this slot holds an object.
pub spec fn Batches.has(self, slot: Int) -> Bool { is_used(@used, slot) }

pub spec fn Batches.holds(self, id: Id, sphere: Packed) -> Bool {
  is_stored(@spheres, @ids, @used, id, sphere)
}

pub spec fn Batches.has_no_id_twice(self) -> Bool { are_distinct(@ids, @used) }

// Whether a slot is as it was before.
pub spec fn Batches.keeps(self, before: Batches, slot: Int) -> Bool {
  if before.has(slot) {
    @has(slot)
      and @ids[slot] == before.ids[slot]
      and identical(@spheres[slot], before.spheres[slot])
  } else {
    not @has(slot)
  }
}

// Whether a cull should return the object in this slot.
pub spec fn Batches.picks(self, view: View, hidden: [Size], slot: Int) -> Bool {
  @has(slot) and view.shows(@spheres[slot]) and not hidden.any(other => other == slot)
}

// The first `count` in `visible` are those that it should return from the slots before `end`.
pub spec fn Batches.are_picks(
  self,
  view: View,
  hidden: [Size],
  visible: Visible,
  count: Int,
  end: Int,
) -> Bool {
  0 <= count <= visible.ids.size
    and (every i in 0..count {
      any slot in 0..end {
        @picks(view, hidden, slot)
          and visible.ids[i] == @ids[slot]
          and visible.levels[i] == view.level(@spheres[slot])
      }
    })
    and (every slot in 0..end {
      if @picks(view, hidden, slot) {
        any i in 0..count { visible.ids[i] == @ids[slot] }
      }
    })
    and every i in 0..count {
      every j in 0..i { visible.ids[i] != visible.ids[j] }
    }
}

pub fn Batches.new() -> Batches { Batches {} }

pub fn Batches.count(self) -> Size { @used.size }

// This is always true. A loop that asks first needs no guards on its boxes.
pub inline fn Batches.has_every_box(self) -> Bool {
  @spheres.size <= @boxes.size * lanes and @boxes.size <= @group_boxes.size * group_size
}

pub fn Batches.is_full(self, index: Size) -> Bool { @used[index] == all_lanes }

pub fn Batches.add_empty(edit self) {
  claim every slot: Size { @keeps(old self, slot) }

  @grow_to(@count() + 1)
}

fn Batches.grow_to(edit self, count: Size) {
  claim every slot: Size { @keeps(old self, slot) }
  claim @used.size == max(count, old @used.size) and @boxes.size >= count.round_up(group_size)
  claim identical(@spheres[..old @spheres.size], old @spheres) and @ids[..old @ids.size] == old @ids

  @spheres.grow_to(count * lanes, placeholder)
  @ids.grow_to(count * lanes, 0)
  @used.grow_to(count, 0)
  @boxes.grow_to(count.round_up(group_size), bounds.empty)
  @group_boxes.grow_to((@boxes.size / group_size).round_up(bounds.width), bounds.empty)
}

// Adds an object to the batch with this index, and returns its slot.
pub inline fn Batches.add(edit self, index: Size, id: Id, sphere: Packed) -> Size {
  require not @is_full(index)
  claim not (old self).has(result) and @has(result)
  claim @ids[result] == id and identical(@spheres[result], sphere)
  claim every slot: Size { slot == result or @keeps(old self, slot) }

  lane = masks.first_set_bit(~@used[index])
  slot = index * lanes + lane
  @move(slot, sphere)
  @ids[slot] = id
  @used[index] |= Mask(1) << lane
  slot
}

pub inline fn Batches.move(edit self, slot: Size, sphere: Packed) {
  claim identical(@spheres, (old @spheres).with_item_at(slot, sphere))
  claim @ids == old @ids and @used == old @used
  claim @boxes[slot / lanes].holds(sphere) and @group_boxes[slot / group_slots].holds(sphere)

  @spheres.prefetch(slot)  // Stores wait their turn, but this doesn't.
  @spheres[slot] = sphere
  @boxes[slot / lanes].include(sphere)
  @group_boxes[slot / group_slots].include(sphere)
}

// This leaves a gap. Filling it with an object from elsewhere would stretch the batch's box.
pub fn Batches.remove(edit self, slot: Size) {
  claim not @has(slot)
  claim every other: Size { other == slot or @keeps(old self, other) }

  index = slot / lanes
  @used[index] &= ~(Mask(1) << (slot % lanes))
  if @used[index] == 0 {
    @boxes[index] = bounds.empty
    @group_boxes[index / group_size] =
      bounds.around_boxes(@boxes.chunk(index / group_size, group_size))
  }
}

// Gathers neighbors into the same batches, which changes their slots, and leaves `spare` lanes free
// in each. It works in place.
pub fn Batches.regroup(edit self, spare: Size) -> Regions {
  proved require lanes - spare >= grouping.sample_size, @has_no_id_twice()
  claim @has_no_id_twice()
  claim every id: Id {
    every sphere: Packed { @holds(id, sphere) == (old self).holds(id, sphere) }
  }

  size = close_gaps(edit @spheres, edit @ids, @used)
  batch_size = lanes - spare
  spec (closed_spheres, closed_ids) = (@spheres[..size], @ids[..size])
  regions = grouping.arrange(edit @spheres[..size], edit @ids[..size], batch_size)
  spec (spheres, ids) = (@spheres[..size], @ids[..size])
  proof reordering(spheres, ids, closed_spheres, closed_ids)

  most_slots = max(@most_slots, @spheres.size)
  self = Batches { spheres: @spheres.take(), ids: @ids.take(), most_slots }
  @spheres.truncate(size)
  @ids.truncate(size)
  @grow_to(regions.count())
  if size <= most_slots / 2 {
    @spheres.shrink_to_fit()
    @ids.shrink_to_fit()
    @most_slots = 0
  }

  spread(edit @spheres, edit @ids, edit @used, edit @boxes, size, batch_size)
  proof spreading(@spheres, @ids, @used, spheres, ids, batch_size)

  for group in 0..@used.size.ceil_div(group_size) {
    invariant every index in 0..group * group_size {
      index < @boxes.size and @group_boxes[index / group_size].covers(@boxes[index])
    }

    @group_boxes[group] = bounds.around_boxes(@boxes.chunk(group, group_size))
  }

  regions
}

// Moves all the objects to the front, and returns how many there are.
fn close_gaps(edit spheres: [Packed], edit ids: [Id], used: [Mask]) -> Size {
  proved require ids.size == spheres.size,
    used.size * lanes <= spheres.size,
    are_distinct(ids, used)
  claim result <= spheres.size and ids[..result].all_distinct(id => id)
  claim every id: Id {
    every sphere: Packed {
      is_listed(spheres[..result], ids[..result], id, sphere)
        == is_stored(old spheres, old ids, used, id, sphere)
    }
  }

  var size: Size = 0
  for index, mask in used {
    invariant is_closed(spheres, ids, old spheres, old ids, used, size, index * lanes)

    if mask == all_lanes and size == index * lanes {
      proof closing_full(spheres, ids, old spheres, old ids, used, index)
      size += lanes
      continue
    }

    each_lane(mask, lane => {
      invariant is_closed(spheres, ids, old spheres, old ids, used, size, index * lanes + lane)

      (spheres[size], ids[size]) = (spheres[index * lanes + lane], ids[index * lanes + lane])
      size += 1
    })
  }

  size
}

// Deals the first `size` objects out to the batches, `batch_size` to each, and boxes them.
fn spread(
  edit spheres: [Packed],
  edit ids: [Id],
  edit used: [Mask],
  edit boxes: [Bounds],
  size: Size,
  batch_size: Size,
) {
  proved require 0 < batch_size <= lanes, used.size == size.ceil_div(batch_size)
  proved require ids.size == spheres.size,
    size <= used.size * lanes <= spheres.size,
    used.size <= boxes.size
  claim is_spread(spheres, ids, used, (old spheres)[..size], (old ids)[..size], batch_size, 0)
  claim are_boxed(spheres, used, boxes, lanes)

  for index in reverse 0..used.size {
    invariant is_spread(
      spheres,
      ids,
      used,
      (old spheres)[..size],
      (old ids)[..size],
      batch_size,
      index,
    )
    invariant every i in 0..min(index * batch_size, size) {
      identical(spheres[i], (old spheres)[i]) and ids[i] == (old ids)[i]
    }

    (from, to) = (index * batch_size, index * lanes)
    members = min(size - from, batch_size)
    if from != to {
      spheres.copy_items(from, to, members)
      ids.copy_items(from, to, members)
    }

    used[index] = first_lanes(members)
    boxes[index] = bounds.around(spheres[to..to + members])
  }
}

// Replaces what's in `visible` with the objects that may be in view, and their levels. It leaves
// out the few in the `hidden` slots.
pub fn Batches.cull(self, view: View, hidden: [Size], edit visible: Visible) {
  proved require @has_no_id_twice()
  claim @are_picks(view, hidden, visible, visible.ids.size, @ids.size)

  var found: Size = 0, groups = Survey(), members = Survey(), levels = [Level(0); lanes]
  for row in 0..@group_boxes.size.ceil_div(bounds.width) {
    invariant @are_picks(view, hidden, visible, found, row * bounds.width * group_slots)

    groups.run(@group_boxes.chunk(row, bounds.width), view.checks(), view)
    prove @is_surveyed(groups, view, row * bounds.width, group_slots)

    each_lane(groups.reached, k => {
      invariant @are_picks(
        view,
        hidden,
        visible,
        found,
        (row * bounds.width + min(k, bounds.width)) * group_slots,
      )

      group = row * bounds.width + k
      members.run(@boxes.chunk(group, group_size), groups.outlook(k).checks, view)
      prove @is_surveyed(members, view, group * group_size, lanes)

      visible.grow_to(found + members.reached.count_ones() * lanes)
      hidden_lanes = lanes_in_group(hidden, group)
      each_lane(members.reached, member => {
        invariant @are_picks(
          view,
          hidden,
          visible,
          found,
          (group * group_size + min(member, group_size)) * lanes,
        )

        index = group * group_size + member
        shown = @used[index] & ~hidden_lanes[member]
        spheres = @spheres.chunk(index, lanes)
        kept = batch.cull(spheres, shown, members.outlook(member), view, edit levels)
        prove @are_lanes_picked(view, hidden, index, kept, levels)

        spec (before, found_before) = (visible, found)
        if kept != 0 {
          found = visible.write_lanes(found, kept, @ids.chunk(index, lanes), levels)
        }

        proof appending(
          self, view, hidden, before, found_before, visible, found, index, kept, levels,
        )
      })
    })
  }

  visible.truncate(found)
}

// For each batch of a group, its lanes that are among these slots.
inline fn lanes_in_group(slots: [Size], group: Size) -> [Mask; group_size] {
  claim are_lanes_of(result, slots, group)

  var by_member = [Mask(0); group_size]
  for slot in slots {
    index = slot / lanes
    if index / group_size == group { by_member[index % group_size] |= Mask(1) << (slot % lanes) }
  }

  by_member
}
