// Finds where each id's object is stored, almost always with one read of four bytes.
import ./visible { Id }

// An id's low bits pick an entry. That leaves the entry's own low bits free for the slot, and its
// high bits are the id's. So ids that a game counts out in order take four bytes each, and only
// collide once they're far apart.
pub type Slots {
  // The low bits. An id whose entry would be past the end of the list doesn't have one.
  mask: u32,
  entries: List<u32>,
  // The ids whose entry was taken, or whose slot doesn't fit in one.
  others: Map<Id, Size>,
}

// This matches no id, since a slot has to be under the mask.
const vacant = u32.max_value()

// With this many entries for each slot, about one random id in ten is among the `others`.
const entries_per_slot = 4

pub fn Slots.new() -> Slots { Slots { mask: 0, entries: [], others: Map() } }

// A table for about this many slots. Growing it bit by bit would leave its smaller copies behind in
// the heap, so this reserves enough for ids in a row, and half as many fresh ones.
pub fn Slots.for_count(count: Size) -> Slots {
  var slots = Slots { mask: mask_for(count), entries: [], others: Map() }
  slots.entries.reserve_exact(count + count / 2)
  slots
}

pub inline fn Slots.find(self, id: Id) -> Size? { @find_in_entries(id) else @others.get(id) }

// Says that this id will be looked up soon.
pub inline fn Slots.prefetch(self, id: Id) { @entries.prefetch(id & @mask) }

// This is quicker, and misses the few ids that have no entry.
pub inline fn Slots.find_in_entries(self, id: Id) -> Size? {
  slot = (try @entries.get(id & @mask)) ^ (id & ~@mask)
  if slot < @mask { Size(slot) } else { none }
}

// The id mustn't have a slot already.
pub inline fn Slots.add(edit self, id: Id, slot: Size) {
  at = Size(id & @mask)
  if at >= @entries.size { @entries.grow_to((at | 63) + 1, vacant) }
  if @entries[at] == vacant and slot < @mask {
    @entries[at] = (id & ~@mask) | u32(slot)
  } else {
    @others[id] = slot
  }
}

// Returns the slot that the id had.
pub fn Slots.remove(edit self, id: Id) -> ignorable Size? {
  slot = @find_in_entries(id) else return @others.swap_remove(id)
  @entries[id & @mask] = vacant
  slot
}

// Keeps collisions rare while there are up to `count` slots. It only affects speed.
pub fn Slots.make_room(edit self, count: Size) {
  if mask_for(count) <= @mask { return }

  // An id moves only to an entry with the same low bits as before, which no other id can have.
  narrow = replace(edit @mask, mask_for(count))
  for at in 0..@entries.size {
    entry = @entries[at]
    if entry != vacant and entry > narrow {
      @entries[at] = vacant
      @add((entry & ~narrow) | u32(at), entry & narrow)
    }
  }

  for id, slot in replace(edit @others, Map()) { @add(id, slot) }
}

fn mask_for(count: Size) -> u32 {
  u32((1 << min((count * entries_per_slot).bit_width(), 32)) - 1)
}
