// Finds where each id's object is stored, almost always with one read of four bytes.
part proofs/slots

import ./visible { Id }

// An id's low bits pick an entry. That leaves the entry's own low bits free for the slot, and its
// high bits are the id's. So ids that a game counts out in order take four bytes each, and only
// collide once they're far apart.
pub type Slots {
  // The low bits. An id whose entry would be past the end of the list doesn't have one.
  mask: u32,
  entries: List<u32>,
  // The ids whose entry was taken, or whose slot doesn't fit in one.
  others: Map<Id, Size>,
}
  claim is_table(@entries, @mask)
  claim every id, _ in @others { slot_in(@entries, @mask, id) is none }

// This matches no id, since a slot has to be under the mask.
const vacant = u32.max_value()

// With this many entries for each slot, about one random id in ten is among the `others`.
const entries_per_slot = 4

pub fn Slots.new() -> Slots {
  claim every id: Id { result.find(id) is none }

  Slots { mask: 0, entries: [], others: Map() }
}

// A table for about this many slots. Growing it bit by bit would leave its smaller copies behind in
// the heap, so this reserves enough for ids in a row, and half as many fresh ones.
pub fn Slots.for_count(count: Size) -> Slots {
  claim every id: Id { result.find(id) is none }

  var slots = Slots { mask: mask_for(count), entries: [], others: Map() }
  slots.entries.reserve_exact(count + count / 2)
  slots
}

pub inline fn Slots.find(self, id: Id) -> Size? { @find_in_entries(id) else @others.get(id) }

// Says that this id will be looked up soon.
pub inline fn Slots.prefetch(self, id: Id) { @entries.prefetch(id & @mask) }

// This is quicker, and misses the few ids that have no entry.
pub inline fn Slots.find_in_entries(self, id: Id) -> Size? {
  claim result == slot_in(@entries, @mask, id)

  slot = (try @entries.get(id & @mask)) ^ (id & ~@mask)
  if slot < @mask { Size(slot) } else { none }
}

pub inline fn Slots.add(edit self, id: Id, slot: Size) {
  proved require @find(id) is none
  claim @find(id) == slot
  claim every other: Id { other == id or @find(other) == (old self).find(other) }

  at = make_entry(edit @entries, @mask, id)
  proof padding(@entries, old @entries, @mask)
  if @entries[at] == vacant and slot < @mask {
    proof filling(@entries, @mask, id, u32(slot))
    @entries[at] = (id & ~@mask) | u32(slot)
  } else {
    @others[id] = slot
  }
}

// Returns where the id's entry is, once the list is long enough to have it.
inline fn make_entry(edit entries: List<u32>, mask: u32, id: Id) -> Size {
  claim result == id & mask and result < entries.size and is_padded(entries, old entries)

  at = Size(id & mask)
  if at >= entries.size { entries.grow_to((at | 63) + 1, vacant) }
  at
}

// Returns the slot that the id had.
pub fn Slots.remove(edit self, id: Id) -> ignorable Size? {
  claim result == (old self).find(id) and @find(id) is none
  claim every other: Id { other == id or @find(other) == (old self).find(other) }

  slot = @find_in_entries(id) else return @others.swap_remove(id)
  proof vacating(@entries, @mask, id)
  @entries[id & @mask] = vacant
  slot
}

// Keeps collisions rare while there are up to `count` slots. It only affects speed.
pub fn Slots.make_room(edit self, count: Size) {
  claim every id: Id { @find(id) == (old self).find(id) }

  wide = mask_for(count)
  if wide <= @mask { return }

  widen(edit @entries, replace(edit @mask, wide), wide)
  others = replace(edit @others, Map())
  for id, slot in others {
    invariant every other: Id {
      @find(other) == if _rest.has(other) { none } else { (old self).find(other) }
    }

    @add(id, slot)
  }
}

// An id moves only to an entry with the same low bits as before, which no other id can have.
fn widen(edit entries: List<u32>, narrow: u32, wide: u32) {
  proved require is_table(entries, narrow), is_mask(wide), narrow < wide
  claim is_table(entries, wide)
  claim every id: Id {
    slot_in(entries, wide, id) == slot_in(old entries, narrow, id)
  }

  end = min(entries.size, Size(narrow) + 1)
  for at in 0..end {
    // The entries before this one are where the wide table has them, and the rest haven't moved.
    invariant is_widened(entries, old entries, narrow, wide, at)

    spec before = entries
    entry = entries[at]
    if entry != vacant and entry > narrow {
      id = (entry & ~narrow) | u32(at)
      entries[at] = vacant
      to = make_entry(edit entries, wide, id)
      entries[to] = (id & ~wide) | (entry & narrow)
      proof widening_moves(entries, before, old entries, narrow, wide, u32(at))
    } else {
      proof widening_stays(entries, old entries, narrow, wide, u32(at))
    }
  }

  proof widening_ends(entries, old entries, narrow, wide, end)
}

fn mask_for(count: Size) -> u32 {
  claim is_mask(result)

  u32((1 << min((count * entries_per_slot).bit_width(), 32)) - 1)
}
