// What each change to the list of entries does to the ids that it holds.
part of slots

spec fn is_mask(mask: u32) -> Bool { mask & (mask +% 1) == 0 }

spec fn entry_at(entries: [u32], at: Int) -> u32 {
  if 0 <= at < entries.size { entries[at] } else { vacant }
}

spec fn is_entry(entry: u32, mask: u32, at: u32) -> Bool {
  entry == vacant or (entry & mask < mask and at <= mask)
}

spec fn is_table(entries: [u32], mask: u32) -> Bool {
  is_mask(mask) and every at: u32 { is_entry(entry_at(entries, at), mask, at) }
}

// The slot that an entry gives this id, if it's that id's.
spec fn slot_from(entry: u32, mask: u32, id: Id) -> Size? {
  slot = entry ^ (id & ~mask)
  if slot < mask { Size(slot) } else { none }
}

spec fn slot_in(entries: [u32], mask: u32, id: Id) -> Size? {
  if id & mask < entries.size { slot_from(entries[id & mask], mask, id) } else { none }
}

spec fn is_padded(entries: [u32], before: [u32]) -> Bool {
  every at: u32 { entry_at(entries, at) == entry_at(before, at) }
}

proof fn padding(entries: [u32], before: [u32], mask: u32) {
  require is_table(before, mask), is_padded(entries, before)
  claim is_table(entries, mask)
  claim every id: Id { slot_in(entries, mask, id) == slot_in(before, mask, id) }
}

proof fn filling(entries: [u32], mask: u32, id: Id, slot: u32) {
  require is_table(entries, mask),
    id & mask < entries.size,
    entries[id & mask] == vacant,
    slot < mask

  spec after = entries.with_item_at(id & mask, (id & ~mask) | slot)
  claim is_table(after, mask)
  claim every other: Id {
    slot_in(after, mask, other)
      == if other == id { some(Size(slot)) } else { slot_in(entries, mask, other) }
  } by {
    entry_has_one_id(mask, id, slot, other)
  }
}

proof fn entry_has_one_id(mask: u32, id: Id, slot: u32, other: Id) {
  require is_mask(mask), slot < mask

  spec entry = (id & ~mask) | slot
  claim entry & mask == slot and id & mask <= mask and entry ^ (id & ~mask) == slot by bits
  claim other == id or other & mask != id & mask or entry ^ (other & ~mask) >= mask by bits
}

proof fn vacating(entries: [u32], mask: u32, id: Id) {
  require is_table(entries, mask), slot_in(entries, mask, id) is not none

  spec after = entries.with_item_at(id & mask, vacant)
  claim is_table(after, mask)
  claim every other: Id {
    slot_in(after, mask, other) == if other == id { none } else { slot_in(entries, mask, other) }
  } by {
    entry_matches_once(entries[id & mask], mask, id, other)
  }
}

proof fn entry_matches_once(entry: u32, mask: u32, id: Id, other: Id) {
  require is_mask(mask), entry ^ (id & ~mask) < mask, other & mask == id & mask
  claim other == id or entry ^ (other & ~mask) >= mask by bits
}

// What's at this place in the wide table, given the narrow table's entry with the same low bits.
spec fn widened(entry: u32, narrow: u32, wide: u32, at: u32) -> u32 {
  if entry != vacant and entry & wide & ~narrow == at & ~narrow {
    entry & ~(wide & ~narrow)
  } else {
    vacant
  }
}

// The entries of `before` up to `done` have been moved to their places in the wide table.
spec fn is_widened(entries: [u32], before: [u32], narrow: u32, wide: u32, done: Int) -> Bool {
  every at: u32 {
    entry_at(entries, at)
      == if at & narrow < done {
        widened(entry_at(before, at & narrow), narrow, wide, at)
      } else {
        entry_at(before, at)
      }
  }
}

proof fn widening_stays(entries: [u32], first: [u32], narrow: u32, wide: u32, done: u32) {
  require is_table(first, narrow), is_mask(wide), narrow < wide, done <= narrow
  require is_widened(entries, first, narrow, wide, done)
  require entry_at(entries, done) == vacant or entry_at(entries, done) <= narrow
  claim is_widened(entries, first, narrow, wide, done + 1)

  entry = entry_at(entries, done)
  prove done & narrow == done by bits
  prove every at: u32 {
    if at & narrow == done { widened(entry, narrow, wide, at) == entry_at(first, at) }
  } by {
    stays(entry, narrow, wide, at)
  }
}

proof fn stays(entry: u32, narrow: u32, wide: u32, at: u32) {
  require is_mask(narrow), is_mask(wide), narrow < wide, entry == vacant or entry <= narrow
  claim widened(entry, narrow, wide, at) == if at <= narrow { entry } else { vacant } by bits
  claim (at <= narrow) == (at & narrow == at) by bits
}

proof fn widening_moves(
  entries: [u32],
  before: [u32],
  first: [u32],
  narrow: u32,
  wide: u32,
  done: u32,
) {
  spec entry = entry_at(before, done)
  spec id = (entry & ~narrow) | done

  require is_table(first, narrow), is_mask(wide), narrow < wide, done <= narrow
  require is_widened(before, first, narrow, wide, done), entry != vacant
  require every at: u32 {
    entry_at(entries, at)
      == if at == id & wide {
        (id & ~wide) | (entry & narrow)
      } else if at == done {
        vacant
      } else {
        entry_at(before, at)
      }
  }

  claim is_widened(entries, first, narrow, wide, done + 1)

  prove done & narrow == done and (id & wide) & narrow == done by bits
  prove every at: u32 {
    if at & narrow == done { widened(entry, narrow, wide, at) == entry_at(entries, at) }
  } by {
    moves(entry, narrow, wide, at)
  }
}

proof fn moves(entry: u32, narrow: u32, wide: u32, at: u32) {
  require is_mask(narrow), is_mask(wide), narrow < wide, entry != vacant

  spec id = (entry & ~narrow) | (at & narrow)
  claim widened(entry, narrow, wide, at)
    == if at == id & wide { (id & ~wide) | (entry & narrow) } else { vacant } by bits
  claim (at <= narrow) == (at & narrow == at) by bits
}

proof fn widening_ends(entries: [u32], first: [u32], narrow: u32, wide: u32, done: Int) {
  require is_table(first, narrow), is_mask(wide), narrow < wide, done >= first.size or done > narrow
  require is_widened(entries, first, narrow, wide, done)
  claim is_table(entries, wide)
  claim every id: Id { slot_in(entries, wide, id) == slot_in(first, narrow, id) }

  prove every at: u32 {
    entry_at(entries, at) == widened(entry_at(first, at & narrow), narrow, wide, at)
  }

  prove every at: u32 { is_entry(entry_at(entries, at), wide, at) } by {
    widened_is_alike(entry_at(first, at & narrow), narrow, wide, at)
  }

  prove every id: Id { slot_in(entries, wide, id) == slot_in(first, narrow, id) } by {
    widened_is_alike(entry_at(first, id & narrow), narrow, wide, id)
  }
}

proof fn widened_is_alike(entry: u32, narrow: u32, wide: u32, id: Id) {
  require is_mask(narrow), is_mask(wide), narrow < wide, entry == vacant or entry & narrow < narrow

  spec before = entry ^ (id & ~narrow)
  spec after = widened(entry, narrow, wide, id & wide) ^ (id & ~wide)
  claim is_entry(widened(entry, narrow, wide, id), wide, id) by bits
  claim (id & wide) & narrow == id & narrow by bits
  claim if before < narrow { after == before } else { after >= wide } by bits
}
