// What each change to the list of entries does to the keys that it holds.
part of entries

spec fn is_mask(mask: u32) -> Bool { mask & (mask +% 1) == 0 }

spec fn entry_at(list: [u32], at: Int) -> u32 {
  if 0 <= at < list.size { list[at] } else { vacant }
}

// The bits that pick a key's entry. They're the same for the place that they pick.
spec fn bits_at(mask: u32, swept: Int, key: u32) -> u32 {
  if key & mask < swept { doubled(mask) } else { mask }
}

spec fn is_entry(entry: u32, mask: u32, bits: u32, at: u32) -> Bool {
  entry == vacant or (entry & bits < mask and at <= bits)
}

spec fn is_table(list: [u32], mask: u32, swept: Int) -> Bool {
  is_mask(mask) and every at: u32 {
    is_entry(entry_at(list, at), mask, bits_at(mask, swept, at), at)
  }
}

// The slot that an entry gives this key, if it's that key's.
spec fn slot_from(entry: u32, mask: u32, bits: u32, key: u32) -> Size? {
  slot = entry ^ (key ^ (key & bits))
  if slot < mask { Size(slot) } else { none }
}

spec fn slot_in(list: [u32], mask: u32, swept: Int, key: u32) -> Size? {
  bits = bits_at(mask, swept, key)
  slot_from(entry_at(list, key & bits), mask, bits, key)
}

spec fn is_padded(list: [u32], before: [u32]) -> Bool {
  every at: u32 { entry_at(list, at) == entry_at(before, at) }
}

// Two tables give each key the same slot.
spec fn are_alike(
  a: [u32],
  a_mask: u32,
  a_swept: Int,
  b: [u32],
  b_mask: u32,
  b_swept: Int,
) -> Bool {
  every key: u32 {
    slot_in(a, a_mask, a_swept, key) == slot_in(b, b_mask, b_swept, key)
  }
}

spec fn are_bits(mask: u32, bits: u32) -> Bool {
  is_mask(mask) and (bits == mask or bits == doubled(mask))
}

// The list is as it was, apart from this entry.
spec fn is_set(list: [u32], before: [u32], at: u32, entry: u32) -> Bool {
  every other: u32 {
    entry_at(list, other) == if other == at { entry } else { entry_at(before, other) }
  }
}

proof fn missing(mask: u32, bits: u32, key: u32) {
  require are_bits(mask, bits)
  claim vacant ^ (key ^ (key & bits)) >= mask by bits
  claim (key & bits) & mask == key & mask and key & bits <= bits by bits
}

proof fn padding(list: [u32], before: [u32], mask: u32, swept: Int) {
  require is_table(before, mask, swept), is_padded(list, before)
  claim is_table(list, mask, swept) and are_alike(list, mask, swept, before, mask, swept)
}

proof fn finding_quickly(list: [u32], mask: u32, swept: Int, key: u32) {
  require is_table(list, mask, swept)

  spec quick = slot_from(entry_at(list, key & mask), mask, mask, key)
  claim quick is none or quick == slot_in(list, mask, swept, key)

  if key & mask < swept { swept_entry_matches(entry_at(list, key & mask), mask, key) }
}

proof fn swept_entry_matches(entry: u32, mask: u32, key: u32) {
  require is_mask(mask), entry == vacant or entry & doubled(mask) < mask
  claim entry ^ (key ^ (key & mask)) >= mask or key & doubled(mask) == key & mask by bits
}

proof fn filling(list: [u32], before: [u32], mask: u32, swept: Int, key: u32, slot: u32) {
  spec bits = bits_at(mask, swept, key)
  spec entry = (key ^ (key & bits)) | slot

  require is_table(before, mask, swept), entry_at(before, key & bits) == vacant, slot < mask
  require is_set(list, before, key & bits, entry)

  claim is_table(list, mask, swept)
  claim every other: u32 {
    slot_in(list, mask, swept, other)
      == if other == key { some(Size(slot)) } else { slot_in(before, mask, swept, other) }
  } by {
    missing(mask, bits_at(mask, swept, other), other)
    entry_matches_once(entry, mask, bits, key, other)
  }

  missing(mask, bits, key)
  entry_holds_slot(mask, bits, key, slot)
}

proof fn entry_holds_slot(mask: u32, bits: u32, key: u32, slot: u32) {
  require are_bits(mask, bits), slot < mask

  spec tag = key ^ (key & bits)
  claim (tag | slot) & bits == slot and (tag | slot) ^ tag == slot by bits
}

proof fn entry_matches_once(entry: u32, mask: u32, bits: u32, key: u32, other: u32) {
  require are_bits(mask, bits), entry ^ (key ^ (key & bits)) < mask
  claim other == key
    or other & bits != key & bits
    or entry ^ (other ^ (other & bits)) >= mask by bits
}

proof fn vacating(list: [u32], before: [u32], mask: u32, swept: Int, key: u32) {
  spec bits = bits_at(mask, swept, key)

  require is_table(before, mask, swept), slot_in(before, mask, swept, key) is not none
  require is_set(list, before, key & bits, vacant)

  claim is_table(list, mask, swept)
  claim every other: u32 {
    slot_in(list, mask, swept, other)
      == if other == key { none } else { slot_in(before, mask, swept, other) }
  } by {
    missing(mask, bits_at(mask, swept, other), other)
    entry_matches_once(entry_at(before, key & bits), mask, bits, key, other)
  }

  missing(mask, bits, key)
}

// The two places that the next entry is split into are the only ones with its low bits.
proof fn places(mask: u32, done: u32, key: u32) {
  require is_mask(mask), done <= mask < 1 << 31

  spec (wide, upper) = (doubled(mask), done + mask + 1)
  claim done & mask == done and upper & mask == done and mask < upper <= wide by bits
  claim key & mask != done or key & wide == done or key & wide == upper by bits
  claim (key & wide) & mask == key & mask and (key & mask) & mask == key & mask by bits
  claim (key <= mask) == (key & mask == key) and (key <= wide) == (key & wide == key) by bits
}

// What the two halves hold, once this entry has been split.
spec fn goes_up(entry: u32, mask: u32) -> Bool { entry & (mask +% 1) != 0 and entry != vacant }

spec fn lower_half(entry: u32, mask: u32) -> u32 {
  if goes_up(entry, mask) { vacant } else { entry }
}

spec fn upper_half(entry: u32, mask: u32) -> u32 {
  if goes_up(entry, mask) { entry ^ (mask +% 1) } else { vacant }
}

proof fn halves_are_alike(entry: u32, mask: u32, key: u32) {
  require is_mask(mask), mask < 1 << 31, entry == vacant or entry & mask < mask

  spec wide = doubled(mask)
  spec (lower, upper) = (lower_half(entry, mask), upper_half(entry, mask))
  spec before = entry ^ (key ^ (key & mask))
  spec after = (if key & wide == key & mask { lower } else { upper }) ^ (key ^ (key & wide))
  claim (lower == vacant or lower & wide < mask)
    and (upper == vacant or upper & wide < mask) by bits
  claim if before < mask { after == before } else { after >= mask } by bits
}

proof fn splitting(list: [u32], before: [u32], mask: u32, done: u32) {
  require is_table(before, mask, done), done <= mask < 1 << 31

  spec entry = entry_at(before, done)

  require every at: u32 {
    entry_at(list, at)
      == if at == done {
        lower_half(entry, mask)
      } else if at == done + mask + 1 {
        upper_half(entry, mask)
      } else {
        entry_at(before, at)
      }
  }

  claim is_table(list, mask, done + 1) and are_alike(list, mask, done + 1, before, mask, done)

  prove every at: u32 {
    is_entry(entry_at(list, at), mask, bits_at(mask, done + 1, at), at)
  } by {
    places(mask, done, at)
    halves_are_alike(entry, mask, at)
  }

  prove every key: u32 {
    slot_in(list, mask, done + 1, key) == slot_in(before, mask, done, key)
  } by {
    places(mask, done, key)
    halves_are_alike(entry, mask, key)
  }
}

proof fn staying(list: [u32], mask: u32, done: u32) {
  require is_table(list, mask, done),
    done <= mask < 1 << 31,
    not goes_up(entry_at(list, done), mask)
  claim is_table(list, mask, done + 1) and are_alike(list, mask, done + 1, list, mask, done)

  places(mask, done, done)
  splitting(list, list, mask, done)
}

// The entries that a sweep hasn't got to are all vacant.
proof fn finishing(list: [u32], mask: u32, swept: Int) {
  require is_table(list, mask, swept), mask < 1 << 31, swept > mask or swept >= list.size

  spec wide = doubled(mask)
  claim is_table(list, wide, 0) and are_alike(list, wide, 0, list, mask, swept)

  prove every at: u32 {
    entry_at(list, at) == vacant
      or (entry_at(list, at) & wide < mask and at & mask < swept and at <= wide)
  }

  prove every key: u32 {
    slot_in(list, wide, 0, key) == slot_in(list, mask, swept, key)
  } by {
    places(mask, 0, key)
    missing(mask, mask, key)
    missing(wide, wide, key)
    wider_limit_is_alike(entry_at(list, key & wide), mask, key)
  }
}

proof fn wider_limit_is_alike(entry: u32, mask: u32, key: u32) {
  require is_mask(mask), mask < 1 << 31, entry == vacant or entry & doubled(mask) < mask

  spec slot = entry ^ (key ^ (key & doubled(mask)))
  claim (slot < mask) == (slot < doubled(mask)) by bits
}

// With no entries in the upper half, a sweep can start again.
proof fn unsweeping(list: [u32], mask: u32, swept: Int) {
  require is_table(list, mask, swept), list.size <= mask, swept == 0 or mask < 1 << 31
  claim is_table(list, mask, 0) and are_alike(list, mask, 0, list, mask, swept)

  prove every at: u32 { is_entry(entry_at(list, at), mask, mask, at) } by {
    fewer_bits(entry_at(list, at), mask, at)
  }

  prove every key: u32 {
    slot_in(list, mask, 0, key) == slot_in(list, mask, swept, key)
  } by {
    finding_quickly(list, mask, swept, key)
    missing(mask, bits_at(mask, swept, key), key)
    fewer_bits(0, mask, key)
  }
}

proof fn fewer_bits(entry: u32, mask: u32, key: u32) {
  require is_mask(mask)
  claim entry & mask <= entry & doubled(mask) by bits
  claim key & doubled(mask) == key & mask or key & doubled(mask) > mask by bits
}

// Each entry has moved this far up the list. None has left the table, so their high bits still
// hold.
proof fn sliding(list: [u32], before: [u32], mask: u32, swept: Int, distance: Int) {
  require is_table(before, mask, swept), swept == 0 or mask < 1 << 31
  require list.size <= mask, before.size <= mask, -Int(mask) <= distance <= mask
  require every at: Int { entry_at(list, at) == entry_at(before, at - distance) }
  claim is_table(list, mask, 0)
  claim every key: u32 {
    slot_in(list, mask, 0, key +% u32.wrap(distance)) == slot_in(before, mask, swept, key)
  } by {
    moved = key +% u32.wrap(distance)
    missing(mask, mask, key)
    missing(mask, mask, moved)
    if entry_at(before, key & mask) != vacant {
      keeping_high_bits(mask, key, moved, u32((key & mask) + distance))
    } else if entry_at(list, moved & mask) != vacant {
      keeping_high_bits(mask, moved, key, u32((moved & mask) - distance))
    }
  }

  unsweeping(before, mask, swept)
}

proof fn keeping_high_bits(mask: u32, key: u32, moved: u32, to: u32) {
  require is_mask(mask), to <= mask, moved -% key == to -% (key & mask)
  claim moved & mask == to and moved ^ to == key ^ (key & mask) by bits
}
