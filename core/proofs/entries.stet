// What each change to the list of entries does to the keys that it holds.
part of entries

spec fn is_mask(mask: u32) -> Bool { mask & (mask +% 1) == 0 }

spec fn entry_at(list: [u32], at: Int) -> u32 {
  if 0 <= at < list.size { list[at] } else { vacant }
}

// The bits that pick a key's entry. They're the same for the place that they pick.
spec fn bits_at(mask: u32, swept: Int, key: u32) -> u32 {
  if key & mask < swept { (mask <<% 1) | 1 } else { mask }
}

spec fn is_entry(entry: u32, mask: u32, bits: u32, at: u32) -> Bool {
  entry == vacant or (entry & bits < mask and at <= bits)
}

spec fn is_table(list: [u32], mask: u32, swept: Int) -> Bool {
  is_mask(mask) and every at: u32 {
    is_entry(entry_at(list, at), mask, bits_at(mask, swept, at), at)
  }
}

// The slot that an entry gives this key, if it's that key's.
spec fn slot_from(entry: u32, mask: u32, bits: u32, key: u32) -> Size? {
  slot = entry ^ (key ^ (key & bits))
  if slot < mask { Size(slot) } else { none }
}

spec fn slot_in(list: [u32], mask: u32, swept: Int, key: u32) -> Size? {
  bits = bits_at(mask, swept, key)
  if key & bits < list.size { slot_from(list[key & bits], mask, bits, key) } else { none }
}

spec fn is_padded(list: [u32], before: [u32]) -> Bool {
  every at: u32 { entry_at(list, at) == entry_at(before, at) }
}
