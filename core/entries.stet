// A table that gives most keys their slots, with one read of four bytes.
part proofs/entries

// A key's low bits pick an entry. That leaves the entry's own low bits free for the slot, and its
// high bits are the key's. So keys in a row take four bytes each, and only collide once they're far
// apart.
pub type Entries {
  // The low bits. A key whose entry would be past the end of the list doesn't have one.
  pub readonly mask: u32 = mask_for(64),
  list: List<u32> = [],
  // Doubling a large table at once would make a frame late, so a sweep splits a few entries at a
  // time. Keys that would be in the first `swept` entries go by one more bit than the mask has.
  pub readonly is_doubling: Bool = false,
  swept: Size = 0,
}
  claim if @is_doubling { @mask < 1 << 31 } else { @swept == 0 }
  claim is_table(@list, @mask, @swept)

// This matches no key, since a slot has to be under the mask.
const vacant = u32.max_value()

// With this many entries for each slot, about one random key in ten finds its entry taken.
const entries_per_slot = 4

// How many entries one call may add to the list, and how many it may sweep. Each takes a few
// microseconds.
const growth_step = 4096
const sweep_step = 1024

pub fn Entries.new() -> Entries {
  claim every key: u32 { result.find(key) is none }

  Entries {}
}

// A table for about this many slots, with its first `size` entries ready. Growing it bit by bit
// would leave its smaller copies behind in the heap, so this reserves enough for keys in a row, and
// half as many fresh ones.
pub fn Entries.for_count(count: Size, size: Size) -> Entries {
  claim every key: u32 { result.find(key) is none }

  var list = List<u32>()
  list.reserve_exact(count + count / 2)
  list.grow_to(size, vacant)
  Entries { mask: mask_for(count), list }
}

pub fn mask_for(count: Size) -> u32 {
  claim is_mask(result)

  u32((1 << min((count * entries_per_slot).bit_width(), 32)) - 1)
}

pub inline fn Entries.size(self) -> Size { @list.size }

// The bits that pick this key's entry.
inline fn Entries.bits_of(self, key: u32) -> u32 {
  if key & @mask < @swept { doubled(@mask) } else { @mask }
}

inline fn doubled(mask: u32) -> u32 { (mask <<% 1) | 1 }

pub inline fn Entries.find(self, key: u32) -> Size? {
  claim result == slot_in(@list, @mask, @swept, key)

  proof missing(@mask, @bits_of(key), key)
  @find_by(@bits_of(key), key)
}

// This misses the keys that a sweep has moved, until it has finished.
pub inline fn Entries.find_quickly(self, key: u32) -> Size? {
  claim result is none or result == @find(key)

  proof finding_quickly(@list, @mask, @swept, key)
  @find_by(@mask, key)
}

inline fn Entries.find_by(self, bits: u32, key: u32) -> Size? {
  // `key & ~bits` would need another register, and the loop of moves has none to spare.
  at = key & bits
  slot = (try @list.get(at)) ^ (key ^ at)
  if slot < @mask { Size(slot) } else { none }
}

pub inline fn Entries.prefetch(self, key: u32) { @list.prefetch(key & @mask) }

pub inline fn Entries.reaches(self, key: u32) -> Bool { key & @bits_of(key) < @list.size }

// Returns false if the key's entry is taken or past the end, or if the slot doesn't fit in it.
pub inline fn Entries.try_add(edit self, key: u32, slot: Size) -> Bool {
  claim every other: u32 {
    @find(other) == if result and other == key { some(slot) } else { (old self).find(other) }
  }

  at = key & @bits_of(key)
  if at >= @list.size or @list[at] != vacant or slot >= @mask { return false }
  @list[at] = (key ^ at) | u32(slot)
  proof filling(@list, old @list, @mask, @swept, key, u32(slot))
  true
}

// Returns the slot that the key had.
pub inline fn Entries.remove(edit self, key: u32) -> Size? {
  claim result == (old self).find(key)
  claim every other: u32 {
    @find(other) == if other == key { none } else { (old self).find(other) }
  }

  slot = try @find(key)
  @list[key & @bits_of(key)] = vacant
  proof vacating(@list, old @list, @mask, @swept, key)
  slot
}

// Takes the end of the list one step toward this key's entry.
pub fn Entries.grow_toward(edit self, key: u32) {
  claim every other: u32 { @find(other) == (old self).find(other) }

  pad(edit @list, key & @bits_of(key))
}

inline fn pad(edit list: List<u32>, at: Size) {
  claim is_padded(list, old list) and list.size >= old list.size

  if at >= list.size {
    list.grow_to(min((at | 63) + 1, list.size + growth_step), vacant)
  }
}

// Starts doubling, if the table is small for this many slots.
pub fn Entries.make_room(edit self, count: Size) {
  claim every key: u32 { @find(key) == (old self).find(key) }

  if @mask < mask_for(count) { @is_doubling = true }
}

// Takes one step of a doubling.
pub fn Entries.sweep(edit self) {
  proved require @is_doubling
  claim every key: u32 { @find(key) == (old self).find(key) }

  for _ in 0..sweep_step {
    // Each split leaves a sound table, in which every key has the slot that it had.
    invariant @is_doubling and @mask == old @mask and is_table(@list, @mask, @swept)
    invariant are_alike(@list, @mask, @swept, old @list, @mask, old @swept)

    if @swept > @mask or @swept >= @list.size {
      proof finishing(@list, @mask, @swept)
      (@mask, @is_doubling, @swept) = (doubled(@mask), false, 0)
      return
    }

    if not split(edit @list, @mask, u32(@swept)) { return }
    @swept += 1
  }
}

// Moves this entry to the upper half if its key has the new bit. No other key could have had that
// place. Returns false if the list doesn't reach it yet.
inline fn split(edit list: List<u32>, mask: u32, at: u32) -> Bool {
  proved require is_table(list, mask, at), at <= mask < 1 << 31, at < list.size

  claim is_table(list, mask, Int(at) + Int(result))
  claim are_alike(list, mask, Int(at) + Int(result), old list, mask, at)

  (entry, new_bit) = (list[at], mask + 1)
  if entry & new_bit == 0 or entry == vacant {
    proof staying(list, mask, at)
    return true
  }

  pad(edit list, at + new_bit)
  if at + new_bit >= list.size { return false }

  spec before = list
  (list[at], list[at + new_bit]) = (vacant, entry ^ new_bit)
  proof splitting(list, before, mask, at)
  true
}

// How many entries at the front of the list are vacant.
pub fn Entries.vacant_count(self) -> Size {
  claim @is_vacant_up_to(result)

  @list.find_where(entry => entry != vacant) else @list.size
}

pub spec fn Entries.is_vacant_up_to(self, end: Int) -> Bool {
  end <= @list.size and every at in 0..end { @list[at] == vacant }
}

// Takes this much off every key, by dropping vacant entries from the front.
pub fn Entries.slide_forward(edit self, distance: Size) {
  proved require @size() <= @mask, @is_vacant_up_to(distance)
  claim every key: u32 { @find(key -% u32(distance)) == (old self).find(key) }

  @list.remove_range(0, distance)
  proof sliding(@list, old @list, @mask, @swept, -distance)
  @swept = 0
}

// Adds this much to every key, by putting vacant entries in front. It drops any from the end.
pub fn Entries.slide_back(edit self, distance: Size) {
  proved require @size() + distance <= @mask
  claim every key: u32 { @find(key +% u32(distance)) == (old self).find(key) }

  @list.truncate((@list.find_last_where(entry => entry != vacant) else -1) + 1)
  proof padding(@list, old @list, @mask, @swept)

  spec trimmed = @list
  size = @list.size
  @list.grow_by(distance, vacant)
  @list.copy_items(0, distance, size)
  @list[..distance].fill(vacant)
  proof sliding(@list, trimmed, @mask, @swept, distance)
  @swept = 0
}

// Returns whether there are no keys, and if so cuts the list down to nothing.
pub fn Entries.shrink_if_empty(edit self) -> Bool {
  claim every key: u32 { @find(key) == (old self).find(key) }
  claim if result {
    every key: u32 { @find(key) is none }
  }

  if @list.any(entry => entry != vacant) { return false }
  @list.clear()
  true
}
