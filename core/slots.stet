// Finds where each id's object is stored, almost always with one read of four bytes.
//
// Work on all the ids at once would make a frame late, so `tidy` does it a step at a time.
import ./entries { Entries, mask_for }
import ./mask { Mask, lanes }
import ./overflow { Overflow }
import ./visible { Id }

pub type Slots {
  // An id's key is how far it is past this one. It follows a run of ids as that moves, so that the
  // run has the lowest keys, and the fewest entries.
  first: Id = 0,
  entries: Entries = Entries(),
  // The ids that couldn't have an entry.
  others: Overflow = Overflow(),
  // Whether `tidy` may have something to do.
  is_untidy: Bool = false,
}
  claim every id: Id {
    @entries.find(id -% @first) is none or @others.get(id) is none
  }

// How many of the `others` one step moves, which takes a few microseconds.
const retry_step = 16

pub fn Slots.new() -> Slots {
  claim every id: Id { result.find(id) is none }

  Slots {}
}

// An empty table that's ready for the ids in the `used` lanes, which are first in their batches.
pub simd fn Slots.for_ids(ids: [Id], used: [Mask]) -> Slots {
  claim every id: Id { result.find(id) is none }

  // Measuring from the opposite id keeps a run in one piece, even if it wraps to 0.
  opposite = (ids.first() else return Slots()) ^ (1 << 31)
  (low, high) = range_of(ids, used, id => id -% opposite)
  count = used.size * lanes
  mask = mask_for(count)
  (first, last_entry) = if high - low <= mask / 2 {
    (opposite +% low, high - low)
  } else {
    (Id(0), range_of(ids, used, id => id & mask).1)
  }

  Slots { first, entries: Entries.for_count(count, Size(last_entry) + 1) }
}

inline fn range_of(ids: [Id], used: [Mask], measure: fn(Id) -> u32) -> (u32, u32) {
  var low = u32.max_value(), high: u32 = 0
  for index, members in used {
    for id in ids.chunk(index, lanes)[..members.count_ones()] {
      (low, high) = (min(low, measure(id)), max(high, measure(id)))
    }
  }

  (low, high)
}

inline fn Slots.key(self, id: Id) -> u32 { id -% @first }

pub inline fn Slots.find(self, id: Id) -> Size? { @entries.find(@key(id)) else @others.get(id) }

// Says that this id will be looked up soon.
pub inline fn Slots.prefetch(self, id: Id) { @entries.prefetch(@key(id)) }

// This misses the `others`, and the ids that a doubling has moved until it has finished.
pub inline fn Slots.find_quickly(self, id: Id) -> Size? {
  claim result is none or result == @find(id)

  @entries.find_quickly(@key(id))
}

pub inline fn Slots.add(edit self, id: Id, slot: Size) {
  proved require @find(id) is none
  claim @find(id) == slot
  claim every other: Id { other == id or @find(other) == (old self).find(other) }

  if not @entries.try_add(@key(id), slot) { @add_slowly(id, slot) }
}

// `simd` keeps this and the other rare steps from being inlined, where they would crowd the common
// one.
simd fn Slots.add_slowly(edit self, id: Id, slot: Size) {
  proved require @find(id) is none
  claim @find(id) == slot
  claim every other: Id { other == id or @find(other) == (old self).find(other) }

  if not @entries.reaches(@key(id)) {
    @first +%= @entries.follow(@key(id))
    @entries.grow_toward(@key(id))
    if @entries.try_add(@key(id), slot) { return }
  }

  @others.put(id, slot)
  if @others.is_full() { @is_untidy = true }
}

// Call this before adding the second id. If the two are in a row, keys start from there. One id
// isn't enough to go by, since it may be any of the lowest ids, in a shuffled order.
pub simd fn Slots.start_run(edit self, second: Id) {
  claim every id: Id { @find(id) == (old self).find(id) }

  for neighbor in [second -% 1, second +% 1] {
    slot = @remove(neighbor) else continue
    if @entries.shrink_if_empty() { @first = neighbor }
    @add(neighbor, slot)
  }
}

// Returns the slot that the id had.
pub fn Slots.remove(edit self, id: Id) -> ignorable Size? {
  claim result == (old self).find(id) and @find(id) is none
  claim every other: Id { other == id or @find(other) == (old self).find(other) }

  @entries.remove(@key(id)) else @others.remove(id)
}

// Keeps collisions rare while there are up to `count` slots. It only affects speed.
pub fn Slots.make_room(edit self, count: Size) {
  claim every id: Id { @find(id) == (old self).find(id) }

  @entries.make_room(count)
  if @entries.is_doubling { @is_untidy = true }
}

// Takes one step of any work that's left. Call it for each id that's added, so that it keeps up.
pub inline fn Slots.tidy(edit self) {
  claim every id: Id { @find(id) == (old self).find(id) }

  if @is_untidy { @take_a_step() }
}

simd fn Slots.take_a_step(edit self) {
  claim every id: Id { @find(id) == (old self).find(id) }

  if @others.is_full() { @others.set_all_aside() }
  if @entries.is_doubling {
    @entries.sweep()

    // A wider table has entries for some of the others.
    if not @entries.is_doubling { @others.set_all_aside() }
    return
  }

  for _ in 0..retry_step {
    id = @others.next_set_aside() else {
      @is_untidy = false
      return
    }

    @add(id, @others.remove(id) else panic("it was just found"))
  }
}
