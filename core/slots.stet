// Finds where each id's object is stored, almost always with one read of four bytes.
//
// The table grows and follows its ids by itself. Work on all of them at once would make a frame
// late, so each `add` does one step of it.
part runs, proofs/slots

import ./batches { Batches }
import ./entries { Entries, mask_for }
import ./mask { has_lane, lanes }
import ./overflow { Overflow }
import ./visible { Id }

pub type Slots {
  pub readonly count: Size = 0,
  // An id's key is how far it is past this one. Only runs.stet changes this and `next_look`.
  first: Id = 0,
  // Once there are this many entries, it's time to see whether a run has left their front.
  next_look: Size = 0,
  entries: Entries = Entries(),
  // The ids that couldn't have an entry.
  others: Overflow = Overflow(),
  // Whether `tidy` may have something to do.
  is_untidy: Bool = false,
}
  claim every id: Id {
    @entries.find(id -% @first) is none or @others.get(id) is none
  }

// How many of the `others` one step moves, which takes a few microseconds.
const retry_step = 16

pub fn Slots.new() -> Slots {
  claim every id: Id { result.find(id) is none }

  Slots {}
}

// A table of the objects in these batches, as a regroup leaves them. It's made at its full size, so
// it takes none of the steps that `add` does.
pub fn Slots.of(batches: Batches) -> Slots {
  proved require batches.has_no_id_twice()
  claim agree(result, batches)

  var slots = Slots.ready_for(batches)
  for batch, used in batches.used {
    for lane in 0..lanes {
      invariant agree_up_to(slots, batches, batch * lanes + lane)

      slot = batch * lanes + lane
      prove batches.has(slot) == has_lane(used, lane)
      if has_lane(used, lane) { slots.place(batches.ids[slot], slot) }
    }

    slots.count += used.count_ones()
  }

  slots
}

inline fn Slots.key(self, id: Id) -> u32 { id -% @first }

pub inline fn Slots.find(self, id: Id) -> Size? { @entries.find(@key(id)) else @others.get(id) }

// Says that this id will be looked up soon.
pub inline fn Slots.prefetch(self, id: Id) { @entries.prefetch(@key(id)) }

// This misses the `others`, and the ids that a doubling has moved until it has finished.
pub inline fn Slots.find_quickly(self, id: Id) -> Size? {
  claim result is none or result == @find(id)

  @entries.find_quickly(@key(id))
}

pub inline fn Slots.add(edit self, id: Id, slot: Size) {
  proved require @find(id) is none
  claim @find(id) == slot
  claim every other: Id { other == id or @find(other) == (old self).find(other) }

  // The second id may start a run, and a new batch may need a larger table.
  if @count == 1 or slot % lanes == 0 { @prepare_and_place(id, slot) } else { @place(id, slot) }
  @count += 1
  @tidy()
}

// `simd` is only here to keep this rare step out of line, where it can't crowd the common one.
simd fn Slots.prepare_and_place(edit self, id: Id, slot: Size) {
  proved require @find(id) is none
  claim @find(id) == slot
  claim every other: Id { other == id or @find(other) == (old self).find(other) }

  @make_room(slot + lanes)
  if @count == 1 { @start_run(id) }
  @place(id, slot)
}

// Gives an id an entry if it can have one, and otherwise puts it with the others.
inline fn Slots.place(edit self, id: Id, slot: Size) {
  proved require @find(id) is none
  claim @find(id) == slot
  claim every other: Id { other == id or @find(other) == (old self).find(other) }

  if not @entries.try_add(@key(id), slot) { @place_slowly(id, slot) }
}

// `simd` is only here to keep this out of line too.
simd fn Slots.place_slowly(edit self, id: Id, slot: Size) {
  proved require @find(id) is none
  claim @find(id) == slot
  claim every other: Id { other == id or @find(other) == (old self).find(other) }

  if not @entries.reaches(@key(id)) {
    @follow_run(id)
    @entries.grow_toward(@key(id))
    if @entries.try_add(@key(id), slot) { return }
  }

  @others.put(id, slot)
  if @others.is_full() { @is_untidy = true }
}

// Returns the slot that the id had.
pub fn Slots.remove(edit self, id: Id) -> ignorable Size? {
  claim result == (old self).find(id) and @find(id) is none
  claim every other: Id { other == id or @find(other) == (old self).find(other) }

  slot = try @take_out(id)
  @count -= 1
  slot
}

// The reverse of `place`.
inline fn Slots.take_out(edit self, id: Id) -> Size? {
  claim result == (old self).find(id) and @find(id) is none
  claim every other: Id { other == id or @find(other) == (old self).find(other) }

  @entries.remove(@key(id)) else @others.remove(id)
}

// Starts a doubling, if the table is small for this many slots.
fn Slots.make_room(edit self, count: Size) {
  claim every id: Id { @find(id) == (old self).find(id) }

  @entries.make_room(count)
  if @entries.is_doubling { @is_untidy = true }
}

// Takes one step of any work that's left. `add` keeps up by itself, so another call only gets the
// work done sooner.
pub inline fn Slots.tidy(edit self) {
  claim every id: Id { @find(id) == (old self).find(id) }

  if @is_untidy { @take_a_step() }
}

// `simd` is only here to keep this out of line too.
simd fn Slots.take_a_step(edit self) {
  claim every id: Id { @find(id) == (old self).find(id) }

  if @others.is_full() { @others.set_all_aside() }
  if @entries.is_doubling {
    @entries.sweep()

    // A wider table has entries for some of the others.
    if not @entries.is_doubling { @others.set_all_aside() }
    return
  }

  for _ in 0..retry_step {
    id = @others.next_set_aside() else {
      @is_untidy = false
      return
    }

    @place(id, @others.remove(id) else panic("it was just found"))
  }
}
