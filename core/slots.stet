// Finds where each id's object is stored, almost always with one read of four bytes.
//
// Work on all the ids at once would make a frame late, so `tidy` does it a step at a time.
import hint
import ./entries { Entries }
import ./overflow { Overflow }
import ./visible { Id }

pub type Slots {
  entries: Entries = Entries(),
  // The ids that couldn't have an entry.
  others: Overflow = Overflow(),
  // Whether `tidy` may have something to do.
  is_untidy: Bool = false,
}
  claim every id: Id { @entries.find(id) is none or @others.get(id) is none }

// How many of the `others` one step moves, which takes a few microseconds.
const retry_step = 16

pub fn Slots.new() -> Slots {
  claim every id: Id { result.find(id) is none }

  Slots {}
}

pub fn Slots.for_count(count: Size) -> Slots {
  claim every id: Id { result.find(id) is none }

  Slots { entries: Entries.for_count(count) }
}

pub inline fn Slots.find(self, id: Id) -> Size? { @entries.find(id) else @others.get(id) }

// Says that this id will be looked up soon.
pub inline fn Slots.prefetch(self, id: Id) { @entries.prefetch(id) }

// This is quicker, and misses a few ids.
pub inline fn Slots.find_in_entries(self, id: Id) -> Size? {
  claim result is none or result == @find(id)

  @entries.find_quickly(id)
}

pub inline fn Slots.add(edit self, id: Id, slot: Size) {
  proved require @find(id) is none
  claim @find(id) == slot
  claim every other: Id { other == id or @find(other) == (old self).find(other) }

  if not @entries.try_add(id, slot) { @add_slowly(id, slot) }
}

fn Slots.add_slowly(edit self, id: Id, slot: Size) {
  proved require @find(id) is none
  claim @find(id) == slot
  claim every other: Id { other == id or @find(other) == (old self).find(other) }

  hint.no_inline()
  if not @entries.reaches(id) {
    @entries.grow_toward(id)
    if @entries.try_add(id, slot) { return }
  }

  @others.put(id, slot)
  if @others.is_full() { @is_untidy = true }
}

// Returns the slot that the id had.
pub fn Slots.remove(edit self, id: Id) -> ignorable Size? {
  claim result == (old self).find(id) and @find(id) is none
  claim every other: Id { other == id or @find(other) == (old self).find(other) }

  @entries.remove(id) else @others.remove(id)
}

// Keeps collisions rare while there are up to `count` slots. It only affects speed.
pub fn Slots.make_room(edit self, count: Size) {
  claim every id: Id { @find(id) == (old self).find(id) }

  @entries.make_room(count)
  if @entries.is_doubling { @is_untidy = true }
}

// Takes one step of any work that's left. Call it for each id that's added, so that it keeps up.
pub inline fn Slots.tidy(edit self) {
  claim every id: Id { @find(id) == (old self).find(id) }

  if @is_untidy { @take_a_step() }
}

fn Slots.take_a_step(edit self) {
  claim every id: Id { @find(id) == (old self).find(id) }

  hint.no_inline()
  if @others.is_full() { @others.set_all_aside() }
  if @entries.is_doubling {
    @entries.sweep()

    // A wider table has entries for some of the others.
    if not @entries.is_doubling { @others.set_all_aside() }
    return
  }

  for _ in 0..retry_step {
    id = @others.next_set_aside() else {
      @is_untidy = false
      return
    }

    @add(id, @others.remove(id) else panic("it was just found"))
  }
}
