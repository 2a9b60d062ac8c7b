// The slots of the ids that have no entry in the table.
//
// A Map that fills up rehashes all of its keys at once, which takes a whole frame if it has a
// million. So a large one is set aside when it's full, and its ids are moved out a few at a time.
import ./visible { Id }

pub type Overflow {
  current: Map<Id, Size> = Map(),
  // How many ids it has reserved room for.
  capacity: Size = 0,
  set_aside: Map<Id, Size> = Map(),
}

// Rehashing this many takes about a third of a millisecond.
const small_capacity = 32_768

pub fn Overflow.new() -> Overflow {
  claim every id: Id { result.get(id) is none }

  Overflow {}
}

pub inline fn Overflow.get(self, id: Id) -> Size? {
  if not @current.is_empty() and @current.get(id) is some(slot) { return slot }
  if @set_aside.is_empty() { none } else { @set_aside.get(id) }
}

pub fn Overflow.put(edit self, id: Id, slot: Size) {
  claim every other: Id {
    @get(other) == if other == id { some(slot) } else { (old self).get(other) }
  }

  if @current.size == @capacity { @reserve(@capacity) }
  @current[id] = slot
}

// Makes room for more than this many ids in all. A Map would round that up to a power of two.
fn Overflow.reserve(edit self, count: Size) {
  @capacity = 1 << count.bit_width()
  @current.reserve(@capacity - @current.size)
}

// Returns the slot that the id had.
pub fn Overflow.remove(edit self, id: Id) -> ignorable Size? {
  claim result == (old self).get(id)
  claim every other: Id {
    @get(other) == if other == id { none } else { (old self).get(other) }
  }

  older = @set_aside.swap_remove(id)
  if older is not none and @set_aside.is_empty() { @set_aside = Map() }
  @current.swap_remove(id) else older
}

// Whether one more id would make it pause.
pub inline fn Overflow.is_full(self) -> Bool { @current.size == @capacity > small_capacity }

// Sets all the ids aside, unless some still are. The new Map has room for them and an eighth more.
pub fn Overflow.set_all_aside(edit self) {
  claim every id: Id { @get(id) == (old self).get(id) }

  if @current.is_empty() or not @set_aside.is_empty() { return }
  @set_aside = replace(edit @current, Map())
  @reserve(@set_aside.size + @set_aside.size / 8)
}

pub inline fn Overflow.next_set_aside(self) -> Id? {
  if @set_aside.is_empty() { none } else { @set_aside.key_at(@set_aside.size - 1) }
}
