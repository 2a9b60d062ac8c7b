// The latest puts, which wait to be applied together.
//
// In a large scene, a put misses the cache once to find its slot, and again to store its sphere.
// In one short loop over many puts, the processor waits for all of those at the same time.
import ./mask { Mask, first_lanes, lanes, lanes_where }
import ./sphere { Packed, placeholder }
import ./visible { Id }

pub const capacity = lanes

pub type Queue {
  pub readonly size: Int where 0 <= it <= capacity = 0,
  limit: Int where 0 <= it <= capacity = 0,
  pub readonly ids: [Id; capacity] = [0; capacity],
  pub readonly spheres: [Packed; capacity] = [placeholder; capacity],
}

pub fn Queue.new() -> Queue { Queue {} }

// Returns false if there's no room.
pub inline fn Queue.try_push(edit self, id: Id, sphere: Packed) -> Bool {
  if @size >= @limit { return false }
  (@ids[@size], @spheres[@size]) = (id, sphere)
  @size += 1
  true
}

pub fn Queue.clear(edit self) { @size = 0 }

pub fn Queue.set_limit(edit self, limit: Size) { @limit = min(limit, capacity) }

// Where this id was last put.
pub inline fn Queue.get(self, id: Id) -> Packed? {
  if @size == 0 { return none }
  found = @places_of(id)
  if found == 0 { none } else { @spheres[found.bit_width() - 1] }
}

// Whether the put at this place is the last one for its id.
pub inline fn Queue.is_latest(self, at: Size) -> Bool { @places_of(@ids[at]).bit_width() == at + 1 }

simd fn Queue.places_of(self, id: Id) -> Mask {
  first_lanes(@size) & lanes_where(at => @ids[at] == id)
}
