// The latest puts, which wait to be applied together.
//
// In a large scene, a put misses the cache once to find its slot, and again to store its sphere.
// In one short loop over many puts, the processor waits for all of those at the same time.
import ./mask { Mask, first_lanes, lanes, lanes_where }
import ./sphere { Packed, placeholder }
import ./visible { Id }

pub const capacity = lanes

pub type Queue {
  pub readonly size: Int where 0 <= it <= capacity = 0,
  limit: Int where 0 <= it <= capacity = 0,
  pub readonly ids: [Id; capacity] = [0; capacity],
  pub readonly spheres: [Packed; capacity] = [placeholder; capacity],
}

// Whether this place has a put for this id.
pub spec fn Queue.has(self, at: Int, id: Id) -> Bool { 0 <= at < @size and @ids[at] == id }

pub spec fn Queue.has_last(self, at: Int, id: Id) -> Bool {
  @has(at, id) and every later in at + 1..@size { @ids[later] != id }
}

pub fn Queue.new() -> Queue { Queue {} }

// Returns false if there's no room.
pub inline fn Queue.try_push(edit self, id: Id, sphere: Packed) -> Bool {
  claim every other: Id {
    identical(
      @get(other),
      if result and other == id { some(sphere) } else { (old self).get(other) },
    )
  }

  if @size >= @limit { return false }
  (@ids[@size], @spheres[@size]) = (id, sphere)
  @size += 1
  true
}

pub fn Queue.clear(edit self) { @size = 0 }

pub fn Queue.set_limit(edit self, limit: Size) { @limit = min(limit, capacity) }

// Where this id was last put.
pub inline fn Queue.get(self, id: Id) -> Packed? {
  claim (result is none) == every at in 0..@size { @ids[at] != id }
  claim result is none or any at in 0..@size { @has_last(at, id) }
  claim every at in 0..@size {
    if @has_last(at, id) { identical(result, some(@spheres[at])) }
  }

  if @size == 0 { return none }
  found = @places_of(id)
  proof highest_lane(found)
  if found == 0 { none } else { @spheres[found.bit_width() - 1] }
}

// Whether the put at this place is the last one for its id.
pub inline fn Queue.is_latest(self, at: Size) -> Bool {
  claim result == @has_last(at, @ids[at])

  found = @places_of(@ids[at])
  proof highest_lane(found)
  found.bit_width() == at + 1
}

simd fn Queue.places_of(self, id: Id) -> Mask {
  claim every at in 0..capacity { has_bit(result, at) == @has(at, id) }

  first_lanes(@size) & lanes_where(at => @ids[at] == id)
}

proof fn highest_lane(mask: Mask) {
  claim mask == 0 or has_bit(mask, mask.bit_width() - 1) by bits
  claim every lane in 0..64 { lane < mask.bit_width() or not has_bit(mask, lane) } by bits
}
