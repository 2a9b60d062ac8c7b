// The latest puts, which wait to be applied together.
//
// In a large scene, a put misses the cache once to find its slot, and again to store its sphere.
// In one short loop over many puts, the processor waits for all of those at the same time.
import ./sphere { Packed, placeholder }
import ./visible { Id }

pub const capacity = 64

pub type Queue {
  pub readonly size: Int where 0 <= it <= capacity = 0,
  limit: Int where 0 <= it <= capacity = 0,
  pub readonly ids: [Id; capacity] = [0; capacity],
  pub readonly spheres: [Packed; capacity] = [placeholder; capacity],
}

pub fn Queue.new() -> Queue { Queue {} }

// Returns false if there's no room.
pub inline fn Queue.try_push(edit self, id: Id, sphere: Packed) -> Bool {
  if @size >= @limit { return false }
  (@ids[@size], @spheres[@size]) = (id, sphere)
  @size += 1
  true
}

// Each cull has to go through the queue, so a smaller scene gets a shorter one.
pub fn Queue.restart(edit self, scene_size: Size) {
  @size = 0
  @limit = min(scene_size / 256, capacity)
}

// Where this id was last put.
pub fn Queue.get(self, id: Id) -> Packed? { @spheres[try @ids[..@size].find_last(id)] }

// Visits each id once, with where it was last put.
pub inline fn Queue.each_latest(self, visit: fn(Id, Packed)) {
  for i, id in @ids[..@size] {
    if not @ids[i + 1..@size].has(id) { visit(id, @spheres[i]) }
  }
}
