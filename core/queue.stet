// The latest puts, which wait to be applied together.
//
// In a large scene, a put misses the cache once to find its slot, and again to store its sphere.
// In one short loop over many puts, the processor waits for all of those at the same time.
import ./sphere { Packed, placeholder }
import ./visible { Id }

pub const capacity = 64

pub type Queue {
  pub readonly size: Int where 0 <= it <= capacity = 0,
  limit: Int where 1 <= it <= capacity = 1,
  pub readonly ids: [Id; capacity] = [0; capacity],
  pub readonly spheres: [Packed; capacity] = [placeholder; capacity],
}

pub fn Queue.new() -> Queue { Queue {} }

pub inline fn Queue.push(edit self, id: Id, sphere: Packed) {
  require @size < capacity

  (@ids[@size], @spheres[@size]) = (id, sphere)
  @size += 1
}

pub inline fn Queue.is_due(self) -> Bool { @size >= @limit }

// Each cull has to go through the queue, so a smaller scene gets a shorter one.
pub fn Queue.restart(edit self, scene_size: Size) {
  @size = 0
  @limit = (scene_size / 256).clamp(1, capacity)
}

// Where this id was last put.
pub fn Queue.get(self, id: Id) -> Packed? { @spheres[try @ids[..@size].find_last(id)] }

// Visits each id once, with where it was last put.
pub inline fn Queue.each_latest(self, visit: fn(Id, Packed)) {
  for i, id in @ids[..@size] {
    if not @ids[i + 1..@size].has(id) { visit(id, @spheres[i]) }
  }
}
