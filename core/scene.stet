// The bounding spheres of a world's objects.
part proofs/scene

import ./batches { Batches }
import ./grouping { Regions }
import ./mask { Mask, each_lane, lanes }
import ./queue { Queue }
import ./slots { Slots, agree }
import ./sphere { Packed, Sphere }
import ./view { View }
import ./visible { Id, Visible }

// Holds one sphere for each object, under the game's own id for it.
pub type Scene {
  // Puts that aren't in the other fields yet, and that override them.
  queue: Queue = Queue(),
  batches: Batches = Batches(),
  slots: Slots = Slots(),
  // A batch that has a region holds neighbors. The rest are "loose", and take the new objects that
  // there's no room for there.
  regions: Regions = Regions(),
  // How many objects have been added since the regions were made.
  arrivals: Size = 0,
  // The loose batches that aren't full.
  open: List<Size> = [],
  // Whether a regroup could do any good.
  has_changed: Bool = false,
}
  claim agree(@slots, @batches)

pub fn Scene.new() -> Scene {
  claim every id: Id { result.get(id) is none }

  Scene {}
}

pub fn Scene.size(self) -> Size {
  var size = @slots.count
  for at, id in @queue.ids[..@queue.size] {
    if @slots.find(id) is none and @queue.is_latest(at) { size += 1 }
  }

  size
}

pub fn Scene.get(self, id: Id) -> Sphere? {
  claim identical(result, @sphere_of(id).map(sphere => sphere.unpack()))
  claim never panics

  prove if @slots.find(id) is some(slot) { @batches.has(slot) and slot < @batches.spheres.size }
  (@queue.get(id) else @batches.spheres[try @slots.find(id)]).unpack()
}

// Adds an object, or moves and resizes the one that has this id.
pub inline fn Scene.put(edit self, id: Id, sphere: Sphere) {
  claim identical(@get(id), some(sphere))
  claim every other: Id { other == id or identical(@get(other), (old self).get(other)) }

  @slots.prefetch(id)
  if not @queue.try_push(id, sphere.pack()) { @put_now(id, sphere.pack()) }
}

// Does nothing if no object has this id.
pub fn Scene.remove(edit self, id: Id) {
  claim @get(id) is none
  claim every other: Id { other == id or identical(@get(other), (old self).get(other)) }

  @apply_queue()
  slot = @slots.remove(id) else return
  batch = slot / lanes
  if batch >= @regions.count() and @batches.is_full(batch) { @open.push(batch) }
  @batches.remove(slot)
  @has_changed = true
}

// Gathers neighbors into the same batches, so that `cull` can skip most of the world. Call it after
// loading, and again once many objects have come, gone or moved far. It changes how fast `cull` is
// and the order of its answer, but never which objects or levels it picks.
pub fn Scene.regroup(edit self) {
  claim every id: Id { identical(@get(id), (old self).get(id)) }

  @apply_queue()
  if not @has_changed { return }

  spare = @spare_lanes()
  spec before = self
  @slots = Slots()  // Grouping can use its memory in the meantime.
  @regions = @batches.regroup(spare)
  @slots = Slots.of(@batches)
  prove every id: Id {
    identical(stored(@slots, @batches, id), stored(before.slots, before.batches, id))
  } by {
    finding(@slots, @batches, id)
    finding(before.slots, before.batches, id)
  }

  @arrivals = 0
  @open = []
  @has_changed = false
}

// Replaces what's in `visible` with the objects that may be in view, and their levels.
pub fn Scene.cull(self, view: View, edit visible: Visible) {
  // Each object that's returned passes the plain test where it is now, and has its plain level.
  claim every i, id in visible.ids {
    @get(id) is some(sphere)
      and view.may_show(sphere)
      and visible.levels[i] == view.level_of(sphere)
  }

  // None that passes is left out, and none is there twice.
  claim every id: Id {
    if @get(id) is some(sphere) and view.may_show(sphere) { visible.ids.has(id) }
  }

  claim visible.ids.all_distinct(id => id)

  var stale = [Size(0); queue.capacity], stale_count: Size = 0
  for at, id in @queue.ids[..@queue.size] {
    // The batches still have the spheres that these puts override.
    invariant stale_count <= at and @are_stale(stale[..stale_count], at)

    stale[stale_count] = @slots.find(id) else continue
    stale_count += 1
  }

  @batches.cull(view, stale[..stale_count], edit visible)
  proof culling_batches(self, view, stale[..stale_count], visible)
  for at, id in @queue.ids[..@queue.size] {
    invariant @is_culled(view, visible, at)

    sphere = @queue.spheres[at].unpack()
    proof view.is_plain(@queue.spheres[at])
    if view.may_show(sphere) and @queue.is_latest(at) { visible.push(id, view.level_of(sphere)) }
  }

  prove every id: Id {
    if @sphere_of(id) is some(sphere) {
      view.shows(sphere) == view.may_show(sphere.unpack())
        and view.level(sphere) == view.level_of(sphere.unpack())
    }
  } by {
    if @sphere_of(id) is some(sphere) { view.is_plain(sphere) }
  }
}

// `simd` keeps this out of line, where it can't crowd the caller's loop of puts.
simd fn Scene.put_now(edit self, id: Id, sphere: Packed) {
  claim every other: Id {
    identical(
      @sphere_of(other),
      if other == id { some(sphere) } else { (old self).sphere_of(other) },
    )
  }

  @apply_queue()
  count_before = @slots.count
  @apply(id, sphere)
  @has_changed = true

  // The queue only speeds up moves, so there's none while a game is adding objects. Each cull has
  // to go through it, so a smaller scene gets a shorter one.
  @queue.set_limit(if @slots.count > count_before { 0 } else { @slots.count / 256 })
}

fn Scene.apply_queue(edit self) {
  claim @queue.size == 0
  claim every id: Id { identical(@sphere_of(id), (old self).sphere_of(id)) }

  if @queue.size == 0 { return }

  rest = move_most(@queue, @slots, edit @batches)
  each_lane(rest, i => {
    invariant identical(@queue, old @queue)
    invariant every id: Id {
      identical(stored(@slots, @batches, id), (old self).sphere_of(id))
        or any at in i..lanes { has_bit(rest, at) and @queue.has_last(at, id) }
    }

    proof put_is_overridden_or_last(@queue, i)
    @apply(@queue.ids[i], @queue.spheres[i])
  })

  @queue.clear()
  @slots.tidy()  // Moves are slower during a doubling, so they help to finish it.
  @has_changed = true
}

// This is `simd` for the wider vectors, with which one instruction grows a box.
simd fn Scene.apply(edit self, id: Id, sphere: Packed) {
  claim identical(@queue, old @queue)
  claim every other: Id {
    identical(
      stored(@slots, @batches, other),
      if other == id { some(sphere) } else { stored(old @slots, old @batches, other) },
    )
  }

  if @slots.find(id) is some(slot) { @batches.move(slot, sphere) } else { @add(id, sphere) }
}

// Applies the puts whose slots are quick to find, and returns a mask of the rest. All the puts for
// one id are treated alike, so they stay in order. It's `simd` for the same reason as `apply`.
simd fn move_most(puts: Queue, slots: Slots, edit batches: Batches) -> Mask {
  require batches.has_every_box()
  proved require agree(slots, batches)
  claim agree(slots, batches) and is_left(result, puts, slots, puts.size)
  claim every id: Id {
    identical(stored(slots, batches, id), latest(puts, slots, old batches, id))
      or any at in 0..lanes { has_bit(result, at) and puts.has_last(at, id) }
  }

  var rest: Mask = 0
  for i in 0..puts.size {
    // Each id has its latest sphere, unless its last put is still to come or is among the rest.
    invariant every id: Id {
      identical(stored(slots, batches, id), latest(puts, slots, old batches, id))
        or any at in 0..lanes { (at >= i or has_bit(rest, at)) and puts.has_last(at, id) }
    }

    proof put_is_overridden_or_last(puts, i)
    if slots.find_quickly(puts.ids[i]) is some(slot) {
      batches.move(slot, puts.spheres[i])
    } else {
      rest |= Mask(1) << i
    }
  }

  rest
}

fn Scene.add(edit self, id: Id, sphere: Packed) {
  proved require @slots.find(id) is none
  claim identical(@queue, old @queue)
  claim every other: Id {
    identical(
      stored(@slots, @batches, other),
      if other == id { some(sphere) } else { stored(old @slots, old @batches, other) },
    )
  }

  batch = if @regions.find(sphere) is some(home) and not @batches.is_full(home) {
    home
  } else {
    @open.last() else @open_a_batch()
  }

  @slots.add(id, @batches.add(batch, id, sphere))
  if batch >= @regions.count() and @batches.is_full(batch) { @open.pop() }
  @arrivals += 1
}

// If n objects come to a batch at random and as many go, it gains or loses about the root of n.
// This expects as many before the next regroup as there were since the last one.
fn Scene.spare_lanes(self) -> Size {
  if @regions.count() == 0 { 0 } else { min((@arrivals / @regions.count()).isqrt(), 8) }
}

fn Scene.open_a_batch(edit self) -> Size {
  claim identical(@queue, old @queue)
  claim every id: Id {
    identical(stored(@slots, @batches, id), stored(old @slots, old @batches, id))
  }

  batch = @batches.count()
  @batches.add_empty()
  @open.push(batch)
  batch
}
