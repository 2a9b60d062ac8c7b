// How a scene's queue, table and batches together give each id its sphere.
part of scene

// An id's sphere, apart from any puts in the queue.
spec fn stored(slots: Slots, batches: Batches, id: Id) -> Packed? {
  if slots.find(id) is some(slot) and slot < batches.spheres.size {
    some(batches.spheres[slot])
  } else {
    none
  }
}

spec fn latest(puts: Queue, slots: Slots, batches: Batches, id: Id) -> Packed? {
  puts.get(id) else stored(slots, batches, id)
}

spec fn Scene.sphere_of(self, id: Id) -> Packed? { latest(@queue, @slots, @batches, id) }

// The mask has those of the first `count` puts whose slots aren't quick to find.
spec fn is_left(mask: Mask, puts: Queue, slots: Slots, count: Int) -> Bool {
  every at in 0..lanes {
    has_bit(mask, at) == (at < count and slots.find_quickly(puts.ids[at]) is none)
  }
}

proof fn put_is_overridden_or_last(puts: Queue, at: Int) {
  require 0 <= at < puts.size
  claim identical(puts.get(puts.ids[at]), some(puts.spheres[at]))
    or any later in at + 1..puts.size { puts.has_last(later, puts.ids[at]) }
}

proof fn finding(slots: Slots, batches: Batches, id: Id) {
  require agree(slots, batches)
  claim if stored(slots, batches, id) is some(sphere) { batches.holds(id, sphere) }
  claim every sphere: Packed {
    if batches.holds(id, sphere) { identical(stored(slots, batches, id), some(sphere)) }
  }
}

// These are the slots of the objects that the first `count` puts in the queue override.
spec fn Scene.are_stale(self, slots: [Size], count: Int) -> Bool {
  0 <= count <= @queue.size
    and (every slot in slots {
      any at in 0..count { @slots.find(@queue.ids[at]) == slot }
    })
    and every at in 0..count {
      if @slots.find(@queue.ids[at]) is some(slot) { slots.has(slot) }
    }
}

// Whether an id's last put is in the queue, at `from` or later.
spec fn Scene.is_waiting(self, id: Id, from: Int) -> Bool {
  any at in from..@queue.size { @queue.has_last(at, id) }
}

// The answer is right, apart from the puts that are in the queue from `done` on.
spec fn Scene.is_culled(self, view: View, visible: Visible, done: Int) -> Bool {
  (every i, id in visible.ids {
    @sphere_of(id) is some(sphere)
      and view.shows(sphere)
      and visible.levels[i] == view.level(sphere)
      and not @is_waiting(id, done)
  })
    and (every id: Id {
      if @sphere_of(id) is some(sphere) and view.shows(sphere) {
        visible.ids.has(id) or @is_waiting(id, done)
      }
    })
    and visible.ids.all_distinct(id => id)
}

proof fn culling_batches(scene: Scene, view: View, stale: [Size], visible: Visible) {
  spec batches = scene.batches

  require scene.are_stale(stale, scene.queue.size)
  require batches.are_picks(view, stale, visible, visible.ids.size, batches.ids.size)

  claim scene.is_culled(view, visible, 0)

  prove every slot in 0..batches.ids.size {
    if batches.has(slot) {
      stale.any(other => other == slot) == (scene.queue.get(batches.ids[slot]) is not none)
    }
  }

  prove every id: Id {
    if scene.queue.get(id) is none
        and scene.slots.find(id) is some(slot)
        and view.shows(batches.spheres[slot]) {
      visible.ids.has(id)
    }
  } by {
    if scene.slots.find(id) is some(slot) { prove batches.picks(view, stale, slot) }
  }
}
