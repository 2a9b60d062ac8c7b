// What it means for a table to be right about a scene's batches.
part of slots

// The table has the slot of each object before `end`, and nothing else.
spec fn agree_up_to(slots: Slots, batches: Batches, end: Int) -> Bool {
  (every id: Id {
    if slots.find(id) is some(slot) { slot < end and batches.has(slot) and batches.ids[slot] == id }
  })
    and every slot in 0..end {
      if batches.has(slot) {
        slots.find(batches.ids[slot]) is some(found) and found == slot
      }
    }
}

pub spec fn agree(slots: Slots, batches: Batches) -> Bool {
  agree_up_to(slots, batches, batches.used.size * lanes)
}
