type Step = add(u8) | remove(u8) | make_room(u8)

test "slots are found as in a Map, however the ids collide" (steps: List<Step>, scale: u32) {
  // The ids are in a row, share their low bits, end at the largest, or are scattered.
  stride = each(u32(1), u32(1 << 6), u32(1 << 24), u32.max_value(), scale)
  var slots = Slots(), model = Map<Id, Size>()
  for slot, step in steps {
    match step {
      :add(n) => if not model.has(u32(n) *% stride) {
        slots.add(u32(n) *% stride, slot)
        model[u32(n) *% stride] = slot
      }
      :remove(n) => expect slots.remove(u32(n) *% stride) == model.swap_remove(u32(n) *% stride)
      :make_room(count) => slots.make_room(count)
    }
  }

  for n in 0..256 {
    expect slots.find(u32(n) *% stride) == model.get(u32(n) *% stride)
  }
}

test "a slot of any size is kept, under any id" {
  id = each(Id(0), Id.max_value())
  slot = each(0, 62, 63, 64, 1 << 32)
  var slots = Slots()
  slots.make_room(15)
  expect slots.find(id) is none
  slots.add(id, slot)
  expect slots.find(id) == slot
  slots.make_room(1000)
  expect slots.remove(id) == slot and slots.find(id) is none
}

test "ids that are counted out in order don't collide" {
  var slots = Slots()
  for slot in 0..1000 {
    slots.make_room(slot + 1)
    slots.add(Id(4_000_000_000 + slot), slot)
  }

  expect slots.others.is_empty()
}
