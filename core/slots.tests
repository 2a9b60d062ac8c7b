import random
import ./sphere { placeholder }

// Adds the ids in turn, each with its position as its slot.
fn Slots.add_all(edit self, ids: [Id]) {
  for id in ids { @add(id, @count) }
}

// The table that a regroup makes for these ids, each with its position as its slot.
fn regrouped(ids: [Id]) -> Slots {
  var batches = Batches()
  for slot, id in ids {
    if slot % lanes == 0 { batches.add_empty() }
    _ = batches.add(slot / lanes, id, placeholder)
  }

  Slots.of(batches)
}

// Whether none of these ids has had to do without an entry.
fn Slots.has_entries_for(self, ids: [Id]) -> Bool { ids.all(id => @others.get(id) is none) }

type Step = add(u8) | remove(u8) | make_room(u8) | tidy

test "slots are found as in a Map, however the ids collide" (steps: List<Step>, scale: u32) {
  // The ids are in a row, share their low bits, end at the largest, or are scattered.
  stride = each(u32(1), u32(1 << 6), u32(1 << 24), u32.max_value(), scale)
  var slots = Slots(), model = Map<Id, Size>()
  for slot, step in steps {
    match step {
      :add(n) => if not model.has(u32(n) *% stride) {
        slots.add(u32(n) *% stride, slot)
        model[u32(n) *% stride] = slot
      }
      :remove(n) => expect slots.remove(u32(n) *% stride) == model.swap_remove(u32(n) *% stride)
      :make_room(count) => slots.make_room(count)
      :tidy => slots.tidy()
    }
  }

  expect slots.count == model.size
  for n in 0..256 {
    expect slots.find(u32(n) *% stride) == model.get(u32(n) *% stride)
  }
}

test "a slot of any size is kept, under any id" {
  id = each(Id(0), Id.max_value())
  slot = each(0, 62, 63, 64, 510, 511, 512, 1 << 32)
  var slots = Slots()
  expect slots.find(id) is none
  slots.add(id, slot)
  expect slots.find(id) == slot
  slots.make_room(1000)
  slots.tidy()
  expect slots.remove(id) == slot and slots.find(id) is none
}

test "ids that are counted out in order don't collide" {
  ids = List.filled_by(1000, n => Id(4_000_000_000 + n))
  var slots = Slots()
  slots.add_all(ids)
  expect slots.has_entries_for(ids)
}

fn Slots.add_without_a_step(edit self, id: Id, slot: Size) {
  @place(id, slot)
  @count += 1
}

test "ids are found and removed while a table doubles, a step at a time" (seed: u64) {
  var rng = random.new(seed), slots = Slots(), ids = List<Id>(), model = Map<Id, Size>()
  first = Id(rng.below(1 << 32))
  stride = [Id(1), Id.max_value(), Id(1) << rng.below(16), Id(rng.below(1 << 32))][rng.below(4)]
  for slot in 0..2500 {
    id = if rng.chance(0.1) { Id(rng.below(1 << 32)) } else { first +% (Id(slot) *% stride) }
    if model.has(id) { continue }
    model[id] = slot
    ids.push(id)

    // Most ids skip the step that `add` takes, which leaves plenty of time for calls between steps.
    if rng.chance(0.1) { slots.add(id, slot) } else { slots.add_without_a_step(id, slot) }
    other = ids[rng.below(ids.size)]
    expect slots.find(other) == model.get(other)
    if rng.chance(0.2) { expect slots.remove(other) == model.swap_remove(other) }
  }

  expect ids.all(id => slots.find(id) == model.get(id))
}

test "an id that collided gets an entry once the table has doubled" {
  ids = List.filled_by(50, n => Id(n / 2 + n % 2 * 512))
  var slots = Slots()
  slots.add_all(ids)
  expect not slots.has_entries_for(ids)
  slots.make_room(128)
  while slots.is_untidy { slots.tidy() }
  expect slots.has_entries_for(ids)
}

// A stretch of a run's life, in which it gains ids at one end and loses them at the other.
data Stretch { is_upward: Bool, added: u8, removed: u8 }

test "a run keeps to the front of the table, however it grows, shrinks and moves" (
  start: Id,
  stretches: List<Stretch>,
) {
  var slots = Slots(), run = Deque<(Id, Size)>(), most = 0, elsewhere = start
  for stretch in stretches {
    for n in 0..4 * max(Int(stretch.added), Int(stretch.removed)) {
      if n < 4 * Int(stretch.removed)
          and (if stretch.is_upward { run.pop_front() } else { run.pop_back() })
            is some((id, slot)) {
        expect slots.remove(id) == slot
      }

      if n >= 4 * Int(stretch.added) { continue }

      // Once a run has gone, the next may start anywhere.
      elsewhere = (elsewhere *% 2_654_435_761) +% 1
      id = if stretch.is_upward {
        run.last().map(((last, _)) => last +% 1) else elsewhere
      } else {
        run.first().map(((first, _)) => first -% 1) else elsewhere
      }

      slot = run.size
      most = max(most, run.size + 1)
      slots.add(id, slot)
      if stretch.is_upward { run.push_back((id, slot)) } else { run.push_front((id, slot)) }
    }

    expect run.all(((id, slot)) => slots.find(id) == slot)
    if run.size > 1 and most >= 256 {
      expect not slots.entries.reaches(u32(most + most / 4 + 128))
      expect slots.has_entries_for(run.map(((id, _)) => id))
    }
  }
}

test "the lowest ids aren't taken for a run that starts higher, if they come shuffled" {
  var rng = random.new(u64(each(0..4))), slots = Slots(), ids = List.filled_by(3000, id => Id(id))
  rng.shuffle(edit ids)
  slots.add_all(ids)
  expect every slot, id in ids { slots.find(id) == slot }

  // The first few may slide back, by up to half of a new table's 512 entries.
  expect not slots.entries.reaches(3000 + 256 + 64)
}

test "indexes that a run has left behind can be used again, even under a new generation" {
  generation = each(0, 1 << 24)
  run = List.filled_by(4096, i => Id(4096 + i))
  reused = List.filled_by(4096, i => Id(generation + i))
  var slots = regrouped(run)
  slots.add_all(reused)
  expect every slot, id in run + reused { slots.find_quickly(id) == slot }
  expect not slots.entries.reaches(8192 + 1024)
}

test "ids that count down with gaps get entries, once they're too spread out to slide" {
  ids = List.filled_by(31_000, n => Id(1_000_000 - 2 * n))
  var slots = regrouped(ids[..470 * lanes])
  slots.add_all(ids[470 * lanes..])
  expect every slot, id in ids { slots.find(id) == slot }

  // A few have to do without, while the list grows out to the end of the table.
  expect ids.count(id => slots.find_quickly(id) is none) <= 20
}
