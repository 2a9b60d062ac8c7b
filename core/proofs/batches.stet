// What the stages of a regroup do to the objects, and why a cull misses none.
part of batches

spec fn is_used(used: [Mask], slot: Int) -> Bool {
  0 <= slot < used.size * lanes and has_bit(used[slot / lanes], slot % lanes)
}

// Each object is inside its box, where a box is for `span` slots.
spec fn are_boxed(spheres: [Packed], used: [Mask], boxes: [Bounds], span: Int) -> Bool {
  span > 0 and every slot in 0..used.size * lanes {
    if is_used(used, slot) {
      slot < spheres.size and slot / span < boxes.size and boxes[slot / span].holds(spheres[slot])
    }
  }
}

spec fn is_at(spheres: [Packed], ids: [Id], at: Int, id: Id, sphere: Packed) -> Bool {
  0 <= at < min(spheres.size, ids.size) and ids[at] == id and identical(spheres[at], sphere)
}

spec fn is_stored(spheres: [Packed], ids: [Id], used: [Mask], id: Id, sphere: Packed) -> Bool {
  any slot in 0..ids.size {
    is_used(used, slot) and is_at(spheres, ids, slot, id, sphere)
  }
}

spec fn is_listed(spheres: [Packed], ids: [Id], id: Id, sphere: Packed) -> Bool {
  any at in 0..ids.size { is_at(spheres, ids, at, id, sphere) }
}

spec fn are_distinct(ids: [Id], used: [Mask]) -> Bool {
  every a in 0..ids.size {
    every b in 0..a {
      if is_used(used, a) and is_used(used, b) { ids[a] != ids[b] }
    }
  }
}

// The objects in the slots before `done` are now the first `size`, and the rest haven't moved.
spec fn is_closed(
  spheres: [Packed],
  ids: [Id],
  old_spheres: [Packed],
  old_ids: [Id],
  used: [Mask],
  size: Int,
  done: Int,
) -> Bool {
  0 <= size <= done <= ids.size
    and spheres.size == ids.size
    and old_spheres.size == ids.size
    and old_ids.size == ids.size
    and (every slot in size..ids.size {
      is_at(spheres, ids, slot, old_ids[slot], old_spheres[slot])
    })
    and (every at in 0..size {
      any slot in 0..done {
        is_used(used, slot) and is_at(spheres, ids, at, old_ids[slot], old_spheres[slot])
      }
    })
    and (every slot in 0..done {
      if is_used(used, slot) {
        any at in 0..size { is_at(spheres, ids, at, old_ids[slot], old_spheres[slot]) }
      }
    })
    and every a in 0..size {
      every b in 0..a { ids[a] != ids[b] }
    }
}

proof fn closing_full(
  spheres: [Packed],
  ids: [Id],
  old_spheres: [Packed],
  old_ids: [Id],
  used: [Mask],
  index: Int,
) {
  require 0 <= index < used.size,
    used[index] == all_lanes,
    used.size * lanes <= ids.size,
    are_distinct(old_ids, used)
  require is_closed(spheres, ids, old_spheres, old_ids, used, index * lanes, index * lanes)
  claim is_closed(
    spheres,
    ids,
    old_spheres,
    old_ids,
    used,
    (index + 1) * lanes,
    (index + 1) * lanes,
  )
}

proof fn reordering(spheres: [Packed], ids: [Id], old_spheres: [Packed], old_ids: [Id]) {
  require spheres.size == ids.size, old_spheres.size == old_ids.size
  require is_reordered(spheres, ids, old_spheres, old_ids), old_ids.all_distinct(id => id)
  claim ids.all_distinct(id => id)
  claim every id: Id {
    every sphere: Packed {
      is_listed(spheres, ids, id, sphere) == is_listed(old_spheres, old_ids, id, sphere)
    }
  }
}

// Where the object that's dealt to a slot comes from.
spec fn source_of(slot: Int, batch_size: Int) -> Int { slot / lanes * batch_size + slot % lanes }

// The batches from `first` on have been dealt their objects.
spec fn is_spread(
  spheres: [Packed],
  ids: [Id],
  used: [Mask],
  old_spheres: [Packed],
  old_ids: [Id],
  batch_size: Int,
  first: Int,
) -> Bool {
  first >= 0 and every slot in first * lanes..used.size * lanes {
    is_used(used, slot)
        == (slot % lanes < batch_size and source_of(slot, batch_size) < old_ids.size)
      and if is_used(used, slot) {
        slot < min(spheres.size, ids.size)
          and is_at(old_spheres, old_ids, source_of(slot, batch_size), ids[slot], spheres[slot])
      } else {
        true
      }
  }
}

proof fn spreading(
  spheres: [Packed],
  ids: [Id],
  used: [Mask],
  old_spheres: [Packed],
  old_ids: [Id],
  batch_size: Int,
) {
  require 0 < batch_size <= lanes,
    used.size == old_ids.size.ceil_div(batch_size),
    old_spheres.size == old_ids.size
  require is_spread(spheres, ids, used, old_spheres, old_ids, batch_size, 0),
    old_ids.all_distinct(id => id)
  claim are_distinct(ids, used)
  claim every id: Id {
    every sphere: Packed {
      is_stored(spheres, ids, used, id, sphere) == is_listed(old_spheres, old_ids, id, sphere)
    }
  }

  prove every at in 0..old_ids.size {
    is_stored(spheres, ids, used, old_ids[at], old_spheres[at])
  } by {
    slot = at / batch_size * lanes + at % batch_size
    prove slot / lanes == at / batch_size and slot % lanes == at % batch_size
  }
}

spec fn are_lanes_of(by_member: [Mask; group_size], slots: [Size], group: Int) -> Bool {
  every member in 0..group_size {
    every lane in 0..lanes {
      has_bit(by_member[member], lane)
        == slots.any(slot => slot == (group * group_size + member) * lanes + lane)
    }
  }
}

// The survey is right about each object in the boxes from `first` on, which have `span` slots each.
spec fn Batches.is_surveyed(self, survey: Survey, view: View, first: Int, span: Int) -> Bool {
  span > 0 and every slot in first * span..(first + bounds.width) * span {
    if @has(slot) {
      0 <= slot / span - first < bounds.width
        and survey.suits(slot / span - first, view, @spheres[slot])
    }
  }
}

spec fn Batches.are_lanes_picked(
  self,
  view: View,
  hidden: [Size],
  index: Int,
  kept: Mask,
  levels: [Level; lanes],
) -> Bool {
  every lane in 0..lanes {
    has_bit(kept, lane) == @picks(view, hidden, index * lanes + lane)
      and (not has_bit(kept, lane) or levels[lane] == view.level(@spheres[index * lanes + lane]))
  }
}

proof fn appending(
  batches: Batches,
  view: View,
  hidden: [Size],
  before: Visible,
  at: Int,
  after: Visible,
  end: Int,
  index: Int,
  kept: Mask,
  levels: [Level; lanes],
) {
  spec written = lanes_of(kept, lanes)

  require batches.has_no_id_twice(), 0 <= index < batches.used.size
  require batches.are_picks(view, hidden, before, at, index * lanes)
  require batches.are_lanes_picked(view, hidden, index, kept, levels)
  require end == at + written.size, end <= after.ids.size
  require every i in 0..at {
    after.ids[i] == before.ids[i] and after.levels[i] == before.levels[i]
  }

  require every i, lane in written {
    after.ids[at + i] == batches.ids[index * lanes + lane] and after.levels[at + i] == levels[lane]
  }

  claim batches.are_picks(view, hidden, after, end, (index + 1) * lanes)

  prove every i in at..end {
    slot = index * lanes + written[i - at]
    batches.picks(view, hidden, slot)
      and after.ids[i] == batches.ids[slot]
      and after.levels[i] == view.level(batches.spheres[slot])
  }

  prove every slot in index * lanes..(index + 1) * lanes {
    if batches.picks(view, hidden, slot) {
      any i in at..end { after.ids[i] == batches.ids[slot] }
    }
  } by {
    prove written.has(slot - index * lanes)
  }
}
