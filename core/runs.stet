// How the table follows a run of ids, so that the run has the lowest keys, and the fewest entries.
//
// It finds where a run begins when the second id arrives, and again at each regroup. In between, it
// slides the entries along as the run moves up or down.
part of slots

// A slide moves every entry, so it has to gain a share of them to be worth it. With the two shares
// below, up to about an eighth of the entries are vacant, which is well within NOTES.md's limit on
// a run's memory. Smaller ones would mean more slides.

// Going up, the front is looked at each time that the entries grow by a sixteenth, and is dropped
// if more than a sixteenth are vacant.
const upward_share = 16

// Going down, a slide leaves an eighth to spare, for the ids that are still to come.
const downward_share = 8

// Ids that span more than half of the table are taken to be scattered, and aren't followed.
fn longest_run(mask: u32) -> Size { Size(mask / 2) }

// If the first two ids are in a row, keys start from there. One id isn't enough to go by, since it
// may be any of the lowest ids, in a shuffled order.
fn Slots.start_run(edit self, second: Id) {
  claim every id: Id { @find(id) == (old self).find(id) }

  for neighbor in [second -% 1, second +% 1] {
    slot = @take_out(neighbor) else continue
    if @entries.shrink_if_empty() { (@first, @next_look) = (neighbor, 0) }
    @place(neighbor, slot)
  }
}

// An empty table with entries for these objects, which are first in their batches.
simd fn Slots.ready_for(batches: Batches) -> Slots {
  claim every id: Id { result.find(id) is none }

  // Measuring from the opposite id keeps a run in one piece, even if it wraps to 0.
  opposite = (batches.ids.first() else return Slots()) ^ (1 << 31)
  (low, high) = range_of(batches, id => id -% opposite)
  count = batches.count() * lanes
  mask = mask_for(count)
  (first, last_entry) = if high - low <= longest_run(mask) {
    (opposite +% low, high - low)
  } else {
    (Id(0), range_of(batches, id => id & mask).1)
  }

  Slots { first, entries: Entries.for_count(count, Size(last_entry) + 1) }
}

inline fn range_of(batches: Batches, measure: fn(Id) -> u32) -> (u32, u32) {
  var low = u32.max_value(), high: u32 = 0
  for index, members in batches.used {
    for id in batches.ids.chunk(index, lanes)[..members.count_ones()] {
      (low, high) = (min(low, measure(id)), max(high, measure(id)))
    }
  }

  (low, high)
}

// Takes an id that the entries don't reach, and slides them if it's just off either end.
fn Slots.follow_run(edit self, id: Id) {
  claim every other: Id { @find(other) == (old self).find(other) }

  size = @entries.size()
  if size > longest_run(@entries.mask) { return }
  if @key(id) == size >= @next_look { @follow_upward() } else { @follow_downward(id) }
}

fn Slots.follow_upward(edit self) {
  proved require @entries.size() <= @entries.mask
  claim every id: Id { @find(id) == (old self).find(id) }

  vacant = @entries.vacant_count()
  if vacant > @entries.size() / upward_share {
    @entries.slide_forward(vacant)
    @first +%= Id(vacant)
  }

  @next_look = @entries.size() + @entries.size() / upward_share
}

fn Slots.follow_downward(edit self, id: Id) {
  claim every other: Id { @find(other) == (old self).find(other) }

  // Only the low bits count, since an index may come back under a new generation in its high bits.
  behind = Size((@first -% id) & @entries.mask)
  size = @entries.size()
  distance = behind + size / downward_share

  // Going back no farther than the entries are long limits the pause.
  if behind == 0 or behind > size or size + distance > longest_run(@entries.mask) { return }
  @entries.slide_back(distance)
  @first -%= Id(distance)
}
