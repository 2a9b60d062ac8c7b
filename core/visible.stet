// The answer for one frame.
part proofs/visible

import ./detail { Level }
import ./mask { Mask, has_lane, lanes }

// The game's own number for an object, such as its index in a list of entities.
pub type Id = u32

// The objects that may be in view, in no particular order: `ids[i]` deserves `levels[i]`. Keep one
// from frame to frame, so that its memory is reused.
pub type Visible { pub readonly ids: List<Id>, pub readonly levels: List<Level> }
  claim @ids.size == @levels.size

pub fn Visible.new() -> Visible { Visible { ids: [], levels: [] } }

internal fn Visible.push(edit self, id: Id, level: Level) {
  @ids.push(id)
  @levels.push(level)
}

// A cull writes over the last frame's answer, so that the lists needn't be cleared or grown for
// each object, and then cuts them to size.
internal inline fn Visible.grow_to(edit self, size: Size) {
  @ids.grow_to(size, 0)
  @levels.grow_to(size, 0)
}

internal fn Visible.truncate(edit self, size: Size) {
  @ids.truncate(size)
  @levels.truncate(size)
}

// Writes the `kept` lanes from `at` on, and returns where they end. What's after them, up to a
// whole batch, is overwritten too.
internal simd fn Visible.write_lanes(
  edit self,
  at: Size,
  kept: Mask,
  ids: [Id],
  levels: [Level; lanes],
) -> Size {
  require ids.size == lanes

  spec written = lanes_of(kept, lanes)
  claim result == at + written.size and result <= @ids.size
  claim every i in 0..at { @ids[i] == (old @ids)[i] and @levels[i] == (old @levels)[i] }
  claim every i, lane in written {
    @ids[at + i] == ids[lane] and @levels[at + i] == levels[lane]
  }

  edit id_room = @ids[at..at + lanes]
  edit level_room = @levels[at..at + lanes]
  var count: Size = 0
  for part in 0..lanes / 8 {
    spec done = lanes_of(kept, part * 8)

    invariant count == done.size
    invariant every i, lane in done { id_room[i] == ids[lane] and level_room[i] == levels[lane] }

    mask = u8.wrap(kept >> (part * 8))
    order = packing_orders.by_mask[mask]
    proof packing(kept, part, mask)
    shuffle(ids.chunk(part, 8), order, edit id_room[count..count + 8])
    shuffle(levels.chunk(part, 8), order, edit level_room[count..count + 8])
    count += mask.count_ones()
  }

  at + count
}

// This is one instruction. The copy and the mask show the compiler that it can be.
inline fn shuffle<T: Plain>(items: [T], order: [u8; 8], edit shuffled: [T]) {
  require items.size == 8, shuffled.size == 8
  claim every k in 0..8 { identical(shuffled[k], items[order[k] & 7]) }

  var row = [items[0]; 8]
  for k in 0..8 { row[k] = items[k] }
  for k in 0..8 { shuffled[k] = row[order[k] & 7] }
}

// For each mask of eight lanes, the lanes that it has, in order.
type PackingOrders { by_mask: List<[u8; 8]> }
  claim @by_mask.size == 256 and every mask in 0..256 { is_order(@by_mask[mask], Mask(mask)) }

const packing_orders = PackingOrders.new()

fn PackingOrders.new() -> PackingOrders {
  PackingOrders { by_mask: List.filled_by(256, mask => packing_order(Mask(mask))) }
}

fn packing_order(mask: Mask) -> [u8; 8] {
  claim is_order(result, mask)

  var order = [u8(0); 8], count = 0
  for lane in 0..8 {
    invariant count == lanes_of(mask, lane).size
    invariant every i, done in lanes_of(mask, lane) { order[i] == done }

    if has_lane(mask, lane) {
      order[count] = u8(lane)
      count += 1
    }
  }

  order
}
