// The answer for one frame.
import masks
import ./detail { Level }

// The game's own number for an object, such as its index in a list of entities.
pub type Id = u32

// The objects that may be in view, in no particular order: `ids[i]` deserves `levels[i]`. Keep one
// from frame to frame, so that its memory is reused.
pub type Visible { pub readonly ids: List<Id>, pub readonly levels: List<Level> }
  claim @ids.size == @levels.size

pub fn Visible.new() -> Visible { Visible { ids: [], levels: [] } }

internal fn Visible.clear(edit self) {
  @ids.clear()
  @levels.clear()
}

// Adds the object in each lane whose bit is set in the mask.
internal inline fn Visible.add_lanes(edit self, mask: u64, ids: [Id; 64], levels: [Level; 64]) {
  if mask == u64.max_value() {
    @ids.extend(ids)
    @levels.extend(levels)
    return
  }

  var left = mask
  while left != 0 {
    lane = masks.first_set_bit(left)
    @ids.push(ids[lane])
    @levels.push(levels[lane])
    left = masks.clear_first_set_bit(left)
  }
}
