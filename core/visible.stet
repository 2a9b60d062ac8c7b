// The answer for one frame.
import ./detail { Level }
import ./mask { Mask, all_lanes, each_lane, lanes }

// The game's own number for an object, such as its index in a list of entities.
pub type Id = u32

// The objects that may be in view, in no particular order: `ids[i]` deserves `levels[i]`. Keep one
// from frame to frame, so that its memory is reused.
pub type Visible { pub readonly ids: List<Id>, pub readonly levels: List<Level> }
  claim @ids.size == @levels.size

pub fn Visible.new() -> Visible { Visible { ids: [], levels: [] } }

internal fn Visible.clear(edit self) {
  @ids.clear()
  @levels.clear()
}

internal inline fn Visible.add_lanes(edit self, kept: Mask, ids: [Id], levels: [Level; lanes]) {
  require ids.size == lanes

  if kept == all_lanes {
    @ids.extend(ids)
    @levels.extend(levels)
    return
  }

  each_lane(kept, lane => {
    @ids.push(ids[lane])
    @levels.push(levels[lane])
  })
}
