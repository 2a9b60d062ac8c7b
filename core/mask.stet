// Vector code here works on 64 lanes at a time, and a mask has a bit for each of them.
import masks

pub const lanes = 64

pub type Lane = masks.Lane64
pub type Mask = u64
pub type Row = [F32; lanes]

pub const all_lanes = Mask.max_value()
pub const zeros: Row = [0.0; lanes]

// The first `count` lanes, or all of them if there aren't that many.
pub inline fn first_lanes(count: Size) -> Mask {
  claim every lane in 0..lanes { has_bit(result, lane) == (lane < count) }

  if count >= lanes { all_lanes } else { (Mask(1) << count) - 1 }
}

pub inline fn has_lane(mask: Mask, lane: Lane) -> Bool { ((mask >> lane) & 1) == 1 }

// With a test on F32s, two halves compile to far better code than `bitmask_x64` does.
pub inline fn lanes_where(is_set: fn(Lane) -> Bool) -> Mask {
  claim every lane in 0..lanes { has_bit(result, lane) == is_set(lane) }

  low = masks.bitmask_x32(lane => is_set(lane))
  high = masks.bitmask_x32(lane => is_set(lane + 32))
  Mask(low) | (Mask(high) << 32)
}

// Works something out for each lane, side by side.
pub inline fn row_of<T: Plain>(item: fn(Lane) -> T) -> [T; lanes] {
  claim every lane in 0..lanes { identical(result[lane], item(lane)) }

  var row = [item(0); lanes]
  for lane in 0..lanes { row[lane] = item(lane) }
  row
}

pub inline fn each_lane(mask: Mask, visit: fn(Int)) {
  var left = mask
  while left != 0 {
    invariant every k in 0..lanes {
      has_bit(left, k) == (has_bit(mask, k) and k >= masks.first_set_bit(left))
    }

    visit(masks.first_set_bit(left))
    left = masks.clear_first_set_bit(left)
  }
}

// Each of these is one instruction, unlike `max` and `min`, which have to look for a NaN.
pub inline fn larger(a: F32, b: F32) -> F32 {
  if a > b { a } else { b }
}

pub inline fn smaller(a: F32, b: F32) -> F32 {
  if a < b { a } else { b }
}
