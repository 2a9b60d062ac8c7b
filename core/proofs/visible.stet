// Why eight lanes at a time pack as one lane at a time would.
part of visible

// A mask's lanes before `end`, in order.
internal spec fn lanes_of(mask: Mask, end: Int) -> [Int] {
  claim result.size <= max(end, 0)
  claim every lane in result { 0 <= lane < end and has_bit(mask, lane) }
  claim every lane in 0..end {
    if has_bit(mask, lane) { result.has(lane) }
  }

  claim every i in 0..result.size {
    every j in 0..i { result[j] < result[i] }
  }

  if end <= 0 { return [] }
  if has_bit(mask, end - 1) { lanes_of(mask, end - 1) + [end - 1] } else { lanes_of(mask, end - 1) }
}

spec fn is_order(order: [u8; 8], mask: Mask) -> Bool {
  every i, lane in lanes_of(mask, 8) { order[i] == lane }
}

proof fn packing(kept: Mask, part: Int, mask: u8) {
  require 0 <= part < 8, mask == u8.wrap(kept >> (part * 8))

  spec (before, after) = (lanes_of(kept, part * 8), lanes_of(kept, part * 8 + 8))
  claim after.size == before.size + mask.count_ones() and after[..before.size] == before
  claim every i in 0..mask.count_ones() {
    after[before.size + i] == part * 8 + (packing_orders.by_mask[mask][i] & 7)
  }

  joining(kept, part * 8, mask, 8)
}

proof fn joining(kept: Mask, first: Int, mask: Mask, end: Int) {
  require 0 <= first,
    0 <= end,
    every lane in 0..end { has_bit(mask, lane) == has_bit(kept, first + lane) }
  claim lanes_of(kept, first + end)
    == lanes_of(kept, first) + lanes_of(mask, end).map(lane => first + lane)

  if end > 0 { joining(kept, first, mask, end - 1) }
}
