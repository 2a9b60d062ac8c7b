// Splits objects in place at a given rank along an axis.
//
// It finds the exact coordinate to split at by counting, with vector instructions. Then it only has
// to swap the objects that are on the wrong side.
import masks
import vectors { Axis }
import ./mask { Mask, first_lanes, lanes, lanes_where, larger, smaller }
import ./proofs/order { is_reordered }
import ./sphere { Packed }
import ./visible { Id }

// An object's "key" is its coordinate along the axis. Keys are read a row at a time, so there has
// to be room for this many after the last.
pub const padding = lanes

const width = 16

const infinity = F32.infinity()

// Puts the `cut` objects with the lowest keys first, and returns the lowest key of the rest. `keys`
// is scratch space.
pub simd fn split(
  edit spheres: [Packed],
  edit ids: [Id],
  axis: Axis,
  cut: Size,
  edit keys: [F32],
) -> F32 {
  require ids.size == spheres.size, spheres.size >= width, keys.size >= spheres.size + padding
  require 0 < cut < spheres.size
  claim is_reordered(spheres, ids, old spheres, old ids)

  span = read_keys(spheres, axis, edit keys)
  pivot = find_pivot(keys, spheres.size, span, cut)
  swap_across(edit spheres, edit ids, keys, cut, pivot.key)
  if pivot.is_tied {
    // Some that are beyond the tie may have stayed in front.
    _ = read_keys(spheres, axis, edit keys)
    swap_across(edit spheres, edit ids, keys, cut, pivot.key.nextafter(infinity))
  }

  pivot.key
}

data Span { low: F32, high: F32 }

// Returns the lowest and highest keys. It fills up the last row with keys that are higher than any.
inline fn read_keys(spheres: [Packed], axis: Axis, edit keys: [F32]) -> Span {
  require keys.size >= spheres.size + padding

  match axis {
    0 => read_keys_by(spheres, edit keys, sphere => sphere.x)
    1 => read_keys_by(spheres, edit keys, sphere => sphere.y)
    else => read_keys_by(spheres, edit keys, sphere => sphere.z)
  }
}

inline fn read_keys_by(spheres: [Packed], edit keys: [F32], key_of: fn(Packed) -> F32) -> Span {
  require spheres.size >= width, keys.size >= spheres.size + padding

  var low = [infinity; width], high = [-infinity; width], row = [F32(0); width]
  for i in 0..spheres.size.ceil_div(width) {
    at = min(i * width, spheres.size - width)  // The last row overlaps the one before.
    for k in 0..width { row[k] = key_of(spheres[at + k]) }
    for k in 0..width { keys[at + k] = row[k] }
    for k in 0..width {
      (low[k], high[k]) = (smaller(low[k], row[k]), larger(high[k], row[k]))
    }
  }

  for k in 0..width { keys[spheres.size + k] = infinity }
  Span { low: fold(low, smaller), high: fold(high, larger) }
}

// Exactly `cut` keys are under this one, unless those that equal it fall on both sides of the cut.
data Pivot { key: F32, is_tied: Bool }

inline fn find_pivot(keys: [F32], size: Size, span: Span, cut: Size) -> Pivot {
  // Fewer than `cut` keys are under `low`, and more than `cut` are at most `high`.
  var low = span.low, high = span.high, under_low = 0, up_to_high = size

  // Keys that are evenly spread take a few attempts. After those, every second one halves the
  // number of F32s from `low` to `high`, so the two meet before the attempts run out.
  for attempt in 0..80 {
    if low >= high { break }
    guess = if attempt < 8 or attempt % 2 == 1 {
      low + (high - low) * (F32(cut - under_low) / F32(up_to_high - under_low))
    } else {
      F32.from_ordered_bits(high.ordered_bits() - (high.ordered_bits() - low.ordered_bits()) / 2)
    }

    key = if guess > low { smaller(guess, high) } else { low.nextafter(infinity) }
    rank = rank_of(key, keys[..size.round_up(width)])
    if rank.under == cut { return Pivot { key: rank.next, is_tied: false } }
    if rank.under < cut {
      (low, under_low) = (rank.next, rank.under)
    } else {
      (high, up_to_high) = (rank.previous, rank.under)
    }
  }

  Pivot { key: low, is_tied: true }
}

// How many keys are under a number, the highest of those, and the lowest of the rest.
data Rank { under: Int, previous: F32, next: F32 }

inline fn rank_of(number: F32, keys: [F32]) -> Rank {
  var under = [u32(0); width], previous = [-infinity; width], next = [infinity; width]
  for i in 0..keys.size / width {
    row = keys.chunk(i, width)
    for k in 0..width {
      is_under = row[k] < number
      under[k] +%= u32(is_under)  // There are at most 2^32 ids, so a lane's count doesn't wrap.
      previous[k] = larger(if is_under { row[k] } else { -infinity }, previous[k])
      next[k] = smaller(if is_under { infinity } else { row[k] }, next[k])
    }
  }

  Rank {
    under: fold(under, (a, b) => a +% b),
    previous: fold(previous, larger),
    next: fold(next, smaller),
  }
}

// Joins a row's lanes in four steps.
inline fn fold<T: Plain>(row: [T; width], join: fn(T, T) -> T) -> T {
  var eight = [row[0]; 8], four = [row[0]; 4]
  for k in 0..8 { eight[k] = join(row[k], row[k + 8]) }
  for k in 0..4 { four[k] = join(eight[k], eight[k + 4]) }
  join(join(four[0], four[1]), join(four[2], four[3]))
}

// Swaps objects before the cut that aren't under the pivot with those after it that are, until one
// side has no more.
simd fn swap_across(edit spheres: [Packed], edit ids: [Id], keys: [F32], cut: Size, pivot: F32) {
  require ids.size == spheres.size, cut <= spheres.size, keys.size >= spheres.size + padding
  claim is_reordered(spheres, ids, old spheres, old ids)

  var front = 0, front_wrong = first_lanes(cut) & ~lanes_under(keys, 0, pivot)
  var back = cut, back_wrong = first_lanes(spheres.size - cut) & lanes_under(keys, cut, pivot)
  loop {
    invariant front <= cut and back <= spheres.size
    invariant is_reordered(spheres, ids, old spheres, old ids)
    decreases (cut - front) + (spheres.size - back)

    for _ in 0..min(front_wrong.count_ones(), back_wrong.count_ones()) {
      (i, j) = (front + masks.first_set_bit(front_wrong), back + masks.first_set_bit(back_wrong))
      proof order.swapping(spheres, ids, i, j)
      spheres.swap(i, j)
      ids.swap(i, j)
      front_wrong = masks.clear_first_set_bit(front_wrong)
      back_wrong = masks.clear_first_set_bit(back_wrong)
    }

    if front_wrong == 0 {
      front += lanes
      if front >= cut { return }
      front_wrong = first_lanes(cut - front) & ~lanes_under(keys, front, pivot)
    } else {
      back += lanes
      if back >= spheres.size { return }
      back_wrong = first_lanes(spheres.size - back) & lanes_under(keys, back, pivot)
    }
  }
}

inline fn lanes_under(keys: [F32], at: Size, pivot: F32) -> Mask {
  row = keys[at..at + lanes]
  lanes_where(lane => row[lane] < pivot)
}
