// Orders objects so that each batch holds close neighbors, and so has a small box.
import vectors { Axis, vec3 }
import ./bounds
import ./median
import ./proofs/order { is_reordered }
import ./sphere { Packed }
import ./visible { Id }

// Remembers where the world was cut, so that a new object can join its neighbors. The cut between
// two batches is under the index of the second.
pub type Regions { cuts: List<Cut> }

data Cut { axis: u8 where it <= 2, at: F32 }

pub fn Regions.new() -> Regions { Regions { cuts: [] } }

// Each of the first this many batches has a region, and together they cover all of space.
pub fn Regions.count(self) -> Size { @cuts.size }

// The batch whose region has this sphere's center.
pub inline fn Regions.find(self, sphere: Packed) -> Size? {
  if @cuts.is_empty() { return none }

  center = [sphere.x, sphere.y, sphere.z]
  var first: Size = 0, count = @cuts.size
  while count > 1 {
    // This has no branch, since it would be guessed wrong half of the time.
    front = front_count(count)
    cut = @cuts[first + front]
    is_behind = Int(center[cut.axis] >= cut.at)
    first += is_behind * front
    count = front + is_behind * (count - 2 * front)
  }

  first
}

// How many of these batches go in front of their first cut. If it can, the cut falls between the
// groups that are surveyed together.
inline fn front_count(count: Size) -> Size {
  if count > bounds.width { count.ceil_div(bounds.width) / 2 * bounds.width } else { count / 2 }
}

// Halves the objects along their widest axis, and then each half in turn, as a k-d tree does.
// Afterward, each `batch_size` of them in a row are neighbors.
pub fn arrange(edit spheres: [Packed], edit ids: [Id], batch_size: Size) -> Regions {
  require ids.size == spheres.size, batch_size >= sample_size
  claim is_reordered(spheres, ids, old spheres, old ids)
  claim result.count() == spheres.size.ceil_div(batch_size)

  var cuts = List.filled(spheres.size.ceil_div(batch_size), Cut { axis: 0, at: 0.0 })
  var keys = List.filled(spheres.size + median.padding, F32(0))
  halve(edit spheres, edit ids, batch_size, edit cuts, edit keys)
  Regions { cuts }
}

fn halve(
  edit spheres: [Packed],
  edit ids: [Id],
  batch_size: Size,
  edit cuts: [Cut],
  edit keys: [F32],
) {
  proved require ids.size == spheres.size
  claim terminates
  claim is_reordered(spheres, ids, old spheres, old ids)

  if cuts.size <= 1 { return }

  front = front_count(cuts.size)
  middle = front * batch_size
  axis = widest_axis(spheres)
  cuts[front] = Cut {
    axis: u8(axis),
    at: median.split(edit spheres, edit ids, axis, middle, edit keys),
  }

  spec (split_spheres, split_ids) = (spheres, ids)

  // allow(deep-input): each call halves the batches, so a million objects take 15 levels.
  halve(edit spheres[..middle], edit ids[..middle], batch_size, edit cuts[..front], edit keys)
  halve(edit spheres[middle..], edit ids[middle..], batch_size, edit cuts[front..], edit keys)
  proof order.cutting(split_spheres, split_ids, middle)
  proof order.cutting(spheres, ids, middle)
}

// `arrange` needs a `batch_size` of at least this.
pub const sample_size = 32

// This only looks at a sample, since a wrong guess can't change what's visible. A near tie always
// goes the same way, so that the next regroup finds most objects on the right side already.
simd fn widest_axis(spheres: [Packed]) -> Axis {
  require spheres.size >= sample_size

  var box = bounds.empty
  for i in 0..sample_size {
    box.include(spheres[i * (spheres.size - 1) / (sample_size - 1)])
  }

  box.size().times(vec3(1.2, 1.0, 1.1)).dominant_axis()
}
