// Orders objects so that each batch holds close neighbors, and so has a small box.
import sorted
import vectors { Axis }
import ./mask { lanes }
import ./sphere { Sphere }
import ./visible { Id }

pub type Object = (Id, Sphere)

// Halves the objects along their widest axis, and then each half in turn, as a k-d tree does.
pub fn arrange(edit objects: [Object]) {
  claim terminates

  if objects.size <= lanes { return }

  // The cut falls between batches, and if it can, between the groups that share a Bounds.
  unit = if objects.size > lanes * lanes { lanes * lanes } else { lanes }
  cut = objects.size.ceil_div(unit) / 2 * unit
  match widest_axis(objects) {
    0 => sorted.select_nth(edit objects, cut, (a, b) => a.1.center.x < b.1.center.x)
    1 => sorted.select_nth(edit objects, cut, (a, b) => a.1.center.y < b.1.center.y)
    else => sorted.select_nth(edit objects, cut, (a, b) => a.1.center.z < b.1.center.z)
  }

  // allow(deep-input): each call halves the batches, so a million objects take 15 levels.
  arrange(edit objects[..cut])
  arrange(edit objects[cut..])
}

// This only looks at about 64 of the objects, since a wrong guess can't change what's visible.
fn widest_axis(objects: [Object]) -> Axis {
  require objects.size >= 64

  var low = objects[0].1.center, high = low
  for i in 0..objects.size by objects.size / 64 {
    (_, sphere) = objects[i]
    (low, high) = (low.min(sphere.center), high.max(sphere.center))
  }

  (high - low).dominant_axis()
}
