// Orders objects so that each batch holds close neighbors, and so has a small box.
import vectors { Axis, vec3 }
import ./bounds
import ./median
import ./sphere { Packed }
import ./visible { Id }

// Halves the objects along their widest axis, and then each half in turn, as a k-d tree does.
// Afterward, each `batch_size` of them in a row are neighbors.
pub fn arrange(edit spheres: [Packed], edit ids: [Id], batch_size: Size) {
  require ids.size == spheres.size, batch_size >= sample_size

  var keys = List.filled(spheres.size + median.padding, F32(0))
  halve(edit spheres, edit ids, batch_size, edit keys)
}

fn halve(edit spheres: [Packed], edit ids: [Id], batch_size: Size, edit keys: [F32]) {
  require ids.size == spheres.size, batch_size >= sample_size

  claim terminates

  if spheres.size <= batch_size { return }

  // The cut falls between batches, and if it can, between the groups that are surveyed together.
  group_size = batch_size * bounds.width
  unit = if spheres.size > group_size { group_size } else { batch_size }
  cut = spheres.size.ceil_div(unit) / 2 * unit
  _ = median.split(edit spheres, edit ids, widest_axis(spheres), cut, edit keys)

  // allow(deep-input): each call halves the batches, so a million objects take 15 levels.
  halve(edit spheres[..cut], edit ids[..cut], batch_size, edit keys)
  halve(edit spheres[cut..], edit ids[cut..], batch_size, edit keys)
}

const sample_size = 32

// This only looks at a sample, since a wrong guess can't change what's visible. A near tie always
// goes the same way, so that the next regroup finds most objects on the right side already.
simd fn widest_axis(spheres: [Packed]) -> Axis {
  require spheres.size >= sample_size

  var box = bounds.empty
  for i in 0..sample_size {
    box.include(spheres[i * (spheres.size - 1) / (sample_size - 1)])
  }

  box.size().times(vec3(1.2, 1.0, 1.1)).dominant_axis()
}
