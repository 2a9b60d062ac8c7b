// What it means to reorder objects, whose spheres and ids are in two lists.
import ../sphere { Packed }
import ../visible { Id }

pub spec fn objects(spheres: [Packed], ids: [Id]) -> [(Packed, Id)] {
  opaque

  claim result.size == min(spheres.size, ids.size)
  claim every i in 0..result.size { identical(result[i], (spheres[i], ids[i])) }

  range_list(0, min(spheres.size, ids.size)).map(i => (spheres[i], ids[i]))
}

// No object is lost or repeated, and each id stays with its sphere.
pub spec fn is_reordered(
  spheres: [Packed],
  ids: [Id],
  old_spheres: [Packed],
  old_ids: [Id],
) -> Bool {
  is_permutation(objects(spheres, ids), objects(old_spheres, old_ids))
}

pub proof fn swapping(spheres: [Packed], ids: [Id], i: Int, j: Int) {
  require spheres.size == ids.size
  claim if 0 <= i < ids.size and 0 <= j < ids.size {
    is_reordered(spheres.swapped(i, j), ids.swapped(i, j), spheres, ids)
  }

  if 0 <= i < ids.size and 0 <= j < ids.size {
    prove identical(
      objects(spheres.swapped(i, j), ids.swapped(i, j)),
      objects(spheres, ids).swapped(i, j),
    )
  }
}

pub proof fn cutting(spheres: [Packed], ids: [Id], at: Int) {
  require spheres.size == ids.size, 0 <= at <= ids.size
  claim identical(
    objects(spheres, ids),
    objects(spheres[..at], ids[..at]) + objects(spheres[at..], ids[at..]),
  )
}
