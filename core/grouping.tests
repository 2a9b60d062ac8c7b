import random
import ./sphere { Sphere }

test "a shuffled grid is gathered into cubes, one for each batch" {
  grid = List.filled_by(
    32 * 16 * 16,
    i => Sphere(vec3(F32(i % 16), F32(i / 16 % 16), F32(i / 256)), 1.0).pack(),
  )
  var rng = random.new(1), ids = List.filled_by(grid.size, i => Id(i))
  rng.shuffle(edit ids)
  var spheres = ids.map(id => grid[id])
  arrange(edit spheres, edit ids, 64)
  for i, id in ids { expect spheres[i].unpack() == grid[id].unpack() }
  for batch in spheres.chunks(64) {
    expect batch.all(sphere => (sphere.center() - batch[0].center()).max_abs_component() <= 3.0)
  }
}

test "objects in one spot are all kept" {
  all = List.filled_by(each(0, 1, 64, 65, 4096, 4097), i => Id(i))
  var ids = copy all, spheres = List.filled(all.size, Sphere(vec3(1.0, 1.0, 1.0), 1.0).pack())
  arrange(edit spheres, edit ids, 64)
  expect ids.sorted() == all
}
