import random
import ./sphere { Sphere }

test "a shuffled grid is gathered into cubes, one for each batch" {
  grid = List.filled_by(
    32 * 16 * 16,
    i => Sphere(vec3(F32(i % 16), F32(i / 16 % 16), F32(i / 256)), 1.0).pack(),
  )
  var rng = random.new(1), ids = List.filled_by(grid.size, i => Id(i))
  rng.shuffle(edit ids)
  var spheres = ids.map(id => grid[id])
  _ = arrange(edit spheres, edit ids, 64)
  for i, id in ids { expect spheres[i].unpack() == grid[id].unpack() }
  for batch in spheres.chunks(64) {
    expect batch.all(sphere => (sphere.center() - batch[0].center()).max_abs_component() <= 3.0)
  }
}

test "objects in one spot are all kept" {
  all = List.filled_by(each(0, 1, 64, 65, 4096, 4097), i => Id(i))
  var ids = copy all, spheres = List.filled(all.size, Sphere(vec3(1.0, 1.0, 1.0), 1.0).pack())
  _ = arrange(edit spheres, edit ids, 64)
  expect ids.sorted() == all
}

test "each object is in its own batch's region" {
  (size, batch_size) = (each(1, 57, 200, 1100, 2500), each(56, 64))
  var rng = random.new(1), ids = List.filled_by(size, i => Id(i))
  var spheres =
    ids.map(_ => Sphere(vec3(rng.float(), rng.float(), rng.float()).to_f32(), 1.0).pack())
  regions = arrange(edit spheres, edit ids, batch_size)
  expect regions.count() == size.ceil_div(batch_size)
  for i, sphere in spheres { expect regions.find(sphere) == i / batch_size }
}
