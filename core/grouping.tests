import random
import vectors { vec3 }

test "a shuffled grid is gathered into cubes, one for each batch" {
  var rng = random.new(1), objects = List<Object>()
  for i in 0..32 * 16 * 16 {
    objects.push((Id(i), Sphere(vec3(F32(i % 16), F32(i / 16 % 16), F32(i / 256)), 1.0)))
  }

  rng.shuffle(edit objects)
  arrange(edit objects)
  for batch in objects.chunks(lanes) {
    expect batch.all(
      ((_, sphere)) => (sphere.center - batch[0].1.center).max_abs_component() <= 3.0
    )
  }
}

test "objects in one spot are all kept" {
  ids = List.filled_by(each(0, 1, 64, 65, 4096, 4097), i => Id(i))
  var objects = ids.map(id => (id, Sphere(vec3(1.0, 1.0, 1.0), 1.0)))
  arrange(edit objects)
  expect objects.map(((id, _)) => id).sorted() == ids
}
