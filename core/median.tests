import random { Rng }
import vectors { vec3 }
import ./sphere { Sphere }

type Spread = even | tied | zeros | outliers | any_scale

fn any_key(edit rng: Rng, spread: Spread) -> F32 {
  sign = if rng.chance(0.5) { 1.0 } else { -1.0 }
  F32(match spread {
    :even => sign * rng.float()
    :tied => F64(rng.below(4))
    :zeros => sign * 1e-45 * F64(rng.below(3))
    :outliers => sign * if rng.chance(0.05) { 1e17 } else { rng.float() }
    :any_scale => sign * F64(10.0).pow(17.0 - 62.0 * rng.float())
  })
}

test "a split agrees with a sort, and keeps each id with its sphere" (seed: u64, spread: Spread) {
  var rng = random.new(seed)
  (size, axis) = (rng.between(width, 300), Axis(rng.below(3)))
  cut = rng.between(1, size - 1)
  all = List.filled_by(size, _ => {
    Sphere(
      vec3(any_key(edit rng, spread), any_key(edit rng, spread), any_key(edit rng, spread)),
      1.0,
    )
  })

  var spheres = all.map(sphere => sphere.pack()), ids = List.filled_by(size, i => Id(i))
  var keys = List.filled(size + padding, F32(0))
  pivot = split(edit spheres, edit ids, axis, cut, edit keys)

  expect pivot == all.map(sphere => sphere.center.component(axis)).sorted()[cut]
  expect spheres[..cut].all(sphere => sphere.center().component(axis) <= pivot)
  expect spheres[cut..].all(sphere => sphere.center().component(axis) >= pivot)
  expect ids.sorted() == List.filled_by(size, i => Id(i))
  for i, id in ids { expect spheres[i].unpack() == all[id] }
}
