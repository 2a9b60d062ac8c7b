import random { Rng }
import vectors { vec3 }

// A whole number that an F32 can hold. Many have so few digits that their squares fit in one too.
fn any_whole(edit rng: Rng) -> Int {
  most = [0, 1, 2000, 1 << 24][rng.below(4)]
  rng.between(-most, most) * (1 << [0, 0, 30, rng.below(30)][rng.below(4)])
}

// The proofs leave close calls to `is_exactly_beyond`, so this checks those with whole numbers.
test "a distance is beyond a limit exactly when integer arithmetic says so" (seed: u64) {
  var rng = random.new(seed)
  unit = F64(2.0).powi(rng.between(-70, 4))
  for _ in 0..200 {
    (a, b) =
      (List.filled_by(3, _ => any_whole(edit rng)), List.filled_by(3, _ => any_whole(edit rng)))
    var exact: i128 = 0
    for axis in 0..3 { exact += i128(a[axis] - b[axis]) * i128(a[axis] - b[axis]) }

    from = (vec3(F64(a[0]), F64(a[1]), F64(a[2])) * unit).to_f32()
    to = (vec3(F64(b[0]), F64(b[1]), F64(b[2])) * unit).to_f32()
    nearest = F32(F64(exact) * unit * unit)
    for limit in [nearest.nextafter(0.0), nearest, nearest.nextafter(F32.infinity())] {
      expect is_beyond(from, to, limit) == (exact > i128(F64(limit) / (unit * unit)))
    }
  }
}
