// What the proofs about planes and about levels both need to know of rounding. One rounding to an
// F32 is at most 6e-8 of a number, or 1e-45 if it underflows.

// One coordinate of an offset from the camera, in F32 and in F64.
pub spec fn is_offset(rounded: F32, exact: F64) -> Bool {
  rounded.abs() <= 2.1e18
    and exact.abs() <= 2.1e18
    and (F64(rounded) - exact).abs() <= 6e-8 * exact.abs() + 1e-44
}

pub proof fn offset_error(from: F32, to: F32) {
  require from.abs() <= 1e18, to.abs() <= 1e18
  claim is_offset(to - from, F64(to) - F64(from)) by { cases to >= from }
}
