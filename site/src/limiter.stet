// Turns a sum of voices into a sample. The loudest are squeezed, so that a crack of any size never
// wraps round or reaches the full scale.

pub const full_scale = 32_767

// A sum of this size comes out at half of the full scale.
const half_loud = 12_000_000

pub fn limited(sum: Int) -> i16 {
  claim result.sign() == sum.sign() and result.abs() < 32_767

  // Up to half of the full scale it only scales, to within one step.
  claim if sum.abs() <= half_loud {
    (result * 2 * half_loud - sum * 32_767).abs() < 2 * half_loud
  }

  size = if sum.abs() <= half_loud {
    (sum.abs() * full_scale).ceil_div(2 * half_loud)
  } else {
    full_scale - (full_scale / 2 * half_loud).ceil_div(sum.abs())
  }

  i16(sum.sign() * size)
}

// Past that, a greater sum is still never quieter.
pub proof fn limiting_keeps_order(less: Int, more: Int) {
  require -Int.max_value() <= less <= more

  claim limited(less) <= limited(more)

  spec squeeze = full_scale / 2 * half_loud
  if less > 0 { prove squeeze.ceil_div(more) <= squeeze.ceil_div(less) }
  if more < 0 { prove squeeze.ceil_div(-less) <= squeeze.ceil_div(-more) }
}
