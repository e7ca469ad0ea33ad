test "a greater sum is never quieter" (a: i32, b: i32) {
  expect limited(min(a, b)) <= limited(max(a, b))
}

expect limited(12_000_000) == 16_384
expect limited(-1_000_000_000_000) == -32_766
