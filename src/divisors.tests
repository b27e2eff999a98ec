fn from_limbs(limbs: [u64], negative: Bool = false) -> Integer {
  Integer.from_sign_and_magnitude(negative, big.Nat.from_limbs(limbs))
}

// The answer is proved, but not that it comes without a panic.
fn agrees_with_big(a: Integer, b: Integer) -> Bool {
  greatest_common(a, b) == a.magnitude.gcd(b.magnitude).to_integer()
}

test "long numbers with a common factor" (
  a: List<u64>,
  b: List<u64>,
  common: List<u64>,
  negative: Bool,
) {
  expect agrees_with_big(from_limbs(a, negative), from_limbs(b))
  expect agrees_with_big(
    from_limbs(a).mul(from_limbs(common)),
    from_limbs(b).mul(from_limbs(common)),
  )
}

test "numbers around the size of a word" {
  a = Integer.from_int(1).shl(each(0, 31, 32, 62, 63, 64, 128)).add_int(each(-1, 0, 1))
  b = Integer.from_int(1).shl(each(0, 31, 32, 62, 63, 64, 128)).add_int(each(-1, 0, 1))
  expect agrees_with_big(a, b)
}

test "Fibonacci numbers, which take the most steps" {
  var low = Integer.from_int(1), high = Integer.from_int(1)
  for _ in 0..500 { (low, high) = (high, high.add(low)) }
  expect greatest_common(high, low) == Integer.from_int(1)
}
