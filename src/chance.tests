test "a fraction is written exactly, and in its lowest terms" (
  some_parts: [u64; 3],
  other_parts: [u64; 3],
  factor: u64,
) {
  scale = Nat.from_u64(factor).add(Nat.from_u64(1))
  parts = Nat.from_limbs(some_parts).mul(scale)
  whole = parts.add(Nat.from_limbs(other_parts).mul(scale))
  if whole.is_zero() { return }

  [top, bottom] = fraction_text(Chance { parts, whole })
      .split('/')
      .filter_map(part => Nat.parse_decimal(part))
    else panic("it isn't a fraction")
  expect top.mul(whole) == parts.mul(bottom)
  expect top.gcd(bottom) == Nat.from_u64(1)
}

test "a percentage is the nearest tenth, unless it's less than a tenth from either end" {
  for hundredths in 1..=10_000 {
    tenths = (hundredths + 5) / 10
    expect percent_text(of(u64(hundredths), 10_000)) == match hundredths {
      1..=9 => "<0.1%"
      9991..=9999 => ">99.9%"
      else => "{(F64(tenths) / 10).to_fixed(1)}%"
    }
  }
}

test "a chance that's all but certain isn't shown as certain" {
  parts = Nat.from_u64(10).pow(60)
  almost = Chance { parts, whole: parts.add(Nat.from_u64(1)) }
  expect percent_text(almost) == ">99.9%"
  expect fraction_text(almost) == "1{"0".repeat(60)}/1{"0".repeat(59)}1"
}
