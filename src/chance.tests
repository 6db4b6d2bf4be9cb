test "a fraction is written exactly, and in its lowest terms" (chance: Chance) {
  [top, bottom] = fraction_text(chance).split('/').filter_map(part => part.to_int())
    else panic("it isn't a fraction")
  expect i128(top) * certain == i128(chance) * bottom
  expect top.gcd(bottom) == 1
}

test "a percentage is the nearest tenth, unless that would be under a tenth" {
  for hundredths in 1..=10_000 {
    text = percent_text(certain.mul_div(hundredths, 10_000, :up) else panic("it's a chance"))
    tenths = (hundredths + 5) / 10
    expect text == if hundredths < 10 { "<0.1%" } else { "{(F64(tenths) / 10).to_fixed(1)}%" }
  }
}
