test "a sum of decimals is the decimal that would be typed" (a: i32, b: i32, places: u8) {
  exponent = -Int(places % 10)
  expect add(F64.from_decimal(a, exponent), F64.from_decimal(b, exponent))
    == F64.from_decimal(Int(a) + b, exponent)
}

test "other sums keep all their digits" {
  (a, b) = each((1.0 / 3, 1.0), (1e9, 1e-5), (1e300, 1e299), (1e-300, 3e-300), (0.1 + 0.2, 0.0))
  expect add(a, b) == a + b
}
