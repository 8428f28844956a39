import random

// Checks every lane against the standard library, and returns how many were left to it.
fn check_row(value: fn(Int) -> F64) -> Int {
  var values: Row = [0.0; width], digits = Digits(), out = [u8(0); max_bytes]
  for k in 0..width { values[k] = value(k) }
  digits.set(values)
  for k in 0..width {
    size = digits.write(k, edit out)
    expect out[..size].utf8_lossy() == "{values[k]}"
  }

  digits.sizes.count(size => size == 0)
}

fn check_around(x: F64) {
  _ = check_row(k => F64.from_bits(x.bits() +% u64(k) -% width / 2))
}

test "any float is written as the standard library writes it" (x: F64) { check_around(x) }

test "zero, negative and infinite floats get the standard library's text" {
  check_around(each(0.0, -0.0, F64.infinity(), -1.5))
}

test "powers of ten and of two get the standard library's digits" {
  for power in -12..24 { check_around(F64.from_decimal(1, power)) }
  for power in -30..30 { check_around(F64(1).ldexp(power)) }
}

test "short decimals and binary fractions get the standard library's digits" (seed: u32) {
  var rng = random.new(seed)
  for count in 1..=17 {
    check_around(F64.from_decimal(rng.below(Int(10).pow(count)), rng.below(16) - 7 - count))
    check_around(F64(rng.below(1 << (3 * count))).ldexp(rng.below(44) - 20 - 3 * count))
  }
}

test "nearly all floats of an ordinary size are written in lanes" {
  var rng = random.new(1), slow = 0
  for _ in 0..5000 {
    slow += check_row(_ => F64(10).pow(13.0 * rng.float() - 6.0))
  }

  expect slow < 100
}
