// Reads and writes physical quantities, such as 20mK. The program holds each in its SI unit.

pub table Quantity | example: Str {
  temperature      | "a temperature, such as 4.2K or 20mK"
  power            | "a power, such as 1.5W, 14uW or -20dBm"
  length           | "a length, such as 0.2m or 200mm"
  area             | "an area, such as 1.6mm2"
  frequency        | "a frequency, such as 6GHz"
  number           | "a plain number, such as 0.25 or 1e-3"
}

// An amount that isn't zero lies between these, so that no product in the solvers overflows.
const smallest = 1e-30
const largest = 1e30

// Returns the power of ten that turns `unit` into the quantity's SI unit.
table scale(quantity: Quantity, unit: Str) -> Int? {
  :temperature | "K"          => 0
  :temperature | "mK"         => -3
  :power       | "W"          => 0
  :power       | "mW"         => -3
  :power       | "uW" or "µW" => -6
  :power       | "nW"         => -9
  :power       | "pW"         => -12
  :length      | "m"          => 0
  :length      | "cm"         => -2
  :length      | "mm"         => -3
  :area        | "m2"         => 0
  :area        | "mm2"        => -6
  :frequency   | "Hz"         => 0
  :frequency   | "kHz"        => 3
  :frequency   | "MHz"        => 6
  :frequency   | "GHz"        => 9
  :number      | ""           => 0
  _            | _            => none
}

const number_bytes = ascii_set("0123456789.+-eE")

// Reads a number with its unit attached. Returns none if it's negative or out of range.
pub fn parse(word: Str, quantity: Quantity) -> F64? {
  end = word.skip(0, number_bytes)
  (number, unit) = (word[..end], word[end..])
  amount = if quantity == :power and unit == "dBm" {
    F64(10).pow((try number.to_float()) / 10.0 - 3.0)
  } else {
    try scaled(number, try scale(quantity, unit))
  }

  // An amount that has underflowed is 0.0 too, so this goes by the digits.
  is_zero = unit != "dBm" and not number.lower_ascii().cut('e').0.bytes.any(c => c is '1'..='9')
  if is_zero { 0.0 } else if smallest <= amount <= largest { amount } else { none }
}

// Moves the exponent in place of multiplying, so that 4.2mK and 0.0042K are the very same float.
fn scaled(number: Str, power: Int) -> F64? {
  lower = number.lower_ascii()
  (digits, written) = lower.cut('e')
  exponent = try (written else "0").to_int()
  "{digits}e{try exponent.checked_add(power)}".to_float()
}

const prefixes: List<Text> = ["p", "n", "u", "m", "", "k", "M", "G"]

// Writes four significant digits, with a prefix on the unit, as in "12.50 mK".
pub fn show(amount: F64, unit: Str) -> Text {
  if amount == 0.0 { return "0 {unit}" }
  (digits, exponent) = rounded(amount)
  prefix = prefixes.get(exponent.floor_div(3) + 4) else return "{scientific(amount)} {unit}"
  "{with_point(digits, 3 - exponent.floor_mod(3))} {prefix}{unit}"
}

// Writes four significant digits, as in "1.250e-3".
pub fn scientific(amount: F64) -> Text {
  if amount == 0.0 { return "0" }
  (digits, exponent) = rounded(amount)
  "{with_point(digits, 3)}e{exponent}"
}

// Returns the first four digits as a whole number, and the power of ten of the first of them.
fn rounded(amount: F64) -> (Int, Int) {
  (all_digits, last_exponent) = amount.abs().decimal_digits() else panic("amounts are finite")
  count = "{all_digits}".size
  sign = if amount < 0.0 { -1 } else { 1 }
  digits = all_digits.mul_div(1000, Int(10).pow(count - 1), :half_even) else panic("it's 4 digits")
  exponent = last_exponent + count - 1
  if digits == 10_000 { (sign * 1000, exponent + 1) } else { (sign * digits, exponent) }
}

fn with_point(digits: Int, places: Int) -> Text {
  F64.from_decimal(digits, -places).to_fixed(places)
}
