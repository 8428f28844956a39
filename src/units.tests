test "each unit is read as its amount in SI" {
  expect parse("4.2K", :temperature) == 4.2
  expect parse("4.2mK", :temperature) == 0.0042
  expect parse("1.5W", :power) == 1.5
  expect parse("2E1mW", :power) == 0.02
  expect parse("14uW", :power) == 14e-6
  expect parse("14µW", :power) == 14e-6
  expect parse("3nW", :power) == 3e-9
  expect parse("3pW", :power) == 3e-12
  expect parse("0W", :power) == 0.0
  expect parse("0.2m", :length) == 0.2
  expect parse("20cm", :length) == 0.2
  expect parse("200mm", :length) == 0.2
  expect parse("1e-6m2", :area) == 1e-6
  expect parse("1.6mm2", :area) == 1.6e-6
  expect parse(each("6GHz", "6000MHz", "6e6kHz", "6e9Hz"), :frequency) == 6e9
  expect parse("1e-3", :number) == 0.001
}

test "dBm counts from a milliwatt" {
  expect parse("30dBm", :power) == 1.0
  expect parse("-20dBm", :power) is some(watts) and watts.is_near(1e-5, 1e-20)
}

test "what isn't a temperature is refused" {
  word = each("", "K", "4", "4W", "4dBm", "-4K", "4eK", "4.2.1K", "nanK", "1e31K", "1e-31K", "4Ké")
  expect parse(word, :temperature) is none
}

expect parse("1e9223372036854775807GHz", :frequency) is none
expect parse("9999dBm", :power) is none
expect parse("-1e-400W", :power) is none

test "an amount is read just if it's zero or in range, whatever its exponent" {
  for exponent in -1000..=1000 {
    is_in_range = -30 <= exponent < 30
    expected = if is_in_range { F64.from_decimal(25, exponent - 1) } else { none }
    expect parse("2.5e{exponent}W", :power) == expected
    expect parse("0.025E{exponent + 5}mW", :power) == expected
    expect parse("-2.5e{exponent}W", :power) is none
    expect parse("0.00e{exponent}W", :power) == 0.0
    expect (parse("{10 * exponent + 34}dBm", :power) is not none) == is_in_range
  }
}

test "an amount is shown with four digits and a prefix" {
  expect show(0.0125, "K") == "12.50 mK"
  expect show(300.0, "K") == "300.0 K"
  expect show(0.99996, "K") == "1.000 K"
  expect show(-1.23456e-6, "W") == "-1.235 uW"
  expect show(0.0, "W") == "0 W"
  expect show(2e-15, "W") == "2.000e-15 W"
  expect scientific(0.00125) == "1.250e-3"
  expect scientific(5e-324) == "5.000e-324"
}
