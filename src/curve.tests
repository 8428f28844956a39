const bent = Curve {
  points: [
    Point { kelvin: 1.0, value: 2.0 },
    Point { kelvin: 3.0, value: 6.0 },
    Point { kelvin: 7.0, value: 2.0 },
  ],
}

test "a curve covers its ends, and nothing beyond them" {
  expect bent.covers(each(1.0, 3.0, 7.0))
  expect not bent.covers(each(0.999, 7.001, F64.nan(), F64.infinity()))
}

test "a curve runs straight between its points" {
  expect [1.0, 2.0, 3.0, 5.0, 7.0].map(kelvin => bent.value_at(kelvin)) == [2.0, 4.0, 6.0, 4.0, 2.0]
  expect [1.0, 2.0, 3.0, 7.0].map(kelvin => bent.slope_at(kelvin)) == [2.0, 2.0, -1.0, -1.0]
}

test "a curve's integral is the signed area under it" {
  expect bent.integral(1.0, 7.0) == 24.0
  expect bent.integral(2.0, 5.0) == 15.0
  expect bent.integral(5.0, 2.0) == -15.0
  expect bent.integral(3.0, 3.0) == 0.0
}
