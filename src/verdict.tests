import ./balance { Ending }
import ./samples

fn judged(upper: F64, lower: F64, photons: F64 = 1.0, ending: Ending = :settled) -> Verdict {
  fridge = samples.simple([("20dB", "20dB\nnoise 50"), ("12K 1W", "12K 1W\nlimit 8K")])
  judge(fridge, Outcome { ending, kelvin: [upper, lower], photons, strain: 0.5 })
}

test "a limit or the end of a curve is itself allowed" {
  expect judged(each(20.0, 120.0), each(2.0, 8.0), photons: 50.0) == :accepted
}

test "each reason to refuse a plan" {
  expect judged(50.0, 5.0, ending: :unsettled) == :unsettled
  expect judged(50.0, 5.0, ending: :above_curve(1)) == :above_curve(1)
  expect judged(50.0, 5.0, ending: :below_curve(0)) == :below_curve(0)
  expect judged(120.001, 9.0) == :above_curve(0)
  expect judged(50.0, 1.999) == :below_curve(1)
  expect judged(50.0, 8.001, photons: 51.0) == :over_limit(1)
  expect judged(50.0, 5.0, photons: 50.001) == :too_noisy
}

test "NaN is never accepted" {
  expect judged(F64.nan(), 5.0) == :above_curve(0)
  expect judged(50.0, 5.0, photons: F64.nan()) == :too_noisy
}
