import ./balance { Ending }
import ./samples

fn judged(upper: F64, lower: F64, photons: F64 = 1.0, ending: Ending = :settled) -> Verdict {
  fridge = samples.simple([("20dB", "20dB\nnoise 50"), ("12K 1W", "12K 1W\nlimit 8K")])
  judge(fridge, Outcome { ending, kelvin: [upper, lower], photons: [photons], budget: 0.5 })
}

test "a limit or the end of a curve is itself allowed" {
  expect judged(each(20.0, 120.0), each(2.0, 8.0), photons: 50.0) == :accepted
}

test "each reason to refuse a plan" {
  expect judged(50.0, 5.0, ending: :unsettled) == :unsettled
  expect judged(50.0, 5.0, ending: :above_curve(1)) == :above_curve(1)
  expect judged(50.0, 5.0, ending: :below_curve(0)) == :below_curve(0)
  expect judged(120.001, 9.0) == :above_curve(0)
  expect judged(50.0, 1.999) == :below_curve(1)
  expect judged(50.0, 8.001, photons: 51.0) == :over_limit(1)
  expect judged(50.0, 5.0, photons: 50.001) == :too_noisy(0)
}

test "NaN is never accepted" {
  expect judged(F64.nan(), 5.0) == :above_curve(0)
  expect judged(50.0, 5.0, photons: F64.nan()) == :too_noisy(0)
}

test "each group has its own noise limit, and the first that's over it is named" {
  var fridge = samples.simple([("20dB", "20dB\nnoise 50")])
  fridge.groups.grow_to(3, fridge.groups[0])
  (fridge.groups[1].noise_limit, fridge.groups[2].noise_limit) = (none, 5.0)
  quiet = Outcome { ending: :settled, kelvin: [50.0, 5.0], photons: [50.0, 1e9, 5.0], budget: 0.5 }
  expect judge(fridge, quiet) == :accepted
  expect judge(fridge, Outcome { ..quiet, photons: [6.0, 6.0, 6.0] }) == :too_noisy(2)
  expect judge(fridge, Outcome { ..quiet, photons: [51.0, 6.0, 99.0] }) == :too_noisy(0)
}
