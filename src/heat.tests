import ./samples
import ./units

fn described(kelvin: [F64], at: Size) -> Text {
  fridge = samples.simple([("cooling 20K", "load 2W\ncooling 20K")])
  plan = Plan { cables: [0, 0], attenuators: [10, 10] }
  all = flows(fridge, plan, kelvin, at)
  all.map(flow => "{flow.source.label} {units.show(flow.watts, "W")}").join(", ")
}

test "the flows of the simple fridge, by hand" {
  expect described([50.0, 10.0], 0)
    == "cables from above 2.500 W, fixed load 2.000 W, attenuators 900.0 mW, "
      + "cables from below -400.0 mW"
  expect described([50.0, 10.0], 1)
    == "cables from above 400.0 mW, attenuators 90.00 mW, delivered signal 10.00 mW, fixed load 0 W"
}

test "heat flows up from a plate that's warmer than the one above" {
  expect described([20.0, 30.0], 0).ends_with("cables from below 100.0 mW")
  expect described([20.0, 30.0], 1).ends_with("cables from above -100.0 mW")
}
