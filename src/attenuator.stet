// An attenuator passes a share of what enters it. It turns the rest of the signal into heat, and
// replaces the rest of the noise with its own, which is less if it's cold.
import ./fridge { Decibels, max_decibels }

const shares: List<F64> =
  List.filled_by(max_decibels + 1, decibels => { F64(10).pow(F64(-decibels) / 10.0) })

pub fn share_passed(decibels: Decibels) -> F64 { shares[decibels] }

const planck = 6.62607015e-34
const boltzmann = 1.380649e-23

// Returns a photon's energy as a temperature.
pub fn photon_kelvin(frequency: F64) -> F64 { frequency * (planck / boltzmann) }

// Returns the mean number of thermal photons in a mode, by the Bose-Einstein law.
pub inline fn thermal_photons(photon_kelvin: F64, kelvin: F64) -> F64 {
  1.0 / (photon_kelvin / kelvin).expm1()
}

// Returns the noise that leaves an attenuator, given the noise that enters it and its own.
pub inline fn photons_after(entering: F64, own: F64, passed: F64) -> F64 {
  entering * passed + own * (1.0 - passed)
}

test "an attenuator passes a tenth for each 10 dB" {
  expect share_passed(0) == 1.0
  expect share_passed(3).is_near(0.501187, 1e-6)
  expect share_passed(20).is_near(0.01, 1e-17)
  expect share_passed(1000).is_near(1e-100, 1e-114)
}

test "thermal photons at 6 GHz" {
  photon = photon_kelvin(6e9)
  expect photon.is_near(0.287955, 1e-6)
  expect thermal_photons(photon, 300.0).is_near(1041.33, 0.01)
  expect thermal_photons(photon, 0.02).is_near(5.5866e-7, 1e-10)
  expect thermal_photons(photon, 1e-30) == 0.0
}

expect photons_after(1000.0, 4.0, 0.25) == 253.0
