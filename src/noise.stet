// Bounds the noise that reaches the device, from the bounds on the plates' temperatures.
import ./attenuator
import ./bounder { GroupBounder }
import ./bounds { Extreme, NoiseBounds, PlateBounds, Range }
import ./tables { GroupTable }
import ./wiring_set { WiringSet }

// The noise may be off by this share for rounding, and by this much for underflow.
const rounding = 1e-9
const underflow = 1e-300

inline fn rounded_down(photons: F64) -> F64 { max(photons * (1.0 - rounding) - underflow, 0.0) }

inline fn rounded_up(photons: F64) -> F64 { photons * (1.0 + rounding) + underflow }

pub fn in_room(table: GroupTable) -> NoiseBounds {
  NoiseBounds { at: 0, photons: Range { low: table.room_photons, high: table.room_photons } }
}

// One group's noise, in the plans of a family. It has been followed down as far as `so_far`.
pub data GroupNoise {
  table: read GroupTable,
  bounder: read GroupBounder,
  set: read WiringSet,
  plates: [PlateBounds],
  so_far: NoiseBounds,
}

// Once every attenuator is chosen, this makes the solvers' very operations, on amounts that are no
// larger than theirs. So only the attenuators' own noise needs a margin, and if that's too faint to
// count, the bound is exact.
pub inline fn GroupNoise.least(self) -> F64 {
  photons = @follow(@so_far, @plates.size, :least)
  if @set.attenuators.size == @plates.size { photons } else { rounded_down(photons) }
}

pub inline fn GroupNoise.most(self) -> F64 { rounded_up(@follow(@so_far, @plates.size, :most)) }

// Follows the noise through the attenuators that are chosen, but no further than down to `plate`.
pub inline fn GroupNoise.down_to(self, plate: Size) -> NoiseBounds {
  at = min(plate, @set.attenuators.size)
  from = if @so_far.at <= at { @so_far } else { in_room(@table) }
  photons = Range { low: @follow(from, at, :least), high: @follow(from, at, :most) }
  NoiseBounds { at, photons }
}

// Returns the least or the most noise that can come down to plate `end`.
//
// A plate is *open* if its attenuator isn't chosen. The decibels that are left do the most good as
// far down as they can go, and the least as far up, provided that no plate is warmer than one above
// it. So each is taken to be as cold as any open plate above it, or as warm as any below it.
inline fn GroupNoise.follow(self, from: NoiseBounds, end: Size, extreme: Extreme) -> F64 {
  var photons = from.photons.end(extreme), left = @set.left, coldest = F64.infinity()
  for at in from.at..end {
    var kelvin = @plates[at].kelvin.end(extreme)
    if @set.attenuators.get(at) is some(decibels) {
      photons = @attenuated(photons, decibels, kelvin, extreme)
    } else if extreme is :least {
      below = @bounder.most_below(at, left)
      coldest = min(coldest, kelvin)
      (photons, left) = (@attenuated(photons, left - below, coldest, extreme), below)
    } else {
      here = @bounder.most_here(at, left)
      for below in @plates[at + 1..] { kelvin = max(kelvin, below.kelvin.high) }
      (photons, left) = (@attenuated(photons, here, kelvin, extreme), left - here)
    }
  }

  photons
}

inline fn GroupNoise.attenuated(
  self,
  photons: F64,
  decibels: Int,
  kelvin: F64,
  extreme: Extreme,
) -> F64 {
  if decibels == 0 { return photons }
  var own = attenuator.thermal_photons(@table.photon_kelvin, kelvin)
  if extreme is :least { own = rounded_down(own) }
  attenuator.photons_after(photons, own, attenuator.share_passed(decibels))
}
