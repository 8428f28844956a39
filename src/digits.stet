// Writes a row of floats just as "{x}" does, with one in each lane.
//
// A float is scaled to 17 digits by an exact power of ten, and a fused multiply-add recovers what
// that product lost. The shortest digits are then the nearest multiple of 100, or else of 10, or
// else of 1, that's within half a step of it. Close calls, and floats that are too large or small
// for this, are left to the standard library.
import ./lanes { Lane, Row, width }

// `write` needs this much room.
pub const max_bytes = 32

type TextSize = Int where 0 <= it < max_bytes
type FullSize = Int where 18 <= it <= 24
type WordRow = [u64; width]

// A lane's text is in its three words. Its size is 0 if it's left to the standard library.
pub type Digits {
  values: Row = [0.0; width],
  first_words: WordRow = [0; width],
  second_words: WordRow = [0; width],
  third_words: WordRow = [0; width],
  sizes: [TextSize; width] = [0; width],
}

pub fn Digits.new() -> Digits { Digits {} }

// The digits are the nine of `upper` and the eight of `lower`, and the first is worth 10^exponent.
data Shortest { upper: F64, lower: F64, exponent: Int, is_sure: Bool }

// The sums below are good to 2e-8 of the last digit.
const close_call = 1e-6

const exponent_bits: u64 = 0x7ff0_0000_0000_0000

inline fn shortest(x: F64) -> Shortest {
  var scale = 1e10, exponent = 6
  (scale, exponent) = if x * scale < 1e9 { (scale * 1e8, exponent - 8) } else { (scale, exponent) }
  (scale, exponent) = if x * scale < 1e13 { (scale * 1e4, exponent - 4) } else { (scale, exponent) }
  (scale, exponent) = if x * scale < 1e15 { (scale * 1e2, exponent - 2) } else { (scale, exponent) }
  (scale, exponent) = if x * scale < 1e16 { (scale * 1e1, exponent - 1) } else { (scale, exponent) }
  scaled = x * scale
  head = (scaled * 1e-8).floor()
  tail = head.mul_add(-1e8, scaled) + x.mul_add(scale, -scaled)
  power_of_two = F64.from_bits(x.bits() & exponent_bits)
  reach = power_of_two * scale * (F64.epsilon() / 2.0)

  hundreds = (tail * 0.01).round_half_even() * 100.0
  tens = (tail * 0.1).round_half_even() * 10.0
  ones = tail.round_half_even()
  (to_hundreds, to_tens) = ((hundreds - tail).abs(), (tens - tail).abs())
  chosen = if to_hundreds < reach { hundreds } else if to_tens < reach { tens } else { ones }
  carry = if chosen < 0.0 { -1.0 } else if chosen >= 1e8 { 1.0 } else { 0.0 }
  upper = head + carry

  from_reach = (to_hundreds - reach) * (to_tens - reach)
  from_tie = (5.0 - to_tens) * (0.5 - (ones - tail).abs())

  // The step below a power of two is only half as long.
  is_sure = (x > power_of_two)
    & (exponent >= -6)
    & (1e8 <= upper)
    & (upper < 1e9)
    & (from_reach.abs() > 50.0 * close_call)
    & (from_tie > 5.0 * close_call)

  Shortest { upper, lower: carry.mul_add(-1e8, chosen), exponent, is_sure }
}

// Returns a whole number below 2^32, as it lies in the low bits of its sum with 2^52.
inline fn whole(x: F64) -> u64 { (x + 4_503_599_627_370_496.0).bits() & 0xffff_ffff }

// Turns a number below 10^4 into the one with the same digits in base 256. These three decimal
// fractions all round up as floats, so the quotients are exact.
inline fn four_bytes(number: F64) -> u64 {
  (tens, hundreds, thousands) =
    ((number * 0.1).floor(), (number * 0.01).floor(), (number * 0.001).floor())
  whole(thousands.mul_add(256.0, hundreds).mul_add(256.0, tens).mul_add(246.0, number))
}

// Spreads a number below 10^8 over eight bytes, with its first digit in the lowest.
inline fn spread(number: F64) -> u64 {
  high = (number * 1e-4).floor()
  ((four_bytes(high) << 32) | four_bytes(high.mul_add(-1e4, number))).swap_bytes()
}

const ascii_zeros: u64 = 0x3030_3030_3030_3030
const zero_point_zeros: u64 = 0x3030_3030_3030_2e30

pub simd fn Digits.set(edit self, values: Row) {
  @values = values
  var middles: WordRow = [0; width], lasts: WordRow = [0; width]
  var full_sizes: [FullSize; width] = [24; width], places = [0; width]
  for k in 0..width {
    Shortest { upper, lower, exponent, is_sure } = shortest(values[k])
    leading = ((upper + 0.5) * 1e-8).floor()
    (middle, last) = (spread(leading.mul_add(-1e8, upper)), spread(lower))

    // The second digit goes at byte `start`, unless it comes before the point.
    start = (2 - exponent).clamp(2, 8)
    (up, down) = (8 * start - 8, 64 - 8 * start)
    front = whole(leading) | (middle <<% 8)
    point = 8 * (exponent + 1).clamp(1, 7)
    integer = front & ((u64(1) << point) - 1)
    above_one = ((integer | ((front ^ integer) <<% 8)) | ascii_zeros) ^ (u64('0' ^ '.') << point)
    @first_words[k] = if exponent < 0 { zero_point_zeros | (front <<% up) } else { above_one }
    @second_words[k] = (middle >> down) | ((last <<% 8) <<% up) | ascii_zeros
    @third_words[k] = (last >> down) | ascii_zeros
    (middles[k], lasts[k]) = (middle, last)
    full_sizes[k] = start + 16
    places[k] = if is_sure { 16 - exponent } else { 0 }
  }

  // This drops the trailing zeros, and leaves out whole numbers. It has a loop of its own because
  // AVX2 can't count bits in lanes.
  for k in 0..width {
    zeros =
      (if lasts[k] == 0 { 64 + middles[k].leading_zeros() } else { lasts[k].leading_zeros() }) >> 3
    @sizes[k] = if zeros < places[k] { full_sizes[k] - zeros } else { 0 }
  }
}

// Writes one lane's text at the start of `out`, and returns its size. The rest is overwritten too.
pub inline fn Digits.write(self, k: Lane, edit out: [u8]) -> TextSize {
  require out.size == max_bytes

  if @sizes[k] == 0 { return write_slowly(@values[k], edit out) }
  out.store_le64(0, @first_words[k])
  out.store_le64(8, @second_words[k])
  out.store_le64(16, @third_words[k])
  @sizes[k]
}

fn write_slowly(x: F64, edit out: [u8]) -> TextSize {
  text = "{x}"
  out[..text.size].copy_from(text)
  text.size
}
