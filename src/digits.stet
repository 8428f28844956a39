// Writes a row of floats just as "{x}" does, with one in each lane.
//
// A float is scaled to 17 digits by an exact power of ten, and a fused multiply-add recovers what
// that product lost. The shortest digits are then the nearest multiple of 100, or else of 10, or
// else of 1, that's within half a step of it. Close calls, and floats that are too large or small
// for this, are left to the standard library.
import ./lanes { Lane, Row, width }

// `write` needs this much room.
pub const max_bytes = 32

type TextSize = Int where 0 <= it < max_bytes
type ShortSize = Int where 0 <= it <= 24
type FullSize = Int where 18 <= it <= 24
type WordRow = [u64; width]

// A lane's text is in its three words. Its size is 0 if it's left to the standard library.
pub type Digits {
  values: Row = [0.0; width],
  first_words: WordRow = [0; width],
  second_words: WordRow = [0; width],
  third_words: WordRow = [0; width],
  sizes: [ShortSize; width] = [0; width],
}

pub fn Digits.new() -> Digits { Digits {} }

// The digits are the nine of `upper` and the eight of `lower`, and the first is worth 10^exponent.
data Shortest { upper: F64, lower: F64, exponent: Int, is_sure: Bool }

// The sums below are good to 2e-8 of the last digit.
const close_call = 1e-6

const exponent_bits: u64 = 0x7ff0_0000_0000_0000

inline fn shortest(x: F64) -> Shortest {
  var scale = 1e10, exponent = 6
  (scale, exponent) = if x * scale < 1e9 { (scale * 1e8, exponent - 8) } else { (scale, exponent) }
  (scale, exponent) = if x * scale < 1e13 { (scale * 1e4, exponent - 4) } else { (scale, exponent) }
  (scale, exponent) = if x * scale < 1e15 { (scale * 1e2, exponent - 2) } else { (scale, exponent) }
  (scale, exponent) = if x * scale < 1e16 { (scale * 1e1, exponent - 1) } else { (scale, exponent) }
  scaled = x * scale
  head = (scaled * 1e-8).floor()
  tail = head.mul_add(-1e8, scaled) + x.mul_add(scale, -scaled)
  power_of_two = F64.from_bits(x.bits() & exponent_bits)
  reach = power_of_two * scale * (F64.epsilon() / 2.0)

  hundreds = (tail * 0.01).round_half_even() * 100.0
  tens = (tail * 0.1).round_half_even() * 10.0
  ones = tail.round_half_even()
  (to_hundreds, to_tens) = ((hundreds - tail).abs(), (tens - tail).abs())
  chosen = if to_hundreds < reach { hundreds } else if to_tens < reach { tens } else { ones }
  carry = if chosen < 0.0 { -1.0 } else if chosen >= 1e8 { 1.0 } else { 0.0 }
  upper = head + carry

  from_reach = (to_hundreds - reach) * (to_tens - reach)
  from_tie = (5.0 - to_tens) * (0.5 - (ones - tail).abs())

  // The step below a power of two is only half as long.
  is_sure = (x > power_of_two)
    & (exponent >= -6)
    & (1e8 <= upper)
    & (upper < 1e9)
    & (from_reach.abs() > 50.0 * close_call)
    & (from_tie > 5.0 * close_call)

  Shortest { upper, lower: carry.mul_add(-1e8, chosen), exponent, is_sure }
}

// Returns a whole number below 2^32, as it lies in the low bits of its sum with 2^52.
inline fn whole(x: F64) -> u64 { (x + 4_503_599_627_370_496.0).bits() & 0xffff_ffff }

// Turns a number below 10^4 into the one with the same digits in base 256. These three decimal
// fractions all round up as floats, so the quotients are exact.
inline fn four_bytes(number: F64) -> u64 {
  (tens, hundreds, thousands) =
    ((number * 0.1).floor(), (number * 0.01).floor(), (number * 0.001).floor())
  whole(thousands.mul_add(256.0, hundreds).mul_add(256.0, tens).mul_add(246.0, number))
}

// Spreads a number below 10^8 over eight bytes, with its first digit in the lowest.
inline fn spread(number: F64) -> u64 {
  high = (number * 1e-4).floor()
  ((four_bytes(high) << 32) | four_bytes(high.mul_add(-1e4, number))).swap_bytes()
}

const ascii_zeros: u64 = 0x3030_3030_3030_3030
const zero_point_zeros: u64 = 0x3030_3030_3030_2e30

// A float's text in three words, before its trailing zeros are dropped. `middle` and `last` are its
// last sixteen digits, and `places` is how many come after the point, or 0 if it's a close call.
data FullText { words: (u64, u64, u64), full_size: FullSize, middle: u64, last: u64, places: Int }

inline fn full_text(x: F64) -> FullText {
  Shortest { upper, lower, exponent, is_sure } = shortest(x)
  leading = ((upper + 0.5) * 1e-8).floor()
  (middle, last) = (spread(leading.mul_add(-1e8, upper)), spread(lower))

  // The second digit goes at byte `start`, unless it comes before the point.
  start = (2 - exponent).clamp(2, 8)
  (up, down) = (8 * start - 8, 64 - 8 * start)
  front = whole(leading) | (middle <<% 8)
  point = 8 * (exponent + 1).clamp(1, 7)
  integer = front & ((u64(1) << point) - 1)
  above_one = ((integer | ((front ^ integer) <<% 8)) | ascii_zeros) ^ (u64('0' ^ '.') << point)
  FullText {
    words: (
      if exponent < 0 { zero_point_zeros | (front <<% up) } else { above_one },
      (middle >> down) | ((last <<% 8) <<% up) | ascii_zeros,
      (last >> down) | ascii_zeros,
    ),
    full_size: start + 16,
    middle,
    last,
    places: if is_sure { 16 - exponent } else { 0 },
  }
}

// Drops the trailing zeros, and leaves out whole numbers.
inline fn short_size(full_size: FullSize, middle: u64, last: u64, places: Int) -> ShortSize {
  zeros = (if last == 0 { 64 + middle.leading_zeros() } else { last.leading_zeros() }) >> 3
  if zeros < places { full_size - zeros } else { 0 }
}

// What's written for a float, in whichever lane. That it's "{x}" is only tested.
pub spec fn text(x: F64) -> [u8] {
  opaque

  FullText { words, full_size, middle, last, places } = full_text(x)
  text_from(x, words, short_size(full_size, middle, last, places))
}

spec fn text_from(x: F64, words: (u64, u64, u64), size: ShortSize) -> [u8] {
  if size == 0 { return "{x}" }
  (words.0.le_bytes() + words.1.le_bytes() + words.2.le_bytes())[..size]
}

pub spec fn Digits.text(self, k: Lane) -> [u8] {
  text_from(@values[k], (@first_words[k], @second_words[k], @third_words[k]), @sizes[k])
}

pub simd fn Digits.set(edit self, values: Row) {
  claim every k in 0..width { @text(k) == text(values[k]) }

  @values = values
  var middles: WordRow = [0; width], lasts: WordRow = [0; width]
  var full_sizes: [FullSize; width] = [24; width], places = [0; width]
  for k in 0..width {
    full = full_text(values[k])
    (@first_words[k], @second_words[k], @third_words[k]) = full.words
    (middles[k], lasts[k]) = (full.middle, full.last)
    (full_sizes[k], places[k]) = (full.full_size, full.places)
  }

  // This has a loop of its own because AVX2 can't count bits in lanes.
  for k in 0..width {
    invariant every j in 0..k {
      @sizes[j] == short_size(full_sizes[j], middles[j], lasts[j], places[j])
    }

    @sizes[k] = short_size(full_sizes[k], middles[k], lasts[k], places[k])
  }

  prove every k in 0..width { @text(k) == text(values[k]) }
}

// Writes one lane's text at the start of `out`, and returns its size. The rest is overwritten too.
pub inline fn Digits.write(self, k: Lane, edit out: [u8]) -> TextSize {
  require out.size == max_bytes
  claim out[..result] == @text(k)

  if @sizes[k] == 0 { return write_slowly(@values[k], edit out) }
  out.store_le64(0, @first_words[k])
  out.store_le64(8, @second_words[k])
  out.store_le64(16, @third_words[k])
  @sizes[k]
}

fn write_slowly(x: F64, edit out: [u8]) -> TextSize {
  claim result <= out.size and out[..result] == "{x}"

  written = "{x}"
  out[..written.size].copy_from(written)
  written.size
}
