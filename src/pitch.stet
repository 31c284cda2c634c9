// Tones on a musical scale, where the same error sounds equally bad in a low tone and a high one.

// Hundredths of a cent above 1 Hz. The range holds every positive frequency that an F64 can.
pub type Pitch = Int where -130_000_000 <= it <= 130_000_000

// The distance between two pitches, in hundredths of a cent.
pub type Interval = Int where 0 <= it <= 260_000_000

pub const cent = 100
const octave = 120_000.0

// Returns none for zero, a negative number, an infinity or NaN.
pub fn of_hertz(hertz: F64) -> Pitch? { Pitch.of(try (hertz.log2() * octave).round().to_int()) }

pub fn hertz(pitch: Pitch) -> F64 { (F64(pitch) / octave).exp2() }

pub fn cents_text(hundredths: Int) -> Text { (F64(hundredths) / F64(cent)).to_fixed(1) }

// The widest interval between a tone in one list and the same tone in the other.
pub fn distance(these: [Pitch], those: [Pitch]) -> Interval {
  require these.size == those.size
  claim every i in 0..these.size { (these[i] - those[i]).abs() <= result }
  claim result == 0 or any i in 0..these.size { (these[i] - those[i]).abs() == result }

  var widest: Interval = 0
  for i in 0..these.size { widest = max(widest, (these[i] - those[i]).abs()) }
  widest
}

pub proof fn triangle(from: [Pitch], via: [Pitch], to: [Pitch]) {
  require from.size == via.size, via.size == to.size
  claim distance(from, to) <= distance(via, from) + distance(via, to)
}

test of_hertz {
  1.0             => 0
  2.0             => 120_000
  0.0             => none
  -440.0          => none
  F64.infinity()  => none
  F64.max_value() => 122_880_000
}

test "a tone keeps its frequency" (tenths: u16) {
  frequency = F64(Int(tenths) + 1) / 10.0
  pitch = of_hertz(frequency) else panic("it's positive")
  expect hertz(pitch).to_fixed(1) == frequency.to_fixed(1)
}

expect distance([100, 500, 900], [110, 470, 900]) == 30
