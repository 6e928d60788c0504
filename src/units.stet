// The quantities that a user writes down. They're exact decimals, so no limit is missed by
// rounding.

pub type Millimetres = Decimal(3)

// A thickness, a diameter, a radius or a leg.
pub const greatest_length: Millimetres = 100_000  // 100 m
pub type Length = Millimetres where 0 < it <= greatest_length

// A pipe that the program picks, and that the user didn't list, is a whole number of these.
pub const pipe_step: Millimetres = 0.1

pub type Percent = Decimal(1)
pub const hundred_percent: Percent = 100
pub type StretchLimit = Percent where 0 < it <= hundred_percent

// Angles count how far the sheet has turned: 0 is flat, 90 a corner and 180 a U.
pub const full_turn = 360
pub type WholeAngle = Int where 1 <= it <= full_turn

// A part's bends go up to a U.
pub const half_turn = 180
pub type PartAngle = Int where 1 <= it <= half_turn

// An angle that was read from a protractor.
pub type Degrees = Decimal(2)
pub type Reading = Degrees where 0 <= it <= Degrees(full_turn)

// How far a reading may be off. The catalogue of metals is too coarse for less than half a degree.
pub type Tolerance = Degrees where 0.5 <= it <= Degrees(full_turn)

// The share of its length by which the outer surface of a bend has grown, as a fraction.
pub fn surface_stretch(thickness: Length, pipe: Length) -> F64 {
  // The middle of the sheet keeps its length, at a radius of (pipe + thickness) / 2. The surface is
  // another thickness / 2 further out.
  F64(thickness.units) / F64(pipe.units + thickness.units)
}

expect surface_stretch(1, 9) == 0.1
expect surface_stretch(0.5, 49.5) == 0.01

// Prints 12.500 as 12.5.
pub fn short<D: Decimal>(number: D) -> Text { number.text().without_trailing_zeros() }

expect short(Millimetres(100)) == "100" and short(Millimetres(12.5)) == "12.5"
