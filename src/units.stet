// The quantities that a user writes down. They're exact decimals, so no limit is missed by
// rounding.

pub type Millimetres = Decimal(3)

// A thickness or a diameter, of up to 100 m.
pub type Length = Millimetres where 0 < it.units <= 100_000_000

// The share of its length by which the outer surface of a bend has grown, as a fraction.
pub fn surface_stretch(thickness: Length, pipe: Length) -> F64 {
  // The middle of the sheet keeps its length, at a radius of (pipe + thickness) / 2. The surface is
  // another thickness / 2 further out.
  F64(thickness.units) / F64(pipe.units + thickness.units)
}

expect surface_stretch(1, 9) == 0.1
expect surface_stretch(0.5, 49.5) == 0.01
