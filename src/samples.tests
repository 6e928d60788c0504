// Makes up batches for the other tests, by bending sheets of a known metal.
import sim
import ./batch { Batch, TestBend }
import ./metals { Family }
import ./plain { Metal }
import ./units { Degrees, Length, Millimetres, Reading, WholeAngle }

// Where a sheet of this metal ends up.
pub fn released(metal: Metal, thickness: Length, pipe: Length, bent_to: Int) -> F64 {
  F64(bent_to * plain.kept(metal, plain.stretch(thickness, pipe))) / 65_536.0
}

// A test bend on a sheet of this metal, read to the nearest degree.
pub fn measure(metal: Metal, thickness: Length, pipe: Length, bent_to: WholeAngle) -> TestBend {
  reading = released(metal, thickness, pipe, bent_to).round().to_int() else panic("it's finite")
  TestBend {
    line: 1,
    pipe,
    bent_to: Reading(Degrees(bent_to)),
    sprang_to: Reading(Degrees(reading)),
  }
}

fn any_length(most_mm: Int) -> Length { Length(Millimetres.units(100 + Sim.below(1000 * most_mm))) }

// A batch of one of the catalogue's metals, with three pipes and three angles.
pub fn any_batch(catalogue: [Family]) -> Batch {
  metal = sim.one_of(plain.each_metal(catalogue))
  thickness = any_length(3)
  tests = List.filled_by(1 + Sim.below(3), i => {
    // Now and then, a test is made on the wrong sheet.
    real = if Sim.below(8) == 0 { sim.one_of(plain.each_metal(catalogue)) } else { metal }
    TestBend { ..measure(real, thickness, any_length(100), 1 + Sim.below(360)), line: 4 + i }
  })

  pipes = [any_length(10), any_length(100), any_length(1000)]
  angles: List<WholeAngle> = [1 + Sim.below(360), 1 + Sim.below(90), 360]
  Batch { thickness, limit: 15, tolerance: 1, pipes, angles, tests }
}
