// Makes up batches for the other tests, by bending sheets of a known metal.
import sim
import ./batch { Batch, Part, PartBend, TestBend, WantedCurve }
import ./metals { Family }
import ./plain { Metal }
import ./units { Degrees, Length, Millimetres, Reading, WholeAngle }

// Where a sheet of this metal ends up.
pub fn released(metal: Metal, thickness: Length, pipe: Length, bent_to: Int) -> F64 {
  F64(bent_to * plain.kept(metal, plain.stretch(thickness, pipe))) / 65_536.0
}

// A test bend on a sheet of this metal, read to the nearest degree.
pub fn measure(metal: Metal, thickness: Length, pipe: Length, bent_to: WholeAngle) -> TestBend {
  reading = released(metal, thickness, pipe, bent_to).round().to_int() else panic("it's finite")
  TestBend {
    line: 1,
    pipe,
    bent_to: Reading(Degrees(bent_to)),
    sprang_to: Reading(Degrees(reading)),
  }
}

fn any_length(most_mm: Int) -> Length { Length(Millimetres.units(100 + Sim.below(1000 * most_mm))) }

// A batch of one of the catalogue's metals, with three pipes and three angles.
pub fn any_batch(catalogue: [Family]) -> Batch {
  metal = sim.one_of(plain.each_metal(catalogue))
  thickness = any_length(3)
  tests = List.filled_by(1 + Sim.below(3), i => {
    // Now and then, a test is made on the wrong sheet.
    real = if Sim.below(8) == 0 { sim.one_of(plain.each_metal(catalogue)) } else { metal }
    TestBend { ..measure(real, thickness, any_length(100), 1 + Sim.below(360)), line: 4 + i }
  })

  pipes = [any_length(10), any_length(100), any_length(1000)]
  angles: List<WholeAngle> = [1 + Sim.below(360), 1 + Sim.below(90), 360]
  Batch { thickness, limit: 15, tolerance: 1, pipes, angles, tests }
}

// Most of these can be made, but some have a short leg, or a pipe that's too small or too large.
fn any_part(name: Str, pipes: [Length]) -> Part {
  bends = List.filled_by(1 + Sim.below(5), _ => {
    PartBend {
      angle: sim.one_of([90, 180, 1 + Sim.below(180), 1 + Sim.below(180)]),
      is_reversed: Sim.below(2) == 0,
      pipe: if Sim.below(4) == 0 { sim.one_of(pipes) } else { pipes[pipes.size / 2] },
    }
  })

  Part { name, legs: List.filled_by(bends.size + 1, _ => any_length(600)), bends }
}

// Such a batch with three parts, and its lists in order as if it had been read.
pub fn any_batch_with_parts(catalogue: [Family]) -> Batch {
  sheet = any_batch(catalogue)
  pipes = Set.of(sheet.pipes).keys().sorted()
  angles = Set.of(sheet.angles).keys().sorted()
  Batch {
    ..sheet,
    pipes,
    angles,
    parts: ["tray", "lid", "body"].map(name => any_part(name, pipes)),
  }
}

// Most of these can be made, but some are too tight for the stretch limit, or too springy.
pub fn any_curves() -> List<WantedCurve> {
  [4, 30, 100].map(most_mm => WantedCurve {
    radius: any_length(most_mm),
    angle: 1 + Sim.below(360),
  })
}
