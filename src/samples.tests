// The batches, metals and rows that the other tests share. Generated batches come from bending
// sheets of a known metal.
import sim
import ./batch { Batch, Part, PartBend, TestBend, WantedCurve }
import ./geometry { Row }
import ./metals { Family }
import ./plain { Metal }
import ./units { Degrees, Length, Millimetres, Reading, WholeAngle }

// These 500 metals span the real catalogue, and are few enough for the plain solver.
pub fn small_catalogue() -> List<Family> { metals.spread(5, 100) }

// The first three lines of a batch, with no tests yet. Its limit allows pipes of 19 mm and up.
pub fn one_mm_sheet(pipes: Str = "6 20") -> Text { "thickness 1\nstretch 5%\npipes {pipes}\n" }

// That sheet, with a 20 mm pipe and one test.
pub fn one_mm_batch(made: Str = "20 90 85") -> Batch {
  batch.parse(one_mm_sheet("20") + "test {made}")
}

pub const drum_file: Str = embed "../examples/drum.txt"
pub const drum_table: Str = embed "../examples/drum.out"

// That file's sheet and three tests, with these pipes and no angles. It has six lines.
pub fn drum(pipes: Str = "6 21.3 60.3") -> Text {
  kept = drum_file.lines().filter(line => line.cut(' ').0 is "thickness" | "stretch" | "test")
  "pipes {pipes}\n{kept.join("\n")}\n"
}

// Gauges that people already have begin like this, so it mustn't follow a change to the program.
pub const saved_opening =
  "<!doctype html>\n<meta charset='utf-8'>\n<title>Overbend gauges</title>\n"

// A row with these angles, no doubt and made-up lengths.
pub fn row_of(wanted: WholeAngle, bend_to: WholeAngle) -> Row {
  Row {
    wanted,
    bend_to,
    low: bend_to,
    high: bend_to,
    inside_radius: 1.0,
    flat_length: 1.0,
    setback: 1.0,
    deduction: none,
  }
}

// Where a sheet of this metal ends up.
pub fn released(metal: Metal, thickness: Length, pipe: Length, bent_to: Int) -> F64 {
  F64(bent_to * plain.kept(metal, plain.stretch(thickness, pipe))) / 65_536.0
}

// A test bend on a sheet of this metal, read to the nearest degree.
pub fn measure(metal: Metal, thickness: Length, pipe: Length, bent_to: WholeAngle) -> TestBend {
  reading = released(metal, thickness, pipe, bent_to).round().to_int() else panic("it's finite")
  TestBend {
    line: 1,
    pipe,
    bent_to: Reading(Degrees(bent_to)),
    sprang_to: Reading(Degrees(reading)),
  }
}

fn any_length(most_mm: Int) -> Length { Length(Millimetres.units(100 + Sim.below(1000 * most_mm))) }

// A batch of one of the catalogue's metals, with three pipes and three angles.
pub fn any_batch(catalogue: [Family]) -> Batch {
  metal = sim.one_of(plain.each_metal(catalogue))
  thickness = any_length(3)
  tests = List.filled_by(1 + Sim.below(3), i => {
    // Now and then, a test is made on the wrong sheet.
    real = if Sim.below(8) == 0 { sim.one_of(plain.each_metal(catalogue)) } else { metal }
    TestBend { ..measure(real, thickness, any_length(100), 1 + Sim.below(360)), line: 4 + i }
  })

  pipes = [any_length(10), any_length(100), any_length(1000)]
  angles: List<WholeAngle> = [1 + Sim.below(360), 1 + Sim.below(90), 360]
  Batch { thickness, limit: 15, tolerance: 1, pipes, angles, tests }
}

// Most of these can be made, but some have a short leg, or a pipe that's too small or too large.
fn any_part(name: Str, pipes: [Length]) -> Part {
  bends = List.filled_by(1 + Sim.below(5), _ => {
    PartBend {
      angle: sim.one_of([90, 180, 1 + Sim.below(180), 1 + Sim.below(180)]),
      is_reversed: Sim.below(2) == 0,
      pipe: if Sim.below(4) == 0 { sim.one_of(pipes) } else { pipes[pipes.size / 2] },
    }
  })

  Part { name, legs: List.filled_by(bends.size + 1, _ => any_length(600)), bends }
}

// Such a batch with three parts, and its lists in order as if it had been read.
pub fn any_batch_with_parts(catalogue: [Family]) -> Batch {
  sheet = any_batch(catalogue)
  pipes = Set.of(sheet.pipes).keys().sorted()
  angles = Set.of(sheet.angles).keys().sorted()
  Batch {
    ..sheet,
    pipes,
    angles,
    parts: ["tray", "lid", "body"].map(name => any_part(name, pipes)),
  }
}

// Most of these can be made, but some are too tight for the stretch limit, or too springy.
pub fn any_curves() -> List<WantedCurve> {
  [4, 30, 100].map(most_mm => WantedCurve {
    radius: any_length(most_mm),
    angle: 1 + Sim.below(360),
  })
}
