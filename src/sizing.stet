// Finds the pipe that leaves a wanted radius, or why the curve can't be made.
import ./batch { Batch, WantedCurve }
import ./metals { Family, whole }
import ./plan { Bend }
import ./units { Length, Millimetres }

// Pipes go up in steps of 0.1 mm, as far as 100 m.
const step_micrometres = 100
const most_steps = 1_000_000
type Steps = Int where 1 <= it <= most_steps

fn diameter(steps: Steps) -> Length { Length(Millimetres.units(step_micrometres * steps)) }

// This is the table's inside radius, with its division multiplied out so that a tie isn't lost to
// rounding. A sheet that springs back flat is wider than any radius.
fn leaves_at_least(fitting: [Family], thickness: Length, pipe: Length, radius: Length) -> Bool {
  shares = metals.kept_shares(fitting, units.surface_stretch(thickness, pipe))
  kept = whole - plan.springback(shares).middle
  (pipe.units + thickness.units) * whole >= (2 * radius.units + thickness.units) * kept
}

// A larger pipe leaves a wider curve, since no metal keeps more of a looser bend. So this is a
// binary search.
fn smallest_pipe(fitting: [Family], thickness: Length, radius: Length) -> Length? {
  var too_few = 0, enough = most_steps + 1
  while enough - too_few > 1 {
    steps = (too_few + enough) / 2
    if leaves_at_least(fitting, thickness, diameter(steps), radius) {
      enough = steps
    } else {
      too_few = steps
    }
  }

  Steps.of(enough).map(diameter)
}

pub type Sizing =
  | sized(Length, Bend)   // the pipe, and the row that its table would have
  | refused_pipe(Length)  // the pipe is past the stretch limit
  | too_springy
  | no_pipe

pub fn make(curve: WantedCurve, sheet: Batch, fitting: [Family]) -> Sizing {
  pipe = smallest_pipe(fitting, sheet.thickness, curve.radius) else return :no_pipe
  :allowed(found) =
    plan.outcome(fitting, sheet, pipe, [curve.angle]) else return :refused_pipe(pipe)
  row = found.bends.first() else return :too_springy
  :sized(pipe, row)
}
