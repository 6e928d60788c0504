// Finds the pipe that leaves a wanted radius, or why the curve can't be made.
import ./batch { Batch, WantedCurve }
import ./geometry { Row }
import ./metals { Family, Kept, Metal, members_of, whole }
import ./overbend
import ./pipe_table { is_too_springy }
import ./stretch_limit { is_least_diameter, overstretches }
import ./units { Length, Millimetres, greatest_length, hundred_percent, pipe_step }

// Pipes go up in steps of 0.1 mm, as far as 100 m. The claims have their own 0.1 and 100_000 mm on
// purpose, so that they don't follow a slip in the code's constants.
const most_steps = greatest_length.units / pipe_step.units
type Steps = Int where 1 <= it <= most_steps

fn diameter(steps: Steps) -> Length { Length(pipe_step * steps) }

// The claims' own version of `pipe_table.shares_on`, which bends one metal at a time.
spec fn shares_of(candidates: [Metal], thickness: Length, pipe: Length) -> [Kept] {
  candidates.map(metal => metal.share(units.surface_stretch(thickness, pipe)))
}

// Most of these metals are left with at least this inside radius. The middle of the sheet keeps its
// length, so its diameter grows by as much as its angle shrinks.
spec fn is_enough(candidates: [Metal], thickness: Length, pipe: Length, radius: Length) -> Bool {
  wrapped = pipe.units + thickness.units
  wanted = 2 * radius.units + thickness.units
  shares = shares_of(candidates, thickness, pipe)
  2 * shares.count(kept => wrapped * whole >= wanted * kept) > shares.size
}

// This goes by the table's inside radius, but in whole numbers, so that a tie isn't lost to
// rounding. A sheet that springs back flat is wider than any radius.
fn leaves_at_least(fitting: [Family], thickness: Length, pipe: Length, radius: Length) -> Bool {
  claim result == is_enough(members_of(fitting), thickness, pipe, radius)

  shares = pipe_table.shares_on(fitting, thickness, pipe)
  sprung = geometry.springback(shares)
  wrapped = pipe.units + thickness.units
  wanted = 2 * radius.units + thickness.units
  least_lost = whole - wrapped * whole / wanted

  // The code looks at the middle metal, where the claim counts them.
  proof overbend.middle_sides_with_most(
    sprung,
    shares.map(kept => i32(whole - kept)),
    least_lost - 1,
  )

  // A metal is left wide enough exactly when it loses at least this much of the bend.
  prove every kept: Kept {
    (wrapped * whole >= wanted * kept) == (whole - kept >= least_lost)
  }

  sprung.middle >= least_lost
}

// The pipe is whole tenths of a millimetre and is enough, and one that's 0.1 mm smaller isn't.
spec fn is_just_enough(
  candidates: [Metal],
  thickness: Length,
  pipe: Length,
  radius: Length,
) -> Bool {
  step: Millimetres = 0.1
  pipe.units % step.units == 0
    and is_enough(candidates, thickness, pipe, radius)
    and (pipe == step or not is_enough(candidates, thickness, Length(pipe - step), radius))
}

// A larger pipe leaves a wider curve, since no metal keeps more of a looser bend. So this is a
// binary search.
fn smallest_pipe(fitting: [Family], thickness: Length, radius: Length) -> Length? {
  claim match result {
    some(pipe) => is_just_enough(members_of(fitting), thickness, pipe, radius)
    none => not is_enough(members_of(fitting), thickness, 100_000, radius)
  }

  var too_few = 0, enough = most_steps + 1
  while enough - too_few > 1 {
    invariant too_few == 0
      or not is_enough(members_of(fitting), thickness, diameter(too_few), radius)
    invariant enough > most_steps
      or is_enough(members_of(fitting), thickness, diameter(enough), radius)

    steps = (too_few + enough) / 2
    if leaves_at_least(fitting, thickness, diameter(steps), radius) {
      enough = steps
    } else {
      too_few = steps
    }
  }

  Steps.of(enough).map(diameter)
}

// The smallest pipe within the stretch limit, and its row for a curve's angle unless the sheet is
// too springy for that.
pub data Fallback { pipe: Length, row: Row? }

spec fn is_fallback_of(
  found: Fallback?,
  curve: WantedCurve,
  sheet: Batch,
  candidates: [Metal],
) -> Bool {
  match found {
    some(Fallback { pipe, row }) => is_least_diameter(sheet.thickness, sheet.limit, pipe)
      and (row is none) == is_too_springy(shares_of(candidates, sheet.thickness, pipe), curve.angle)
    none => overstretches(sheet.thickness, sheet.limit, 100_000)
  }
}

// Returns none if no pipe up to 100 m is within the limit.
fn fallback(curve: WantedCurve, sheet: Batch, fitting: [Family]) -> Fallback? {
  proved require sheet.limit < hundred_percent  // or else no pipe is refused
  claim is_fallback_of(result, curve, sheet, members_of(fitting))

  pipe = try Length.of(stretch_limit.least_diameter(sheet.thickness, sheet.limit))
  Fallback { pipe, row: pipe_table.single_row(fitting, sheet, pipe, curve.angle) }
}

pub type Sizing =
  | sized(Length, Row)               // the pipe, and the row that its table would have
  | refused_pipe(Length, Fallback?)  // the pipe is past the stretch limit
  | too_springy
  | no_pipe

// A curve has its own pipe's row, or is refused for a reason that's true of that pipe.
pub spec fn is_sizing_of(
  found: Sizing,
  curve: WantedCurve,
  sheet: Batch,
  candidates: [Metal],
) -> Bool {
  match found {
    :sized(pipe, row) => is_just_enough(candidates, sheet.thickness, pipe, curve.radius)
      and not overstretches(sheet.thickness, sheet.limit, pipe)
      and overbend.is_summary(
        row.low,
        row.bend_to,
        row.high,
        overbend.answers(shares_of(candidates, sheet.thickness, pipe), curve.angle),
      )
    :refused_pipe(pipe, instead) => is_just_enough(candidates, sheet.thickness, pipe, curve.radius)
      and overstretches(sheet.thickness, sheet.limit, pipe)
      and is_fallback_of(instead, curve, sheet, candidates)
    :too_springy => any pipe: Length {
      is_just_enough(candidates, sheet.thickness, pipe, curve.radius)
        and is_too_springy(shares_of(candidates, sheet.thickness, pipe), curve.angle)
    }
    :no_pipe => not is_enough(candidates, sheet.thickness, 100_000, curve.radius)
  }
}

pub fn make(curve: WantedCurve, sheet: Batch, fitting: [Family]) -> Sizing {
  claim is_sizing_of(result, curve, sheet, members_of(fitting))

  pipe = smallest_pipe(fitting, sheet.thickness, curve.radius) else return :no_pipe
  if not stretch_limit.is_allowed(sheet.thickness, sheet.limit, pipe) {
    return :refused_pipe(pipe, fallback(curve, sheet, fitting))
  }

  row = pipe_table.single_row(fitting, sheet, pipe, curve.angle) else return :too_springy
  :sized(pipe, row)
}
