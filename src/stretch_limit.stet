// Which pipes a sheet may be bent around. This is all exact arithmetic on the user's own numbers.
import ./units { Length, Millimetres, Percent, StretchLimit, hundred_percent, pipe_step }

// The rule as a user would check it: a full turn of the outer surface is too much longer than a
// full turn of the sheet's middle, which keeps its length.
pub spec fn overstretches(thickness: Length, limit: StretchLimit, diameter: Millimetres) -> Bool {
  unstretched = 1000  // 100% in a limit's units, and on purpose not the code's `hundred_percent`
  outer = diameter.units + 2 * thickness.units
  middle = diameter.units + thickness.units
  unstretched * outer > (unstretched + limit.units) * middle
}

// The surface's stretch, rounded up so that a refused pipe never appears to be within the limit.
pub fn stretch_percent(thickness: Length, pipe: Length) -> Percent {
  claim every limit: StretchLimit { (result > limit) == overstretches(thickness, limit, pipe) }

  Percent.units((hundred_percent.units * thickness.units).ceil_div(pipe.units + thickness.units))
}

pub fn is_allowed(thickness: Length, limit: StretchLimit, pipe: Length) -> Bool {
  claim result == not overstretches(thickness, limit, pipe)

  stretch_percent(thickness, pipe) <= limit
}

// The diameter is whole tenths of a millimetre and is within the limit, and 0.1 mm less isn't.
pub spec fn is_least_diameter(
  thickness: Length,
  limit: StretchLimit,
  diameter: Millimetres,
) -> Bool {
  step: Millimetres = 0.1  // on purpose not the code's `pipe_step`
  diameter.units % step.units == 0
    and not overstretches(thickness, limit, diameter)
    and overstretches(thickness, limit, diameter - step)
}

// The smallest pipe within the limit, whether or not the user has it. It may be 0, or over 100 m.
pub fn least_diameter(thickness: Length, limit: StretchLimit) -> Millimetres {
  claim is_least_diameter(thickness, limit, result)

  spare = hundred_percent.units - limit.units
  pipe_step * (thickness.units * spare).ceil_div(pipe_step.units * limit.units)
}

// It's one of the pipes, and just those that are smaller are past the limit.
pub spec fn is_smallest_allowed(
  thickness: Length,
  limit: StretchLimit,
  pipes: [Length],
  chosen: Length,
) -> Bool {
  pipes.has(chosen)
    and every pipe in pipes { overstretches(thickness, limit, pipe) == (pipe < chosen) }
}

// The smallest of the user's pipes that's within the limit.
pub fn smallest_allowed(thickness: Length, limit: StretchLimit, pipes: [Length]) -> Length? {
  claim match result {
    some(chosen) => is_smallest_allowed(thickness, limit, pipes, chosen)
    none => every pipe in pipes { overstretches(thickness, limit, pipe) }
  }

  pipes.filter(pipe => is_allowed(thickness, limit, pipe)).min()
}

// The pipe for a part's bend that names none: the smallest that's allowed, or else the largest.
pub fn usual_pipe(thickness: Length, limit: StretchLimit, pipes: [Length]) -> Length {
  require not pipes.is_empty()
  claim pipes.has(result)
  claim every pipe in pipes {
    if overstretches(thickness, limit, result) {
      pipe <= result
    } else {
      overstretches(thickness, limit, pipe) == (pipe < result)
    }
  }

  smallest_allowed(thickness, limit, pipes) else pipes.max() else panic("there's a pipe")
}
