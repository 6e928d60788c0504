import sim
import ./gauges
import ./plain
import ./plan
import ./report
import ./samples
import ./units { short }

test "a generated curve gets the plain solver's pipe" (_seed: u16) {
  catalogue = metals.spread(3, 4)
  thickness = Length(Millimetres.units(1 + Sim.below(3000)))
  radius = Length(Millimetres.units(1 + Sim.below(40_000)))
  expect smallest_pipe(catalogue, thickness, radius)
    == plain.pipe_for(plain.each_metal(catalogue), thickness, radius)
}

// The binary search relies on this, and rounding could only upset it between close pipes.
test "no metal keeps more of a bend on the next pipe up" (thickness: Length, steps: Steps) {
  catalogue = metals.spread(65, 32)
  smaller = diameter(max(steps - 1, 1))
  tight = metals.kept_shares(catalogue, units.surface_stretch(thickness, smaller))
  loose = metals.kept_shares(catalogue, units.surface_stretch(thickness, diameter(steps)))
  for i, kept in loose { expect kept <= tight[i] }
}

test "a pipe that leaves exactly the radius is enough, from 0.1 mm up to 100 m" {
  // A metal with no strength doesn't spring back, so its radius is the pipe's.
  putty = [Family { hardening: 0.0, strengths: [0.0] }]
  expect smallest_pipe(putty, 0.9, 0.001) == 0.1
  expect smallest_pipe(putty, 0.9, 50_000) == 100_000
  expect smallest_pipe(putty, 0.9, 50_000.001) is none

  for steps in 1..=300 {
    exact = Millimetres.units(50 * steps)
    expect smallest_pipe(putty, 0.9, Length(exact))?.units == 100 * steps
    expect smallest_pipe(putty, 0.9, Length(exact + 0.001))?.units == 100 * steps + 100
  }
}

test "the stretch limit comes before a curve's being too springy" {
  sheet = samples.one_mm_batch()
  steel = [Family { hardening: 0.0, strengths: [0.002] }]
  expect make(WantedCurve { radius: 5, angle: 360 }, sheet, steel) is :refused_pipe(_, _)
  expect make(WantedCurve { radius: 50, angle: 360 }, sheet, steel) is :too_springy
  expect make(WantedCurve { radius: 50, angle: 90 }, sheet, steel) is :sized(_, _)
}

test "generated curves print as the plain solver's do" (_seed: u16) {
  catalogue = metals.spread(3, 30)
  limit = units.StretchLimit(units.Percent.units(each(150, 1 + Sim.below(100))))
  sheet = Batch { ..samples.any_batch(catalogue), limit, curves: samples.any_curves() }
  worked = plan.make(sheet, catalogue) catch _ { return }
  section = report.workshop_table(sheet, worked).split_text("\n\n").last() else panic("it has some")

  candidates = plain.fitting(catalogue, sheet)
  expect section.lines().map(line => "{line}") == sheet.curves.map(curve => {
    "Curve of {curve.angle}° at {short(curve.radius)} mm radius: "
      + plain.curve_answer(sheet, candidates, curve)
  })
}

test "any curves add their own lines, and change nothing else" (a: WantedCurve, b: WantedCurve) {
  catalogue = samples.small_catalogue()
  bare = samples.any_batch_with_parts(catalogue)
  curved = Batch { ..bare, curves: samples.any_curves() + [a, b] }
  bare_plan = plan.make(bare, catalogue) catch _ { return }
  curved_plan = plan.make(curved, catalogue)

  var sections = report.workshop_table(curved, curved_plan).split_text("\n\n").map(text => "{text}")
  added = sections.remove(sections.size - bare.parts.size - 1)
  expect added.lines().size == 5 and not added.contains("inf") and not added.contains("NaN")
  expect sections.join("\n\n") == report.workshop_table(bare, bare_plan)
  expect gauges.document(curved, curved_plan).text() == gauges.document(bare, bare_plan).text()
}

// None means that the sheet springs back too far to have a row.
fn radius_in_table(fitting: [Family], sheet: Batch, pipe: Length) -> F64? {
  :allowed(found) =
    pipe_table.outcome(fitting, sheet, pipe, [1]) else panic("there's no stretch limit")
  found.rows.first()?.inside_radius
}

test "the table shows that a curve's pipe is enough, and that 0.1 mm less isn't" (
  thickness: Length,
  curve: WantedCurve,
) {
  fitting = metals.spread(2, 5)
  sheet = Batch { ..samples.one_mm_batch(), thickness, limit: units.hundred_percent }
  :sized(pipe, _) = make(curve, sheet, fitting) else return

  // At a tie, the table's own division may round either way.
  least = F64(curve.radius) - 1e-9
  expect radius_in_table(fitting, sheet, pipe) is some(radius) and radius >= least
  if pipe > 0.1 {
    expect radius_in_table(fitting, sheet, Length(pipe - 0.1)) is some(tighter) and tighter < least
  }
}
