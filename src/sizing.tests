import sim
import ./plain

test "a generated curve gets the plain solver's pipe" (_seed: u16) {
  catalogue = metals.spread(3, 4)
  thickness = Length(Millimetres.units(1 + Sim.below(3000)))
  radius = Length(Millimetres.units(1 + Sim.below(40_000)))
  expect smallest_pipe(catalogue, thickness, radius)
    == plain.pipe_for(plain.each_metal(catalogue), thickness, radius)
}

// The binary search relies on this, and rounding could only upset it between close pipes.
test "no metal keeps more of a bend on the next pipe up" (thickness: Length, steps: Steps) {
  catalogue = metals.spread(65, 32)
  smaller = diameter(max(steps - 1, 1))
  tight = metals.kept_shares(catalogue, units.surface_stretch(thickness, smaller))
  loose = metals.kept_shares(catalogue, units.surface_stretch(thickness, diameter(steps)))
  for i, kept in loose { expect kept <= tight[i] }
}

test "a pipe that leaves exactly the radius is enough, from 0.1 mm up to 100 m" {
  // A metal with no strength doesn't spring back, so its radius is the pipe's.
  putty = [Family { hardening: 0.0, strengths: [0.0] }]
  expect smallest_pipe(putty, 0.9, 0.001) == 0.1
  expect smallest_pipe(putty, 0.9, 50_000) == 100_000
  expect smallest_pipe(putty, 0.9, 50_000.001) is none

  for steps in 1..=300 {
    exact = Millimetres.units(50 * steps)
    expect smallest_pipe(putty, 0.9, Length(exact))?.units == 100 * steps
    expect smallest_pipe(putty, 0.9, Length(exact + 0.001))?.units == 100 * steps + 100
  }
}

test "the stretch limit comes before a curve's being too springy" {
  sheet = batch.parse("thickness 1\nstretch 5%\npipes 20\ntest 20 90 85")
  steel = [Family { hardening: 0.0, strengths: [0.002] }]
  expect make(WantedCurve { radius: 5, angle: 360 }, sheet, steel) is :refused_pipe(_)
  expect make(WantedCurve { radius: 50, angle: 360 }, sheet, steel) is :too_springy
  expect make(WantedCurve { radius: 50, angle: 90 }, sheet, steel) is :sized(_, _)
}
