import ./plain

// A stretch from 0.01% to 100%, with as many small ones as large ones.
fn any_stretch(n: u16) -> F64 { F64(0.0001).pow(F64(n % 1000) / 999.0) }

fn share(strength: F64, hardening: F64, stretch: F64) -> F64 {
  F64(kept_shares([Family { hardening, strengths: [F32(strength)] }], stretch)[0]) / F64(whole)
}

test "the lanes give the plain solver's shares, however full the last row is" (size: u8, n: u16) {
  families = spread(3, 2 + size % 100)
  stretch = any_stretch(n)
  expect kept_shares(families, stretch).map(kept => Int(kept))
    == plain.each_metal(families).map(metal => plain.kept(metal, stretch))
}

test "a metal that doesn't harden follows Gardiner's springback formula" {
  strength = each(0.001, 0.003, 0.01)
  stretch = each(0.011, 0.02, 0.05, 0.2)
  x = strength / stretch / 2.0  // the bend's radius * yield stress / (stiffness * thickness)
  expect share(strength, 0.0, stretch).is_near(4.0 * x * x * x - 3.0 * x + 1.0, 0.0003)
}

test "the layers add up to the integral over a solid sheet" (a: u8, b: u8, n: u16) {
  strength = 0.0005 + 0.0295 * F64(a) / 255.0
  hardening = 0.5 * F64(b) / 255.0
  stretch = any_stretch(n)

  // The elastic core is this share of the thickness.
  core = min(strength.pow(1.0 / (1.0 - hardening)) / stretch, 1.0)
  outside = strength * stretch.pow(hardening - 1.0) * (1.0 - core.pow(hardening + 2.0))
  sprung = core * core * core + 3.0 * outside / (hardening + 2.0)
  expect (share(strength, hardening, stretch) - (1.0 - sprung)).abs() < 0.0004
}

test "a sheet that never yields springs back flat" { expect share(0.003, 0.0, 0.002) == 0.0 }

test "a tighter bend keeps no less" (a: u16, b: u16) {
  families = spread(3, 20)
  loose = kept_shares(families, min(any_stretch(a), any_stretch(b)))
  tight = kept_shares(families, max(any_stretch(a), any_stretch(b)))
  for i, kept in loose { expect kept <= tight[i] }
}
