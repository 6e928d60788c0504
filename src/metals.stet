// The possible metals, and how much of a bend each of them keeps.
//
// A sheet is a stack of thin layers. Wrapping it around a pipe stretches each layer in proportion
// to its distance from the middle. A layer is elastic until its stress reaches the metal's flow
// stress,
//
//   flow stress = strength * stretch ^ hardening
//
// and the rest of its stretch is a permanent set. When the sheet is let go, the layers unload until
// their moments cancel. Stresses are in units of the metal's stiffness, which then drops out.

// The metals that harden alike. They lie side by side in the lanes, and share their calls of `pow`.
pub data Family { hardening: F64, strengths: List<F32> }

pub data Metal { strength: F32, hardening: F64 }

pub spec fn Family.members(self) -> [Metal] {
  @strengths.map(strength => Metal { strength, hardening: @hardening })
}

// The families' metals, in order. The code keeps no such list, and knows a metal by its position.
pub spec fn members_of(families: [Family]) -> [Metal] {
  families.flat_map(family => family.members())
}

pub fn count(families: [Family]) -> Size {
  claim result == members_of(families).size

  var total: Size = 0
  for family in families { total += family.strengths.size }

  total
}

// The share of a bend's angle that's left after the sheet is let go, out of `whole`.
pub const whole = 65_536
pub type Kept = i32 where 0 <= it <= whole

pub const lanes = 32

// These cover the outer half of the sheet. The inner half is squeezed, and mirrors them.
const layers = 32

// Annealed aluminium has a strength of about 0.002, and spring steel about 0.012. Metal that's
// already been worked hard has a hardening near 0, and annealed copper near 0.5.
const weakest = 0.0005
const strongest = 0.03
const most_hardening = 0.5

// Spreads metals over those ranges: hardenings by equal steps, and strengths by equal ratios.
pub fn spread(hardenings: Size, strengths: Size) -> List<Family> {
  require hardenings >= 2, strengths >= 2

  ladder = List.filled_by(strengths, i => {
    F32(weakest * (strongest / weakest).pow(F64(i) / F64(strengths - 1)))
  })

  List.filled_by(hardenings, i => {
    Family { hardening: most_hardening * F64(i) / F64(hardenings - 1), strengths: ladder }
  })
}

// The metals that a batch could be. Neighbours differ by less than a protractor can show.
pub fn catalogue() -> List<Family> { spread(65, 1024) }

// What all the metals of a family share in one layer of one bend. Lengths are fractions of the
// surface's stretch.
data Layer {
  stretch: F32,
  flow: F32,      // the elastic stretch that it can hold, for each unit of strength
  leverage: F32,  // how much of `whole` the sheet keeps for each unit of this layer's set
}

fn stack(hardening: F64, surface_stretch: F64) -> List<Layer> {
  stiffness = F64(4 * layers * layers - 1) / F64(12 * layers)  // the sum of the squared heights

  List.filled_by(layers, i => {
    height = (F64(i) + 0.5) / F64(layers)
    Layer {
      stretch: F32(height),
      flow: F32((height * surface_stretch).pow(hardening) / surface_stretch),
      leverage: F32(height / stiffness * F64(whole)),
    }
  })
}

// Adds up the layers' sets for one metal, with no lanes.
spec fn total_set(strength: F32, sheet: [Layer]) -> F32 {
  layer = sheet.last() else return 0.0
  excess = layer.stretch - strength * layer.flow
  set = if excess > 0.0 { excess } else { 0.0 }
  total_set(strength, sheet[..sheet.size - 1]) + set * layer.leverage
}

spec fn kept_by(strength: F32, sheet: [Layer]) -> Kept {
  i32(total_set(strength, sheet).to_int_clamped(0, whole))
}

// What a metal keeps of a bend when it's bent by itself.
pub spec fn Metal.share(self, surface_stretch: F64) -> Kept {
  opaque

  kept_by(@strength, stack(@hardening, surface_stretch))
}

// Bends one metal in each lane, and lets it go.
inline fn bend_row(strengths: [F32; lanes], sheet: [Layer]) -> [Kept; lanes] {
  claim every k in 0..lanes { result[k] == kept_by(strengths[k], sheet) }

  var sums = [F32(0); lanes]
  for at, layer in sheet {
    invariant every k in 0..lanes { identical(sums[k], total_set(strengths[k], sheet[..at])) }

    for k in 0..lanes {
      excess = layer.stretch - strengths[k] * layer.flow
      sums[k] += (if excess > 0.0 { excess } else { 0.0 }) * layer.leverage
    }
  }

  // No layer's set is more than its stretch, so this clamps nothing but rounding.
  var kept: [Kept; lanes] = [0; lanes]
  for k in 0..lanes { kept[k] = i32(sums[k].to_int_clamped(0, whole)) }
  kept
}

simd fn bend_family(strengths: [F32], sheet: [Layer], edit kept: List<Kept>) {
  claim kept == old kept + strengths.map(strength => kept_by(strength, sheet))

  for part in strengths.chunks(lanes) {
    var row = [F32(0); lanes]
    row[..part.size].copy_from(part)
    kept.extend(bend_row(row, sheet)[..part.size])
  }
}

// Returns what each metal keeps of a bend, in order. The sheet has one curvature all along the
// pipe, so the share is the same at every angle.
pub fn kept_shares(families: [Family], surface_stretch: F64) -> List<Kept> {
  claim result == members_of(families).map(metal => metal.share(surface_stretch))

  var kept = List<Kept>()
  for at, family in families {
    invariant kept == members_of(families[..at]).map(metal => metal.share(surface_stretch))

    bend_family(family.strengths, stack(family.hardening, surface_stretch), edit kept)
  }

  kept
}
