// The size and inertia of one reel, which depend on how much tape is wound on it.
//
// A pack's area grows in step with its tape. So if the hub is counted as the length of tape that
// would fill it, the radius squared is (hub length + wound) × thickness / π.
must not panic

import ./reel { Reel }
import ./units { Position }

// The length of tape that would fill the hub, in micrometres.
pub fn hub_length(reel: Reel) -> Int {
  claim 7_000_000 <= result <= 1_800_000_000

  quarter_pi_millionths = 785_398
  quarter_pi_millionths * reel.hub_diameter_mm * reel.hub_diameter_mm / reel.thickness_um
}

// In micrometres.
pub fn diameter(reel: Reel, wound: Position) -> Int {
  claim 0 <= result <= 1_000_000

  four_over_pi_millionths = 1_273_240
  area = (hub_length(reel) + wound) * reel.thickness_um
  (area * four_over_pi_millionths / 1_000_000).isqrt()
}

// ## Inertia
// The tape feels a reel's inertia as a mass of inertia / radius², which is in milligrams here.

// The empty reel's share. It falls as the pack grows, because the tape gains leverage.
pub fn empty_reel_mass(reel: Reel, wound: Position) -> Int {
  claim 0 <= result <= 50_000_000

  at_hub = reel.empty_inertia_g_cm2 * 400_000 / (reel.hub_diameter_mm * reel.hub_diameter_mm)
  hub = hub_length(reel)
  at_hub * hub / (hub + wound)
}

// The wound tape's share, which grows with the pack. It's that of a solid disc, less the hub.
pub fn tape_mass(reel: Reel, wound: Position) -> Int {
  claim 0 <= result <= 50_000_000

  hub = hub_length(reel)
  length = hub + wound - hub * hub / (hub + wound)
  cubic_um = length * reel.width_um * reel.thickness_um

  // Tape weighs 1.4 mg for each cubic millimetre, and half of a disc's mass is felt at its rim.
  cubic_um * 7 / 10_000_000_000
}

pub fn mass(reel: Reel, wound: Position) -> Int {
  empty_reel_mass(reel, wound) + tape_mass(reel, wound)
}

// In gram square centimetres.
pub fn inertia(reel: Reel, wound: Position) -> Int {
  across = diameter(reel, wound)
  tape = i128(tape_mass(reel, wound)) * across * across / 400_000_000_000
  reel.empty_inertia_g_cm2 + Int(tape)
}

pub proof fn masses_as_a_pack_grows(reel: Reel, less: Position, more: Position) {
  require less <= more

  claim empty_reel_mass(reel, more) <= empty_reel_mass(reel, less)
  claim tape_mass(reel, less) <= tape_mass(reel, more)
}
