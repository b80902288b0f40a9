import json { Json }

// Angles are in thousandths of a degree. The two ranges don't meet, so there's always room for a
// kink between a smooth joint and a corner.
pub type KinkAngle = Int where 100 <= it <= 4000
pub type CornerAngle = Int where 5000 <= it <= 40_000
pub type JumpTenths = Int where 15 <= it <= 100
pub type RadiusPercent = Int where 2 <= it <= 40

// How fussy the page is.
pub data Tolerances {
  kink_from: KinkAngle = 500,
  corner_from: CornerAngle = 12_000,
  jump_tenths: JumpTenths = 30,  // How many times the radius may change at a joint, in tenths.
  radius_percent: RadiusPercent = 15,  // How far apart two corners' radii may be, and nearly agree.
}

pub Tolerances is Json
