// The size of the sign, how fussy to be, how far Mend all may move anything, and whether it mends
// what's pasted. These apply to every outline.
import json { Json }
import storage
import ../rules/tolerances { Tolerances }

pub type Meters = F64 where 0.1 <= it <= 500.0, "Give a width from 0.1 to 500 meters."
pub type Allowance = F64 where 0.1 <= it <= 100.0, "Give an allowance from 0.1 to 100 mm."

data Settings {
  meters_wide: Meters = 6.0,
  tolerances: Tolerances = Tolerances {},
  allowance: Allowance = 2.0,
  mends_pastes: Bool = false,
}

pub Settings is Json

live saved = storage.slot("outline-unrolled.settings", Settings {})

pub live meters_wide: Meters = @saved.value.meters_wide
pub live tolerances = @saved.value.tolerances
pub live allowance: Allowance = @saved.value.allowance
pub live mends_pastes = @saved.value.mends_pastes

pub fn set_width(meters: Meters) { @saved.change(it => it.meters_wide = meters) }
pub fn set_tolerances(chosen: Tolerances) { @saved.change(it => it.tolerances = chosen) }
pub fn set_allowance(chosen: Allowance) { @saved.change(it => it.allowance = chosen) }
pub fn set_mends_pastes(is_on: Bool) { @saved.change(it => it.mends_pastes = is_on) }
