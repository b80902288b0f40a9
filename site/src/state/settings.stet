// The size of the sign, and how fussy to be. These apply to every outline.
import json { Json }
import storage
import ../rules/tolerances { Tolerances }

pub type Meters = F64 where 0.1 <= it <= 500.0, "Give a width from 0.1 to 500 meters."

data Settings { meters_wide: Meters = 6.0, tolerances: Tolerances = Tolerances {} }
pub Settings is Json

live saved = storage.slot("outline-unrolled.settings", Settings {})

pub live meters_wide: Meters = @saved.value.meters_wide
pub live tolerances = @saved.value.tolerances

pub fn set_width(meters: Meters) { @saved.change(it => it.meters_wide = meters) }
pub fn set_tolerances(chosen: Tolerances) { @saved.change(it => it.tolerances = chosen) }
