import json { Json }
import ../tolerances { Tolerances }
import ../wall { Wall }

// What Mend all goes by. The allowance is in millimeters on the wall.
pub data Terms { allowance: F64, wall: Wall, tolerances: Tolerances }
pub Terms is Json
