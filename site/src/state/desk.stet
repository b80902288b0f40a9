// The open outline, and what's been found in it.
import storage
import ../rules/wall { wall_of }
import ../rules/shelf { Shelf, Source }
import ../rules/survey { survey_of }
import ../rules/tolerances { Tolerances }

live saved = storage.slot("outline-unrolled.shelf", Shelf {})

pub live source = @saved.value.open
pub live sources = @saved.value.sources()
pub live contours = @saved.value.contours()
pub live survey = survey_of(@contours, Tolerances {})
pub live joints = @survey.joints()
pub live wall = wall_of(@survey.bounds, 6.0)

pub fn open(source: Source) { @saved.change(it => it.open = source) }
