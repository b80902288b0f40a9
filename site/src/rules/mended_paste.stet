// Mend all, for an outline that's being pasted over an earlier one.
import ./cleanup { Cleanup, Terms, clean_up }
import ./contour { Contour, Verdict }
import ./joints { Joint, classify }
import ./overrides { inherit_overrides, regain_overrides }
import ./tolerances { Tolerances }

// There's a cleanup for each contour that was pasted, and `contours` is the outline to keep.
pub type MendedPaste {
  pub readonly cleanups: List<Cleanup>,
  pub readonly contours: List<Contour>,
  tolerances: Tolerances,
}

// Calls are carried over before the mending, so that it leaves their joints alone. A call that was
// made on a mended joint has nowhere to go until that's been mended again, so those come after.
pub fn mend_paste(pasted: [Contour], earlier: [Contour], terms: Terms) -> MendedPaste {
  cleanups = inherit_overrides(pasted, earlier).map(it => clean_up(it, terms))
  contours = regain_overrides(cleanups.map(it => it.contour), earlier)
  MendedPaste { cleanups, contours, tolerances: terms.tolerances }
}

// A joint that gets back a call of Accident counts too, since it's among those that are left.
pub fn MendedPaste.accidents_at_first(self) -> Int {
  called = @contours.flat_map(it => it.nodes).filter(it => it.override == Verdict.accident)
  numbers = Set.of(called.map(it => it.number))
  joints = @cleanups.flat_map(it => classify(it.original, @tolerances))
  joints.count(it => it.verdict == :accident or numbers.has(it.number))
}

pub fn MendedPaste.accidents_left(self) -> Int {
  @contours.flat_map(it => classify(it, @tolerances)).count(it => it.verdict == :accident)
}
