// Mend all, for an outline that's being pasted over an earlier one.
import ./cleanup { Cleanup, Terms, is_run_of, is_within_allowance }
import ./contour { Contour, Verdict }
import ./joints { classify }
import ./outline_mends { clean_up_all }
import ./overrides {
  differ_only_in_overrides, inherit_overrides, is_kept_or_regained, is_owed_a_call,
  regain_overrides,
}
import ./survey { survey_of }
import ./tolerances { Tolerances }

// There's a cleanup for each contour that was pasted, and `contours` is the outline to keep.
pub type MendedPaste {
  pub readonly cleanups: List<Cleanup>,
  pub readonly contours: List<Contour>,
  pub readonly tolerances: Tolerances,
}

// Calls are carried over before the mending, so that it leaves their joints alone. A call that was
// made on a mended joint has nowhere to go until that's been mended again, so those come after.
pub fn mend_paste(pasted: [Contour], earlier: [Contour], terms: Terms) -> MendedPaste {
  spec plain = inherit_overrides(pasted, earlier)
  spec mended = result.cleanups.map(it => it.contour)

  // It's Mend all on what a plain paste would give, apart from the calls that come back.
  claim result.cleanups.size == pasted.size and result.tolerances == terms.tolerances
  claim every c, cleanup in result.cleanups {
    identical((cleanup.original, cleanup.terms), (plain[c], terms))
  }

  claim differ_only_in_overrides(mended, result.contours)

  // Each point of the text is still there or was merged, and nothing ends further than the
  // allowance from where the text put it.
  claim every c, contour in pasted {
    runs = result.cleanups[c].runs
    (every k in 0..contour.nodes.size {
      any run in runs { run.has(k) }
    })
      and every i, run in runs {
        is_run_of(run, contour)
          and is_within_allowance(run, contour, result.contours[c].nodes[i], terms)
      }
  }

  // A joint that would keep its call in a plain paste keeps it, and isn't moved or merged.
  claim every c, contour in plain {
    every k, node in contour.nodes {
      if contour.is_joint(k) and node.override is not none {
        any kept in result.contours[c].nodes { identical(kept, node) }
      }
    }
  }

  // Any other call was made on a joint that the mending has put back, and each such joint has one.
  claim every c, contour in mended {
    every i in 0..contour.nodes.size {
      now = result.contours[c].nodes[i].override
      is_kept_or_regained(contour, i, now, earlier)
        and (now is not none or not is_owed_a_call(mended, c, i, earlier))
    }
  }

  cleanups = clean_up_all(inherit_overrides(pasted, earlier), terms)
  contours = regain_overrides(cleanups.map(it => it.contour), earlier)
  MendedPaste { cleanups, contours, tolerances: terms.tolerances }
}

// A joint that gets back a call of Accident counts too, since it's among those that are left.
pub fn MendedPaste.accidents_at_first(self) -> Int {
  called = @contours.flat_map(it => it.nodes).filter(it => it.override == Verdict.accident)
  numbers = Set.of(called.map(it => it.number))
  joints = @cleanups.flat_map(it => classify(it.original, @tolerances))
  joints.count(it => it.verdict == :accident or numbers.has(it.number))
}

pub fn MendedPaste.accidents_left(self) -> Int {
  // This is what the tally will say, once the outline is kept.
  claim if survey_of(@contours, @tolerances) returns survey {
    if survey.count(:accident) returns tally { result == tally }
  }

  @contours.flat_map(it => classify(it, @tolerances)).count(it => it.verdict == :accident)
}
