// Mend all, for an outline that's being pasted over an earlier one. These are its steps:
//
// 1. Find the contours that come back as they were, by comebacks.stet. The rest are *fresh*.
// 2. Carry calls over to the fresh contours, so that the mending leaves those joints alone.
// 3. Mend the fresh contours, and take back any mends that would change the ink.
// 4. If that took back a comeback's mends, count it as fresh, and go back to step 2.
// 5. Give back the calls that were made on mended joints, which had nowhere to go until now.
import ../calls/carrying { carry_calls_over }
import ../calls/regaining { is_kept_or_regained, is_owed_a_call, regain_calls }
import ../calls/setting {
  is_same_contour_but_for_calls, is_same_outline_but_for_calls, with_calls_of,
}
import ../contour { Contour, coincide_in_order, contours_at, with_contours_at }
import ./comebacks { Comebacks, Origin, are_comebacks_of, comebacks_of }
import ./mended_contour { is_run_of, is_within_allowance, mend_contour }
import ./mended_outline { MendedOutline, keeping_ink }
import ./terms { Terms }

// `origin` is what `earlier` was mended from, if only her calls have changed since.
pub fn mend_paste(
  pasted: [Contour],
  earlier: [Contour],
  terms: Terms,
  origin: Origin? = none,
) -> MendedOutline {
  spec backs = mend_until_settled(pasted, earlier, terms, origin).0
  spec fresh = fresh_places(pasted, backs)
  spec others = not_coming_back(earlier, backs)
  spec plain = carry_calls_over(contours_at(fresh, pasted), others)
  spec shaped = result.by_contour.map(it => it.contour)

  // It's Mend all on what was pasted, apart from the calls. Its type claims that it keeps the ink.
  claim identical(result.terms, terms) and result.by_contour.size == pasted.size
  claim every c, it in result.by_contour { is_same_contour_but_for_calls(pasted[c], it.original) }

  // Each point of the text is still there or was merged, and nothing ends further than the
  // allowance from where the text put it.
  claim every c, contour in pasted {
    runs = result.by_contour[c].runs
    (every k in 0..contour.nodes.size {
      any run in runs { run.has(k) }
    })
      and every i, run in runs {
        is_run_of(run, contour)
          and is_within_allowance(run, contour, result.contours[c].nodes[i], terms)
      }
  }

  // A contour that comes back has the points and the calls that it had.
  claim every c, contour in result.contours {
    if backs.get(c) is some(back) {
      origin is not none
        and coincide_in_order(contour, earlier[back.place])
        and every i, node in contour.nodes { node.call == earlier[back.place].nodes[i].call }
    }
  }

  // Any other is mended from what a plain paste would give.
  claim every c in 0..pasted.size { backs.has(c) or fresh.has(c) }
  claim every k, c in fresh { identical(result.by_contour[c].original, plain[k]) }

  // A joint that would keep its call in a plain paste keeps it, and isn't moved or merged.
  claim every k, c in fresh {
    every i, node in plain[k].nodes {
      if plain[k].is_joint(i) and node.call is not none {
        any kept in result.contours[c].nodes { identical(kept, node) }
      }
    }
  }

  // Any other call was made on a joint that the mending has put back, and each such joint has one.
  claim every k, c in fresh {
    has_regained(result.contours[c], contours_at(fresh, shaped), k, others)
  }

  (comebacks, mended) = mend_until_settled(pasted, earlier, terms, origin)
  contours = with_calls_given_back(mended.contours, earlier, comebacks)
  prove every k, c in fresh {
    every i, node in plain[k].nodes {
      if plain[k].is_joint(i) and node.call is not none {
        any kept in contours[c].nodes { identical(kept, node) }
      }
    }
  } by {
    spec one = mended.by_contour[c]
    prove identical(one.original, plain[k]) and identical(mended.contours[c], one.contour)
    prove any kept in one.contour.nodes { identical(kept, node) }
    prove has_regained(contours[c], contours_at(fresh, mended.contours), k, others)
  }

  mended.with_calls(contours)
}

// Whether a contour has the calls of the mended one at `place`, and just those more that it's owed.
spec fn has_regained(contour: Contour, mended: [Contour], place: Int, earlier: [Contour]) -> Bool {
  0 <= place < mended.size
    and contour.nodes.size == mended[place].nodes.size
    and every i, node in contour.nodes {
      is_kept_or_regained(mended[place], i, node.call, earlier)
        and (node.call is not none or not is_owed_a_call(mended, place, i, earlier))
    }
}

// Steps 1 to 4. It returns the comebacks that are left, with the mended outline.
fn mend_until_settled(
  pasted: [Contour],
  earlier: [Contour],
  terms: Terms,
  origin: Origin?,
) -> (Comebacks, MendedOutline) {
  spec backs = result.0
  spec made = result.1.by_contour
  spec fresh = fresh_places(pasted, backs)
  spec plain = carry_calls_over(contours_at(fresh, pasted), not_coming_back(earlier, backs))
  claim identical(result.1.terms, terms) and made.size == pasted.size
  claim identical(result.1.contours, made.map(it => it.contour))
  claim every c, it in made { is_same_contour_but_for_calls(pasted[c], it.original) }
  claim every k, c in fresh { identical(made[c].original, plain[k]) }
  claim every c, back in backs {
    origin is not none
      and 0 <= c < pasted.size
      and 0 <= back.place < earlier.size
      and coincide_in_order(made[c].contour, earlier[back.place])
  }

  // Each round but the last drops a comeback, and none is ever added, so this ends.
  var comebacks = comebacks_of(pasted, earlier, origin, terms)
  loop {
    invariant are_comebacks_of(comebacks, pasted, earlier, origin, terms)

    mended = mend_beside(comebacks, pasted, earlier, terms)
    intact =
      comebacks.filter((c, back) => coincide_in_order(mended.contours[c], earlier[back.place]))
    if intact.size == comebacks.size { return (comebacks, mended) }
    comebacks = intact
  }
}

// Steps 2 and 3. Where the ink needs some mends taken back, a fresh contour's go first.
fn mend_beside(
  comebacks: Comebacks,
  pasted: [Contour],
  earlier: [Contour],
  terms: Terms,
) -> MendedOutline {
  proved require every _, back in comebacks { identical(back.mended.terms, terms) }

  fresh = fresh_places(pasted, comebacks)
  carried = carry_calls_over(contours_at(fresh, pasted), not_coming_back(earlier, comebacks))
  called = with_contours_at(fresh, carried, pasted)
  proposed = List.filled_by(pasted.size, c => match comebacks.get(c) {
    some(back) => back.mended
    none => mend_contour(called[c], terms)
  })

  keeping_ink(proposed, terms, is_favored: c => comebacks.has(c))
}

// Step 5. A comeback gets all the calls that it had, node for node.
fn with_calls_given_back(
  mended: [Contour],
  earlier: [Contour],
  comebacks: Comebacks,
) -> List<Contour> {
  spec places = fresh_places(mended, comebacks)
  spec others = not_coming_back(earlier, comebacks)
  claim is_same_outline_but_for_calls(mended, result)
  claim every k, c in places {
    has_regained(result[c], contours_at(places, mended), k, others)
  }

  fresh = fresh_places(mended, comebacks)
  regained = regain_calls(contours_at(fresh, mended), not_coming_back(earlier, comebacks))
  called = with_contours_at(fresh, regained, mended)
  List.filled_by(mended.size, c => match comebacks.get(c) {
    some(back) => with_calls_of(mended[c], earlier[back.place])
    none => called[c]
  })
}

// A contour that comes back has its own calls, and mustn't take another's or hand its own on. So
// steps 2 and 5 only match the fresh contours with the earlier ones that aren't coming back.
fn fresh_places(pasted: [Contour], comebacks: Comebacks) -> List<Int> {
  claim result.all_distinct(it => it)
  claim every c in result { 0 <= c < pasted.size and not comebacks.has(c) }
  claim every c in 0..pasted.size { comebacks.has(c) or result.has(c) }

  List.filled_by(pasted.size, c => c).filter(c => not comebacks.has(c))
}

fn not_coming_back(earlier: [Contour], comebacks: Comebacks) -> List<Contour> {
  taken = Set.of(comebacks.map((_, back) => back.place))
  contours_at(List.filled_by(earlier.size, c => c).filter(c => not taken.has(c)), earlier)
}
