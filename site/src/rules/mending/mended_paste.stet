// Mend all, for an outline that's being pasted over an earlier one.
import ../calls/carrying { carry_calls_over }
import ../calls/regaining { is_kept_or_regained, is_owed_a_call, regain_calls }
import ../calls/setting {
  is_same_contour_but_for_calls, is_same_outline_but_for_calls, with_calls_of,
}
import ../contour { Contour, Node, coincide_in_order }
import ../point { Point }
import ./comebacks { Comeback, Origin, comebacks_of, is_comeback_of }
import ./mended_contour { MendedContour, is_run_of, is_within_allowance, mend_contour }
import ./mended_outline { MendedOutline, keeping_ink }
import ./same_ink { has_same_ink }
import ./terms { Terms }

// Calls are carried over before the mending, so that it leaves their joints alone. A call that was
// made on a mended joint has nowhere to go until that's been mended again, so those come after.
// `origin` is what `earlier` was mended from, if only her calls have changed since.
pub fn mend_paste(
  pasted: [Contour],
  earlier: [Contour],
  terms: Terms,
  origin: Origin? = none,
) -> MendedOutline {
  spec backs = settle(pasted, earlier, terms, origin).0
  spec others = not_back(earlier, backs)
  spec plain = carry_calls_over(afresh(pasted, backs), others)
  spec mended = result.by_contour.map(it => it.contour)

  // It's Mend all on what was pasted, apart from the calls, and it keeps the ink.
  claim result.by_contour.size == pasted.size
  claim identical(result.terms, terms)
  claim every c, cleanup in result.by_contour {
    is_same_contour_but_for_calls(pasted[c], cleanup.original) and identical(cleanup.terms, terms)
  }

  claim is_same_outline_but_for_calls(mended, result.contours)
  claim has_same_ink(result.by_contour.map(it => it.original), mended)

  // Each point of the text is still there or was merged, and nothing ends further than the
  // allowance from where the text put it.
  claim every c, contour in pasted {
    runs = result.by_contour[c].runs
    (every k in 0..contour.nodes.size {
      any run in runs { run.has(k) }
    })
      and every i, run in runs {
        is_run_of(run, contour)
          and is_within_allowance(run, contour, result.contours[c].nodes[i], terms)
      }
  }

  // A contour that comes back has the points and the calls that it had. Any other is mended from
  // what a plain paste would give.
  claim every c, contour in result.contours {
    match backs[c] {
      some(back) => origin is not none
        and coincide_in_order(contour, earlier[back.place])
        and every i, node in contour.nodes { node.call == earlier[back.place].nodes[i].call }
      none => identical(result.by_contour[c].original, plain[c])
    }
  }

  // A joint that would keep its call in a plain paste keeps it, and isn't moved or merged.
  claim every c, contour in plain {
    every k, node in contour.nodes {
      if contour.is_joint(k) and node.call is not none {
        any kept in result.contours[c].nodes { identical(kept, node) }
      }
    }
  }

  // Any other call was made on a joint that the mending has put back, and each such joint has one.
  claim every c, contour in mended {
    every i in 0..contour.nodes.size {
      now = result.contours[c].nodes[i].call
      if backs[c] is none {
        is_kept_or_regained(contour, i, now, others)
          and (now is not none or not is_owed_a_call(afresh(mended, backs), c, i, others))
      }
    }
  }

  (comebacks, outline) = settle(pasted, earlier, terms, origin)
  cleanups = outline.by_contour
  regained =
    regain_calls(afresh(cleanups.map(it => it.contour), comebacks), not_back(earlier, comebacks))

  contours = List.filled_by(pasted.size, c => match comebacks[c] {
    some(back) => with_calls_of(cleanups[c].contour, earlier[back.place])
    none => regained[c]
  })

  outline.with_calls(contours)
}

// Settles which contours come back, and each one's cleanup. One that can't come back without
// changing the ink is pasted like any other.
fn settle(
  pasted: [Contour],
  earlier: [Contour],
  terms: Terms,
  origin: Origin?,
) -> (List<Comeback?>, MendedOutline) {
  spec backs = result.0
  spec made = result.1.by_contour
  spec carried = carry_calls_over(afresh(pasted, backs), not_back(earlier, backs))
  claim backs.size == pasted.size and made.size == pasted.size
  claim has_same_ink(made.map(it => it.original), made.map(it => it.contour))
  claim every c, cleanup in made {
    is_same_contour_but_for_calls(pasted[c], cleanup.original) and identical(cleanup.terms, terms)
  }

  claim every c, cleanup in made {
    match backs[c] {
      some(back) => origin is not none
        and 0 <= back.place < earlier.size
        and coincide_in_order(cleanup.contour, earlier[back.place])
      none => identical(cleanup.original, carried[c])
    }
  }

  var comebacks = comebacks_of(pasted, earlier, origin, terms)
  loop {
    invariant comebacks.size == pasted.size and every c, found in comebacks {
      if found is some(it) {
        origin is not none and is_comeback_of(it, pasted[c], earlier, terms)
      }
    }

    plain = carry_calls_over(afresh(pasted, comebacks), not_back(earlier, comebacks))
    proposed = List.filled_by(pasted.size, c => match comebacks[c] {
      some(back) => back.cleanup
      none => mend_contour(plain[c], terms)
    })

    outline = keeping_ink(proposed, terms, is_favored: c => comebacks[c] is not none)
    cleanups = outline.by_contour
    is_settled = every c in 0..pasted.size { is_kept(comebacks[c], cleanups[c], earlier) }
    if is_settled { return (comebacks, outline) }
    comebacks = List.filled_by(pasted.size, c => {
      if is_kept(comebacks[c], cleanups[c], earlier) { comebacks[c] } else { none }
    })
  }
}

fn is_kept(comeback: Comeback?, cleanup: MendedContour, earlier: [Contour]) -> Bool {
  back = comeback else return true
  coincide_in_order(cleanup.contour, earlier[back.place])
}

// A contour that comes back has its own calls, and mustn't take another's or hand its own on. So
// while calls are carried over, this holds its place in the paste, and it's out of the earlier one.
const loose_end = Node { number: 0, at: Point {}, handle_in: Point {}, handle_out: Point {} }
const jointless = Contour { nodes: [loose_end, loose_end], is_closed: false }

fn afresh(contours: [Contour], comebacks: [Comeback?]) -> List<Contour> {
  List.filled_by(contours.size, c => if comebacks[c] is none { contours[c] } else { jointless })
}

fn not_back(earlier: [Contour], comebacks: [Comeback?]) -> List<Contour> {
  back = Set.of(comebacks.filter_map(it => it?.place))
  List.filled_by(earlier.size, c => if back.has(c) { jointless } else { earlier[c] })
}
