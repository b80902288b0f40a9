import ./calls/setting { with_call }
import ./fixtures { Doodle, Track, contour_of, contours_of, started_at }

// What's found in a contour, in terms that don't depend on its direction or its start.
data Findings {
  joints: List<(Int, Text)>,
  flat_spots: List<(Int, Int)>,
  corners: List<List<(Int, Int, Int, Bool)>>,
}

// `to_original` says where a region is on the contour as it was first drawn.
fn findings_in(
  contour: Contour,
  tolerances: Tolerances,
  to_original: fn(Region) -> (Int, Int),
) -> Findings {
  survey = survey_of([contour], tolerances)
  Findings {
    joints: survey.joints()
      .map(it => (it.joint.number, "{it.joint.cause.name} {it.joint.angle()}")),
    flat_spots: survey.flat_spots().map(it => to_original(it)).sorted(),
    corners: survey.families.map(family => {
      corners = family.roundings.map(rounding => {
        (from, to) = to_original(survey.region_of(rounding))
        (from, to, Int(rounding.radius), family.is_odd(rounding))
      })

      corners.sorted()
    }),
  }
}

fn expect_the_same_findings(contour: Contour, tolerances: Tolerances) {
  profile = unroll(contour)
  ruler = profile.ruler()
  as_drawn = findings_in(contour, tolerances, it => (it.from, it.to))
  expect findings_in(contour.reversed(), tolerances, it => {
    (ruler.mirror(it.to), ruler.mirror(it.from))
  }) == as_drawn

  if not contour.is_closed { return }
  for start in 1..contour.nodes.size {
    shift = profile.stop(start)
    expect findings_in(started_at(contour, start), tolerances, it => {
      (ruler.place(it.from + shift), ruler.place(it.to + shift))
    }) == as_drawn
  }
}

test "lettering has the same findings in either direction, and from any start" (
  track: Track,
  tolerances: Tolerances,
) {
  expect_the_same_findings(track.contour(), each(Tolerances {}, tolerances))
}

test "so has a scribble" (doodle: Doodle) {
  for contour in contours_of(doodle.path_data()) {
    expect_the_same_findings(contour, Tolerances {})
  }
}

test "a notch with two low points is one flat spot, whichever is met first" {
  contour = contour_of("M0 0 a20 20 0 0 0 20 20 h2 c12 0 104 7 50 -87")
  expect survey_of([contour], Tolerances {}).flat_spots().size == 1
  expect_the_same_findings(contour, Tolerances {})
}

test "an arc that's exactly 3 times as tight as its side is never a rounded corner" {
  contour = contour_of("""
    M-50 0 H0 C21.435935 0 41.243557 -11.435935 51.961524 -30 L65.014143 -129.144486
    L4.138001 -208.47982 L-156.738142 -129.144486
    C-162.286171 -108.438963 -156.366495 -86.346432 -141.209 -71.188937
    C-136.156501 -66.136438 -134.183276 -58.772261 -136.032619 -51.87042
    C-150.3268 1.47619 -118.668551 56.309886 -65.321941 70.604067 Z
    """)
  expect survey_of([contour], Tolerances {}).families.is_empty()
  expect_the_same_findings(contour, Tolerances {})
}

test "a curve that doubles back isn't the shoulder of a flat spot" {
  contour = contour_of("M0 0 L5 0 S10 10 0 0 S0 0 0 0 S10 10 10 20")
  expect survey_of([contour], Tolerances {}).flat_spots().is_empty()
  expect_the_same_findings(contour, Tolerances {})
}

test "a shoulder that turns exactly 30° is as long from any start" {
  contour = contour_of("""
    M-50 0 H0 H2 L3.732051 -1 C55.693575 -31 3.732051 -101 3.732051 -101 L-22.248711 -116
    C-70.077974 -143.614237 -131.237014 -127.226722 -158.851252 -79.39746 L-162.851252 -72.469256 Z
    """)
  expect_the_same_findings(contour, Tolerances { corner_from: 24_000 })
}

test "corners are grouped across contours, and an odd one is placed on its own" {
  corners = [20, 20, 22].map(r => "M0 {r * 100} h100 a{r} {r} 0 0 1 {r} {r} v100")
  survey = survey_of(contours_of(corners.join(" ")), Tolerances {})
  [odd] = survey.mismatches()[..] else panic("one corner is odd")
  place = survey.middle(survey.region_of(odd.rounding))
  expect place.contour == 2
    and survey.point_at(place).distance(Point { x: 115.56, y: 2206.44 }) < 0.01
}

test "a finding that lies across the start is placed in its own middle" {
  contour =
    contour_of("M0 0 h5 a100 100 0 0 1 100 100 a110 110 0 0 1 -220 0 a100 100 0 0 1 100 -100 z")
  survey = survey_of([contour], Tolerances {})
  expect survey.flat_spots().map(it => survey.point_at(survey.middle(it)).rounded())
    == [Point { x: -5.0 }]
}

// The flat spots and the rounded corners that are found once one joint has a call.
fn counts(path_data: Str, number: Int, verdict: Verdict?) -> (Int, Int) {
  survey = survey_of([with_call(contour_of(path_data), number, verdict)], Tolerances {})
  (survey.flat_spots().size, survey.strands[0].roundings.size)
}

test "a line beside a kink that she calls a corner isn't a flat spot" {
  kinked = "M0 100 a100 100 0 0 1 100 -100 l30 3 a100 100 0 0 1 90 110"
  expect counts(kinked, 2, none) == (1, 0) and counts(kinked, 2, :accident) == (1, 0)
  expect counts(kinked, 2, :corner) == (0, 0)
}

test "a corner that she calls smooth doesn't hide the rounded corner beside it" {
  broken = "M0 0 h200 a20 20 0 0 1 20 20 l-50 200"
  expect counts(broken, 3, none) == (0, 0) and counts(broken, 3, :accident) == (0, 0)
  expect counts(broken, 3, :smooth) == (0, 1)
}

fn bends_in(contour: Contour, tolerances: Tolerances) -> Findings {
  Findings { ..findings_in(contour, tolerances, it => (it.from, it.to)), joints: [] }
}

test "calling every joint by hand finds the same bends as tolerances that make the same calls" (
  track: Track,
) {
  (usual, hers) = (Tolerances {}, Tolerances { corner_from: each(5000, 40_000) })
  drawn = track.contour()
  var called = copy drawn
  for joint in classify(drawn, hers) {
    called.nodes[joint.index].call = if joint.angle() >= hers.corner_from {
      :corner
    } else {
      :smooth
    }
  }

  expect bends_in(called, usual) == bends_in(drawn, hers)
}

test "whatever she calls the joints, the direction and the start make no difference" (
  track: Track,
  doodle: Doodle,
  calls: [Verdict?; 5],
) {
  for drawn in [track.contour()] + contours_of(doodle.path_data()) {
    nodes = drawn.nodes.map(node => Node { ..node, call: calls[node.number % 5] })
    expect_the_same_findings(Contour { ..drawn, nodes }, Tolerances {})
  }
}
