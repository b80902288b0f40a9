// Everything that the page has found out about an outline.
import ./bounds { Bounds, bounds_of }
import ./contour { Contour, Node, Verdict }
import ./families { Family, agree, families_of }
import ./flat_spots { FlatSpot, find_flat_spots }
import ./joints { Joint, classify, sharp_joints }
import ./point { Point }
import ./profile { Profile, unroll }
import ./roundings { Rounding, find_roundings }
import ./tolerances { Tolerances }

// A position on the outline: which contour, and how far along it.
pub data Place { contour: Int = 0, distance: Int = 0 }

pub data PlacedJoint { joint: Joint, node: Node, place: Place }

// One contour, unrolled.
pub data Strand {
  contour: Contour,
  profile: Profile,
  bounds: Bounds,
  joints: List<PlacedJoint>,
  flat_spots: List<FlatSpot>,
  roundings: List<Rounding>,
}

pub data Survey { strands: List<Strand>, families: List<Family>, bounds: Bounds }

pub fn survey_of(contours: [Contour], tolerances: Tolerances) -> Survey {
  claim result.strands.size == contours.size
  claim every index, strand in result.strands {
    is_strand_of(strand, index, contours[index], tolerances)
  }

  // So the joints that are listed and counted are the outline's, as `classify` judges them.
  claim result.strands.flat_map(it => it.joints).map(it => it.joint)
    == contours.flat_map(it => classify(it, tolerances))

  // Corners are grouped across the whole outline, at the designer's tolerance.
  claim result.families
    == families_of(result.strands.flat_map(it => it.roundings), u8(tolerances.radius_percent))

  var strands = List<Strand>()
  for index, contour in contours {
    invariant strands.flat_map(it => it.joints).map(it => it.joint)
      == contours[..index].flat_map(it => classify(it, tolerances))

    strands.push(strand_of(index, contour, tolerances))
  }

  Survey {
    families: families_of(strands.flat_map(it => it.roundings), u8(tolerances.radius_percent)),
    bounds: bounds_of(strands.flat_map(it => [it.bounds.low, it.bounds.high])),
    strands,
  }
}

// It has just the contour's joints, each with its own node and its own place.
pub spec fn is_strand_of(
  strand: Strand,
  index: Int,
  contour: Contour,
  tolerances: Tolerances,
) -> Bool {
  identical(strand.contour, contour)
    and strand.joints.map(it => it.joint) == classify(contour, tolerances)
    and every found in strand.joints {
      contour.is_joint(found.joint.index)
        and identical(found.node, contour.nodes[found.joint.index])
        and found.place
          == Place { contour: index, distance: strand.profile.stop(found.joint.index) }
    }
}

fn strand_of(index: Int, contour: Contour, tolerances: Tolerances) -> Strand {
  claim is_strand_of(result, index, contour, tolerances)

  (profile, sharp) = (unroll(contour), Set.of(sharp_joints(contour, tolerances)))
  Strand {
    contour,
    bounds: bounds_along(profile),
    joints: classify(contour, tolerances).map(joint => PlacedJoint {
      joint,
      node: contour.nodes[joint.index],
      place: Place { contour: index, distance: profile.stop(joint.index) },
    }),
    flat_spots: find_flat_spots(profile, sharp),
    roundings: find_roundings(index, profile, sharp),
    profile,
  }
}

fn bounds_along(profile: Profile) -> Bounds {
  bounds_of(profile.pieces.flat_map(piece => piece.samples.map(it => it.at)))
}

// The bounds that a survey would have, without the rest of its work.
pub fn outline_bounds(contours: [Contour]) -> Bounds {
  bounds_of(contours.map(it => bounds_along(unroll(it))).flat_map(it => [it.low, it.high]))
}

// In order of their numbers, which doesn't depend on the direction.
pub fn Survey.joints(self) -> List<PlacedJoint> {
  claim is_permutation(result, @strands.flat_map(it => it.joints))

  @strands.flat_map(it => it.joints).sorted_by(it => it.joint.number)
}

pub fn Survey.count(self, verdict: Verdict) -> Int {
  claim result == @strands.flat_map(it => it.joints).count(it => it.joint.verdict == verdict)

  @strands.sum(strand => strand.joints.count(it => it.joint.verdict == verdict))
}

// A guess at how tall the letters are, whether they run across the wall or up it.
pub fn Survey.letter_height(self) -> F64 {
  max(min(@bounds.width(), @bounds.height()), @bounds.size() / 12.0)
}

pub fn Survey.point_at(self, place: Place) -> Point {
  @strands[place.contour].profile.pose(place.distance).at
}

// The place on any contour that's closest to a point.
pub fn Survey.nearest(self, target: Point) -> Place {
  places = List.filled_by(@strands.size, contour => {
    profile = @strands[contour].profile
    Place { contour, distance: profile.ruler().place(profile.nearest(target)) }
  })

  places.min_by(it => @point_at(it).distance(target)) else panic("an outline has a contour")
}

// The closest place that exists, for one that may be left over from another outline.
pub fn Survey.settle(self, place: Place) -> Place {
  contour = min(place.contour, @strands.size - 1)
  Place { contour, distance: @strands[contour].profile.ruler().place(place.distance) }
}

// The joint that's closest to a distance along this contour, if one is within `reach` of it.
pub fn Strand.joint_near(self, distance: Int, reach: Int) -> PlacedJoint? {
  closest = try @joints.min_by(it => @gap(it.place.distance, distance))
  if @gap(closest.place.distance, distance) <= reach { closest } else { none }
}

fn Strand.gap(self, a: Int, b: Int) -> Int {
  min(@profile.ruler().span(a, b), @profile.ruler().span(b, a))
}

// A part of one contour, going forward. It may cross the start.
pub data Region { contour: Int, from: Int, to: Int }

pub fn Survey.middle(self, region: Region) -> Place {
  ruler = @strands[region.contour].profile.ruler()
  distance = ruler.place(region.from + ruler.span(region.from, region.to) / 2)
  Place { contour: region.contour, distance }
}

pub fn Survey.span(self, region: Region) -> Int {
  @strands[region.contour].profile.ruler().span(region.from, region.to)
}

// A region doesn't cover its own ends, which are often joints.
pub fn Survey.covers(self, region: Region, place: Place) -> Bool {
  if region.contour != place.contour { return false }
  if place.distance == region.from or place.distance == region.to { return false }
  parts = @strands[region.contour].profile.ruler().between(region.from, region.to)
  parts.any(part => part.from <= place.distance <= part.to)
}

pub fn Survey.region_of(self, rounding: Rounding) -> Region {
  profile = @strands[rounding.contour].profile
  Region {
    contour: rounding.contour,
    from: profile.stop(rounding.first),
    to: profile.stop(rounding.last),
  }
}

pub fn Survey.flat_spots(self) -> List<Region> {
  claim result.size == @strands.sum(it => Int(it.flat_spots.size))

  var regions = List<Region>()
  for contour, strand in @strands {
    invariant regions.size == @strands[..contour].sum(it => Int(it.flat_spots.size))

    for i, spot in strand.flat_spots {
      invariant regions.size == @strands[..contour].sum(it => Int(it.flat_spots.size)) + i

      regions.push(Region { contour, from: spot.from, to: spot.to })
    }
  }

  regions
}

// A rounded corner whose radius is near its family's usual one, but isn't the same.
pub data Mismatch { rounding: Rounding, usual: Int }

pub fn Survey.mismatches(self) -> List<Mismatch> {
  // These are just the corners that are over 1% from their own family's usual radius.
  claim every family in @families {
    every rounding in family.roundings {
      agree(rounding.radius, family.usual, 1)
        or result.has(Mismatch { rounding, usual: family.usual })
    }
  }

  claim every odd in result {
    not agree(odd.rounding.radius, odd.usual, 1) and any family in @families {
      family.usual == odd.usual and family.roundings.has(odd.rounding)
    }
  }

  all = @families.flat_map(family => {
    odd = family.roundings.filter(it => family.is_odd(it))
    odd.map(rounding => Mismatch { rounding, usual: family.usual })
  })

  all.sorted_by(it => (it.rounding.contour, it.rounding.first))
}
