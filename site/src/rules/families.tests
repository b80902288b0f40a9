// Each family as its radii, with a star after the odd ones.
fn grouped(radii: [Length], percent: u8 = 15) -> List<Text> {
  roundings = radii.map(radius => Rounding { contour: 0, first: 0, last: 1, radius })
  families_of(roundings, percent).map(family => {
    family.roundings.map(it => "{it.radius}{if family.is_odd(it) { "*" } else { "" }}").join(" ")
  })
}

test "near radii are grouped, and those that differ from the usual one are odd" {
  expect grouped([400, 1000, 440, 400, 402, 370, 1000]) == ["370* 400 400 402 440*", "1000 1000"]
}

test "the usual radius is the commonest, and not the middle one" {
  expect grouped([200, 200, 210, 220, 230]) == ["200 200 210* 220* 230*"]
}

test "the tolerance is inclusive, and links corners through their neighbors" {
  expect grouped([100, 110, 121, 134], percent: 10) == ["100* 110 121*", "134"]
}

test "no corners make no families, and a lone one is never odd" {
  expect grouped([]).is_empty()
  expect grouped([50]) == ["50"]
}
