import ./fixtures { contours_of }

// The numbers of the nodes that have an override, once `revised` is pasted over `original`.
fn inherited(original: Str, number: Int, revised: Str) -> List<Int> {
  earlier = contours_of(original).map(it => with_override(it, number, :smooth))
  nodes = inherit_overrides(contours_of(revised), earlier).flat_map(it => it.nodes)
  nodes.filter(it => it.override == Verdict.smooth).map(it => it.number)
}

test "an override follows its joint into an outline that's reversed or added to" {
  expect inherited("M0 0 C1 0 2 1 3 3 L9 4 L9 9", 2, "M9 9 L9 4 L3 3 C2 1 1 0 0 0") == [3]
  expect inherited("M0 0 H5 V5", 2, "M-4 -4 H-2 V0 H5 V5") == [4]
}

test "it's dropped when its joint has been redrawn" {
  expect inherited("M0 0 C1 0 2 1 3 3 L9 4", 2, "M0 0 C1 0 2 2 3 3 L9 4").is_empty()
}

test "of two joints in one place, only the chosen one keeps it" {
  touching = "M0 0 H5 V5 Z M9 9 H5 V5 Z"
  expect inherited(touching, 6, touching) == [6]
}
