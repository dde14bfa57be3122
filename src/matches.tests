import ./helpers { comparisons }

test "neighbors are found across gaps, and two gaps aren't a match" {
  groups: List<Text> = ["t a|d a|s t r a"]
  inventory = helpers.list_of(groups).inventory
  found = comparisons(groups)
  expect found.map(one => "{one.languages.0}{one.languages.1}") == ["AB", "AC", "BC"]
  expect found[0].matches.map(one => one.column) == [1, 3]

  in_a = found[1].matches.map(one => {
    side = one.halves[0]
    [side.before, side.phone, side.after]
      .map(phone => if phone is some(present) { copy inventory.label(present) } else { "." })
      .join("")
  })

  expect in_a == ["..t", ".ta", "t.a", "ta."]
}

test "two words of one language aren't compared" {
  found = comparisons(["p/b|f"])
  expect found.size == 1 and found[0].matches.map(one => one.witness) == [0, 0]
}

test "a word pair in two groups counts once, in the larger group" {
  between = comparisons(["p|f", "p|f|b", "p|b"])[0]
  expect between.matches.map(one => (one.group, one.witness)) == [(1, 0), (2, 2)]
  expect between.repeats.map(one => (one.group, one.witness)) == [(0, 0)]
}

// The groups that have a pair of the two languages, by their witnesses.
fn linked_groups(comparison: Comparison) -> List<List<Size>> {
  by_witness = (comparison.matches + comparison.repeats).group_by(one => one.witness)
  by_witness.map((_, found) => Set.of(found.map(one => one.group)).keys().sorted()).sorted()
}

test "a chain links groups that share no pair, in whatever order it's met" {
  chain: List<Text> = ["p|f/b/t", "p|t/d", "p|d/k", "p|k/g/s"]
  expect linked_groups(comparisons(chain + ["t|t"])[0]) == [[0, 1, 2, 3], [4]]
}

test "one word with different partners links nothing, and a link is only for its two languages" {
  expect comparisons(["p|f|b", "p|f|p", "p|b|t"]).map(linked_groups)
    == [[[0, 1], [2]], [[0], [1], [2]], [[0], [1], [2]]]
}
