import ./helpers { comparisons }

test "neighbors are found across gaps, and two gaps aren't a match" {
  groups: List<Text> = ["t a|d a|s t r a"]
  inventory = helpers.list_of(groups).inventory
  found = comparisons(groups)
  expect found.map(one => "{one.languages.0}{one.languages.1}") == ["AB", "AC", "BC"]
  expect found[0].matches.map(one => one.column) == [1, 3]

  in_a = found[1].matches.map(one => {
    side = one.halves[0]
    [side.before, side.phone, side.after]
      .map(phone => if phone is some(known) { copy inventory.label(known) } else { "." })
      .join("")
  })

  expect in_a == ["..t", ".ta", "t.a", "ta."]
}

test "two words of one language aren't compared" {
  found = comparisons(["p/b|f"])
  expect found.size == 1 and found[0].matches.map(one => one.witness) == [0, 0]
}

test "a word pair in two groups counts once, in the larger group" {
  between = comparisons(["p|f", "p|f|b", "p|b"])[0]
  expect between.matches.map(one => (one.group, one.witness)) == [(1, 1), (2, 2)]
  expect between.repeats.map(one => (one.group, one.witness)) == [(0, 1)]
}
