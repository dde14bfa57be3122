import ./sounds

test "each scope is described, in the middle of a word and at its start" {
  var inventory = sounds.read_classes("sibilant: s\nvowel: a")
  medial = Half {
    entry: 0,
    phone: none,
    before: inventory.sound("s").phone,
    after: inventory.sound("a").phone,
  }

  scopes = [frame] + conditions.list() + [anywhere]
  expect scopes.map(scope => scope.describe(medial, inventory)).join("|")
    == "medial, after [sibilant], before [vowel]|after s|before a|after [sibilant]|before [vowel]|medial|anywhere"

  initial = Half { ..medial, before: none }
  expect scopes.map(scope => scope.describe(initial, inventory)).join("|")
    == "initial, before [vowel]|initial|before a|initial|before [vowel]|initial|anywhere"
  expect frame.describe(Half { ..initial, after: none }, inventory) == "initial, final"
}

test "each detail tells more neighbors apart" {
  neighbors: List<Phone?> = [
    none,
    Phone { id: 2, class: 1 },
    Phone { id: 1, class: 0 },
    Phone { id: 0, class: 0 },
  ]
  expect Detail.all.map(detail => neighbors.count(other => detail.joins(neighbors[3], other)))
    == [4, 3, 2, 1]
  expect Detail.all.map(detail => neighbors.count(other => detail.joins(none, other)))
    == [4, 1, 1, 1]
}
