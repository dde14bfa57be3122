import random

// The entry at each place is in the language that has this letter.
fn entries_of(languages: [Char]) -> List<Entry> {
  languages.map(language => Entry { language: "{language}", sounds: [], form: "", sources: [] })
}

// Two entries that clash in a column.
data PlainClash { column: Size, entries: [Size; 2] }

// The entry that's blamed for each clash. As in a real match, the halves go by their languages.
fn blamed(clashes: [PlainClash], languages: [Char]) -> List<Size?> {
  irregular = clashes.map(clash => {
    halves = clash.entries
      .sorted_by(entry => languages[entry])
      .map(entry => matches.Half { entry, phone: none, before: none, after: none })
    Match { group: 0, column: clash.column, witness: 0, halves: [halves[0], halves[1]] }
  })

  culprits = culprits_of(irregular, entries_of(languages))
  irregular.map(one => copy culprits.get(one))
}

// Of five entries, the first and the last are in one language.
fn random_clashes(edit rng: random.Rng) -> List<PlainClash> {
  var clashes = List<PlainClash>()
  for column in 0..3 {
    for second in 0..5 {
      for first in 0..second {
        if second - first < 4 and rng.below(6) == 0 {
          clashes.push(PlainClash { column, entries: [first, second] })
        }
      }
    }
  }

  clashes
}

test "the same clashes are blamed on the same entries, whatever the languages are called" (
  seed: u64,
) {
  var rng = random.new(seed), renamed = "ABCD".char_list()
  clashes = random_clashes(edit rng)
  rng.shuffle(edit renamed)
  expect blamed(clashes, renamed + renamed[..1]) == blamed(clashes, "ABCDA".char_list())
}

test "a tie goes to an entry just if that one alone is at fault in another match" (seed: u64) {
  var rng = random.new(seed)
  tie = PlainClash { column: 3, entries: [1, 2] }
  found = blamed([tie] + random_clashes(edit rng), "ABCDA".char_list())
  at_fault = tie.entries.filter(entry => found[1..].has(entry))
  expect found[0] == if at_fault is [only] { some(only) } else { none }
}
