// An irregular match is between two entries, and doesn't say which is wrong. This decides that from
// the rest of a group's irregular matches.
import ./matches { Match }
import ./word_list { Entry }

// A place in a group's alignment.
data Cell { entry: Size, column: Size }

// Returns the entry that's at fault in each match, and leaves out those where it could be either.
// It repeatedly blames the cells with the most opponents, and sets their matches aside.
pub fn culprits_of(irregular: [Match], entries: [Entry]) -> Map<Match, Size> {
  claim every one, entry in result { one.involves(entry) }

  var culprits = Map<Match, Size>(), left = irregular.list()
  while not left.is_empty() {
    worst = most_opposed(left, entries)
    for one in left {
      [first, second] = cells(one)
      if worst.has(first) != worst.has(second) {
        culprits[one] = if worst.has(first) { first.entry } else { second.entry }
      }
    }

    left.retain(one => not cells(one).any(cell => worst.has(cell)))
  }

  // A tie goes to an entry that's at fault in another match, unless its opponent is too.
  at_fault = Set.of(culprits.values())
  for one in irregular {
    [first, second] = cells(one)
    if not culprits.has(one) and at_fault.has(first.entry) != at_fault.has(second.entry) {
      culprits[one] = if at_fault.has(first.entry) { first.entry } else { second.entry }
    }
  }

  culprits
}

fn cells(one: Match) -> [Cell; 2] {
  [
    Cell { entry: one.halves[0].entry, column: one.column },
    Cell { entry: one.halves[1].entry, column: one.column },
  ]
}

// A language opposes a cell once, however many words it has in the group.
fn most_opposed(irregular: [Match], entries: [Entry]) -> Set<Cell> {
  var opponents = Map<Cell, Set<Str>>()
  for one in irregular {
    [first, second] = cells(one)
    opponents.get_or_insert(first, Set()).add(entries[second.entry].language)
    opponents.get_or_insert(second, Set()).add(entries[first.entry].language)
  }

  most = opponents.map((_, languages) => languages.size).max()
  Set.of(opponents.keys().filter(cell => opponents[cell].size == most))
}
