// An irregular match is between two entries, and doesn't say which is wrong. This decides that from
// the rest of a group's irregular matches.
import ./matches { Match }

// A place in a group's alignment.
data Cell { entry: Size, column: Size }

// Returns the entry that's at fault in each match, and leaves out those where it could be either.
// It repeatedly blames the cells with the most opponents, and sets their matches aside.
pub fn culprits_of(irregular: [Match]) -> Map<Match, Size> {
  claim every one, entry in result { one.involves(entry) }

  var culprits = Map<Match, Size>(), left = irregular.list()
  while not left.is_empty() {
    worst = most_opposed(left)
    for one in left {
      [first, second] = cells(one)
      if worst.has(first) != worst.has(second) {
        culprits[one] = if worst.has(first) { first.entry } else { second.entry }
      }
    }

    left.retain(one => not cells(one).any(cell => worst.has(cell)))
  }

  // In a tie, an entry that's at fault in another match is taken to be at fault here too.
  known = Set.of(culprits.values())
  for one in irregular {
    for cell in cells(one) {
      if known.has(cell.entry) and not culprits.has(one) { culprits[one] = cell.entry }
    }
  }

  culprits
}

fn cells(one: Match) -> [Cell; 2] {
  [
    Cell { entry: one.halves[0].entry, column: one.column },
    Cell { entry: one.halves[1].entry, column: one.column },
  ]
}

fn most_opposed(irregular: [Match]) -> Set<Cell> {
  var counts = Map<Cell, Int>()
  for one in irregular {
    for cell in cells(one) { counts.increment(cell) }
  }

  most = counts.values().max()
  Set.of(counts.keys().filter(cell => counts[cell] == most))
}
