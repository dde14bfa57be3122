// Turns aligned groups into the matches between each two languages.
import graph
import ./alignment { AlignedGroup }
import ./sounds { Phone, Sound }

// One word's side of a match. `phone` is none for a gap. Its neighbors are the nearest real sounds,
// and are none at the edges of the word.
pub data Half { entry: Size, phone: Phone?, before: Phone?, after: Phone? }

// One column of two aligned words. Support is counted in witnesses. A witness is a group, or
// several groups that repeat a pair of words, and so aren't independent of each other.
pub data Match { group: Size, column: Size, witness: Size, halves: [Half; 2] }

// The sounds that face each other in a match.
pub type Correspondence = (Phone?, Phone?)

pub fn Match.correspondence(self) -> Correspondence { (@halves[0].phone, @halves[1].phone) }

// All that two languages share. `repeats` come from word pairs that another group has already
// given, so they're checked like the rest but are never evidence.
pub data Comparison { languages: (Text, Text), matches: List<Match>, repeats: List<Match> }

// An entry, by its position among the groups and within its group.
data Place { group: Size, entry: Size }

// Passes on each pair of languages that share a group, in order of their names.
pub fn each_comparison<E>(groups: [AlignedGroup], handle: fn(Comparison) fails E) {
  var places = List<Place>()
  for group in by_precedence(groups) {
    for entry in 0..groups[group].entries.size { places.push(Place { group, entry }) }
  }

  by_language = places.group_by(place => groups[place.group].entries[place.entry].language)
  for first in by_language.keys().sorted() {
    var by_partner = Map<Text, List<(Place, Size)>>()
    for place in by_language[first] {
      for partner, entry in groups[place.group].entries {
        if entry.language <= first { continue }
        by_partner.get_or_insert(entry.language, []).push((place, partner))
      }
    }

    for second in by_partner.keys().sorted() {
      handle(compare(groups, (first, second), by_partner[second]))
    }
  }
}

// Two groups may align the same pair of words differently, and only the first one counts. Putting
// larger groups first means that a partial copy never displaces its original.
fn by_precedence(groups: [AlignedGroup]) -> List<Size> {
  keys = groups.map(group => {
    (-group.entries.size, group.entries.map(entry => (entry.language, entry.form)), group.name)
  })

  List.filled_by(groups.size, at => Size(at)).sorted_by(at => keys[at])
}

// Each word pair is an entry, and the position of its partner in the same group.
fn compare(groups: [AlignedGroup], languages: (Text, Text), pairs: [(Place, Size)]) -> Comparison {
  var first_groups = Map<(Str, Str), Size>(), witnesses = graph.UnionFind.new()
  var is_repeat = List<Bool>()
  for (place, partner) in pairs {
    entries = groups[place.group].entries
    forms = (entries[place.entry].form[..], entries[partner].form[..])
    first_group = first_groups.get_or_insert(forms, place.group)
    is_repeat.push(first_group != place.group)
    if first_group != place.group { _ = witnesses.union(first_group, place.group) }
  }

  var comparison = Comparison { languages, matches: [], repeats: [] }
  for at, (place, partner) in pairs {
    rows = groups[place.group].rows
    witness = witnesses.find(place.group)
    edit found = if is_repeat[at] { comparison.repeats } else { comparison.matches }
    for column in 0..rows[partner].size {
      halves = [half(rows, place.entry, column), half(rows, partner, column)]
      if halves.all(each => each.phone is none) { continue }
      found.push(Match { group: place.group, column, witness, halves })
    }
  }

  comparison
}

fn half(rows: [List<Sound?>], entry: Size, column: Size) -> Half {
  row = rows[entry]
  Half {
    entry,
    phone: row[column]?.phone,
    before: (row[..column].last_where(cell => cell is not none) else none)?.phone,
    after: (row[column + 1..].first_where(cell => cell is not none) else none)?.phone,
  }
}
