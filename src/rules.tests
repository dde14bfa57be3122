// Tests the rules in NOTES.md on random word lists, against a slow model that works on plain text.
import random
import ./alignment { AlignedGroup }
import ./findings
import ./helpers { aligned }

// Few sounds, so that patterns, exceptions and repeated words all turn up.
fn random_groups(seed: u64, languages: Int) -> List<Text> {
  var rng = random.new(seed), groups = List<Text>()
  for _ in 0..5 + rng.below(35) {
    ancestor = List.filled_by(1 + rng.below(4), _ => ["p", "t", "s", "a", "i"][rng.below(5)])
    var words = List<Text>()
    for language in 0..languages {
      var word = List<Str>()
      for at, sound in ancestor {
        is_after_s = at > 0 and ancestor[at - 1] == "s"
        match rng.below(14) {
          0 => word.push(["f", "t", "θ", "a"][rng.below(4)])
          1 if at > 0 => {}
          else =>
            word.push(if language == 1 and sound == "t" and not is_after_s { "θ" } else { sound })
        }
      }

      words.push(word.join(" "))
    }

    groups.push(words.join("|"))
  }

  groups
}

// Each irregular match as (group, column, languages), by the real code.
fn flags(table: Str, min_support: Support = 2) -> List<(Text, Int, Text)> {
  groups = aligned(table)
  found = findings.review(groups, min_support, 1).findings
    .flat_map(finding => finding.clashes.map(clash => {
      group = groups[finding.group]
      languages = clash.subject.halves.map(half => group.entries[half.entry].language).join("")
      (copy group.name, Int(clash.subject.column), languages)
    }))

  found.sorted()
}

type Support = Int where 1 <= it <= 3

// A sound in a word, between its neighbors. A gap is "-" and an edge is "#".
data Spot { before: Text, sound: Text, after: Text }
data Sighting { group: Text, column: Int, words: Text, spots: [Spot; 2] }

fn sightings(groups: [AlignedGroup]) -> List<Sighting> {
  var all = List<Sighting>()
  for group in groups {
    rows = group.rows.map(row => row.map(cell => copy (cell?.spelling else "-")))
    words = rows.map(row => row.filter(cell => cell != "-").join(" ")).join("|")
    for column in 0..rows[0].size {
      spots = [spot(rows[0], column), spot(rows[1], column)]
      all.push(Sighting { group: group.name, column, words, spots })
    }
  }

  all
}

fn spot(row: [Text], column: Int) -> Spot {
  Spot {
    before: row[..column].filter(cell => cell != "-").last() else "#",
    sound: row[column],
    after: row[column + 1..].filter(cell => cell != "-").first() else "#",
  }
}

fn class_of(sound: Str) -> Str {
  helpers.classes.lines().first_where(line => line.words().has(sound)) else "#"
}

type Trait = frame | position | anywhere | sound_before | sound_after | class_before | class_after

fn have_in_common(a: Spot, b: Spot, shared: Trait) -> Bool {
  match shared {
    :frame => have_in_common(a, b, :class_before) and have_in_common(a, b, :class_after)
    :position => (a.before == "#") == (b.before == "#") and (a.after == "#") == (b.after == "#")
    :anywhere => true
    :sound_before => a.before == b.before
    :sound_after => a.after == b.after
    :class_before => class_of(a.before) == class_of(b.before)
    :class_after => class_of(a.after) == class_of(b.after)
  }
}

// How many different word pairs, apart from the subject's, have a sighting like it in these ways.
fn count_alike(all: [Sighting], subject: Sighting, ways: [(Int, Trait)]) -> Int {
  alike = all.filter(
    other => other.words != subject.words and ways.all(((side, shared)) => {
      have_in_common(other.spots[side], subject.spots[side], shared)
    })
  )
  Set.of(alike.map(other => other.words)).size
}

fn model_flags(all: [Sighting], subject: Sighting, min_support: Int) -> Bool {
  same =
    all.filter(other => every side in 0..2 { other.spots[side].sound == subject.spots[side].sound })
  var attested = List<(Int, Trait)>()
  for side in 0..2 {
    for shared in Trait.all {
      if count_alike(same, subject, [(side, shared)]) >= min_support {
        attested.push((side, shared))
      }
    }
  }

  for shared in [Trait.frame, :position, :anywhere] {
    if attested.any(way => way.1 == shared) { return false }
    for side in 0..2 {
      kept = subject.spots[side].sound
      for instead in ["p", "t", "s", "a", "i", "f", "θ", "-"] {
        if kept == "-" or instead == subject.spots[1 - side].sound { continue }
        rivals = all.filter(
          other => other.spots[side].sound == kept and other.spots[1 - side].sound == instead
        )
        if count_alike(rivals, subject, attested + [(side, shared)]) > min_support { return true }
      }
    }
  }

  false
}

test "two languages get the same flags as in the model" (seed: u64, min_support: Support) {
  table = helpers.table_of(random_groups(seed, 2))
  all = sightings(aligned(table))
  expected = all.filter(one => model_flags(all, one, min_support))
  expect flags(table, min_support)
    == expected.map(one => (one.group, one.column, copy "AB")).sorted()
}

test "the random lists do have irregular matches" {
  expect List
      .filled_by(20, at => u64(at))
      .count(seed => not flags(helpers.table_of(random_groups(seed, 2))).is_empty())
    >= 10
}

test "the order of the rows doesn't matter" (seed: u64) {
  table = helpers.table_of(random_groups(seed, 3))
  var lines = table.lines(), rng = random.new(seed)
  rng.shuffle(edit lines[1..])
  expect flags(lines.join("\n")) == flags(table)
}

test "repeated rows, and whole or partial copies of groups, change no flag of the originals" (
  seed: u64,
) {
  table = helpers.table_of(random_groups(seed, 3))
  var padded = copy table, rng = random.new(seed)
  for line in table.lines()[1..] {
    // One copy's name sorts before the original's, and the other's after it.
    for prefix in ["", "!", "~"] {
      if rng.below(3) > 0 { padded.add("{prefix}{line}\n") }
    }
  }

  expect flags(padded).filter(flag => flag.0.to_int() is not none) == flags(table)
}
