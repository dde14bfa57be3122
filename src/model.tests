// A slow, plain model of what's counted and flagged, for rules.tests. It starts from the real
// alignments. From there it works on plain text, and has to share no code with what it checks.
import ./alignment { AlignedGroup }
import ./helpers { aligned, classes, without, words_of }

// A match's group, its column, and its two words with their languages.
pub type Flag = (Text, Int, Text)

// A sound in a word, between its neighbors. A gap is "-" and an edge is "#".
pub data Spot { before: Text, sound: Text, after: Text }

// The model's match. `words` start with their languages.
pub data Sighting {
  group: Text,
  column: Int,
  words: [Text; 2],
  witness: Text,
  is_evidence: Bool,
  spots: [Spot; 2],
}

data Pair { words: [Text; 2], rows: [List<Text>; 2] }

data PlainGroup { name: Text, words: List<Text>, pairs: List<Pair> }

pub const language_pairs: List<[Text; 2]> = [["A", "B"], ["A", "C"], ["B", "C"]]

fn plain_group(group: AlignedGroup, languages: [Text; 2]) -> PlainGroup {
  rows = group.rows.map(row => row.map(cell => copy (cell?.spelling else "-")))
  words = List.filled_by(rows.size, at => {
    "{group.entries[at].language} {rows[at].filter(cell => cell != "-").join(" ")}"
  })

  var pairs = List<Pair>()
  for a, first in words {
    for b, second in words {
      if first.starts_with(languages[0]) and second.starts_with(languages[1]) {
        pairs.push(Pair { words: [first, second], rows: [rows[a], rows[b]] })
      }
    }
  }

  PlainGroup { name: group.name, words, pairs }
}

fn PlainGroup.has(self, pair: Pair) -> Bool { @pairs.any(own => own.words == pair.words) }

fn PlainGroup.overlaps(self, other: PlainGroup) -> Bool { @pairs.any(pair => other.has(pair)) }

fn PlainGroup.is_mixture(self, groups: [PlainGroup]) -> Bool {
  related = groups.filter(other => other.overlaps(self))
  related.any(a => related.any(b => not a.overlaps(b)))
}

pub fn mixtures(table: Str) -> List<Text> {
  names = language_pairs.flat_map(languages => {
    groups = aligned(table).map(group => plain_group(group, languages))
    groups.filter(group => group.is_mixture(groups)).map(group => group.name)
  })

  Set.of(names).keys().sorted()
}

// The largest groups go first.
fn by_precedence(groups: [PlainGroup]) -> List<PlainGroup> {
  groups.sorted_by(group => (-group.words.size, group.words, group.name))
}

// The group itself, and all that share a pair of words with it, directly or through a chain.
fn PlainGroup.linked(self, groups: [PlainGroup]) -> List<PlainGroup> {
  var found: List<PlainGroup> = [self]
  loop {
    further = groups.filter(other => not found.has(other) and found.any(one => one.overlaps(other)))
    if further.is_empty() { return found }
    found.append(further)
  }
}

pub fn sightings(aligned_groups: [AlignedGroup], languages: [Text; 2]) -> List<Sighting> {
  groups = aligned_groups.map(each => plain_group(each, languages))
  var all = List<Sighting>()
  for group in by_precedence(groups) {
    earlier = group.pairs.flat_map(pair => all.filter(one => one.words == pair.words))
    witness = group.linked(groups).map(one => one.name).sorted().join(" ")
    for Pair { words, rows } in group.pairs {
      is_evidence = any side in 0..2 { earlier.all(one => one.words[side] != words[side]) }
      for column in 0..rows[0].size {
        spots = [spot(rows[0], column), spot(rows[1], column)]
        if spots.all(each => each.sound == "-") { continue }
        all.push(Sighting { group: group.name, column, words, witness, is_evidence, spots })
      }
    }
  }

  all
}

fn spot(row: [Text], column: Int) -> Spot {
  Spot {
    before: row[..column].filter(cell => cell != "-").last() else "#",
    sound: row[column],
    after: row[column + 1..].filter(cell => cell != "-").first() else "#",
  }
}

fn class_of(sound: Str) -> Str {
  classes.lines().first_where(line => line.words().has(sound)) else "#"
}

fn positions(one: Spot) -> List<Str> {
  match (one.before == "#", one.after == "#") {
    (true, true) => ["initial", "final"]
    (true, false) => ["initial"]
    (false, true) => ["final"]
    (false, false) => ["medial"]
  }
}

type Trait = frame | position | anywhere | sound_before | sound_after | class_before | class_after

// True if `a` has this trait of `b`.
fn have_in_common(a: Spot, b: Spot, shared: Trait) -> Bool {
  match shared {
    :frame => have_in_common(a, b, :class_before) and have_in_common(a, b, :class_after)
    :position => positions(b).all(position => positions(a).has(position))
    :anywhere => true
    :sound_before => a.before == b.before
    :sound_after => a.after == b.after
    :class_before => class_of(a.before) == class_of(b.before)
    :class_after => class_of(a.after) == class_of(b.after)
  }
}

fn count_witnesses(all: [Sighting]) -> Int {
  Set.of(all.filter(one => one.is_evidence).map(one => one.witness)).size
}

// How many witnesses, apart from the subject's, have a sighting like it in these ways.
fn count_alike(all: [Sighting], subject: Sighting, ways: [(Int, Trait)]) -> Int {
  count_witnesses(
    all.filter(
      other => other.witness != subject.witness and ways.all(((side, shared)) => {
        have_in_common(other.spots[side], subject.spots[side], shared)
      })
    )
  )
}

pub fn is_irregular(
  all: [Sighting],
  examples: [Sighting],
  subject: Sighting,
  min_support: Int,
) -> Bool {
  same =
    all.filter(other => every side in 0..2 { other.spots[side].sound == subject.spots[side].sound })
  var attested = List<(Int, Trait)>()
  for side in 0..2 {
    for shared in Trait.all {
      if count_alike(same, subject, [(side, shared)]) >= min_support {
        attested.push((side, shared))
      }
    }
  }

  for shared in [Trait.frame, :position, :anywhere] {
    if attested.any(way => way.1 == shared) { return false }
    for side in 0..2 {
      kept = subject.spots[side].sound
      for instead in ["p", "t", "s", "a", "i", "f", "θ", "-"] {
        if kept == "-" or instead == subject.spots[1 - side].sound { continue }
        rivals = examples.filter(
          other => other.spots[side].sound == kept and other.spots[1 - side].sound == instead
        )
        if count_alike(rivals, subject, attested + [(side, shared)]) > min_support { return true }
      }
    }
  }

  false
}

pub fn flags(table: Str, min_support: Int) -> List<Flag> {
  found = language_pairs.flat_map(languages => {
    all = sightings(aligned(table), languages)
    regular = all.filter(one => not is_irregular(all, all, one, min_support))
    all.filter(one => is_irregular(all, regular, one, min_support))
  })

  found.map(one => (one.group, one.column, one.words.join("|"))).sorted()
}

fn describe_frame(one: Spot) -> Text {
  after = "after [{class_of(one.before).cut(':').0}]"
  before = "before [{class_of(one.after).cut(':').0}]"
  match (one.before == "#", one.after == "#") {
    (true, true) => "initial, final"
    (true, false) => "initial, {before}"
    (false, true) => "final, {after}"
    (false, false) => "medial, {after}, {before}"
  }
}

// Sorts the sightings by a name for each, with the name that has the most witnesses first.
fn commonest(all: [Sighting], name: fn(Sighting) -> Text) -> List<(Text, List<Sighting>)> {
  named = all.group_by(name).map((key, found) => (copy key, copy found))
  named.sorted_by(((key, found)) => (-count_witnesses(found), copy key))
}

// The lines that `count` prints, without their padding.
pub fn counts(table: Str) -> List<Text> {
  var lines = List<Text>()
  for languages in language_pairs {
    all = sightings(aligned(table), languages).filter(one => one.is_evidence)
    if all.is_empty() { continue }
    lines.push(languages.join(" ~ "))
    for (sounds, alike) in commonest(all, one => "{one.spots[0].sound} ~ {one.spots[1].sound}") {
      lines.push("{sounds} in {count_witnesses(alike).with_noun("group", "groups")}")
      for side, language in languages {
        for rank, (frame, found) in commonest(alike, one => describe_frame(one.spots[side])) {
          line = "{count_witnesses(found)} {frame}"
          lines.push(if rank == 0 { "{language} {line}" } else { line })
        }
      }
    }

    lines.push("")
  }

  lines
}

// A member is a text such as "A p". Each part of the setting has a language, or "" for none.
pub data PlainLaw { members: List<Text>, setting: List<(Text, List<Text>)> }

// Each exception starts with its language.
pub data PlainKnown { laws: List<PlainLaw>, exceptions: List<Text> }

pub fn PlainKnown.lines(self) -> List<Text> {
  laws = @laws.map(law => {
    parts = law.setting.map(((language, conditions)) => "{language} {conditions.join(", ")}")
    "law {law.members.join(" ~ ")}{if parts.is_empty() { "" } else { " ({parts.join(";")})" }}"
  })

  laws + @exceptions.map(word => "exception {word.replace_first(" ", ": ")}")
}

pub fn PlainKnown.text(self) -> Text { @lines().join("\n") }

// All the conditions that a spot meets.
fn conditions_of(one: Spot) -> List<Text> {
  describe_frame(one).split_text(", ").map(condition => copy condition)
    + ["anywhere", "after {one.before}", "before {one.after}"]
}

pub fn PlainLaw.covers(self, one: Sighting) -> Bool {
  [0, 1].all(side => @members.has("{one.words[side][..1]} {one.spots[side].sound}"))
    and @setting.all(((language, conditions)) => [0, 1].any(side => {
      one.words[side].starts_with(language)
        and conditions.all(condition => conditions_of(one.spots[side]).has(condition))
    }))
}

// How many witnesses, apart from the subject's, have a sighting that this covers.
pub fn PlainLaw.count_others(self, all: [Sighting], subject: Sighting) -> Int {
  count_witnesses(all.filter(one => one.witness != subject.witness and @covers(one)))
}

pub data Outcome { flags: List<Flag>, summary: Text, warnings: List<Text> }

pub fn outcome(table: Str, settled: PlainKnown) -> Outcome {
  var flagged = List<Flag>(), attested = 0, explained = 0, undecided = 0, seen = List<Sighting>()
  for languages in language_pairs {
    all = sightings(aligned(without(table, settled.exceptions)), languages)
    regular = all.filter(one => not is_irregular(all, all, one, 2))
    for one in all {
      same = all.filter(other => [0, 1].all(at => other.spots[at].sound == one.spots[at].sound))
      is_odd = is_irregular(all, regular, one, 2)
      if not is_odd and count_alike(same, one, []) >= 2 {
        attested += 1
      } else if settled.laws.any(law => law.covers(one)) {
        explained += 1
      } else if is_odd {
        flagged.push((one.group, one.column, one.words.join("|")))
      } else {
        undecided += 1
      }
    }

    seen.extend(all)
  }

  var warnings = List<Text>()
  for at, law in settled.laws {
    if seen.any(one => law.covers(one)) { continue }
    warnings.push("{at + 1}: warning: this law covers no match")
  }

  for at, word in settled.exceptions {
    if words_of(table).has(word) { continue }
    warnings.push("{settled.laws.size + at + 1}: warning: this exception names no word")
  }

  summary = ": {attested} well attested, {explained} explained by laws, {flagged.size} irregular,"
    + " {undecided} with too little evidence to judge.\n"
  Outcome { flags: flagged.sorted(), summary, warnings }
}
