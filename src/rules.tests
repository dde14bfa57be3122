// Tests the rules in NOTES.md on random word lists, against a slow model that works on plain text.
import random
import server/scenarios
import ./alignment { AlignedGroup }
import ./findings
import ./helpers { aligned, classes, copied_rows, run_knowing, run_on, with_tool }
import ./known
import ./report
import ./sounds
import ./word_list

// Few sounds, so that patterns, exceptions and repeated words all turn up.
fn random_ancestor(edit rng: random.Rng) -> List<Text> {
  List.filled_by(1 + rng.below(4), _ => copy ["p", "t", "s", "a", "i"][rng.below(5)])
}

fn descendant(edit rng: random.Rng, ancestor: [Text], language: Int) -> Text {
  var word = List<Str>()
  for at, sound in ancestor {
    is_after_s = at > 0 and ancestor[at - 1] == "s"
    match rng.below(14) {
      0 => word.push(["f", "t", "θ", "a"][rng.below(4)])
      1 if at > 0 => {}
      else => word.push(if language == 1 and sound == "t" and not is_after_s { "θ" } else { sound })
    }
  }

  word.join(" ")
}

// Each language has one word in each group.
fn random_groups(seed: u64, languages: Size) -> List<Text> {
  var rng = random.new(seed)
  List.filled_by(5 + rng.below(35), _ => {
    ancestor = random_ancestor(edit rng)
    List.filled_by(languages, language => descendant(edit rng, ancestor, language)).join("|")
  })
}

// Each of three languages has any number of words in a group, and some groups combine two others.
fn ragged_groups(seed: u64) -> List<Text> {
  var rng = random.new(seed), groups = List<Text>()
  for at in 0..5 + rng.below(25) {
    if at > 0 and rng.below(6) == 0 {
      groups.push(combined(groups[rng.below(at)], groups[rng.below(at)]))
      continue
    }

    ancestor = random_ancestor(edit rng)
    words = List.filled_by(3, language => {
      count = [0, 1, 1, 1, 2, 3][rng.below(6)]
      List.filled_by(count, _ => descendant(edit rng, ancestor, language)).join("/")
    })

    groups.push(words.join("|"))
  }

  groups
}

fn combined(a: Str, b: Str) -> Text {
  List.filled_by(3, at => "{a.split('|').list()[at]}/{b.split('|').list()[at]}").join("|")
}

// A match's group, its column, and its two words with their languages.
type Flag = (Text, Int, Text)

// Each irregular match, by the real code.
fn flags(table: Str, min_support: Support = 2) -> List<Flag> {
  groups = aligned(table)
  flags_in(findings.review(groups, min_support, 1), groups)
}

fn flags_in(review: findings.Review, groups: [AlignedGroup]) -> List<Flag> {
  found = review.findings.flat_map(finding => finding.clashes.map(clash => {
    group = groups[finding.group]
    entries = clash.subject.halves.map(half => group.entries[half.entry])
    words = entries.map(entry => "{entry.language} {entry.form}").join("|")
    (copy group.name, Int(clash.subject.column), words)
  }))

  found.sorted()
}

type Support = Int where 1 <= it <= 3

// A sound in a word, between its neighbors. A gap is "-" and an edge is "#".
data Spot { before: Text, sound: Text, after: Text }

// `words` start with their languages.
data Sighting {
  group: Text,
  column: Int,
  words: [Text; 2],
  witness: Text,
  is_evidence: Bool,
  spots: [Spot; 2],
}

data Pair { words: [Text; 2], rows: [List<Text>; 2] }
data PlainGroup { name: Text, words: List<Text>, pairs: List<Pair> }

const language_pairs: List<[Text; 2]> = [["A", "B"], ["A", "C"], ["B", "C"]]

fn plain_group(group: AlignedGroup, languages: [Text; 2]) -> PlainGroup {
  rows = group.rows.map(row => row.map(cell => copy (cell?.spelling else "-")))
  words = List.filled_by(rows.size, at => {
    "{group.entries[at].language} {rows[at].filter(cell => cell != "-").join(" ")}"
  })

  var pairs = List<Pair>()
  for a, first in words {
    for b, second in words {
      if first.starts_with(languages[0]) and second.starts_with(languages[1]) {
        pairs.push(Pair { words: [first, second], rows: [rows[a], rows[b]] })
      }
    }
  }

  PlainGroup { name: group.name, words, pairs }
}

fn PlainGroup.has(self, pair: Pair) -> Bool { @pairs.any(own => own.words == pair.words) }
fn PlainGroup.overlaps(self, other: PlainGroup) -> Bool { @pairs.any(pair => other.has(pair)) }

fn PlainGroup.is_mixture(self, groups: [PlainGroup]) -> Bool {
  related = groups.filter(other => other.overlaps(self))
  related.any(a => related.any(b => not a.overlaps(b)))
}

// The largest groups go first.
fn by_precedence(groups: [PlainGroup]) -> List<PlainGroup> {
  groups.sorted_by(group => (-group.words.size, group.words, group.name))
}

// The group itself, and all that share a pair of words with it, directly or through a chain.
fn PlainGroup.linked(self, groups: [PlainGroup]) -> List<PlainGroup> {
  var found: List<PlainGroup> = [self]
  loop {
    further = groups.filter(other => not found.has(other) and found.any(one => one.overlaps(other)))
    if further.is_empty() { return found }
    found.append(further)
  }
}

fn sightings(aligned_groups: [AlignedGroup], languages: [Text; 2]) -> List<Sighting> {
  groups = aligned_groups.map(each => plain_group(each, languages))
  var all = List<Sighting>()
  for group in by_precedence(groups) {
    earlier = group.pairs.flat_map(pair => all.filter(one => one.words == pair.words))
    witness = group.linked(groups).map(one => one.name).sorted().join(" ")
    for Pair { words, rows } in group.pairs {
      is_evidence = any side in 0..2 { earlier.all(one => one.words[side] != words[side]) }
      for column in 0..rows[0].size {
        spots = [spot(rows[0], column), spot(rows[1], column)]
        if spots.all(each => each.sound == "-") { continue }
        all.push(Sighting { group: group.name, column, words, witness, is_evidence, spots })
      }
    }
  }

  all
}

fn spot(row: [Text], column: Int) -> Spot {
  Spot {
    before: row[..column].filter(cell => cell != "-").last() else "#",
    sound: row[column],
    after: row[column + 1..].filter(cell => cell != "-").first() else "#",
  }
}

fn class_of(sound: Str) -> Str {
  classes.lines().first_where(line => line.words().has(sound)) else "#"
}

fn positions(one: Spot) -> List<Str> {
  match (one.before == "#", one.after == "#") {
    (true, true) => ["initial", "final"]
    (true, false) => ["initial"]
    (false, true) => ["final"]
    (false, false) => ["medial"]
  }
}

type Trait = frame | position | anywhere | sound_before | sound_after | class_before | class_after

// True if `a` has this trait of `b`.
fn have_in_common(a: Spot, b: Spot, shared: Trait) -> Bool {
  match shared {
    :frame => have_in_common(a, b, :class_before) and have_in_common(a, b, :class_after)
    :position => positions(b).all(position => positions(a).has(position))
    :anywhere => true
    :sound_before => a.before == b.before
    :sound_after => a.after == b.after
    :class_before => class_of(a.before) == class_of(b.before)
    :class_after => class_of(a.after) == class_of(b.after)
  }
}

fn count_witnesses(all: [Sighting]) -> Int {
  Set.of(all.filter(one => one.is_evidence).map(one => one.witness)).size
}

// How many witnesses, apart from the subject's, have a sighting like it in these ways.
fn count_alike(all: [Sighting], subject: Sighting, ways: [(Int, Trait)]) -> Int {
  count_witnesses(
    all.filter(
      other => other.witness != subject.witness and ways.all(((side, shared)) => {
        have_in_common(other.spots[side], subject.spots[side], shared)
      })
    )
  )
}

fn is_irregular(
  all: [Sighting],
  examples: [Sighting],
  subject: Sighting,
  min_support: Int,
) -> Bool {
  same =
    all.filter(other => every side in 0..2 { other.spots[side].sound == subject.spots[side].sound })
  var attested = List<(Int, Trait)>()
  for side in 0..2 {
    for shared in Trait.all {
      if count_alike(same, subject, [(side, shared)]) >= min_support {
        attested.push((side, shared))
      }
    }
  }

  for shared in [Trait.frame, :position, :anywhere] {
    if attested.any(way => way.1 == shared) { return false }
    for side in 0..2 {
      kept = subject.spots[side].sound
      for instead in ["p", "t", "s", "a", "i", "f", "θ", "-"] {
        if kept == "-" or instead == subject.spots[1 - side].sound { continue }
        rivals = examples.filter(
          other => other.spots[side].sound == kept and other.spots[1 - side].sound == instead
        )
        if count_alike(rivals, subject, attested + [(side, shared)]) > min_support { return true }
      }
    }
  }

  false
}

fn model_flags(table: Str, min_support: Int) -> List<Flag> {
  found = language_pairs.flat_map(languages => {
    all = sightings(aligned(table), languages)
    regular = all.filter(one => not is_irregular(all, all, one, min_support))
    all.filter(one => is_irregular(all, regular, one, min_support))
  })

  found.map(one => (one.group, one.column, one.words.join("|"))).sorted()
}

test "two languages get the same flags as in the model" (seed: u64, min_support: Support) {
  table = helpers.table_of(random_groups(seed, 2))
  expect flags(table, min_support) == model_flags(table, min_support)
}

test "so do three, with missing words and several in a language" (seed: u64, min_support: Support) {
  set_time_limit(120s)
  table = helpers.table_of(ragged_groups(seed))
  expect flags(table, min_support) == model_flags(table, min_support)
}

fn describe_frame(one: Spot) -> Text {
  after = "after [{class_of(one.before).cut(':').0}]"
  before = "before [{class_of(one.after).cut(':').0}]"
  match (one.before == "#", one.after == "#") {
    (true, true) => "initial, final"
    (true, false) => "initial, {before}"
    (false, true) => "final, {after}"
    (false, false) => "medial, {after}, {before}"
  }
}

// Sorts the sightings by a name for each, with the name that has the most witnesses first.
fn commonest(all: [Sighting], name: fn(Sighting) -> Text) -> List<(Text, List<Sighting>)> {
  named = all.group_by(name).map((key, found) => (copy key, copy found))
  named.sorted_by(((key, found)) => (-count_witnesses(found), copy key))
}

// The lines that `count` prints, without their padding.
fn model_counts(table: Str) -> List<Text> {
  var lines = List<Text>()
  for languages in language_pairs {
    all = sightings(aligned(table), languages).filter(one => one.is_evidence)
    if all.is_empty() { continue }
    lines.push(languages.join(" ~ "))
    for (sounds, alike) in commonest(all, one => "{one.spots[0].sound} ~ {one.spots[1].sound}") {
      lines.push("{sounds} in {count_witnesses(alike).with_noun("group", "groups")}")
      for side, language in languages {
        for rank, (frame, found) in commonest(alike, one => describe_frame(one.spots[side])) {
          line = "{count_witnesses(found)} {frame}"
          lines.push(if rank == 0 { "{language} {line}" } else { line })
        }
      }
    }

    lines.push("")
  }

  lines
}

test "count prints the model's tallies" (seed: u64) with scenarios {
  table = helpers.table_of(ragged_groups(seed))
  with_tool(classes, () => {
    printed = run_on("count", table).stdout
    expect printed.lines().map(line => line.words().list().join(" ")) == model_counts(table)
  })
}

test "the ragged lists do have irregular matches, and mixtures" {
  tables = List.filled_by(20, seed => helpers.table_of(ragged_groups(u64(seed))))
  expect tables.count(table => not flags(table).is_empty()) >= 10
  expect tables.count(table => not model_mixtures(table).is_empty()) >= 10
}

test "the random lists do have irregular matches" {
  expect List
      .filled_by(20, at => u64(at))
      .count(seed => not flags(helpers.table_of(random_groups(seed, 2))).is_empty())
    >= 10
}

test "the order of the rows doesn't matter" (seed: u64) {
  for groups in [random_groups(seed, 3), ragged_groups(seed)] {
    table = helpers.table_of(groups)
    var lines = table.lines(), rng = random.new(seed)
    rng.shuffle(edit lines[1..])
    expect flags(lines.join("\n")) == flags(table)
    expect blamed(lines.join("\n")) == blamed(table)
  }
}

// Each finding's group, suspects and cause.
fn blamed(table: Str) -> List<Text> {
  groups = aligned(table)
  found = findings.review(groups, 2, 1).findings.map(finding => {
    entries = finding.suspects.map(at => groups[finding.group].entries[at])
    words = entries.map(entry => "{entry.language} {entry.form}")
    "{groups[finding.group].name} {words} {finding.cause().name}"
  })

  found.sorted()
}

// Only the original groups are named by plain numbers.
fn without_copies(found: [Flag]) -> List<Flag> { found.filter(flag => flag.0.to_int() is not none) }

test "repeated rows, and whole or partial copies of groups, change no flag of the originals" (
  seed: u64,
) {
  table = helpers.table_of(random_groups(seed, 3))
  expect without_copies(flags(with_copies(table, seed, ["", "!", "~"]))) == flags(table)
}

test "nor do copies of some of a ragged group's languages" (seed: u64) {
  groups = ragged_groups(seed)
  var rng = random.new(seed)
  copies = groups.map(
    group => group.split('|').map(words => if rng.below(4) > 0 { words } else { "" }).join("|")
  )
  table = helpers.table_of(groups)
  padded = table + copied_rows(helpers.table_of(copies), ["", "!", "~"]).join("")
  expect without_copies(flags(padded)) == flags(table)
}

fn model_mixtures(table: Str) -> List<Text> {
  names = language_pairs.flat_map(languages => {
    groups = aligned(table).map(group => plain_group(group, languages))
    groups.filter(group => group.is_mixture(groups)).map(group => group.name)
  })

  Set.of(names).keys().sorted()
}

// Adds some or all of each group's rows again for each prefix. By default that makes three new
// groups, whose names sort on both sides of the original's. An empty prefix repeats rows in place.
fn with_copies(table: Str, seed: u64, prefixes: [Str] = ["!", "~", "~~"]) -> Text {
  var rng = random.new(seed)
  table + copied_rows(table, prefixes).filter(_ => rng.below(3) > 0).join("")
}

test "copies of any rows change no flag of the originals" (seed: u64, min_support: Support) {
  set_time_limit(120s)
  table = helpers.table_of(ragged_groups(seed))
  expect without_copies(flags(with_copies(table, seed), min_support)) == flags(table, min_support)
}

// What `check` prints for the groups that aren't copies, without the names of the examples' groups.
fn printed_findings(table: Str, min_support: Support) -> List<Text> {
  list = word_list.read(table, sounds.read_classes(classes))
  groups = list.groups.map(alignment.align_group)
  printed = report.review(findings.review(groups, min_support, 3), groups, list.inventory)
  printed.split_text("\n\n")
    .filter(finding => finding.cut(':').0.to_int() is not none)
    .map(finding => {
      finding.lines()
        .map(line => {
          words = line.words().list()
          if line.starts_with("      ") { words[1..].join(" ") } else { words.join(" ") }
        })
        .join("\n")
    })
}

test "nor do they change what's printed for them, but for where an example is from" (
  seed: u64,
  min_support: Support,
) {
  set_time_limit(120s)
  table = helpers.table_of(ragged_groups(seed))
  whole_copies = copied_rows(table, ["!!"]).join("")
  expect printed_findings(with_copies(table, seed) + whole_copies, min_support)
    == printed_findings(table, min_support)
}

test "copies of any rows change no count, and a warning names each mixture" (seed: u64)
    with scenarios {
  set_time_limit(120s)
  table = helpers.table_of(ragged_groups(seed)[..4])
  padded = with_copies(table, seed)
  with_tool(classes, () => {
    result = run_on("count", padded)
    named =
      result.stderr.lines().map(line => copy (line.cut_text("since group ").1 else "").cut(' ').0)
    expect named.sorted() == model_mixtures(padded)
    expect result.stdout == run_on("count", table).stdout
  })
}

// A member is a text such as "A p". Each part of the setting has a language, or "" for none.
data PlainLaw { members: List<Text>, setting: List<(Text, List<Text>)> }

// Each exception starts with its language.
data PlainKnown { laws: List<PlainLaw>, exceptions: List<Text> }

const some_conditions: List<Text> = [
  "initial", "final", "medial", "anywhere", "after s", "after a", "after [vowel]", "before i",
  "before [dental]", "before [vowel]",
]

fn random_law(edit rng: random.Rng) -> PlainLaw {
  var languages: List<Text> = ["A", "B", "C"]
  rng.shuffle(edit languages)
  languages.truncate(2 + rng.below(2))
  first = ["p", "t", "s", "a", "i"][rng.below(5)]
  members = List.filled_by(languages.size, at => {
    "{languages[at]} {if at == 0 { first } else { [first, "-", "-", "f", "θ", "q"][rng.below(6)] }}"
  })

  setting = List.filled_by([0, 0, 1, 2][rng.below(4)], _ => {
    is_led = languages.size == 2 and rng.below(2) == 0
    language: Text = if is_led { languages[rng.below(2)] } else { "" }
    (language, List.filled_by(1 + rng.below(2), _ => copy some_conditions[rng.below(10)]))
  })

  PlainLaw { members, setting }
}

fn words_of(table: Str) -> List<Text> {
  table.lines()[1..].map(row => row.split(',').list()[1..].join(" "))
}

// Deletes these words' rows. Blank lines keep the other rows where they were.
fn without(table: Str, words: [Text]) -> Text {
  var lines = table.lines()
  for at, word in words_of(table) {
    if words.has(word) { lines[at + 1] = "" }
  }

  lines.join("\n")
}

fn random_known(table: Str, seed: u64) -> PlainKnown {
  var rng = random.new(~seed)
  laws = List.filled_by(rng.below(30), _ => random_law(edit rng))
  PlainKnown { laws, exceptions: (words_of(table) + ["A q"]).filter(_ => rng.below(10) == 0) }
}

fn PlainKnown.lines(self) -> List<Text> {
  laws = @laws.map(law => {
    parts = law.setting.map(((language, conditions)) => "{language} {conditions.join(", ")}")
    "law {law.members.join(" ~ ")}{if parts.is_empty() { "" } else { " ({parts.join(";")})" }}"
  })

  laws + @exceptions.map(word => "exception {word.replace_first(" ", ": ")}")
}

fn PlainKnown.text(self) -> Text { @lines().join("\n") }

// All the conditions that a spot meets.
fn conditions_of(one: Spot) -> List<Text> {
  describe_frame(one).split_text(", ").map(condition => copy condition)
    + ["anywhere", "after {one.before}", "before {one.after}"]
}

fn PlainLaw.covers(self, one: Sighting) -> Bool {
  [0, 1].all(side => @members.has("{one.words[side][..1]} {one.spots[side].sound}"))
    and @setting.all(((language, conditions)) => [0, 1].any(side => {
      one.words[side].starts_with(language)
        and conditions.all(condition => conditions_of(one.spots[side]).has(condition))
    }))
}

// Reads a conflict's heading, such as "A p ~ B f (A initial, before a; B final)".
fn read_heading(heading: Str) -> PlainLaw {
  (members, some(setting)) = heading.trim().cut_text(" (") else panic("a heading has a setting")
  PlainLaw {
    members: members.split_text(" ~ ").map(member => copy member),
    setting: setting.trim_suffix(")").split_text("; ").filter_map(part => {
      (language, conditions) = part.cut(' ')
      (copy language, (try conditions).split_text(", ").map(condition => copy condition))
    }),
  }
}

// How many witnesses, apart from the subject's, have a sighting that this covers.
fn PlainLaw.count_others(self, all: [Sighting], subject: Sighting) -> Int {
  count_witnesses(all.filter(one => one.witness != subject.witness and @covers(one)))
}

test "a flag's support and its rival's are those of the setting as it's printed" (
  seed: u64,
  min_support: Support,
) {
  set_time_limit(120s)
  table = helpers.table_of(ragged_groups(seed))
  by_languages = language_pairs.map(languages => sightings(aligned(table), languages))
  all = by_languages.flat_map(found => found)
  regular = by_languages.flat_map(found => {
    found.filter(one => not is_irregular(found, found, one, min_support))
  })

  for finding in printed_findings(table, min_support) {
    lines = finding.lines()
    for at, line in lines {
      (_, some(rival_sounds)) = line.trim_suffix(":").cut_text(" with ") else continue
      flagged = read_heading(lines[at - 1])
      members = List.filled_by(2, side => {
        "{flagged.members[side][..1]} {rival_sounds.split_text(" ~ ").list()[side]}"
      })

      subject = all.first_where(one => one.group == finding.cut(':').0 and flagged.covers(one))
        else panic("a match is in its own setting")
      support = flagged.count_others(all, subject)
      rivals = PlainLaw { ..flagged, members }.count_others(regular, subject)
      groups = support.with_noun("other group", "other groups")
      expect line == "is in {groups}, against {rivals} with {rival_sounds}:"
      expect support < min_support < rivals
    }
  }
}

data Outcome { flags: List<Flag>, summary: Text, warnings: List<Text> }

fn model_outcome(table: Str, settled: PlainKnown) -> Outcome {
  var flagged = List<Flag>(), attested = 0, explained = 0, undecided = 0, seen = List<Sighting>()
  for languages in language_pairs {
    all = sightings(aligned(without(table, settled.exceptions)), languages)
    regular = all.filter(one => not is_irregular(all, all, one, 2))
    for one in all {
      same = all.filter(other => [0, 1].all(at => other.spots[at].sound == one.spots[at].sound))
      is_odd = is_irregular(all, regular, one, 2)
      if not is_odd and count_alike(same, one, []) >= 2 {
        attested += 1
      } else if settled.laws.any(law => law.covers(one)) {
        explained += 1
      } else if is_odd {
        flagged.push((one.group, one.column, one.words.join("|")))
      } else {
        undecided += 1
      }
    }

    seen.extend(all)
  }

  var warnings = List<Text>()
  for at, law in settled.laws {
    if seen.any(one => law.covers(one)) { continue }
    warnings.push("{at + 1}: warning: this law covers no match")
  }

  for at, word in settled.exceptions {
    if words_of(table).has(word) { continue }
    warnings.push("{settled.laws.size + at + 1}: warning: this exception names no word")
  }

  summary = ": {attested} well attested, {explained} explained by laws, {flagged.size} irregular,"
    + " {undecided} with too little evidence to judge.\n"
  Outcome { flags: flagged.sorted(), summary, warnings }
}

fn flags_knowing(table: Str, settled: PlainKnown) -> List<Flag> {
  var list = word_list.read(table, sounds.read_classes(classes))
  stated = known.read(settled.text(), list)
  list.set_aside_exceptions(Set.of(stated.exceptions.map(exception => exception.word)))
  groups = list.groups.map(alignment.align_group)
  flags_in(findings.review(groups, 2, 1, stated.laws), groups)
}

test "with laws and exceptions, check and count agree with the model" (seed: u64) with scenarios {
  set_time_limit(120s)
  table = helpers.table_of(ragged_groups(seed))
  settled = random_known(table, seed)
  expected = model_outcome(table, settled)
  expect flags_knowing(table, settled) == expected.flags
  with_tool(classes, () => {
    checked = run_knowing("check", table, settled.text())
    expect checked.stdout.ends_with(expected.summary)
    expect checked.exit_code == if expected.flags.is_empty() { 0 } else { 1 }
    counted = run_knowing("count", table, settled.text())
    expect counted.stdout.lines().map(line => line.words().list().join(" "))
      == model_counts(without(table, settled.exceptions))
    expect counted.stderr == checked.stderr
    warnings = checked.stderr.lines()
    idle = warnings.filter_map(line => line.strip_prefix("soundmatch: known:"))
    expect idle.map(line => copy line) == expected.warnings
    mixtures = warnings.filter_map(line => line.cut_text("since group ").1)
    expect mixtures.map(rest => copy rest.cut(' ').0).sorted()
      == model_mixtures(without(table, settled.exceptions))
  })
}

test "the random laws do clear flags, and leave others" {
  expect List.filled_by(20, at => u64(at)).count(seed => {
    table = helpers.table_of(ragged_groups(seed))
    settled = random_known(table, seed)
    lawless = flags_knowing(table, PlainKnown { ..settled, laws: [] })
    0 < flags_knowing(table, settled).size < lawless.size
  }) >= 5
}

test "with laws and exceptions, copies change no count and no flag of the originals" (seed: u64)
    with scenarios {
  set_time_limit(120s)
  table = helpers.table_of(ragged_groups(seed))
  padded = with_copies(table, seed)
  settled = random_known(table, seed)
  expect without_copies(flags_knowing(padded, settled)) == flags_knowing(table, settled)
  with_tool(classes, () => {
    expect run_knowing("count", padded, settled.text()).stdout
      == run_knowing("count", table, settled.text()).stdout
  })
}

test "reordering or repeating the known lines changes no output" (seed: u64) with scenarios {
  set_time_limit(120s)
  table = helpers.table_of(ragged_groups(seed))
  lines = random_known(table, seed).lines()
  var rng = random.new(seed), shuffled = lines + lines.filter(_ => rng.below(2) == 0)
  rng.shuffle(edit shuffled)
  with_tool(classes, () => {
    expect run_knowing("check", table, shuffled.join("\n")).stdout
      == run_knowing("check", table, lines.join("\n")).stdout
  })
}

const odd_languages: List<Text> = [
  "Old", "Old Norse", "Old  Norse", "Old a:", "Arabic", "Arabic (Cairo)", "(x)", "Greek, Attic",
  "A; B", "A: B", "A ~ B", "final", "after", "law", "-",
]

const odd_sounds: List<Text> = [
  "a:", "a~", "~", "a,", "a;", ",", ";", "(h)", "((", "))", "[x]", "a",
]

test "law before a heading covers its match, however names and sounds are spelled" (seed: u64) {
  set_time_limit(120s)
  var rng = random.new(seed), languages = copy odd_languages, spellings = copy odd_sounds
  rng.shuffle(edit languages)
  rng.shuffle(edit spellings)
  var renamed = Map<Text, Text>(), table = "group\tlanguage\tsounds\n"
  for at, language in ["A", "B", "C"] { renamed[language] = languages[at] }
  for at, sound in ["p", "f", "t", "θ", "s", "a", "i"] { renamed[sound] = spellings[at] }
  for row in helpers.table_of(random_groups(seed, 3)).lines()[1..] {
    cells = row.split(',').list()
    word = cells[2].words().map(sound => copy renamed[sound]).join(" ")
    table.add("{cells[0]}\t{renamed[cells[1]]}\t{word}\n")
  }

  odd_classes =
    "lips, (or) teeth: {spellings[..2].join(" ")}\n[tip]; final: {spellings[2..4].join(" ")}"
  list = word_list.read(table, sounds.read_classes(odd_classes))
  groups = list.groups.map(alignment.align_group)
  found = findings.review(groups, 2, 1)
  for finding in found.findings.first_items(3) {
    printed =
      report.review(findings.Review { ..found, findings: [finding] }, groups, list.inventory)
    lines = printed.lines()
    var headings = ""
    for at, line in lines {
      if line.starts_with("    is in ") { headings.add("law{lines[at - 1]}\n") }
    }

    left = findings.review(groups, 2, 1, known.read(headings, list).laws)
    expect left.used_laws.size == headings.lines().size
    expect left.findings.all(other => other.clashes.all(clash => not finding.clashes.has(clash)))
  }
}

test "a heading is read as it was meant, for every two odd names and each odd sound" {
  rows = odd_languages.map(language => "1\t{language}\t{odd_sounds.join(" ")}\n").join("")
  list = word_list.read("group\tlanguage\tsounds\n{rows}", sounds.read_classes(""))
  first = each(odd_languages)
  for second in odd_languages.filter(language => language != first) {
    for leader in [first, second] {
      headings = odd_sounds.map(sound => "law {first} {sound} ~ {second} {sound} ({leader} final)")
      for at, law in known.read(headings.join("\n"), list).laws {
        phone = list.groups[0].entries[0].sounds[at].phone
        expect law.sounds.keys() == [first, second]
        expect law.sounds.all((_, sound) => sound == phone)
        expect law.setting.size == 1 and law.setting[0].language == leader
      }
    }
  }
}

// Gives some of the lines' words a prefix or a suffix. A word runs from `separator` to the end of
// its line. No class has x.
fn with_affixes(lines: [Text], separator: Str, edit rng: random.Rng) -> List<Text> {
  choices = ["", "", "( a )", "( s t )", "( x i )", "( θ (h) p )"]
  lines.map(line => {
    var pieces = line.split_text(separator).map(piece => copy piece)
    if pieces.size > 1 {
      edit word = pieces[pieces.size - 1]
      word = "{choices[rng.below(6)]} {word} {choices[rng.below(6)]}"
    }

    pieces.join(separator)
  })
}

fn affixed_table(table: Str, edit rng: random.Rng) -> Text {
  lines = table.lines().map(line => copy line)
  (lines[..1] + with_affixes(lines[1..], ",", edit rng)).join("\n")
}

// What each printed row of an alignment has without its gaps, once for each line that it cites.
fn printed_words(printed: Str) -> List<(Int, Text)> {
  printed.lines().filter(is_alignment_row).flat_map(row => {
    (cells, some(cited)) = row.cut_text("(line") else panic("a row cites its lines")
    word = cells.words()
      .map(cell => cell.trim_prefix("[").trim_suffix("]"))
      .filter(cell => cell != "-")
      .join(" ")
    numbers = cited.cut(')').0.words().filter_map(number => number.trim_suffix(",").to_int())
    numbers.map(line => (line, copy word))
  })
}

fn is_alignment_row(line: Str) -> Bool { line.starts_with("  ") and line.contains("(line") }

test "marking affixes changes nothing but the alignments' rows, which show them" (seed: u64)
    with scenarios {
  set_time_limit(120s)
  var rng = random.new(seed)
  table = helpers.table_of(ragged_groups(seed))
  settled = random_known(table, seed)
  marked = affixed_table(table, edit rng)
  marked_settled = with_affixes(settled.lines(), ":", edit rng).join("\n")
  typed = words_of(marked).map(word => word.words().list().join(" "))
  with_tool(classes, () => {
    expect run_knowing("count", marked, marked_settled)
      == run_knowing("count", table, settled.text())
    by_hand = run_knowing("check", table, settled.text())
    checked = run_knowing("check", marked, marked_settled)
    expect checked.exit_code == by_hand.exit_code and checked.stderr == by_hand.stderr
    expect checked.stdout.lines().filter(line => not is_alignment_row(line))
      == by_hand.stdout.lines().filter(line => not is_alignment_row(line))
    expect printed_words(checked.stdout).all(((line, word)) => typed[line - 2] == word)
    expect printed_words(scenarios.run_command("align words classes").stdout).sorted()
      == List.filled_by(typed.size, at => (at + 2, copy typed[at]))
  })

  expect aligned(marked).map(group => group.rows) == aligned(table).map(group => group.rows)
}

// What `check` printed, without the exceptions' rows, any unmarked gap or the number of groups.
fn verdicts_in(printed: Str) -> List<Text> {
  printed.lines().filter(line => not line.ends_with(" exception")).map(line => {
    var words = line.words().list()
    if is_alignment_row(line) { words.retain(word => word != "-") }
    if line.contains("Sound matches:") { words.remove_range(2, 5) }
    words.join(" ")
  })
}

test "naming exceptions is the same as deleting their rows, but that findings show them" (seed: u64)
    with scenarios {
  set_time_limit(120s)
  var rng = random.new(seed)

  // Some groups get a word that's unrelated, and some have a copy that lacks it.
  groups = ragged_groups(seed)
  with_loans = groups.map(group => {
    if rng.below(2) == 0 { "{group}|{random_ancestor(edit rng).join(" ")}" } else { group }
  })

  table = helpers.table_of(with_loans + groups[..3]).replace(",D,", ",AA,")
  typed = words_of(table)
  var settled = random_known(table, seed)
  settled.exceptions.extend(typed.filter(word => word.starts_with("AA ")))

  // A law's languages have to be in the list.
  deleted = without(table, settled.exceptions) + "\nx,A,f\ny,B,f\nz,C,f\n"
  laws = PlainKnown { ..settled, exceptions: [] }.text()
  with_tool(classes, () => {
    expect run_knowing("count", table, settled.text()).stdout
      == run_knowing("count", deleted, laws).stdout
    printed = run_knowing("check", table, settled.text()).stdout
    expect verdicts_in(printed) == verdicts_in(run_knowing("check", deleted, laws).stdout)
    for finding in printed.split_text("\n\n") {
      rows = printed_words(finding)
      expect rows.all(((line, word)) => typed[line - 2] == word)
      expect rows.size == table.count("\n{finding.cut(':').0},")
    }
  })
}
