// Tests the rules in NOTES.md on random word lists. The first tests compare the program with the
// slow model, and the later ones change its input in ways that mustn't change its answers.
import random
import server/scenarios
import ./alignment { AlignedGroup }
import ./findings
import ./generators {
  affixed_table, ragged_groups, random_ancestor, random_groups, random_known, with_affixes,
  with_copies,
}
import ./helpers {
  aligned, classes, copied_rows, run_knowing, run_on, with_tool, without, words_of,
}
import ./known
import ./matches { Lexicon }
import ./model { Flag, PlainKnown, PlainLaw }
import ./output
import ./report
import ./sounds
import ./word_list

type Support = Int where 1 <= it <= 3

// Each irregular match, by the real code.
fn flags(table: Str, min_support: Support = 2) -> List<Flag> {
  groups = aligned(table)
  flags_in(findings.review(Lexicon.new(groups), min_support, 1), groups)
}

fn flags_knowing(table: Str, settled: PlainKnown) -> List<Flag> {
  var list = word_list.read(table, sounds.read_classes(classes))
  stated = known.read(settled.text(), list)
  list.set_aside_exceptions(Set.of(stated.exceptions.map(exception => exception.word)))
  groups = list.groups.map(alignment.align_group)
  flags_in(findings.review(Lexicon.new(groups), 2, 1, stated.laws), groups)
}

fn flags_in(review: findings.Review, groups: [AlignedGroup]) -> List<Flag> {
  found = review.findings.flat_map(finding => finding.clashes.map(clash => {
    group = groups[finding.group]
    entries = clash.subject.halves.map(half => group.entries[half.entry])
    words = entries.map(entry => "{entry.language} {entry.form}").join("|")
    (copy group.name, Int(clash.subject.column), words)
  }))

  found.sorted()
}

// Only the original groups are named by plain numbers.
fn without_copies(found: [Flag]) -> List<Flag> { found.filter(flag => flag.0.to_int() is not none) }

// Each finding's group, suspects and cause.
fn blamed(table: Str) -> List<Text> {
  groups = aligned(table)
  found = findings.review(Lexicon.new(groups), 2, 1).findings.map(finding => {
    entries = finding.suspects.map(at => groups[finding.group].entries[at])
    words = entries.map(entry => "{entry.language} {entry.form}")
    "{groups[finding.group].name} {words} {finding.cause().name}"
  })

  found.sorted()
}

fn printed_findings(table: Str, min_support: Support) -> List<Text> {
  list = word_list.read(table, sounds.read_classes(classes))
  groups = list.groups.map(alignment.align_group)
  printed =
    report.review(findings.review(Lexicon.new(groups), min_support, 3), groups, list.inventory)
  output.original_findings(printed)
}

test "the random lists do have irregular matches" {
  expect List
      .filled_by(20, at => u64(at))
      .count(seed => not flags(helpers.table_of(random_groups(seed, 2))).is_empty())
    >= 10
}

test "the ragged lists do have irregular matches, and mixtures" {
  tables = List.filled_by(20, seed => helpers.table_of(ragged_groups(u64(seed))))
  expect tables.count(table => not flags(table).is_empty()) >= 10
  expect tables.count(table => not model.mixtures(table).is_empty()) >= 10
}

test "the random laws do clear flags, and leave others" {
  expect List.filled_by(20, at => u64(at)).count(seed => {
    table = helpers.table_of(ragged_groups(seed))
    settled = random_known(table, seed)
    lawless = flags_knowing(table, PlainKnown { ..settled, laws: [] })
    0 < flags_knowing(table, settled).size < lawless.size
  }) >= 5
}

test "two languages get the same flags as in the model" (seed: u64, min_support: Support) {
  table = helpers.table_of(random_groups(seed, 2))
  expect flags(table, min_support) == model.flags(table, min_support)
}

test "so do three, with missing words and several in a language" (seed: u64, min_support: Support) {
  set_time_limit(120s)
  table = helpers.table_of(ragged_groups(seed))
  expect flags(table, min_support) == model.flags(table, min_support)
}

test "count prints the model's tallies" (seed: u64) with scenarios {
  table = helpers.table_of(ragged_groups(seed))
  with_tool(classes, () => {
    expect output.unpadded_lines(run_on("count", table).stdout) == model.counts(table)
  })
}

test "with laws and exceptions, check and count agree with the model" (seed: u64) with scenarios {
  set_time_limit(120s)
  table = helpers.table_of(ragged_groups(seed))
  settled = random_known(table, seed)
  expected = model.outcome(table, settled)
  expect flags_knowing(table, settled) == expected.flags
  with_tool(classes, () => {
    checked = run_knowing("check", table, settled.text())
    expect checked.stdout.ends_with(expected.summary)
    expect checked.exit_code == if expected.flags.is_empty() { 0 } else { 1 }
    counted = run_knowing("count", table, settled.text())
    expect output.unpadded_lines(counted.stdout) == model.counts(without(table, settled.exceptions))
    expect counted.stderr == checked.stderr
    warnings = checked.stderr.lines()
    idle = warnings.filter_map(line => line.strip_prefix("soundmatch: known:"))
    expect idle.map(line => copy line) == expected.warnings
    mixtures = warnings.filter_map(line => line.cut_text("since group ").1)
    expect mixtures.map(rest => copy rest.cut(' ').0).sorted()
      == model.mixtures(without(table, settled.exceptions))
  })
}

test "a flag's support and its rival's are those of the setting as it's printed" (
  seed: u64,
  min_support: Support,
) {
  set_time_limit(120s)
  table = helpers.table_of(ragged_groups(seed))
  by_languages = model.language_pairs.map(languages => model.sightings(aligned(table), languages))
  all = by_languages.flat_map(found => found)
  regular = by_languages.flat_map(found => {
    found.filter(one => not model.is_irregular(found, found, one, min_support))
  })

  for finding in printed_findings(table, min_support) {
    lines = finding.lines()
    for at, line in lines {
      (_, some(rival_sounds)) = line.trim_suffix(":").cut_text(" with ") else continue
      flagged = output.read_heading(lines[at - 1])
      members = List.filled_by(2, side => {
        "{flagged.members[side][..1]} {rival_sounds.split_text(" ~ ").list()[side]}"
      })

      subject = all.first_where(one => one.group == finding.cut(':').0 and flagged.covers(one))
        else panic("a match is in its own setting")
      support = flagged.count_others(all, subject)
      rivals = PlainLaw { ..flagged, members }.count_others(regular, subject)
      groups = support.with_noun("other group", "other groups")
      expect line == "is in {groups}, against {rivals} with {rival_sounds}:"
      expect support < min_support < rivals
    }
  }
}

test "the order of the rows doesn't matter" (seed: u64) {
  for groups in [random_groups(seed, 3), ragged_groups(seed)] {
    table = helpers.table_of(groups)
    var lines = table.lines(), rng = random.new(seed)
    rng.shuffle(edit lines[1..])
    expect flags(lines.join("\n")) == flags(table)
    expect blamed(lines.join("\n")) == blamed(table)
  }
}

test "reordering or repeating the known lines changes no output" (seed: u64) with scenarios {
  set_time_limit(120s)
  table = helpers.table_of(ragged_groups(seed))
  lines = random_known(table, seed).lines()
  var rng = random.new(seed), shuffled = lines + lines.filter(_ => rng.below(2) == 0)
  rng.shuffle(edit shuffled)
  with_tool(classes, () => {
    expect run_knowing("check", table, shuffled.join("\n")).stdout
      == run_knowing("check", table, lines.join("\n")).stdout
  })
}

test "repeated rows, and whole or partial copies of groups, change no flag of the originals" (
  seed: u64,
) {
  table = helpers.table_of(random_groups(seed, 3))
  expect without_copies(flags(with_copies(table, seed, ["", "!", "~"]))) == flags(table)
}

test "nor do copies of some of a ragged group's languages" (seed: u64) {
  groups = ragged_groups(seed)
  var rng = random.new(seed)
  copies = groups.map(
    group => group.split('|').map(words => if rng.below(4) > 0 { words } else { "" }).join("|")
  )
  table = helpers.table_of(groups)
  padded = table + copied_rows(helpers.table_of(copies), ["", "!", "~"]).join("")
  expect without_copies(flags(padded)) == flags(table)
}

test "copies of any rows change no flag of the originals" (seed: u64, min_support: Support) {
  set_time_limit(120s)
  table = helpers.table_of(ragged_groups(seed))
  expect without_copies(flags(with_copies(table, seed), min_support)) == flags(table, min_support)
}

test "nor do they change what's printed for them, but for where an example is from" (
  seed: u64,
  min_support: Support,
) {
  set_time_limit(120s)
  table = helpers.table_of(ragged_groups(seed))
  whole_copies = copied_rows(table, ["!!"]).join("")
  expect printed_findings(with_copies(table, seed) + whole_copies, min_support)
    == printed_findings(table, min_support)
}

test "copies of any rows change no count, and a warning names each mixture" (seed: u64)
    with scenarios {
  set_time_limit(120s)
  table = helpers.table_of(ragged_groups(seed)[..4])
  padded = with_copies(table, seed)
  with_tool(classes, () => {
    result = run_on("count", padded)
    named =
      result.stderr.lines().map(line => copy (line.cut_text("since group ").1 else "").cut(' ').0)
    expect named.sorted() == model.mixtures(padded)
    expect result.stdout == run_on("count", table).stdout
  })
}

test "with laws and exceptions, copies change no count and no flag of the originals" (seed: u64)
    with scenarios {
  set_time_limit(120s)
  table = helpers.table_of(ragged_groups(seed))
  padded = with_copies(table, seed)
  settled = random_known(table, seed)
  expect without_copies(flags_knowing(padded, settled)) == flags_knowing(table, settled)
  with_tool(classes, () => {
    expect run_knowing("count", padded, settled.text()).stdout
      == run_knowing("count", table, settled.text()).stdout
  })
}

test "marking affixes changes nothing but the alignments' rows, which show them" (seed: u64)
    with scenarios {
  set_time_limit(120s)
  var rng = random.new(seed)
  table = helpers.table_of(ragged_groups(seed))
  settled = random_known(table, seed)
  marked = affixed_table(table, edit rng)
  marked_settled = with_affixes(settled.lines(), ":", edit rng).join("\n")
  typed = words_of(marked).map(word => word.words().list().join(" "))
  with_tool(classes, () => {
    expect run_knowing("count", marked, marked_settled)
      == run_knowing("count", table, settled.text())
    by_hand = run_knowing("check", table, settled.text())
    checked = run_knowing("check", marked, marked_settled)
    expect checked.exit_code == by_hand.exit_code and checked.stderr == by_hand.stderr
    expect checked.stdout.lines().filter(line => not output.is_alignment_row(line))
      == by_hand.stdout.lines().filter(line => not output.is_alignment_row(line))
    expect output.words_in(checked.stdout).all(((line, word)) => typed[line - 2] == word)
    expect output.words_in(run_on("align", marked).stdout).sorted()
      == List.filled_by(typed.size, at => (at + 2, copy typed[at]))
  })

  expect aligned(marked).map(group => group.rows) == aligned(table).map(group => group.rows)
}

test "naming exceptions is the same as deleting their rows, but that findings show them" (seed: u64)
    with scenarios {
  set_time_limit(120s)
  var rng = random.new(seed)

  // Some groups get a word that's unrelated, and some have a copy that lacks it.
  groups = ragged_groups(seed)
  with_loans = groups.map(group => {
    if rng.below(2) == 0 { "{group}|{random_ancestor(edit rng).join(" ")}" } else { group }
  })

  table = helpers.table_of(with_loans + groups[..3]).replace(",D,", ",AA,")
  typed = words_of(table)
  var settled = random_known(table, seed)
  settled.exceptions.extend(typed.filter(word => word.starts_with("AA ")))

  // A law's languages have to be in the list.
  deleted = without(table, settled.exceptions) + "\nx,A,f\ny,B,f\nz,C,f\n"
  laws = PlainKnown { ..settled, exceptions: [] }.text()
  with_tool(classes, () => {
    expect run_knowing("count", table, settled.text()).stdout
      == run_knowing("count", deleted, laws).stdout
    printed = run_knowing("check", table, settled.text()).stdout
    expect output.verdicts_in(printed)
      == output.verdicts_in(run_knowing("check", deleted, laws).stdout)
    for finding in printed.split_text("\n\n") {
      rows = output.words_in(finding)
      expect rows.all(((line, word)) => typed[line - 2] == word)
      expect rows.size == table.count("\n{finding.cut(':').0},")
    }
  })
}

const odd_languages: List<Text> = [
  "Old", "Old Norse", "Old  Norse", "Old a:", "Arabic", "Arabic (Cairo)", "(x)", "Greek, Attic",
  "A; B", "A: B", "A ~ B", "final", "after", "law", "-",
]

const odd_sounds: List<Text> = [
  "a:", "a~", "~", "a,", "a;", ",", ";", "(h)", "((", "))", "[x]", "a",
]

test "law before a heading covers its match, however names and sounds are spelled" (seed: u64) {
  set_time_limit(120s)
  var rng = random.new(seed), languages = copy odd_languages, spellings = copy odd_sounds
  rng.shuffle(edit languages)
  rng.shuffle(edit spellings)
  var renamed = Map<Text, Text>(), table = "group\tlanguage\tsounds\n"
  for at, language in ["A", "B", "C"] { renamed[language] = languages[at] }
  for at, sound in ["p", "f", "t", "θ", "s", "a", "i"] { renamed[sound] = spellings[at] }
  for row in helpers.table_of(random_groups(seed, 3)).lines()[1..] {
    cells = row.split(',').list()
    word = cells[2].words().map(sound => copy renamed[sound]).join(" ")
    table.add("{cells[0]}\t{renamed[cells[1]]}\t{word}\n")
  }

  odd_classes =
    "lips, (or) teeth: {spellings[..2].join(" ")}\n[tip]; final: {spellings[2..4].join(" ")}"
  list = word_list.read(table, sounds.read_classes(odd_classes))
  groups = list.groups.map(alignment.align_group)
  found = findings.review(Lexicon.new(groups), 2, 1)
  for finding in found.findings.first_items(3) {
    printed =
      report.review(findings.Review { ..found, findings: [finding] }, groups, list.inventory)
    lines = printed.lines()
    var headings = ""
    for at, line in lines {
      if line.starts_with("    is in ") { headings.add("law{lines[at - 1]}\n") }
    }

    left = findings.review(Lexicon.new(groups), 2, 1, known.read(headings, list).laws)
    expect left.used_laws.size == headings.lines().size
    expect left.findings.all(other => other.clashes.all(clash => not finding.clashes.has(clash)))
  }
}

test "a heading is read as it was meant, for every two odd names and each odd sound" {
  rows = odd_languages.map(language => "1\t{language}\t{odd_sounds.join(" ")}\n").join("")
  list = word_list.read("group\tlanguage\tsounds\n{rows}", sounds.read_classes(""))
  first = each(odd_languages)
  for second in odd_languages.filter(language => language != first) {
    for leader in [first, second] {
      headings = odd_sounds.map(sound => "law {first} {sound} ~ {second} {sound} ({leader} final)")
      for at, law in known.read(headings.join("\n"), list).laws {
        phone = list.groups[0].entries[0].sounds[at].phone
        expect law.sounds.keys() == [first, second]
        expect law.sounds.all((_, sound) => sound == phone)
        expect law.setting.size == 1 and law.setting[0].language == leader
      }
    }
  }
}
