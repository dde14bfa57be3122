// Everything that the commands print.
import unicode
import ./alignment { AlignedGroup, Row, ShownGroup, ShownWord }
import ./blame { Finding }
import ./contexts
import ./evidence { Conflict }
import ./findings { Review }
import ./matches { Comparison, Correspondence, Match, Mixture }
import ./sounds { Inventory, Phone, Sound }
import ./verdicts { Clash }
import ./word_list { Source }

pub fn alignments(groups: [AlignedGroup]) -> Text {
  groups.map(group => "{group.name}\n{alignment_table(group.shown(), [], [])}").join("\n")
}

// Marks the suspects' cells in `columns`.
fn alignment_table(group: ShownGroup, suspects: [Size], columns: [Size]) -> Text {
  is_flagged = group.columns.map(column => column is some(at) and columns.has(at))
  var table = List<List<Text>>()
  for at in group.words.sorted_indexes((a, b) => a.entry.word() < b.entry.word()) {
    word = group.words[at]
    is_suspect = word.role is :compared(entry) and suspects.has(entry)
    table.append(affixed_rows(word, stem_cells(word.row, is_flagged, is_suspect)))
  }

  remove_empty_columns(edit table)
  unicode.format_table(table, [])
}

// `is_flagged` says of each column whether it has one of the finding's matches.
fn stem_cells(row: Row, is_flagged: [Bool], is_suspect: Bool) -> List<Text> {
  List.filled_by(row.size, column => {
    text = marked(row[column], is_suspect and is_flagged[column])

    // The space keeps the other sounds of a column in line with one that's in brackets.
    if is_flagged[column] and not is_suspect { " {text}" } else { text }
  })
}

// A stem has a row for each way that it's affixed, so that every sound that was typed is shown.
fn affixed_rows(word: ShownWord, stem: [Text]) -> List<List<Text>> {
  remark = if word.role is :exception { " exception" } else { "" }
  by_affixes =
    word.entry.sources.group_by(source => (unicode.nfc(source.prefix), unicode.nfc(source.suffix)))
  by_affixes.map((_, sources) => {
    var cells: List<Text> = ["  {word.entry.language}", sources[0].prefix]
    cells.extend(stem)
    cells.push(sources[0].suffix)
    cells.push(" {line_numbers(sources)}{remark}")
    cells
  })
}

// A column for prefixes or suffixes would be padded even if no word had one.
fn remove_empty_columns(edit table: List<List<Text>>) {
  for column in reverse 0..table[0].size {
    if table.any(cells => cells[column] != "") { continue }
    for edit cells in table { cells.remove(column) }
  }
}

fn marked(cell: Sound?, is_marked: Bool) -> Text {
  spelling = cell?.spelling else sounds.gap
  if is_marked { "[{spelling}]" } else { spelling }
}

fn line_numbers(sources: [Source]) -> Text {
  noun = if sources.size == 1 { "line" } else { "lines" }
  "({noun} {sources.map(source => "{source.line}").join(", ")})"
}

// Lists two languages' correspondences, commonest first, each with its frames in both words.
pub fn counts(comparison: Comparison, inventory: Inventory) -> Text {
  (first, second) = comparison.languages
  var text = "{first} ~ {second}\n"
  by_sounds = comparison.matches.group_by(one => label(one.correspondence(), inventory))
  for (total, name) in tally(by_sounds) {
    text.add("  {name} in {total.with_noun("group", "groups")}\n")
    var table = List<List<Text>>()
    for side, language in [first, second] {
      by_frame =
        by_sounds[name].group_by(one => contexts.frame.describe(one.halves[side], inventory))
      for rank, (count, frame) in tally(by_frame) {
        table.push([if rank == 0 { "    {language}" } else { "" }, "{count}", frame])
      }
    }

    text.add(unicode.format_table(table, [:left, :right]))
  }

  text + "\n"
}

// Counts the witnesses under each name, and puts the largest count first.
fn tally(named: Map<Text, List<Match>>) -> List<(Int, Text)> {
  counted = named.map((name, found) => (Set.of(found.map(one => one.witness)).size, copy name))
  counted.sorted_by(((count, name)) => (-count, name[..]))
}

fn label(correspondence: Correspondence, inventory: Inventory) -> Text {
  "{phone_label(correspondence.0, inventory)} ~ {phone_label(correspondence.1, inventory)}"
}

fn phone_label(phone: Phone?, inventory: Inventory) -> Text {
  if phone is some(present) { inventory.label(present) } else { sounds.gap }
}

// A mixture makes two groups count as one, and only the linguist can say whether they should.
pub fn mixture(found: Mixture, groups: [AlignedGroup]) -> Text {
  (first, second) = found.languages
  (a, b) = found.strangers
  "support may be miscounted, since group {groups[found.group].name}"
    + " shares its {first} and {second} words with two separate groups,"
    + " {groups[min(a, b)].name} and {groups[max(a, b)].name}"
}

// With many languages, one wrong sound clashes with them all. The rest are only named.
const clashes_shown_per_column = 3

pub fn review(
  found: Review,
  groups: [AlignedGroup],
  inventory: Inventory,
  shows_explained: Bool = false,
) -> Text {
  // A group may have many findings, so its exceptions are only fitted in for the first.
  var text = "", shown_groups = Map<Size, ShownGroup>()
  for finding in found.findings {
    shown_group = shown_groups.get_or_insert_by(finding.group, () => groups[finding.group].shown())
    text.add("{finding_text(finding, shown_group, groups, inventory)}\n")
  }

  text.add("{found.findings.size.with_noun("finding", "findings")}")
  text.add(" in {groups.size.with_noun("group", "groups")}. Sound matches:")
  text.add(" {found.attested} well attested,")
  if shows_explained { text.add(" {found.explained} explained by laws,") }
  text.add(" {found.irregular} irregular,")
  text + " {found.undecided} with too little evidence to judge.\n"
}

fn finding_text(
  finding: Finding,
  shown_group: ShownGroup,
  groups: [AlignedGroup],
  inventory: Inventory,
) -> Text {
  group = groups[finding.group]
  suspects = finding.suspects.map(at => {
    "{group.entries[at].language} {line_numbers(group.entries[at].sources)}"
  })

  var text = "{group.name}: possible {finding.cause().label} in {suspects.join(" or ")}\n"
  text.add(alignment_table(shown_group, finding.suspects, finding.columns()))
  for column in finding.columns() {
    clashes = finding.clashes
      .filter(clash => clash.subject.column == column)
      .sorted_by(clash => -clash.conflicts.sum(conflict => conflict.rival_support))
    shown = clashes.first_items(clashes_shown_per_column)
    for clash in shown {
      for conflict in telling_conflicts(clash, finding.suspects) {
        text.add(conflict_text(clash.subject, conflict, groups, inventory))
      }
    }

    rest = clashes[shown.size..].map(clash => pairing(clash.subject, group, inventory))
    if not rest.is_empty() { text.add("  Also irregular: {rest.join(", ")}\n") }
  }

  text
}

// Prefers the conflicts that say what a suspect should have had, which start from its partner.
fn telling_conflicts(clash: Clash, suspects: [Size]) -> List<Conflict> {
  telling = clash.conflicts.filter(conflict => {
    suspects.has(clash.subject.halves[1 - conflict.anchor].entry)
  })

  if telling.is_empty() { clash.conflicts } else { telling }
}

fn conflict_text(
  subject: Match,
  conflict: Conflict,
  groups: [AlignedGroup],
  inventory: Inventory,
) -> Text {
  group = groups[subject.group]
  var settings = List<Text>()
  for side, half in subject.halves {
    scope = conflict.context[side]
    if scope == contexts.anywhere { continue }
    settings.push("{group.entries[half.entry].language} {scope.describe(half, inventory)}")
  }

  setting = if settings.is_empty() { "anywhere" } else { settings.join("; ") }
  rival = label(conflict.examples[0].correspondence(), inventory)
  var text = "  {pairing(subject, group, inventory)} ({setting})\n"
  text.add("    is in {conflict.support.with_noun("other group", "other groups")},")
  text.add(" against {conflict.rival_support} with {rival}:\n")
  text + unicode.format_table(conflict.examples.map(one => example(one, groups[one.group])), [])
}

// Returns words such as "English f ~ Latin p".
fn pairing(subject: Match, group: AlignedGroup, inventory: Inventory) -> Text {
  subject.halves
    .map(half => "{group.entries[half.entry].language} {phone_label(half.phone, inventory)}")
    .join(" ~ ")
}

// A table row with the group's name and both words.
fn example(found: Match, group: AlignedGroup) -> List<Text> {
  words = found.halves.map(half => {
    var shown = List<Text>()
    for column, cell in group.rows[half.entry] {
      if cell is not none or column == found.column {
        shown.push(marked(cell, column == found.column))
      }
    }

    shown.join(" ")
  })

  ["      {group.name}", words[0], "~", words[1]]
}
