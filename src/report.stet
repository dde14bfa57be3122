// Everything that the commands print.
import unicode
import ./alignment { AlignedGroup }
import ./contexts
import ./matches { Comparison, Correspondence, Match }
import ./sounds { Inventory, Phone, Sound }
import ./word_list { Entry }

pub fn alignments(groups: [AlignedGroup]) -> Text {
  groups.map(group => "{group.name}\n{alignment_table(group)}").join("\n")
}

fn alignment_table(group: AlignedGroup) -> Text {
  var table = List<List<Text>>()
  for at, entry in group.entries {
    var cells: List<Text> = ["  {entry.language}"]
    for cell in group.rows[at] { cells.push(spelling(cell)) }
    cells.push(" {line_numbers(entry)}")
    table.push(cells)
  }

  unicode.format_table(table, [])
}

fn spelling(cell: Sound?) -> Text { cell?.spelling else sounds.gap }

fn line_numbers(entry: Entry) -> Text {
  noun = if entry.lines.size == 1 { "line" } else { "lines" }
  "({noun} {entry.lines.map(line => "{line}").join(", ")})"
}

// Lists two languages' correspondences, commonest first, each with its frames in both words.
pub fn counts(comparison: Comparison, inventory: Inventory) -> Text {
  (first, second) = comparison.languages
  var text = "{first} ~ {second}\n"
  by_sounds = comparison.matches.group_by(one => label(one.correspondence(), inventory))
  for (total, name) in tally(by_sounds) {
    text.add("  {name} in {total.with_noun("group", "groups")}\n")
    var table = List<List<Text>>()
    for side, language in [first, second] {
      by_frame =
        by_sounds[name].group_by(one => contexts.frame.describe(one.halves[side], inventory))
      for rank, (count, frame) in tally(by_frame) {
        table.push([if rank == 0 { "    {language}" } else { "" }, "{count}", frame])
      }
    }

    text.add(unicode.format_table(table, [:left, :right]))
  }

  text + "\n"
}

// Counts the witnesses under each name, and puts the largest count first.
fn tally(named: Map<Text, List<Match>>) -> List<(Int, Text)> {
  counted = named.map((name, found) => (Set.of(found.map(one => one.witness)).size, copy name))
  counted.sorted_by(((count, name)) => (-count, name[..]))
}

fn label(correspondence: Correspondence, inventory: Inventory) -> Text {
  "{phone_label(correspondence.0, inventory)} ~ {phone_label(correspondence.1, inventory)}"
}

fn phone_label(phone: Phone?, inventory: Inventory) -> Text {
  if phone is some(known) { inventory.label(known) } else { sounds.gap }
}
