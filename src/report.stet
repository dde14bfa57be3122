// Everything that the commands print.
import unicode
import ./alignment { AlignedGroup }
import ./sounds { Sound }
import ./word_list { Entry }

pub fn alignments(groups: [AlignedGroup]) -> Text {
  groups.map(group => "{group.name}\n{alignment_table(group)}").join("\n")
}

fn alignment_table(group: AlignedGroup) -> Text {
  var table = List<List<Text>>()
  for at, entry in group.entries {
    var cells: List<Text> = ["  {entry.language}"]
    for cell in group.rows[at] { cells.push(spelling(cell)) }
    cells.push(" {line_numbers(entry)}")
    table.push(cells)
  }

  unicode.format_table(table, [])
}

fn spelling(cell: Sound?) -> Text { cell?.spelling else sounds.gap }

fn line_numbers(entry: Entry) -> Text {
  noun = if entry.lines.size == 1 { "line" } else { "lines" }
  "({noun} {entry.lines.map(line => "{line}").join(", ")})"
}
