// Reads back what the commands print, for rules.tests.
import ./model { PlainLaw }

pub fn unpadded_lines(printed: Str) -> List<Text> {
  printed.lines().map(line => line.words().list().join(" "))
}

// The findings of the groups that aren't copies, without the names of the examples' groups.
pub fn original_findings(printed: Str) -> List<Text> {
  printed.split_text("\n\n")
    .filter(finding => finding.cut(':').0.to_int() is not none)
    .map(finding => {
      finding.lines()
        .map(line => {
          words = line.words().list()
          if line.starts_with("      ") { words[1..].join(" ") } else { words.join(" ") }
        })
        .join("\n")
    })
}

// Reads a conflict's heading, such as "A p ~ B f (A initial, before a; B final)".
pub fn read_heading(heading: Str) -> PlainLaw {
  (members, some(setting)) = heading.trim().cut_text(" (") else panic("a heading has a setting")
  PlainLaw {
    members: members.split_text(" ~ ").map(member => copy member),
    setting: setting.trim_suffix(")").split_text("; ").filter_map(part => {
      (language, conditions) = part.cut(' ')
      (copy language, (try conditions).split_text(", ").map(condition => copy condition))
    }),
  }
}

// What each printed row of an alignment has without its gaps, once for each line that it cites.
pub fn words_in(printed: Str) -> List<(Int, Text)> {
  printed.lines().filter(is_alignment_row).flat_map(row => {
    (cells, some(cited)) = row.cut_text("(line") else panic("a row cites its lines")
    word = cells.words()
      .map(cell => cell.trim_prefix("[").trim_suffix("]"))
      .filter(cell => cell != "-")
      .join(" ")
    numbers = cited.cut(')').0.words().filter_map(number => number.trim_suffix(",").to_int())
    numbers.map(line => (line, copy word))
  })
}

pub fn is_alignment_row(line: Str) -> Bool { line.starts_with("  ") and line.contains("(line") }

// What `check` printed, without the exceptions' rows, any unmarked gap or the number of groups.
pub fn verdicts_in(printed: Str) -> List<Text> {
  printed.lines().filter(line => not line.ends_with(" exception")).map(line => {
    var words = line.words().list()
    if is_alignment_row(line) { words.retain(word => word != "-") }
    if line.contains("Sound matches:") { words.remove_range(2, 5) }
    words.join(" ")
  })
}
