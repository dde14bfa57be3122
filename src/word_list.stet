// The linguist's word list, gathered into groups with a proposed common ancestor.
import csv
import unicode
import ./affixes
import ./input { BadLine }
import ./sounds { Inventory, Sound }

// One word's stem. A row that repeats it in the same group only adds to `sources`.
pub data Entry {
  language: Text,
  sounds: List<Sound>,
  form: Text,  // The sounds in a standard spelling, which is the same for duplicates.
  sources: List<Source>,
}

// A row that has an entry's stem. Its affixes have their marks, and are only kept to be shown.
pub data Source { line: Int, prefix: Text, suffix: Text }

// A language and a form, in whichever groups they turn up.
pub type Word = (Text, Text)

pub fn Entry.word(self) -> Word { (@language, @form) }

pub fn form_of(spellings: [Str]) -> Text { spellings.map(unicode.nfc).join(" ") }

// The entries are sorted by language and form, so that nothing depends on the order of the rows.
// Exceptions are kept apart from them, only to be shown.
pub data Group { name: Text, entries: List<Entry>, exceptions: List<Entry> = [] }

// The groups are in the order of their first rows.
pub data WordList { inventory: Inventory, groups: List<Group> }

data Row { line: Int, cells: List<Text> }

// A row that isn't valid CSV, such as one with a stray quote. Nothing below it can be read.
data BadCsv { mistake: BadLine, rows_above: List<Row> }

// Reads a table whose first row names the columns group, language and sounds.
pub fn read(text: Str, take inventory: Inventory) -> WordList {
  rows = read_rows(text.trim_prefix("\u{feff}")) catch BadCsv(bad) {
    fail bad.mistake_to_report(inventory)
  }

  gather(rows, inventory)
}

// Malformed CSV goes before other mistakes, unless that could hide a bad mark above it. Then the
// first bad line is reported.
fn BadCsv.mistake_to_report(self, inventory: Inventory) -> BadLine {
  if @rows_above.any(row => row.cells.any(affixes.has_mark)) {
    _ = gather(@rows_above, inventory) catch earlier { return earlier }
  }

  @mistake
}

fn gather(rows: [Row], take inventory: Inventory) -> WordList {
  header = rows.first() else fail BadLine { line: 1, message: "the word list is empty" }
  group_at = header.column("group")
  language_at = header.column("language")
  sounds_at = header.column("sounds")

  var groups = Map<Text, Map<(Text, Text), Entry>>()
  for row in rows[1..] {
    line = row.line
    if row.cells.size != header.cells.size {
      message = "expected {header.cells.size} cells, but there are {row.cells.size}"
      fail BadLine { line, message }
    }

    name = input.read_name(row.cells[group_at], "group", line)
    language = input.read_name(row.cells[language_at], "language", line)
    input.check_is_one_word(row.cells[sounds_at], line)
    word = affixes.read_word(row.cells[sounds_at], line)
    stem = word.stem.map(each => inventory.sound(each))
    form = form_of(word.stem)
    entry = Entry { language, sounds: stem, form, sources: [] }
    source = Source { line, prefix: word.prefix.join(" "), suffix: word.suffix.join(" ") }
    groups.get_or_insert(name, Map()).get_or_insert((language, form), entry).sources.push(source)
  }

  WordList {
    inventory,
    groups: groups.map((name, entries) => Group {
      name,
      entries: entries.values().sorted_by(entry => (entry.language[..], entry.form[..])),
    }),
  }
}

// Leaves out blank rows. Tab-separated cells are never quoted, since a transcription may use ".
fn read_rows(text: Str) -> List<Row> {
  var rows = List<Row>()
  lines = text.lines()
  header_at = lines.find_where(line => not line.is_blank()) else return rows

  // Any other row that runs into the next is refused for having too many cells.
  input.check_is_one_line(lines[header_at], header_at + 1)
  if lines[header_at].has('\t') {
    for index, line in lines {
      cells = line.split('\t').map(cell => copy cell)
      if not are_blank(cells) { rows.push(Row { line: index + 1, cells }) }
    }
  } else {
    var reader = csv.reader(text, ',')
    loop {
      has_row = reader.next() catch e {
        mistake = BadLine { line: e.line, message: "{e.kind.message()}" }
        fail BadCsv { mistake, rows_above: rows }
      }

      if not has_row { break }
      if not are_blank(reader.row) { rows.push(Row { line: reader.line, cells: reader.row }) }
    }
  }

  rows
}

fn are_blank(cells: [Text]) -> Bool { cells.all(cell => cell.is_blank()) }

fn Row.column(self, name: Str) -> Int {
  titles = @cells.map(cell => cell.trim().lower_ascii())
  at = titles.find(name) else fail BadLine { line: @line, message: "no column is called {name}" }
  if titles.find_last(name) != at {
    fail BadLine { line: @line, message: "two columns are called {name}" }
  }

  at
}

// Each sound that no class lists, with the first line that has it, in the order of those lines.
pub fn WordList.unclassified(self) -> List<(Int, Text)> {
  var first_lines = Map<Text, Int>()
  for group in @groups {
    for entry in group.entries {
      for sound in entry.sounds {
        if @inventory.is_classified(sound.phone) { continue }
        edit first = first_lines.get_or_insert(@inventory.label(sound.phone), entry.sources[0].line)
        first = min(first, entry.sources[0].line)
      }
    }
  }

  first_lines.map((label, line) => (line, copy label)).sorted()
}

pub fn WordList.words(self) -> Set<Word> {
  Set.of(@groups.flat_map(group => {
    group.entries.map(entry => entry.word()) + group.exceptions.map(entry => entry.word())
  }))
}

pub fn WordList.set_aside_exceptions(edit self, words: Set<Word>) {
  // The entries that are left are just those that deleting the words would leave.
  spec before = old @groups
  claim @groups.size == before.size
  claim every at, group in before {
    @groups[at].entries
        == group.entries.filter(entry => not words.has((entry.language, entry.form)))
      and @groups[at].exceptions
        == group.entries.filter(entry => words.has((entry.language, entry.form)))
  }

  for edit group in @groups {
    group.exceptions = group.entries.filter(entry => words.has(entry.word()))
    group.entries.retain(entry => not words.has(entry.word()))
  }
}

// The most different words that one language may have in a group that's to be compared.
const max_words_per_language = 20

// Each of a group's words is paired with all those of the other languages, so a pile of unassigned
// ones takes very long, and its chance matches hide real findings.
pub fn WordList.check_has_no_pile(self) {
  claim fails == any group in @groups {
    any entry in group.entries {
      group.entries.count(other => other.language == entry.language) > 20
    }
  }

  for group in @groups {
    for entry in group.entries {
      words = group.entries.count(other => other.language == entry.language)
      if words > max_words_per_language {
        message = "group {group.name} has {words} different words of {entry.language},"
          + " and the limit is {max_words_per_language}; leave unassigned words out"
        fail BadLine { line: first_line(group.entries), message }
      }
    }
  }
}

// The line of a group's first row.
pub fn first_line(entries: [Entry]) -> Int {
  entries.map(entry => entry.sources[0].line).min() else panic("a group has entries")
}
