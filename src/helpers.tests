// The sample data and the ways of running the program that the test files share.
import server/scenarios { CommandResult, run_command, write_file }
import ./alignment { AlignedGroup }
import ./main
import ./matches { Comparison, Lexicon }
import ./sounds
import ./word_list { WordList }

pub const classes = """
  labial: p b f
  dental: t d θ
  velar: k g tʃ
  sibilant: s
  nasal: m n
  liquid: l r
  vowel: a e i o u
  """

// Here s is one of the dentals.
pub const four_classes = "labial: p b f\ndental: t d s\nnasal: m n\nvowel: a e i o u\n"

pub const header = "group,language,sounds\n"

// Just enough groups to make a pattern, as `table_of` takes them.
pub const p_to_f: List<Text> = ["p a|f a", "p e|f e", "p i|f i"]

// The same groups, as rows with names.
pub const p_to_f_rows = "one,A,p a\none,B,f a\ntwo,A,p e\ntwo,B,f e\nthree,A,p i\nthree,B,f i\n"

// All that Unicode takes as the end of a line.
pub const line_ends: List<Text> = [
  "\n",
  "\r\n",
  "\r",
  "\u{b}",
  "\u{c}",
  "\u{85}",
  "\u{2028}",
  "\u{2029}",
]

// Writes a word list. Each group is a text such as "p a/p o||b a", with the words of the languages
// A to F between bars, and a language's own words between slashes. Groups are named by their
// positions.
pub fn table_of(groups: [Text]) -> Text {
  var text = copy header
  for name, group in groups {
    for at, words in group.split('|').list() {
      for word in words.split('/') {
        if not word.is_empty() { text.add("{name},{"ABCDEF".char_list()[at]},{word}\n") }
      }
    }
  }

  text
}

// Each row of a word list once for each prefix, which goes before the name of its group.
pub fn copied_rows(table: Str, prefixes: [Str]) -> List<Text> {
  table.lines()[1..].flat_map(row => prefixes.map(prefix => "{prefix}{row}\n"))
}

// Each row's language and word, as in "A p a".
pub fn words_of(table: Str) -> List<Text> {
  table.lines()[1..].map(row => row.split(',').list()[1..].join(" "))
}

// Deletes these words' rows. Blank lines keep the other rows where they were.
pub fn without(table: Str, words: [Text]) -> Text {
  var lines = table.lines()
  for at, word in words_of(table) {
    if words.has(word) { lines[at + 1] = "" }
  }

  lines.join("\n")
}

pub fn list_of(groups: [Text]) -> WordList {
  word_list.read(table_of(groups), sounds.read_classes(classes))
}

pub fn aligned(table: Str) -> List<AlignedGroup> {
  word_list.read(table, sounds.read_classes(classes)).groups.map(alignment.align_group)
}

pub fn comparisons(groups: [Text]) -> List<Comparison> {
  all = aligned(table_of(groups))
  lexicon = Lexicon.new(all)
  lexicon.language_pairs().map(languages => lexicon.compare(languages))
}

// Sets up a simulated machine that has the real main, and this file of classes.
pub fn with_tool(class_file: Str, scene: fn()) {
  scenarios.run(main.main, autostart: false, files: [("classes", class_file)], scene)
}

// Runs a command on a word list, inside `with_tool`.
pub fn run_on(command: Str, table: Str) -> CommandResult {
  write_file("words", table)
  run_command("{command} words classes")
}

pub fn run_on_groups(command: Str, groups: [Text]) -> CommandResult {
  run_on(command, table_of(groups))
}

pub fn run_knowing(command: Str, table: Str, known_file: Str) -> CommandResult {
  write_file("known", known_file)
  run_on("{command} --known known", table)
}
