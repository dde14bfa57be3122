import ./alignment { AlignedGroup }
import ./matches { Comparison, Lexicon }
import ./sounds
import ./word_list { WordList }

pub const classes = """
  labial: p b f
  dental: t d θ
  velar: k g tʃ
  sibilant: s
  nasal: m n
  liquid: l r
  vowel: a e i o u
  """

// All that Unicode takes as the end of a line.
pub const line_ends: List<Text> = [
  "\n",
  "\r\n",
  "\r",
  "\u{b}",
  "\u{c}",
  "\u{85}",
  "\u{2028}",
  "\u{2029}",
]

// Writes a word list. Each group is a text such as "p a/p o||b a", with the words of the languages
// A to F between bars, and a language's own words between slashes. Groups are named by their
// positions.
pub fn table_of(groups: [Text]) -> Text {
  var text = "group,language,sounds\n"
  for name, group in groups {
    for at, words in group.split('|').list() {
      for word in words.split('/') {
        if not word.is_empty() { text.add("{name},{"ABCDEF".char_list()[at]},{word}\n") }
      }
    }
  }

  text
}

pub fn list_of(groups: [Text]) -> WordList {
  word_list.read(table_of(groups), sounds.read_classes(classes))
}

pub fn aligned(table: Str) -> List<AlignedGroup> {
  word_list.read(table, sounds.read_classes(classes)).groups.map(alignment.align_group)
}

pub fn comparisons(groups: [Text]) -> List<Comparison> {
  all = aligned(table_of(groups))
  lexicon = Lexicon.new(all)
  lexicon.language_pairs().map(languages => lexicon.compare(languages))
}
