import ./sounds
import ./word_list { WordList }

pub const classes = """
  labial: p b f
  dental: t d θ
  velar: k g tʃ
  sibilant: s
  nasal: m n
  liquid: l r
  vowel: a e i o u
  """

// Writes a word list. Each group is a text such as "p a|f a", with a word for each of the languages
// A, B and C. Groups are named by their positions.
pub fn table_of(groups: [Text]) -> Text {
  var text = "group,language,sounds\n"
  for name, group in groups {
    for at, word in group.split('|').list() {
      if not word.is_empty() { text.add("{name},{["A", "B", "C"][at]},{word}\n") }
    }
  }

  text
}

pub fn list_of(groups: [Text]) -> WordList {
  word_list.read(table_of(groups), sounds.read_classes(classes))
}
