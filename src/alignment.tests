import random
import ./helpers

fn words_of(texts: [Text]) -> List<List<Sound>> {
  var inventory = sounds.read_classes("""
    labial: p f
    dental: t d θ
    velar: k h
    front: i e j
    back: a o u
    """)
  texts.map(text => text.words().map(spelling => inventory.sound(spelling)))
}

fn aligned(texts: [Text]) -> List<Text> {
  align(words_of(texts)).map(row => row.map(cell => cell?.spelling else "-").join(" "))
}

expect aligned(["p e d", "f o t"]) == ["p e d", "f o t"]
expect aligned(["t u θ", "d e n t"]) == ["t u - θ", "d e n t"]
expect aligned(["k o r d", "h a r t", "k o r"]) == ["k o r d", "h a r t", "k o r -"]
expect aligned(["e s t a", "s t a r"]) == ["e s t a -", "- s t a r"]
expect aligned(["p a"]) == ["p a"]
expect aligned([]).is_empty()

test "a mistyped consonant still faces the one that it replaced" {
  expect aligned(["p a t", "m a t"]) == ["p a t", "m a t"]
}

test "a vowel faces a consonant only if they're in one class" {
  expect aligned(["p a", "p r"]) == ["p - a", "p r -"]
  expect aligned(["p i", "p j"]) == ["p i", "p j"]
}

type Letter = p | f | t | a | e | x

test "rows keep their sounds, are equally wide, and leave no column empty" (
  letters: List<List<Letter>>,
) {
  words = words_of(letters.map(word => word.map(letter => copy letter.name).join(" ")))
  rows = align(words)
  expect rows.map(row => row.filter_map(cell => cell)) == words
  first = rows.first() else return
  expect rows.all(row => row.size == first.size)
  for column in 0..first.size { expect rows.any(row => row[column] is not none) }
}

// Tries every alignment of two words.
fn best_score(a: [Sound], b: [Sound]) -> Int {
  if a.is_empty() or b.is_empty() { return gap_score * (a.size + b.size) }
  with_gap = gap_score + max(best_score(a[1..], b), best_score(a, b[1..]))
  max(with_gap, cell_score(a[0], b[0]) + best_score(a[1..], b[1..]))
}

type ShortWord = List<Letter> where it.size <= 5

test "two words get the best score that any alignment has" (a: ShortWord, b: ShortWord) {
  words = words_of([a, b].map(word => word.map(letter => copy letter.name).join(" ")))
  rows = align(words)
  var score = 0
  for column, cell in rows[0] {
    score += if rows[1][column] is some(sound) { cell_score(cell, sound) } else { gap_score }
  }

  expect score == best_score(words[0], words[1])
}

// Each word's row, if the words are in the languages A, B and so on.
fn rows_in_group(words: [Text]) -> List<Text> {
  group = helpers.aligned(helpers.table_of([words.join("|")]))[0]
  group.rows.map(row => row.map(cell => cell?.spelling else "-").join(" "))
}

test "a word has the same row whichever language has it, and however it's encoded" (seed: u64) {
  var rng = random.new(seed)
  spellings = ["p", "f", "t", "s", "a", "i", "\u{e9}"]
  stems = List.filled_by(5, _ => {
    List.filled_by(3 + rng.below(2), _ => spellings[rng.below(7)]).join(" ")
  })

  // Some of the languages have the same word.
  var words = List.filled_by(2 + rng.below(5), _ => copy stems[rng.below(5)])
  rows = rows_in_group(words)
  row_of = Map.of_pairs(List.filled_by(words.size, at => (copy words[at], copy rows[at])))
  rng.shuffle(edit words)
  encoded = words.map(word => word.replace("\u{e9}", ["\u{e9}", "e\u{301}"][rng.below(2)]))
  expect rows_in_group(encoded).map(row => row.replace("e\u{301}", "\u{e9}"))
    == words.map(word => copy row_of[word])
}

test "the other words are shown as they're compared, but for the exceptions' own columns" (
  letters: List<ShortWord>,
) {
  words = letters.map(word => word.map(letter => copy letter.name).join(" "))
  var list = helpers.list_of([words.join("/")])
  list.set_aside_exceptions(Set.of(list.words().keys().filter(word => word.1.has('x'))))
  for group in list.groups.map(align_group) {
    shown = group.shown()
    for at, row in group.rows {
      expect shown.columns.filter_map(column => column)
        == List.filled_by(row.size, each => Size(each))
      expect shown.words[at].role == :compared(at)
      expect shown.words[at].row == shown.columns.map(column => copy row[try column])
    }
  }
}
