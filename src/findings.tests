import random
import ./helpers

// Lists each finding as "GROUP LANGUAGES COLUMNS CAUSE".
fn found(groups: [Text]) -> List<Text> {
  aligned = helpers.list_of(groups).groups.map(alignment.align_group)
  review(Lexicon.new(aligned), 2, 3).findings.map(finding => {
    languages = finding.suspects.map(entry => aligned[finding.group].entries[entry].language)
    "{finding.group} {languages.join("/")} {finding.columns()} {finding.cause().name}"
  })
}

const regular: List<Text> = ["p a t|f a θ|b a d", "p e t|f e θ|b e d", "p i t|f i θ|b i d"]

expect found(regular).is_empty()

test "the entry that disagrees with both of the others is blamed" {
  expect found(regular + ["p o|g o|b o"]) == ["3 B [0] typing_error"]
  expect found(regular + ["g o|f o|b o"]) == ["3 A [0] typing_error"]
}

test "of two words, either may be at fault" {
  expect found(regular + ["p o||g o"]) == ["3 A/C [0] typing_error"]
}

test "a kept sound or several odd ones suggest a borrowing" {
  expect found(regular + ["p o|p o|b o"]) == ["3 B [0] borrowing"]
  expect found(regular + ["p o t|m o s|b o d"]) == ["3 B [0, 2] borrowing"]
  expect found(regular + ["p o t o p|m o s o m|b o d o b"]) == ["3 B [0, 2, 4] borrowing"]
}

test "two typing errors in one group are told apart" {
  expect found(regular + ["p o t|g o θ|b o s"]) == ["3 B [0] typing_error", "3 C [2] typing_error"]
}

test "an entry that's at fault in one column is blamed for a tie in another" {
  only_a_and_b: List<Text> = ["a n|a m|", "e n|e m|", "i n|i m|"]
  expect found(regular + only_a_and_b + ["p o n|g o l|b o n"]) == ["6 B [0, 2] borrowing"]
}

test "the finding with the most clashes comes first" {
  expect found(regular + ["p o|g o|", "p u|m u|b u"])
    == ["4 B [0] typing_error", "3 A/B [0] typing_error"]
}

test "a vowel typed for a consonant is one mistake, though it takes two columns" {
  with_a: List<Text> = ["m a|m a|m a", "n a|n a|n a"]
  expect found(regular + with_a + ["p o|a o|b o"]) == ["5 B [0, 1] typing_error"]
}

test "of a language's two words, only the odd one is blamed" {
  groups = helpers.aligned(helpers.table_of(regular + ["p o|f o/g o|b o"]))
  blamed = review(Lexicon.new(groups), 2, 3).findings.flat_map(finding => {
    finding.suspects.map(entry => groups[finding.group].entries[entry].form)
  })

  expect blamed == ["g o"]
}

test "when two languages stand against two, neither side is singled out" {
  patterns = ["a", "e", "i"].map(vowel => "p {vowel}|p {vowel}|f {vowel}|f {vowel}")
  expect found(patterns + ["p o|p o|p o|p o"]) == ["3 A/B/C/D [0] borrowing"]
}

// In a list with these groups, each of these sounds regularly faces itself in all six languages.
type Onset = p | t | k

fn unchanged_onsets() -> List<Text> {
  Onset.all.flat_map(onset => {
    ["a", "e", "i"].map(vowel => List.filled(6, "{onset.name} {vowel}").join("|"))
  })
}

// The languages with the same onset are a side. Each entry outside the largest side is blamed by
// itself, and if several sides are equally large, one finding names all of their entries.
fn expect_smaller_sides_blamed(onsets: [Onset], group: Str) {
  groups = helpers.aligned(helpers.table_of([copy group] + unchanged_onsets()))
  sizes = Onset.all.map(onset => onsets.count(other => other == onset))
  var expected = List<List<Size>>(), tied = List<Size>()
  for at, entry in groups[0].entries {
    size = onsets.count(onset => entry.form.starts_with(onset.name))
    if size != sizes.max() { expected.push([at]) }
    if sizes.count(other => other == size) > 1 { tied.push(at) }
  }

  if not tied.is_empty() { expected.push(tied) }
  expect review(Lexicon.new(groups), 2, 1).findings.map(finding => finding.suspects).sorted()
    == expected.sorted()
}

type Onsets = List<Onset> where 2 <= it.size <= 6

test "blame goes by the sizes of the sides, whichever languages are on them" (onsets: Onsets) {
  expect_smaller_sides_blamed(onsets, onsets.map(onset => "{onset.name} o").join("|"))
}

test "a word's variants don't outvote the languages that agree" {
  expect found(regular + ["p o|p o/p u|b o"]) == ["3 B [0] borrowing", "3 B [0] borrowing"]
  expect found(regular + ["p o|p o/p u|"]) == ["3 A/B/B [0] borrowing"]
}

test "and not by how many words each language has" (onsets: Onsets, seed: u64) {
  var rng = random.new(seed)
  words = onsets.map(onset => {
    ["o", "u", "ø"][..1 + rng.below(3)].map(vowel => "{onset.name} {vowel}").join("/")
  })

  expect_smaller_sides_blamed(onsets, words.join("|"))
}
