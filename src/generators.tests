// Random word lists and known files for rules.tests, and random changes to them.
import random
import ./helpers { copied_rows, words_of }
import ./model { PlainKnown, PlainLaw }

// Few sounds, so that patterns, irregular matches and repeated words all turn up.
pub fn random_ancestor(edit rng: random.Rng) -> List<Text> {
  List.filled_by(1 + rng.below(4), _ => copy ["p", "t", "s", "a", "i"][rng.below(5)])
}

fn descendant(edit rng: random.Rng, ancestor: [Text], language: Int) -> Text {
  var word = List<Str>()
  for at, sound in ancestor {
    is_after_s = at > 0 and ancestor[at - 1] == "s"
    match rng.below(14) {
      0 => word.push(["f", "t", "θ", "a"][rng.below(4)])
      1 if at > 0 => {}
      else => word.push(if language == 1 and sound == "t" and not is_after_s { "θ" } else { sound })
    }
  }

  word.join(" ")
}

// Each language has one word in each group.
pub fn random_groups(seed: u64, languages: Size) -> List<Text> {
  var rng = random.new(seed)
  List.filled_by(5 + rng.below(35), _ => {
    ancestor = random_ancestor(edit rng)
    List.filled_by(languages, language => descendant(edit rng, ancestor, language)).join("|")
  })
}

// Each of three languages has any number of words in a group, and some groups combine two others.
pub fn ragged_groups(seed: u64) -> List<Text> {
  var rng = random.new(seed), groups = List<Text>()
  for at in 0..5 + rng.below(25) {
    if at > 0 and rng.below(6) == 0 {
      groups.push(combined(groups[rng.below(at)], groups[rng.below(at)]))
      continue
    }

    ancestor = random_ancestor(edit rng)
    words = List.filled_by(3, language => {
      count = [0, 1, 1, 1, 2, 3][rng.below(6)]
      List.filled_by(count, _ => descendant(edit rng, ancestor, language)).join("/")
    })

    groups.push(words.join("|"))
  }

  groups
}

fn combined(a: Str, b: Str) -> Text {
  List.filled_by(3, at => "{a.split('|').list()[at]}/{b.split('|').list()[at]}").join("|")
}

// Adds some or all of each group's rows again for each prefix. By default that makes three new
// groups, whose names sort on both sides of the original's. An empty prefix repeats rows in place.
pub fn with_copies(table: Str, seed: u64, prefixes: [Str] = ["!", "~", "~~"]) -> Text {
  var rng = random.new(seed)
  table + copied_rows(table, prefixes).filter(_ => rng.below(3) > 0).join("")
}

// Gives some of the lines' words a prefix or a suffix. A word runs from `separator` to the end of
// its line. No class has x.
pub fn with_affixes(lines: [Text], separator: Str, edit rng: random.Rng) -> List<Text> {
  choices = ["", "", "( a )", "( s t )", "( x i )", "( θ (h) p )"]
  lines.map(line => {
    var pieces = line.split_text(separator).map(piece => copy piece)
    if pieces.size > 1 {
      edit word = pieces[pieces.size - 1]
      word = "{choices[rng.below(6)]} {word} {choices[rng.below(6)]}"
    }

    pieces.join(separator)
  })
}

pub fn affixed_table(table: Str, edit rng: random.Rng) -> Text {
  lines = table.lines().map(line => copy line)
  (lines[..1] + with_affixes(lines[1..], ",", edit rng)).join("\n")
}

const some_conditions: List<Text> = [
  "initial", "final", "medial", "anywhere", "after s", "after a", "after [vowel]", "before i",
  "before [dental]", "before [vowel]",
]

fn random_law(edit rng: random.Rng) -> PlainLaw {
  var languages: List<Text> = ["A", "B", "C"]
  rng.shuffle(edit languages)
  languages.truncate(2 + rng.below(2))
  first = ["p", "t", "s", "a", "i"][rng.below(5)]
  members = List.filled_by(languages.size, at => {
    "{languages[at]} {if at == 0 { first } else { [first, "-", "-", "f", "θ", "q"][rng.below(6)] }}"
  })

  setting = List.filled_by([0, 0, 1, 2][rng.below(4)], _ => {
    is_led = languages.size == 2 and rng.below(2) == 0
    language: Text = if is_led { languages[rng.below(2)] } else { "" }
    (language, List.filled_by(1 + rng.below(2), _ => copy some_conditions[rng.below(10)]))
  })

  PlainLaw { members, setting }
}

pub fn random_known(table: Str, seed: u64) -> PlainKnown {
  var rng = random.new(~seed)
  laws = List.filled_by(rng.below(30), _ => random_law(edit rng))
  PlainKnown { laws, exceptions: (words_of(table) + ["A q"]).filter(_ => rng.below(10) == 0) }
}
