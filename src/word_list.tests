import ./helpers { header, line_ends }

fn parsed(text: Str) -> WordList { read(text, sounds.read_classes("vowel: a e\nstop: p t")) }

// One line of text for each entry.
fn listed(text: Str) -> List<Text> {
  parsed(text).groups.flat_map(group => group.entries.map(entry => {
    spellings = entry.sounds.map(sound => sound.spelling)
    lines = entry.sources.map(source => source.line)
    "{group.name}/{entry.language}/{spellings.join(".")}/{lines}"
  }))
}

test "columns are found by name, between commas or tabs" {
  expected: List<Text> = ["one/A/p.a/[4]", "one/B/t.e/[2]"]
  expect listed("\u{feff}Sounds,note,Group,language\r\nt  e,\"a, b\",one,B\r\n\r\np a,, one ,A\r\n")
    == expected
  expect listed("sounds\tgroup\tlanguage\nt e\tone\tB\n\t\t\np a\tone\tA") == expected
}

expect listed("group\tlanguage\tsounds\n1\tA\t\"p a") == ["1/A/\"p.a/[2]"]
expect listed("{header}#1,A#,p # a#") == ["#1/A#/p.#.a#/[2]"]
expect listed(header).is_empty()

test "a repeated row is one entry, but a second word in a language is its own" {
  expect listed("{header}1,A,t e\u{301}\n2,A,t \u{e9}\n1,A,t  \u{e9}\n1,A,p a")
    == ["1/A/p.a/[5]", "1/A/t.e\u{301}/[2, 4]", "2/A/t.\u{e9}/[3]"]
}

expect parsed("{header}1,B,a\n2,B,x q\n1,A,q z").unclassified() == [(3, "q"), (3, "x"), (4, "z")]

test "a mistake is reported with its line" {
  expect parsed("") fails BadLine { line: 1, message: "the word list is empty" }
  expect parsed("group,sounds") fails BadLine { line: 1, message: "no column is called language" }
  expect parsed("group,Group") fails BadLine { line: 1, message: "two columns are called group" }
  expect parsed("{header}1,A") fails BadLine {
    line: 2,
    message: "expected 3 cells, but there are 2",
  }

  expect parsed("{header}\n,A,p") fails BadLine { line: 3, message: "the group is missing" }
  expect parsed("{header}1, ,p") fails BadLine { line: 2, message: "the language is missing" }
  expect parsed("{header}1,A\u{1b},p") fails BadLine {
    line: 2,
    message: "the language has a control character",
  }

  expect parsed("{header}1,A, ") fails BadLine { line: 2, message: "there are no sounds" }
  expect parsed("{header}1,A,p - a") fails BadLine { line: 2, .. }
  expect parsed("{header}1,A,\"p") fails BadLine { line: 2, .. }
}

test "however its lines end, a table is read in full or refused" {
  ends = [each(line_ends), each(line_ends), each(line_ends)]
  text = "group,language,sounds,note{ends[0]}1,A,p,x{ends[1]}1,B,t,y{ends[2]}"
  entries = listed(text.replace(",", each(",", "\t"))) catch _ {
    expect not ends.all(end => end == "\n" or end == "\r\n")
    return
  }

  expect entries == ["1/A/p/[2]", "1/B/t/[3]"]
}

test "malformed CSV doesn't hide a bad mark above it, and otherwise comes first" {
  expect parsed("{header}1,A,( p\n1,B,\"p") fails BadLine { line: 2, .. }
  expect parsed("{header}1,A,\n1,A,( p\n1,B,\"p") fails BadLine { line: 2, .. }
  expect parsed("{header}1,A,( a ) p\n1,B,\"p\n1,C,( p") fails BadLine { line: 3, .. }
  expect parsed("{header}1,A,\n1,B,\"p") fails BadLine { line: 3, .. }
}

// All that Unicode takes as space.
const spaces: List<Text> = List
    .filled_by(0x3001, code => "{Char.of(u32(code)) else panic("it's below the surrogates")}")
    .filter(text => unicode.trim(text).is_empty())
  + ["\r\n"]

test "any space is ignored, but for a tab or a line break inside a word" {
  space = each(spaces)
  spellings = ["(", "a", ")", "p", "e", "(", "t", ")"]
  at = each(0..=spellings.size)
  padding = each("", " ")
  word = "{spellings[..at].join(" ")}{padding}{space}{padding}{spellings[at..].join(" ")}"
  text = "note,{header}\"x{space}y\",1,A,\"{word}\"\n"
  if 0 < at < spellings.size and (space == "\t" or line_ends.has(space)) {
    expect parsed(text) fails BadLine { line: 2, .. }
  } else {
    expect listed(text) == ["1/A/p.e/[2]"]
  }
}
