import ./helpers { line_ends }

test "sounds share a class only if one line lists them" {
  var inventory = read_classes("\u{feff}# stops\nlabial: p f\r\n\n vowel : a a:\n")
  [p, f, long_a, q, x] =
    ["p", "f", "a:", "q", "x"].map(text => inventory.sound(text).phone) else panic("there are five")
  expect p.class == f.class and p.id != f.id and p.class != long_a.class
  expect inventory.class_label(long_a) == "[vowel]" and inventory.is_classified(long_a)
  expect q.class != x.class and inventory.class_label(q) == "q" and not inventory.is_classified(q)
  expect inventory.sound("q").phone == q
}

test "an accent is the same sound however it's encoded, and keeps its spelling" {
  var inventory = read_classes("vowel: \u{e9}")
  composed = inventory.sound("\u{e9}")
  decomposed = inventory.sound("e\u{301}")
  expect composed.phone == decomposed.phone and decomposed.spelling == "e\u{301}"
}

expect ["a", "ā", "ˈɛ", "aɪ", "uː"].all(is_vowel)
expect not ["p", "kʷ", "ç", "j", "ˈ"].any(is_vowel)

expect read_classes("a: p\nb: p") fails BadLine { line: 2, message: "p is already in [a]" }

expect read_classes("a: p\na: f") fails BadLine {
  line: 2,
  message: "there's already a class called a",
}

expect read_classes("p b f") fails BadLine { line: 1, .. }
expect read_classes(": p") fails BadLine { line: 1, message: "the class name is missing" }
expect read_classes("a:") fails BadLine { line: 1, message: "there are no sounds" }
expect read_classes("a: p -") fails BadLine { line: 1, .. }

expect read_classes("a: \u{1b}p") fails BadLine {
  line: 1,
  message: "a sound has a control character",
}

test "however its lines end, each class is read by itself or the file is refused" {
  ends = [each(line_ends), each(line_ends), each(line_ends)]
  var inventory = read_classes("# mine{ends[0]}stop: p{ends[1]}vowel: a{ends[2]}") catch _ {
    expect not ends.all(end => end == "\n" or end == "\r\n")
    return
  }

  phones = ["p", "a"].map(text => inventory.sound(text).phone)
  expect phones.map(phone => inventory.class_label(phone)) == ["[stop]", "[vowel]"]
}

// The classes, or else the line and the reason for refusing them.
fn outcome(text: Str) -> Text {
  inventory = read_classes(text) catch e { return "{e.line}: {e.message}" }
  inventory.phones.map((sound, phone) => "{sound} {inventory.class_label(phone)}").join(", ")
}

test "wherever a comment begins, the line is read as if it ended there" (remark: Text) {
  written = " labial : p f "
  kept = written[..each(0..=written.size)]
  var comment = each("", " w", "a", ": w # -") + remark
  for end in line_ends { comment = comment.replace(end, " ") }
  expect outcome("vowel: a\n{kept}#{comment}\nnasal: n") == outcome("vowel: a\n{kept}\nnasal: n")
}

test "a bad line ending is refused inside a comment too" {
  expect read_classes("stop: p # mine{each(line_ends[2..])}vowel: a") fails BadLine {
    line: 1,
    message: "a line has to end with LF or CR LF",
  }
}
