// What the readers of the linguist's three files share: lines, names and mistakes.
import unicode

// A mistake in one of the linguist's files.
pub data BadLine { line: Int, message: Text }

// Passes on each line that isn't blank, with its number. A comment runs from any # to the end of
// its line, and is left out.
pub fn for_each_line(text: Str, handle: fn(Str, Int) fails BadLine) {
  for index, written in text.trim_prefix("\u{feff}").lines() {
    line = index + 1
    check_is_one_line(written, line)
    content = unicode.trim(written.cut('#').0)
    if not content.is_empty() { handle(content, line) }
  }
}

// Only LF and CR LF end a line, so a file with other endings would be read as one long one.
pub fn check_is_one_line(written: Str, line: Int) {
  if unicode.trim(written).char_list().any(is_line_break) {
    fail BadLine { line, message: "a line has to end with LF or CR LF" }
  }
}

// A tab or a line break in a cell is likely to be between two words, which would be read as one.
pub fn check_is_one_word(written: Str, line: Int) {
  if unicode.trim(written).char_list().any(c => c == '\t' or is_line_break(c)) {
    fail BadLine { line, message: "the word has a tab or a line break in it" }
  }
}

fn is_line_break(c: Char) -> Bool {
  c is '\n' | '\r' | '\u{b}' | '\u{c}' | '\u{85}' | '\u{2028}' | '\u{2029}'
}

// Returns a name without the space around it, in the form that names are compared in.
pub fn read_name(written: Str, what: Str, line: Int) -> Text {
  name = unicode.trim(written)
  if name.is_empty() { fail BadLine { line, message: "the {what} is missing" } }
  if has_control_character(name) {
    fail BadLine { line, message: "the {what} has a control character" }
  }

  unicode.nfc(name)
}

pub fn has_control_character(text: Str) -> Bool {
  text.char_list().any(c => c.is_unsafe_to_print())
}
