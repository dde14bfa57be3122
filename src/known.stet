// Reads the file of what the linguist has already settled. Names and sounds may have spaces or the
// file's own punctuation in them, so they're found by trying those that the other files have.
import unicode
import ./sounds { BadLine }
import ./word_list { Word, WordList }

pub data Exception { line: Int, word: Word }

pub data Known { exceptions: List<Exception> = [] }

pub fn read(text: Str, list: WordList) -> Known {
  var known = Known {}
  var reader = Reader { languages: Set.of(list.words().map(word => word.0)).keys() }
  sounds.for_each_line(text, (content, line) => {
    reader.line = line
    normalized = unicode.nfc(content)
    match cut_word(normalized) {
      ("exception", rest) => known.exceptions.push(reader.exception(rest))
      else => fail reader.mistake("expected a line that begins with \"exception\"")
    }
  })

  known
}

// A warning for each line that has no effect.
pub fn Known.idle_lines(self, list: WordList) -> List<(Int, Text)> {
  words = list.words()
  var idle = List<(Int, Text)>()
  for Exception { line, word } in @exceptions {
    if not words.has(word) { idle.push((line, "this exception names no word")) }
  }

  idle
}

data Reader { languages: List<Text>, line: Int = 0 }

fn Reader.mistake(self, message: Str) -> BadLine { BadLine { line: @line, message } }

// Reads "Hawaiian: m a t a n i".
fn Reader.exception(self, text: Str) -> Exception {
  (language, rest) = cut_name(
    text,
    @languages,
    after => unicode.trim(after).starts_with(":"),
  ) else {
    (name, some(_)) = text.cut(':')
      else fail @mistake("expected a language and a word, as in \"exception Maori: w a k a\"")
    fail @mistake("the language {sounds.read_name(name, "language", @line)} isn't in the word list")
  }

  form = word_list.form_of(sounds.read_spellings(rest.trim_prefix(":"), @line))
  Exception { line: @line, word: (language, form) }
}

// Splits off the longest of the names that the text begins with, given what has to follow it.
fn cut_name(text: Str, names: [Text], can_follow: fn(Str) -> Bool) -> (Str, Str)? {
  fitting = names.filter(name => text.strip_prefix(name) is some(after) and can_follow(after))
  size = try fitting.map(name => name.size).max()
  (text[..size], unicode.trim(text[size..]))
}

// Splits off the first word, which is empty if there's none.
fn cut_word(text: Str) -> (Str, Str) {
  trimmed = unicode.trim(text)
  var size = 0
  for c in trimmed.chars {
    if c.is_space() { break }
    size += c.utf8_size()
  }

  (trimmed[..size], unicode.trim(trimmed[size..]))
}
