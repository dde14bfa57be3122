// Reads the file of what the linguist has already settled. Names and sounds may have spaces or the
// file's own punctuation in them, so they're found by trying those that the other files have.
import unicode
import ./laws { Law }
import ./sounds { BadLine, Inventory, Phone }
import ./word_list { Word, WordList }

pub data Exception { line: Int, word: Word }

pub data Known { laws: List<Law> = [], exceptions: List<Exception> = [] }

pub fn read(text: Str, list: WordList) -> Known {
  var known = Known {}
  languages = Set.of(list.words().map(word => word.0)).keys()
  var reader = Reader { languages, inventory: list.inventory }
  sounds.for_each_line(text, (content, line) => {
    reader.line = line
    normalized = unicode.nfc(content)
    match cut_word(normalized) {
      ("law", rest) => known.laws.push(reader.law(rest))
      ("exception", rest) => known.exceptions.push(reader.exception(rest))
      else => fail reader.mistake("expected a line that begins with \"law\" or \"exception\"")
    }
  })

  known
}

// A warning for each line that has no effect.
pub fn Known.idle_lines(self, list: WordList, used_laws: Set<Int>) -> List<(Int, Text)> {
  words = list.words()
  var idle = List<(Int, Text)>()
  for law in @laws {
    if not used_laws.has(law.line) { idle.push((law.line, "this law covers no match")) }
  }

  for Exception { line, word } in @exceptions {
    if not words.has(word) { idle.push((line, "this exception names no word")) }
  }

  idle.sorted()
}

data Reader {
  languages: List<Text>,
  inventory: Inventory,  // A copy, where a sound that the other files lack gets a Phone of its own.
  line: Int = 0,
}

fn Reader.mistake(self, message: Str) -> BadLine { BadLine { line: @line, message } }

// Reads "Hawaiian: m a t a n i".
fn Reader.exception(self, text: Str) -> Exception {
  (language, rest) = cut_name(
    text,
    @languages,
    after => unicode.trim(after).starts_with(":"),
  ) else {
    (name, some(_)) = text.cut(':')
      else fail @mistake("expected a language and a word, as in \"exception Maori: w a k a\"")
    fail @mistake("the language {sounds.read_name(name, "language", @line)} isn't in the word list")
  }

  form = word_list.form_of(sounds.read_spellings(rest.trim_prefix(":"), @line))
  Exception { line: @line, word: (language, form) }
}

// Reads "Samoan s ~ Tongan h ~ Maori h".
fn Reader.law(edit self, text: Str) -> Law {
  var phones = Map<Text, Phone?>(), rest = text
  loop {
    (language, from_sound) =
      cut_name(rest, @languages, begins_with_sound) else fail @bad_member(rest.cut_text(" ~ ").0)
    if phones.has(language) { fail @mistake("the law has {language} twice") }
    (spelling, after) = cut_word(from_sound)
    phones[language] = if spelling == sounds.gap { none } else { @phone(spelling) }
    rest = after
    ("~", next) = cut_word(after) else break
    rest = next
  }

  if phones.size < 2 { fail @mistake("a law needs at least two languages") }
  if phones.all((_, phone) => phone is none) { fail @mistake("a law can't have only gaps") }
  Law { line: @line, sounds: phones }
}

// True if this can follow a law's language: a space, one sound, and then a ~ or the end.
fn begins_with_sound(text: Str) -> Bool {
  (spelling, after) = cut_word(text)
  begins_with_space(text)
    and not spelling.is_empty()
    and (after.is_empty() or cut_word(after).0 == "~")
}

fn Reader.bad_member(self, member: Str) -> BadLine {
  if unicode.words(member).size >= 2 and cut_name(member, @languages, begins_with_space) is none {
    return @mistake("the language of \"{member}\" isn't in the word list")
  }

  @mistake("expected a language of the word list and one sound, but found \"{member}\"")
}

// Refuses a gap, as the other files do.
fn Reader.phone(edit self, spelling: Str) -> Phone {
  @inventory.sound(sounds.read_spellings(spelling, @line)[0]).phone
}

fn begins_with_space(text: Str) -> Bool { text.first_chars(1).char_list().any(c => c.is_space()) }

// Splits off the longest of the names that the text begins with, given what has to follow it.
fn cut_name(text: Str, names: [Text], can_follow: fn(Str) -> Bool) -> (Str, Str)? {
  from text

  fitting = names.filter(name => text.strip_prefix(name) is some(after) and can_follow(after))
  size = try fitting.map(name => name.size).max()
  (text[..size], unicode.trim(text[size..]))
}

// Splits off the first word, which is empty if there's none.
fn cut_word(text: Str) -> (Str, Str) {
  trimmed = unicode.trim(text)
  var size = 0
  for c in trimmed.chars {
    if c.is_space() { break }
    size += c.utf8_size()
  }

  (trimmed[..size], unicode.trim(trimmed[size..]))
}
