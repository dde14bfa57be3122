// Reads the file of what the linguist has already settled. Names and sounds may have spaces or the
// file's own punctuation in them, so they're found by trying those that the other files have.
import unicode
import ./affixes
import ./input { BadLine }
import ./laws { Condition, Law, Neighbor, Part }
import ./sounds { Inventory, Phone }
import ./word_list { Word, WordList }

pub data Exception { line: Int, word: Word }

pub data Known { laws: List<Law> = [], exceptions: List<Exception> = [] }

pub fn read(text: Str, list: WordList) -> Known {
  var known = Known {}, reader = Reader.new(list)
  input.for_each_line(text, (content, line) => {
    reader.line = line
    normalized = unicode.nfc(content)
    match cut_word(normalized) {
      ("law", rest) => known.laws.push(reader.law(rest))
      ("exception", rest) => known.exceptions.push(reader.exception(rest))
      else => fail reader.mistake("expected a line that begins with \"law\" or \"exception\"")
    }
  })

  known
}

// A warning for each line that has no effect.
pub fn Known.idle_lines(self, list: WordList, used_laws: Set<Int>) -> List<(Int, Text)> {
  words = list.words()
  var idle = List<(Int, Text)>()
  for law in @laws {
    if not used_laws.has(law.line) { idle.push((law.line, "this law covers no match")) }
  }

  for Exception { line, word } in @exceptions {
    if not words.has(word) { idle.push((line, "this exception names no word")) }
  }

  idle.sorted()
}

const separators = ascii_set(",;")
const parentheses = ascii_set("()")

data Reader {
  languages: List<Text>,
  neighbors: Map<Text, Neighbor>,  // Each sound and [class], as `check` prints it.
  inventory: Inventory,  // A copy, where a sound that the other files lack gets a Phone of its own.
  line: Int = 0,
}

fn Reader.new(list: WordList) -> Reader {
  inventory = list.inventory
  var neighbors = Map<Text, Neighbor>()
  for phone in inventory.all_phones() {
    _ = neighbors.get_or_insert(inventory.label(phone), :sound(phone))
    if inventory.is_classified(phone) {
      neighbors[inventory.class_label(phone)] = :class(phone.class)
    }
  }

  Reader { languages: Set.of(list.words().map(word => word.0)).keys(), neighbors, inventory }
}

fn Reader.mistake(self, message: Str) -> BadLine { BadLine { line: @line, message } }

fn Reader.unknown_language(self, text: Str) -> BadLine {
  @mistake("the language of \"{text}\" isn't in the word list")
}

// Reads "Hawaiian: m a t a n i". Only the stem is kept.
fn Reader.exception(self, text: Str) -> Exception {
  led = cut_name(text, @languages, next => unicode.trim(next).starts_with(":"))
  (language, rest) = led else {
    (name, some(_)) = text.cut(':')
      else fail @mistake("expected a language and a word, as in \"exception Maori: w a k a\"")
    fail @mistake("the language {input.read_name(name, "language", @line)} isn't in the word list")
  }

  form = word_list.form_of(affixes.read_word(rest.trim_prefix(":"), @line).stem)
  Exception { line: @line, word: (language, form) }
}

// One of a law's languages with its sound, and what follows them.
data Member { language: Str, spelling: Str, sequel: Sequel }

// All that may follow a law's sound. `members` has what's after the ~.
type Sequel = end | members(Str) | setting(Str)

// Reads "Samoan s ~ Tongan h ~ Maori h", and any setting after it.
fn Reader.law(edit self, text: Str) -> Law {
  var phones = Map<Text, Phone?>(), unread = Sequel.members(text)
  while unread is :members(rest) {
    Member { language, spelling, sequel } = @member(rest)
    if phones.has(language) { fail @mistake("the law has {language} twice") }
    phones[language] = if spelling == sounds.gap { none } else { @phone(spelling) }
    unread = sequel
  }

  setting = if unread is :setting(written) { @setting(written, phones.keys()) } else { [] }
  if phones.size < 2 { fail @mistake("a law needs at least two languages") }
  if phones.all((_, phone) => phone is none) { fail @mistake("a law can't have only gaps") }
  Law { line: @line, sounds: phones, setting }
}

// Takes the longest name after which the law can go on. Failing that, it takes the longest, so that
// the mistake is reported in what follows.
fn Reader.member(self, text: Str) -> Member {
  from text

  @possible_members(text).max_by(member => (@can_go_on(member.sequel), member.language.size))
    else fail @bad_member(text.cut_text(" ~ ").0)
}

// Each way that the text begins with a language, a space and one sound.
fn Reader.possible_members(self, text: Str) -> List<Member> {
  from text

  @languages.filter_map(language => {
    after_name = try text.strip_prefix(language)
    if not begins_with_space(after_name) { return none }
    (spelling, rest) = cut_word(after_name)
    if spelling.is_empty() or looks_like_setting(spelling) { return none }
    Member { language: text[..language.size], spelling, sequel: try read_sequel(rest) }
  })
}

fn looks_like_setting(spelling: Str) -> Bool {
  spelling.starts_with("(") and begins_with_condition(spelling.trim_chars(parentheses))
}

fn read_sequel(text: Str) -> Sequel? {
  if text.is_empty() { return :end }
  if text.starts_with("(") { return :setting(text) }
  if cut_word(text) is ("~", rest) { :members(rest) } else { none }
}

// This only looks at how the sequel begins.
fn Reader.can_go_on(self, sequel: Sequel) -> Bool {
  match sequel {
    :end => true
    :members(text) => not @possible_members(text).is_empty()
    :setting(text) => {
      inside = unicode.trim(text.trim_prefix("(").trim_suffix(")"))
      begins_with_condition(inside)
        or cut_name(inside, @languages, begins_with_condition) is not none
    }
  }
}

fn Reader.bad_member(self, member: Str) -> BadLine {
  if unicode.words(member).size >= 2 and cut_name(member, @languages, begins_with_space) is none {
    return @unknown_language(member)
  }

  @mistake("expected a language of the word list and one sound, but found \"{member}\"")
}

// Reads "(Tongan final, after [stop]; before a)", for a law that has these languages.
fn Reader.setting(edit self, text: Str, own: [Text]) -> List<Part> {
  var parts = List<Part>()
  var rest = text.trim_prefix("(").strip_suffix(")")
    else fail @mistake("expected the line to end with its setting's )")
  loop {
    (language, conditions) = @cut_language(unicode.trim(rest), own)
    var part = Part { language, conditions: [] }
    rest = conditions
    loop {
      (condition, after) = @cut_condition(rest)
      part.conditions.push(condition)
      rest = after
      rest = after.strip_prefix(",") else break
    }

    parts.push(part)
    rest = rest.strip_prefix(";") else return parts
  }
}

// Splits off the language that leads a part of a setting, if one does.
fn Reader.cut_language(self, text: Str, own: [Text]) -> (Text?, Str) {
  from text

  led = cut_name(text, @languages, next => begins_with_space(next) and begins_with_condition(next))
  (language, rest) = led else {
    piece = cut_piece(text).0
    if unicode.words(piece).find_where(begins_with_condition) is some(at) and at > 0 {
      fail @unknown_language(piece)
    }

    return (none, text)
  }

  if not own.has(language) {
    fail @mistake("the setting names {language}, which isn't in the law")
  }

  if own.size > 2 {
    fail @mistake("the setting names {language}, but the law has more than two languages")
  }

  (copy language, rest)
}

fn begins_with_condition(text: Str) -> Bool {
  cut_word(cut_piece(text).0).0 is "initial" | "final" | "medial" | "anywhere" | "after" | "before"
}

// What's left is empty, or begins with a comma or a semicolon.
fn Reader.cut_condition(edit self, text: Str) -> (Condition, Str) {
  from text

  (piece, rest) = cut_piece(text)
  (keyword, operand) = cut_word(text)
  match piece {
    "initial" => (:initial, rest)
    "final" => (:final, rest)
    "medial" => (:medial, rest)
    "anywhere" => (:anywhere, rest)
    _ if keyword is "after" | "before" => {
      (neighbor, left) = @cut_neighbor(operand)
      (if keyword == "after" { :after(neighbor) } else { :before(neighbor) }, left)
    }
    else => fail @mistake("expected a condition, but found \"{piece}\"")
  }
}

fn Reader.cut_neighbor(edit self, text: Str) -> (Neighbor, Str) {
  from text

  if cut_name(text, @neighbors.keys(), after => cut_piece(after).0.is_empty())
      is some((name, rest)) {
    return (@neighbors[name], rest)
  }

  (piece, rest) = cut_piece(text)
  if piece.starts_with("[") { fail @mistake("the class {piece} isn't in the classes file") }
  if unicode.words(piece).size != 1 {
    fail @mistake("expected one sound or [class], but found \"{piece}\"")
  }

  (:sound(@phone(piece)), rest)
}

// Refuses a gap, as the other files do.
fn Reader.phone(edit self, spelling: Str) -> Phone {
  @inventory.sound(sounds.read_spellings(spelling, @line)[0]).phone
}

fn begins_with_space(text: Str) -> Bool { text.first_chars(1).char_list().any(c => c.is_space()) }

// Splits off the longest of the names that the text begins with, given what has to follow it.
fn cut_name(text: Str, names: [Text], can_follow: fn(Str) -> Bool) -> (Str, Str)? {
  from text

  fitting = names.filter(name => text.strip_prefix(name) is some(after) and can_follow(after))
  size = try fitting.map(name => name.size).max()
  (text[..size], unicode.trim(text[size..]))
}

// Splits just before the first comma or semicolon.
fn cut_piece(text: Str) -> (Str, Str) {
  size = text.cut_in(separators).0.size
  (unicode.trim(text[..size]), text[size..])
}

// Splits off the first word, which is empty if there's none.
fn cut_word(text: Str) -> (Str, Str) {
  trimmed = unicode.trim(text)
  var size = 0
  for c in trimmed.chars {
    if c.is_space() { break }
    size += c.utf8_size()
  }

  (trimmed[..size], unicode.trim(trimmed[size..]))
}
