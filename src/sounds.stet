// Sounds, and the linguist's classes of similar ones.
import unicode
import ./input { BadLine, for_each_line, has_control_character, read_name }

// How a gap is written in an alignment. No sound may be spelled this way.
pub const gap = "-"

// What a sound is compared by. Two spellings that Unicode calls equivalent have the same Phone.
pub data Phone { id: Size, class: Size }

pub data Sound { spelling: Text, phone: Phone, is_vowel: Bool }

// Every sound that has been seen so far. One that no class lists gets a nameless class to itself.
pub type Inventory {
  class_names: List<Text?> = [],
  // The keys are in NFC, and a Phone's id is its position here.
  phones: Map<Text, Phone> = Map(),
}

// Reads lines such as `labial: p b f v`.
pub fn read_classes(text: Str) -> Inventory {
  var inventory = Inventory {}
  for_each_line(text, (content, line) => {
    (name, some(members)) = content.cut(':')
      else fail BadLine { line, message: "expected a class, as in \"labial: p b f v\"" }
    inventory.add_class(read_name(name, "class name", line), read_spellings(members, line), line)
  })

  inventory
}

// Splits sounds at their spaces. There's always at least one.
pub fn read_spellings(written: Str, line: Int) -> List<Str> {
  spellings = unicode.words(written)
  if spellings.is_empty() { fail BadLine { line, message: "there are no sounds" } }
  if spellings.has(gap) {
    fail BadLine { line, message: "\"{gap}\" marks a gap, and can't be a sound" }
  }

  if spellings.any(has_control_character) {
    fail BadLine { line, message: "a sound has a control character" }
  }

  spellings
}

fn Inventory.add_class(edit self, name: Str, members: [Str], line: Int) {
  if @class_names.any(taken => taken == name) {
    fail BadLine { line, message: "there's already a class called {name}" }
  }

  class = @class_names.size
  @class_names.push(name)
  for member in members {
    phone = @phone(member, class)
    if phone.class != class {
      fail BadLine { line, message: "{member} is already in {@class_label(phone)}" }
    }
  }
}

// Looks up a spelling. If it's new, it's put in `class`.
fn Inventory.phone(edit self, spelling: Str, class: Size) -> Phone {
  added = Phone { id: @phones.size, class }
  @phones.get_or_insert(unicode.nfc(spelling), added)
}

pub fn Inventory.sound(edit self, spelling: Str) -> Sound {
  claim result.spelling == spelling

  unused_class = @class_names.size
  phone = @phone(spelling, unused_class)
  if phone.class == unused_class { @class_names.push(none) }
  Sound { spelling, phone, is_vowel: is_vowel(spelling) }
}

pub fn Inventory.all_phones(self) -> List<Phone> { @phones.values() }

pub fn Inventory.is_classified(self, phone: Phone) -> Bool { @class_names[phone.class] is not none }

pub fn Inventory.label(self, phone: Phone) -> Str { @phones.key_at(phone.id) }

// The class's name in brackets, or the sound itself if it's in no class.
pub fn Inventory.class_label(self, phone: Phone) -> Text {
  if @class_names[phone.class] is some(name) { "[{name}]" } else { @label(phone) }
}

// The classes don't say which sounds are vowels, so this goes by the first letter, as in the IPA.
fn is_vowel(spelling: Str) -> Bool {
  letters = unicode.nfd(spelling).char_list().filter(c => not "ˈˌ".char_list().has(c))
  letters.first() is some(letter) and "aeiouyæøœɐɑɒɔəɘɚɛɜɝɞɤɨɪɯɵɶʉʊʌʏ".char_list().has(letter)
}
