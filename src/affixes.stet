// Tells a word's stem from the affixes that the linguist has marked, as in "( f a ʔ a ) m a t e".
import unicode
import ./input { BadLine }
import ./sounds

// An affix includes its two marks, and is empty if the word has none on that side.
pub data Parts { prefix: List<Str>, stem: List<Str>, suffix: List<Str> }

table Mistake  | message: Str {
  no_partner   | "a ( or ) has no partner"
  nested       | "one pair of ( and ) is inside another"
  empty_affix  | "an affix has no sounds"
  no_stem      | "the word has no stem"
  in_middle    | "an affix is in the middle of the stem"
  side_by_side | "two affixes are on one side of the stem"
}

pub fn read_word(written: Str, line: Int) -> Parts {
  split(sounds.read_spellings(written, line)) catch Mistake(mistake) {
    fail BadLine { line, message: mistake.message }
  }
}

pub fn has_mark(written: Str) -> Bool { unicode.words(written).any(is_mark) }

fn is_mark(spelling: Str) -> Bool { spelling is "(" | ")" }

// From `start` to `end` there's at least one sound, and no mark.
spec fn has_sounds_at(word: [Str], start: Int, end: Int) -> Bool {
  0 <= start < end <= word.size and every at in start..end { word[at] != "(" and word[at] != ")" }
}

spec fn has_affix_at(word: [Str], start: Int, end: Int) -> Bool {
  has_sounds_at(word, start + 1, end - 1) and word[start] == "(" and word[end - 1] == ")"
}

// On each side of these sounds, there's one affix or nothing.
spec fn has_stem_at(word: [Str], start: Int, end: Int) -> Bool {
  has_sounds_at(word, start, end)
    and (start == 0 or has_affix_at(word, 0, start))
    and (end == word.size or has_affix_at(word, end, word.size))
}

fn split(word: [Str]) -> Parts {
  // Nothing that was typed is lost, and no badly marked word is taken.
  claim if succeeds { result.prefix + result.stem + result.suffix == word }
  claim if succeeds {
    has_stem_at(word, result.prefix.size, word.size - result.suffix.size)
  }

  // Any well marked word is taken, and its stem is what deleting the affixes would leave.
  claim every start: Size {
    every end: Size {
      if has_stem_at(word, start, end) { succeeds and result.stem == word[start..end] }
    }
  }

  start = if word.first() == "(" and word.find(")") is some(close) { close + 1 } else { 0 }
  rest = word[start..]
  end = if rest.last() == ")" and rest.find_last("(") is some(open) { open } else { rest.size }
  (prefix, stem, suffix) = (word[..start], rest[..end], rest[end..])
  if not (is_affix_or_empty(prefix) and are_sounds(stem) and is_affix_or_empty(suffix)) {
    fail diagnose(word, stem)
  }

  Parts { prefix, stem, suffix }
}

fn are_sounds(part: [Str]) -> Bool { not part.is_empty() and not part.any(is_mark) }

// A part that isn't empty has a mark at each end.
fn is_affix_or_empty(part: [Str]) -> Bool { part.is_empty() or are_sounds(part[1..part.size - 1]) }

// Says why a word was refused. `inner` is what's left without any affix at either end.
fn diagnose(word: [Str], inner: [Str]) -> Mistake {
  var depth = 0, is_nested = false, has_empty_affix = false, has_stem = false
  for at, spelling in word {
    match spelling {
      "(" => {
        if depth > 0 { is_nested = true }
        depth += 1
      }
      ")" => {
        if depth == 0 { return :no_partner }
        if word[at - 1] == "(" { has_empty_affix = true }
        depth -= 1
      }
      else => if depth == 0 { has_stem = true }
    }
  }

  if depth > 0 { return :no_partner }
  if is_nested { return :nested }
  if has_empty_affix { return :empty_affix }
  if not has_stem { return :no_stem }
  if inner.first() == "(" or inner.last() == ")" { :side_by_side } else { :in_middle }
}
