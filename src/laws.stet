// Sound laws that the linguist has stated, and the matches that they cover.
import ./matches { Comparison, Correspondence, Half, Languages, Lexicon, Match }
import ./sounds { Phone }

// `sounds` has each language's sound, which is none for a gap.
pub data Law { line: Int, sounds: Map<Text, Phone?>, setting: List<Part> }

// Conditions that have to hold together in one word. Without a language, either word will do.
pub data Part { language: Text?, conditions: List<Condition> }

pub type Condition = initial | final | medial | anywhere | after(Neighbor) | before(Neighbor)
pub type Neighbor = sound(Phone) | class(Size)

// A law has the match's two languages with their sounds, and the match is in its setting.
pub spec fn is_covered(laws: [Law], one: Match, languages: Languages) -> Bool {
  opaque
  any law in laws {
    law.gives(languages, one.correspondence()) and law.admits(one, languages)
  }
}

spec fn Law.gives(self, languages: Languages, sounds: Correspondence) -> Bool {
  (@sounds.has(languages.0) and @sounds[languages.0] == sounds.0)
    and (@sounds.has(languages.1) and @sounds[languages.1] == sounds.1)
}

spec fn Law.admits(self, one: Match, languages: Languages) -> Bool {
  every part in @setting {
    if part.language is some(named) {
      named == languages.0 and meets(one.halves[0], part.conditions)
        or named == languages.1 and meets(one.halves[1], part.conditions)
    } else {
      meets(one.halves[0], part.conditions) or meets(one.halves[1], part.conditions)
    }
  }
}

spec fn meets(half: Half, conditions: [Condition]) -> Bool {
  every condition in conditions {
    match condition {
      :initial => half.before is none
      :final => half.after is none
      :medial => half.before is not none and half.after is not none
      :anywhere => true
      :after(wanted) => half.before is some(phone) and names(wanted, phone)
      :before(wanted) => half.after is some(phone) and names(wanted, phone)
    }
  }
}

spec fn names(neighbor: Neighbor, phone: Phone) -> Bool {
  neighbor == :sound(phone) or neighbor == :class(phone.class)
}

fn Law.is_met_by(self, one: Match, languages: Languages) -> Bool {
  claim result == @admits(one, languages)

  @setting.all(part => part.holds(one, languages))
}

fn Part.holds(self, one: Match, languages: Languages) -> Bool {
  @holds_in(one.halves[0], languages.0) or @holds_in(one.halves[1], languages.1)
}

fn Part.holds_in(self, half: Half, language: Str) -> Bool {
  if @language is some(named) and named != language { return false }
  @conditions.all(condition => condition.holds(half))
}

fn Condition.holds(self, half: Half) -> Bool {
  match self {
    :initial => half.before is none
    :final => half.after is none
    :medial => half.before is not none and half.after is not none
    :anywhere => true
    :after(neighbor) => neighbor.fits(half.before)
    :before(neighbor) => neighbor.fits(half.after)
  }
}

fn Neighbor.fits(self, found: Phone?) -> Bool {
  match self {
    :sound(phone) => found == phone
    :class(class) => found?.class == class
  }
}

// The laws that have two given languages, indexed by the correspondence that they give them.
pub type LawsBetween {
  pub readonly laws: [Law],
  pub readonly languages: Languages,
  by_sounds: Map<Correspondence, List<Size>>,
}
  claim indexes(@by_sounds, @laws, @languages)

spec fn indexes(
  by_sounds: Map<Correspondence, List<Size>>,
  laws: [Law],
  languages: Languages,
) -> Bool {
  every sounds: Correspondence {
    every at: Size {
      (by_sounds.get(sounds) is some(listed) and listed.has(at))
        == (at < laws.size and laws[at].gives(languages, sounds))
    }
  }
}

pub fn LawsBetween.new(laws: [Law], languages: Languages) -> LawsBetween {
  claim identical(result.laws, laws) and result.languages == languages

  var by_sounds = Map<Correspondence, List<Size>>()
  for at, law in laws {
    invariant indexes(by_sounds, laws[..at], languages)

    if law.sounds.has(languages.0) and law.sounds.has(languages.1) {
      by_sounds.get_or_insert((law.sounds[languages.0], law.sounds[languages.1]), []).push(at)
    }
  }

  LawsBetween { laws, languages, by_sounds }
}

pub fn LawsBetween.cover(self, one: Match) -> Bool {
  claim result == is_covered(@laws, one, @languages)

  candidates = @by_sounds.get(one.correspondence()) else return false
  candidates.any(at => @laws[at].is_met_by(one, @languages))
}

// Passes on each two languages' comparison, and returns the lines of the laws that cover a match.
// One pass does both, since the comparisons are slow to make and too large to keep.
pub fn compare_each_pair<E>(
  lexicon: Lexicon,
  laws: [Law],
  handle: fn(Comparison) fails E,
) -> Set<Int> {
  var used = Set<Int>()
  for languages in lexicon.language_pairs() {
    comparison = lexicon.compare(languages)
    used.add_all(lines_used(laws, comparison))
    handle(comparison)
  }

  used
}

// The lines of the laws that cover any of the matches, whether or not those are evidence.
fn lines_used(laws: [Law], comparison: Comparison) -> Set<Int> {
  between = LawsBetween.new(laws, comparison.languages)
  var used = Set<Int>()
  if between.by_sounds.is_empty() { return used }
  between.add_lines_used(edit used, comparison.matches)
  between.add_lines_used(edit used, comparison.repeats)
  used
}

fn LawsBetween.add_lines_used(self, edit used: Set<Int>, found: [Match]) {
  for one in found {
    candidates = @by_sounds.get(one.correspondence()) else continue
    for at in candidates {
      law = @laws[at]
      if law.is_met_by(one, @languages) { used.add(law.line) }
    }
  }
}
