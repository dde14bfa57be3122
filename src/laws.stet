// Sound laws that the linguist has stated, and the matches that they cover.
import ./matches { Comparison, Correspondence, Languages, Match }
import ./sounds { Phone }

// `sounds` has each language's sound, which is none for a gap.
pub data Law { line: Int, sounds: Map<Text, Phone?> }

// The laws that have two given languages, indexed by the correspondence that they give them.
pub type LawsBetween { laws: [Law], by_sounds: Map<Correspondence, List<Size>> }

pub fn LawsBetween.new(laws: [Law], languages: Languages) -> LawsBetween {
  var by_sounds = Map<Correspondence, List<Size>>()
  for at, law in laws {
    if law.sounds.has(languages.0) and law.sounds.has(languages.1) {
      by_sounds.get_or_insert((law.sounds[languages.0], law.sounds[languages.1]), []).push(at)
    }
  }

  LawsBetween { laws, by_sounds }
}

pub fn LawsBetween.cover(self, one: Match) -> Bool { @by_sounds.has(one.correspondence()) }

// The lines of the laws that cover any of the matches, whether or not those are evidence.
pub fn lines_used(laws: [Law], comparison: Comparison) -> Set<Int> {
  between = LawsBetween.new(laws, comparison.languages)
  var used = Set<Int>()
  if between.by_sounds.is_empty() { return used }
  between.add_lines_used(edit used, comparison.matches)
  between.add_lines_used(edit used, comparison.repeats)
  used
}

fn LawsBetween.add_lines_used(self, edit used: Set<Int>, found: [Match]) {
  for one in found {
    candidates = @by_sounds.get(one.correspondence()) else continue
    for at in candidates { used.add(@laws[at].line) }
  }
}
