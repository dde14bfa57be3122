// Turns aligned groups into the matches between each two languages.
import ./alignment { AlignedGroup }
import ./sounds { Phone, Sound }
import ./witnesses { Cognates, Strangers, Testimony, WordPair, are_linked }

// One word's side of a match. `phone` is none for a gap. Its neighbors are the nearest real sounds,
// and are none at the edges of the word.
pub data Half { entry: Size, phone: Phone?, before: Phone?, after: Phone? }

// One column of two aligned words. Groups that are linked have the same `witness`.
pub data Match { group: Size, column: Size, witness: Size, halves: [Half; 2] }

// The sounds that face each other in a match.
pub type Correspondence = (Phone?, Phone?)

pub fn Match.correspondence(self) -> Correspondence { (@halves[0].phone, @halves[1].phone) }

pub fn Match.involves(self, entry: Size) -> Bool {
  @halves[0].entry == entry or @halves[1].entry == entry
}

pub type Languages = (Text, Text)

// All that two languages share. `repeats` come from words that other groups have already
// given, so they're checked like the rest but are never evidence.
pub type Comparison {
  pub readonly languages: Languages,
  pub readonly matches: List<Match>,
  pub readonly repeats: List<Match>,
}
  // A group has one witness, so leaving out a match's witness leaves out its whole group.
  claim every a in @matches + @repeats {
    every b in @matches + @repeats { a.group != b.group or a.witness == b.witness }
  }

// The groups, indexed so that any two languages can be compared.
pub type Lexicon {
  pub readonly groups: List<AlignedGroup>,
  // For each language, the groups that it's in, by precedence, with its entries in each.
  entries: Map<Text, Map<Size, List<Size>>>,
}
  claim lists_own_words(@entries, @groups)

spec fn is_word_of(groups: [AlignedGroup], group: Size, entry: Size, language: Str) -> Bool {
  groups.get(group)?.entries.get(entry) is some(found) and found.language == language
}

spec fn lists_own_words(entries: Map<Text, Map<Size, List<Size>>>, groups: [AlignedGroup]) -> Bool {
  every language, by_group in entries {
    every group, listed in by_group {
      every entry in listed { is_word_of(groups, group, entry, language) }
    }
  }
}

spec fn Lexicon.can_pair(self, group: Size, entries: (Size, Size), languages: Languages) -> Bool {
  is_word_of(@groups, group, entries.0, languages.0)
    and is_word_of(@groups, group, entries.1, languages.1)
}

pub fn Lexicon.new(take groups: List<AlignedGroup>) -> Lexicon {
  claim result.groups == old groups

  var entries = Map<Text, Map<Size, List<Size>>>()
  for group in by_precedence(groups) {
    for at, entry in groups[group].entries {
      entries.get_or_insert(entry.language, Map()).get_or_insert(group, []).push(at)
    }
  }

  Lexicon { groups, entries }
}

// Two groups may align the same pair of words differently, and only the first one counts. Putting
// larger groups first means that a partial copy never displaces its original.
fn by_precedence(groups: [AlignedGroup]) -> List<Size> {
  keys = groups.map(group => {
    (-group.entries.size, group.entries.map(entry => (entry.language, entry.form)), group.name)
  })

  List.filled_by(groups.size, at => Size(at)).sorted_by(at => keys[at])
}

// Each two languages that have a word pair, in order of their names.
pub fn Lexicon.language_pairs(self) -> List<Languages> {
  var found = Set<(Str, Str)>()
  for group in @groups {
    for first in group.entries {
      for second in group.entries {
        if first.language < second.language { found.add((first.language[..], second.language[..])) }
      }
    }
  }

  found.keys().sorted().map(((first, second)) => (copy first, copy second))
}

spec fn Lexicon.form(self, group: Size, entry: Size) -> Str? {
  @groups.get(group)?.entries.get(entry)?.form
}

spec fn Lexicon.is_real(self, group: Size, pair: WordPair) -> Bool {
  @form(group, pair.entries.0) == pair.forms.0 and @form(group, pair.entries.1) == pair.forms.1
}

spec fn Lexicon.have_same_words(self, a: Match, b: Match) -> Bool {
  @form(a.group, a.halves[0].entry) == @form(b.group, b.halves[0].entry)
    and @form(a.group, a.halves[1].entry) == @form(b.group, b.halves[1].entry)
}

spec fn Match.is_from(self, heard: Testimony) -> Bool {
  @group == heard.group
    and @witness == heard.witness
    and (@halves[0].entry, @halves[1].entry) == heard.pair.entries
}

// The word pairs of each group that has both languages, by precedence.
fn Lexicon.cognates(self, languages: Languages) -> Cognates {
  claim every group, found in result {
    every pair in found {
      @is_real(group, pair) and @can_pair(group, pair.entries, languages)
    }
  }

  partners = @entries[languages.1]
  var all = Cognates()
  for group, firsts in @entries[languages.0] {
    seconds = partners.get(group) else continue
    all[group] = @word_pairs(group, firsts, seconds)
  }

  all
}

fn Lexicon.word_pairs(self, group: Size, firsts: [Size], seconds: [Size]) -> List<WordPair> {
  from self
  claim every pair in result {
    @is_real(group, pair) and firsts.has(pair.entries.0) and seconds.has(pair.entries.1)
  }

  entries = @groups[group].entries
  var pairs = List<WordPair>()
  for first in firsts {
    for second in seconds {
      forms = (entries[first].form[..], entries[second].form[..])
      pairs.push(WordPair { entries: (first, second), forms })
    }
  }

  pairs
}

pub data Mixture { group: Size, languages: Languages, strangers: Strangers }

// The groups that are mixtures, in order, each with the first two languages that show it.
pub fn Lexicon.mixtures(self) -> List<Mixture> {
  var found = Map<Size, Mixture>()
  for languages in @language_pairs() {
    if not @has_variants(languages.0) and not @has_variants(languages.1) { continue }
    for group, strangers in witnesses.find_mixtures(@cognates(languages)) {
      _ = found.get_or_insert(group, Mixture { group, languages, strangers })
    }
  }

  found.values().sorted_by(mixture => mixture.group)
}

// A mixture has several word pairs, so one of its languages has several words in it.
fn Lexicon.has_variants(self, language: Str) -> Bool {
  @entries[language].any((_, words) => words.size > 1)
}

pub fn Lexicon.compare(self, languages: Languages) -> Comparison {
  // Each match is between two of its group's entries, so no exception is blamed or evidence.
  claim result.languages == languages
  claim every one in result.matches + result.repeats {
    @can_pair(one.group, (one.halves[0].entry, one.halves[1].entry), languages)
  }

  // A pair of words has the same witness in each group that it's checked in.
  claim every a in result.matches + result.repeats {
    every b in result.matches + result.repeats {
      if @have_same_words(a, b) { a.witness == b.witness }
    }
  }

  // Linked groups have one witness, and any others have different ones.
  spec all = @cognates(languages)
  claim every a in result.matches + result.repeats {
    every b in result.matches + result.repeats {
      (a.witness == b.witness) == are_linked(all, a.group, b.group)
    }
  }

  testimonies = witnesses.testimonies(@cognates(languages))
  var matches = List<Match>(), repeats = List<Match>()
  for heard in testimonies {
    invariant every one in matches {
      any source in testimonies { one.is_from(source) }
    }

    invariant every one in repeats {
      any source in testimonies { one.is_from(source) }
    }

    edit found = if heard.is_evidence { matches } else { repeats }
    add_matches(edit found, @groups[heard.group].rows, heard)
  }

  prove every one in matches + repeats {
    any source in testimonies { one.is_from(source) }
  }

  Comparison { languages, matches, repeats }
}

fn add_matches(edit found: List<Match>, rows: [List<Sound?>], heard: Testimony) {
  claim every one in found { (old found).has(one) or one.is_from(heard) }

  (first, second) = heard.pair.entries
  for column in 0..rows[first].size {
    halves = [half(rows, first, column), half(rows, second, column)]
    if halves.all(each => each.phone is none) { continue }
    found.push(Match { group: heard.group, column, witness: heard.witness, halves })
  }
}

fn half(rows: [List<Sound?>], entry: Size, column: Size) -> Half {
  row = rows[entry]
  Half {
    entry,
    phone: row[column]?.phone,
    before: (row[..column].last_where(cell => cell is not none) else none)?.phone,
    after: (row[column + 1..].first_where(cell => cell is not none) else none)?.phone,
  }
}
