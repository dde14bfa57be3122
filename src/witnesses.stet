// Decides which groups are independent evidence about two languages. Support is counted in
// witnesses. A witness is a group, or several groups that repeat a pair of words.

// A word of each language, in its standard spelling.
pub type Forms = (Str, Str)

// Two entries of a group, one in each language.
pub data WordPair { entries: (Size, Size), forms: Forms }

// All of one group's word pairs.
pub data Cognates { group: Size, pairs: List<WordPair> }

// A word pair that's to be checked. One that isn't evidence only repeats what others have given.
pub data Testimony { group: Size, pair: WordPair, witness: Size, is_evidence: Bool }

// The first group to give a word pair.
data Source { group: Size, witness: Size }

// Of the groups that have a word pair, the first gives the evidence. But mixtures go last, or the
// groups that one draws on would all join its witness, and stop supporting each other.
pub fn testimonies(all: [Cognates]) -> List<Testimony> {
  holders = holders_of(all)
  order =
    List.filled_by(all.size, at => Size(at)).sorted_by(at => is_mixture(all[at], all, holders))
  var sources = Map<Forms, Source>(), heard = List<Testimony>()
  for at in order {
    group = all[at].group
    repeated = all[at].pairs.filter(pair => sources.has(pair.forms))
    witness = if repeated.first() is some(pair) { sources[pair.forms].witness } else { group }
    for pair in all[at].pairs {
      source = sources.get_or_insert(pair.forms, Source { group, witness })

      // If another witness's pair were checked here too, it would be its own support.
      if source.witness != witness { continue }
      is_evidence = source.group == group and not recombines(pair, repeated)
      heard.push(Testimony { group, pair, witness, is_evidence })
    }
  }

  heard
}

// Copying two pairs into one group also pairs their words crosswise, which is nothing new.
fn recombines(pair: WordPair, repeated: [WordPair]) -> Bool {
  repeated.any(other => other.forms.0 == pair.forms.0)
    and repeated.any(other => other.forms.1 == pair.forms.1)
}

// For each word pair, the positions of the groups that have it.
fn holders_of(all: [Cognates]) -> Map<Forms, List<Size>> {
  var holders = Map<Forms, List<Size>>()
  for at, cognates in all {
    for pair in cognates.pairs { holders.get_or_insert(pair.forms, []).push(at) }
  }

  holders
}

// A mixture shares word pairs with two groups that share none with each other.
fn is_mixture(own: Cognates, all: [Cognates], holders: Map<Forms, List<Size>>) -> Bool {
  if own.pairs.size < 2 { return false }
  by_pair = own.pairs.map(pair => holders[pair.forms][..])
  related = Set.of(by_pair.flat_map(found => found))

  // One of the two has to lack the commonest pair, so a pile of copies isn't searched pairwise.
  alike = Set.of(by_pair.max_by(found => found.size) else panic("it has pairs"))
  related.any(a => not alike.has(a) and related.any(b => not all[a].overlaps(all[b])))
}

fn Cognates.overlaps(self, other: Cognates) -> Bool {
  @pairs.any(own => other.pairs.any(pair => pair.forms == own.forms))
}
