// Decides which groups are independent evidence about two languages. Support is counted in
// witnesses. A witness is a group, or several groups that repeat a pair of words.

// A word of each language, in its standard spelling.
pub type Forms = (Str, Str)

// Two entries of a group, one in each language.
pub data WordPair { entries: (Size, Size), forms: Forms }

// Each group's word pairs.
pub type Cognates = Map<Size, List<WordPair>>

// A word pair that's to be checked. One that isn't evidence only repeats what others have given.
pub data Testimony { group: Size, pair: WordPair, witness: Size, is_evidence: Bool }

// Neither a group nor a word pair has two witnesses.
pub spec fn is_consistent(heard: [Testimony]) -> Bool {
  every a in heard {
    every b in heard {
      if a.group == b.group or a.pair.forms == b.pair.forms { a.witness == b.witness }
    }
  }
}

spec fn has_forms(pairs: [WordPair], forms: Forms) -> Bool {
  any pair in pairs { pair.forms == forms }
}

spec fn holds(all: Cognates, group: Size, forms: Forms) -> Bool {
  all.get(group) is some(pairs) and has_forms(pairs, forms)
}

pub spec fn overlap(all: Cognates, a: Size, b: Size) -> Bool {
  any forms: Forms { holds(all, a, forms) and holds(all, b, forms) }
}

// A mixture shares word pairs with two groups that share none with each other.
pub spec fn is_mixture(all: Cognates, group: Size) -> Bool {
  opaque
  any a: Size {
    any b: Size {
      overlap(all, group, a) and overlap(all, group, b) and not overlap(all, a, b)
    }
  }
}

// A chain of at most this many steps leads from a to b, and each step is a shared word pair.
spec fn has_chain(all: Cognates, a: Size, b: Size, steps: Int) -> Bool {
  decreases steps

  a == b
    or steps > 0 and any via: Size { has_chain(all, a, via, steps - 1) and overlap(all, via, b) }
}

spec data Steps { count: Int }

// They're one group, or they share a word pair, directly or through a chain of groups.
pub spec fn are_linked(all: Cognates, a: Size, b: Size) -> Bool {
  opaque
  any steps: Steps { has_chain(all, a, b, steps.count) }
}

// Of the groups that have a word pair, the first gives the evidence. But mixtures go last, or the
// groups that one draws on would all join its witness, and stop supporting each other.
pub fn testimonies(all: Cognates) -> List<Testimony> {
  claim every one in result { all.get(one.group) is some(pairs) and pairs.has(one.pair) }

  claim is_consistent(result)

  // Linked groups count as one, and any others count separately.
  claim every a in result {
    every b in result {
      (a.witness == b.witness) == are_linked(all, a.group, b.group)
    }
  }

  // Two groups that share no word pair count separately, unless one is a mixture itself.
  claim every a in result {
    every b in result {
      if a.witness == b.witness {
        overlap(all, a.group, b.group) or is_mixture(all, a.group) or is_mixture(all, b.group)
      }
    }
  }

  // Every word pair is checked in some group, and is evidence if its group overlaps no other.
  claim every group, pairs in all { is_heard(all, group, pairs, result) }

  // Only a mixture leaves a pair to another group. So any other two that overlap have one witness.
  claim every group, pairs in all {
    is_mixture(all, group) or is_heard_in_full(group, pairs, result)
  }

  holders = holders_of(all)
  var hearing = Hearing {}, mixtures = List<Size>()
  for group, pairs in all {
    invariant every one in hearing.heard { all.get(one.group) is some(own) and own.has(one.pair) }
    invariant every one in hearing.heard { not _rest.has(one.group) and is_direct(all, one) }
    invariant mixtures.all_distinct(each => each)
    invariant every each in mixtures {
      all.has(each) and not _rest.has(each) and is_mixture(all, each)
    }

    invariant every each, own in all {
      _rest.has(each) or mixtures.has(each) or is_heard(all, each, own, hearing.heard)
    }

    invariant every each, own in all {
      _rest.has(each) or is_mixture(all, each) or is_heard_in_full(each, own, hearing.heard)
    }

    if linked_strangers(all, group, holders) is not none {
      mixtures.push(group)
    } else {
      proof repeats_one_witness(all, group, hearing.heard)
      spec earlier = hearing.heard
      hearing.hear(group, pairs)
      prove every one in hearing.heard {
        not is_from(one, group, pairs, earlier) or is_direct(all, one)
      } by {
        stays_direct(all, group, earlier, one)
      }
    }
  }

  for at, group in mixtures {
    invariant every one in hearing.heard { all.get(one.group) is some(own) and own.has(one.pair) }
    invariant every one in hearing.heard { is_direct(all, one) or mixtures[..at].has(one.group) }
    invariant every each, own in all {
      mixtures[at..].has(each) or is_heard(all, each, own, hearing.heard)
    }

    invariant every each, own in all {
      is_mixture(all, each) or is_heard_in_full(each, own, hearing.heard)
    }

    hearing.hear(group, all[group])
  }

  hearing.heard
}

// Two groups that share no word pair.
pub type Strangers = (Size, Size)

// Each mixture, with two groups that it links.
pub fn find_mixtures(all: Cognates) -> Map<Size, Strangers> {
  claim every group, _ in all { result.has(group) == is_mixture(all, group) }

  holders = holders_of(all)
  var found = Map<Size, Strangers>()
  for group, _ in all {
    if linked_strangers(all, group, holders) is some(strangers) { found[group] = strangers }
  }

  found
}

spec fn is_heard(all: Cognates, group: Size, pairs: [WordPair], heard: [Testimony]) -> Bool {
  every pair in pairs {
    any one in heard {
      one.pair.forms == pair.forms
        and (is_repeated(all, group) or one.group == group and one.pair == pair and one.is_evidence)
    }
  }
}

spec fn is_heard_in_full(group: Size, pairs: [WordPair], heard: [Testimony]) -> Bool {
  every pair in pairs {
    any one in heard { one.group == group and one.pair == pair }
  }
}

spec fn have_one_witness(pairs: [WordPair], heard: [Testimony]) -> Bool {
  every a in heard {
    every b in heard {
      if has_forms(pairs, a.pair.forms) and has_forms(pairs, b.pair.forms) {
        a.witness == b.witness
      }
    }
  }
}

// Unless a group is a mixture, any two that it repeats overlap, and so have one witness already.
proof fn repeats_one_witness(all: Cognates, group: Size, heard: [Testimony]) {
  require all.has(group) and not is_mixture(all, group) and is_consistent(heard)
  require every one in heard {
    all.get(one.group) is some(own)
      and own.has(one.pair)
      and is_heard_in_full(one.group, own, heard)
  }

  claim have_one_witness(all[group], heard)
}

spec fn is_repeated(all: Cognates, group: Size) -> Bool {
  any other: Size { other != group and overlap(all, group, other) }
}

// Two such groups with one witness both overlap it, and so each other, since it's no mixture.
spec fn is_direct(all: Cognates, one: Testimony) -> Bool {
  not is_mixture(all, one.group)
    and not is_mixture(all, one.witness)
    and overlap(all, one.witness, one.group)
}

proof fn stays_direct(all: Cognates, group: Size, earlier: [Testimony], one: Testimony) {
  require all.has(group) and not is_mixture(all, group)
  require every other in earlier {
    is_direct(all, other) and holds(all, other.group, other.pair.forms)
  }

  claim if is_from(one, group, all[group], earlier) { is_direct(all, one) }
}

// The groups that have been taken so far. `firsts` has each word pair's first position in `heard`.
type Hearing { heard: List<Testimony> = [], firsts: Map<Forms, Size> = Map() }
  claim every forms, at in @firsts { at < @heard.size and @heard[at].pair.forms == forms }
  claim every one in @heard { @firsts.has(one.pair.forms) }
  claim is_consistent(@heard)

// It's one of the group's pairs. Its witness is the group, or that of a pair which the group
// repeats.
spec fn is_from(one: Testimony, group: Size, pairs: [WordPair], earlier: [Testimony]) -> Bool {
  one.group == group
    and pairs.has(one.pair)
    and (one.witness == group or any other in earlier {
      other.witness == one.witness and has_forms(pairs, other.pair.forms)
    })
}

fn Hearing.hear(edit self, group: Size, pairs: [WordPair]) {
  from pairs

  proved require every one in @heard { one.group != group }
  claim every one in old @heard { @heard.has(one) }
  claim every one in @heard {
    (old @heard).has(one) or is_from(one, group, pairs, old @heard)
  }

  claim every pair in pairs {
    any one in @heard { one.pair.forms == pair.forms }
  }

  claim if every one in old @heard { not has_forms(pairs, one.pair.forms) } {
    every pair in pairs {
      @heard.has(Testimony { group, pair, witness: group, is_evidence: true })
    }
  }

  claim if have_one_witness(pairs, old @heard) { is_heard_in_full(group, pairs, @heard) }

  repeated = pairs.filter(pair => @firsts.has(pair.forms))
  witness = if repeated.first() is some(pair) { @heard[@firsts[pair.forms]].witness } else { group }
  for at, pair in pairs {
    invariant every forms, place in @firsts {
      place < @heard.size and @heard[place].pair.forms == forms
    }

    invariant every one in @heard { @firsts.has(one.pair.forms) }
    invariant is_consistent(@heard)
    invariant every one in @heard {
      (old @heard).has(one) or one.group == group and one.witness == witness and pairs.has(one.pair)
    }

    invariant if repeated.is_empty() {
      every done in pairs[..at] {
        @heard.has(Testimony { group, pair: done, witness, is_evidence: true })
      }
    }

    invariant if have_one_witness(pairs, old @heard) {
      is_heard_in_full(group, pairs[..at], @heard)
    }

    first = @firsts.get_or_insert(pair.forms, @heard.size)

    // If another witness's pair were checked here too, it would be its own support.
    if first < @heard.size and @heard[first].witness != witness { continue }
    @heard.push(Testimony { group, pair, witness, is_evidence: not recombines(pair, repeated) })
  }
}

// True if the pair is repeated, or only pairs the words of repeated ones crosswise.
fn recombines(pair: WordPair, repeated: [WordPair]) -> Bool {
  repeated.any(other => other.forms.0 == pair.forms.0)
    and repeated.any(other => other.forms.1 == pair.forms.1)
}

spec fn is_listed(holders: Map<Forms, List<Size>>, group: Size, forms: Forms) -> Bool {
  holders.get(forms) is some(groups) and groups.has(group)
}

spec fn lists_holders(holders: Map<Forms, List<Size>>, all: Cognates) -> Bool {
  every forms: Forms {
    every group: Size { is_listed(holders, group, forms) == holds(all, group, forms) }
  }
}

// The groups that have each word pair.
fn holders_of(all: Cognates) -> Map<Forms, List<Size>> {
  claim lists_holders(result, all)

  var holders = Map<Forms, List<Size>>()
  for group, pairs in all {
    invariant every forms: Forms {
      every each: Size {
        is_listed(holders, each, forms) == (holds(all, each, forms) and not _rest.has(each))
      }
    }

    spec before = holders
    for at, pair in pairs {
      invariant every forms: Forms {
        every each: Size {
          is_listed(holders, each, forms)
            == (is_listed(before, each, forms) or each == group and has_forms(pairs[..at], forms))
        }
      }

      holders.get_or_insert(pair.forms, []).push(group)
    }
  }

  holders
}

// The groups that have any of a group's word pairs, including itself.
fn overlapping(all: Cognates, group: Size, holders: Map<Forms, List<Size>>) -> Set<Size> {
  proved require lists_holders(holders, all)
  claim every other: Size { result.has(other) == overlap(all, group, other) }

  var found = Set<Size>()
  for at, pair in all[group] {
    invariant every other: Size {
      found.has(other) == any done in all[group][..at] { holds(all, other, done.forms) }
    }

    found.extend(holders[pair.forms])
  }

  found
}

// Returns the two groups that make this one a mixture.
fn linked_strangers(all: Cognates, group: Size, holders: Map<Forms, List<Size>>) -> Strangers? {
  proved require lists_holders(holders, all)
  claim (result is not none) == is_mixture(all, group)
  claim if result is some((a, b)) {
    overlap(all, group, a) and overlap(all, group, b) and not overlap(all, a, b)
  }

  if all[group].size < 2 { return none }
  related = overlapping(all, group, holders)

  // One of the two has to lack the commonest pair, so a pile of copies isn't searched pairwise.
  commonest = all[group].max_by(pair => holders[pair.forms].size) else panic("it has pairs")
  for a in related {
    if all[a].any(pair => pair.forms == commonest.forms) { continue }
    for b in related {
      if not share_a_pair(all, a, b) { return (a, b) }
    }
  }

  prove every a in related {
    holds(all, a, commonest.forms) or every b in related { overlap(all, a, b) }
  }

  prove every a: Size {
    every b: Size {
      if related.has(a) and related.has(b) { overlap(all, a, b) or overlap(all, b, a) }
    }
  }

  none
}

fn share_a_pair(all: Cognates, a: Size, b: Size) -> Bool {
  claim result == overlap(all, a, b)

  (own, others) = (all[a][..], all[b][..])
  own.any(pair => others.any(other => other.forms == pair.forms))
}
