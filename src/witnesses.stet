// Decides which groups are independent evidence about two languages. Support is counted in
// witnesses. A witness is a group, or several that are linked by shared pairs of words.
part proofs/witnesses

import graph

// A word of each language, in its standard spelling.
pub type Forms = (Str, Str)

// Two entries of a group, one in each language.
pub data WordPair { entries: (Size, Size), forms: Forms }

// Each group's word pairs.
pub type Cognates = Map<Size, List<WordPair>>

// A word pair that's to be checked. One that isn't evidence only repeats what others have given.
pub data Testimony { group: Size, pair: WordPair, witness: Size, is_evidence: Bool }

// Neither a group nor a word pair has two witnesses.
pub spec fn is_consistent(heard: [Testimony]) -> Bool {
  every a in heard {
    every b in heard {
      if a.group == b.group or a.pair.forms == b.pair.forms { a.witness == b.witness }
    }
  }
}

spec fn has_forms(pairs: [WordPair], forms: Forms) -> Bool {
  any pair in pairs { pair.forms == forms }
}

spec fn holds(all: Cognates, group: Size, forms: Forms) -> Bool {
  all.get(group) is some(pairs) and has_forms(pairs, forms)
}

pub spec fn overlap(all: Cognates, a: Size, b: Size) -> Bool {
  any forms: Forms { holds(all, a, forms) and holds(all, b, forms) }
}

// A mixture shares word pairs with two groups that share none with each other.
pub spec fn is_mixture(all: Cognates, group: Size) -> Bool {
  opaque
  any a: Size {
    any b: Size {
      overlap(all, group, a) and overlap(all, group, b) and not overlap(all, a, b)
    }
  }
}

// A chain of at most this many steps leads from a to b, and each step is a shared word pair.
spec fn has_chain(all: Cognates, a: Size, b: Size, steps: Int) -> Bool {
  decreases steps

  a == b
    or steps > 0 and any via: Size { has_chain(all, a, via, steps - 1) and overlap(all, via, b) }
}

spec data Steps { count: Int }

// They're one group, or they share a word pair, directly or through a chain of groups.
pub spec fn are_linked(all: Cognates, a: Size, b: Size) -> Bool {
  opaque
  any steps: Steps { has_chain(all, a, b, steps.count) }
}

// The groups are taken in order, and only the first that has a word pair can give it as evidence.
pub fn testimonies(all: Cognates) -> List<Testimony> {
  claim every one in result { all.get(one.group) is some(pairs) and pairs.has(one.pair) }

  claim is_consistent(result)

  // Linked groups count as one, and any others count separately.
  claim every a in result {
    every b in result {
      (a.witness == b.witness) == are_linked(all, a.group, b.group)
    }
  }

  // Every word pair is checked in its own group, and is evidence if that group overlaps no other.
  claim every group, pairs in all { is_heard(all, group, pairs, result) }

  firsts = first_holders(all)
  witnesses = witnesses_of(all, firsts)
  var heard = List<Testimony>()
  for group, _ in all {
    invariant every one in heard {
      all.get(one.group) is some(own)
        and own.has(one.pair)
        and witnesses.get(one.group) == one.witness
    }

    invariant every each, own in all { _rest.has(each) or is_heard(all, each, own, heard) }

    heard.append(testimonies_of(all, group, witnesses[group], firsts))
  }

  prove every a in heard {
    every b in heard {
      if a.group == b.group or a.pair.forms == b.pair.forms { are_linked(all, a.group, b.group) }
    }
  } by {
    if a.group != b.group { link_extends(all, a.group, a.group, b.group) }
  }

  heard
}

fn testimonies_of(
  all: Cognates,
  group: Size,
  witness: Size,
  firsts: Map<Forms, Size>,
) -> List<Testimony> {
  proved require all.has(group) and names_holders(firsts, all)
  claim every one in result {
    one.group == group and one.witness == witness and all[group].has(one.pair)
  }

  claim is_heard(all, group, all[group], result)

  pairs = all[group][..]
  repeated = pairs.filter(pair => firsts[pair.forms] != group)

  // Findings list a group's evidence before its repeats. A whole copy may give that evidence in the
  // group's place, so the pairs that it would give without the copy go first either way.
  not_from_a_copy = repeated.filter(pair => all[firsts[pair.forms]] != pairs)
  in_order = pairs.sorted_by(pair => recombines(pair, not_from_a_copy))
  prove repeated.is_empty() or is_repeated(all, group)
  in_order.map(pair => Testimony {
    group,
    pair,
    witness,
    is_evidence: not recombines(pair, repeated),
  })
}

spec fn is_heard(all: Cognates, group: Size, pairs: [WordPair], heard: [Testimony]) -> Bool {
  every pair in pairs {
    any one in heard {
      one.group == group and one.pair == pair and (one.is_evidence or is_repeated(all, group))
    }
  }
}

spec fn is_repeated(all: Cognates, group: Size) -> Bool {
  any other: Size { other != group and overlap(all, group, other) }
}

spec fn names_holders(firsts: Map<Forms, Size>, all: Cognates) -> Bool {
  (every forms, group in firsts { holds(all, group, forms) }) and every _, pairs in all {
    every pair in pairs { firsts.has(pair.forms) }
  }
}

// The first group that has each word pair.
fn first_holders(all: Cognates) -> Map<Forms, Size> {
  claim names_holders(result, all)

  var firsts = Map<Forms, Size>()
  for group, pairs in all {
    for pair in pairs { _ = firsts.get_or_insert(pair.forms, group) }
  }

  firsts
}

// Each group's witness, which is the lowest number among the groups that it's linked to.
fn witnesses_of(all: Cognates, firsts: Map<Forms, Size>) -> Map<Size, Size> {
  proved require names_holders(firsts, all)
  claim every group, _ in all { result.has(group) }
  claim every a, first in result {
    every b, second in result { (first == second) == are_linked(all, a, b) }
  }

  var sets = graph.UnionFind.new()
  for group, pairs in all {
    // Only linked groups are joined, and each that's done is joined to its pairs' first holders.
    invariant joins_only_linked(sets, all)
    invariant every each, own in all { _rest.has(each) or joins_holders(sets, each, own, firsts) }

    for at, pair in pairs {
      invariant joins_holders(sets, group, pairs[..at], firsts)

      first = firsts[pair.forms]
      spec apart = sets
      _ = sets.union(group, first)
      prove holds(all, group, pair.forms) and overlap(all, group, first)
      prove every a: Size {
        every b: Size {
          if are_joined(sets, a, b) { are_linked(all, a, b) }
        }
      } by {
        joining_keeps_links(all, apart, group, first, a, b)
      }
    }
  }

  // Groups that share a pair are both joined to its first holder, and so each chain is joined too.
  proof linked_are_joined(all, sets)
  spec joined = sets
  var witnesses = Map<Size, Size>()
  for group, _ in all {
    invariant every each, witness in witnesses { witness == joined.smallest_in_set(each) }

    witnesses[group] = sets.find(group)
  }

  witnesses
}

// True if the pair is repeated, or only pairs the words of repeated ones crosswise.
fn recombines(pair: WordPair, repeated: [WordPair]) -> Bool {
  repeated.any(other => other.forms.0 == pair.forms.0)
    and repeated.any(other => other.forms.1 == pair.forms.1)
}

// Two groups that share no word pair.
pub type Strangers = (Size, Size)

// Each mixture, with two groups that it links.
pub fn find_mixtures(all: Cognates) -> Map<Size, Strangers> {
  claim every group, _ in all { result.has(group) == is_mixture(all, group) }

  holders = holders_of(all)
  var found = Map<Size, Strangers>()
  for group, _ in all {
    if linked_strangers(all, group, holders) is some(strangers) { found[group] = strangers }
  }

  found
}

spec fn is_listed(holders: Map<Forms, List<Size>>, group: Size, forms: Forms) -> Bool {
  holders.get(forms) is some(groups) and groups.has(group)
}

spec fn lists_holders(holders: Map<Forms, List<Size>>, all: Cognates) -> Bool {
  every forms: Forms {
    every group: Size { is_listed(holders, group, forms) == holds(all, group, forms) }
  }
}

// The groups that have each word pair.
fn holders_of(all: Cognates) -> Map<Forms, List<Size>> {
  claim lists_holders(result, all)

  var holders = Map<Forms, List<Size>>()
  for group, pairs in all {
    invariant every forms: Forms {
      every each: Size {
        is_listed(holders, each, forms) == (holds(all, each, forms) and not _rest.has(each))
      }
    }

    spec before = holders
    for at, pair in pairs {
      invariant every forms: Forms {
        every each: Size {
          is_listed(holders, each, forms)
            == (is_listed(before, each, forms) or each == group and has_forms(pairs[..at], forms))
        }
      }

      holders.get_or_insert(pair.forms, []).push(group)
    }
  }

  holders
}

// The groups that have any of a group's word pairs, including itself.
fn overlapping(all: Cognates, group: Size, holders: Map<Forms, List<Size>>) -> Set<Size> {
  proved require lists_holders(holders, all)
  claim every other: Size { result.has(other) == overlap(all, group, other) }

  var found = Set<Size>()
  for at, pair in all[group] {
    invariant every other: Size {
      found.has(other) == any done in all[group][..at] { holds(all, other, done.forms) }
    }

    found.extend(holders[pair.forms])
  }

  found
}

// Returns the two groups that make this one a mixture.
fn linked_strangers(all: Cognates, group: Size, holders: Map<Forms, List<Size>>) -> Strangers? {
  proved require lists_holders(holders, all)
  claim (result is not none) == is_mixture(all, group)
  claim if result is some((a, b)) {
    overlap(all, group, a) and overlap(all, group, b) and not overlap(all, a, b)
  }

  if all[group].size < 2 { return none }
  related = overlapping(all, group, holders)

  // One of the two has to lack the commonest pair, so a pile of copies isn't searched pairwise.
  commonest = all[group].max_by(pair => holders[pair.forms].size) else panic("it has pairs")
  for a in related {
    if all[a].any(pair => pair.forms == commonest.forms) { continue }
    for b in related {
      if not share_a_pair(all, a, b) { return (a, b) }
    }
  }

  prove every a in related {
    holds(all, a, commonest.forms) or every b in related { overlap(all, a, b) }
  }

  prove every a: Size {
    every b: Size {
      if related.has(a) and related.has(b) { overlap(all, a, b) or overlap(all, b, a) }
    }
  }

  none
}

fn share_a_pair(all: Cognates, a: Size, b: Size) -> Bool {
  claim result == overlap(all, a, b)

  (own, others) = (all[a][..], all[b][..])
  own.any(pair => others.any(other => other.forms == pair.forms))
}
