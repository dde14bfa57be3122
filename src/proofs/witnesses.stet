// Why the sets that `witnesses_of` builds are exactly the linked groups.
part of witnesses

spec fn are_joined(sets: graph.UnionFind, a: Size, b: Size) -> Bool {
  sets.smallest_in_set(a) == sets.smallest_in_set(b)
}

spec fn joins_only_linked(sets: graph.UnionFind, all: Cognates) -> Bool {
  every a: Size {
    every b: Size { not are_joined(sets, a, b) or are_linked(all, a, b) }
  }
}

spec fn joins_holders(
  sets: graph.UnionFind,
  group: Size,
  pairs: [WordPair],
  firsts: Map<Forms, Size>,
) -> Bool {
  every pair in pairs {
    firsts.get(pair.forms) is some(first) and are_joined(sets, group, first)
  }
}

proof fn chain_links(all: Cognates, a: Size, b: Size, count: Int) {
  require has_chain(all, a, b, count)
  claim are_linked(all, a, b)
}

proof fn chain_extends(all: Cognates, a: Size, b: Size, c: Size, steps: Int) {
  decreases steps
  require are_linked(all, a, b) and has_chain(all, b, c, steps)
  claim are_linked(all, a, c)

  if b == c { return }
  prove every via: Size {
    if has_chain(all, b, via, steps - 1) and overlap(all, via, c) { are_linked(all, a, c) }
  } by {
    chain_extends(all, a, b, via, steps - 1)
    link_extends(all, a, via, c)
  }
}

proof fn link_extends(all: Cognates, a: Size, b: Size, c: Size) {
  require are_linked(all, a, b) and overlap(all, b, c)
  claim are_linked(all, a, c)

  prove every steps: Steps {
    if has_chain(all, a, b, steps.count) { are_linked(all, a, c) }
  } by {
    chain_links(all, a, c, max(steps.count, 0) + 1)
  }
}

proof fn links_join(all: Cognates, a: Size, b: Size, c: Size) {
  require are_linked(all, a, b) and are_linked(all, b, c)
  claim are_linked(all, a, c)

  prove every steps: Steps {
    if has_chain(all, b, c, steps.count) { are_linked(all, a, c) }
  } by {
    chain_extends(all, a, b, c, steps.count)
  }
}

proof fn joining_keeps_links(
  all: Cognates,
  sets: graph.UnionFind,
  x: Size,
  y: Size,
  a: Size,
  b: Size,
) {
  require joins_only_linked(sets, all) and overlap(all, x, y)
  claim if are_joined(sets, a, x) and are_joined(sets, y, b)
      or are_joined(sets, a, y) and are_joined(sets, x, b) {
    are_linked(all, a, b)
  }

  if are_joined(sets, a, x) and are_joined(sets, y, b) {
    links_join(all, a, y, b)
  } else if are_joined(sets, a, y) and are_joined(sets, x, b) {
    link_extends(all, a, y, x)
  }
}

proof fn chain_is_joined(all: Cognates, sets: graph.UnionFind, a: Size, b: Size, steps: Int) {
  decreases steps
  require every x: Size {
    every y: Size { not overlap(all, x, y) or are_joined(sets, x, y) }
  }

  require has_chain(all, a, b, steps)
  claim are_joined(sets, a, b)

  if a == b { return }
  prove every via: Size {
    if has_chain(all, a, via, steps - 1) { are_joined(sets, a, via) }
  } by {
    chain_is_joined(all, sets, a, via, steps - 1)
  }
}

proof fn linked_are_joined(all: Cognates, sets: graph.UnionFind) {
  require every x: Size {
    every y: Size { not overlap(all, x, y) or are_joined(sets, x, y) }
  }

  claim every a: Size {
    every b: Size { not are_linked(all, a, b) or are_joined(sets, a, b) }
  }

  prove every a: Size {
    every b: Size {
      every steps: Steps {
        if has_chain(all, a, b, steps.count) { are_joined(sets, a, b) }
      }
    }
  } by {
    chain_is_joined(all, sets, a, b, steps.count)
  }
}
