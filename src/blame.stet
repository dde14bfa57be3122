// Works out which entries the irregular matches point at, and gathers them into findings. A match
// is between two entries, and doesn't say which is wrong, so that's decided from the rest of its
// group.
import ./alignment { AlignedGroup }
import ./matches { Match }
import ./verdicts { Clash }
import ./word_list { Entry }

pub table Cause | label: Str {
  typing_error  | "typing error"
  borrowing     | "borrowing"
}

// `suspects` has one entry of the group, or several if the evidence can't tell which is at fault.
pub type Finding {
  pub readonly group: Size,
  pub readonly suspects: List<Size>,
  pub readonly clashes: List<Clash>,
}
  claim @suspects.size > 0 and every clash in @clashes { clash.subject.group == @group }
  // An entry is only blamed if it's part of an irregular match, and each match has a suspect.
  claim every entry in @suspects {
    any clash in @clashes { clash.subject.involves(entry) }
  }
  claim every clash in @clashes {
    any entry in @suspects { clash.subject.involves(entry) }
  }

// The columns that have a clash, from left to right.
pub fn Finding.columns(self) -> List<Size> {
  Set.of(@clashes.map(clash => clash.subject.column)).keys().sorted()
}

// This is only a hint. A slip of the finger changes one sound to anything at all, while a borrowed
// word tends to keep the lender's sounds, or to be wrong in several places.
pub fn Finding.cause(self) -> Cause {
  pairs = @clashes.map(clash => clash.subject.correspondence())
  keeps_a_sound = pairs.any(((first, second)) => first == second)

  // A vowel that's typed for a consonant, or the reverse, is aligned as a gap in each word.
  is_one_place = match @columns()[..] {
    [_] => true
    [left, right] =>
      right == left + 1 and pairs.all(((first, second)) => first is none or second is none)
    else => false
  }

  if is_one_place and not keeps_a_sound { :typing_error } else { :borrowing }
}

pub spec fn times_reported(findings: [Finding], clash: Clash) -> Int {
  findings.sum(finding => finding.clashes.count_of(clash))
}

pub spec fn is_by_group(by_group: [List<Clash>]) -> Bool {
  every group, clashes in by_group {
    every clash in clashes { clash.subject.group == group }
  }
}

pub fn file_by_group(edit by_group: List<List<Clash>>, take clashes: List<Clash>) {
  proved require is_by_group(by_group)
  claim is_by_group(by_group)
  claim every clash: Clash {
    by_group.sum(own => own.count_of(clash))
      == (old by_group).sum(own => own.count_of(clash)) + (old clashes).count_of(clash)
  }

  for at, next in take clashes {
    invariant every clash: Clash {
      by_group.sum(own => own.count_of(clash))
        == (old by_group).sum(own => own.count_of(clash)) + (old clashes)[..at].count_of(clash)
    }

    by_group[next.subject.group].push(next)
  }
}

pub fn blame_all(groups: [AlignedGroup], by_group: [List<Clash>]) -> List<Finding> {
  proved require is_by_group(by_group)
  claim every clash: Clash {
    times_reported(result, clash) == by_group.sum(own => own.count_of(clash))
  }

  var findings = List<Finding>()
  for group, clashes in by_group {
    findings.append(blame_group(group, groups[group].entries, clashes))
  }

  findings.sort_by(finding => -finding.clashes.size)
  findings
}

// Gathers one group's clashes by the entries that they point at.
fn blame_group(group: Size, entries: [Entry], clashes: [Clash]) -> List<Finding> {
  proved require every clash in clashes { clash.subject.group == group }
  claim every clash: Clash { times_reported(result, clash) == clashes.count_of(clash) }

  at_fault = culprits_of(clashes.map(clash => clash.subject), entries)
  untied = clashes.filter(clash => at_fault.has(clash.subject))
  tied = clashes.filter(clash => not at_fault.has(clash.subject))
  untied_findings(group, untied, at_fault) + tied_findings(group, tied)
}

fn untied_findings(group: Size, clashes: [Clash], at_fault: Map<Match, Size>) -> List<Finding> {
  proved require every clash in clashes {
    clash.subject.group == group
      and at_fault.get(clash.subject) is some(entry)
      and clash.subject.involves(entry)
  }

  claim every clash: Clash { times_reported(result, clash) == clashes.count_of(clash) }

  by_culprit = clashes.group_by(clash => at_fault[clash.subject])
  prove every clash: Clash {
    by_culprit.entry_list().sum(part => part.value.count_of(clash)) == clashes.count_of(clash)
  } by {
    sum_by_groups(clashes, each => at_fault[each.subject], by_culprit, each => Int(each == clash))
  }

  by_culprit.entry_list().map(part => Finding { group, suspects: [part.key], clashes: part.value })
}

// Makes one finding for a column's tied entries, and joins columns in which the same ones are tied.
fn tied_findings(group: Size, clashes: [Clash]) -> List<Finding> {
  proved require every clash in clashes { clash.subject.group == group }
  claim every clash: Clash { times_reported(result, clash) == clashes.count_of(clash) }

  by_column = clashes.group_by(clash => clash.subject.column).entry_list()
  prove every clash: Clash {
    by_column.sum(part => part.value.count_of(clash)) == clashes.count_of(clash)
  }

  var by_suspects = Map<List<Size>, List<Clash>>()
  for at, column in by_column {
    invariant every tied, own in by_suspects {
      tied.size > 0
        and are_entries_in(tied, own)
        and every clash in own { clash.subject.group == group }
    }

    invariant every clash: Clash {
      by_suspects.entry_list().sum(part => part.value.count_of(clash))
        == by_column[..at].sum(part => part.value.count_of(clash))
    }

    suspects = entries_in(column.value)
    prove suspects.size > 0 and every clash in column.value { clash.subject.group == group }
    by_suspects.get_or_insert(suspects, []).extend(column.value)
  }

  prove every tied, own in by_suspects {
    every clash in own { tied.has(clash.subject.halves[0].entry) }
  }

  by_suspects.entry_list().map(part => Finding { group, suspects: part.key, clashes: part.value })
}

spec fn are_entries_in(entries: [Size], clashes: [Clash]) -> Bool {
  every entry: Size {
    entries.has(entry) == any clash in clashes { clash.subject.involves(entry) }
  }
}

fn entries_in(clashes: [Clash]) -> List<Size> {
  claim result.is_empty() == clashes.is_empty()
  claim are_entries_in(result, clashes)

  var entries = Set<Size>()
  for at, clash in clashes {
    invariant every entry: Size {
      entries.has(entry) == any done in clashes[..at] { done.subject.involves(entry) }
    }

    for half in clash.subject.halves { entries.add(half.entry) }
  }

  entries.keys().sorted()
}

// A place in a group's alignment.
data Cell { entry: Size, column: Size }

// Returns the entry that's at fault in each match, and leaves out those where it could be either.
// It repeatedly blames the cells with the most opponents, and sets their matches aside.
fn culprits_of(irregular: [Match], entries: [Entry]) -> Map<Match, Size> {
  claim every one, entry in result { one.involves(entry) }

  var culprits = Map<Match, Size>(), left = irregular.list()
  while not left.is_empty() {
    worst = most_opposed(left, entries)
    for one in left {
      [first, second] = cells(one)
      if worst.has(first) != worst.has(second) {
        culprits[one] = if worst.has(first) { first.entry } else { second.entry }
      }
    }

    left.retain(one => not cells(one).any(cell => worst.has(cell)))
  }

  // A tie goes to an entry that's at fault in another match, unless its opponent is too.
  at_fault = Set.of(culprits.values())
  for one in irregular {
    [first, second] = cells(one)
    if not culprits.has(one) and at_fault.has(first.entry) != at_fault.has(second.entry) {
      culprits[one] = if at_fault.has(first.entry) { first.entry } else { second.entry }
    }
  }

  culprits
}

fn cells(one: Match) -> [Cell; 2] {
  [
    Cell { entry: one.halves[0].entry, column: one.column },
    Cell { entry: one.halves[1].entry, column: one.column },
  ]
}

// A language opposes a cell once, however many words it has in the group.
fn most_opposed(irregular: [Match], entries: [Entry]) -> Set<Cell> {
  var opponents = Map<Cell, Set<Str>>()
  for one in irregular {
    [first, second] = cells(one)
    opponents.get_or_insert(first, Set()).add(entries[second.entry].language)
    opponents.get_or_insert(second, Set()).add(entries[first.entry].language)
  }

  most = opponents.map((_, languages) => languages.size).max()
  Set.of(opponents.keys().filter(cell => opponents[cell].size == most))
}
