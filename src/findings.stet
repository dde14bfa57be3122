// Judges every match in the list, and works out which entries the irregular ones point at.
import ./alignment { AlignedGroup }
import ./culprits { culprits_of }
import ./evidence { Conflict, ExampleCount, MinSupport, Ruling, cite_other_groups }
import ./laws { Law, LawsBetween, is_covered, lines_used }
import ./matches { Comparison, Languages, Lexicon, Match }
import ./word_list { Entry }

// An irregular match.
pub type Clash { pub readonly subject: Match, pub readonly conflicts: List<Conflict> }
  // It always has examples to show, each from a different group and none from its own.
  claim cite_other_groups(@conflicts, @subject)

fn Clash.new(subject: Match, conflicts: [Conflict], max_examples: ExampleCount) -> Clash {
  proved require cite_other_groups(conflicts, subject)

  Clash { subject, conflicts: conflicts.map(conflict => conflict.with_examples(max_examples)) }
}

pub table Cause | label: Str {
  typing_error  | "typing error"
  borrowing     | "borrowing"
}

// `suspects` has one entry of the group, or several if the evidence can't tell which is at fault.
pub type Finding {
  pub readonly group: Size,
  pub readonly suspects: List<Size>,
  pub readonly clashes: List<Clash>,
}
  claim @suspects.size > 0 and every clash in @clashes { clash.subject.group == @group }
  // An entry is only blamed if it's part of an irregular match, and each match has a suspect.
  claim every entry in @suspects {
    any clash in @clashes { clash.subject.involves(entry) }
  }
  claim every clash in @clashes {
    any entry in @suspects { clash.subject.involves(entry) }
  }

spec fn times_reported(findings: [Finding], clash: Clash) -> Int {
  findings.sum(finding => finding.clashes.count_of(clash))
}

// Both words are among the entries, so neither is an exception, and no law covers the match.
spec fn is_unsettled(one: Match, groups: [AlignedGroup], stated: [Law]) -> Bool {
  groups.get(one.group)?.entries.get(one.halves[0].entry) is some(first)
    and groups.get(one.group)?.entries.get(one.halves[1].entry) is some(second)
    and not is_covered(stated, one, (first.language, second.language))
}

// The findings with the most clashes come first.
pub data Review {
  findings: List<Finding>,
  attested: Int,
  explained: Int,
  undecided: Int,
  irregular: Int,
  used_laws: Set<Int>,  // The lines of those that cover a match.
}

pub fn review(
  groups: [AlignedGroup],
  min_support: MinSupport,
  max_examples: ExampleCount,
  stated: [Law] = [],
) -> Review {
  spec judged = Lexicon.new(groups)
    .language_pairs()
    .map(languages => verdicts_between(groups, languages, min_support, max_examples, stated))
  claim every verdicts in judged { verdicts is not none }

  // The findings hold each clash between any two languages once, and nothing else.
  claim every clash: Clash {
    times_reported(result.findings, clash)
      == judged.sum(verdicts => verdicts?.clashes.count_of(clash) else 0)
  }

  // Nothing that the linguist has settled is reported again.
  claim every clash: Clash {
    is_unsettled(clash.subject, groups, stated) or times_reported(result.findings, clash) == 0
  }

  claim result.attested == judged.sum(verdicts => verdicts?.attested else 0)
  claim result.explained == judged.sum(verdicts => verdicts?.explained else 0)
  claim result.undecided == judged.sum(verdicts => verdicts?.undecided else 0)
  claim result.irregular == judged.sum(verdicts => verdicts?.clashes.size else 0)

  var by_group = List.filled(groups.size, List<Clash>()), used_laws = Set<Int>()
  var attested = 0, explained = 0, undecided = 0, irregular = 0
  lexicon = Lexicon.new(groups)
  for at, languages in lexicon.language_pairs() {
    invariant every done in judged[..at] { done is not none }
    invariant is_by_group(by_group)
    invariant every clash: Clash {
      by_group.sum(clashes => clashes.count_of(clash))
        == judged[..at].sum(done => done?.clashes.count_of(clash) else 0)
    }

    invariant every clash: Clash {
      is_unsettled(clash.subject, groups, stated)
        or by_group.sum(clashes => clashes.count_of(clash)) == 0
    }

    invariant attested == judged[..at].sum(done => done?.attested else 0)
    invariant explained == judged[..at].sum(done => done?.explained else 0)
    invariant undecided == judged[..at].sum(done => done?.undecided else 0)
    invariant irregular == judged[..at].sum(done => done?.clashes.size else 0)

    comparison = lexicon.compare(languages)
    used_laws.add_all(lines_used(stated, comparison))
    verdicts = judge_all(comparison, min_support, max_examples, stated)
    prove every clash in verdicts.clashes { is_unsettled(clash.subject, groups, stated) }
    attested += verdicts.attested
    explained += verdicts.explained
    undecided += verdicts.undecided
    irregular += verdicts.clashes.size
    file_by_group(edit by_group, verdicts.clashes)
  }

  findings = blame_all(groups, by_group)
  Review { findings, attested, explained, undecided, irregular, used_laws }
}

// What became of the matches between two languages.
data Verdicts { clashes: List<Clash>, attested: Int, explained: Int, undecided: Int }

// This is for claims, which read a call that panics as none.
fn verdicts_between(
  groups: [AlignedGroup],
  languages: Languages,
  min_support: MinSupport,
  max_examples: ExampleCount,
  stated: [Law],
) -> Verdicts? {
  judge_all(Lexicon.new(groups).compare(languages), min_support, max_examples, stated)
}

fn judge_all(
  comparison: Comparison,
  min_support: MinSupport,
  max_examples: ExampleCount,
  stated: [Law],
) -> Verdicts {
  claim result.sum_up(
    evidence.judge(comparison, min_support),
    max_examples,
    stated,
    comparison.languages,
  )

  // Only the comparison's own matches are flagged, and none that the linguist has settled.
  claim every clash in result.clashes {
    (comparison.matches + comparison.repeats).has(clash.subject)
      and not is_covered(stated, clash.subject, comparison.languages)
  }

  // A match that's flagged is never shown as a regular example.
  claim every clash in result.clashes {
    every conflict in clash.conflicts {
      every other in result.clashes { not conflict.examples.has(other.subject) }
    }
  }

  // The evidence is weighed without the laws, so that they change no support and no example.
  between = LawsBetween.new(stated, comparison.languages)
  Verdicts.new(evidence.judge(comparison, min_support), max_examples, between)
}

// A covered match that isn't well attested is explained. Any other keeps its verdict.
spec fn Verdicts.sum_up(
  self,
  rulings: [Ruling],
  max_examples: ExampleCount,
  stated: [Law],
  languages: Languages,
) -> Bool {
  @attested == rulings.count(ruling => ruling.verdict is :attested)
    and @explained == rulings.count(ruling => {
      ruling.verdict is not :attested and is_covered(stated, ruling.subject, languages)
    })
    and @undecided == rulings.count(ruling => {
      ruling.verdict is :undecided and not is_covered(stated, ruling.subject, languages)
    })
    and @clashes.map(clash => clash.subject)
      == rulings
        .filter(ruling => {
          ruling.verdict is :irregular(_) and not is_covered(stated, ruling.subject, languages)
        })
        .map(ruling => ruling.subject)
    and every clash in @clashes {
      any ruling in rulings { clash.is_from(ruling, max_examples) }
    }
}

spec fn Clash.is_from(self, ruling: Ruling, max_examples: ExampleCount) -> Bool {
  @subject == ruling.subject
    and ruling.verdict is :irregular(conflicts)
    and @conflicts == conflicts.map(conflict => conflict.with_examples(max_examples))
}

fn Verdicts.new(rulings: [Ruling], max_examples: ExampleCount, between: LawsBetween) -> Verdicts {
  proved require every ruling in rulings {
    if ruling.verdict is :irregular(conflicts) { cite_other_groups(conflicts, ruling.subject) }
  }

  claim result.sum_up(rulings, max_examples, between.laws, between.languages)

  var verdicts = Verdicts { clashes: [], attested: 0, explained: 0, undecided: 0 }
  for at, ruling in rulings {
    invariant verdicts.sum_up(rulings[..at], max_examples, between.laws, between.languages)

    match ruling.verdict {
      :attested => verdicts.attested += 1
      _ if between.cover(ruling.subject) => verdicts.explained += 1
      :undecided => verdicts.undecided += 1
      :irregular(conflicts) =>
        verdicts.clashes.push(Clash.new(ruling.subject, conflicts, max_examples))
    }
  }

  verdicts
}

spec fn is_by_group(by_group: [List<Clash>]) -> Bool {
  every group, clashes in by_group {
    every clash in clashes { clash.subject.group == group }
  }
}

fn file_by_group(edit by_group: List<List<Clash>>, take clashes: List<Clash>) {
  proved require is_by_group(by_group)
  claim is_by_group(by_group)
  claim every clash: Clash {
    by_group.sum(own => own.count_of(clash))
      == (old by_group).sum(own => own.count_of(clash)) + (old clashes).count_of(clash)
  }

  for at, next in take clashes {
    invariant every clash: Clash {
      by_group.sum(own => own.count_of(clash))
        == (old by_group).sum(own => own.count_of(clash)) + (old clashes)[..at].count_of(clash)
    }

    by_group[next.subject.group].push(next)
  }
}

fn blame_all(groups: [AlignedGroup], by_group: [List<Clash>]) -> List<Finding> {
  proved require is_by_group(by_group)
  claim every clash: Clash {
    times_reported(result, clash) == by_group.sum(own => own.count_of(clash))
  }

  var findings = List<Finding>()
  for group, clashes in by_group {
    findings.append(blame(group, groups[group].entries, clashes))
  }

  findings.sort_by(finding => -finding.clashes.size)
  findings
}

// Gathers one group's clashes by the entries that they point at.
fn blame(group: Size, entries: [Entry], clashes: [Clash]) -> List<Finding> {
  proved require every clash in clashes { clash.subject.group == group }
  claim every clash: Clash { times_reported(result, clash) == clashes.count_of(clash) }

  at_fault = culprits_of(clashes.map(clash => clash.subject), entries)
  untied = clashes.filter(clash => at_fault.has(clash.subject))
  tied = clashes.filter(clash => not at_fault.has(clash.subject))
  untied_findings(group, untied, at_fault) + tied_findings(group, tied)
}

fn untied_findings(group: Size, clashes: [Clash], at_fault: Map<Match, Size>) -> List<Finding> {
  proved require every clash in clashes {
    clash.subject.group == group
      and at_fault.get(clash.subject) is some(entry)
      and clash.subject.involves(entry)
  }

  claim every clash: Clash { times_reported(result, clash) == clashes.count_of(clash) }

  by_culprit = clashes.group_by(clash => at_fault[clash.subject])
  prove every clash: Clash {
    by_culprit.entry_list().sum(part => part.value.count_of(clash)) == clashes.count_of(clash)
  } by {
    sum_by_groups(clashes, each => at_fault[each.subject], by_culprit, each => Int(each == clash))
  }

  by_culprit.entry_list().map(part => Finding { group, suspects: [part.key], clashes: part.value })
}

// Makes one finding for a column's tied entries, and joins columns in which the same ones are tied.
fn tied_findings(group: Size, clashes: [Clash]) -> List<Finding> {
  proved require every clash in clashes { clash.subject.group == group }
  claim every clash: Clash { times_reported(result, clash) == clashes.count_of(clash) }

  by_column = clashes.group_by(clash => clash.subject.column)
  tied = Map.of_pairs(by_column.map((column, own) => (column, entries_in(own))))
  by_suspects = clashes.group_by(clash => tied[clash.subject.column])
  prove every clash: Clash {
    by_suspects.entry_list().sum(part => part.value.count_of(clash)) == clashes.count_of(clash)
  }

  var findings = List<Finding>()
  for at, part in by_suspects.entry_list() {
    invariant every clash: Clash {
      times_reported(findings, clash)
        == by_suspects.entry_list()[..at].sum(done => done.value.count_of(clash))
    }

    findings.push(tie(group, part.value))
  }

  findings
}

fn tie(group: Size, clashes: [Clash]) -> Finding {
  proved require clashes.size > 0 and every clash in clashes { clash.subject.group == group }
  claim result.clashes == clashes

  suspects = entries_in(clashes)
  Finding { group, suspects, clashes }
}

fn entries_in(clashes: [Clash]) -> List<Size> {
  claim result.is_empty() == clashes.is_empty()
  claim every entry: Size {
    result.has(entry) == any clash in clashes { clash.subject.involves(entry) }
  }

  var entries = Set<Size>()
  for at, clash in clashes {
    invariant every entry: Size {
      entries.has(entry) == any done in clashes[..at] { done.subject.involves(entry) }
    }

    for half in clash.subject.halves { entries.add(half.entry) }
  }

  entries.keys().sorted()
}

// The columns that have a clash, from left to right.
pub fn Finding.columns(self) -> List<Size> {
  Set.of(@clashes.map(clash => clash.subject.column)).keys().sorted()
}

// This is only a hint. A slip of the finger changes one sound to anything at all, while a borrowed
// word tends to keep the lender's sounds, or to be wrong in several places.
pub fn Finding.cause(self) -> Cause {
  pairs = @clashes.map(clash => clash.subject.correspondence())
  keeps_a_sound = pairs.any(((first, second)) => first == second)

  // A vowel that's typed for a consonant, or the reverse, is aligned as a gap in each word.
  is_one_place = match @columns()[..] {
    [_] => true
    [left, right] =>
      right == left + 1 and pairs.all(((first, second)) => first is none or second is none)
    else => false
  }

  if is_one_place and not keeps_a_sound { :typing_error } else { :borrowing }
}
