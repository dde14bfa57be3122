// The whole job of `check`: has each two languages' matches judged, and the irregular ones blamed.
import ./alignment { AlignedGroup }
import ./blame { Finding, blame_all, file_by_group, is_by_group, times_reported }
import ./evidence { ExampleCount, MinSupport }
import ./laws { Law, is_covered }
import ./matches { Languages, Lexicon, Match }
import ./verdicts { Clash, Verdicts, judge_all }

// Both words are among the entries, so neither is an exception, and no law covers the match.
spec fn is_unsettled(one: Match, groups: [AlignedGroup], stated: [Law]) -> Bool {
  groups.get(one.group)?.entries.get(one.halves[0].entry) is some(first)
    and groups.get(one.group)?.entries.get(one.halves[1].entry) is some(second)
    and not is_covered(stated, one, (first.language, second.language))
}

// The findings with the most clashes come first.
pub data Review {
  findings: List<Finding>,
  attested: Int,
  explained: Int,
  undecided: Int,
  irregular: Int,
  used_laws: Set<Int>,  // The lines of those that cover a match.
}

pub fn review(
  lexicon: Lexicon,
  min_support: MinSupport,
  max_examples: ExampleCount,
  stated: [Law] = [],
) -> Review {
  spec judged = lexicon.language_pairs()
    .map(languages => verdicts_between(lexicon, languages, min_support, max_examples, stated))
  claim every verdicts in judged { verdicts is not none }

  // The findings hold each clash between any two languages once, and nothing else.
  claim every clash: Clash {
    times_reported(result.findings, clash)
      == judged.sum(verdicts => verdicts?.clashes.count_of(clash) else 0)
  }

  // Nothing that the linguist has settled is reported again.
  claim every clash: Clash {
    is_unsettled(clash.subject, lexicon.groups, stated)
      or times_reported(result.findings, clash) == 0
  }

  claim result.attested == judged.sum(verdicts => verdicts?.attested else 0)
  claim result.explained == judged.sum(verdicts => verdicts?.explained else 0)
  claim result.undecided == judged.sum(verdicts => verdicts?.undecided else 0)
  claim result.irregular == judged.sum(verdicts => verdicts?.clashes.size else 0)

  var by_group = List.filled(lexicon.groups.size, List<Clash>())
  var attested = 0, explained = 0, undecided = 0, irregular = 0
  spec var at = 0
  used_laws = laws.compare_each_pair(lexicon, stated, comparison => {
    invariant every done in judged[..at] { done is not none }
    invariant is_by_group(by_group)
    invariant every clash: Clash {
      by_group.sum(clashes => clashes.count_of(clash))
        == judged[..at].sum(done => done?.clashes.count_of(clash) else 0)
    }

    invariant every clash: Clash {
      is_unsettled(clash.subject, lexicon.groups, stated)
        or by_group.sum(clashes => clashes.count_of(clash)) == 0
    }

    invariant attested == judged[..at].sum(done => done?.attested else 0)
    invariant explained == judged[..at].sum(done => done?.explained else 0)
    invariant undecided == judged[..at].sum(done => done?.undecided else 0)
    invariant irregular == judged[..at].sum(done => done?.clashes.size else 0)

    prove lexicon.language_pairs().get(at) == comparison.languages
    verdicts = judge_all(comparison, min_support, max_examples, stated)
    prove every clash in verdicts.clashes { is_unsettled(clash.subject, lexicon.groups, stated) }
    attested += verdicts.attested
    explained += verdicts.explained
    undecided += verdicts.undecided
    irregular += verdicts.clashes.size
    file_by_group(edit by_group, verdicts.clashes)
    spec at += 1
  })

  findings = blame_all(lexicon.groups, by_group)
  Review { findings, attested, explained, undecided, irregular, used_laws }
}

// This is for claims, which read a call that panics as none.
fn verdicts_between(
  lexicon: Lexicon,
  languages: Languages,
  min_support: MinSupport,
  max_examples: ExampleCount,
  stated: [Law],
) -> Verdicts? {
  judge_all(lexicon.compare(languages), min_support, max_examples, stated)
}
