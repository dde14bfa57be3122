// Tallies the verdicts on two languages' matches, once the laws have explained what they can.
import ./evidence { Conflict, ExampleCount, MinSupport, Ruling, cite_other_groups }
import ./laws { Law, LawsBetween, is_covered }
import ./matches { Comparison, Languages, Match }

// An irregular match.
pub type Clash { pub readonly subject: Match, pub readonly conflicts: List<Conflict> }
  // It always has examples to show, each from a different group and none from its own.
  claim cite_other_groups(@conflicts, @subject)

fn Clash.new(subject: Match, conflicts: [Conflict], max_examples: ExampleCount) -> Clash {
  proved require cite_other_groups(conflicts, subject)

  Clash { subject, conflicts: conflicts.map(conflict => conflict.with_examples(max_examples)) }
}

// What became of the matches between two languages.
pub data Verdicts { clashes: List<Clash>, attested: Int, explained: Int, undecided: Int }

pub fn judge_all(
  comparison: Comparison,
  min_support: MinSupport,
  max_examples: ExampleCount,
  stated: [Law],
) -> Verdicts {
  claim result.sum_up(
    evidence.judge(comparison, min_support),
    max_examples,
    stated,
    comparison.languages,
  )

  // Only the comparison's own matches are flagged, and none that the linguist has settled.
  claim every clash in result.clashes {
    (comparison.matches + comparison.repeats).has(clash.subject)
      and not is_covered(stated, clash.subject, comparison.languages)
  }

  // A match that's flagged is never shown as a regular example.
  claim every clash in result.clashes {
    every conflict in clash.conflicts {
      every other in result.clashes { not conflict.examples.has(other.subject) }
    }
  }

  // The evidence is weighed without the laws, so that they change no support and no example.
  between = LawsBetween.new(stated, comparison.languages)
  Verdicts.new(evidence.judge(comparison, min_support), max_examples, between)
}

// A covered match that isn't well attested is explained. Any other keeps its verdict.
spec fn Verdicts.sum_up(
  self,
  rulings: [Ruling],
  max_examples: ExampleCount,
  stated: [Law],
  languages: Languages,
) -> Bool {
  @attested == rulings.count(ruling => ruling.verdict is :attested)
    and @explained == rulings.count(ruling => {
      ruling.verdict is not :attested and is_covered(stated, ruling.subject, languages)
    })
    and @undecided == rulings.count(ruling => {
      ruling.verdict is :undecided and not is_covered(stated, ruling.subject, languages)
    })
    and @clashes.map(clash => clash.subject)
      == rulings
        .filter(ruling => {
          ruling.verdict is :irregular(_) and not is_covered(stated, ruling.subject, languages)
        })
        .map(ruling => ruling.subject)
    and every clash in @clashes {
      any ruling in rulings { clash.is_from(ruling, max_examples) }
    }
}

spec fn Clash.is_from(self, ruling: Ruling, max_examples: ExampleCount) -> Bool {
  @subject == ruling.subject
    and ruling.verdict is :irregular(conflicts)
    and @conflicts == conflicts.map(conflict => conflict.with_examples(max_examples))
}

fn Verdicts.new(rulings: [Ruling], max_examples: ExampleCount, between: LawsBetween) -> Verdicts {
  proved require every ruling in rulings {
    if ruling.verdict is :irregular(conflicts) { cite_other_groups(conflicts, ruling.subject) }
  }

  claim result.sum_up(rulings, max_examples, between.laws, between.languages)

  var verdicts = Verdicts { clashes: [], attested: 0, explained: 0, undecided: 0 }
  for at, ruling in rulings {
    invariant verdicts.sum_up(rulings[..at], max_examples, between.laws, between.languages)

    match ruling.verdict {
      :attested => verdicts.attested += 1
      _ if between.cover(ruling.subject) => verdicts.explained += 1
      :undecided => verdicts.undecided += 1
      :irregular(conflicts) =>
        verdicts.clashes.push(Clash.new(ruling.subject, conflicts, max_examples))
    }
  }

  verdicts
}
