// Judges every match in the list, and works out which entries the irregular ones point at.
import ./alignment { AlignedGroup }
import ./evidence { Conflict, ExampleCount, Evidence, MinSupport }
import ./matches { Lexicon, Match }

// An irregular match.
pub data Clash { subject: Match, conflicts: List<Conflict> }

pub table Cause | label: Str {
  typing_error  | "typing error"
  borrowing     | "borrowing"
}

// `suspects` has one entry of the group, or two if the evidence can't tell which is at fault.
pub data Finding { group: Size, suspects: List<Size>, clashes: List<Clash> }

// The findings with the most clashes come first.
pub data Review { findings: List<Finding>, attested: Int, undecided: Int, irregular: Int }

pub fn review(
  groups: [AlignedGroup],
  min_support: MinSupport,
  max_examples: ExampleCount,
) -> Review {
  var by_group = List.filled(groups.size, List<Clash>()), attested = 0, undecided = 0
  lexicon = Lexicon.new(groups)
  for languages in lexicon.language_pairs() {
    comparison = lexicon.compare(languages)
    others = Evidence.new(comparison.matches)
    for subject in comparison.matches + comparison.repeats {
      match others.judge(subject, min_support) {
        :attested => attested += 1
        :undecided => undecided += 1
        :irregular(conflicts) => by_group[subject.group].push(Clash {
          subject,
          conflicts: conflicts.map(conflict => conflict.with_examples(max_examples)),
        })
      }
    }
  }

  irregular = by_group.sum(clashes => clashes.size)
  var findings = List<Finding>()
  for group, clashes in by_group { findings.append(blame(group, clashes)) }
  findings.sort_by(finding => -finding.clashes.size)
  Review { findings, attested, undecided, irregular }
}

// Gathers one group's clashes by the entries that they point at.
fn blame(group: Size, clashes: [Clash]) -> List<Finding> {
  var shares = List<Finding>()
  for _, in_column in clashes.group_by(clash => clash.subject.column) {
    shares.append(blame_column(group, in_column))
  }

  // Of two suspects, one that's at fault in another column is taken to be at fault here too.
  by_suspects = shares.group_by(share => {
    known = share.suspects.first_where(entry => shares.any(other => other.suspects == [entry]))
    if known is some(entry) { [entry].list() } else { share.suspects }
  })

  by_suspects.map((suspects, own) => {
    Finding { group, suspects, clashes: own.flat_map(share => share.clashes) }
  })
}

// A clash is between two entries, and doesn't say which is wrong. So this repeatedly blames the
// entry that's in the most clashes, until none is left.
fn blame_column(group: Size, clashes: [Clash]) -> List<Finding> {
  var findings = List<Finding>(), left = clashes.list()
  while not left.is_empty() {
    var counts = Map<Size, Int>()
    for clash in left {
      for half in clash.subject.halves { counts.increment(half.entry) }
    }

    worst = counts.keys().max_by(entry => counts[entry]) else panic("a clash has entries")
    own = left.filter(clash => clash.involves(worst))
    left.retain(clash => not clash.involves(worst))

    // If there's just one, its other entry explains it just as well.
    suspects = counts.keys().filter(entry => own.all(clash => clash.involves(entry)))
    findings.push(Finding { group, suspects: suspects.sorted(), clashes: own })
  }

  findings
}

fn Clash.involves(self, entry: Size) -> Bool { @subject.halves.any(half => half.entry == entry) }

// The columns that have a clash, from left to right.
pub fn Finding.columns(self) -> List<Size> {
  Set.of(@clashes.map(clash => clash.subject.column)).keys().sorted()
}

// This is only a hint. A slip of the finger changes one sound to anything at all, while a borrowed
// word tends to keep the lender's sounds, or to be wrong in several places.
pub fn Finding.cause(self) -> Cause {
  pairs = @clashes.map(clash => clash.subject.correspondence())
  keeps_a_sound = pairs.any(((first, second)) => first == second)

  // A vowel that's typed for a consonant, or the reverse, is aligned as a gap in each word.
  is_one_place = match @columns()[..] {
    [_] => true
    [left, right] =>
      right == left + 1 and pairs.all(((first, second)) => first is none or second is none)
    else => false
  }

  if is_one_place and not keeps_a_sound { :typing_error } else { :borrowing }
}
