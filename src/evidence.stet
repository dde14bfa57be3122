// Weighs each match against what the other groups show for the same two languages.
import ./contexts {
  Context, Scope, Side, anywhere, frame, in_word, narrowed, position, same_neighbors, shares,
}
import ./matches { Comparison, Correspondence, Match }

// How many other groups make a correspondence well attested.
pub type MinSupport = Int where it >= 1

pub type ExampleCount = Int where it >= 1

const no_matches = Set<Match>()

type Evidence { all: [Match], by_sounds: Map<Correspondence, List<Match>> }
  claim every one in @all {
    @by_sounds.get(one.correspondence()) is some(alike) and alike.has(one)
  }
  claim every sounds, alike in @by_sounds {
    every one in alike { @all.has(one) and one.correspondence() == sounds }
  }

// The witnesses, apart from the subject's own, that have its correspondence in a context. However
// many matches one of them has, it's here once.
spec fn Evidence.supporters(self, subject: Match, context: Context) -> SpecSet<Size> {
  SpecSet.of(@all.filter(other => supports(other, subject, context)).map(other => other.witness))
}

spec fn supports(other: Match, subject: Match, context: Context) -> Bool {
  other.witness != subject.witness
    and other.correspondence() == subject.correspondence()
    and shares(subject, other, context)
}

spec fn Evidence.is_attested_in_either(
  self,
  subject: Match,
  scope: Scope,
  min_support: Int,
) -> Bool {
  @supporters(subject, in_word(0, scope)).size() >= min_support
    or @supporters(subject, in_word(1, scope)).size() >= min_support
}

// The examples are real, each from a different witness and none from the subject's. In the context,
// they all give the anchor's sound the same counterpart, which isn't the subject's. None is
// ignored.
spec fn Evidence.are_against(
  self,
  examples: [Match],
  subject: Match,
  anchor: Side,
  context: Context,
  ignored: Set<Match>,
) -> Bool {
  examples.all_distinct(example => example.witness) and every example in examples {
    @all.has(example)
      and not ignored.has(example)
      and example.witness != subject.witness
      and shares(subject, example, context)
      and example.correspondence() == examples[0].correspondence()
      and example.halves[anchor].phone == subject.halves[anchor].phone
      and example.correspondence() != subject.correspondence()
  }
}

spec fn Evidence.is_fair(
  self,
  conflict: Conflict,
  subject: Match,
  ignored: Set<Match>,
  min_support: Int,
) -> Bool {
  conflict.support == @supporters(subject, conflict.context).size()
    and conflict.support < min_support
    and conflict.rival_support == conflict.examples.size
    and conflict.rival_support > min_support
    and @are_against(conflict.examples, subject, conflict.anchor, conflict.context, ignored)
}

// In the context, more witnesses than the minimum agree on another counterpart for the anchor's
// sound.
spec fn Evidence.has_rival(
  self,
  subject: Match,
  anchor: Side,
  context: Context,
  ignored: Set<Match>,
  min_support: Int,
) -> Bool {
  opaque
  subject.halves[anchor].phone is not none and any examples: List<Match> {
    examples.size > min_support and @are_against(examples, subject, anchor, context, ignored)
  }
}

// The subject is poorly supported in `scope`, and either of its sounds has a rival in `context`.
spec fn Evidence.breaks_pattern(
  self,
  subject: Match,
  scope: Scope,
  context: Context,
  ignored: Set<Match>,
  min_support: Int,
) -> Bool {
  not @is_attested_in_either(subject, scope, min_support)
    and (@has_rival(subject, 0, context, ignored, min_support)
      or @has_rival(subject, 1, context, ignored, min_support))
}

// All that's promised of a verdict.
spec fn Evidence.is_right(
  self,
  verdict: Verdict,
  subject: Match,
  ignored: Set<Match>,
  min_support: Int,
) -> Bool {
  if @is_attested_in_either(subject, frame, min_support) { return verdict is :attested }
  if verdict is :irregular(conflicts) {
    return conflicts.size > 0
      and every conflict in conflicts { @is_fair(conflict, subject, ignored, min_support) }
  }

  // A match that's rare in the whole list is flagged if there's a pattern against it anywhere. Nor
  // does support in other frames excuse it from a pattern between its very own neighbors.
  not @breaks_pattern(subject, anywhere, [anywhere; 2], ignored, min_support)
    and not @breaks_pattern(subject, frame, [same_neighbors; 2], ignored, min_support)
}

// In `context`, the sound in the `anchor` word regularly faces something else.
pub data Conflict {
  anchor: Side,
  context: Context,
  support: Size,          // How many other groups agree with the match in this context.
  rival_support: Size,    // How many show the regular correspondence there instead.
  examples: List<Match>,  // The regular correspondence, from a different group each time.
}

// There's a conflict, and each has examples, all from different groups and none from the subject's.
pub spec fn cite_other_groups(conflicts: [Conflict], subject: Match) -> Bool {
  conflicts.size > 0 and every conflict in conflicts {
    conflict.examples.size > 0
      and conflict.examples.all_distinct(example => example.group)
      and every example in conflict.examples { example.group != subject.group }
  }
}

// Keeps only the first few examples.
pub fn Conflict.with_examples(self, count: ExampleCount) -> Conflict {
  claim result == Conflict { ..self, examples: @examples[..min(count, @examples.size)] }

  Conflict { ..self, examples: @examples.first_items(count) }
}

pub type Verdict =
  | attested                   // It's well attested somewhere, and conflicts with nothing.
  | undecided                  // It's poorly supported, but there's no pattern for it to break.
  | irregular(List<Conflict>)  // There's a conflict for one anchor or for each.

pub data Ruling { subject: Match, verdict: Verdict }

// Rules on every match between two languages. One that conflicts with the evidence as a whole is
// doubtful, and is weighed again with no doubtful match as an example.
pub fn judge(comparison: Comparison, min_support: MinSupport) -> List<Ruling> {
  spec all = Evidence.new(comparison.matches)
  spec in_doubt = irregular_subjects(all.first_rulings(comparison.repeats, min_support))
  claim result.map(ruling => ruling.subject) == comparison.matches + comparison.repeats
  claim every ruling in result {
    all.is_right(ruling.verdict, ruling.subject, in_doubt, min_support)
  }

  // What's flagged is in doubt, so it's never an example.
  claim every ruling in result {
    if ruling.verdict is :irregular(conflicts) {
      in_doubt.has(ruling.subject) and cite_other_groups(conflicts, ruling.subject)
    }
  }

  evidence = Evidence.new(comparison.matches)
  first = evidence.first_rulings(comparison.repeats, min_support)
  doubtful = irregular_subjects(first)
  rulings = first.map(ruling => evidence.reconsider(ruling, doubtful, min_support))
  prove every ruling in rulings {
    if ruling.verdict is :irregular(conflicts) { cite_other_groups(conflicts, ruling.subject) }
  } by {
    other_witnesses_are_other_groups(evidence, ruling, doubtful, min_support, comparison)
  }

  rulings
}

fn Evidence.first_rulings(self, repeats: [Match], min_support: MinSupport) -> List<Ruling> {
  claim result.map(ruling => ruling.subject) == @all + repeats
  claim every ruling in result {
    @is_right(ruling.verdict, ruling.subject, no_matches, min_support)
  }

  (@all + repeats).map(subject => Ruling {
    subject,
    verdict: @weigh(subject, no_matches, min_support),
  })
}

fn irregular_subjects(rulings: [Ruling]) -> Set<Match> {
  claim every one: Match {
    result.has(one)
      == any ruling in rulings { ruling.subject == one and ruling.verdict is :irregular(_) }
  }

  Set.of(rulings.filter(ruling => ruling.verdict is :irregular(_)).map(ruling => ruling.subject))
}

fn Evidence.reconsider(
  self,
  first: Ruling,
  doubtful: Set<Match>,
  min_support: MinSupport,
) -> Ruling {
  claim result.subject == first.subject
  claim result.verdict is not :irregular(_) or first.verdict is :irregular(_)
  claim if @is_right(first.verdict, first.subject, no_matches, min_support) {
    @is_right(result.verdict, result.subject, doubtful, min_support)
  }

  if first.verdict is not :irregular(_) { return first }
  Ruling { subject: first.subject, verdict: @weigh(first.subject, doubtful, min_support) }
}

fn Evidence.new(found: [Match]) -> Evidence {
  claim result.all == found

  Evidence { all: found, by_sounds: found.group_by(one => one.correspondence()) }
}

// Returns a match from each witness that has one in the subject's context, apart from the subject's
// own. It stops once it has `enough`.
fn witnesses(
  candidates: [Match],
  subject: Match,
  context: Context,
  ignored: Set<Match>,
  enough: Int,
) -> Map<Size, Match> {
  claim every witness, one in result {
    one.witness == witness
      and witness != subject.witness
      and candidates.has(one)
      and not ignored.has(one)
      and shares(subject, one, context)
  }

  claim result.size <= max(enough, 0)
  claim result.size >= enough or every one in candidates {
    one.witness == subject.witness
      or not shares(subject, one, context)
      or ignored.has(one)
      or result.has(one.witness)
  }

  var found = Map<Size, Match>()
  for other in candidates {
    if found.size >= enough { break }
    if other.witness != subject.witness
        and shares(subject, other, context)
        and not ignored.has(other) {
      _ = found.get_or_insert(other.witness, other)
    }
  }

  found
}

// Counts the other groups that show the subject's correspondence in a context, up to `enough`.
fn Evidence.support(self, subject: Match, context: Context, enough: MinSupport) -> Size {
  claim result == min(enough, @supporters(subject, context).size())

  alike = @by_sounds.get(subject.correspondence()) else return 0
  found = witnesses(alike, subject, context, no_matches, enough)
  spec exact = @supporters(subject, context)
  proof pigeonhole(found.keys(), witness => witness, exact.keys())
  prove if found.size < enough { exact.size() <= found.size } by {
    prove every one in @all {
      not supports(one, subject, context) or found.has(one.witness)
    }

    prove every witness in exact.keys() { found.has(witness) }
    pigeonhole(exact.keys(), witness => witness, found.keys())
  }

  found.size
}

fn Evidence.attests(self, subject: Match, context: Context, min_support: MinSupport) -> Bool {
  @support(subject, context, min_support) >= min_support
}

fn Evidence.attests_in_either(self, subject: Match, scope: Scope, min_support: MinSupport) -> Bool {
  claim result == @is_attested_in_either(subject, scope, min_support)
  claim if result { @is_attested_in_either(subject, anywhere, min_support) }

  proof narrower_has_no_more_support(self, subject, in_word(0, scope), in_word(0, anywhere))
  proof narrower_has_no_more_support(self, subject, in_word(1, scope), in_word(1, anywhere))
  @attests(subject, in_word(0, scope), min_support)
    or @attests(subject, in_word(1, scope), min_support)
}

// The `ignored` matches are still support, but aren't examples.
fn Evidence.weigh(self, subject: Match, ignored: Set<Match>, min_support: MinSupport) -> Verdict {
  claim @is_right(result, subject, ignored, min_support)

  if @attests_in_either(subject, frame, min_support) { return :attested }

  within = @attesting_context(subject, min_support)
  var conflicts = List<Conflict>()
  for anchor in 0..2 {
    if @conflict(subject, anchor, within, ignored, min_support) is some(found) {
      conflicts.push(found)
    }
  }

  if not conflicts.is_empty() { return :irregular(conflicts) }
  if @attests_in_either(subject, anywhere, min_support) { :attested } else { :undecided }
}

// Where the subject's well-attested conditions overlap. Any of them may be what explains it, so
// only examples that meet them all can tell against it.
fn Evidence.attesting_context(self, subject: Match, min_support: MinSupport) -> Context {
  claim if not @is_attested_in_either(subject, anywhere, min_support) { result == [anywhere; 2] }

  var overlap: Context = [anywhere; 2]
  for side in 0..2 {
    for scope in contexts.conditions {
      proof narrower_has_no_more_support(self, subject, in_word(side, scope), in_word(0, anywhere))
      if @attests(subject, in_word(side, scope), min_support) {
        overlap = narrowed(overlap, side, scope)
      }
    }
  }

  overlap
}

// Looks for a regular counterpart of the anchor's sound, in wider and wider scopes for as long as
// the subject is poorly supported in them.
fn Evidence.conflict(
  self,
  subject: Match,
  anchor: Side,
  within: Context,
  ignored: Set<Match>,
  min_support: MinSupport,
) -> Conflict? {
  claim if result is some(found) { @is_fair(found, subject, ignored, min_support) }
  claim if not @is_attested_in_either(subject, anywhere, min_support)
      and @has_rival(subject, anchor, within, ignored, min_support) {
    result is not none
  }

  claim if not @is_attested_in_either(subject, frame, min_support)
      and @has_rival(subject, anchor, [same_neighbors; 2], ignored, min_support) {
    result is not none
  }

  // Nothing records where both words have a gap, so a gap has no regular counterpart.
  if subject.halves[anchor].phone is none { return none }
  for scope in [frame, position, anywhere] {
    if @attests_in_either(subject, scope, min_support) { return none }
    context = narrowed(within, anchor, scope)

    // With one more than the minimum, each example is well attested by the rest.
    examples = @strongest_rival(subject, anchor, context, ignored)
    if examples.size > min_support {
      proof narrower_has_no_more_support(self, subject, context, in_word(anchor, scope))
      support = @support(subject, context, min_support)
      return Conflict { anchor, context, support, rival_support: examples.size, examples }
    }
  }

  none
}

// Returns the witnesses for the commonest other counterpart of the anchor's sound, if any.
fn Evidence.strongest_rival(
  self,
  subject: Match,
  anchor: Side,
  context: Context,
  ignored: Set<Match>,
) -> List<Match> {
  claim @are_against(result, subject, anchor, context, ignored)
  claim every examples: List<Match> {
    if @are_against(examples, subject, anchor, context, ignored) { examples.size <= result.size }
  }

  var strongest = List<Match>()
  for sounds, candidates in @by_sounds {
    invariant @are_against(strongest, subject, anchor, context, ignored)
    invariant every examples: List<Match> {
      if @are_against(examples, subject, anchor, context, ignored)
          and examples.size > strongest.size {
        _rest.has(examples[0].correspondence())
      }
    }

    prove every examples: List<Match> {
      if @are_against(examples, subject, anchor, context, ignored)
          and examples.size > 0
          and examples[0].correspondence() == sounds {
        examples.size <= candidates.size and is_rival(candidates[0], subject, anchor)
      }
    } by {
      pigeonhole(examples, one => one, candidates)
    }

    if candidates.size <= strongest.size or not is_rival(candidates[0], subject, anchor) {
      continue
    }

    found = witnesses(candidates, subject, context, ignored, candidates.size)
    prove every examples: List<Match> {
      if @are_against(examples, subject, anchor, context, ignored)
          and examples.size > 0
          and examples[0].correspondence() == sounds
          and found.size < candidates.size {
        examples.size <= found.size
      }
    } by {
      pigeonhole(examples, one => one.witness, found.keys())
    }

    if found.size > strongest.size { strongest = found.values() }
  }

  strongest
}

fn is_rival(other: Match, subject: Match, anchor: Side) -> Bool {
  other.halves[anchor].phone == subject.halves[anchor].phone
    and other.halves[1 - anchor].phone != subject.halves[1 - anchor].phone
}

proof fn narrower_has_no_more_support(
  evidence: Evidence,
  subject: Match,
  narrow: Context,
  wide: Context,
) {
  require every other in evidence.all {
    not shares(subject, other, narrow) or shares(subject, other, wide)
  }

  claim evidence.supporters(subject, narrow).size() <= evidence.supporters(subject, wide).size()

  pigeonhole(
    evidence.supporters(subject, narrow).keys(),
    witness => witness,
    evidence.supporters(subject, wide).keys(),
  )
}

proof fn other_witnesses_are_other_groups(
  evidence: Evidence,
  ruling: Ruling,
  ignored: Set<Match>,
  min_support: MinSupport,
  comparison: Comparison,
) {
  require evidence.all == comparison.matches
  require (comparison.matches + comparison.repeats).has(ruling.subject)
  require evidence.is_right(ruling.verdict, ruling.subject, ignored, min_support)
  claim if ruling.verdict is :irregular(conflicts) { cite_other_groups(conflicts, ruling.subject) }

  // A group has one witness, so an example with another witness isn't from the subject's group.
  prove every a in evidence.all {
    a.group != ruling.subject.group or a.witness == ruling.subject.witness
  }

  // For the same reason, no two examples are from one group.
  prove every a in evidence.all {
    every b in evidence.all { a.group != b.group or a.witness == b.witness }
  }
}
