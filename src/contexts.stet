// Where in a word a match stands. A context is always that of some match, and says how closely
// another match's neighbors have to resemble that one's.
import ./matches { Half, Match }
import ./sounds { Inventory, Phone }

// How much is asked of a neighbor, from least to most. `presence` asks only whether there is one,
// which gives the position in the word.
pub type Detail = nothing | presence | class | sound

// A context within one word.
pub data Scope { before: Detail, after: Detail }

// A scope for each of the two words.
pub type Context = [Scope; 2]

pub const anywhere = Scope { before: :nothing, after: :nothing }
pub const position = Scope { before: :presence, after: :presence }

// The position together with the classes of both neighbors.
pub const frame = Scope { before: :class, after: :class }

pub const same_neighbors = Scope { before: :sound, after: :sound }

// The scopes short of a frame that a sound change may depend on.
pub const conditions: [Scope; 5] = [
  Scope { before: :sound, after: :nothing },
  Scope { before: :nothing, after: :sound },
  Scope { before: :class, after: :nothing },
  Scope { before: :nothing, after: :class },
  position,
]

// Which of a match's two words.
pub type Side = Int where 0 <= it <= 1

// A context that asks nothing of the other word.
pub fn in_word(side: Side, scope: Scope) -> Context {
  if side == 0 { [scope, anywhere] } else { [anywhere, scope] }
}

// The part of `context` that's also in `scope`, in the word on `side`.
pub fn narrowed(context: Context, side: Side, scope: Scope) -> Context {
  var both = context
  both[side] = Scope {
    before: stricter(context[side].before, scope.before),
    after: stricter(context[side].after, scope.after),
  }

  both
}

fn stricter(a: Detail, b: Detail) -> Detail {
  if Int(a) >= Int(b) { a } else { b }
}

pub fn shares(subject: Match, other: Match, context: Context) -> Bool {
  context[0].joins(subject.halves[0], other.halves[0])
    and context[1].joins(subject.halves[1], other.halves[1])
}

// An edge of the word has no class, so this covers the position too.
pub proof fn a_frame_is_the_neighbors_classes(a: Match, b: Match, side: Side) {
  claim shares(a, b, in_word(side, frame))
    == (a.halves[side].before?.class == b.halves[side].before?.class
      and a.halves[side].after?.class == b.halves[side].after?.class)
}

// These are the meanings of "initial", "final" and "medial". A stem of one sound has the first two.
pub proof fn a_position_is_as_it_is_printed(a: Match, b: Match, side: Side) {
  spec own = a.halves[side]
  spec other = b.halves[side]
  claim shares(a, b, in_word(side, position)) == match (own.before, own.after) {
    (none, none) => other.before is none and other.after is none
    (none, some(_)) => other.before is none
    (some(_), none) => other.after is none
    (some(_), some(_)) => other.before is not none and other.after is not none
  }
}

pub proof fn anywhere_is_the_whole_list(a: Match, b: Match, side: Side) {
  claim shares(a, b, in_word(side, anywhere)) and shares(a, b, [anywhere; 2])
}

pub proof fn same_neighbors_are_the_same_sounds(a: Match, b: Match) {
  claim shares(a, b, [same_neighbors; 2]) == every side in 0..2 {
    a.halves[side].before == b.halves[side].before and a.halves[side].after == b.halves[side].after
  }
}

// True if `b` is in the setting that this scope describes for `a`.
fn Scope.joins(self, a: Half, b: Half) -> Bool {
  // A bare "initial" or "final" asks nothing of the other side, so a stem of one sound is in both.
  is_just_initial = @after == :presence and a.before is none and a.after is not none
  is_just_final = @before == :presence and a.after is none and a.before is not none
  (is_just_final or @before.joins(a.before, b.before))
    and (is_just_initial or @after.joins(a.after, b.after))
}

fn Detail.joins(self, a: Phone?, b: Phone?) -> Bool {
  match self {
    :nothing => true
    :presence => (a is none) == (b is none)
    :class => a?.class == b?.class
    :sound => a == b
  }
}

// Returns words such as "initial, before [vowel]".
pub fn Scope.describe(self, half: Half, inventory: Inventory) -> Text {
  is_initial = @before != :nothing and half.before is none
  is_final = @after != :nothing and half.after is none
  var parts = List<Text>()
  if is_initial { parts.push("initial") }
  if is_final { parts.push("final") }
  if parts.is_empty() and @before != :nothing and @after != :nothing { parts.push("medial") }
  if @before.label(half.before, inventory) is some(label) { parts.push("after {label}") }
  if @after.label(half.after, inventory) is some(label) { parts.push("before {label}") }
  if parts.is_empty() { "anywhere" } else { parts.join(", ") }
}

fn Detail.label(self, neighbor: Phone?, inventory: Inventory) -> Text? {
  match self {
    :nothing | :presence => none
    :class => inventory.class_label(try neighbor)
    :sound => inventory.label(try neighbor)
  }
}
