import ./helpers
import ./known

// The groups in which a law covers a match. In the last two, B has a gap beside its f.
fn covered(law: Str) -> List<Size> {
  groups: List<Text> = ["p|f", "p a|f e", "a p|a f", "a p i|a f i", "s p a|f a", "a s p a|a f a"]
  comparison = helpers.comparisons(groups)[0]
  stated = known.read("law {law}", helpers.list_of(groups)).laws
  between = LawsBetween.new(stated, comparison.languages)
  comparison.matches.filter(one => between.cover(one)).map(one => one.group).sorted()
}

test covered {
  "B f ~ A p"                          => [0, 1, 2, 3, 4, 5]
  "A f ~ B p"                          => []
  "A p ~ B f (anywhere)"               => [0, 1, 2, 3, 4, 5]
  "A p ~ B f (initial)"                => [0, 1, 4]
  "A p ~ B f (A initial)"              => [0, 1]
  "A p ~ B f (final)"                  => [0, 2]
  "A p ~ B f (initial, final)"         => [0]
  "A p ~ B f (B medial)"               => [3, 5]
  "A p ~ B f (after a)"                => [2, 3, 5]
  "A p ~ B f (A after [vowel])"        => [2, 3]
  "A p ~ B f (before [vowel])"         => [1, 3, 4, 5]
  "A p ~ B f (before a, before e)"     => []
  "A p ~ B f (before a; before e)"     => [1]
  "A p ~ B f (B before a; A before e)" => []
  "A p ~ B f (before q)"               => []
  "A s ~ B - (B initial, before f)"    => [4]
}
