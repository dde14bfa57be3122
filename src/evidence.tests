import ./helpers { p_to_f }

// Lists the irregular matches between A and B, as "GROUP:COLUMN".
fn flagged(groups: [Text], min_support: MinSupport = 2) -> List<Text> {
  var flags = List<Text>()
  for comparison in helpers.comparisons(groups) {
    for Ruling { subject, verdict } in judge(comparison, min_support) {
      if verdict is :irregular(_) { flags.push("{subject.group}:{subject.column}") }
    }
  }

  flags.sorted()
}

const t_to_th: List<Text> = ["t a|θ a", "t e|θ e", "t i|θ i", "t u|θ u"]

test "a match that breaks a regular pattern is flagged" {
  expect flagged(p_to_f).is_empty()
  expect flagged(p_to_f + ["p o|p o"]) == ["3:0"]
  expect flagged(p_to_f + ["p o|o"]) == ["3:0"]
  expect flagged(p_to_f + ["k o|f o"]) == ["3:0"]
}

test "it takes one more example than the minimum support to make a pattern" {
  expect flagged(p_to_f[..2] + ["p o|p o"]).is_empty()
  expect flagged(p_to_f[..2] + ["p o|p o"], 1) == ["2:0"]
  expect flagged(p_to_f + ["p o|p o"], 3).is_empty()
}

test "two odd matches of one kind are flagged, and three attest each other" {
  expect flagged(p_to_f + ["p o|p o", "p u|p u"]) == ["3:0", "4:0"]
  expect flagged(p_to_f + ["p o|p o", "p u|p u", "p o n|p o n"]).is_empty()
}

test "a group isn't support or an example for itself" {
  expect flagged(p_to_f + ["p o p o p o|p o p o p o"]) == ["3:0", "3:2", "3:4"]
  expect flagged(["p a|f a", "p e|f e", "p o p o|f o p o"]).is_empty()
}

test "copies of a group neither excuse it nor make a pattern" {
  expect flagged(p_to_f + ["p o|p o", "p o|p o", "p o|p o"]) == ["3:0", "4:0", "5:0"]
  expect flagged(["p a|f a", "p a|f a", "p a|f a", "p o|p o"]).is_empty()
}

test "several words in one language don't make their group count twice, and nor does a copy" {
  doublets = "p o/p u|p o"
  expect flagged(p_to_f + [doublets, "p o n|p o n"]) == ["3:0", "3:0", "4:0"]
  expect flagged(p_to_f + [doublets, "p o n|p o n", each(doublets, "p o|p o", "p u|p o")])
    .has("4:0")
  expect flagged(["p a/p e|f a/f e", "p i|f i", "p o|p o"]).is_empty()
}

const p_kept: List<Text> = ["p o|p o", "p u|p u"]
const both_kept = "p o/p u|p o/p u"

test "a group that repeats word pairs from two others joins them, so they lose support" {
  expect flagged(p_to_f + p_kept + ["p o n|p o n", both_kept])
    == ["3:0", "4:0", "5:0", "6:0", "6:0", "6:0", "6:0"]
  expect flagged(p_to_f + p_kept + ["p o n|p o n", "p o/p u/p u s|p o/p u/p u s"]).has("5:0")
  expect flagged(p_to_f + ["p o|p o", "p a/p e|f a/f e"]).is_empty()
}

test "so it does if it's smaller than they are" {
  larger: List<Text> = ["p o/p o l/p o r|p o/p o m", "p u/p u l/p u r|p u/p u m"]
  expect flagged(p_to_f + larger + ["p o n|p o n"]).is_empty()
  expect flagged(p_to_f + larger + ["p o n|p o n", both_kept]).has("5:0")
}

test "it adds no support to them, and all of its pairs are checked" {
  expect flagged(p_to_f + p_kept + [both_kept]) == ["3:0", "4:0", "5:0", "5:0", "5:0", "5:0"]
  expect flagged(["p a|f a", "p e|f e", "p o|p o", "p a/p e|f a/f e"]).is_empty()
}

test "its crosswise pairs are evidence only if it goes before the groups that it repeats" {
  others: List<Text> = ["p a|f a", "p e|f e", "p o|p o", "p i/k u|b i/f u"]
  expect flagged(others + ["p i|b i", "k u|f u"]).has("2:0")
  expect not flagged(others + ["p i/m/n/s|b i", "k u/m/n/s|f u"]).has("2:0")
}

test "its new words are still evidence" {
  expect flagged(p_to_f[..2] + ["p o|p o", "m|m", "s|s", "m/s/p i|m/s/f i"]).has("2:0")
}

test "t stays after s, which doesn't excuse it at the start of a word" {
  after_s: List<Text> = ["s t a|s t a", "s t e|s t e", "s t i|s t i"]
  expect flagged(t_to_th + after_s).is_empty()
  expect flagged(t_to_th + after_s + ["t o|t o"]) == ["7:0"]
}

test "one neighbor can explain a match whose frame is rare" {
  expect flagged(t_to_th + ["s t a|s t a", "s t r e|s t r e", "i s t|i s t"]).is_empty()

  plain: List<Text> = ["k a|k a", "k o|k o", "k u|k u"]
  expect flagged(plain + ["k i|tʃ i", "a k i|a tʃ i", "a n k i|a n tʃ i"]).is_empty()
}

test "so can a neighbor that only one of the words still has" {
  plain: List<Text> = ["k a|k a", "k o|k o", "k u|k u"]
  expect flagged(plain + ["k r a|g a", "a k r o|a g o", "a n k r u|a n g u"]).is_empty()
}

test "so can the position alone" {
  expect flagged(p_to_f + ["a p o|a b o", "m p r|m b r", "l p s|l b s"]).is_empty()
}

test "a t between vowels is flagged, though t is regular before those vowels" {
  softened: List<Text> = ["a t o|a d o", "e t o|e d o", "i t o|i d o"]
  kept: List<Text> = ["a n t o|a n t o", "e n t o|e n t o", "i n t o|i n t o"]
  expect flagged(softened + kept).is_empty()
  expect flagged(softened + kept + ["u t o|u t o"]) == ["6:1"]
}

test "a match that's usual in its position is only flagged by examples from its own frame" {
  softened: List<Text> = ["a t a|a d a", "e t a|e d a", "i t a|i d a"]
  kept: List<Text> = ["a n t o|a n t o", "e n t o|e n t o", "i n t o|i n t o"]
  expect flagged(softened + kept + ["o s t a|o s t a"]).is_empty()
}

test "a frame with no pattern of its own falls back on the position, and then on the whole list" {
  after_s: List<Text> = ["s t a|s t a", "s t e|s t e", "s t i|s t i"]
  expect flagged(t_to_th + after_s + ["t r o|t r o"]) == ["7:0"]
  expect flagged(p_to_f + ["o p|o g"]) == ["3:1"]
}
