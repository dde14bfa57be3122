// The three parts between bars, or why the word is refused.
fn reading(written: Str) -> Text {
  parts = read_word(written, 1) catch e { return e.message }
  "{parts.prefix.join(" ")}|{parts.stem.join(" ")}|{parts.suffix.join(" ")}"
}

test reading {
  "m a t e"                => "|m a t e|"
  "( f a ʔ a ) m a t e"    => "( f a ʔ a )|m a t e|"
  "t a ŋ i ( h i a )"      => "|t a ŋ i|( h i a )"
  " (\ta\u{a0})  p ( i ) " => "( a )|p|( i )"
  "(h) (a a) ()"           => "|(h) (a a) ()|"
  "( (h) ) (\u{303}"       => "( (h) )|(\u{303}|"
  "p i ( t a"              => "a ( or ) has no partner"
  "(m u ) p"               => "a ( or ) has no partner"
  ") p ("                  => "a ( or ) has no partner"
  "( m p ( t )"            => "a ( or ) has no partner"
  "( m ( u ) ) p"          => "one pair of ( and ) is inside another"
  "( ) p"                  => "an affix has no sounds"
  "p ( )"                  => "an affix has no sounds"
  "( p a )"                => "the word has no stem"
  "( p ) ( a )"            => "the word has no stem"
  "( p ) ( a ) ( t )"      => "the word has no stem"
  "f ( u m ) a"            => "an affix is in the middle of the stem"
  "( a ) f ( u ) ( m ) a"  => "an affix is in the middle of the stem"
  "( m ) ( u ) p"          => "two affixes are on one side of the stem"
  "( a ) p ( m ) ( u )"    => "two affixes are on one side of the stem"
  "( - ) p"                => "\"-\" marks a gap, and can't be a sound"
  "p ( \u{1b} )"           => "a sound has a control character"
}

test "of all the words of up to eight marks and sounds, just those of four shapes are taken" {
  for size in 1..=8 {
    for code in 0..3.pow(size) {
      word = List.filled_by(size, at => ["(", ")", "a"][code / 3.pow(at) % 3])
      var shape = copy word
      shape.dedup()
      is_valid = shape.join("") is "a" | "(a)a" | "a(a)" | "(a)a(a)"
        and shape.count(each => each != "a") == word.count(each => each != "a")
      expect reading(word.join(" ")).has('|') == is_valid
    }
  }
}
