import server/scenarios { CommandResult }
import ./helpers { classes, header, p_to_f_rows, run_knowing, run_on, with_tool }

// The three parts between bars, or why the word is refused.
fn reading(written: Str) -> Text {
  parts = read_word(written, 1) catch e { return e.message }
  "{parts.prefix.join(" ")}|{parts.stem.join(" ")}|{parts.suffix.join(" ")}"
}

test reading {
  "m a t e"                => "|m a t e|"
  "( f a ʔ a ) m a t e"    => "( f a ʔ a )|m a t e|"
  "t a ŋ i ( h i a )"      => "|t a ŋ i|( h i a )"
  " (\ta\u{a0})  p ( i ) " => "( a )|p|( i )"
  "(h) (a a) ()"           => "|(h) (a a) ()|"
  "( (h) ) (\u{303}"       => "( (h) )|(\u{303}|"
  "p i ( t a"              => "a ( or ) has no partner"
  "(m u ) p"               => "a ( or ) has no partner"
  ") p ("                  => "a ( or ) has no partner"
  "( m p ( t )"            => "a ( or ) has no partner"
  "( m ( u ) ) p"          => "one pair of ( and ) is inside another"
  "( ) p"                  => "an affix has no sounds"
  "p ( )"                  => "an affix has no sounds"
  "( p a )"                => "the word has no stem"
  "( p ) ( a )"            => "the word has no stem"
  "( p ) ( a ) ( t )"      => "the word has no stem"
  "f ( u m ) a"            => "an affix is in the middle of the stem"
  "( a ) f ( u ) ( m ) a"  => "an affix is in the middle of the stem"
  "( m ) ( u ) p"          => "two affixes are on one side of the stem"
  "( a ) p ( m ) ( u )"    => "two affixes are on one side of the stem"
  "( - ) p"                => "\"-\" marks a gap, and can't be a sound"
  "p ( \u{1b} )"           => "a sound has a control character"
}

test "of all the words of up to eight marks and sounds, just those of four shapes are taken" {
  for size in 1..=8 {
    for code in 0..3.pow(size) {
      word = List.filled_by(size, at => ["(", ")", "a"][code / 3.pow(at) % 3])
      var shape = copy word
      shape.dedup()
      is_valid = shape.join("") is "a" | "(a)a" | "a(a)" | "(a)a(a)"
        and shape.count(each => each != "a") == word.count(each => each != "a")
      expect reading(word.join(" ")).has('|') == is_valid
    }
  }
}

test "a stem's edges are initial and final" with scenarios {
  rows = "one,A,( m u ) p a\none,B,f a ( t i )\n"
  with_tool(classes, () => {
    expect run_on("count", header + rows) == CommandResult {
      stdout: """
        A ~ B
          a ~ a in 1 group
            A  1  final, after [labial]
            B  1  final, after [labial]
          p ~ f in 1 group
            A  1  initial, before [vowel]
            B  1  initial, before [vowel]


        """,
    }
  })
}

test "groups are linked by their stems" with scenarios {
  rows = "one,A,p a\none,B,f a\ntwo,A,p a ( n i )\ntwo,B,( m u ) f a ( t i )\n"
    + "three,A,( m u ) p i\nthree,B,f i\n"
  with_tool(classes, () => {
    expect run_on("count", header + rows) == CommandResult {
      stdout: """
        A ~ B
          p ~ f in 2 groups
            A  2  initial, before [vowel]
            B  2  initial, before [vowel]
          a ~ a in 1 group
            A  1  final, after [labial]
            B  1  final, after [labial]
          i ~ i in 1 group
            A  1  final, after [labial]
            B  1  final, after [labial]


        """,
    }
  })
}

test "an ending isn't flagged as lost sounds" with scenarios {
  rows = "one,A,p a t a\none,B,f a t a\ntwo,A,p a n a\ntwo,B,f a n a\n"
    + "three,A,p a m a\nthree,B,f a m a\nfour,A,p a d a\nfour,B,f a d a ( t a )\n"
  with_tool(classes, () => {
    expect run_on("check", header + rows) == CommandResult {
      stdout: """
        0 findings in 4 groups. Sound matches: 12 well attested, 0 irregular, 4 with too little evidence to judge.

        """,
    }
  })
}

test "stems are support and examples" with scenarios {
  rows = "one,A,p a\none,B,f a\ntwo,A,( m u ) p e\ntwo,B,f e\n"
    + "three,A,p i\nthree,B,( t a ) f i ( n a )\nfour,A,p o\nfour,B,b o\n"
  with_tool(classes, () => {
    expect run_on("check --examples 1", header + rows) == CommandResult {
      exit_code: 1,
      stdout: """
        four: possible typing error in A (line 8) or B (line 9)
          A  [p]  o   (line 8)
          B  [b]  o   (line 9)
          A p ~ B b (A initial, before [vowel])
            is in 0 other groups, against 3 with p ~ f:
              one  [p] a  ~  [f] a

        1 finding in 4 groups. Sound matches: 3 well attested, 1 irregular, 4 with too little evidence to judge.

        """,
    }
  })
}

test "a spelling with parentheses in it is a sound" with scenarios {
  rows = "one,A,p a (h)\none,B,f a\n"
  with_tool(classes, () => {
    expect run_on("align", header + rows) == CommandResult {
      stdout: """
        one
          A  p  a  (h)   (line 2)
          B  f  a  -     (line 3)

        """,
      stderr: "soundmatch: words:2: warning: (h) is in no class\n",
    }
  })
}

test "the first line with a bad mark stops the run" with scenarios {
  command = each("align", "check", "count")
  with_tool(classes, () => {
    expect run_on(command, "{header}one,A,p a\none,B,f ( u m ) a\ntwo,A,p i ( t a\n")
      == CommandResult {
        exit_code: 2,
        stderr: "soundmatch: words:3: an affix is in the middle of the stem\n",
      }

    expect run_on(command, "{header}one,A,( p a )\none,B,f a\n")
      == CommandResult { exit_code: 2, stderr: "soundmatch: words:2: the word has no stem\n" }
  })
}

test "align shows each affix beside its stem, with no gap and no warning" with scenarios {
  rows = "1,A,( f a ʔ a ) m a t e\n1,B,m a t ( e\u{301} )\n1,B,m a t\n1,B,m a t (  \u{e9} )\n"
    + "2,A,p a\n2,B,f a\n"
  with_tool(classes, () => {
    expect run_on("align", header + rows) == CommandResult {
      stdout: """
        1
          A  ( f a ʔ a )  m  a  t  e          (line 2)
          B               m  a  t  -  ( e\u{301} )   (lines 3, 5)
          B               m  a  t  -          (line 4)

        2
          A  p  a   (line 6)
          B  f  a   (line 7)

        """,
    }
  })
}

test "a finding blames a stem once, and shows it with each of its affixes" with scenarios {
  rows = "1,A,( m u ) p a\n1,B,f a\n2,A,p e\n2,B,f e\n3,A,p i\n3,B,f i\n"
    + "4,A,p o\n4,B,( m u ) b o\n4,B,b o ( t i )\n"
  with_tool(classes, () => {
    expect run_on("check --examples 1", header + rows).stdout == """
      4: possible typing error in A (line 8) or B (lines 9, 10)
        A           [p]  o            (line 8)
        B  ( m u )  [b]  o            (line 9)
        B           [b]  o  ( t i )   (line 10)
        A p ~ B b (A initial, before [vowel])
          is in 0 other groups, against 3 with p ~ f:
            1  [p] a  ~  [f] a

      1 finding in 4 groups. Sound matches: 3 well attested, 1 irregular, 4 with too little evidence to judge.

      """
  })
}

test "the limit of 20 counts stems" with scenarios {
  rows = List.filled_by(21, at => "1,A,p ({" a".repeat(at + 1)} )\n").join("")
  command = each("check", "count")
  with_tool(classes, () => {
    expect run_on(command, header + rows).exit_code == 0
    expect run_on(command, header + rows.replace(" )", "").replace("p (", "( p )")).stderr
      .contains("21 different words of A")
  })
}

test "laws and exceptions go by stems" with scenarios {
  rows = p_to_f_rows + "four,A,( m u ) p o\nfour,B,( m u ) b o\nfive,A,p u\nfive,B,p u ( n a )\n"
  word = each("( t a ) p u", "p u", "p u ( n a )")
  settled = "law A p ~ B b (initial)\nexception B: {word}\n"
  with_tool(classes, () => {
    expect run_knowing("check", header + rows, settled) == CommandResult {
      stdout: "0 findings in 5 groups. Sound matches: 3 well attested, 1 explained by laws, 0 irregular, 4 with too little evidence to judge.\n",
    }
  })
}

test "a bad mark in an exception stops the run" with scenarios {
  word = each("p ( a", "( ( a ) ) p", "( ) p", "( p )", "p ( a ) p", "p ( a ) ( a )")
  settled = "exception A:( a ) p\nexception A: {word} # )\nlaw\n"
  with_tool(classes, () => {
    expect run_knowing(each("check", "count"), "{header}1,A,p\n1,B,f\n", settled)
      == CommandResult { exit_code: 2, stderr: "soundmatch: known:2: {reading(word)}\n" }
  })
}

test "a lone parenthesis is still a sound in a class or a law" with scenarios {
  settled = "law A p ~ B f ~ C )\nlaw A ( ~ B ) (after (, before ))\n"
  with_tool("odd: ) p ( f\n", () => {
    result = run_knowing("check", "{header}1,A,( a ) p\n1,B,f\n1,C,f\n", settled)
    expect result.stdout.contains(" 1 explained by laws,")
    expect result.stderr == "soundmatch: known:2: warning: this law covers no match\n"
  })
}
