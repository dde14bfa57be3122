// These tests run the real main with --known.
import server/scenarios { CommandResult, run_command, write_file }
import ./helpers { four_classes, header, p_to_f_rows, run_knowing, run_on, with_tool }

// Two classes of vowels give a law's setting something to tell apart.
const front_and_back = "labial: p f b\ndental: t s\nfront: e i\nback: a o u\n"

const regular_in_three: Text = "one,A,p a\none,B,p a\none,C,f a\ntwo,A,p e\ntwo,B,p e\ntwo,C,f e\n"
  + "three,A,p i\nthree,B,p i\nthree,C,f i\n"

test "an exception is neither blamed nor support, in any group that has it" with scenarios {
  rows = p_to_f_rows
    + "loan1,A,p o\nloan1,B,p o\nloan2,A,p u\nloan2,B,p u\n"
    + "loan3,A,p o t\nloan3,B,p o t\ncopy,A,p o\ncopy,B,p o\n"
  settled = "exception B: p o\n"
  with_tool(front_and_back, () => {
    expect run_knowing("check --examples 1", header + rows, settled) == CommandResult {
      exit_code: 1,
      stdout: """
        loan2: possible borrowing in A (line 10) or B (line 11)
          A  [p]  u   (line 10)
          B  [p]  u   (line 11)
          A p ~ B p (A initial)
            is in 1 other group, against 3 with p ~ f:
              one  [p] a  ~  [f] a

        loan3: possible borrowing in A (line 12) or B (line 13)
          A  [p]  o  t   (line 12)
          B  [p]  o  t   (line 13)
          A p ~ B p (A initial)
            is in 1 other group, against 3 with p ~ f:
              one  [p] a  ~  [f] a

        2 findings in 7 groups. Sound matches: 3 well attested, 0 explained by laws, 2 irregular, 6 with too little evidence to judge.

        """,
    }
  })
}

test "an exception's row is marked, and the rest of its group is checked" with scenarios {
  rows = regular_in_three + "odd,A,p o\nodd,B,b o\nodd,C,p o\n"
  settled = "exception C: p o\nexception C: p u\n"
  with_tool(front_and_back, () => {
    expect run_knowing("check --examples 1", header + rows, settled) == CommandResult {
      exit_code: 1,
      stdout: """
        odd: possible typing error in A (line 11) or B (line 12)
          A  [p]  o   (line 11)
          B  [b]  o   (line 12)
          C   p   o   (line 13) exception
          A p ~ B b (A initial)
            is in 0 other groups, against 3 with p ~ p:
              one  [p] a  ~  [p] a

        1 finding in 4 groups. Sound matches: 9 well attested, 0 explained by laws, 1 irregular, 10 with too little evidence to judge.

        """,
      stderr: "soundmatch: known:2: warning: this exception names no word\n",
    }
  })
}

test "an exception links no groups, and makes no mixture" with scenarios {
  rows = "1,A,p a\n1,B,f a\n2,A,p a\n2,B,f e\n2,B,f i\nboth,A,p a\nboth,B,f a\nboth,B,f e\n"
  with_tool(front_and_back, () => {
    linked = run_knowing("count", header + rows, "")
    expect linked.stdout.contains("p ~ f in 1 group") and linked.stderr.contains("miscounted")
    apart = run_knowing("count", header + rows, "exception B: f e")
    expect apart.stdout.contains("p ~ f in 2 groups") and apart.stderr == ""
  })
}

test "an exception counts toward the limit of 20" with scenarios {
  rows = List.filled_by(21, size => "1,A,p{" a".repeat(size)}\n").join("")
  with_tool(front_and_back, () => {
    result = run_knowing(each("check", "count"), header + rows, "exception A: p a")
    expect result.exit_code == 2 and result.stderr.contains("21 different words of A")
  })
}

test "an exception is found whatever its colons, spaces, accents and comments" with scenarios {
  rows = "1,A,p\n1,A: Caf\u{e9} (old),a: e\u{301}\n"
  settled = each(
    "exception A: Cafe\u{301} (old): a: \u{e9}",
    "\u{feff}# loans\r\n\r\n exception\tA: Caf\u{e9} (old) :a:\u{a0} e\u{301}# from: B\r\n",
  )

  with_tool("all: p a: \u{e9}", () => {
    expect run_knowing("count", header + rows, settled) == CommandResult {}
  })
}

test "align doesn't take --known, and the others need a file that they can read" with scenarios {
  with_tool(front_and_back, () => {
    aligned = run_knowing("align", header + p_to_f_rows, "")
    expect aligned.exit_code == 2 and aligned.stdout == ""
    expect run_command("{each("check", "count")} words classes --known x")
      == CommandResult { exit_code: 2, stderr: "soundmatch: x: no such file or folder\n" }
  })
}

test "a law explains a match only between its own languages" with scenarios {
  rows = regular_in_three + "rare,A,p o\nrare,B,p o\nrare,C,b o\n"
  settled = "law A p ~ C b\n"
  with_tool(front_and_back, () => {
    expect run_knowing("check --examples 1", header + rows, settled) == CommandResult {
      exit_code: 1,
      stdout: """
        rare: possible typing error in B (line 12) or C (line 13)
          A   p   o   (line 11)
          B  [p]  o   (line 12)
          C  [b]  o   (line 13)
          B p ~ C b (B initial)
            is in 0 other groups, against 3 with p ~ f:
              one  [p] a  ~  [f] a

        1 finding in 4 groups. Sound matches: 10 well attested, 1 explained by laws, 1 irregular, 12 with too little evidence to judge.

        """,
    }
  })
}

test "count ignores laws, and leaves out two languages that have no pair left" with scenarios {
  rows = "one,A,p a\none,B,f a\none,B,b a\ntwo,A,p a\ntwo,B,p a\ntwo,B,b a\ntwo,C,t a\n"
  settled = "law A p ~ B f\nexception B: b a\nexception C: t a\n"
  with_tool(front_and_back, () => {
    expect run_knowing("count", header + rows, settled) == CommandResult {
      stdout: """
        A ~ B
          a ~ a in 2 groups
            A  2  final, after [labial]
            B  2  final, after [labial]
          p ~ f in 1 group
            A  1  initial, before [back]
            B  1  initial, before [back]
          p ~ p in 1 group
            A  1  initial, before [back]
            B  1  initial, before [back]


        """,
    }
  })
}

test "the first bad line is reported, and nothing is printed" with scenarios {
  rows = regular_in_three + "rare,A,p o\nrare,B,p o\nrare,C,b o\n"
  settled = "law A p ~ C b\n# next\nexception D: p o\nlaw A p\n"
  with_tool(front_and_back, () => {
    expect run_knowing("check --examples 1", header + rows, settled) == CommandResult {
      exit_code: 2,
      stderr: "soundmatch: known:3: the language D isn't in the word list\n",
    }
  })
}

test "both commands warn of each line that has no effect, in order" with scenarios {
  rows = p_to_f_rows + "loan,A,t a\nloan,B,t a\n"
  settled = """
    law A p ~ B f    # All of its matches are well attested.
    law B f ~ A p
    exception A: q
    law A t ~ B t    # Its only match is an exception's.
    exception B: t a
    law A f ~ B p
    law A f ~ B p
    """

  with_tool(front_and_back, () => {
    result = run_knowing(each("check", "count"), header + rows, settled)
    expect result.exit_code == 0 and result.stdout != ""
    expect result.stderr.lines() == [
      "soundmatch: known:3: warning: this exception names no word",
      "soundmatch: known:4: warning: this law covers no match",
      "soundmatch: known:6: warning: this law covers no match",
      "soundmatch: known:7: warning: this law covers no match",
    ]
  })
}

test "a law that only covers a pair that isn't evidence gets no warning" with scenarios {
  rows = "1,A,p\n1,B,f\n2,A,t\n2,B,s\nboth,A,p\nboth,A,t\nboth,B,f\nboth,B,s\n"
    + ["p", "f", "b"].map(word => "1,C,{word}\n2,C,{word}\n").join("")
  with_tool(front_and_back, () => {
    expect not run_knowing("count", header + rows, "").stdout.contains("p ~ s")
    expect not run_knowing(each("check", "count"), header + rows, "law A p ~ B s").stderr
      .contains("known:")
  })
}

test "a sound that the other files lack isn't a gap, and the rest of its law holds" with scenarios {
  with_tool(front_and_back, () => {
    result = run_knowing("check", "{header}1,A,p a\n1,B,f a\n1,C,a\n", "law A p ~ B f ~ C q")
    expect result.stdout.contains(" 1 explained by laws,") and result.stderr == ""
  })
}

test "a law explains a match only in its setting" with scenarios {
  rows = p_to_f_rows + "back,A,p o\nback,B,b o\nfront,A,p e t\nfront,B,b e t\n"
  settled = "law B b ~ A p (A initial, before [back])\nlaw A b ~ B p\n"
  with_tool(front_and_back, () => {
    expect run_knowing("check --examples 1", header + rows, settled) == CommandResult {
      exit_code: 1,
      stdout: """
        front: possible typing error in A (line 10) or B (line 11)
          A  [p]  e  t   (line 10)
          B  [b]  e  t   (line 11)
          A p ~ B b (A initial)
            is in 1 other group, against 3 with p ~ f:
              one  [p] a  ~  [f] a

        1 finding in 5 groups. Sound matches: 3 well attested, 1 explained by laws, 1 irregular, 6 with too little evidence to judge.

        """,
      stderr: "soundmatch: known:2: warning: this law covers no match\n",
    }
  })
}

test "languages and sounds may have a law's own punctuation in them" with scenarios {
  rows = (regular_in_three + "lost,A,o~ p u:\nlost,B,o~ p u:\nlost,C,o~ u:\n")
    .replace(",A,", ",Coast (North),")
    .replace(",B,", ",Old Coast,")
    .replace(",C,", ",Upland,")
  settled = """
    # Upland drops p here
    law Upland - ~ Coast (North) p ~ Old Coast p (medial, after [back], before u:)

    law Old Coast o~ ~ Coast (North) o~ (Coast (North) initial; Old Coast before p)  # rare
    """

  with_tool(front_and_back.replace("o u", "o~ u:"), () => {
    expect run_knowing("check --examples 1", header + rows, settled) == CommandResult {
      stdout: """
        0 findings in 4 groups. Sound matches: 10 well attested, 3 explained by laws, 0 irregular, 14 with too little evidence to judge.

        """,
    }
  })
}

test "a setting isn't read as a sound, though a longer name could go before it" with scenarios {
  rows = "1,A ~ B,t\n1,Old,a:\n1,Old a:,t\n"
  with_tool("all: t a:", () => {
    result = run_knowing("check", header + rows, "law A ~ B t ~ Old a: (A ~ B final)")
    expect result.stderr == "" and result.stdout.contains(" 1 explained by laws,")
  })
}

test "a setting can't name one of three languages" with scenarios {
  rows = regular_in_three + "rare,A,p o\nrare,B,p o\nrare,C,b o\n"
  settled = "law A p ~ C b (A initial)\nlaw A p ~ B p ~ C b (A initial)\n"
  with_tool(front_and_back, () => {
    expect run_knowing("count", header + rows, settled) == CommandResult {
      exit_code: 2,
      stderr: "soundmatch: known:2: the setting names A, but the law has more than two languages\n",
    }
  })
}

// Why a file is refused, for a list in the languages A, B and C.
fn refusal(text: Str) -> Text {
  list = helpers.list_of(["p a|f a|b a"])
  _ = read(text, list) catch e { return "{e.line}: {e.message}" }
  "none"
}

test refusal {
  "exception A: q"          => "none"
  "exception A: p\ta"       => "none"
  "exceptions A: p"         => "1: expected a line that begins with \"law\" or \"exception\""
  "exception A p"           => "1: expected a language and a word, as in \"exception Maori: w a k a\""
  "exception : p"           => "1: the language is missing"
  "\nexception a: p\nx\ry"  => "2: the language a isn't in the word list"
  "exception A: # p"        => "1: there are no sounds"
  "exception A: p -"        => "1: \"-\" marks a gap, and can't be a sound"
  "# loans\rexception A: p" => "1: a line has to end with LF or CR LF"
  "law A - ~ B - ~ C q"     => "none"
  "law A p"                 => "1: a law needs at least two languages"
  "law A p ~ B f ~ A p"     => "1: the law has A twice"
  "law A - ~ B -"           => "1: a law can't have only gaps"
  "law A p ~ Ba f ~ C b"    => "1: the language of \"Ba f\" isn't in the word list"
  "law A p ~ B \u{1b}"      => "1: a sound has a control character"
}

test "each language of a law needs just one sound" {
  member = each("", "B", "f", "B f a", "B f~C b")
  expect refusal("law {each("", "A p ~ ")}{member}")
    == "1: expected a language of the word list and one sound, but found \"{member}\""
}

fn setting_refusal(setting: Str) -> Text { refusal("law A p ~ B f {setting}").trim_prefix("1: ") }

test setting_refusal {
  "( A anywhere ,after q;A final )" => "none"
  "(initial"                        => "expected the line to end with its setting's )"
  "(initial) ~ C b"                 => "expected the line to end with its setting's )"
  "(A final; C initial)"            => "the setting names C, which isn't in the law"
  "(Old A initial)"                 => "the language of \"Old A initial\" isn't in the word list"
  "(after [Vowel])"                 => "the class [Vowel] isn't in the classes file"
  "(after [vowel)"                  => "the class [vowel isn't in the classes file"
  "(after -)"                       => "\"-\" marks a gap, and can't be a sound"
  "(after)"                         => "expected one sound or [class], but found \"\""
  "(after a before a)"              => "expected one sound or [class], but found \"a before a\""
}

test "a condition of no such form is refused, wherever it stands" {
  bad = each("", "A", "Initial", "initial final", "initial) (final", "after[vowel]")
  expect setting_refusal(
    "({each("", "final, ", "A final; ")}{bad}{each("", ", final", "; final")})"
  ) == "expected a condition, but found \"{bad}\""
}

expect setting_refusal("(A initial, B final)").ends_with("but found \"B final\"")
expect refusal("law A p ~ B (initial)").ends_with("one sound, but found \"B (initial)\"")

test "an exception doesn't get the correct words of its group flagged" with scenarios {
  rows = "one,A,b a m e\none,C,t a m e\ntwo,A,b i m e\ntwo,C,t i m e\n"
    + "three,A,b o m e\nthree,C,t o m e\nfour,A,b e m e\nfour,B,s i p o p a\nfour,C,t e m e\n"
  with_tool("labial: p b f\ndental: t d s\nnasal: m n\nvowel: a e i o u\n", () => {
    expect run_knowing("check", header + rows, "exception B: s i p o p a\n") == CommandResult {
      stdout: "0 findings in 4 groups. Sound matches: 13 well attested, 0 explained by laws, 0 irregular, 3 with too little evidence to judge.\n",
    }
  })
}

test "a slip's cause ignores a column that only an exception has" with scenarios {
  rows = "1,A,p a\n1,C,f a\n2,A,p a t\n2,C,f a t\n3,A,p a s\n3,C,f a s\n"
    + "odd,A,p o\nodd,B,p s a o\nodd,C,a o\n"
  with_tool(front_and_back, () => {
    expect run_knowing("check --examples 1", header + rows, "exception B: p s a o").stdout == """
      odd: possible typing error in A (line 8) or C (line 10)
        A  [p]  -  [-]  o   (line 8)
        B   p   s   a   o   (line 9) exception
        C  [-]  -  [a]  o   (line 10)
        A p ~ C - (A initial, before [back])
          is in 0 other groups, against 3 with p ~ f:
            1  [p] a  ~  [f] a
        A - ~ C a (anywhere)
          is in 0 other groups, against 3 with a ~ a:
            1  p [a]  ~  f [a]

      1 finding in 4 groups. Sound matches: 6 well attested, 0 explained by laws, 2 irregular, 3 with too little evidence to judge.

      """
  })
}

test "an exception doesn't count toward its group's size" with scenarios {
  rows = "1,A,p\n1,B,f\n2,A,t\n2,B,s\nboth,A,p\nboth,A,t\nboth,B,f\nboth,B,s\n"
    + ["p", "f", "b"].map(word => "1,C,{word}\n2,C,{word}\n").join("")
  with_tool(front_and_back, () => {
    expect not run_knowing("count", header + rows, "").stdout.contains("p ~ s")
    expect run_knowing("count", header + rows, "exception C: p\nexception C: f").stdout
      .contains("p ~ s")
  })
}

test "a group that has only exceptions has nothing to check" with scenarios {
  with_tool(front_and_back, () => {
    expect run_knowing("check", "{header}1,A,p a\n1,B,t\n", "exception A: p a\nexception B: t")
      == CommandResult {
        stdout: "0 findings in 1 group. Sound matches: 0 well attested, 0 explained by laws, 0 irregular, 0 with too little evidence to judge.\n",
      }
  })
}

test "an exception's columns and affix leave the right sounds marked" with scenarios {
  rows = "one,B,p a\none,C,f a\ntwo,B,p e\ntwo,C,f e\nthree,B,p i\nthree,C,f i\n"
    + "four,A,s a p o ( n i )\nfour,B,p o\nfour,C,b o\n"
  settled = "exception A: s a p o\n"
  with_tool(four_classes, () => {
    expect run_knowing("check --examples 1", header + rows, settled) == CommandResult {
      exit_code: 1,
      stdout: """
        four: possible typing error in B (line 9) or C (line 10)
          A  s  a   p   o  ( n i )   (line 8) exception
          B  -  -  [p]  o            (line 9)
          C  -  -  [b]  o            (line 10)
          B p ~ C b (B initial, before [vowel])
            is in 0 other groups, against 3 with p ~ f:
              one  [p] a  ~  [f] a

        1 finding in 4 groups. Sound matches: 3 well attested, 0 explained by laws, 1 irregular, 4 with too little evidence to judge.

        """,
    }
  })
}

test "only the last --known is read, and a group of exceptions is still counted" with scenarios {
  rows = p_to_f_rows + "four,A,p o\nfour,B,b o\nloan,A,t u\nloan,B,t u\n"
  command = "check --known laws --known loans --examples 1"
  with_tool(four_classes, () => {
    write_file("laws", "law A p ~ B b\n")
    write_file("loans", "exception A: t u\nexception B: t u\n")
    expect run_on(command, header + rows) == CommandResult {
      exit_code: 1,
      stdout: """
        four: possible typing error in A (line 8) or B (line 9)
          A  [p]  o   (line 8)
          B  [b]  o   (line 9)
          A p ~ B b (A initial, before [vowel])
            is in 0 other groups, against 3 with p ~ f:
              one  [p] a  ~  [f] a

        1 finding in 5 groups. Sound matches: 3 well attested, 0 explained by laws, 1 irregular, 4 with too little evidence to judge.

        """,
    }
  })
}
