// These tests run the real main on a simulated machine.
import random
import server/scenarios { CommandResult, run_command, write_file }
import ./helpers { classes, four_classes, header, p_to_f, run_on, run_on_groups, with_tool }

test "align prints each group, with its sounds as they were typed" with scenarios {
  with_tool(classes, () => {
    result = run_on(
      "align",
      "{header}tooth,Latin,d e n t\nme,Latin,m e\u{304}\ntooth,English,t u θ\ntooth,Latin,d e n t",
    )
    expect result.exit_code == 0
    expect result.stderr == "soundmatch: words:3: warning: \u{113} is in no class\n"
    expect result.stdout == """
      tooth
        English  t  u  -  θ   (line 4)
        Latin    d  e  n  t   (lines 2, 5)

      me
        Latin  m  e\u{304}   (line 3)

      """
  })
}

test "a file that can't be used is named, with the line at fault" with scenarios {
  with_tool(classes, () => {
    expect run_on("align", "{header}1,A,p\n1,B,")
      == CommandResult { exit_code: 2, stderr: "soundmatch: words:3: there are no sounds\n" }
    expect run_command("align x classes")
      == CommandResult { exit_code: 2, stderr: "soundmatch: x: no such file or folder\n" }
    write_file("classes", "a: p\nb: p")
    expect run_on("align", header)
      == CommandResult { exit_code: 2, stderr: "soundmatch: classes:2: p is already in [a]\n" }
  })
}

test "count gives groups, not occurrences or duplicates" with scenarios {
  with_tool(classes, () => {
    expect run_on_groups("count", ["p a p a|f a f", "p a|f a", "p a|f a"]) == CommandResult {
      stdout: """
        A ~ B
          a ~ a in 2 groups
            A  1  final, after [labial]
               1  medial, after [labial], before [labial]
            B  1  final, after [labial]
               1  medial, after [labial], before [labial]
          p ~ f in 2 groups
            A  2  initial, before [vowel]
               1  medial, after [vowel], before [vowel]
            B  2  initial, before [vowel]
               1  final, after [vowel]
          a ~ - in 1 group
            A  1  final, after [labial]
            B  1  final, after [labial]


        """,
    }
  })
}

test "count takes groups that repeat a word pair as one, even in their other words" with scenarios {
  with_tool(classes, () => {
    printed = run_on_groups("count", ["p a/p e|f a", "p a/p i|f a"]).stdout
    expect printed.contains("  p ~ f in 1 group\n")
  })
}

const regular: List<Text> = ["p a|f a|b a", "p e|f e|b e", "p i n|f i n|b i n"]

test "check shows an odd entry beside the regular examples, and exits with 1" with scenarios {
  with_tool(classes, () => {
    expect run_on_groups("check --examples 2", regular + ["p o|o|b o"]) == CommandResult {
      exit_code: 1,
      stdout: """
        3: possible typing error in B (line 12)
          A   p   o   (line 11)
          B  [-]  o   (line 12)
          C   b   o   (line 13)
          A p ~ B - (A initial, before [vowel])
            is in 0 other groups, against 3 with p ~ f:
              0  [p] a  ~  [f] a
              1  [p] e  ~  [f] e
          B - ~ C b (C initial, before [vowel])
            is in 0 other groups, against 3 with f ~ b:
              0  [f] a  ~  [b] a
              1  [f] e  ~  [b] e

        1 finding in 4 groups. Sound matches: 10 well attested, 2 irregular, 15 with too little evidence to judge.

        """,
    }
  })
}

test "check exits with 0 if nothing is irregular" with scenarios {
  with_tool(classes, () => {
    expect run_on_groups("check", []) == CommandResult {
      stdout: "0 findings in 0 groups. Sound matches: 0 well attested, 0 irregular, 0 with too little evidence to judge.\n",
    }

    expect run_on_groups("check", regular).exit_code == 0
    expect run_on_groups("check --min-support 3", regular + ["p o|o"]).exit_code == 0
    expect run_on_groups("check --min-support 0", regular).exit_code == 2
    expect run_on_groups("check --examples 0", regular).exit_code == 2
  })
}

test "past three clashes in a column, the rest are only named" with scenarios {
  var rows = ""
  for vowel in ["a", "e", "i", "o"] {
    for language in ["A", "B", "C", "D", "E", "F"] {
      rows.add(
        "{vowel},{language},{if vowel == "o" and language == "A" { "g" } else { "p" }} {vowel}\n"
      )
    }
  }

  with_tool(classes, () => {
    printed = run_on("check", header + rows).stdout
    expect printed.count("against 3 with p ~ p") == 3
    expect printed.contains("  Also irregular: A g ~ E p, A g ~ F p\n")
  })
}

test "a pattern from elsewhere in the word is shown, with its gaps" with scenarios {
  with_tool(classes, () => {
    expect run_on_groups("check", ["p a|a", "p e|e", "p i|i", "o p|o g"]).stdout == """
      3: possible typing error in A (line 8) or B (line 9)
        A  o  [p]   (line 8)
        B  o  [g]   (line 9)
        A p ~ B g (anywhere)
          is in 0 other groups, against 3 with p ~ -:
            0  [p] a  ~  [-] a
            1  [p] e  ~  [-] e
            2  [p] i  ~  [-] i

      1 finding in 4 groups. Sound matches: 3 well attested, 1 irregular, 4 with too little evidence to judge.

      """
  })
}

test "an extra sound comes with examples, though none says what should be there" with scenarios {
  with_tool(classes, () => {
    printed = run_on_groups("check", regular + ["o|f o|o"]).stdout
    expect printed.starts_with("3: possible typing error in B (line 12)\n")
    expect printed.contains("against 3 with p ~ f:") and printed.contains("against 3 with f ~ b:")
  })
}

test "a group that repeats two others joins them, with a warning" with scenarios {
  six: List<Text> = ["p a|f a", "p e|f e", "p i|f i", "p o|p o", "p u|p u", "p o n|p o n"]
  seven = six + ["p o/p u|p o/p u"]
  with_tool(classes, () => {
    expect run_on_groups("check", six).stdout.starts_with("0 findings in 6 groups.")
    printed = run_on_groups("check", seven).stdout
    expect headlines(printed) == [
      "6: possible borrowing in A (line 14) or A (line 15) or B (line 16) or B (line 17)",
      "3: possible borrowing in A (line 8) or B (line 9)",
      "4: possible borrowing in A (line 10) or B (line 11)",
      "5: possible borrowing in A (line 12) or B (line 13)",
      "4 findings in 7 groups. Sound matches: 3 well attested, 7 irregular, 11 with too little evidence to judge.",
    ]

    expect printed.count("is in 1 other group, against 3 with p ~ f") == 6
    counted = run_on_groups("count", seven)
    expect counted.stdout.contains("p ~ p in 2 groups")
      and counted.stdout.contains("o ~ u in 1 group")
    expect counted.stderr
      == "soundmatch: words:14: warning: support may be miscounted, since group 6 shares its A and B words with two separate groups, 3 and 4\n"
  })
}

test "a file whose lines end with a lone CR is refused, and isn't read as one line" with scenarios {
  with_tool(classes, () => {
    write_file("words", "group\tlanguage\tsounds\tnote\r1\tA\tp a\tx\r1\tB\tf a\ty\r")
    expect run_command("check words classes") == CommandResult {
      exit_code: 2,
      stderr: "soundmatch: words:1: a line has to end with LF or CR LF\n",
    }

    write_file("classes", "labial: p f\rvowel: a\r")
    expect run_on_groups("check", ["p a|f a"]) == CommandResult {
      exit_code: 2,
      stderr: "soundmatch: classes:1: a line has to end with LF or CR LF\n",
    }
  })
}

// A's p is regularly f at the start, at the end and in the middle. Then it's b once in each.
const p_everywhere: List<Text> =
  ["a", "e", "i"].flat_map(v => { ["p {v}|f {v}", "{v} p|{v} f", "{v} p {v}|{v} f {v}"].list() })

const three_slips: List<Text> = ["p o|b o", "o p|o b", "o p o|o b o"]

test "matches that are flagged themselves aren't a pattern that others break" with scenarios {
  with_tool(classes, () => {
    printed = run_on_groups("check", p_everywhere + three_slips + ["b u|b u"]).stdout
    expect not printed.contains("with p ~ b")
    expect printed.contains("3 findings in 13 groups.")
  })
}

test "a flagged match is left out of a pattern that's regular elsewhere" with scenarios {
  initial: List<Text> = ["t a|θ a", "t e|θ e", "t i|θ i", "t o|t o"]
  after_s: List<Text> = ["s t a|s t a", "s t e|s t e", "s t i|s t i", "s t u|s t u"]
  with_tool(classes, () => {
    printed = run_on_groups("check --examples 9", initial + after_s + ["o t|o g"]).stdout
    expect printed.contains("against 4 with t ~ t") and printed.contains("2 findings")
  })
}

test "check and count both warn of a group whose word pairs are entered again" with scenarios {
  flagged: List<Text> = ["p a|f a", "p e|f e", "p i|f i", "p o|p o/p u/p o n"]
  with_tool(classes, () => {
    expect run_on_groups("check", flagged).exit_code == 1
    expect run_on_groups(
      each("check", "count"),
      flagged + ["p o|p o", "p o|p u", "p o|p o n"],
    ).stderr
      == "soundmatch: words:8: warning: support may be miscounted, since group 3 shares its A and B words with two separate groups, 4 and 6\n"
  })
}

// The first line of each finding, and the summary.
fn headlines(printed: Str) -> List<Str> {
  printed.lines().filter(line => not line.is_empty() and not line.starts_with(" "))
}

test "a loan is still flagged when its word pairs are entered again as groups" with scenarios {
  copied: List<Text> = ["p o|p o/p o n/p o s", "p o|p o", "p o|p o n", "p o|p o s"]
  with_tool(classes, () => {
    result = run_on_groups("check", p_to_f + copied)
    expect headlines(result.stdout) == [
      "3: possible borrowing in A (line 8) or B (line 9) or B (line 10) or B (line 11)",
      "4: possible borrowing in A (line 12) or B (line 13)",
      "5: possible borrowing in A (line 14) or B (line 15)",
      "6: possible borrowing in A (line 16) or B (line 17)",
      "4 findings in 7 groups. Sound matches: 3 well attested, 6 irregular, 13 with too little evidence to judge.",
    ]

    expect result.stdout.count("is in 0 other groups, against 3 with p ~ f") == 6
    expect result.exit_code == 1 and result.stderr.contains("miscounted")
  })
}

// The lines of `count` that give a correspondence's total.
fn totals(printed: Str) -> List<Str> {
  printed.lines().filter(line => line.contains(" in ")).map(line => line.trim())
}

test "a group's new words don't support a copy of its other words" with scenarios {
  with_tool(classes, () => {
    result = run_on_groups("count", ["p o|f o", "p o|p o", "p o|f o/p o/p o n"])
    expect totals(result.stdout)
      == ["- ~ n in 1 group", "o ~ o in 1 group", "p ~ f in 1 group", "p ~ p in 1 group"]
  })
}

test "a chain of groups counts as one, and a group apart from it as another" with scenarios {
  chain: List<Text> = ["p a|p a", "p a|p a/p e", "p a|p e/p i", "p a|p i"]
  with_tool(classes, () => {
    expect totals(run_on_groups("count", chain + ["p u|p u"]).stdout) == [
      "p ~ p in 2 groups", "a ~ a in 1 group", "a ~ e in 1 group", "a ~ i in 1 group",
      "u ~ u in 1 group",
    ]
  })
}

test "a whole copy doesn't change which of a finding's conflicts are shown" with scenarios {
  loan = "p o|p o/b u/t u/k u"
  words = helpers.table_of(p_to_f + [loan, "p o/m/n/s/l|p o"])
  whole_copy = helpers.copied_rows(helpers.table_of([loan]), ["!"]).join("")
  with_tool(classes, () => {
    printed = run_on("check", words + each("", whole_copy)).stdout
    finding = printed.split_text("\n\n").first_where(each => each.starts_with("3:")) else ""
    expect finding.ends_with("Also irregular: A p ~ B p")
  })
}

test "the words of a comment after a class aren't its sounds" with scenarios {
  with_tool("labial: p f # but not w\nvowel: a# open: as in father\n", () => {
    expect run_on_groups("count", ["p a|w a"]) == CommandResult {
      stdout: """
        A ~ B
          a ~ a in 1 group
            A  1  final, after [labial]
            B  1  final, after w
          p ~ w in 1 group
            A  1  initial, before [vowel]
            B  1  initial, before [vowel]


        """,
      stderr: "soundmatch: words:3: warning: w is in no class\n",
    }

    write_file("classes", "labial: p f\nvowel: # a e\n")
    expect run_on_groups("align", ["p a|f a"])
      == CommandResult { exit_code: 2, stderr: "soundmatch: classes:2: there are no sounds\n" }
  })
}

// This many different words, between slashes.
fn pile(size: Size) -> Text {
  List.filled_by(size, at => "{"pfnst".char_list()[at % 5]}{" a".repeat(1 + at / 5)}").join("/")
}

test "check and count refuse a group with 21 words of a language, and align takes it"
    with scenarios {
  groups: List<Text> = ["p a|f a", "p a|{pile(21)}"]
  with_tool(classes, () => {
    expect run_on_groups(each("check", "count"), groups) == CommandResult {
      exit_code: 2,
      stderr: "soundmatch: words:4: group 1 has 21 different words of B, and the limit is 20; leave unassigned words out\n",
    }

    expect run_on_groups("align", groups).exit_code == 0
  })
}

test "20 words are taken, and a repeated one counts once" with scenarios {
  with_tool(classes, () => {
    expect run_on_groups("check", ["p a|{pile(20)}/p a"]).stdout
      .starts_with("0 findings in 1 group.")
  })
}

test "a list is refused just if it has a pile, and the first is named" (seed: u64) with scenarios {
  set_time_limit(120s)
  var rng = random.new(seed), sizes = Map<(Text, Text), Size>(), rows = List<Text>()
  for group in ["x", "y", "z"] {
    for language in ["A", "B", "C"] {
      size = Size([0, 1, 1, 1, 1, 1, 2, 20, 21, 30][rng.below(10)])
      sizes[(group, language)] = size
      for word in pile(size).split('/').filter(word => not word.is_empty()) {
        rows.grow_by(1 + rng.below(2), "{group},{language},{word}")
      }
    }
  }

  rng.shuffle(edit rows)
  var piles = List<(Int, Text, Text, Size)>()
  for (group, language), size in sizes {
    first_row = rows.find_where(row => row.starts_with(group)) else continue
    if size > 20 { piles.push((first_row + 2, language, group, size)) }
  }

  with_tool(classes, () => {
    result = run_on(["check", "count"][rng.below(2)], header + rows.join("\n"))
    if piles.min() is some((line, language, group, size)) {
      expect result.exit_code == 2 and result.stdout == ""
      expect result.stderr.starts_with(
        "soundmatch: words:{line}: group {group} has {size} different words of {language},"
      )
    } else {
      expect result.exit_code <= 1 and result.stdout != ""
    }
  })
}

test "stems of one sound attest a final match" with scenarios {
  groups: List<Text> = ["t o|t o", "s o|s o", "d o|d o", "o|u", "o|f u", "m o|m u"]
  with_tool(four_classes, () => {
    expect run_on_groups("check", groups) == CommandResult {
      stdout: "0 findings in 6 groups. Sound matches: 6 well attested, 0 irregular, 5 with too little evidence to judge.\n",
    }
  })
}

test "a stem of one sound is an example against an initial match" with scenarios {
  groups: List<Text> = ["a t|a t", "a n|a n", "a|a", "a p|e p"]
  with_tool(four_classes, () => {
    expect run_on_groups("check --examples 1", groups) == CommandResult {
      exit_code: 1,
      stdout: """
        3: possible typing error in A (line 8) or B (line 9)
          A  [a]  p   (line 8)
          B  [e]  p   (line 9)
          A a ~ B e (A initial)
            is in 0 other groups, against 3 with a ~ a:
              2  [a]  ~  [a]

        1 finding in 4 groups. Sound matches: 3 well attested, 1 irregular, 3 with too little evidence to judge.

        """,
    }
  })
}

test "two words on two lines of a cell stop the run, at the row's first line" with scenarios {
  before = helpers.table_of(p_to_f + ["p o"])
  words = each("{before}3,B,\"f o\nb o\"\n", "{before}3,B,f o\rb o\n".replace(",", "\t"))
  with_tool(classes, () => {
    expect run_on(each("check", "align", "count"), words) == CommandResult {
      exit_code: 2,
      stderr: "soundmatch: words:9: the word has a tab or a line break in it\n",
    }
  })
}

test "a tab or a line break around a word is ignored, and so is a tab in a class" with scenarios {
  with_tool(four_classes.replace("p b f", "p\tb\tf"), () => {
    expect run_on_groups("check", p_to_f + ["p o|\"\tf o\n\""]) == CommandResult {
      stdout: "0 findings in 4 groups. Sound matches: 4 well attested, 0 irregular, 4 with too little evidence to judge.\n",
    }
  })
}

test "a slip in one of three equally long words is blamed on that word" with scenarios {
  groups = ["a", "i", "u"].map(v => "b {v} s a b o|t {v} f a t o|b {v} s a b o")
    + ["b e s a b n|t e f a t o|b e s a b o"]
  with_tool(four_classes, () => {
    expect run_on_groups("check --examples 1", groups) == CommandResult {
      exit_code: 1,
      stdout: """
        3: possible typing error in A (line 11)
          A  b  e  s  a  b  [-]  n   (line 11)
          B  t  e  f  a  t   o   -   (line 12)
          C  b  e  s  a  b   o   -   (line 13)
          A - ~ B o (B final, after [dental])
            is in 0 other groups, against 3 with o ~ o:
              0  b a s a b [o]  ~  t a f a t [o]
          A - ~ C o (C final, after [labial])
            is in 0 other groups, against 3 with o ~ o:
              0  b a s a b [o]  ~  b a s a b [o]

        1 finding in 4 groups. Sound matches: 61 well attested, 2 irregular, 11 with too little evidence to judge.

        """,
    }
  })
}

test "a tie between two entries that each have another slip names them both" with scenarios {
  groups = ["a", "i", "u"].map(v => "p {v} n|p {v} n|p {v} n")
    + ["t e|t e", "t i|t i", "t u|t u", "b o n t|p o m d|p o n t"]
  with_tool(four_classes, () => {
    expect run_on_groups("check --examples 1", groups) == CommandResult {
      exit_code: 1,
      stdout: """
        6: possible typing error in A (line 17)
          A  [b]  o  n  t   (line 17)
          B   p   o  m  d   (line 18)
          C   p   o  n  t   (line 19)
          A b ~ B p (B initial, before [vowel])
            is in 0 other groups, against 3 with p ~ p:
              0  [p] a n  ~  [p] a n
          A b ~ C p (C initial, before [vowel])
            is in 0 other groups, against 3 with p ~ p:
              0  [p] a n  ~  [p] a n

        6: possible typing error in B (line 18)
          A  b  o   n   t   (line 17)
          B  p  o  [m]  d   (line 18)
          C  p  o   n   t   (line 19)
          A n ~ B m (anywhere)
            is in 0 other groups, against 3 with n ~ n:
              0  p a [n]  ~  p a [n]
          B m ~ C n (anywhere)
            is in 0 other groups, against 3 with n ~ n:
              0  p a [n]  ~  p a [n]

        6: possible typing error in A (line 17) or B (line 18)
          A  b  o  n  [t]   (line 17)
          B  p  o  m  [d]   (line 18)
          C  p  o  n   t    (line 19)
          A t ~ B d (anywhere)
            is in 0 other groups, against 3 with t ~ t:
              3  [t] e  ~  [t] e

        3 findings in 7 groups. Sound matches: 23 well attested, 5 irregular, 17 with too little evidence to judge.

        """,
    }
  })
}

test "align reads a tab-separated list, and gives a repeated word one row" with scenarios {
  table = "sounds\tnote\tlanguage\tgroup\r\nm a t\t\tB\tdie\r\n( f a ) m a t e\told\tA\tdie\r\n"
    + "m a t ( n a )\t\tB\tdie\r\nm a t\tagain\tB\tdie\r\n"
  with_tool(four_classes, () => {
    expect run_on("align", table) == CommandResult {
      stdout: """
        die
          A  ( f a )  m  a  t  e            (line 3)
          B           m  a  t  -            (lines 2, 5)
          B           m  a  t  -  ( n a )   (line 4)

        """,
    }
  })
}

test "malformed CSV is reported before an empty word, unless a row above it has a mark"
    with scenarios {
  bad_rows = "one,B,\ntwo,A,\"p e\n"
  (word, line) = each(("p a", 4), ("( m u ) p a", 3))
  with_tool(four_classes, () => {
    result = run_on("check", "{header}one,A,{word}\n{bad_rows}")
    expect result.exit_code == 2 and result.stdout == ""
    expect result.stderr.starts_with("soundmatch: words:{line}: ")
  })
}

test "y is a vowel even in a class of glides, and j isn't" with scenarios {
  rows = "one,A,y o\none,B,n o\ntwo,A,j o\ntwo,B,n o\n"
  with_tool(four_classes + "glide: y j\n", () => {
    expect run_on("align", header + rows) == CommandResult {
      stdout: """
        one
          A  y  -  o   (line 2)
          B  -  n  o   (line 3)

        two
          A  j  o   (line 4)
          B  n  o   (line 5)

        """,
    }
  })
}

test "with a minimum support of 1, two groups make a pattern" with scenarios {
  rows = "one,A,p a\none,B,f a\ntwo,A,p e\ntwo,B,f e\nthree,A,p o\nthree,B,p o\n"
  with_tool(four_classes, () => {
    expect run_on("check --min-support 1", header + rows) == CommandResult {
      exit_code: 1,
      stdout: """
        three: possible borrowing in A (line 6) or B (line 7)
          A  [p]  o   (line 6)
          B  [p]  o   (line 7)
          A p ~ B p (A initial, before [vowel])
            is in 0 other groups, against 2 with p ~ f:
              one  [p] a  ~  [f] a
              two  [p] e  ~  [f] e

        1 finding in 3 groups. Sound matches: 2 well attested, 1 irregular, 3 with too little evidence to judge.

        """,
    }
  })
}

test "a slip in the middle one of five languages is blamed on it alone" with scenarios {
  var rows = ""
  for (group, vowel) in [("one", "a"), ("two", "e"), ("three", "i"), ("four", "o")] {
    for language in ["A", "B", "C", "D", "E"] { rows.add("{group},{language},p {vowel}\n") }
  }

  table = header + rows.replace("four,C,p", "four,C,b")
  with_tool(four_classes, () => {
    expect run_on("check --examples 1", table) == CommandResult {
      exit_code: 1,
      stdout: """
        four: possible typing error in C (line 19)
          A   p   o   (line 17)
          B   p   o   (line 18)
          C  [b]  o   (line 19)
          D   p   o   (line 20)
          E   p   o   (line 21)
          A p ~ C b (A initial, before [vowel])
            is in 0 other groups, against 3 with p ~ p:
              one  [p] a  ~  [p] a
          B p ~ C b (B initial, before [vowel])
            is in 0 other groups, against 3 with p ~ p:
              one  [p] a  ~  [p] a
          C b ~ D p (D initial, before [vowel])
            is in 0 other groups, against 3 with p ~ p:
              one  [p] a  ~  [p] a
          Also irregular: C b ~ E p

        1 finding in 4 groups. Sound matches: 36 well attested, 4 irregular, 40 with too little evidence to judge.

        """,
    }
  })
}
