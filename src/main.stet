// Reads the command line and the files, and prints what the other modules make of them.
import cli
import io
import system
import ./alignment
import ./evidence { ExampleCount, MinSupport }
import ./findings
import ./input { BadLine }
import ./known { Known }
import ./laws
import ./matches
import ./report
import ./sounds
import ./word_list { WordList }

// Finds words that break the regular sound correspondences between related languages.
// WORDS is a CSV or tab-separated table with the columns group, language and sounds.
// A word or an exception may mark an affix on each side of its stem, as in "( m u ) p a ( t i )",
// with spaces around the marks. Only stems are compared.
// CLASSES has a line such as "labial: p b f v" for each class of similar sounds.
// The file for --known has lines such as "law Maori h ~ Samoan s" and "exception Maori: w a k a".
data Options { command: Command }

type Command =
  | check(words: cli.File, classes: cli.File, Check)  // list the entries that break a pattern
  | align(words: cli.File, classes: cli.File)         // print each group's alignment
  | count(words: cli.File, classes: cli.File, Count)  // count each correspondence, by context

data Check {
  min_support: MinSupport = 2,  // how many other groups make a match well attested
  examples: ExampleCount = 3,   // how many regular examples to show for each conflict
  known: cli.File?,             // the sound laws and exceptions that are already settled
}

data Count {
  known: cli.File?,  // the sound laws and exceptions that are already settled
}

Options is cli.Cli { command as "COMMAND" }
Check is cli.Cli { known as "--known FILE" }
Count is cli.Cli { known as "--known FILE" }

// A run can't go on. This holds the message for the user.
data Trouble { message: Text }

fn read_text(file: cli.File) -> Text {
  io.read_text(file.path()) catch e { fail Trouble { message: e.unquoted() } }
}

fn trouble_at(file: cli.File, mistake: BadLine) -> Trouble {
  Trouble { message: "{file.text()}:{mistake.line}: {mistake.message}" }
}

fn load(words: cli.File, classes: cli.File) -> WordList {
  inventory = sounds.read_classes(read_text(classes)) catch BadLine(e) {
    fail trouble_at(classes, e)
  }

  list = word_list.read(read_text(words), inventory) catch BadLine(e) { fail trouble_at(words, e) }
  for (line, sound) in list.unclassified() { warn(words, line, "{sound} is in no class") }

  list
}

fn load_to_compare(words: cli.File, classes: cli.File, known_file: cli.File?) -> (WordList, Known) {
  var list = load(words, classes)
  list.check_has_no_pile() catch BadLine(e) { fail trouble_at(words, e) }
  file = known_file else return (list, Known {})
  settled = known.read(read_text(file), list) catch BadLine(e) { fail trouble_at(file, e) }
  list.set_aside_exceptions(Set.of(settled.exceptions.map(exception => exception.word)))
  (list, settled)
}

fn warn_of_idle_lines(known_file: cli.File?, settled: Known, list: WordList, used_laws: Set<Int>) {
  file = known_file else return
  for (line, message) in settled.idle_lines(list, used_laws) { warn(file, line, message) }
}

fn warn_of_mixtures(words: cli.File, lexicon: matches.Lexicon) {
  for mixture in lexicon.mixtures() {
    group = lexicon.groups[mixture.group]
    line = word_list.first_line(group.entries + group.exceptions)
    warn(words, line, report.mixture(mixture, lexicon.groups))
  }
}

fn warn(file: cli.File, line: Int, message: Str) {
  io.print_error("soundmatch: {file.text()}:{line}: warning: {message}")
}

fn print(text: Str) {
  io.with_stdout(add => add(text)) catch e {
    fail Trouble { message: "the output is incomplete: {e.text()}" }
  }
}

fn run(command: Command) -> u8 {
  match command {
    :check(words, classes, check) => {
      (list, settled) = load_to_compare(words, classes, check.known)
      groups = list.groups.map(alignment.align_group)
      warn_of_mixtures(words, matches.Lexicon.new(groups))
      found = findings.review(groups, check.min_support, check.examples, settled.laws)
      warn_of_idle_lines(check.known, settled, list, found.used_laws)
      print(report.review(found, groups, list.inventory, shows_explained: check.known is not none))
      if found.findings.is_empty() { 0 } else { 1 }
    }
    :align(words, classes) => {
      print(report.alignments(load(words, classes).groups.map(alignment.align_group)))
      0
    }
    :count(words, classes, count) => {
      (list, settled) = load_to_compare(words, classes, count.known)
      groups = list.groups.map(alignment.align_group)
      lexicon = matches.Lexicon.new(groups)
      warn_of_mixtures(words, lexicon)
      var used_laws = Set<Int>()
      for languages in lexicon.language_pairs() {
        comparison = lexicon.compare(languages)
        used_laws.add_all(laws.lines_used(settled.laws, comparison))
        print(report.counts(comparison, list.inventory))
      }

      warn_of_idle_lines(count.known, settled, list, used_laws)
      0
    }
  }
}

fn main() -> u8 {
  options = cli.read<Options>("soundmatch") catch e { return cli.report(e) }
  run(options.command) catch e {
    io.report(2, "soundmatch: {system.unquoted_line(e.message)}")
  }
}
