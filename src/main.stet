// Reads the command line and the files, and prints what the other modules make of them.
import cli
import io
import system
import ./alignment
import ./evidence { ExampleCount, MinSupport }
import ./findings
import ./input { BadLine }
import ./known { Known }
import ./laws
import ./matches { Lexicon }
import ./report
import ./sounds
import ./word_list { WordList }

// Finds words that break the regular sound correspondences between related languages.
// WORDS is a CSV or tab-separated table with the columns group, language and sounds.
// A word or an exception may mark an affix on each side of its stem, as in "( m u ) p a ( t i )",
// with spaces around the marks. Only stems are compared.
// CLASSES has a line such as "labial: p b f v" for each class of similar sounds.
// The file for --known has lines such as "law Maori h ~ Samoan s" and "exception Maori: w a k a".
data Options { command: Command }

type Command =
  | check(words: cli.File, classes: cli.File, Check)  // list the entries that break a pattern
  | align(words: cli.File, classes: cli.File)         // print each group's alignment
  | count(words: cli.File, classes: cli.File, Count)  // count each correspondence, by context

data Check {
  min_support: MinSupport = 2,  // how many other groups make a match well attested
  examples: ExampleCount = 3,   // how many regular examples to show for each conflict
  known: cli.File?,             // the sound laws and exceptions that are already settled
}

data Count {
  known: cli.File?,  // the sound laws and exceptions that are already settled
}

Options is cli.Cli { command as "COMMAND" }
Check is cli.Cli { known as "--known FILE" }
Count is cli.Cli { known as "--known FILE" }

// A run can't go on. This holds the message for the user.
data Trouble { message: Text }

fn read_text(file: cli.File) -> Text {
  io.read_text(file.path()) catch e { fail Trouble { message: e.unquoted() } }
}

fn trouble_at(file: cli.File, mistake: BadLine) -> Trouble {
  Trouble { message: "{file.text()}:{mistake.line}: {mistake.message}" }
}

fn load_words(words: cli.File, classes: cli.File) -> WordList {
  inventory = sounds.read_classes(read_text(classes)) catch BadLine(e) {
    fail trouble_at(classes, e)
  }

  list = word_list.read(read_text(words), inventory) catch BadLine(e) { fail trouble_at(words, e) }
  for (line, sound) in list.unclassified() { warn(words, line, "{sound} is in no class") }

  list
}

// Also sets the exceptions aside.
fn load_known(file: cli.File, edit list: WordList) -> Known {
  settled = known.read(read_text(file), list) catch BadLine(e) { fail trouble_at(file, e) }
  list.set_aside_exceptions(Set.of(settled.exceptions.map(exception => exception.word)))
  settled
}

// What `check` and `count` work from.
data Study { list: WordList, lexicon: Lexicon, settled: Known, known_file: cli.File? }

fn Study.load(words: cli.File, classes: cli.File, known_file: cli.File?) -> Study {
  var list = load_words(words, classes)
  list.check_has_no_pile() catch BadLine(e) { fail trouble_at(words, e) }
  settled = if known_file is some(file) { load_known(file, edit list) } else { Known {} }
  lexicon = Lexicon.new(list.groups.map(alignment.align_group))
  warn_of_mixtures(words, lexicon)
  Study { list, lexicon, settled, known_file }
}

fn Study.warn_of_idle_lines(self, used_laws: Set<Int>) {
  file = @known_file else return
  for (line, message) in @settled.idle_lines(@list, used_laws) { warn(file, line, message) }
}

fn warn_of_mixtures(words: cli.File, lexicon: Lexicon) {
  for mixture in lexicon.mixtures() {
    group = lexicon.groups[mixture.group]
    line = word_list.first_line(group.entries + group.exceptions)
    warn(words, line, report.mixture(mixture, lexicon.groups))
  }
}

fn warn(file: cli.File, line: Int, message: Str) {
  io.print_error("soundmatch: {file.text()}:{line}: warning: {message}")
}

fn print(text: Str) {
  io.with_stdout(add => add(text)) catch e {
    fail Trouble { message: "the output is incomplete: {e.text()}" }
  }
}

fn Study.check(self, options: Check) -> u8 {
  found = findings.review(@lexicon, options.min_support, options.examples, @settled.laws)
  @warn_of_idle_lines(found.used_laws)
  shows_explained = @known_file is not none
  print(report.review(found, @lexicon.groups, @list.inventory, shows_explained))
  if found.findings.is_empty() { 0 } else { 1 }
}

fn Study.count(self) {
  used_laws = laws.compare_each_pair(@lexicon, @settled.laws, comparison => {
    print(report.counts(comparison, @list.inventory))
  })

  @warn_of_idle_lines(used_laws)
}

fn align(list: WordList) {
  print(report.alignments(list.groups.map(alignment.align_group)))
}

fn run(command: Command) -> u8 {
  match command {
    :check(words, classes, check) => return Study.load(words, classes, check.known).check(check)
    :count(words, classes, count) => Study.load(words, classes, count.known).count()
    :align(words, classes) => align(load_words(words, classes))
  }

  0
}

fn main() -> u8 {
  options = cli.read<Options>("soundmatch") catch e { return cli.report(e) }
  run(options.command) catch e {
    io.report(2, "soundmatch: {system.unquoted_line(e.message)}")
  }
}
