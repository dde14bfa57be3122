// Lines up the words of one group. It goes by the sound classes alone and learns nothing from the
// list, so a group can't make its own matches look regular.
import ./sounds { Sound }
import ./word_list { Entry, Group }

// A word with gaps in it.
pub type Row = List<Sound?>

spec fn without_gaps<T>(row: [T?]) -> [T] { row.filter_map(cell => cell) }

// The exceptions have no rows, since they're only fitted in when the group is shown.
pub type AlignedGroup {
  pub readonly name: Text,
  pub readonly entries: List<Entry>,
  pub readonly rows: List<Row>,
  pub readonly exceptions: List<Entry>,
}
  claim lines_up(@rows, @entries)

// Each entry has a row with just its sounds, and the rows are equally long.
spec fn lines_up(rows: [Row], entries: [Entry]) -> Bool {
  rows.size == entries.size
    and (every at, entry in entries { without_gaps(rows[at]) == entry.sounds })
    and every row in rows { row.size == rows[0].size }
}

pub fn align_group(group: Group) -> AlignedGroup {
  claim result.entries == group.entries and result.exceptions == group.exceptions

  rows = align(group.entries.map(entry => entry.sounds))
  AlignedGroup { name: group.name, entries: group.entries, rows, exceptions: group.exceptions }
}

pub proof fn exceptions_move_no_sound(a: Group, b: Group) {
  require a.entries == b.entries
  claim if align_group(a) returns first and align_group(b) returns second {
    first.rows == second.rows
  }
}

// A word is one of its group's entries, at this position, or else an exception.
pub type Role = compared(Size) | exception

pub data ShownWord { entry: Entry, role: Role, row: Row }

pub data ShownGroup {
  words: List<ShownWord>,
  columns: List<Size?>,  // Each one's number in the alignment, or none if an exception added it.
}

// Fits the exceptions in below the other words.
pub fn AlignedGroup.shown(self) -> ShownGroup {
  // Each word is shown once, with every sound.
  claim is_permutation(result.words.map(word => word.entry), @entries + @exceptions)
  claim every word in result.words {
    without_gaps(word.row) == word.entry.sounds and word.row.size == result.words[0].row.size
  }

  claim every at, entry in @entries {
    result.words[at].entry == entry and result.words[at].role == :compared(at)
  }

  exceptions = @exceptions.sorted_by(entry => placing_key(entry.sounds))
  var rows = copy @rows
  var columns = List.filled_by(@rows.first()?.size else 0, column => some(Size(column)))
  for at, exception in exceptions {
    invariant lines_up(rows, @entries + exceptions[..at])

    steps = add_word(edit rows, exception.sounds)
    columns = spread(columns, steps, :word_only)
  }

  exception_rows = rows.split_off(@entries.size)
  var words = List<ShownWord>()
  for at, row in take rows {
    invariant words.map(word => word.entry) == @entries[..at]

    words.push(ShownWord { entry: @entries[at], role: :compared(at), row })
  }

  for at, row in take exception_rows {
    invariant words.map(word => word.entry) == @entries + exceptions[..at]

    words.push(ShownWord { entry: exceptions[at], role: :exception, row })
  }

  ShownGroup { words, columns }
}

// Longer words go first, since they lay out the most columns for the others. The spelling breaks a
// tie, since the words come in the order of their languages' names.
fn placing_key(word: [Sound]) -> (Int, Text) {
  (-word.size, word_list.form_of(word.map(sound => sound.spelling[..])))
}

fn align(words: [List<Sound>]) -> List<Row> {
  claim result.size == words.size
  claim every at, word in words { without_gaps(result[at]) == word }
  claim every row in result { row.size == result[0].size }

  order = words.map(word => placing_key(word)).sorted_indexes((a, b) => a < b)
  var rows = List.filled(words.size, Row()), placed = List<Row>()
  for rank, at in order {
    invariant placed.size == rank
    invariant every done in 0..rank { without_gaps(placed[done]) == words[order[done]] }

    _ = add_word(edit placed, words[at])
  }

  for rank, at in order {
    invariant every done in 0..rank { rows[order[done]] == placed[done] }

    rows[at] = placed[rank]
  }

  prove every at in 0..words.size { order.has(at) and rows[at].size == placed[0].size }
  rows
}

// What the next column holds when a word is added to some rows.
type Step = both | rows_only | word_only

// Widens the rows to fit the word, and adds a row for it. Returns what each column now holds.
fn add_word(edit rows: List<Row>, word: [Sound]) -> List<Step> {
  proved require every row in rows { row.size == rows[0].size }
  spec before = old rows
  claim rows.size == before.size + 1 and without_gaps(rows[before.size]) == word
  claim every at, row in before { without_gaps(rows[at]) == without_gaps(row) }
  claim every row in rows { row.size == rows[0].size }

  steps = best_steps(rows, word)
  rows = rows.map(row => spread(row, steps, :word_only))
  rows.push(spread(word.map(sound => some(sound)), steps, :rows_only))
  steps
}

// Lays out one cell for each step, with a gap at every step that's `skipped`.
fn spread<T: Copy + Equal>(cells: [T?], steps: [Step], skipped: Step) -> List<T?> {
  claim result.size == steps.size
  claim if steps.count(step => step != skipped) == cells.size {
    without_gaps(result) == without_gaps(cells)
  }

  var row = List<T?>(), next = 0
  for step in steps {
    invariant next <= cells.size and without_gaps(row) == without_gaps(cells[..next])

    if step == skipped {
      row.push(none)
    } else {
      row.push(cells[next])
      next += 1
    }
  }

  row
}

const gap_score = -2

// A vowel and a consonant score less than two gaps, so they meet only if a class joins them.
table pair_score(is_same: Bool, is_same_class: Bool, vowel_count: Int) -> Int {
  true  | _     | _ => 6
  false | true  | _ => 4
  false | false | 2 => 2
  false | false | 1 => -6
  false | false | _ => -1
}

fn cell_score(cell: Sound?, sound: Sound) -> Int {
  other = cell else return gap_score
  vowel_count = Int(other.is_vowel) + Int(sound.is_vowel)
  pair_score(other.phone == sound.phone, other.phone.class == sound.phone.class, vowel_count)
}

// Needleman-Wunsch, scoring the word against each of the rows. Ties put gaps as late as they can.
fn best_steps(rows: [Row], word: [Sound]) -> List<Step> {
  claim result.count(step => step != :word_only) == (rows.first()?.size else 0)
  claim result.count(step => step != :rows_only) == word.size

  width = rows.first()?.size else 0
  new_column_score = gap_score * rows.size

  // choices[column][at] starts the best way to align the rows from `column` with the word from
  // `at`. `later` has the scores of those ways for the next column.
  var choices = List.filled(width, List.filled(word.size, Step.both))
  var later = List.filled_by(word.size + 1, at => new_column_score * (word.size - at))
  for column in reverse 0..width {
    skip_score = gap_score * rows.count(row => row[column] is not none)
    var scores = later.map(score => score + skip_score)
    for at in reverse 0..word.size {
      paired = later[at + 1] + rows.sum(row => cell_score(row[column], word[at]))
      inserted = scores[at + 1] + new_column_score
      best = max(paired, max(scores[at], inserted))
      if best != paired {
        choices[column][at] = if best == inserted { :word_only } else { :rows_only }
      }

      scores[at] = best
    }

    later = scores
  }

  follow(choices, word.size)
}

// Walks from the start of the rows and the word to the end of both.
fn follow(choices: [List<Step>], word_size: Size) -> List<Step> {
  claim result.count(step => step != :word_only) == choices.size
  claim result.count(step => step != :rows_only) == word_size

  var steps = List<Step>(), column = 0, at = 0
  while column < choices.size or at < word_size {
    invariant steps.count(step => step != :word_only) == column <= choices.size
    invariant steps.count(step => step != :rows_only) == at <= word_size

    step: Step = if column == choices.size {
      :word_only
    } else if at == word_size {
      :rows_only
    } else {
      choices[column][at]
    }

    steps.push(step)
    if step != :word_only { column += 1 }
    if step != :rows_only { at += 1 }
  }

  steps
}
