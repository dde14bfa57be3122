// Lines up the words of one group. It goes by the sound classes alone and learns nothing from the
// list, so a group can't make its own matches look regular.
import ./sounds { Sound }
import ./word_list { Entry, Group }

// A word with gaps in it.
pub type Row = List<Sound?>

spec fn without_gaps(row: [Sound?]) -> [Sound] { row.filter_map(cell => cell) }

pub data AlignedGroup {
  name: Text,
  entries: List<Entry>,
  rows: List<Row>,  // There's one for each entry.
  exceptions: List<Entry>,
  shown_rows: List<Row>,  // The same rows, widened to fit the exceptions' rows, which follow them.
}

pub fn align_group(group: Group) -> AlignedGroup {
  claim result.entries == group.entries and result.rows.size == group.entries.size
  claim every at, entry in group.entries { without_gaps(result.rows[at]) == entry.sounds }
  claim every row in result.rows { row.size == result.rows[0].size }

  // What's shown has every sound too, including the exceptions'.
  spec shown = group.entries + group.exceptions
  claim result.exceptions == group.exceptions and result.shown_rows.size == shown.size
  claim every at, entry in shown { without_gaps(result.shown_rows[at]) == entry.sounds }
  claim every row in result.shown_rows { row.size == result.shown_rows[0].size }

  rows = align(group.entries.map(entry => entry.sounds))
  shown_rows = align(group.exceptions.map(entry => entry.sounds), above: rows)
  AlignedGroup {
    name: group.name,
    entries: group.entries,
    rows,
    exceptions: group.exceptions,
    shown_rows,
  }
}

pub proof fn exceptions_move_no_sound(a: Group, b: Group) {
  require a.entries == b.entries
  claim align_group(a).rows == align_group(b).rows
}

// Where each column of `rows` is in `shown_rows`.
pub fn AlignedGroup.shown_columns(self) -> List<Size> {
  List
    .filled_by(@shown_rows[0].size, column => Size(column))
    .filter(column => @shown_rows[..@rows.size].any(row => row[column] is not none))
}

// Returns the rows `above`, with any columns that the words add, and then a row for each word.
fn align(words: [List<Sound>], above: [Row] = []) -> List<Row> {
  proved require every row in above { row.size == above[0].size }
  claim result.size == above.size + words.size
  claim every at, row in above { without_gaps(result[at]) == without_gaps(row) }
  claim every at, word in words { without_gaps(result[above.size + at]) == word }
  claim every row in result { row.size == result[0].size }

  // Longer words go first, since they lay out the most columns for the others. The spelling
  // breaks a tie, since the words come in the order of their languages' names.
  keys = words.map(word => (-word.size, word_list.form_of(word.map(sound => sound.spelling[..]))))
  order = keys.sorted_indexes((a, b) => a < b)
  var rows = List.filled(words.size, Row()), placed = above.list()
  for rank, at in order {
    invariant placed.size == above.size + rank
    invariant every kept, row in above { without_gaps(placed[kept]) == without_gaps(row) }
    invariant every done in 0..rank {
      without_gaps(placed[above.size + done]) == words[order[done]]
    }

    placed = with_word(placed, words[at])
  }

  for rank, at in order {
    invariant every done in 0..rank { rows[order[done]] == placed[above.size + done] }

    rows[at] = placed[above.size + rank]
  }

  prove every at in 0..words.size { order.has(at) and rows[at].size == placed[0].size }
  placed.truncate(above.size)
  placed + rows
}

// What the next column holds when a word is added to some rows.
type Step = both | rows_only | word_only

fn with_word(rows: [Row], word: [Sound]) -> List<Row> {
  proved require every row in rows { row.size == rows[0].size }
  claim result.size == rows.size + 1 and without_gaps(result[rows.size]) == word
  claim every at, row in rows { without_gaps(result[at]) == without_gaps(row) }
  claim every row in result { row.size == result[0].size }

  steps = best_steps(rows, word)
  var widened = rows.map(row => spread(row, steps, :word_only))
  widened.push(spread(word.map(sound => some(sound)), steps, :rows_only))
  widened
}

// Lays out one cell for each step, with a gap at every step that's `skipped`.
fn spread(cells: [Sound?], steps: [Step], skipped: Step) -> Row {
  claim result.size == steps.size
  claim if steps.count(step => step != skipped) == cells.size {
    without_gaps(result) == without_gaps(cells)
  }

  var row = List<Sound?>(), next = 0
  for step in steps {
    invariant next <= cells.size and without_gaps(row) == without_gaps(cells[..next])

    if step == skipped {
      row.push(none)
    } else {
      row.push(cells[next])
      next += 1
    }
  }

  row
}

const gap_score = -2

// A vowel and a consonant score less than two gaps, so they meet only if a class joins them.
table pair_score(is_same: Bool, is_same_class: Bool, vowel_count: Int) -> Int {
  true  | _     | _ => 6
  false | true  | _ => 4
  false | false | 2 => 2
  false | false | 1 => -6
  false | false | _ => -1
}

fn cell_score(cell: Sound?, sound: Sound) -> Int {
  other = cell else return gap_score
  vowel_count = Int(other.is_vowel) + Int(sound.is_vowel)
  pair_score(other.phone == sound.phone, other.phone.class == sound.phone.class, vowel_count)
}

// Needleman-Wunsch, scoring the word against each of the rows. Ties put gaps as late as they can.
fn best_steps(rows: [Row], word: [Sound]) -> List<Step> {
  claim result.count(step => step != :word_only) == (rows.first()?.size else 0)
  claim result.count(step => step != :rows_only) == word.size

  width = rows.first()?.size else 0
  new_column_score = gap_score * rows.size

  // choices[column][at] starts the best way to align the rows from `column` with the word from
  // `at`. `later` has the scores of those ways for the next column.
  var choices = List.filled(width, List.filled(word.size, Step.both))
  var later = List.filled_by(word.size + 1, at => new_column_score * (word.size - at))
  for column in reverse 0..width {
    skip_score = gap_score * rows.count(row => row[column] is not none)
    var scores = later.map(score => score + skip_score)
    for at in reverse 0..word.size {
      paired = later[at + 1] + rows.sum(row => cell_score(row[column], word[at]))
      inserted = scores[at + 1] + new_column_score
      best = max(paired, max(scores[at], inserted))
      if best != paired {
        choices[column][at] = if best == inserted { :word_only } else { :rows_only }
      }

      scores[at] = best
    }

    later = scores
  }

  follow(choices, word.size)
}

// Walks from the start of the rows and the word to the end of both.
fn follow(choices: [List<Step>], word_size: Size) -> List<Step> {
  claim result.count(step => step != :word_only) == choices.size
  claim result.count(step => step != :rows_only) == word_size

  var steps = List<Step>(), column = 0, at = 0
  while column < choices.size or at < word_size {
    invariant steps.count(step => step != :word_only) == column <= choices.size
    invariant steps.count(step => step != :rows_only) == at <= word_size

    step: Step = if column == choices.size {
      :word_only
    } else if at == word_size {
      :rows_only
    } else {
      choices[column][at]
    }

    steps.push(step)
    if step != :word_only { column += 1 }
    if step != :rows_only { at += 1 }
  }

  steps
}
