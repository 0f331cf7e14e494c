// Checks on the printed sheet that chords, notes and syllables line up, and that none is lost.
import ./handouts { draw_handout, read_word, signs_of }
import ./notes { Pitch }

// Returns what's seen in each column. The second column of a wide character has nothing.
fn columns_of(line: Str) -> List<Text> {
  var columns = List<Text>()
  for c in line.chars {
    match c {
      '\t' => columns.grow_by(8 - columns.size % 8, " ")
      '\u{a0}' => columns.push(" ")
      '\u{301}' | '\u{303}' => columns[columns.size - 1].push_char(c)
      '🎺' => columns.append(["🎺", ""])
      else => columns.push("{c}")
    }
  }

  columns
}

// Returns the column where each word starts, bar by bar, apart from the label and any breaks.
fn word_columns(row: Str, label: Str) -> List<List<Int>> {
  plain = row.replace("|:", "| ").replace("|]", "| ").replace(":|", " |").replace("//", "  ")
  columns = columns_of(plain)
  var bars: List<List<Int>> = [[]]
  for at in columns_of(label).size..columns.size {
    if columns[at] == "|" {
      bars.push([])
    } else if columns[at] != " " and (at == 0 or columns[at - 1] is " " | "|") {
      bars[bars.size - 1].push(at)
    }
  }

  bars.filter(bar => not bar.is_empty())
}

fn is_closing(column: Str) -> Bool { column is "," | "!" | "?" | "…" | "»" | "”" | ")" }

fn is_opening(column: Str) -> Bool { column is "¿" | "¡" | "«" | "“" | "(" }

fn letters_before(columns: [Text], end: Int) -> Text {
  columns.first_items(end).filter(each => each is not " " | "-" and not is_closing(each)).join("")
}

test "every chord stays over its syllable, in every verse" (unknown: List<Pitch>) {
  handout = draw_handout(unknown)
  for index, row in handout.chart.rows {
    before = word_columns(handout.chart.lines[row.line - 1], row.label).flat_map(bar => bar)
    after = word_columns(handout.chord_row(index), row.label).flat_map(bar => bar)
    expect after.size == before.size

    for verse in row.line..row.line + row.verse_count {
      written = columns_of(handout.chart.lines[verse])
      widened = columns_of(handout.lines[verse + index + 1])
      for at, column in before {
        expect letters_before(widened, after[at]) == letters_before(written, column)

        // Punctuation stays with its word, and half of a wide character can't move on its own.
        if written.get(column) is some(under) and not is_closing(under) and under != "" {
          expect widened[after[at]] == under
        }
      }
    }
  }
}

// Counts the hyphens that stand between punctuation and its word.
fn parted_punctuation(line: Str) -> Int {
  columns = columns_of(line)
  var count = 0
  for at in 1..columns.size {
    if is_opening(columns[at - 1]) and columns[at] == "-" { count += 1 }
    if columns[at - 1] == "-" and is_closing(columns[at]) { count += 1 }
  }

  count
}

test "widening never parts punctuation from its word" (unknown: List<Pitch>) {
  handout = draw_handout(unknown)
  for index, row in handout.chart.rows {
    for verse in row.line..row.line + row.verse_count {
      widened = handout.lines[verse + index + 1]
      expect parted_punctuation(widened) <= parted_punctuation(handout.chart.lines[verse])
    }
  }
}

fn bar_line_columns(row: Str) -> List<Bool> {
  columns_of(row.cut_last('|').0).map(column => column == "|")
}

test "every note stands under the symbol that it starts in" (unknown: List<Pitch>) {
  handout = draw_handout(unknown)
  for index, row in handout.chart.rows {
    chords = handout.chord_row(index)
    bass_row = handout.bass_row(index)
    expect bar_line_columns(bass_row) == bar_line_columns(chords)

    symbols = word_columns(chords, row.label)
    for bar, starts in word_columns(bass_row, "") {
      lengths = starts.map(at => read_word(bass_row[at..].cut(' ').0).sixteenths)
      share = lengths.sum() / symbols[bar].size
      for at, column in starts {
        time = lengths[..at].sum()
        expect symbols[bar].find_last_where(symbol => symbol <= column) == time / share
        if time % share == 0 { expect column == symbols[bar][time / share] }
      }
    }
  }
}

// Joins up the words that hyphens split.
fn whole_words(line: Str) -> List<Text> {
  pieces = columns_of(line).join("").split('-').map(piece => piece.trim_start())
  pieces.join("").words().map(word => "{word}")
}

test "no chord or word of a chart is lost" (unknown: List<Pitch>) {
  handout = draw_handout(unknown)
  var lines = handout.lines
  for index, row in reverse handout.chart.rows { lines.remove(row.line + index) }
  expect lines.size == handout.chart.lines.size

  for at, written in handout.chart.lines {
    if handout.chart.rows.any(row => row.line == at + 1) {
      expect signs_of(lines[at]) == signs_of(written)
    } else {
      expect whole_words(lines[at]) == whole_words(written)
      expect lines[at].count("-") >= written.count("-")
    }
  }
}
