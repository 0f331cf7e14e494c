// Lines up a row of chords, the bass notes below it and the lyrics, widening them where the notes
// need more room.
import unicode
import ./tokens { Token }

// A note or a rest as it's printed. Spare room is shared out by length.
pub data Item { text: Text, length: Int }

// A token of the chord row, with the notes that start during it.
pub data Cell { token: Token, items: List<Item> = [] }

// Room that the lyrics have to make, so that the syllable at `chord_column` stays under its chord.
// It goes from `from` up to that column, or else beside a word's punctuation, but always after
// `earlier_chord`. All three are columns of the chart as it's written.
type Gap { earlier_chord: Int, from: Int, chord_column: Int, width: Int }

// Returns the chord row, the bass row and then the lyrics.
pub fn rows(cells: [Cell], lyrics: [Text]) -> List<Text> {
  var chord_row = "", bass_row = "", gaps = List<Gap>(), pending: Gap? = none
  if cells.first() is some(first) {
    chord_row = " ".repeat(first.token.column)
    bass_row = copy chord_row
  }

  for at, cell in cells {
    token = cell.token
    if token.kind is :symbol and pending.take() is some(gap) {
      gaps.push(Gap { ..gap, chord_column: token.column })
    }

    var width = needed_width(cell)
    if cells.get(at + 1) is some(next) {
      room = next.token.column - token.column
      if width > room {
        pending = Gap {
          earlier_chord: token.column,
          from: next.token.column,
          chord_column: next.token.column,
          width: width - room,
        }
      }

      width = max(width, room)
    }

    chord_row.add(unicode.pad_end(token.text, width))
    bass_row.add(unicode.pad_end(bass_text(cell, width), width))
  }

  var all: List<Text> = [chord_row.trim_end(), bass_row.trim_end()]
  for line in lyrics { all.push(stretch(line, gaps)) }
  all
}

// Each item is followed by a space.
fn needed_width(cell: Cell) -> Int { cell.items.sum(item => item.text.size + 1) }

fn bass_text(cell: Cell, width: Int) -> Text {
  match cell.token.kind {
    :label => ""
    :plain_bar_line | :break_line | :break_sign => cell.token.text
    :symbol => {
      spare = width - needed_width(cell)
      total = cell.items.sum(item => item.length)
      cell.items.map(item => item.text + " ".repeat(1 + spare * item.length / total)).join("")
    }
  }
}

// One character of the lyrics, with its accents.
type Glyph { text: Str, column: Int }

fn stretch(line: Str, gaps: [Gap]) -> Text {
  var glyphs = List<Glyph>(), column = 0
  for text in unicode.graphemes(line) {
    glyphs.push(Glyph { text, column })
    column += unicode.display_width(text)
  }

  var stretched = "", done = 0
  for gap in gaps {
    first = glyphs.partition_point(glyph => glyph.column < gap.from)
    under_chord = glyphs.partition_point(glyph => glyph.column < gap.chord_column)

    // A word that starts under the bar line or after it moves with its bar. A word is only split
    // if it reaches from before the bar line to the chord.
    var at = max(first, done)
    while at < glyphs.size
        and is_inside_word(glyphs, at)
        and (at < under_chord or ends_word(glyphs[at])) {
      at += 1
    }

    if max(at, under_chord) >= glyphs.size { break }

    while at > done
        and is_inside_word(glyphs, at)
        and starts_word(glyphs[at - 1])
        and glyphs[at - 1].column > gap.earlier_chord {
      at -= 1
    }

    is_split = is_inside_word(glyphs, at)

    for glyph in glyphs[done..at] { stretched.add(glyph.text) }
    stretched.add((if is_split { "-" } else { " " }).repeat(gap.width))
    done = at
  }

  for glyph in glyphs[done..] { stretched.add(glyph.text) }
  stretched
}

// Says whether a gap just before this glyph would have to be filled with hyphens.
fn is_inside_word(glyphs: [Glyph], at: Int) -> Bool {
  at > 0
    and not is_blank(glyphs[at - 1])
    and glyphs[at - 1].text != "-"
    and not is_blank(glyphs[at])
}

// Punctuation stays with its word, even if a chord is written right above it.
fn ends_word(glyph: Glyph) -> Bool { `,.;:!?…)]»”’"'`.contains(glyph.text) }

fn starts_word(glyph: Glyph) -> Bool { `¿¡([«“‘"'`.contains(glyph.text) }

fn is_blank(glyph: Glyph) -> Bool { unicode.trim(glyph.text).is_empty() }
