// Puts drawn or sample charts through the program, and reads the sheets that it prints.
import unicode
import ./chart { Chart }
import ./class
import ./drawn_chart { DrawnChart, draw_chart }
import ./drawn_class { DrawnClass, draw_class, naturals, solfege }
import ./notes { Pitch }
import ./samples { sample_class }
import ./sheet { Sheet }

fn lines_of(printed: Sheet) -> List<Text> { printed.text.lines().map(line => "{line}") }

// The chart names its styles, which are the sample class's.
pub fn printed_lines(text: Str, known: [Pitch]) -> List<Text> {
  lines_of(sheet.write(chart.parse(text, sample_class(), none), known))
}

// Reads the class file, and then the chart with the class's first style for songs that name none.
pub fn parse_under(drawn: DrawnClass, text: Str) -> Chart {
  read = class.parse(drawn.text)
  chart.parse(text, read, read.style(drawn.feels[0].name))
}

// Returns the line and the reason that the chart is refused with, or "accepted".
pub fn refusal_under(drawn: DrawnClass, text: Str) -> Text {
  _ = parse_under(drawn, text) catch e { return "{e.line}: {e.reason}" }
  "accepted"
}

pub fn sheet_for_eva(drawn: DrawnClass, text: Str) -> Sheet {
  known = class.parse(drawn.text).student("Eva")?.known else panic("the class has Eva")
  sheet.write(parse_under(drawn, text), known)
}

// A drawn class and chart, and Eva's sheet for them.
pub data Handout { class: DrawnClass, chart: DrawnChart, sheet: Sheet, lines: List<Text> }

pub fn draw_handout(unknown: [Pitch]) -> Handout {
  drawn = draw_class(unknown)
  meant = draw_chart(drawn.feels)
  printed = sheet_for_eva(drawn, meant.text())
  Handout { class: drawn, chart: meant, sheet: printed, lines: lines_of(printed) }
}

// Each earlier row of chords has gained a bass row.
pub fn Handout.bass_row(self, row: Int) -> Str { @lines[@chart.rows[row].line + row] }

pub fn Handout.chord_row(self, row: Int) -> Str { @lines[@chart.rows[row].line + row - 1] }

// One word of the bass row, such as >F#:q.
pub data Word { name: Text, is_step: Bool, sixteenths: Int }

pub fn read_word(text: Str) -> Word {
  (name, some(values)) = text.trim_prefix(">").cut(':') else panic("a word has a length")
  sixteenths = values.split('+')
    .map(value => {
      plain = 1 << ("seqhw".find(value[0]) else panic("a length is one of these"))
      if value.ends_with(".") { plain * 3 / 2 } else { plain }
    })
    .sum()
  Word { name, is_step: text.starts_with(">"), sixteenths }
}

pub fn Word.pitch(self) -> Int? {
  letter = try (solfege.find_where(name => @name.starts_with(name)) else "CDEFGAB".find(@name[0]))
  (naturals[letter] + @name.count("#") - @name.count("b") + 12) % 12
}

// A bar line may be written with no space beside it.
pub fn signs_of(row: Str) -> List<Text> {
  spaced = row.replace("|", " | ").replace(":", " : ").replace("]", " ] ")
  unicode.words(spaced).map(word => "{word}")
}
