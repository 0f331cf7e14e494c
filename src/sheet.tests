// Checks the rules on the printed sheet, as a student would read it. The notes, lengths and chords
// are spelled out here again, so that a slip in the program's own tables can't hide.
import sim
import tasks
import unicode
import ./samples { sample_class }

table Symbol | text: Str | root: Int? | fifth: Int? {
  g          | "G"       | 7          | 2
  c          | "C"       | 0          | 7
  d7         | "D7"      | 2          | 9
  am         | "Am"      | 9          | 4
  e7         | "E7"      | 4          | 11
  b_flat     | "Bb"      | 10         | 5
  f_sharp    | "F#dim"   | 6          | 0
  silence    | "N.C."    | none       | none
}

table Feel | style: Str       | beats: Int | sixteenths: Int {
  vals     | "walking vals"   | 3          | 12
  bolero   | "walking bolero" | 2          | 16
  son      | "walking son"    | 2          | 12
  polka    | "polka"          | 4          | 8
}

table Ending | text: Str               | is_break: Bool {
  plain      | " |"                    | false
  tight      | "|"                     | false
  wide       | "                    |" | false
  double     | " ||"                   | true
  stop       | " // |"                 | true
}

// A bar is one chord, which gives way to `last` on its final symbol if there is one.
type Measure { first: Symbol, last: Symbol?, ending: Ending }

fn Measure.symbols(self, feel: Feel) -> List<Symbol> {
  last = @last else return [@first]
  List.filled(feel.beats - 1, @first) + [last]
}

fn chord_row(measures: [Measure], feel: Feel) -> Text {
  var row = "|"
  for measure in measures {
    row.add(" {measure.symbols(feel).map(symbol => symbol.text).join(" ")}{measure.ending.text}")
  }

  row
}

fn printed(text: Str, known: [Pitch]) -> List<Text> {
  sheet = write(chart.parse(text, sample_class(), none), known)
  sheet.text.lines().map(line => "{line}")
}

// One word of the bass row, such as >F#:q.
type Word { name: Text, is_step: Bool, sixteenths: Int }

fn read_word(text: Str) -> Word {
  (name, some(values)) = text.trim_prefix(">").cut(':') else panic("a word has a length")
  sixteenths = values.split('+')
    .map(value => {
      plain = 1 << ("seqhw".find(value[0]) else panic("a length is one of these"))
      if value.ends_with(".") { plain * 3 / 2 } else { plain }
    })
    .sum()
  Word { name, is_step: text.starts_with(">"), sixteenths }
}

fn Word.pitch(self) -> Int? {
  natural = try "C_D_EF_G_A_B".find(@name[0])
  (natural + @name.count("#") - @name.count("b") + 12) % 12
}

// A word, with what the chart has above it.
type Placed { word: Word, chord: Symbol, is_after_break: Bool }

fn place_words(bass_row: Str, measures: [Measure], feel: Feel) -> List<Placed> {
  signs_out = bass_row.replace("//", "").replace("||", "|")
  bars = signs_out.trim_chars("|").split('|').list()
  expect bars.size == measures.size

  var placed = List<Placed>()
  for at, measure in measures {
    symbols = measure.symbols(feel)
    var time = 0
    for text in bars[at].words() {
      word = read_word(text)
      chord = symbols[time * symbols.size / feel.sixteenths]
      expect chord == symbols[(time + word.sixteenths - 1) * symbols.size / feel.sixteenths]
      is_after_break = time == 0 and at > 0 and measures[at - 1].ending.is_break
      time += word.sixteenths
      placed.push(Placed { word, chord, is_after_break })
    }

    expect time == feel.sixteenths
  }

  placed
}

test "the printed line keeps every rule" (
  first: Measure,
  others: List<Measure>,
  feel: Feel,
  unknown: List<Pitch>,
) {
  measures = [first] + others
  var known = List<Pitch>()
  for pitch in 0..12 {
    if not unknown.has(pitch) { known.push(pitch) }
  }

  rows = printed("style: {feel.style}\n{chord_row(measures, feel)}", known)
  placed = place_words(rows[2], measures, feel)
  for at, here in placed {
    root = here.chord.root else {
      expect here.word.name == "-"
      continue
    }

    pitch = here.word.pitch() else {
      expect here.word.name == "-" or (here.word.name == "??" and not known.has(root))
      continue
    }

    expect known.has(pitch)
    if here.word.is_step {
      next = placed[at + 1]
      landing = next.word.pitch() else panic("a run goes on to a note")
      expect (landing - pitch).abs() is 1 | 2 | 10 | 11
      expect not next.is_after_break
      expect next.word.is_step == (next.chord == here.chord)
      expect next.word.is_step or next.chord.root == landing
    } else {
      expect pitch == root or pitch == here.chord.fifth
    }
  }
}

table Syllable | text: Str {
  short        | "a"
  long         | "canta"
  space        | " "
  hyphen       | "-"
}

fn without_padding(lyrics: Str) -> Text { lyrics.replace(" ", "").replace("-", "") }

test "every chord stays over its syllable, with its first note beneath it" (
  first: Measure,
  others: List<Measure>,
  syllables: List<Syllable>,
) {
  chords = chord_row([first] + others, :vals)
  lyrics = syllables.map(syllable => syllable.text).join("").repeat(4) + "ay"
  [_, new_chords, bass_row, new_lyrics] = printed("style: walking vals\n{chords}\n{lyrics}", [
    0, 2, 4, 7, 9, 11,
  ]) else panic("one row is added")
  expect new_chords.replace(" ", "") == chords.replace(" ", "")
  expect without_padding(new_lyrics) == without_padding(lyrics)

  before = word_columns(chords)
  after = word_columns(new_chords)
  for at, column in before {
    expect without_padding(new_lyrics.first_bytes(after[at]))
      == without_padding(lyrics.first_bytes(column))
    if column < lyrics.size { expect new_lyrics[after[at]] == lyrics[column] }
    if new_chords[after[at] - 2] == '|' { expect word_columns(bass_row).has(after[at]) }
  }

  for at, byte in new_chords.bytes { expect (byte == '|') == (bass_row[at] == '|') }
}

// Returns where each word starts, apart from bar lines and breaks.
fn word_columns(row: Str) -> List<Int> {
  var columns = List<Int>()
  for at in 1..row.size {
    if row[at - 1] == ' ' and row[at] is not ' ' | '|' | '/' { columns.push(at) }
  }

  columns
}

test "a damaged chart is printed or refused" (position: u16, new_char: Char?) {
  var chars = "title: Ay\nstyle: walking vals\nkey: G\nIn:\t|: G . D7 | % // | N.C. :|\n canción\n\n| Lam|D7/A |]\n".char_list()
  index = Int(position) % chars.size
  if new_char is some(c) { chars[index] = c } else { chars.truncate(index) }
  text = chars.map(c => "{c}").join("")
  _ = tasks.isolated(
    limits: tasks.Limits { cpu: :total(1s), memory: 1 << 28 },
    () => printed(text, [0, 2, 4, 7, 9, 11]).size catch _ { 0 },
  )
}

// What a teacher might write on a line that has no bar lines.
type Meaning = music | sung | hold | stop | other

table Scribble | text: Str | meaning: Meaning {
  chord        | "G"       | :music
  slash_chord  | "D7/F#"   | :music
  solfege      | "Re7"     | :music
  la_minor     | "Lam"     | :music
  silence      | "N.C."    | :music
  one_dot      | "N.C"     | :music
  no_dots      | "NC"      | :music
  repeat       | "%"       | :music
  la           | "La"      | :sung
  loud_la      | "LA"      | :sung
  dot          | "."       | :hold
  slashes      | "//"      | :stop
  word         | "amor"    | :other
  small_la     | "la"      | :other
}

const labels: List<Text> = [
  "", "  ", "Intro: ", "Intro:", "\tCanción 2:\t", "[A] ", " [Puente: 2 veces]", "[Intro]: ",
]

const spaces: List<Text> = [" ", "\t", " \u{a0}"]

type Reading = refused | as_break | as_words

fn right_reading(scribbles: [Scribble]) -> Reading {
  meanings = scribbles.map(scribble => scribble.meaning)
  if meanings.has(:other) { return :as_words }
  if meanings.has(:music) { return :refused }
  if Set.of(meanings).keys() == [:stop] { :as_break } else { :as_words }
}

// Puts the line between two chords that a run would join, and tells from the sheet how it was read.
fn reading_of(line: Str) -> Reading {
  rows = printed("style: walking vals\n| D7                 |\n{line}\n| G |", [
    2, 4, 6, 7,
  ]) catch e {
    expect e.line == 3 and e.reason.starts_with("these chords need bar lines")
    return :refused
  }

  if rows[2].has('>') {
    expect unicode.words(rows[3]) == unicode.words(line)
    return :as_words
  }

  expect rows[3] == line
  :as_break
}

fn expect_read_rightly(label: Str, scribbles: [Scribble], space: Str) {
  line = label + scribbles.map(scribble => scribble.text).join(space)
  expect (line, reading_of(line)) == (line, right_reading(scribbles))
}

test "every short line with no bar lines is music, a break or words" {
  label = each(labels)
  expect_read_rightly(label, [], " ")
  for first in Scribble.all {
    expect_read_rightly(label, [first], " ")
    for second in Scribble.all { expect_read_rightly(label, [first, second], " ") }
  }
}

test "any line with no bar lines is music, a break or words" (scribbles: List<Scribble>) {
  expect_read_rightly(sim.one_of(labels), scribbles, sim.one_of(spaces))
}

test "a row of chords that has lost its bar lines is always reported" (
  first: Measure,
  others: List<Measure>,
  feel: Feel,
) {
  row = chord_row([first] + others, feel).replace("|", " ")
  expect reading_of(sim.one_of(labels) + row) == :refused
}
