// Checks the rules on the printed sheet, as a student would read it. The notes, lengths and chords
// are spelled out here again, so that a slip in the program's own tables can't hide.
import sim
import tasks
import unicode
import ./class
import ./drawn_chart { Color, DrawnChart, Harmony, Measure, draw_chart, is_same_part }
import ./drawn_class { DrawnClass, Hit, draw_class, draw_spelling, naturals, one_in, solfege }
import ./plain_line { plain_line }
import ./samples { sample_class }

fn printed(text: Str, known: [Pitch]) -> List<Text> {
  sheet = write(chart.parse(text, sample_class(), none), known)
  sheet.text.lines().map(line => "{line}")
}

// One word of the bass row, such as >F#:q.
type Word { name: Text, is_step: Bool, sixteenths: Int }

fn read_word(text: Str) -> Word {
  (name, some(values)) = text.trim_prefix(">").cut(':') else panic("a word has a length")
  sixteenths = values.split('+')
    .map(value => {
      plain = 1 << ("seqhw".find(value[0]) else panic("a length is one of these"))
      if value.ends_with(".") { plain * 3 / 2 } else { plain }
    })
    .sum()
  Word { name, is_step: text.starts_with(">"), sixteenths }
}

fn Word.pitch(self) -> Int? {
  letter = try (solfege.find_where(name => @name.starts_with(name)) else "CDEFGAB".find(@name[0]))
  (naturals[letter] + @name.count("#") - @name.count("b") + 12) % 12
}

// A drawn class and chart, and Eva's sheet for them.
type Handout { class: DrawnClass, chart: DrawnChart, sheet: Sheet, lines: List<Text> }

fn draw_handout(unknown: [Pitch]) -> Handout {
  drawn = draw_class(unknown)
  meant = draw_chart(drawn.feels)
  read = class.parse(drawn.text)
  known = read.student("Eva")?.known else panic("the class has Eva")
  sheet = write(chart.parse(meant.lines.join("\n"), read, read.style(drawn.feels[0].name)), known)
  Handout { class: drawn, chart: meant, sheet, lines: sheet.text.lines().map(line => "{line}") }
}

// Each earlier row of chords has gained a bass row.
fn Handout.bass_row(self, row: Int) -> Str { @lines[@chart.rows[row].line + row] }

fn Handout.chord_row(self, row: Int) -> Str { @lines[@chart.rows[row].line + row - 1] }

// Returns the words that are printed in each bar of each song.
fn Handout.songs(self) -> List<List<Text>> {
  var bars = Deque<Text>()
  for at, row in @chart.rows {
    found = @bass_row(at)
      .split('|')
      .map(bar => bar.words().map(word => word.trim_chars(ascii_set(":]/"))))
      .map(words => words.filter(word => not word.is_empty()).join(" "))
      .filter(bar => not bar.is_empty())
    expect found.size == row.bar_count
    for bar in found { bars.push_back(bar) }
  }

  @chart.songs.map(song => song.map(_ => bars.pop_front() else panic("the bars were counted")))
}

// A word, with what the chart has above it.
type Placed {
  word: Word,
  chord: Harmony?,
  is_after_break: Bool,
  is_after_stop: Bool,
  has_patterns_rest: Bool,  // One of the pattern's bars rests for all of this time.
  is_in_figure: Bool = false,
}

fn rests_during(measure: Measure, from: Int, to: Int) -> Bool {
  measure.feel.pattern.any(bar => {
    jobs = bar.flat_map(hit => List.filled(hit.sixteenths, hit.job))
    jobs[from..to].all(job => job is :rest)
  })
}

fn place_words(bars: [Text], song: [Measure]) -> List<Placed> {
  var placed = List<Placed>()
  for at, measure in song {
    var time = 0
    for text in bars[at].words() {
      word = read_word(text)
      share = measure.at(time)
      end = time + word.sixteenths
      for later in time + 1..end {
        expect is_same_part(measure.at(later).chord, share.chord)
          and not measure.at(later).is_after_break
      }

      placed.push(Placed {
        word,
        chord: share.chord,
        is_after_break: share.is_after_break,
        is_after_stop: share.is_after_stop,
        has_patterns_rest: rests_during(measure, time, end),
      })

      time = end
    }

    expect time == measure.feel.sixteenths()
  }

  placed
}

fn is_change(before: Harmony?, here: Placed) -> Bool {
  here.is_after_break
    or here.chord?.root.pitch != before?.root.pitch
    or here.chord?.bass?.pitch != before?.bass?.pitch
}

// Returns the name of a slash chord's bass note, if that's to be played here.
fn Placed.bass_name(self, known: [Int]) -> Text? {
  chord = try @chord
  bass = try chord.bass
  if known.has(bass.pitch) and not @is_in_figure { bass.name(chord.is_solfege) } else { none }
}

fn expect_rules_kept(placed: [Placed], known: [Int]) {
  var owes_root = true
  for at, here in placed {
    if at > 0 and is_change(placed[at - 1].chord, here) { owes_root = true }

    chord = here.chord else {
      expect here.word.name == "-"
      continue
    }

    // Under a chord, a rest is the teacher's: in the pattern, in a figure or before a run's steps.
    if here.word.name == "-" {
      expect here.has_patterns_rest or here.is_in_figure or placed[at + 1].word.is_step
      continue
    }

    root = chord.root.pitch
    is_first = replace(edit owes_root, false)
    if here.bass_name(known) is some(bass) and not here.word.is_step {
      expect here.word.name == bass
      continue
    }

    pitch = here.word.pitch() else {
      expect here.word.name == "??" and not known.has(root)
      continue
    }

    expect known.has(pitch)
    expect not is_first or (pitch == root and not here.word.is_step)
    if here.word.is_step {
      next = placed[at + 1]
      landing = next.word.pitch() else panic("a run goes on to a note")
      expect (landing - pitch).abs() is 1 | 2 | 10 | 11
      expect not next.is_after_break
      expect next.word.is_step == is_same_part(next.chord, here.chord)
      expect next.word.is_step or next.chord?.root.pitch == landing
    } else {
      expect pitch == root or pitch == (root + chord.color.fifth) % 12
    }
  }
}

// Wherever a stop or an ending fits, expects its rhythm, with the root or a mark as the last note.
// Returns the words of each part, with those of the figures flagged.
fn with_figures_checked(bars: [Text], song: [Measure]) -> List<List<Placed>> {
  found = parts_of(bars, song)
  last_chord = found.find_last_where(((_, part)) => part[0].chord is not none)
  var placed = List<List<Placed>>()
  for at, (bar, part) in found {
    var is_in_figure = false
    if part[0].chord is some(chord)
        and (at == last_chord
          or found[at + 1].1[0].is_after_stop
          or found[at + 1].1[0].chord is none) {
      feel = song[bar].feel
      figures = if at == last_chord { feel.endings + feel.stops } else { feel.stops }
      room = part.sum(here => here.word.sixteenths)
      if figures.first_where(hits => hits.sum(hit => hit.sixteenths) <= room) is some(figure) {
        expect_figure(part.map(here => here.word), figure, chord)
        is_in_figure = true
      }
    }

    placed.push(part.map(here => Placed { ..here, is_in_figure }))
  }

  placed
}

fn expect_figure(words: [Word], figure: [Hit], chord: Harmony) {
  expect words[..figure.size].map(word => (word.name == "-", word.sixteenths))
    == figure.map(hit => (hit.job is :rest, hit.sixteenths))
  expect words[figure.size..].map(word => word.name) is [] | ["-"]
  expect words.last_where(word => word.name != "-")?.is_root_or_mark(chord) == true
}

test "the printed line keeps every rule" (unknown: List<Pitch>) {
  handout = draw_handout(unknown)
  for at, bars in handout.songs() {
    placed = with_figures_checked(bars, handout.chart.songs[at]).flat_map(part => part)
    expect_rules_kept(placed, handout.class.known)
  }
}

// Returns the words of each chord's part of each bar, with the bar's index.
fn parts_of(bars: [Text], song: [Measure]) -> List<(Int, List<Placed>)> {
  var found = List<(Int, List<Placed>)>()
  for bar in 0..song.size {
    placed = place_words(bars[bar..bar + 1], song[bar..bar + 1])
    for at, here in placed {
      if at == 0 or here.is_after_break or not is_same_part(here.chord, placed[at - 1].chord) {
        found.push((bar, []))
      }

      found[found.size - 1].1.push(here)
    }
  }

  found
}

fn Word.is_root_or_mark(self, chord: Harmony) -> Bool {
  @name == "??" or (@pitch() == chord.root.pitch and not @is_step)
}

test "every change is heard before the next chord or bar line" (unknown: List<Pitch>) {
  handout = draw_handout(unknown)
  for song, bars in handout.songs() {
    var latest: Harmony? = none
    for part in with_figures_checked(bars, handout.chart.songs[song]) {
      before = replace(edit latest, part[0].chord)
      chord = part[0].chord else continue
      if is_change(before, part[0]) {
        first = part.first_where(here => here.word.name != "-")
        if part[0].bass_name(handout.class.known) is some(bass) {
          expect first?.word.name == bass and first?.word.is_step == false
        } else {
          expect first?.word.is_root_or_mark(chord) == true
        }
      }
    }
  }
}

const familiar_names = """
  C C# Db D D# Eb E F F# Gb G G# Ab A A# Bb B
  Do Do# Reb Re Re# Mib Mi Fa Fa# Solb Sol Sol# Lab La La# Sib Si
  """

test "every note has a familiar name, or the one that the teacher wrote" (unknown: List<Pitch>) {
  handout = draw_handout(unknown)
  for song, bars in handout.songs() {
    for here in with_figures_checked(bars, handout.chart.songs[song]).flat_map(part => part) {
      (some(chord), some(pitch)) = (here.chord, here.word.pitch()) else continue
      if pitch == chord.root.pitch {
        expect here.word.name == chord.root.name(chord.is_solfege)
      } else if here.word.is_step or here.bass_name(handout.class.known) is none {
        expect familiar_names.words().has(here.word.name)
      }
    }
  }
}

fn in_sixteenths(bar: Str) -> Text {
  bar.words().map(text => "{text.cut(':').0}:{read_word(text).sixteenths}").join(" ")
}

test "the printed line is the one that the rules give, note for note" (unknown: List<Pitch>) {
  handout = draw_handout(unknown)
  for at, bars in handout.songs() {
    expect bars.map(bar => in_sixteenths(bar))
      == plain_line(handout.chart.songs[at], handout.class.known)
  }
}

// A song by its pitches alone, with a chord to each bar. Its roots are all in its key.
type Unspelled { key: (Int, Text)?, chords: List<(Int, Text)> }

fn draw_unspelled() -> Unspelled {
  tonic = Sim.below(12)
  (mode, scale) = sim.one_of([("", naturals), ("m", [0, 2, 3, 5, 7, 8, 10])])
  chords = List.filled_by(
    2 + Sim.below(12),
    _ => ((tonic + sim.one_of(scale)) % 12, "{sim.one_of(Color.all).suffix}"),
  )

  if one_in(2) { return Unspelled { key: (tonic, mode), chords } }
  last = if mode == "" and one_in(2) { ((tonic + 7) % 12, "7") } else { (tonic, mode) }
  Unspelled { key: none, chords: chords + [last] }
}

// Writes the song with one name for each pitch, and returns the pitches and rhythm of its bass row.
fn heard_in_some_spelling(song: Unspelled, drawn: DrawnClass) -> List<(Int?, Bool, Int)> {
  names = List.filled_by(12, pitch => draw_spelling(pitch).name(is_solfege: one_in(3)))
  heading = song.key.map(((tonic, mode)) => "key: {names[tonic]}{mode}") else ""
  bars = song.chords.map(((root, suffix)) => "{names[root]}{suffix}").join(" | ")
  read = class.parse(drawn.text)
  known = read.student("Eva")?.known else panic("the class has Eva")
  sheet = write(chart.parse("{heading}\n{bars}", read, read.style(drawn.feels[0].name)), known)
  sheet.text.lines()[2]
    .words()
    .filter(text => text != "|")
    .map(text => read_word(text))
    .map(word => (word.pitch(), word.is_step, word.sixteenths))
}

test "spelling changes no pitch or rhythm, if the roots are in the key" (unknown: List<Pitch>) {
  drawn = draw_class(unknown)
  song = draw_unspelled()
  expect heard_in_some_spelling(song, drawn) == heard_in_some_spelling(song, drawn)
}

test "a run that starts on the root gives the run before it a note to land on" {
  son = class.parse("style: son\nmeter: 3/4\npattern: rest:q root:q fifth:q\nrun: root:q step:q")
  sheet = write(chart.parse("style: son\n| G | C . D7 | G |", son, none), [0, 2, 4, 7, 11])
  expect sheet.text.lines()[2] == "| -:q G:q >B:q | C:q >E:q D:q | -:q G:q G:q |"
}

test "every mark is reported, with its line and the root to teach" (unknown: List<Pitch>) {
  handout = draw_handout(unknown)
  bars = handout.songs().flat_map(song => song)
  measures = handout.chart.songs.flat_map(song => song)
  var spots = List<Spot>(), done = 0
  for row in handout.chart.rows {
    end = done + row.bar_count
    var roots = List<Text>()
    for here in place_words(bars[done..end], measures[done..end]) {
      if here.word.name == "??" and here.chord is some(chord) {
        roots.push_unique(chord.root.name(chord.is_solfege))
      }
    }

    if not roots.is_empty() { spots.push(Spot { line: row.line, roots }) }
    done = end
  }

  expect handout.sheet.spots == spots
}

// Returns what's seen in each column. The second column of a wide character has nothing.
fn columns_of(line: Str) -> List<Text> {
  var columns = List<Text>()
  for c in line.chars {
    match c {
      '\t' => columns.grow_by(8 - columns.size % 8, " ")
      '\u{a0}' => columns.push(" ")
      '\u{301}' | '\u{303}' => columns[columns.size - 1].push_char(c)
      '🎺' => columns.append(["🎺", ""])
      else => columns.push("{c}")
    }
  }

  columns
}

// Returns the column where each word starts, bar by bar, apart from the label and any breaks.
fn word_columns(row: Str, label: Str) -> List<List<Int>> {
  plain = row.replace("|:", "| ").replace("|]", "| ").replace(":|", " |").replace("//", "  ")
  columns = columns_of(plain)
  var bars: List<List<Int>> = [[]]
  for at in columns_of(label).size..columns.size {
    if columns[at] == "|" {
      bars.push([])
    } else if columns[at] != " " and (at == 0 or columns[at - 1] is " " | "|") {
      bars[bars.size - 1].push(at)
    }
  }

  bars.filter(bar => not bar.is_empty())
}

fn is_closing(column: Str) -> Bool { column is "," | "!" | "?" | "…" | "»" | "”" | ")" }

fn is_opening(column: Str) -> Bool { column is "¿" | "¡" | "«" | "“" | "(" }

fn letters_before(columns: [Text], end: Int) -> Text {
  columns.first_items(end).filter(each => each is not " " | "-" and not is_closing(each)).join("")
}

test "every chord stays over its syllable, in every verse" (unknown: List<Pitch>) {
  handout = draw_handout(unknown)
  for index, row in handout.chart.rows {
    before = word_columns(handout.chart.lines[row.line - 1], row.label).flat_map(bar => bar)
    after = word_columns(handout.chord_row(index), row.label).flat_map(bar => bar)
    expect after.size == before.size

    for verse in row.line..row.line + row.verse_count {
      written = columns_of(handout.chart.lines[verse])
      widened = columns_of(handout.lines[verse + index + 1])
      for at, column in before {
        expect letters_before(widened, after[at]) == letters_before(written, column)

        // Punctuation stays with its word, and half of a wide character can't move on its own.
        if written.get(column) is some(under) and not is_closing(under) and under != "" {
          expect widened[after[at]] == under
        }
      }
    }
  }
}

// Counts the hyphens that stand between a mark and its word.
fn parted_marks(line: Str) -> Int {
  columns = columns_of(line)
  var count = 0
  for at in 1..columns.size {
    if is_opening(columns[at - 1]) and columns[at] == "-" { count += 1 }
    if columns[at - 1] == "-" and is_closing(columns[at]) { count += 1 }
  }

  count
}

test "widening never parts a mark from its word" (unknown: List<Pitch>) {
  handout = draw_handout(unknown)
  for index, row in handout.chart.rows {
    for verse in row.line..row.line + row.verse_count {
      widened = handout.lines[verse + index + 1]
      expect parted_marks(widened) <= parted_marks(handout.chart.lines[verse])
    }
  }
}

fn bar_line_columns(row: Str) -> List<Bool> {
  columns_of(row.cut_last('|').0).map(column => column == "|")
}

test "every note stands under the symbol that it starts in" (unknown: List<Pitch>) {
  handout = draw_handout(unknown)
  for index, row in handout.chart.rows {
    chords = handout.chord_row(index)
    bass_row = handout.bass_row(index)
    expect bar_line_columns(bass_row) == bar_line_columns(chords)

    symbols = word_columns(chords, row.label)
    for bar, starts in word_columns(bass_row, "") {
      lengths = starts.map(at => read_word(bass_row[at..].cut(' ').0).sixteenths)
      share = lengths.sum() / symbols[bar].size
      for at, column in starts {
        time = lengths[..at].sum()
        expect symbols[bar].find_last_where(symbol => symbol <= column) == time / share
        if time % share == 0 { expect column == symbols[bar][time / share] }
      }
    }
  }
}

// Joins up the words that hyphens split.
fn whole_words(line: Str) -> List<Text> {
  pieces = columns_of(line).join("").split('-').map(piece => piece.trim_start())
  pieces.join("").words().map(word => "{word}")
}

// A bar line may be written with no space beside it.
fn signs_of(row: Str) -> List<Text> {
  spaced = row.replace("|", " | ").replace(":", " : ").replace("]", " ] ")
  unicode.words(spaced).map(word => "{word}")
}

test "no chord or word of a chart is lost" (unknown: List<Pitch>) {
  handout = draw_handout(unknown)
  var lines = handout.lines
  for index, row in reverse handout.chart.rows { lines.remove(row.line + index) }
  expect lines.size == handout.chart.lines.size

  for at, written in handout.chart.lines {
    if handout.chart.rows.any(row => row.line == at + 1) {
      expect signs_of(lines[at]) == signs_of(written)
    } else {
      expect whole_words(lines[at]) == whole_words(written)
      expect lines[at].count("-") >= written.count("-")
    }
  }
}

test "a damaged chart is printed or refused" (position: u16, new_char: Char?) {
  var chars = "title: Ay\nstyle: walking vals\nkey: G\nIn:\t|: G . D7 | % // | N.C. :|\n canción\n\n| Lam|D7/A |]\n".char_list()
  index = Int(position) % chars.size
  if new_char is some(c) { chars[index] = c } else { chars.truncate(index) }
  text = chars.map(c => "{c}").join("")
  _ = tasks.isolated(
    limits: tasks.Limits { cpu: :total(1s), memory: 1 << 28 },
    () => printed(text, [0, 2, 4, 7, 9, 11]).size catch _ { 0 },
  )
}

// What a teacher might write on a line that has no bar lines.
type Meaning = music | sung | hold | stop | other

table Scribble | text: Str | meaning: Meaning {
  chord        | "G"       | :music
  slash_chord  | "D7/F#"   | :music
  solfege      | "Re7"     | :music
  la_minor     | "Lam"     | :music
  silence      | "N.C."    | :music
  one_dot      | "N.C"     | :music
  no_dots      | "NC"      | :music
  repeat       | "%"       | :music
  la           | "La"      | :sung
  loud_la      | "LA"      | :sung
  dot          | "."       | :hold
  slashes      | "//"      | :stop
  word         | "amor"    | :other
  small_la     | "la"      | :other
}

const break_labels: List<Text> = ["[N.C.] ", " [//]", "[Coro, NC]: ", "// Coro: ", "\tCoro (N.C.):"]

const plain_labels: List<Text> = [
  "", "  ", "Intro: ", "Intro:", "\tCanción 2:\t", "[A] ", " [Puente: 2 veces]", "[Intro]: ",
]

const labels = plain_labels + break_labels

const spaces: List<Text> = [" ", "\t", " \u{a0}"]

type Reading = refused | as_break | as_words

fn right_reading(label: Str, scribbles: [Scribble]) -> Reading {
  meanings = scribbles.map(scribble => scribble.meaning)
  if meanings.has(:music) and not meanings.has(:other) { return :refused }
  if break_labels.has(label) and (label.has('[') or scribbles.is_empty()) { return :as_break }
  if Set.of(meanings).keys() == [:stop] { :as_break } else { :as_words }
}

// Puts the line between two chords that a run would join, and tells from the sheet how it was read.
fn reading_of(line: Str) -> Reading {
  rows = printed("style: walking vals\n| D7                 |\n{line}\n| G |", [
    2, 4, 6, 7,
  ]) catch e {
    expect e.line == 3 and e.reason.starts_with("these chords need bar lines")
    return :refused
  }

  if rows[2].has('>') {
    expect unicode.words(rows[3]) == unicode.words(line)
    return :as_words
  }

  expect rows[3] == line
  :as_break
}

fn expect_read_rightly(label: Str, scribbles: [Scribble], space: Str) {
  line = label + scribbles.map(scribble => scribble.text).join(space)
  expect (line, reading_of(line)) == (line, right_reading(label, scribbles))
}

test "every short line with no bar lines is music, a break or words" {
  label = each(labels)
  expect_read_rightly(label, [], " ")
  for first in Scribble.all {
    expect_read_rightly(label, [first], " ")
    for second in Scribble.all { expect_read_rightly(label, [first, second], " ") }
  }
}

test "any line with no bar lines is music, a break or words" (scribbles: List<Scribble>) {
  expect_read_rightly(sim.one_of(labels), scribbles, sim.one_of(spaces))
}

test "a row of chords that has lost its bar lines is always reported" (unknown: List<Pitch>) {
  meant = draw_chart(draw_class(unknown).feels)
  row = sim.one_of(meant.rows)
  bars = meant.lines[row.line - 1][row.label.size..]
  symbols = bars.replace("|", " ").replace(":", " ").replace("]", " ")

  // Rule 8 lets off a sung "La", and dots alone have no chord.
  if unicode.words(symbols).all(word => word is "La" | "." | "//") { return }
  expect reading_of(sim.one_of(labels) + symbols) == :refused
}

fn refusal(meant: DrawnChart, drawn: DrawnClass) -> Text {
  read = class.parse(drawn.text)
  _ = chart.parse(meant.lines.join("\n"), read, read.style(drawn.feels[0].name)) catch e {
    return "{e.line}: {e.reason}"
  }

  "accepted"
}

test "a colon never makes a label of several chords" (unknown: List<Pitch>) {
  drawn = draw_class(unknown)
  var meant = draw_chart(drawn.feels)
  row = sim.one_of(meant.rows)
  bars = meant.lines[row.line - 1][row.label.size..]
  signs = signs_of(bars).filter(sign => sign is not "|" | ":" | "]").first_items(2 + Sim.below(4))

  // One chord may be a section's name, as in "A:".
  if signs.count(sign => sign != "//") < 2 { return }

  colon = sim.one_of(["", " "]) + ":" + sim.one_of(spaces)
  meant.lines[row.line - 1] = signs.join(sim.one_of(spaces)) + colon + sim.one_of(["|", bars])
  expect refusal(meant, drawn).starts_with("{row.line}: a colon makes these chords a label")
}

// On a line of bars, music is only a label if it's a section's name, such as "A:" or "// A:".
fn is_label(scribbles: [Scribble], gap: Str) -> Bool {
  if scribbles.any(scribble => scribble.meaning is :other) { return true }
  first = scribbles.find_where(scribble => scribble is not :slashes) else return true
  first == scribbles.size - 1 and gap == "" and scribbles[first] is not :dot | :repeat
}

fn expect_label_or_refusal(scribbles: [Scribble], space: Str, gap: Str) {
  line = "{scribbles.map(scribble => scribble.text).join(space)}{gap}: | G |"
  _ = printed("style: vals\n{line}", [7]) catch e {
    expect e.line == 2 and e.reason.starts_with("a colon makes these chords a label")
    expect (line, is_label(scribbles, gap)) == (line, false)
    return
  }

  expect (line, is_label(scribbles, gap)) == (line, true)
}

test "a colon makes a label of a few symbols only if they name a section" {
  (gap, first) = (each("", " "), each(Scribble.all))
  expect_label_or_refusal([first], " ", gap)
  for second in Scribble.all {
    expect_label_or_refusal([first, second], " ", gap)
    for third in Scribble.all { expect_label_or_refusal([first, second, third], " ", gap) }
  }
}

test "the same goes for any symbols and spaces" (scribbles: List<Scribble>) {
  expect_label_or_refusal(scribbles, sim.one_of(spaces), sim.one_of(spaces + [""]))
}

test "any chart is refused at its first late key, and only if it has one" (unknown: List<Pitch>) {
  drawn = draw_class(unknown)
  meant = draw_chart(drawn.feels, allows_late_key: true)
  refused =
    meant.late_key_line.map(line => "{line}: this song needs a \"key:\" above its first bars too")
  expect refusal(meant, drawn) == (refused else "accepted")
}
