// Draws a chart at random, with every kind of sign that README.md lists, and keeps what it means.
import sim
import ./drawn_class { Feel, Tone, draw_tone, one_in }

// The tones are in semitones above the root. An added one has its letters above the root first.
pub table Color | suffix: Str | third: Int? | fifth: Int | seventh: Int? | added: [(Int, Int)] {
  major         | ""          | 4           | 7          | none          | []
  dominant      | "7"         | 4           | 7          | 10            | []
  minor         | "m"         | 3           | 7          | none          | []
  minor_seventh | "m7"        | 3           | 7          | 10            | []
  major_seventh | "maj7"      | 4           | 7          | 11            | []
  diminished    | "dim"       | 3           | 6          | none          | []
  augmented     | "aug"       | 4           | 8          | none          | []
  suspended     | "sus4"      | none        | 7          | none          | [(3, 5)]
  second        | "sus2"      | none        | 7          | none          | [(1, 2)]
  sixth         | "6"         | 4           | 7          | none          | [(5, 9)]
  minor_sixth   | "m6"        | 3           | 7          | none          | [(5, 9)]
  ninth         | "9"         | 4           | 7          | 10            | [(1, 2)]
  flat_ninth    | "7b9"       | 4           | 7          | 10            | [(1, 1)]
  sharp_ninth   | "7(#9)"     | 4           | 7          | 10            | [(1, 3)]
  eleventh      | "m11"       | 3           | 7          | 10            | [(1, 2), (3, 5)]
  thirteenth    | "13"        | 4           | 7          | 10            | [(1, 2), (5, 9)]
}

pub fn Color.core(self) -> (Int?, Int, Int?) { (@third, @fifth, @seventh) }

// G/G has no bass note, since it's plain G.
pub data Harmony { root: Tone, color: Color, is_solfege: Bool, bass: Tone? = none }

// Chords that differ only in their added notes share a part.
pub fn is_same_part(a: Harmony?, b: Harmony?) -> Bool {
  (some(first), some(second)) = (a, b) else return a == b
  first.color.core() == second.color.core() and Harmony { ..first, color: second.color } == second
}

pub data Scale { tonic: Tone, is_minor: Bool }

// The part of a bar that one chord, dot or N.C. takes. A stop is any break but a bar line.
pub data Share { chord: Harmony?, is_after_break: Bool = false, is_after_stop: Bool = false }

pub data Measure { feel: Feel, key: Scale?, shares: List<Share> }

// Says what's written for one sixteenth of the bar, and whether a break comes right before it.
pub fn Measure.at(self, time: Int) -> Share {
  length = @feel.sixteenths() / @shares.size
  share = @shares[time / length]
  if time % length == 0 { share } else { Share { chord: share.chord } }
}

// A line of bars, and how many lines of lyrics are below it. Lines count from 1.
pub data Row { line: Int, label: Text, bar_count: Int, verse_count: Int }

// The first of the class's styles is for songs that don't name one.
pub data DrawnChart {
  lines: List<Text> = [],
  songs: List<List<Measure>> = [],
  rows: List<Row> = [],
  late_key_line: Int? = none,  // The first key that has chords with no key above it in its song.
}

pub fn DrawnChart.text(self) -> Text { @lines.join("\n") }

// A late key is a mistake, so it's only drawn on request.
pub fn draw_chart(feels: [Feel], allows_late_key: Bool = false) -> DrawnChart {
  // There are few chords and fewer roots, so that they often come back.
  roots = List.filled_by(1 + Sim.below(4), _ => draw_tone())
  palette = List.filled_by(2 + Sim.below(4), _ => Harmony {
    root: sim.one_of(roots),
    color: Color.all[Sim.below(if one_in(3) { Color.all.size } else { 3 })],
    is_solfege: one_in(3),
  })

  // So do the notes after a slash, which may be roots too. Some charts have none.
  basses =
    List.filled_by(Sim.below(4), _ => if one_in(3) { sim.one_of(roots) } else { draw_tone() })

  var chart = DrawnChart {}
  for song in 0..1 + Sim.below(3) {
    var writer = Writer { palette, basses, allows_late_key, feel: feels[0] }
    if song > 0 or one_in(2) {
      if one_in(3) {
        chart.lines.append(draw_unplayed(writer, feels, has_song: song > 0))
      }

      if one_in(3) { chart.lines.push(writer.draw_setting(feels)) }
      for _ in 0..Sim.below(3) { chart.lines.push(sim.one_of(["", "# nuevas", "[Lado B]"])) }
      chart.lines.push(draw_title())
    }

    for _ in 0..1 + Sim.below(3) {
      for _ in 0..Sim.below(3) {
        was_late = writer.is_late_for_key()
        chart.lines.push(writer.draw_other_line(feels))
        if was_late and writer.key is not none {
          chart.late_key_line = chart.late_key_line else chart.lines.size
        }
      }

      row = Row {
        line: chart.lines.size + 1,
        label: writer.draw_label(),
        bar_count: 1 + Sim.below(if one_in(8) { 16 } else { 4 }),
        verse_count: Sim.below(4),
      }

      chart.lines.push(row.label + writer.draw_bars(row.bar_count))
      for _ in 0..row.verse_count { chart.lines.push(draw_verse()) }
      chart.rows.push(row)
    }

    chart.songs.push(writer.measures)
  }

  chart
}

fn draw_title() -> Text { sim.one_of(["title: Ay", "Título: El rey"]) }

// Draws a setting that no bars follow: at the end of the song before, or in a song that has none.
fn draw_unplayed(take writer: Writer, feels: [Feel], has_song: Bool) -> List<Text> {
  setting = writer.draw_setting(feels)
  if has_song and one_in(2) { return [setting, "(se repite el coro)"] }
  [draw_title(), setting, sim.one_of(["", "Solo letra"])]
}

// An accent may be part of its letter, or follow it as a character of its own.
const syllables =
  "a canta sí ón ñe güe cio\u{301}n n\u{303}o É ¿qué ¡ay «ay» “ay” (ay) , ! ? … - - 🎺"

fn draw_verse() -> Text {
  pieces = syllables.words().list()
  var verse = ""
  for _ in 0..Sim.below(if one_in(4) { 120 } else { 30 }) {
    verse.add(
      if one_in(3) { sim.one_of([" ", " ", "   ", "\t", "\u{a0}"]) } else { sim.one_of(pieces) }
    )
  }

  verse + "ay"
}

// What stands between two bar lines, with the dots spelled out.
type Written { shares: List<Share> = [], ends_in_break: Bool = false }

// Writes one song.
type Writer {
  palette: List<Harmony>,
  basses: List<Tone>,
  allows_late_key: Bool,
  feel: Feel,
  key: Scale? = none,
  measures: List<Measure> = [],
  last_written: Written = Written {},
  has_break: Bool = false,
  has_stop: Bool = false,
}

const remarks: List<Text> = [
  "",
  "[Coro]",
  "# | G // | N.C. ||",
  "Canta y no llores",
  "// Ay //",
  "// Y dijo: adiós //",
]

const break_labels: List<Str> = ["// Coro:", "Coro (N.C.):", "[N.C.]:", "[//]"]

fn Writer.is_late_for_key(self) -> Bool {
  @key is none and @measures.any(measure => measure.shares.any(share => share.chord is not none))
}

fn Writer.draw_setting(edit self, feels: [Feel]) -> Text {
  if one_in(2) or (@is_late_for_key() and not @allows_late_key) {
    @feel = sim.one_of(feels)
    return "{sim.one_of(["style", "Estilo"])}: {@feel.name}"
  }

  key = Scale { tonic: draw_tone(), is_minor: one_in(2) }
  @key = key
  tonic = key.tonic.name(is_solfege: one_in(2))
  "{sim.one_of(["key", "Tono"])}: {tonic}{if key.is_minor { "m" } else { "" }}"
}

fn Writer.draw_other_line(edit self, feels: [Feel]) -> Text {
  match Sim.below(5) {
    0 | 1 => sim.one_of(remarks)
    2 | 3 => @draw_setting(feels)
    else => {
      // Before a song's first row, there's nothing to break off.
      @has_break = not @measures.is_empty()
      @has_stop = @has_break
      if one_in(2) { return sim.one_of(break_labels) }
      sim.one_of(["//", "Corte: //", "[Corte] // //", "[N.C.] Pero sigo"])
    }
  }
}

// Draws the usual sign most of the time, and otherwise one of the others or of the breaks.
fn Writer.draw_sign(edit self, usual: Str, others: [Str], breaks: [Str]) -> Text {
  if not one_in(4) { return usual }
  at = Sim.below(others.size + breaks.size)
  if at < others.size { return others[at] }
  sign = breaks[at - others.size]
  @has_break = true
  if sign.contains("//") or sign.contains("N.C.") { @has_stop = true }
  sign
}

fn Writer.draw_label(edit self) -> Text {
  indent = sim.one_of(["", "  ", "\t"])
  label = @draw_sign("", ["Intro:", "A:", "[Canción 2]", "[A]:"], breaks: break_labels)
  if label.is_empty() { indent } else { indent + label + sim.one_of([" ", "\t", "\u{a0}"]) }
}

fn Writer.draw_bars(edit self, bar_count: Int) -> Text {
  var row = @draw_sign("|", ["", "|:"], breaks: ["||:", "// |", "||"])
  for bar in 1..=bar_count {
    row.add(draw_space() + @draw_bar() + draw_space())
    if bar == bar_count and row.has('|') and one_in(8) { return row }
    row.add(@draw_sign("|", ["|:"], breaks: ["||", "|]", ":|", ":|:"]))
  }

  row + @draw_sign("", [" "], breaks: [" //"])
}

// A bar line needs no space beside it.
fn draw_space() -> Text {
  sim.one_of([" ", " ", "", "   ", "\t", "                    "])
}

fn Writer.draw_bar(edit self) -> Text {
  counts = [1, 2, 3, 4, 5, 6, 8].filter(count => {
    (@feel.beats % count == 0 or count % @feel.beats == 0) and @feel.sixteenths() % count == 0
  })

  var words = List<Text>()
  if counts.has(@last_written.shares.size) and one_in(5) {
    words = [@draw_sign("", [""], breaks: ["//"]), "%"]
  } else {
    words = @write_out(if one_in(2) { sim.one_of(counts) } else { 1 })
  }

  var shares = @last_written.shares
  if @has_break { shares[0].is_after_break = true }
  if @has_stop { shares[0].is_after_stop = true }
  @measures.push(Measure { feel: @feel, key: @key, shares })
  @has_break = @last_written.ends_in_break
  @has_stop = @has_break
  if words.has("%") { words.push(@draw_sign("", [""], breaks: ["//"])) }
  words.join(sim.one_of([" ", "   ", "\t", "\u{a0}"]))
}

fn Writer.write_out(edit self, count: Int) -> List<Text> {
  var words = List<Text>(), shares = List<Share>()
  for _ in 0..count {
    is_after_break = one_in(12)
    if is_after_break { words.push("//") }

    before = shares.last() else @last_written.shares.last()
    var chord: Harmony? = none
    if before is some(held) and one_in(if shares.is_empty() { 5 } else { 2 }) {
      chord = held.chord
      words.push(".")
    } else if one_in(10) {
      words.push(sim.one_of(["N.C.", "N.C", "NC"]))
    } else {
      (drawn, symbol) = @draw_chord()
      chord = drawn
      words.push(symbol)
    }

    shares.push(Share { chord, is_after_break, is_after_stop: is_after_break })
  }

  @last_written = Written { shares, ends_in_break: one_in(12) }
  if @last_written.ends_in_break { words.push("//") }
  words
}

// Returns a chord, and how it's written.
fn Writer.draw_chord(self) -> (Harmony, Text) {
  var chord = sim.one_of(@palette)
  if one_in(4) {
    chord.color = sim.one_of(Color.all.filter(color => color.core() == chord.color.core()))
  }

  name = "{chord.root.name(chord.is_solfege)}{chord.color.suffix}"
  if @basses.is_empty() or not one_in(2) { return (chord, name) }

  bass = sim.one_of(@basses)
  if bass.pitch != chord.root.pitch { chord.bass = bass }
  (chord, "{name}/{bass.name(is_solfege: one_in(3))}")
}
