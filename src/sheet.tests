// Checks the notes on the printed sheet, as a student would read it. The notes, lengths and chords
// are spelled out in the tests again, so that a slip in the program's own tables can't hide.
import sim
import tasks
import ./class
import ./drawn_chart { Color, Harmony, Measure, is_same_part }
import ./drawn_class { DrawnClass, Hit, draw_class, draw_spelling, naturals, one_in }
import ./handouts { Handout, Word, draw_handout, printed_lines, read_word, sheet_for_eva }
import ./plain_line { plain_line }

// Returns the words that are printed in each bar of each song.
fn Handout.songs(self) -> List<List<Text>> {
  var bars = Deque<Text>()
  for at, row in @chart.rows {
    found = @bass_row(at)
      .split('|')
      .map(bar => bar.words().map(word => word.trim_chars(ascii_set(":]/"))))
      .map(words => words.filter(word => not word.is_empty()).join(" "))
      .filter(bar => not bar.is_empty())
    expect found.size == row.bar_count
    for bar in found { bars.push_back(bar) }
  }

  @chart.songs.map(song => song.map(_ => bars.pop_front() else panic("the bars were counted")))
}

// A word, with what the chart has above it.
type Placed {
  word: Word,
  chord: Harmony?,
  is_after_break: Bool,
  is_after_stop: Bool,
  has_patterns_rest: Bool,  // One of the pattern's bars rests for all of this time.
  is_in_figure: Bool = false,
}

fn rests_during(measure: Measure, from: Int, to: Int) -> Bool {
  measure.feel.pattern.any(bar => {
    jobs = bar.flat_map(hit => List.filled(hit.sixteenths, hit.job))
    jobs[from..to].all(job => job is :rest)
  })
}

fn place_words(bars: [Text], song: [Measure]) -> List<Placed> {
  var placed = List<Placed>()
  for at, measure in song {
    var time = 0
    for text in bars[at].words() {
      word = read_word(text)
      share = measure.at(time)
      end = time + word.sixteenths
      for later in time + 1..end {
        expect is_same_part(measure.at(later).chord, share.chord)
          and not measure.at(later).is_after_break
      }

      placed.push(Placed {
        word,
        chord: share.chord,
        is_after_break: share.is_after_break,
        is_after_stop: share.is_after_stop,
        has_patterns_rest: rests_during(measure, time, end),
      })

      time = end
    }

    expect time == measure.feel.sixteenths()
  }

  placed
}

fn is_change(before: Harmony?, here: Placed) -> Bool {
  here.is_after_break
    or here.chord?.root.pitch != before?.root.pitch
    or here.chord?.bass?.pitch != before?.bass?.pitch
}

// Returns the name of a slash chord's bass note, if that's to be played here.
fn Placed.bass_name(self, known: [Int]) -> Text? {
  chord = try @chord
  bass = try chord.bass
  if known.has(bass.pitch) and not @is_in_figure { bass.name(chord.is_solfege) } else { none }
}

fn expect_rules_kept(placed: [Placed], known: [Int]) {
  var owes_root = true
  for at, here in placed {
    if at > 0 and is_change(placed[at - 1].chord, here) { owes_root = true }

    chord = here.chord else {
      expect here.word.name == "-"
      continue
    }

    // Under a chord, a rest is the teacher's: in the pattern, in a figure or before a run's steps.
    if here.word.name == "-" {
      expect here.has_patterns_rest or here.is_in_figure or placed[at + 1].word.is_step
      continue
    }

    root = chord.root.pitch
    is_first = replace(edit owes_root, false)
    if here.bass_name(known) is some(bass) and not here.word.is_step {
      expect here.word.name == bass
      continue
    }

    pitch = here.word.pitch() else {
      expect here.word.name == "??" and not known.has(root)
      continue
    }

    expect known.has(pitch)
    expect not is_first or (pitch == root and not here.word.is_step)
    if here.word.is_step {
      next = placed[at + 1]
      landing = next.word.pitch() else panic("a run goes on to a note")
      expect (landing - pitch).abs() is 1 | 2 | 10 | 11
      expect not next.is_after_break
      expect next.word.is_step == is_same_part(next.chord, here.chord)
      expect next.word.is_step or next.chord?.root.pitch == landing
    } else {
      expect pitch == root or pitch == (root + chord.color.fifth) % 12
    }
  }
}

// Wherever a stop or an ending fits, expects its rhythm, with the root or a mark as the last note.
// Returns the words of each part, with those of the figures flagged.
fn with_figures_checked(bars: [Text], song: [Measure]) -> List<List<Placed>> {
  found = parts_of(bars, song)
  last_chord = found.find_last_where(((_, part)) => part[0].chord is not none)
  var placed = List<List<Placed>>()
  for at, (bar, part) in found {
    var is_in_figure = false
    if part[0].chord is some(chord)
        and (at == last_chord
          or found[at + 1].1[0].is_after_stop
          or found[at + 1].1[0].chord is none) {
      feel = song[bar].feel
      figures = if at == last_chord { feel.endings + feel.stops } else { feel.stops }
      room = part.sum(here => here.word.sixteenths)
      if figures.first_where(hits => hits.sum(hit => hit.sixteenths) <= room) is some(figure) {
        expect_figure(part.map(here => here.word), figure, chord)
        is_in_figure = true
      }
    }

    placed.push(part.map(here => Placed { ..here, is_in_figure }))
  }

  placed
}

fn expect_figure(words: [Word], figure: [Hit], chord: Harmony) {
  expect words[..figure.size].map(word => (word.name == "-", word.sixteenths))
    == figure.map(hit => (hit.job is :rest, hit.sixteenths))
  expect words[figure.size..].map(word => word.name) is [] | ["-"]
  expect words.last_where(word => word.name != "-")?.is_root_or_mark(chord) == true
}

test "the printed line keeps every rule" (unknown: List<Pitch>) {
  handout = draw_handout(unknown)
  for at, bars in handout.songs() {
    placed = with_figures_checked(bars, handout.chart.songs[at]).flat_map(part => part)
    expect_rules_kept(placed, handout.class.known)
  }
}

// Returns the words of each chord's part of each bar, with the bar's index.
fn parts_of(bars: [Text], song: [Measure]) -> List<(Int, List<Placed>)> {
  var found = List<(Int, List<Placed>)>()
  for bar in 0..song.size {
    placed = place_words(bars[bar..bar + 1], song[bar..bar + 1])
    for at, here in placed {
      if at == 0 or here.is_after_break or not is_same_part(here.chord, placed[at - 1].chord) {
        found.push((bar, []))
      }

      found[found.size - 1].1.push(here)
    }
  }

  found
}

fn Word.is_root_or_mark(self, chord: Harmony) -> Bool {
  @name == "??" or (@pitch() == chord.root.pitch and not @is_step)
}

test "every change is heard before the next chord or bar line" (unknown: List<Pitch>) {
  handout = draw_handout(unknown)
  for song, bars in handout.songs() {
    var latest: Harmony? = none
    for part in with_figures_checked(bars, handout.chart.songs[song]) {
      before = replace(edit latest, part[0].chord)
      chord = part[0].chord else continue
      if is_change(before, part[0]) {
        first = part.first_where(here => here.word.name != "-")
        if part[0].bass_name(handout.class.known) is some(bass) {
          expect first?.word.name == bass and first?.word.is_step == false
        } else {
          expect first?.word.is_root_or_mark(chord) == true
        }
      }
    }
  }
}

const familiar_names = """
  C C# Db D D# Eb E F F# Gb G G# Ab A A# Bb B
  Do Do# Reb Re Re# Mib Mi Fa Fa# Solb Sol Sol# Lab La La# Sib Si
  """

test "every note has a familiar name, or the one that the teacher wrote" (unknown: List<Pitch>) {
  handout = draw_handout(unknown)
  for song, bars in handout.songs() {
    for here in with_figures_checked(bars, handout.chart.songs[song]).flat_map(part => part) {
      (some(chord), some(pitch)) = (here.chord, here.word.pitch()) else continue
      if pitch == chord.root.pitch {
        expect here.word.name == chord.root.name(chord.is_solfege)
      } else if here.word.is_step or here.bass_name(handout.class.known) is none {
        expect familiar_names.words().has(here.word.name)
      }
    }
  }
}

fn in_sixteenths(bar: Str) -> Text {
  bar.words().map(text => "{text.cut(':').0}:{read_word(text).sixteenths}").join(" ")
}

test "the printed line is the one that the rules give, note for note" (unknown: List<Pitch>) {
  handout = draw_handout(unknown)
  for at, bars in handout.songs() {
    expect bars.map(bar => in_sixteenths(bar))
      == plain_line(handout.chart.songs[at], handout.class.known)
  }
}

// A song by its pitches alone, with a chord to each bar. Its roots are all in its key.
type Unspelled { key: (Int, Text)?, chords: List<(Int, Text)> }

fn draw_unspelled() -> Unspelled {
  tonic = Sim.below(12)
  (mode, scale) = sim.one_of([("", naturals), ("m", [0, 2, 3, 5, 7, 8, 10])])
  chords = List.filled_by(
    2 + Sim.below(12),
    _ => ((tonic + sim.one_of(scale)) % 12, "{sim.one_of(Color.all).suffix}"),
  )

  if one_in(2) { return Unspelled { key: (tonic, mode), chords } }
  last = if mode == "" and one_in(2) { ((tonic + 7) % 12, "7") } else { (tonic, mode) }
  Unspelled { key: none, chords: chords + [last] }
}

// Writes the song with one name for each pitch, and returns the pitches and rhythm of its bass row.
fn heard_in_some_spelling(song: Unspelled, drawn: DrawnClass) -> List<(Int?, Bool, Int)> {
  names = List.filled_by(12, pitch => draw_spelling(pitch).name(is_solfege: one_in(3)))
  setting = song.key.map(((tonic, mode)) => "key: {names[tonic]}{mode}") else ""
  bars = song.chords.map(((root, suffix)) => "{names[root]}{suffix}").join(" | ")
  sheet = sheet_for_eva(drawn, "{setting}\n{bars}")
  sheet.text.lines()[2]
    .words()
    .filter(text => text != "|")
    .map(text => read_word(text))
    .map(word => (word.pitch(), word.is_step, word.sixteenths))
}

test "spelling changes no pitch or rhythm, if the roots are in the key" (unknown: List<Pitch>) {
  drawn = draw_class(unknown)
  song = draw_unspelled()
  expect heard_in_some_spelling(song, drawn) == heard_in_some_spelling(song, drawn)
}

test "a run that starts on the root gives the run before it a note to land on" {
  son = class.parse("style: son\nmeter: 3/4\npattern: rest:q root:q fifth:q\nrun: root:q step:q")
  sheet = write(chart.parse("style: son\n| G | C . D7 | G |", son, none), [0, 2, 4, 7, 11])
  expect sheet.text.lines()[2] == "| -:q G:q >B:q | C:q >E:q D:q | -:q G:q G:q |"
}

test "every mark is reported, with its line and the root to teach" (unknown: List<Pitch>) {
  handout = draw_handout(unknown)
  bars = handout.songs().flat_map(song => song)
  measures = handout.chart.songs.flat_map(song => song)
  var spots = List<Spot>(), done = 0
  for row in handout.chart.rows {
    end = done + row.bar_count
    var roots = List<Text>()
    for here in place_words(bars[done..end], measures[done..end]) {
      if here.word.name == "??" and here.chord is some(chord) {
        roots.push_unique(chord.root.name(chord.is_solfege))
      }
    }

    if not roots.is_empty() { spots.push(Spot { line: row.line, roots }) }
    done = end
  }

  expect handout.sheet.spots == spots
}

test "a damaged chart is printed or refused" (position: u16, new_char: Char?) {
  var chars = "title: Ay\nstyle: walking vals\nkey: G\nIn:\t|: G . D7 | % // | N.C. :|\n canción\n\n| Lam|D7/A |]\n".char_list()
  index = Int(position) % chars.size
  if new_char is some(c) { chars[index] = c } else { chars.truncate(index) }
  text = chars.map(c => "{c}").join("")
  _ = tasks.isolated(
    limits: tasks.Limits { cpu: :total(1s), memory: 1 << 28 },
    () => printed_lines(text, [0, 2, 4, 7, 9, 11]).size catch _ { 0 },
  )
}
