// Works out the bass line for a song.
part proofs/bass

import ./bars { Bar, Span }
import ./chords { Chord, Footing }
import ./cues
import ./notes { Pitch }
import ./parts { Event, Part }
import ./rhythm { Length, Meter }
import ./runs
import ./scales { Key }
import ./styles { Figure, Run, Stroke }

// Each bar has a part for each of its spans.
pub type Line = List<List<Part>>

pub spec fn is_bar_for(played: [Part], bar: Bar, known: [Pitch]) -> Bool {
  played.size == bar.spans.size
    and every at, span in bar.spans { parts.is_part_for(played[at], span, known) }
}

// Every run in the bar lands, either within the bar or on the part that follows it.
spec fn runs_land(played: [Part], next_bar: Part?) -> Bool {
  every at, part in played { runs.lands(part, played.get(at + 1) else next_bar) }
}

spec fn has_no_runs(played: [Part]) -> Bool {
  every part in played { parts.has_no_run(part.events) }
}

// The bar is played as the teacher's pattern, stops and endings have it.
spec fn follows_pattern(played: [Part], song: [Bar], bar: Int, known: [Pitch]) -> Bool {
  require 0 <= bar < song.size

  played.size == song[bar].spans.size
    and every at, part in played { cues.is_on_cue(part.events, song, bar, at, known) }
}

// The bar is the plain one, with a run wherever one fits.
spec fn is_connected(
  played: [Part],
  plain: [Part],
  next_bar: Part?,
  bar: Bar,
  key: Key,
  known: [Pitch],
) -> Bool {
  played.size == plain.size and every at, part in played {
    runs.is_connected(part, plain[at], played.get(at + 1) else next_bar, bar.style.runs, key, known)
  }
}

// The same, for a bar in its place. Only a song with no chords has no home key.
spec fn has_its_runs(
  line: [List<Part>],
  plain: [Part],
  song: [Bar],
  at: Int,
  home: Key?,
  known: [Pitch],
) -> Bool {
  require 0 <= at < song.size, line.size == song.size

  key = home else return line[at] == plain and cues.has_no_chord(song[at].spans)
  is_connected(line[at], plain, line.get(at + 1)?.first(), song[at], song[at].key else key, known)
}

// The harm to rule out, whatever the runs do: a chord that the student never plays though it's new
// or the pattern has a note for it, or a new chord that opens on anything but its root or a mark.
// Outside a figure, a bass note that the student knows stands for the root.
spec fn is_heard(events: [Event], song: [Bar], bar: Int, at: Int, known: [Pitch]) -> Bool {
  require 0 <= bar < song.size, 0 <= at < song[bar].spans.size

  chord = song[bar].spans[at].chord else return true
  bass = if cues.figure_at(song, bar, at) is none { parts.known_bass(chord, known) } else { none }
  first = events.first_where(event => event.sound is not :rest)
    else return not cues.is_fresh(song, bar, at)
      and cues.only_rests(cues.strokes_under(song, bar, at))

  match first.sound {
    :note(note) => note == (bass else chord.root) or not cues.is_fresh(song, bar, at)
    :mark => true
    :step(_) | :rest => false
  }
}

// Nor may anything spoil a stop or an ending that fits, or leave the band on a fifth there.
spec fn keeps_figure(events: [Event], song: [Bar], bar: Int, at: Int, known: [Pitch]) -> Bool {
  require 0 <= bar < song.size, 0 <= at < song[bar].spans.size

  span = song[bar].spans[at]
  chord = span.chord else return true
  figure = cues.figure_at(song, bar, at) else return true
  parts.plays(events, cues.filled_out(figure, span.length), Chord { ..chord, bass: none }, known)
    and events.last_where(event => event.sound is not :rest) is some(last)
    and (last.sound == :note(chord.root) or last.sound is :mark)
}

// Nor may a root, a fifth or a mark get in among the bass notes that the teacher has written.
spec fn keeps_bass(events: [Event], chord: Chord?, known: [Pitch]) -> Bool {
  bass = chord?.bass else return true
  not known.has(bass.pitch) or every event in events {
    event.sound == :note(bass) or event.sound is :rest | :step(_)
  }
}

pub fn arrange(song: [Bar], known: [Pitch]) -> Line {
  claim result.size == song.size
  claim every at, bar in song { is_bar_for(result[at], bar, known) }
  claim every at, played in result { runs_land(played, result.get(at + 1)?.first()) }

  // What the student reads in a bar adds up to its meter.
  claim every at, bar in song {
    result[at].sum(part => parts.total(part.events)) == bar.style.meter.bar_length()
  }

  // The line is the teacher's pattern and figures, with one of the runs wherever one fits.
  spec plain = follow_patterns(song, known)
  claim every at, played in plain {
    follows_pattern(played, song, at, known)
      and has_its_runs(result, played, song, at, home_key(song), known)
  }

  claim every bar, played in result {
    every at, part in played { is_heard(part.events, song, bar, at, known) }
  } by {
    bar_is_heard(result, plain[bar], song, bar, home_key(song), known)
  }

  claim every bar, played in result {
    every at, part in played { keeps_figure(part.events, song, bar, at, known) }
  } by {
    bar_keeps_figures(result, plain[bar], song, bar, home_key(song), known)
  }

  claim every bar, played in result {
    every at, part in played {
      cues.figure_at(song, bar, at) is not none
        or keeps_bass(part.events, song[bar].spans[at].chord, known)
    }
  } by {
    bar_keeps_bass(result, plain[bar], song, bar, home_key(song), known)
  }

  var line = follow_patterns(song, known)
  home = home_key(song) else return line

  // Going backward, each run is chosen against the notes that will really follow it.
  for at in reverse 0..song.size {
    invariant line.size == song.size
    invariant every each, bar in song { is_bar_for(line[each], bar, known) }
    invariant every left in 0..at { has_no_runs(line[left]) }
    invariant every done in at..song.size { runs_land(line[done], line.get(done + 1)?.first()) }
    invariant every left in 0..at { line[left] == plain[left] }
    invariant every done in at..song.size {
      has_its_runs(line, plain[done], song, done, home, known)
    }

    next = line.get(at + 1)?.first()
    bar = song[at]
    connect_bar(edit line[at], next, bar, bar.key else home, known)
  }

  line
}

// The key for a song that doesn't give one is that of its last chord. It's none if there's none.
fn home_key(song: [Bar]) -> Key? {
  claim if result is none {
    every bar in song { cues.has_no_chord(bar.spans) }
  }

  for _, bar in reverse song {
    for _, span in reverse bar.spans {
      if span.chord is some(chord) { return scales.key_of(chord) }
    }
  }

  none
}

fn connect_bar(edit played: List<Part>, next_bar: Part?, bar: Bar, key: Key, known: [Pitch]) {
  proved require is_bar_for(played, bar, known) and has_no_runs(played)
  claim is_bar_for(played, bar, known) and runs_land(played, next_bar)
  claim is_connected(played, old played, next_bar, bar, key, known)

  for at in reverse 0..played.size {
    // Going backward, the part after each one that's done is already as it will be played.
    invariant every done in at..played.size {
      runs.is_connected(
        played[done],
        (old played)[done],
        played.get(done + 1) else next_bar,
        bar.style.runs,
        key,
        known,
      )
    }

    next = played.get(at + 1) else next_bar
    runs.connect(edit played[at], next, bar.style.runs, key, known)
  }
}

fn follow_patterns(song: [Bar], known: [Pitch]) -> Line {
  claim result.size == song.size
  claim every at, bar in song {
    is_bar_for(result[at], bar, known) and has_no_runs(result[at])
  }

  claim every at, played in result { follows_pattern(played, song, at, known) }

  last = song.find_last_where(bar => find_last_chord(bar) is not none)
  var line: Line = [], player = Player {}
  for at in 0..song.size {
    invariant line.size == at and player.is_ready_for(song, at)

    line.push(player.play_bar(song, at, known, has_last_chord: at == last))
  }

  line
}

// Returns the index of the last span that isn't N.C.
fn find_last_chord(bar: Bar) -> Size? {
  claim (result is none) == cues.has_no_chord(bar.spans)
  claim every at, span in bar.spans {
    if span.chord is not none { (result == at) == cues.has_no_chord(bar.spans[at + 1..]) }
  }

  bar.spans.find_last_where(span => span.chord is not none)
}

// What the player remembers from one bar to the next.
type Player {
  style: Text = "",
  footing: Footing? = none,
  turn: Size = 0,  // The bars that have been played since the pattern started over.
}

// What's remembered of the chords is true of the song, up to this span.
spec fn Player.has_heard(self, song: [Bar], bar: Int, at: Int) -> Bool {
  require 0 <= bar <= song.size, at == 0 or (bar < song.size and 0 < at <= song[bar].spans.size)

  @footing == cues.chord_before(song, bar, at)?.footing()
}

// What's remembered of the pattern is true of the song, up to this span.
spec fn Player.has_counted(self, song: [Bar], bar: Int, at: Int) -> Bool {
  require 0 <= bar < song.size, 0 <= at <= song[bar].spans.size

  has_changed = any each in 1..at { cues.is_fresh(song, bar, each) }
  @style == song[bar].style.name
    and @turn == if has_changed { 0 } else { cues.bars_since_start(song, bar) + 1 }
}

spec fn Player.is_ready_for(self, song: [Bar], bar: Int) -> Bool {
  require 0 <= bar <= song.size

  @has_heard(song, bar, 0)
    and if bar == 0 { @turn == 0 } else { @has_counted(song, bar - 1, song[bar - 1].spans.size) }
}

// `has_last_chord` says that the song's last chord is in this bar, so only N.C. may follow.
fn Player.play_bar(
  edit self,
  song: [Bar],
  index: Size,
  known: [Pitch],
  has_last_chord: Bool,
) -> List<Part> {
  proved require index < song.size and @is_ready_for(song, index)
  proved require cues.has_no_chord(song[index].spans)
    or has_last_chord == cues.has_no_chord_after(song, index)
  claim is_bar_for(result, song[index], known) and has_no_runs(result)
  claim follows_pattern(result, song, index, known)
  claim @is_ready_for(song, index + 1)

  bar = song[index]
  if @style != bar.style.name or @is_change(bar.spans[0]) { @turn = 0 }
  @style = bar.style.name
  pattern = bar.style.pattern[@turn % bar.style.pattern.size]
  @turn += 1

  last_chord_at = if has_last_chord { find_last_chord(bar) } else { none }
  var played = List<Part>(), start = 0
  for at, span in bar.spans {
    invariant played.size == at and start == bar.spans[..at].sum(each => each.length)
    invariant every done in 0..at {
      cues.is_on_cue(played[done].events, song, index, done, known)
    }

    invariant @has_heard(song, index, at)
    invariant @has_counted(song, index, at)

    is_change = @is_change(span)
    prove is_change == cues.is_fresh(song, index, at)
    @footing = span.chord?.footing()

    // After a change in the middle of a bar, the pattern starts over at the next bar line.
    if at > 0 and is_change { @turn = 0 }

    ends_song = at == last_chord_at
    events = if figure_for(song, index, at, ends_song) is some(figure) {
      play_span(span.chord?.without_slash(), span.length, padded(figure, span.length), known)
    } else {
      written = strokes_between(pattern, start, start + span.length, bar.style.meter, is_change)
      play_span(span.chord, span.length, with_roots(written, is_change, ends_song), known)
    }

    played.push(Part { span, events })
    start += span.length
  }

  played
}

// G to G7 isn't a change for the bass, but G to G/B is, and so is the same chord after a break.
fn Player.is_change(self, span: Span) -> Bool {
  span.is_after_break() or span.chord?.footing() != @footing
}

// Returns the stop or the ending that takes the pattern's place, if one is called for and fits.
fn figure_for(song: [Bar], index: Size, at: Size, ends_song: Bool) -> Figure? {
  proved require index < song.size and at < song[index].spans.size
  proved require song[index].spans[at].chord is none
    or ends_song == cues.is_last_chord(song, index, at)
  claim result == cues.figure_at(song, index, at)

  bar = song[index]
  span = bar.spans[at]
  if span.chord is none { return none }
  if ends_song {
    return first_fit(bar.style.endings, span.length) else first_fit(bar.style.stops, span.length)
  }

  // Another chord is still to come, so this isn't the song's last span.
  next = bar.spans.get(at + 1) else song[index + 1].spans[0]
  band_stops = next.break_before == :stop or next.chord is none
  if band_stops { first_fit(bar.style.stops, span.length) } else { none }
}

fn first_fit(figures: [Figure], length: Length) -> Figure? {
  figures.first_where(figure => figure.sum(stroke => stroke.length) <= length)
}

// Any time that the figure leaves over is one more rest.
fn padded(take figure: Figure, length: Length) -> List<Stroke> {
  proved require styles.total(figure) <= length
  claim styles.total(result) == length and result == cues.filled_out(old figure, length)

  left = length - figure.sum(stroke => stroke.length)
  if left > 0 { figure.push(Stroke { role: :rest, length: left }) }
  figure
}

// Returns a stretch of the pattern. A change that would have only rests gets a beat of its root.
fn strokes_between(
  pattern: [Stroke],
  from: Int,
  to: Int,
  meter: Meter,
  is_change: Bool,
) -> List<Stroke> {
  proved require 0 <= from < to <= styles.total(pattern)
  claim styles.total(result) == to - from
  claim result == cues.stretch_to_play(pattern, from, to, meter, is_change)

  strokes = styles.excerpt(pattern, from, to)
  if not is_change or strokes.any(stroke => stroke.role is not :rest) { return strokes }

  root = Stroke { role: :root, length: min(meter.beat_length(), to - from) }
  [root] + styles.excerpt(pattern, from + root.length, to)
}

// A chord's first note is its root, and a song ends on the root, whatever the pattern has there.
fn with_roots(take strokes: List<Stroke>, is_change: Bool, ends_song: Bool) -> List<Stroke> {
  claim styles.total(result) == styles.total(old strokes) and result.size == (old strokes).size
  claim every at, written in old strokes {
    result[at].length == written.length
      and result[at].role == cues.role_in(old strokes, at, is_change, ends_song)
  }

  var owes_root = is_change
  for at, edit stroke in strokes {
    invariant owes_root == (is_change and cues.only_rests((old strokes)[..at]))

    if stroke.role is :rest { continue }
    if owes_root or ends_song { stroke.role = :root }
    owes_root = false
  }

  strokes
}

fn play_span(chord: Chord?, length: Length, strokes: [Stroke], known: [Pitch]) -> List<Event> {
  claim if styles.total(strokes) == length { parts.total(result) == length }
  claim every event in result { parts.is_playable(event.sound, chord, known) }
  claim parts.has_no_run(result)
  claim if chord is some(sounding) {
    parts.plays(result, strokes, sounding, known)
  } else {
    result.size == 1
  }

  sounding = chord else return [Event { sound: :rest, length }]
  parts.play(strokes, sounding, known)
}
