// What the teacher's style asks for under each chord of a song, before any runs. It's only for
// claims. A place in the song is a bar's index, and a span's index in that bar.
import ./bars { Bar, Span }
import ./chords { Chord }
import ./notes { Pitch }
import ./parts { Event }
import ./rhythm { Length, Meter }
import ./styles { Figure, Role, Stroke }

pub spec fn chord_before(song: [Bar], bar: Int, at: Int) -> Chord? {
  require 0 <= bar <= song.size, at == 0 or (bar < song.size and 0 < at <= song[bar].spans.size)

  if at > 0 { return song[bar].spans[at - 1].chord }
  if bar > 0 { song[bar - 1].spans.last()?.chord } else { none }
}

spec fn lowest_pitch(chord: Chord?) -> Pitch? { chord?.bass?.pitch else chord?.root.pitch }

// The span comes after a break, or has a new root or bass note.
pub spec fn is_fresh(song: [Bar], bar: Int, at: Int) -> Bool {
  require 0 <= bar < song.size, 0 <= at < song[bar].spans.size

  span = song[bar].spans[at]
  before = chord_before(song, bar, at)
  span.break_before is not none
    or span.chord?.root.pitch != before?.root.pitch
    or lowest_pitch(span.chord) != lowest_pitch(before)
}

// The pattern starts over at the first bar line on or after a change, a break or a new style.
pub spec fn bars_since_start(song: [Bar], bar: Int) -> Int {
  require 0 <= bar < song.size
  claim 0 <= result <= bar

  starts_over = bar == 0
    or song[bar].style.name != song[bar - 1].style.name
    or is_fresh(song, bar, 0)
    or any at in 1..song[bar - 1].spans.size { is_fresh(song, bar - 1, at) }

  if starts_over { 0 } else { bars_since_start(song, bar - 1) + 1 }
}

// The bar of the pattern whose turn it is.
spec fn pattern_at(song: [Bar], bar: Int) -> [Stroke] {
  require 0 <= bar < song.size

  pattern = song[bar].style.pattern
  pattern[bars_since_start(song, bar) % pattern.size]
}

// The part of the pattern that falls under the span.
pub spec fn strokes_under(song: [Bar], bar: Int, at: Int) -> [Stroke] {
  require 0 <= bar < song.size, 0 <= at < song[bar].spans.size

  start = song[bar].spans[..at].sum(span => span.length)
  styles.stretch(pattern_at(song, bar), start, start + song[bar].spans[at].length)
}

pub spec fn only_rests(strokes: [Stroke]) -> Bool {
  every stroke in strokes { stroke.role is :rest }
}

// A change that has only rests opens with its root, for a beat or as long as there's room.
pub spec fn stretch_to_play(
  pattern: [Stroke],
  from: Int,
  to: Int,
  meter: Meter,
  is_change: Bool,
) -> [Stroke] {
  require from < to

  written = styles.stretch(pattern, from, to)
  length = min(16 / meter.unit, to - from)
  if is_change and only_rests(written) {
    [Stroke { role: :root, length }] + styles.stretch(pattern, from + length, to)
  } else {
    written
  }
}

pub spec fn has_no_chord(spans: [Span]) -> Bool {
  every span in spans { span.chord is none }
}

pub spec fn has_no_chord_after(song: [Bar], bar: Int) -> Bool {
  every later, each in song {
    if later > bar { has_no_chord(each.spans) }
  }
}

// Only N.C. comes after this place.
pub spec fn is_last_chord(song: [Bar], bar: Int, at: Int) -> Bool {
  require 0 <= bar < song.size, 0 <= at < song[bar].spans.size

  has_no_chord(song[bar].spans[at + 1..]) and has_no_chord_after(song, bar)
}

// A // or N.C. comes right after this place.
pub spec fn is_before_stop(song: [Bar], bar: Int, at: Int) -> Bool {
  require 0 <= bar < song.size, 0 <= at < song[bar].spans.size

  next = song[bar].spans.get(at + 1) else song.get(bar + 1)?.spans.first()
  next is some(span) and (span.chord is none or span.break_before == :stop)
}

// The teacher's figures for this place, from the most wanted to the least.
pub spec fn figures_at(song: [Bar], bar: Int, at: Int) -> [Figure] {
  require 0 <= bar < song.size, 0 <= at < song[bar].spans.size

  style = song[bar].style
  if song[bar].spans[at].chord is none { return [] }
  if is_last_chord(song, bar, at) { return style.endings + style.stops }
  if is_before_stop(song, bar, at) { style.stops } else { [] }
}

pub spec fn figure_at(song: [Bar], bar: Int, at: Int) -> Figure? {
  require 0 <= bar < song.size, 0 <= at < song[bar].spans.size
  claim if result is some(figure) { styles.is_framed_by_roots(figure) }

  figures_at(song, bar, at)
    .first_where(figure => styles.total(figure) <= song[bar].spans[at].length)
}

// The figure, and one rest for any time that's left.
pub spec fn filled_out(figure: [Stroke], length: Length) -> [Stroke] {
  left = length - styles.total(figure)
  figure + if left > 0 { [Stroke { role: :rest, length: left }] } else { [] }
}

// The events are the strokes, except that a chord opens with its root, and a song ends on it.
pub spec fn follows(
  events: [Event],
  strokes: [Stroke],
  chord: Chord,
  known: [Pitch],
  is_opening: Bool,
  ends_song: Bool,
) -> Bool {
  events.size == strokes.size and every at, stroke in strokes {
    events[at].length == stroke.length
      and parts.is_sound_for(
        events[at].sound,
        role_in(strokes, at, is_opening, ends_song),
        chord,
        known,
      )
  }
}

pub spec fn role_in(strokes: [Stroke], at: Int, is_opening: Bool, ends_song: Bool) -> Role {
  require 0 <= at < strokes.size

  needs_root = ends_song or (is_opening and only_rests(strokes[..at]))
  if strokes[at].role is :fifth and needs_root { :root } else { strokes[at].role }
}

// The events are the figure for this place, or else the pattern. Under N.C. they're one rest.
pub spec fn is_on_cue(events: [Event], song: [Bar], bar: Int, at: Int, known: [Pitch]) -> Bool {
  require 0 <= bar < song.size, 0 <= at < song[bar].spans.size

  spans = song[bar].spans
  chord = spans[at].chord else return events.size == 1 and events[0].sound is :rest
  if figure_at(song, bar, at) is some(figure) {
    unslashed = Chord { ..chord, bass: none }
    return parts.plays(events, filled_out(figure, spans[at].length), unslashed, known)
  }

  is_change = is_fresh(song, bar, at)
  start = spans[..at].sum(span => span.length)
  end = start + spans[at].length
  strokes = stretch_to_play(pattern_at(song, bar), start, end, song[bar].style.meter, is_change)
  follows(events, strokes, chord, known, is_change, is_last_chord(song, bar, at))
}
