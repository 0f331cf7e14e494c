// Why every chord is heard: the pattern or a figure opens it on its root or bass note, and a run
// keeps that note or plays it. And why every figure is played whole, and every bass note is kept.
part of bass

proof fn pattern_is_heard(events: [Event], song: [Bar], bar: Int, at: Int, known: [Pitch]) {
  require 0 <= bar < song.size, 0 <= at < song[bar].spans.size
  require cues.is_on_cue(events, song, bar, at, known)
  claim is_heard(events, song, bar, at, known)
}

proof fn run_is_heard(
  events: [Event],
  plain: Part,
  run: Run,
  song: [Bar],
  bar: Int,
  at: Int,
  known: [Pitch],
) {
  require 0 <= bar < song.size, 0 <= at < song[bar].spans.size
  require plain.span == song[bar].spans[at], is_heard(plain.events, song, bar, at, known)
  require cues.figure_at(song, bar, at) is none
  require styles.is_well_formed(run), runs.ends_with(events, plain, run, known)
  claim is_heard(events, song, bar, at, known)
}

proof fn bar_is_heard(
  line: [List<Part>],
  plain: [Part],
  song: [Bar],
  bar: Int,
  home: Key?,
  known: [Pitch],
) {
  require 0 <= bar < song.size, line.size == song.size, is_bar_for(plain, song[bar], known)
  require every at, each in song { is_bar_for(line[at], each, known) }
  require follows_pattern(plain, song, bar, known),
    has_its_runs(line, plain, song, bar, home, known)
  claim every at, part in line[bar] { is_heard(part.events, song, bar, at, known) } by {
    pattern_is_heard(plain[at].events, song, bar, at, known)
    if cues.figure_at(song, bar, at) is not none {
      prove part == plain[at]  // No run starts in a figure.
    } else if song[bar].style.runs.first_where(
      run => runs.ends_with(part.events, plain[at], run, known)
    ) is some(run) {
      run_is_heard(part.events, plain[at], run, song, bar, at, known)
    }
  }
}

proof fn figure_is_kept(events: [Event], song: [Bar], bar: Int, at: Int, known: [Pitch]) {
  require 0 <= bar < song.size, 0 <= at < song[bar].spans.size
  require cues.is_on_cue(events, song, bar, at, known)
  claim keeps_figure(events, song, bar, at, known)
}

// A figure comes before a break, silence or the song's end, so no run can start in it.
proof fn bar_keeps_figures(
  line: [List<Part>],
  plain: [Part],
  song: [Bar],
  bar: Int,
  home: Key?,
  known: [Pitch],
) {
  require 0 <= bar < song.size, line.size == song.size
  require every at, each in song { is_bar_for(line[at], each, known) }
  require follows_pattern(plain, song, bar, known),
    has_its_runs(line, plain, song, bar, home, known)
  claim every at, part in line[bar] { keeps_figure(part.events, song, bar, at, known) } by {
    figure_is_kept(plain[at].events, song, bar, at, known)
    prove if cues.figure_at(song, bar, at) is not none { part == plain[at] }
  }
}

// Before its steps, a run has only the pattern's notes, and its own, which are chosen the same way.
proof fn bar_keeps_bass(
  line: [List<Part>],
  plain: [Part],
  song: [Bar],
  bar: Int,
  home: Key?,
  known: [Pitch],
) {
  require 0 <= bar < song.size, line.size == song.size, is_bar_for(plain, song[bar], known)
  require follows_pattern(plain, song, bar, known),
    has_its_runs(line, plain, song, bar, home, known)
  claim every at, part in line[bar] {
    cues.figure_at(song, bar, at) is not none
      or keeps_bass(part.events, song[bar].spans[at].chord, known)
  }
}
