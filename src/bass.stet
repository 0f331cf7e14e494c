// Works out the bass line for a song.
import ./bars { Bar, Span }
import ./notes { Pitch }
import ./parts { Event, Part }
import ./runs
import ./scales { Key }
import ./styles { Stroke }

// Each bar has a part for each of its spans.
pub type Line = List<List<Part>>

pub spec fn is_bar_for(played: [Part], bar: Bar, known: [Pitch]) -> Bool {
  played.size == bar.spans.size
    and every at, span in bar.spans { parts.is_part_for(played[at], span, known) }
}

// Every run in the bar lands, either within the bar or on the part that follows it.
spec fn runs_land(played: [Part], next_bar: Part?) -> Bool {
  every at, part in played { runs.lands(part, played.get(at + 1) else next_bar) }
}

spec fn has_no_runs(played: [Part]) -> Bool {
  every part in played { parts.has_no_run(part.events) }
}

pub fn arrange(song: [Bar], known: [Pitch]) -> Line {
  claim result.size == song.size
  claim every at, bar in song { is_bar_for(result[at], bar, known) }
  claim every at, played in result { runs_land(played, result.get(at + 1)?.first()) }

  // What the student reads in a bar adds up to its meter.
  claim every at, bar in song {
    result[at].sum(part => parts.total(part.events)) == bar.style.meter.bar_length()
  }

  var line = follow_patterns(song, known)
  home = home_key(song) else return line

  // Going backward, each run is chosen against the notes that will really follow it.
  for at in reverse 0..song.size {
    invariant line.size == song.size
    invariant every each, bar in song { is_bar_for(line[each], bar, known) }
    invariant every left in 0..at { has_no_runs(line[left]) }
    invariant every done in at..song.size { runs_land(line[done], line.get(done + 1)?.first()) }

    next = line.get(at + 1)?.first()
    bar = song[at]
    connect_bar(edit line[at], next, bar, bar.key else home, known)
  }

  line
}

// The key for a song that doesn't give one is that of its last chord. It's none if there's none.
fn home_key(song: [Bar]) -> Key? {
  for _, bar in reverse song {
    for _, span in reverse bar.spans {
      if span.chord is some(chord) { return scales.key_of(chord) }
    }
  }

  none
}

fn connect_bar(edit played: List<Part>, next_bar: Part?, bar: Bar, key: Key, known: [Pitch]) {
  proved require is_bar_for(played, bar, known) and has_no_runs(played)
  claim is_bar_for(played, bar, known) and runs_land(played, next_bar)

  for at in reverse 0..played.size {
    next = played.get(at + 1) else next_bar
    runs.connect(edit played[at], next, bar.style.runs, key, known)
  }
}

fn follow_patterns(song: [Bar], known: [Pitch]) -> Line {
  claim result.size == song.size
  claim every at, bar in song {
    is_bar_for(result[at], bar, known) and has_no_runs(result[at])
  }

  last = song.find_last_where(bar => bar.spans.any(span => span.chord is not none))
  var line: Line = [], player = Player {}
  for at, bar in song {
    invariant line.size == at
    invariant every done in 0..at {
      is_bar_for(line[done], song[done], known) and has_no_runs(line[done])
    }

    line.push(player.play_bar(bar, known, is_last: at == last))
  }

  line
}

// What the player remembers from one bar to the next.
type Player {
  style: Text = "",
  root: Pitch? = none,
  turn: Size = 0,           // The bar of the pattern that comes next.
  owes_root: Bool = false,  // No note has been played since the chord changed.
}

// `is_last` is for the bar with the song's last chord, which only N.C. may follow.
fn Player.play_bar(edit self, bar: Bar, known: [Pitch], is_last: Bool) -> List<Part> {
  claim is_bar_for(result, bar, known) and has_no_runs(result)

  if @style != bar.style.name or @is_change(bar.spans[0]) { @turn = 0 }
  @style = bar.style.name
  pattern = bar.style.pattern[@turn]
  @turn = (@turn + 1) % bar.style.pattern.size

  ending = if is_last { bar.spans.find_last_where(span => span.chord is not none) } else { none }
  var played = List<Part>(), start = 0
  for at, span in bar.spans {
    invariant played.size == at and start == bar.spans[..at].sum(each => each.length)
    invariant every done in 0..at { parts.is_part_for(played[done], bar.spans[done], known) }

    // After a change in the middle of a bar, the pattern starts over at the next bar line.
    if at > 0 and @is_change(span) { @turn = 0 }

    strokes = styles.excerpt(pattern, start, start + span.length)
    played.push(Part { span, events: @play_span(span, strokes, known, is_ending: at == ending) })
    start += span.length
  }

  played
}

// G to G7 isn't a change for the bass, but the same chord after a break is.
fn Player.is_change(self, span: Span) -> Bool {
  span.is_after_break or span.chord?.root.pitch != @root
}

fn Player.play_span(
  edit self,
  span: Span,
  take strokes: List<Stroke>,
  known: [Pitch],
  is_ending: Bool,
) -> List<Event> {
  claim if styles.total(old strokes) == span.length { parts.total(result) == span.length }
  claim every event in result { parts.is_playable(event.sound, span.chord, known) }
  claim parts.has_no_run(result)

  if @is_change(span) { @owes_root = true }
  @root = span.chord?.root.pitch
  chord = span.chord else return [Event { sound: :rest, length: span.length }]

  // A chord's first note is its root, and a song ends on the root, whatever the pattern has there.
  for edit stroke in strokes {
    if stroke.role is :rest { continue }
    if @owes_root or is_ending { stroke.role = :root }
    @owes_root = false
  }

  parts.play(strokes, chord, known)
}
