// The bass line, worked out slowly from README.md and NOTES.md. It shares no code with the program.
import ./drawn_chart { Harmony, Measure, Scale, is_same_part }
import ./drawn_class { Hit, Tone, naturals }

// The time from `start` to `end` that one chord takes in a bar.
type Stretch { bar: Int, start: Int, end: Int, chord: Harmony?, is_after_break: Bool }

fn stretches_of(song: [Measure]) -> List<Stretch> {
  var stretches = List<Stretch>()
  for bar, measure in song {
    for time in 0..measure.feel.sixteenths() {
      here = measure.at(time)
      if time == 0
          or here.is_after_break
          or not is_same_part(here.chord, measure.at(time - 1).chord) {
        stretches.push(Stretch {
          bar,
          start: time,
          end: time,
          chord: here.chord,
          is_after_break: here.is_after_break,
        })
      }

      stretches[stretches.size - 1].end += 1
    }
  }

  stretches
}

fn is_fresh(stretches: [Stretch], at: Int) -> Bool {
  at == 0
    or stretches[at].is_after_break
    or stretches[at].chord?.root.pitch != stretches[at - 1].chord?.root.pitch
    or stretches[at].chord?.bass?.pitch != stretches[at - 1].chord?.bass?.pitch
}

// Returns the bar that the pattern last started over at, as seen from this one.
fn pattern_start(song: [Measure], stretches: [Stretch], bar: Int) -> Int {
  var start = 0
  for at, stretch in stretches {
    bar_line = if stretch.start == 0 { stretch.bar } else { stretch.bar + 1 }
    if is_fresh(stretches, at) and bar_line <= bar { start = max(start, bar_line) }
  }

  for each in 1..=bar {
    if song[each].feel.name != song[each - 1].feel.name { start = max(start, each) }
  }

  start
}

fn hits_between(hits: [Hit], from: Int, to: Int) -> List<Hit> {
  var owners = List<Int>()
  for at, hit in hits { owners.grow_by(hit.sixteenths, at) }
  owners[from..to]
    .chunks_by(at => at)
    .map(same => Hit { job: hits[same[0]].job, sixteenths: same.size })
}

// Returns the stop or the ending that's played there, with any rest that follows it.
fn figure_hits(song: [Measure], stretches: [Stretch], at: Int) -> List<Hit>? {
  here = stretches[at]
  feel = song[here.bar].feel
  var choices = List<List<Hit>>()
  if stretches[at + 1..].all(later => later.chord is none) {
    choices = feel.endings + feel.stops
  } else {
    next = song[stretches[at + 1].bar].at(stretches[at + 1].start)
    if next.is_after_stop or next.chord is none { choices = feel.stops }
  }

  for hits in choices {
    left = here.end - here.start - hits.sum(hit => hit.sixteenths)
    if left == 0 { return hits }
    if left > 0 { return hits + [Hit { job: :rest, sixteenths: left }] }
  }

  none
}

fn pattern_hits(song: [Measure], stretches: [Stretch]) -> List<List<Hit>> {
  last_chord = stretches.find_last_where(stretch => stretch.chord is not none)
  var all = List<List<Hit>>(), has_sounded = false
  for at, stretch in stretches {
    pattern = song[stretch.bar].feel.pattern
    turn = (stretch.bar - pattern_start(song, stretches, stretch.bar)) % pattern.size
    var hits = hits_between(pattern[turn], stretch.start, stretch.end)
    if is_fresh(stretches, at) and hits.all(hit => hit.job is :rest) {
      beat = min(16 / song[stretch.bar].feel.unit, stretch.end - stretch.start)
      hits = hits_between(hits, beat, stretch.end - stretch.start)
      hits.insert(0, Hit { job: :root, sixteenths: beat })
    }

    if is_fresh(stretches, at) { has_sounded = false }
    for edit hit in hits {
      if hit.job is :fifth and (not has_sounded or at == last_chord) { hit.job = :root }
      if hit.job is not :rest { has_sounded = true }
    }

    all.push(figure_hits(song, stretches, at) else hits)
  }

  all
}

fn Tone.up(self, letters: Int, semitones: Int) -> Tone {
  Tone { letter: (@letter + letters + 7) % 7, pitch: (@pitch + semitones + 12) % 12 }
}

fn home_key(stretches: [Stretch]) -> Scale? {
  chord = try stretches.filter_map(stretch => stretch.chord).last()
  if chord.color.core() == (some(4), 7, some(10)) {
    return Scale { tonic: chord.root.up(3, 5), is_minor: false }
  }

  Scale { tonic: chord.root, is_minor: chord.color.third == 3 }
}

fn tones_of_chord(chord: Harmony) -> List<Tone> {
  var tones: List<Tone> = [chord.root, chord.root.up(4, chord.color.fifth)]
  if chord.color.third is some(third) { tones.push(chord.root.up(2, third)) }
  if chord.color.seventh is some(seventh) { tones.push(chord.root.up(6, seventh)) }
  tones + chord.color.added.map(((letters, semitones)) => chord.root.up(letters, semitones))
}

// A minor key has the notes of the major key that's a third above it.
fn tones_of_key(key: Scale) -> List<Tone> {
  tonic = if key.is_minor { key.tonic.up(2, 3) } else { key.tonic }
  List.filled_by(7, degree => tonic.up(degree, naturals[degree]))
}

fn read_in(key: Scale, root: Tone) -> Tone {
  tones_of_key(key).first_where(tone => tone.pitch == root.pitch) else root
}

// Returns a note under each of the chords, leading to the target, or none if they can't without a
// leap. `way` is 1 for up and -1 for down.
fn walk(target: Tone, step_chords: [Harmony], way: Int, key: Scale) -> List<Tone>? {
  chord = step_chords.last() else return []
  letter = target.up(-way, 0).letter
  own = tones_of_chord(chord).first_where(tone => tone.letter == letter)
  var tone = own else try tones_of_key(key).first_where(each => each.letter == letter)
  if own is none and tone.up(0, 3 * way).pitch == target.pitch { tone = tone.up(0, way) }
  if not [1, 2].any(gap => tone.up(0, gap * way).pitch == target.pitch) { return none }
  (try walk(tone, step_chords[..step_chords.size - 1], way, key)) + [tone]
}

// What's played under one chord, with the notes of any steps.
type Phrase { hits: List<Hit>, steps: List<Tone> = [] }

// `sounding` has the chord for each sixteenth of the hits.
fn with_best_run(
  hits: [Hit],
  runs: [List<Hit>],
  sounding: [Harmony],
  target: Tone,
  key: Scale,
  known: [Int],
) -> Phrase? {
  chord = sounding[0]
  shorter_way = if (target.letter - chord.root.letter + 7) % 7 <= 3 { 1 } else { -1 }
  var first_fit: Phrase? = none
  for run in runs {
    room = hits.sum(hit => hit.sixteenths) - run.sum(hit => hit.sixteenths)
    if room < 0 { continue }
    changed = hits_between(hits, 0, room) + run
    if not changed.any(hit => hit.job is :root | :fifth) { continue }

    var step_chords = List<Harmony>(), time = room
    for hit in run {
      if hit.job is :step { step_chords.push(sounding[time]) }
      time += hit.sixteenths
    }

    for way in [shorter_way, -shorter_way] {
      steps = walk(target, step_chords, way, key) else continue
      if steps[0].pitch == chord.root.pitch or steps.any(tone => not known.has(tone.pitch)) {
        continue
      }

      phrase = Phrase { hits: changed, steps }
      if chord.root.up(way, 0).letter == steps[0].letter { return phrase }
      first_fit = first_fit else phrase
    }
  }

  first_fit
}

// Returns the name of a fifth or a step.
fn easy_name(tone: Tone, chord: Harmony) -> Text {
  if tone.pitch == chord.root.pitch { return chord.root.name(chord.is_solfege) }
  names = if tone.name(is_solfege: false).has('b') { "CDDEEFGGAABB" } else { "CCDDEFFGGAAB" }
  letter = "CDEFGAB".find(names[tone.pitch]) else panic("each pitch has a letter")
  Tone { letter, pitch: tone.pitch }.name(chord.is_solfege)
}

fn words_of(phrase: Phrase, chord: Harmony, known: [Int]) -> List<Text> {
  fifth = chord.root.up(4, chord.color.fifth)
  first_step = phrase.hits.size - phrase.steps.size
  List.filled_by(phrase.hits.size, at => {
    hit = phrase.hits[at]
    name = match hit.job {
      :rest => "-"
      :step => ">{easy_name(phrase.steps[at - first_step], chord)}"
      _ if chord.bass is some(bass) and known.has(bass.pitch) => bass.name(chord.is_solfege)
      :fifth if known.has(fifth.pitch) => easy_name(fifth, chord)
      else => if known.has(chord.root.pitch) { chord.root.name(chord.is_solfege) } else { "??" }
    }

    "{name}:{hit.sixteenths}"
  })
}

// A stop or an ending ignores the slash.
fn chord_to_play(song: [Measure], stretches: [Stretch], at: Int) -> Harmony? {
  var chord = try stretches[at].chord
  if figure_hits(song, stretches, at) is not none { chord.bass = none }
  chord
}

// Returns each bar's words, with their lengths in sixteenths, as in "G:4 >A:4 >B:4".
pub fn plain_line(song: [Measure], known: [Int]) -> List<Text> {
  stretches = stretches_of(song)
  var phrases = pattern_hits(song, stretches).map(hits => Phrase { hits })
  for at in reverse 1..stretches.size {
    chord = stretches[at - 1].chord else continue
    next = chord_to_play(song, stretches, at) else continue
    if stretches[at].is_after_break or next.root.pitch == chord.root.pitch { continue }
    if phrases[at].hits[0].job is :rest or not known.has(next.root.pitch) { continue }
    if next.bass is some(bass) and known.has(bass.pitch) { continue }

    measure = song[stretches[at - 1].bar]
    key = measure.key else home_key(stretches) else panic("the song has a chord")
    (start, end) = (stretches[at - 1].start, stretches[at - 1].end)
    from = List
      .filled_by(end - start, time => measure.at(start + time))
      .filter_map(share => share.chord)
      .map(each => Harmony { ..each, root: read_in(key, each.root) })
    to = read_in(key, next.root)
    best = with_best_run(phrases[at - 1].hits, measure.feel.runs, from, to, key, known)
    if best is some(phrase) { phrases[at - 1] = phrase }
  }

  var bars = List.filled(song.size, List<Text>())
  for at, stretch in stretches {
    if chord_to_play(song, stretches, at) is some(chord) {
      bars[stretch.bar].append(words_of(phrases[at], chord, known))
    } else {
      bars[stretch.bar].push("-:{stretch.end - stretch.start}")
    }
  }

  bars.map(words => words.join(" "))
}
