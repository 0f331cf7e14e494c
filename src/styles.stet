// The teacher's rhythm patterns for a song style.
import ./rhythm { Length, Meter }

pub type Role = root | fifth | rest

// One note or rest of a pattern.
pub data Stroke { role: Role, length: Length }

pub spec fn total(strokes: [Stroke]) -> Int { strokes.sum(stroke => stroke.length) }

// The rhythm of a run, which ends at a chord change: some notes of the old chord, and then steps.
pub data Run { lead: List<Stroke>, steps: List<Length> }

pub fn Run.length(self) -> Int {
  claim result == total(@lead) + @steps.sum()

  @lead.sum(stroke => stroke.length) + @steps.sum(length => Int(length))
}

// The run has a step, and anything before its steps starts with the root.
pub spec fn is_well_formed(run: Run) -> Bool {
  run.steps.size > 0 and (run.lead.size == 0 or run.lead[0].role is :root)
}

// A stop or an ending, which is played in place of the pattern under one chord.
pub type Figure = List<Stroke>

// The figure has a note, and its first and last notes are the root.
pub spec fn is_framed_by_roots(figure: [Stroke]) -> Bool {
  figure.first_where(stroke => stroke.role is not :rest)?.role == :root
    and figure.last_where(stroke => stroke.role is not :rest)?.role == :root
}

pub type Style {
  pub readonly name: Text,
  pub readonly meter: Meter,
  pub readonly pattern: List<List<Stroke>>,  // Bars that are played in turn.

  // Each of these is in the teacher's order of preference.
  pub readonly runs: List<Run> = [],
  pub readonly stops: List<Figure> = [],
  pub readonly endings: List<Figure> = [],
}
  claim @pattern.size > 0
  claim every bar in @pattern { total(bar) == @meter.bar_length() }
  claim every run in @runs { is_well_formed(run) }
  claim every figure in @stops { is_framed_by_roots(figure) }
  claim every figure in @endings { is_framed_by_roots(figure) }

// A style that can't be played, and why, in words for the teacher.
pub data Invalid { reason: Text }

// Reads a pattern such as "root:q rest:h | fifth:q rest:h".
pub fn Style.new(name: Str, meter: Meter, pattern: Str) -> Style {
  var bars = List<List<Stroke>>()
  for text in pattern.trim_chars("|").split('|') {
    strokes = text.words().map(word => parse_stroke(word))
    if strokes.is_empty() {
      fail Invalid { reason: "bar {bars.size + 1} of the pattern is empty" }
    }

    length = strokes.sum(stroke => stroke.length)
    if length != meter.bar_length() {
      fail Invalid { reason: wrong_length("bar {bars.size + 1} of the pattern", length, meter) }
    }

    bars.push(strokes)
  }

  Style { name, meter, pattern: bars }
}

// Reads a run such as "root:q step:q step:q".
pub fn Style.add_run(edit self, text: Str) {
  var run = Run { lead: [], steps: [] }
  for word in text.words() {
    if word.cut(':').0 == "step" {
      run.steps.push(split_length(word).1)
    } else if run.steps.is_empty() {
      run.lead.push(parse_stroke(word))
    } else {
      fail Invalid { reason: "nothing may come between a run's steps and the next chord" }
    }
  }

  if run.steps.is_empty() {
    fail Invalid { reason: "a run needs a step, such as step:q" }
  }

  // The run may open a chord, whose first note has to be its root.
  if run.lead.first() is some(first) and first.role is not :root {
    fail Invalid { reason: "a run has to start with a root or a step" }
  }

  if run.length() > @meter.bar_length() {
    fail Invalid { reason: wrong_length("the run", run.length(), @meter) }
  }

  @runs.push(run)
}

pub fn Style.add_stop(edit self, text: Str) { @stops.push(parse_figure("the stop", text, @meter)) }

pub fn Style.add_ending(edit self, text: Str) {
  @endings.push(parse_figure("the ending", text, @meter))
}

// Reads a figure such as "root:q fifth:q root:q".
fn parse_figure(what: Str, text: Str, meter: Meter) -> Figure {
  claim if succeeds { is_framed_by_roots(result) }

  figure = text.words().map(word => parse_stroke(word))
  first = figure.first_where(stroke => stroke.role is not :rest)
    else fail Invalid { reason: "{what} needs a note, such as root:q" }

  last = figure.last_where(stroke => stroke.role is not :rest)
  if first.role != :root or last?.role != :root {
    fail Invalid { reason: "{what}'s first and last notes have to be the root" }
  }

  length = figure.sum(stroke => stroke.length)
  if length > meter.bar_length() { fail Invalid { reason: wrong_length(what, length, meter) } }

  figure
}

fn wrong_length(what: Str, length: Int, meter: Meter) -> Text {
  bar = "a bar of {meter.name()} has {meter.bar_length()}"
  "{what} lasts {length.with_noun("sixteenth", "sixteenths")}, but {bar}"
}

fn parse_stroke(word: Str) -> Stroke {
  (name, length) = split_length(word)
  role = Role.from_name(name) else fail Invalid { reason: "\"{name}\" isn't root, fifth or rest" }
  Stroke { role, length }
}

fn split_length(word: Str) -> (Str, Length) {
  (name, written) = word.cut(':')
  length = rhythm.parse_length(written else "")
    else fail Invalid { reason: "\"{word}\" needs a length such as :h, :q, :q. or :e" }

  (name, length)
}

// What's played at a time, in sixteenths from the start. It's none outside the strokes.
spec fn role_at(strokes: [Stroke], time: Int) -> Role? {
  last = strokes.last() else return none
  before = strokes[..strokes.size - 1]
  if total(before) <= time < total(strokes) { last.role } else { role_at(before, time) }
}

// The strokes that fall in a stretch of the bar.
pub spec fn stretch(bar: [Stroke], from: Int, to: Int) -> [Stroke] {
  claim if 0 <= from <= to { total(result) == max(min(total(bar), to) - from, 0) }

  // Nothing is moved, dropped or added.
  claim every time in from..to {
    if from >= 0 { role_at(result, time - from) == role_at(bar, time) }
  }

  last = bar.last() else return []
  before = bar[..bar.size - 1]
  length = min(total(bar), to) - max(total(before), from)
  stretch(before, from, to) + if length > 0 { [Stroke { role: last.role, length }] } else { [] }
}

// Returns the strokes that fall in a stretch of the bar, cutting any that cross its ends.
pub fn excerpt(bar: [Stroke], from: Int, to: Int) -> List<Stroke> {
  claim result == stretch(bar, from, to)

  var strokes = List<Stroke>(), start = 0
  for at, stroke in bar {
    invariant start == total(bar[..at]) and strokes == stretch(bar[..at], from, to)

    length = min(start + stroke.length, to) - max(start, from)
    if length > 0 { strokes.push(Stroke { role: stroke.role, length }) }
    start += stroke.length
  }

  strokes
}
