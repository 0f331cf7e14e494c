// Draws a class file at random, and keeps what it means. The notes and lengths are spelled out here
// again, so that a slip in the program's own tables can't hide.
import sim
import ./notes { Pitch }

pub fn one_in(count: Int) -> Bool { Sim.below(count) == count - 1 }

// Returns the same lines as another editor might save them, in files that were then joined.
pub fn resaved(text: Str) -> Text {
  ending = sim.one_of(["\n", "\r\n", "\r\r\n", "\r", "\u{b}", "\u{85}", "\u{2028}", "\u{2029}"])
  text.lines().map(line => "{if one_in(4) { "\u{feff}" } else { "" }}{line}{ending}").join("")
}

// The letter counts from C, and the pitch is in semitones above C.
pub data Tone { letter: Int, pitch: Int }

pub const naturals = [0, 2, 4, 5, 7, 9, 11]
const english: List<Text> = ["C", "D", "E", "F", "G", "A", "B"]
pub const solfege: List<Text> = ["Do", "Re", "Mi", "Fa", "Sol", "La", "Si"]

pub fn Tone.name(self, is_solfege: Bool) -> Text {
  sharps = (@pitch - naturals[@letter] + 18) % 12 - 6
  letter = if is_solfege { solfege[@letter] } else { english[@letter] }
  letter + "#".repeat(max(sharps, 0)) + "b".repeat(max(-sharps, 0))
}

// Every note that's written with at most one sharp or flat.
fn all_tones() -> List<Tone> {
  var tones = List<Tone>()
  for sharps in [0, 1, -1] {
    for letter, natural in naturals {
      tones.push(Tone { letter, pitch: (natural + sharps + 12) % 12 })
    }
  }

  tones
}

pub fn draw_tone() -> Tone {
  all_tones()[Sim.below(if one_in(3) { 21 } else { 7 })]
}

pub fn draw_spelling(pitch: Int) -> Tone {
  sim.one_of(all_tones().filter(tone => tone.pitch == pitch))
}

pub type Job = root | fifth | rest | step

// One word of a pattern, a run or a figure.
pub data Hit { job: Job, sixteenths: Int }

// A style. Its runs end in steps.
pub data Feel {
  name: Text,
  beats: Int,
  unit: Int,
  pattern: List<List<Hit>>,
  runs: List<List<Hit>>,
  stops: List<List<Hit>>,
  endings: List<List<Hit>>,
}

pub fn Feel.sixteenths(self) -> Int { 16 * @beats / @unit }

// Lengths that no one symbol has are tied.
fn length_text(sixteenths: Int) -> Text {
  match sixteenths {
    1 => "s"
    2 => "e"
    3 => "e."
    4 => "q"
    6 => "q."
    8 => "h"
    12 => "h."
    16 => "w"
    else => "q+{length_text(sixteenths - 4)}"
  }
}

fn hits_text(hits: [Hit]) -> Text {
  hits.map(hit => "{hit.job.name}:{length_text(hit.sixteenths)}").join(" ")
}

fn draw_pattern_bar(sixteenths: Int) -> List<Hit> {
  var hits = List<Hit>(), left = sixteenths
  while left > 0 {
    length = min(sim.one_of([4, 4, 4, 2, 2, 8, 6, 16, 3, 1]), left)
    hits.push(Hit { job: sim.one_of([Job.root, :root, :fifth, :fifth, :rest]), sixteenths: length })
    left -= length
  }

  hits
}

fn draw_run() -> List<Hit> {
  var jobs: List<Job> = if one_in(2) { [:root] } else { [] }
  if not jobs.is_empty() and one_in(2) { jobs.push(sim.one_of([Job.rest, :fifth])) }
  jobs.grow_by(1 + Sim.below(3), :step)
  jobs.map(job => Hit { job, sixteenths: sim.one_of([2, 2, 4, 4, 1]) })
}

fn draw_figure() -> List<Hit> {
  var jobs: List<Job> = if one_in(4) { [:rest, :root] } else { [:root] }
  if one_in(2) { jobs.append([sim.one_of([Job.fifth, :fifth, :rest]), :root]) }
  if one_in(4) { jobs.push(:rest) }
  jobs.map(job => Hit { job, sixteenths: sim.one_of([4, 4, 2, 2, 1, 6]) })
}

fn draw_choices(bar_length: Int, draw: fn() -> List<Hit>) -> List<List<Hit>> {
  List
    .filled_by(Sim.below(4), _ => draw())
    .filter(hits => hits.sum(hit => hit.sixteenths) <= bar_length)
}

fn draw_feel(name: Str) -> Feel {
  (beats, unit) = sim.one_of([(3, 4), (2, 4), (4, 4), (6, 8), (2, 2), (12, 8), (5, 16)])
  sixteenths = 16 * beats / unit
  pattern = List.filled_by(1 + Sim.below(3), _ => draw_pattern_bar(sixteenths))
  runs = draw_choices(sixteenths, () => draw_run())
  stops = draw_choices(sixteenths, () => draw_figure())
  endings = draw_choices(sixteenths, () => draw_figure())
  Feel { name, beats, unit, pattern, runs, stops, endings }
}

// The class has one student, Eva.
pub data DrawnClass { text: Text, feels: List<Feel>, known: List<Int> }

pub fn draw_class(unknown: [Pitch]) -> DrawnClass {
  feels = ["vals", "son jalisciense", "danzón"].map(name => draw_feel(name))
  var text = ""
  for feel in feels {
    text.add("style: {feel.name}\nmeter: {feel.beats}/{feel.unit}\n")
    text.add("pattern: {feel.pattern.map(bar => hits_text(bar)).join(" | ")}\n")
    for run in feel.runs { text.add("run: {hits_text(run)}\n") }
    for stop in feel.stops { text.add("stop: {hits_text(stop)}\n") }
    for ending in feel.endings { text.add("ending: {hits_text(ending)}\n") }
  }

  var known = List<Int>()
  text.add("student: Eva\nknows:")
  for pitch in 0..12 {
    if unknown.has(pitch) { continue }
    known.push(pitch)
    tone = draw_spelling(pitch)
    text.add(sim.one_of([" ", ", ", "\nknows: "]) + tone.name(is_solfege: one_in(2)))
  }

  DrawnClass { text, feels, known }
}
