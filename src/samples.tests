// A class for the tests to share.
import ./bars { Break, Slot }
import ./chords
import ./class { Class }
import ./styles { Style }

const waltz = "meter: 3/4\npattern: root:q rest:h | fifth:q rest:h"

// A test may add lines to one of these styles, such as a stop.
pub const vals = "style: vals\n{waltz}"
pub const bolero = "style: bolero\nmeter: 4/4\npattern: root:h fifth:q root:q"

pub const walking_vals = """
  style: walking vals
  {waltz}
  run: root:q step:q step:q
  run: root:q rest:q step:q
  """

pub const students = """
  student: Ana
  knows: G A B C D

  student: Luz
  knows: C C# D Eb E F F# G G# A Bb B
  """

pub const class_file = """
  {vals}

  style: polka
  meter: 2/4
  pattern: root:e rest:e fifth:e rest:e

  {bolero}

  style: son
  meter: 6/8
  pattern: rest:q fifth:q root:q

  style: slow
  meter: 4/4
  pattern: root:w

  {walking_vals}

  style: walking bolero
  meter: 4/4
  pattern: root:h fifth:q root:q
  run: step:e step:e

  style: walking son
  meter: 6/8
  pattern: rest:q fifth:q root:q
  run: step:e step:e

  {students}
  """

pub fn sample_class() -> Class { class.parse(class_file) }

pub fn sample_style(name: Str) -> Frozen<Style> {
  Frozen.of(sample_class().style(name) else panic("the sample class has this style"))
}

// A symbol that isn't a chord stands for N.C.
pub fn slot_of(symbol: Str, break_before: Break? = none) -> Slot {
  written = chords.parse(symbol) else return Slot { chord: none, break_before }
  Slot { chord: written.chord, extension: written.extension, break_before }
}
