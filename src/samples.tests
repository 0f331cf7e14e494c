// A class for the tests to share.
import ./class { Class }
import ./styles { Style }

pub const class_file = """
  style: vals
  meter: 3/4
  pattern: root:q rest:h | fifth:q rest:h

  style: polka
  meter: 2/4
  pattern: root:e rest:e fifth:e rest:e

  style: bolero
  meter: 4/4
  pattern: root:h fifth:q root:q

  style: son
  meter: 6/8
  pattern: rest:q fifth:q root:q

  style: slow
  meter: 4/4
  pattern: root:w

  style: walking vals
  meter: 3/4
  pattern: root:q rest:h | fifth:q rest:h
  run: root:q step:q step:q
  run: root:q rest:q step:q

  style: walking bolero
  meter: 4/4
  pattern: root:h fifth:q root:q
  run: step:e step:e

  style: walking son
  meter: 6/8
  pattern: rest:q fifth:q root:q
  run: step:e step:e

  student: Ana
  knows: G A B C D

  student: Luz
  knows: C C# D Eb E F F# G G# A Bb B
  """

pub fn sample_class() -> Class { class.parse(class_file) }

pub fn sample_style(name: Str) -> Frozen<Style> {
  Frozen.of(sample_class().style(name) else panic("the sample class has this style"))
}
