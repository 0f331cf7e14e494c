// Note lengths and meters. All time is counted in sixteenth notes.

pub type Length = Int where it >= 1

// From the longest to the shortest, which `length_name` relies on.
table Value      | symbol: Str | length: Length {
  dotted_whole   | "w."        | 24
  whole          | "w"         | 16
  dotted_half    | "h."        | 12
  half           | "h"         | 8
  dotted_quarter | "q."        | 6
  quarter        | "q"         | 4
  dotted_eighth  | "e."        | 3
  eighth         | "e"         | 2
  sixteenth      | "s"         | 1
}

// Reads a length such as q or h., or tied ones such as h+e.
pub fn parse_length(text: Str) -> Length? {
  var total = 0
  for symbol in text.split('+') {
    value = try Value.all.first_where(value => value.symbol == symbol)
    total += value.length
  }

  Length.of(total)
}

pub fn length_name(length: Length) -> Text {
  var symbols = List<Str>(), left: Int = length
  for value in Value.all {
    while left >= value.length {
      symbols.push(value.symbol)
      left -= value.length
    }
  }

  symbols.join("+")
}

type Beats = u32 where it >= 1
type Unit = Int where it is 2 | 4 | 8 | 16

pub data Meter { beats: Beats, unit: Unit }

pub fn Meter.bar_length(self) -> Length {
  // The bar is to a whole note as the meter's top number is to its bottom one.
  claim result * @unit == 16 * @beats

  Int(@beats) * (16 / @unit)
}

pub fn Meter.beat_length(self) -> Length {
  claim result * @unit == 16

  16 / @unit
}

pub fn Meter.name(self) -> Text { "{@beats}/{@unit}" }

// Reads a meter such as 3/4.
pub fn parse_meter(text: Str) -> Meter? {
  (top, some(bottom)) = text.cut('/') else return none
  Meter {
    beats: try Beats.of(try top.parse_digits(10)),
    unit: try Unit.of(try bottom.parse_digits(10)),
  }
}
