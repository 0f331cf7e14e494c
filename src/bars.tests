import ./samples { sample_style, slot_of }

fn lengths(style: Str, symbols: Str) -> List<Int>? {
  slots = symbols.words().map(symbol => slot_of(symbol))
  divide(sample_style(style), slots)?.spans.map(span => Int(span.length))
}

expect lengths("vals", "G") == [12]
expect lengths("vals", "G G D7") == [8, 4]
expect lengths("son", "G D7") == [6, 6]
expect lengths("polka", "G G G D7") == [6, 2]
expect lengths("vals", each("", "G D7", "G G G D7")) is none
expect lengths("polka", "G G G G G D7") is none

test "a break splits a chord that goes on" {
  bar = divide(sample_style("polka"), [slot_of("G"), slot_of("G", break_before: :stop)])
  expect bar?.spans.map(span => span.break_before) == [none, :stop]
}

test "a span goes on through a change of extension alone" {
  expect lengths("vals", each("D7 D7 D9", "G G6 G", "Am Am Am6", "Dsus2 Dsus4 D5")) == [12]
}
