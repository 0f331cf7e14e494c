fn walked(from: Str, to: Str, direction: Direction, key: Str) -> Text? {
  target = try notes.parse(to)
  path = try walk(target, 2, direction, try chords.parse(from), try parse_key(key))
  path.map(note => note.name(:english)).join(" ")
}

expect walked("G", "C", :rising, key: "G") == "A B"
expect walked("G", "C", :falling, key: "G") == "E D"
expect walked("G", "D", :falling, key: "G") == "F# E"
expect walked("C7", "F", :rising, key: "Fa") == "D E"
expect walked("F", "Bb", :rising, key: "F") == "G A"
expect walked("Am", "E", :falling, key: "Am") == "G F"

test "the chord's own tones come before the key's" {
  expect walked("D7", "G", :rising, key: "C") == "E F#"
  expect walked("G7", "Eb", :falling, key: "G") == "G F"
}

test "a run in a minor key has no step and a half" {
  expect walked("E7", "A", :rising, key: "Am") == "F# G#"
  expect walked("E7", "F", :falling, key: "Am") is none  // E7's G# can't bend.
}

expect parse_key(each("", "G7", "H")) is none
