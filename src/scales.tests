fn walked(from: Str, to: Str, direction: Direction, key: Str) -> Text? {
  target = try notes.parse(to)
  chord = try chords.parse(from)?.chord
  path = try walk(Route(chord, target, try parse_key(key)), direction, [:plain, :plain])
  path.map(note => note.name(:english)).join(" ")
}

expect walked("G", "C", :rising, key: "G") == "A B"
expect walked("G", "C", :falling, key: "G") == "E D"
expect walked("G", "D", :falling, key: "G") == "F# E"
expect walked("C7", "F", :rising, key: "Fa") == "D E"
expect walked("F", "Bb", :rising, key: "F") == "G A"
expect walked("Am", "E", :falling, key: "Am") == "G F"

test "the chord's own tones come before the key's" {
  expect walked("D7", "G", :rising, key: "C") == "E F#"
  expect walked("G7", "Eb", :falling, key: "G") == "G F"
}

test "a run in a minor key has no step and a half" {
  expect walked("E7", "A", :rising, key: "Am") == "F# G#"
  expect walked("E7", "F", :falling, key: "Am") is none  // E7's G# can't bend.
}

// What the name adds so many letters above the root, in semitones, as README.md has it.
fn added_by(suffix: Str, letters: Int) -> Int? {
  match letters {
    1 if suffix.contains("b9") => 1
    1 if suffix.contains("#9") => 3
    1 if ["2", "9", "11", "13"].any(number => suffix.contains(number)) => 2
    3 if ["sus", "sus4", "11"].any(ending => suffix.ends_with(ending)) => 5
    5 if ["6", "13"].any(number => suffix.contains(number)) => 9
    else => none
  }
}

test "a note that a chord's name adds outranks the key's, and only the key's bends" {
  key = parse_key(each("C", "Am", "E", "Fm", "Db", "F#m")) else panic("these are keys")
  direction = each(Direction.all)
  for suffix in chords.Suffix.all.flat_map(row => row.spellings.words().list()) {
    for root in Letter.all.map(letter => key.note(letter)) {
      written = chords.parse(root.name(:english) + suffix) else panic("this is a chord")
      for letters in [1, 3, 5] {
        own = added_by(suffix, letters).map(semitones => root.up(letters, semitones))
        note = own else key.note(root.up(letters, 0).letter)
        for gap in 1..=3 {
          target = note.up(direction.sign, gap * direction.sign)
          if key.spell(target) != target { continue }

          bent = if own is none { note.up(0, direction.sign) } else { none }
          step = walk(Route(written.chord, target, key), direction, [written.extension])?.first()
          expect (suffix, step) == (suffix, if gap == 3 { bent } else { note })
        }
      }
    }
  }
}

expect parse_key(each("", "G7", "H")) is none
