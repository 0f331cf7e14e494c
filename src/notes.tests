expect parse("F#") == Note { letter: :f, pitch: 6 }
expect parse("G♭") == Note { letter: :g, pitch: 6 }
expect parse("Cb") == Note { letter: :c, pitch: 11 }
expect parse("Sib") == parse("Bb")
expect parse("SOL") == parse("G")
expect parse(each("", "H", "g", "G7", "F##", "So")) is none

test "a note's name reads back as that note" {
  letter = each(Letter.all)
  note = Note { letter, pitch: letter.natural }.up(0, each(-1, 0, 1))
  expect parse(note.name(each(Naming.all))) == note
}

test "an interval keeps its spelling" {
  expect parse("B")?.up(4, 7).name(:english) == "F#"
  expect parse("Eb")?.up(4, 6).name(:english) == "Bbb"
  expect parse("C")?.up(-1, -2).name(:solfege) == "Sib"
}

test "a simpler name is a natural, or else keeps to sharps or to flats" {
  (from, semitones, simpler) = each(
    ("E", 1, "F"),
    ("C", -1, "B"),
    ("C", 2, "D"),
    ("B", 2, "C#"),
    ("F", -2, "Eb"),
    ("F", 3, "G#"),
    ("G", -1, "Gb"),
  )
  expect parse(from)?.up(0, semitones).simplified() == parse(simpler)
}
