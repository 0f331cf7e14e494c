fn root_and_fifth(symbol: Str) -> Text? {
  chord = try parse(symbol)?.chord
  "{chord.root.name(chord.naming)} {chord.fifth().name(chord.naming)}"
}

expect root_and_fifth(each("G", "Gm", "G7", "Gmaj7", "Gsus4", "G/B")) == "G D"
expect root_and_fifth("Bb") == "Bb F"
expect root_and_fifth("B7") == "B F#"
expect root_and_fifth(each("Bdim", "B°7", "Bm7(b5)", "Bm7♭5")) == "B F"
expect root_and_fifth(each("Faug", "F+", "F7#5")) == "F C#"
expect root_and_fifth("Fadd9") == "F C"
expect root_and_fifth(each("Do", "DO7", "Dom7")) == "Do Sol"
expect root_and_fifth("Fa#dim") == "Fa# Do"
expect parse("Lam")?.chord.quality == :minor
expect parse(each("", "H7", "Gx", "G/", "G/7", "G()", "Dos", "x2")) is none

fn bass_of(symbol: Str) -> Text? {
  chord = try parse(symbol)?.chord
  chord.bass?.name(chord.naming)
}

expect bass_of(each("G/B", "G7/B", "Em/Si")) == "B"
expect bass_of(each("Do/E", "Do/Mi", "DO/MI")) == "Mi"
expect bass_of(each("D/Gb", "D/Sol♭")) == "Gb"
expect parse("G")?.chord is some(Chord { bass: none, .. })
expect parse(each("G/G", "G/Sol")) == parse("G")
expect parse("F#m/Gb") == parse("F#m")
expect parse(each("G/Bm", "G/B/D", "G//", "/B")) is none

test "every spelling belongs to one suffix" {
  suffix = each(Suffix.all)
  for spelling in suffix.spellings.words() {
    expect parse_suffix(spelling) == suffix
    expect parse("C{spelling}")?.chord.quality == suffix.quality
  }
}
