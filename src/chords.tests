fn root_and_fifth(symbol: Str) -> Text? {
  chord = try parse(symbol)
  "{chord.root.name(chord.naming)} {chord.fifth().name(chord.naming)}"
}

expect root_and_fifth(each("G", "Gm", "G7", "Gmaj7", "Gsus4", "G/B")) == "G D"
expect root_and_fifth("Bb") == "Bb F"
expect root_and_fifth("B7") == "B F#"
expect root_and_fifth(each("Bdim", "B°7", "Bm7(b5)", "Bm7♭5")) == "B F"
expect root_and_fifth(each("Faug", "F+", "F7#5")) == "F C#"
expect root_and_fifth("Fadd9") == "F C"
expect root_and_fifth(each("Do", "DO7", "Dom7")) == "Do Sol"
expect root_and_fifth("Fa#dim") == "Fa# Do"
expect parse("Lam")?.quality == :minor
expect parse(each("", "H7", "Gx", "G/", "G/7", "G()", "Dos", "x2")) is none

test "every suffix belongs to one quality" {
  quality = each(Quality.all)
  for suffix in quality.suffixes.words() { expect parse("C{suffix}")?.quality == quality }
}
