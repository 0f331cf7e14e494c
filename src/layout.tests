// Puts the same two notes under every chord.
fn laid_out(chords: Str, lyrics: Str) -> Text {
  items: List<Item> = [Item { text: "X:q", length: 4 }, Item { text: "Y:h", length: 8 }]
  cells = tokens.split(chords).map(token => {
    Cell { token, items: if token.kind is :symbol { items } else { [] } }
  })

  rows(cells, [lyrics]).join("\n")
}

test "a chart with enough room keeps its columns, and the notes spread out" {
  expect laid_out("   | G             | C       //|", "De la sierra") == """
       | G             | C       //|
       | X:q   Y:h     | X:q Y:h //|
    De la sierra
    """
}

test "lyrics are widened between words where they can be" {
  expect laid_out("| G  | C  | D", "  una dos  tres") == """
    | G       | C       | D
    | X:q Y:h | X:q Y:h | X:q Y:h
      una      dos       tres
    """
}

test "a word that's split gets hyphens, and keeps its accents" {
  expect laid_out("|G  |C  |D  |", " cancio\u{301}n-es") == """
    |G       |C       |D       |
    |X:q Y:h |X:q Y:h |X:q Y:h |
     canc-----io\u{301}n-     es
    """
}

test "punctuation stays with its word" {
  expect laid_out("|G |C |D", " Ay,,, ay!") == """
    |G       |C       |D
    |X:q Y:h |X:q Y:h |X:q Y:h
     Ay,,,             ay!
    """
  expect laid_out("G C D", "ay!!!") == """
    G       C       D
    X:q Y:h X:q Y:h X:q Y:h
    ay!!!
    """
}

test "opening marks and quotes stay with their word too" {
  (written, widened) = each(
    ("y ¿qué", "y      ¿qué"),
    (" «¡ay", "      «¡ay"),
    ("y \"ay", "y      \"ay"),
    ("«ay» y", "«ay»      y"),
    ("\"ay\" y", "\"ay\"      y"),
    (" pa' mí", " pa'      mí"),
  )
  expect laid_out("G  C", written).lines()[2] == widened
}

test "an opening mark isn't moved from under a chord of its own" {
  expect laid_out("G C", "«¡ay").lines()[2] == "«------¡ay"
}

test "a label has nothing below it, and short lyrics get no padding" {
  expect laid_out("Intro: G | C |", "ay") == """
    Intro: G       | C       |
           X:q Y:h | X:q Y:h |
    ay
    """
}
