// Checks how labels and lines with no bar lines are read: as music, as a break or as words.
import sim
import unicode
import ./drawn_chart { draw_chart }
import ./drawn_class { draw_class }
import ./handouts { printed_lines, refusal_under, signs_of }
import ./notes { Pitch }

// What a teacher might write on a line that has no bar lines.
type Meaning = music | sung | hold | stop | other

table Scribble | text: Str | meaning: Meaning {
  chord        | "G"       | :music
  slash_chord  | "D7/F#"   | :music
  solfege      | "Re7"     | :music
  la_minor     | "Lam"     | :music
  silence      | "N.C."    | :music
  one_dot      | "N.C"     | :music
  no_dots      | "NC"      | :music
  repeat       | "%"       | :music
  la           | "La"      | :sung
  loud_la      | "LA"      | :sung
  dot          | "."       | :hold
  slashes      | "//"      | :stop
  word         | "amor"    | :other
  small_la     | "la"      | :other
}

const break_labels: List<Text> = ["[N.C.] ", " [//]", "[Coro, NC]: ", "// Coro: ", "\tCoro (N.C.):"]

const plain_labels: List<Text> = [
  "", "  ", "Intro: ", "Intro:", "\tCanción 2:\t", "[A] ", " [Puente: 2 veces]", "[Intro]: ",
]

const all_labels = plain_labels + break_labels

const spaces: List<Text> = [" ", "\t", " \u{a0}"]

type Reading = refused | as_break | as_words

fn right_reading(label: Str, scribbles: [Scribble]) -> Reading {
  meanings = scribbles.map(scribble => scribble.meaning)
  if meanings.has(:music) and not meanings.has(:other) { return :refused }
  if break_labels.has(label) and (label.has('[') or scribbles.is_empty()) { return :as_break }
  if Set.of(meanings).keys() == [:stop] { :as_break } else { :as_words }
}

// Puts the line between two chords that a run would join, and tells from the sheet how it was read.
fn reading_of(line: Str) -> Reading {
  rows = printed_lines("style: walking vals\n| D7                 |\n{line}\n| G |", [
    2, 4, 6, 7,
  ]) catch e {
    expect e.line == 3 and e.reason.starts_with("these chords need bar lines")
    return :refused
  }

  if rows[2].has('>') {
    expect unicode.words(rows[3]) == unicode.words(line)
    return :as_words
  }

  expect rows[3] == line
  :as_break
}

fn expect_read_rightly(label: Str, scribbles: [Scribble], space: Str) {
  line = label + scribbles.map(scribble => scribble.text).join(space)
  expect (line, reading_of(line)) == (line, right_reading(label, scribbles))
}

test "every short line with no bar lines is music, a break or words" {
  label = each(all_labels)
  expect_read_rightly(label, [], " ")
  for first in Scribble.all {
    expect_read_rightly(label, [first], " ")
    for second in Scribble.all { expect_read_rightly(label, [first, second], " ") }
  }
}

test "any line with no bar lines is music, a break or words" (scribbles: List<Scribble>) {
  expect_read_rightly(sim.one_of(all_labels), scribbles, sim.one_of(spaces))
}

test "a row of chords that has lost its bar lines is always reported" (unknown: List<Pitch>) {
  meant = draw_chart(draw_class(unknown).feels)
  row = sim.one_of(meant.rows)
  bars = meant.lines[row.line - 1][row.label.size..]
  symbols = bars.replace("|", " ").replace(":", " ").replace("]", " ")

  // Rule 8 lets off a sung "La", and dots alone have no chord.
  if unicode.words(symbols).all(word => word is "La" | "." | "//") { return }
  expect reading_of(sim.one_of(all_labels) + symbols) == :refused
}

test "a colon never makes a label of several chords" (unknown: List<Pitch>) {
  drawn = draw_class(unknown)
  var meant = draw_chart(drawn.feels)
  row = sim.one_of(meant.rows)
  bars = meant.lines[row.line - 1][row.label.size..]
  signs = signs_of(bars).filter(sign => sign is not "|" | ":" | "]").first_items(2 + Sim.below(4))

  // One chord may be a section's name, as in "A:".
  if signs.count(sign => sign != "//") < 2 { return }

  colon = sim.one_of(["", " "]) + ":" + sim.one_of(spaces)
  meant.lines[row.line - 1] = signs.join(sim.one_of(spaces)) + colon + sim.one_of(["|", bars])
  expect refusal_under(drawn, meant.text())
    .starts_with("{row.line}: a colon makes these chords a label")
}

// On a line of bars, music is only a label if it's a section's name, such as "A:" or "// A:".
fn is_label(scribbles: [Scribble], gap: Str) -> Bool {
  if scribbles.any(scribble => scribble.meaning is :other) { return true }
  first = scribbles.find_where(scribble => scribble is not :slashes) else return true
  first == scribbles.size - 1 and gap == "" and scribbles[first] is not :dot | :repeat
}

fn expect_label_or_refusal(scribbles: [Scribble], space: Str, gap: Str) {
  line = "{scribbles.map(scribble => scribble.text).join(space)}{gap}: | G |"
  _ = printed_lines("style: vals\n{line}", [7]) catch e {
    expect e.line == 2 and e.reason.starts_with("a colon makes these chords a label")
    expect (line, is_label(scribbles, gap)) == (line, false)
    return
  }

  expect (line, is_label(scribbles, gap)) == (line, true)
}

test "a colon makes a label of a few symbols only if they name a section" {
  (gap, first) = (each("", " "), each(Scribble.all))
  expect_label_or_refusal([first], " ", gap)
  for second in Scribble.all {
    expect_label_or_refusal([first, second], " ", gap)
    for third in Scribble.all { expect_label_or_refusal([first, second, third], " ", gap) }
  }
}

test "a colon makes a label of any symbols and spaces only if they name a section" (
  scribbles: List<Scribble>,
) {
  expect_label_or_refusal(scribbles, sim.one_of(spaces), sim.one_of(spaces + [""]))
}
