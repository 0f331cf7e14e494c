import ./bars { Break }
import ./chords { Chord }
import ./drawn_chart { Harmony, Scale, Share, draw_chart }
import ./drawn_class { Tone, draw_class, resaved }
import ./handouts { parse_under, refusal_under }
import ./notes { Note, Pitch }
import ./samples { sample_class }

fn read(text: Str) -> Chart { parse(text, sample_class(), sample_class().style("vals")) }

table sign_for(kind: Break) -> Str {
  :break_line => "||"
  :stop       => "//"
}

// Gives each span's root and length, after the sign for any break before it.
fn music(text: Str) -> List<Text> {
  read(text).songs.map(
    song => song.bars
      .map(
        bar => bar.spans
          .map(span => {
            root = span.chord?.root.name(:english) else "NC"
            "{if span.break_before is some(kind) { sign_for(kind) } else { "" }}{root}{span.length}"
          })
          .join(" ")
      )
      .join(" | ")
  )
}

expect music(each("| G | D7 |", "G|D7", "Intro: | G | D7", "|: G |\n\n[B]\n| D7 |"))
  == ["G12 | D12"]

expect music(each("[Intro]: | G |", "Intro:\u{a0}| G |")) == ["G12"]
expect music("| G . D7 | . | N.C. . G |") == ["G8 D4 | D12 | NC8 G4"]
expect music("| G . D7 | % |\n| % |") == ["G8 D4 | G8 D4 | G8 D4"]

test "% repeats the chord that a dot held in the bar before" {
  expect music("| G | . . D7 | % | . |") == ["G12 | G8 D4 | G8 D4 | D12"]
  expect music("| N.C. | . . G | % |") == ["NC12 | NC8 G4 | NC8 G4"]
}

test "every way of writing a stop" {
  text = each(
    "| G // | C |",
    "| G | // C |",
    "| G | //\n| C |",
    "| G |\n// | C |",
    "| G |\n//\n| C |",
    "| G |\nay\n\n[Corte] //\nay\n| C |",
    "| G // || C |",
    "| G || // C |",
    "| G :|\n[N.C.]\n||: C |",
    "| G |\n// Coro: | C |",
    "| G |\nCorte //: | C |",
    "| G |\nN.C. Coro: | C |",
    "| G |\n[N.C.] | C |",
    "| G |\nCoro (N.C.): | C |",
    "| G |\n[N.C., voz sola] | C |",
    "| G |\n//Coro: | C |",
  )
  expect music(text) == ["G12 | //C12"]
}

test "a double, final or repeat bar line is a break, but no stop" {
  text = each("| G || C |", "| G |]\n| C |", "| G |\n||: C |", "|: G :| C |")
  expect music(text) == ["G12 | ||C12"]
}

test "a label is a break just if it has one, wherever it stands and however it's punctuated" {
  (sign, is_break) = each(
    ("//", true),
    ("N.C.", true),
    ("N.C", true),
    ("NC", true),
    ("1/2", false),
    ("RANCHERA", false),
    ("D.C.", false),
  )
  bars = each(" | C |", "\n| C |", " \t\u{a0}\n| C |")
  for before in ["", " ", "Coro ", "Coro (", "Coro,", "Coro-", "¡", "«", "*", "1:30 "] {
    for after in ["", " voz", ")", ", voz", ";", "!", "»", "*", "..."] {
      words = "{before}{sign}{after}"
      for label in ["{words}:", "[{words}]"] {
        expect (label, music("| G |\n{label}{bars}")[0].contains("//")) == (label, is_break)
      }
    }
  }
}

expect music("| G |\n# Corte: //\n# Tonalidad: G\n| C |") == ["G12 | C12"]
expect music("| G |\n{each("G D7//", "(N.C.)")}\n| C |") == ["G12 | C12"]
expect music(each("D7 Coro: | G |", "[A] | G |")) == ["G12"]
expect music("A:| G |") == ["A12 | ||G12"]
expect music("| G // . . | % // | C |") == ["G4 //G8 | G4 //G8 | //C12"]

test "a style lasts until the next one, and a title starts a new song" {
  expect music("style: polka\n| G |\n| G |\nEstilo: slow\n| C |\ntitle: Two\n| D |")
    == ["G8 | G8 | C16", "D12"]
  expect music("| G |\nstyle: polka\ntitle: Two\nmeter: 2/4\n| D |") == ["G12", "D8"]
}

fn key_name(bar: Bar) -> Text { bar.key?.tonic.name(:english) else "none" }

test "a key lasts until the next one, or the end of the song" {
  songs = read("key: G\n| G |\n| C |\ntono: Lam\n| Am |\ntitle: Two\n| D |").songs
  expect songs.map(song => song.bars.map(bar => key_name(bar))) == [["G", "G", "A"], ["none"]]
}

test "a song doesn't take the settings of the one before it" {
  before = each(
    "title: Uno\nstyle: polka\nkey: Eb\nmeter: 2/4\nsolo letra",
    "title: Uno\nstyle: polka\nkey: Eb\n",
    "title: Uno\nstyle: polka",
    "style: polka\ntitle: Uno\n",
    "| G |\n\nstyle: polka\nkey: Eb\n(se repite el coro)\n",
  )
  songs = read("{before}\ntitle: Dos\n| G |").songs
  expect songs.last()?.bars.map(bar => (bar.style.name, bar.key is none)) == [("vals", true)]
}

test "a song keeps its own settings, above its title or below it" {
  text = each(
    "style: polka\nCancionero\n\ntitle: Dos",
    "| G |\n\nstyle: polka\n\n# nueva\ntitle: Dos",
    "style: slow\ntitle: Uno\n\nstyle: polka\ntitle: Dos",
    "title: Dos\n\nstyle: polka\nde José Alfredo\n\n[Intro]",
  )
  expect music("{text}\n| D |").last() == "D8"
}

// What may stand between two lines of bars. A section is written in each way that's being compared.
table Between | text: Str? {
  title       | "title: Dos"
  style       | "style: polka"
  key         | "key: Eb"
  meter       | "meter: 2/4"
  blank       | ""
  words       | "Ay, ay, ay"
  bars        | "| G |"
  section     | none
}

// Gives the style and the key of each bar, song by song, or the reason that the chart is refused.
fn settings(between: [Between], section: Str) -> Text {
  text = "key: C\n| C |\n{between.map(line => line.text else section).join("\n")}\n| D |"
  songs = read(text).songs catch e { return "{e.line}: {e.reason}" }
  songs
    .map(song => song.bars.map(bar => "{bar.style.name} in {key_name(bar)}").join(", "))
    .join("; ")
}

test "a heading in brackets counts as a comment, and a break as words" (between: List<Between>) {
  for heading in ["[Lado B]", " [A]:\t", "[Puente: 2 veces]"] {
    expect (heading, settings(between, heading)) == (heading, settings(between, "# Lado B"))
  }

  for other in ["[N.C.]", "[//]", "[Corte] //", "[2] canta", "[Lado B", "Coro:"] {
    expect (other, settings(between, other)) == (other, settings(between, "Ay"))
  }
}

test "a setting's accent may be a character of its own" {
  expect music("| D7 |\nTi\u{301}tulo: Dos\n| G |") == ["D12", "G12"]
  expect refusal("compa\u{301}s: 2/4\n| G |") == "2: these bars are in 2/4, but vals is in 3/4"
}

test "charts that were joined by cat are still separate songs" {
  expect music("\u{feff}title: Uno\r\n| D7 |\r\n\u{feff}title: Dos\r\n| G |") == ["D12", "G12"]
}

test "a break isn't hidden by a word processor's line endings" {
  ending = each("\r", "\u{b}", "\u{2028}")
  expect music("| D7 |\nay{ending}//{ending}pero\n| G |") == ["D12 | //G12"]
}

test "lyrics are the lines right below the bars" {
  blocks = read("words\n| G |\nLa La\n\tdos\n[Coro]\n# a | b\n| C |\n\nfin").blocks
  expect blocks.map(block => match block {
    :text(text) => text
    :system(system) => "{system.line}: {system.lyrics.join("/")}"
  }) == ["words", "2: La La/        dos", "[Coro]", "# a | b", "7: ", "", "fin"]
}

test "a verse may have a number, but a line that starts with a bracket ends the lyrics" {
  blocks = read("| G |\n1. uno\n(2) dos\n3: tres\n[4] cuatro\ncinco").blocks
  expect blocks[0] is :system(system) and system.lyrics == ["1. uno", "(2) dos", "3: tres"]
  expect blocks.size == 3
}

test "a break on a line of its own ends the lyrics above it" {
  line = each("//", "Corte: //", "[N.C.]", "[//] Pero sigo", "  // Coro:", "Coro (N.C.):")
  blocks = read("| G |\nuno\n{line}\ndos").blocks
  expect blocks[0] is :system(system) and system.lyrics == ["uno"]
  expect blocks[1..] == [:text(line), :text("dos")]
}

fn tone_of(note: Note) -> Tone { Tone { letter: Int(note.letter), pitch: note.pitch } }

fn is_read_as(chord: Chord?, meant: Harmony?) -> Bool {
  (some(found), some(harmony)) = (chord, meant) else return chord is none and meant is none
  tone_of(found.root) == harmony.root
    and (found.naming is :solfege) == harmony.is_solfege
    and (found.quality.third, found.quality.fifth, found.quality.seventh)
      == (harmony.color.third, harmony.color.fifth, harmony.color.seventh)
}

test "every chord, break, style and key of any chart is found" (unknown: List<Pitch>) {
  drawn = draw_class(unknown)
  meant = draw_chart(drawn.feels)
  text = meant.text()
  songs = parse_under(drawn, text).songs
  expect songs.map(song => song.bars.size) == meant.songs.map(song => song.size)

  measures = meant.songs.flat_map(song => song)
  for at, bar in songs.flat_map(song => song.bars) {
    measure = measures[at]
    expect bar.style.name == measure.feel.name
    expect measure.key
      == bar.key.map(key => Scale { tonic: tone_of(key.tonic), is_minor: key.is_minor })

    var time = 0
    for span in bar.spans {
      for passed in 0..span.length {
        share = measure.at(time + passed)
        expect is_read_as(span.chord, share.chord)
        expect (text, at, span.is_after_break() and passed == 0) == (text, at, share.is_after_break)
        expect (text, at, span.break_before == :stop and passed == 0)
          == (text, at, share.is_after_stop)
      }

      time += span.length
    }
  }
}

test "a chart reads the same, however it was saved" (unknown: List<Pitch>) {
  drawn = draw_class(unknown)
  text = draw_chart(drawn.feels).text()
  expect parse_under(drawn, resaved(text)) == parse_under(drawn, text)
}

fn refusal(text: Str) -> Text {
  _ = read(text) catch e { return "{e.line}: {e.reason}" }
  "accepted"
}

expect refusal("\n| G | H7 |") == "2: \"H7\" isn't a chord"
expect refusal(each("", "only words", "||")) == "1: the chart has no bars, such as | G | D7 |"

expect refusal(each("| G |\n\nC  D7", "| G |\nwords\nSol"))
  .starts_with("3: these chords need bar lines")

test "chords before a stray colon aren't taken for a label" {
  expect refusal(each("|: G | Em |\nC . D7 : |", "|: G |\nD7 : |", "| G |\nC . D7: | G |"))
    == "2: a colon makes these chords a label: write :| for a repeat, or [A B] for a label"
}

expect music(each("A: | G |", "// B2: | G |", "A dúo: | G |", "Parte A : | G |", "[A B] | G |"))
    .map(song => song.trim_prefix("//"))
  == ["G12"]

expect refusal(each("| G |  | C |", "| G | // | C |")).starts_with("1: a bar is empty")
expect refusal("| G D7 |").starts_with("1: 2 symbols don't divide a bar of 3/4")
expect refusal("| G |\ntitle: Two\n| % |") == "3: % has no bar before it to repeat"
expect refusal("| G | G % G |") == "1: % repeats a whole bar, so it has to stand alone"
expect refusal("| . |") == "1: a dot has no chord before it to hold"

expect refusal("style: tango")
  .starts_with("1: the class file has no style \"tango\" (it has vals, ")

expect refusal("meter: 2/4\n| G |") == "2: these bars are in 2/4, but vals is in 3/4"
expect refusal("key: G7") == "1: \"G7\" isn't a key such as G or Am"
expect refusal("meter: waltz") == "1: \"waltz\" isn't a meter such as 3/4"
expect parse("| G |", sample_class(), none) fails Mistake { line: 1, .. }

test "a first key is refused just if its song has a chord above it and a bar below it" {
  (above, has_chord) =
    each(("| G |", true), ("| N.C. . G | N.C. |", true), ("| N.C. | % | . |", false), ("||", false))
  between = each("", "Coro", "[N.C.]", "key: A", "Coro\nkey: A", "||", "||\nkey: A")
  (below, has_bar) = each(
    ("| D |", true),
    ("| N.C. |", true),
    ("", false),
    ("|]", false),
    ("title: Tres\n| D |", false),
  )
  text = "key: C\n| C |\ntitle: Dos\n{above}\nkey: D\n{between}\n{below}"
  refused = "5: this song needs a \"key:\" above its first bars too"
  expect refusal(text) == if has_chord and has_bar { refused } else { "accepted" }
}

test "any chart is refused at its first late key, and only if it has one" (unknown: List<Pitch>) {
  drawn = draw_class(unknown)
  meant = draw_chart(drawn.feels, allows_late_key: true)
  refused =
    meant.late_key_line.map(line => "{line}: this song needs a \"key:\" above its first bars too")
  expect refusal_under(drawn, meant.text()) == (refused else "accepted")
}
