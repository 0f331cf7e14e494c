import ./samples { sample_class, sample_style, slot_of }

// Every word is a chord, or N.C. One that starts with // comes after a break.
fn song_of(style: Str, text: Str) -> List<Bar> {
  text.split('|').map(bar => {
    slots = bar.words().map(
      word => slot_of(
        word.trim_prefix("//"),
        break_before: if word.starts_with("//") { :stop } else { none },
      )
    )

    bars.divide(sample_style(style), slots) else panic("the test's bars divide evenly")
  })
}

fn played(style: Str, text: Str, student: Str = "Luz") -> Text {
  known = sample_class().student(student)?.known else panic("the sample class has this student")
  arrange(song_of(style, text), known)
    .map(bar => bar.flat_map(part => part.events.map(event => event.text(:english))).join(" "))
    .join(" | ")
}

test "the pattern's bars take turns, and start over at a change or a break" {
  expect played("vals", "G | G | G | C | C | C")
    == "G:q -:h | D:q -:h | G:q -:h | C:q -:h | G:q -:h | C:q -:h"
  expect played("vals", "G | //G | G | G") == "G:q -:h | G:q -:h | D:q -:h | G:q -:h"
  expect played("vals", "G | G7 | C") == "G:q -:h | D:q -:h | C:q -:h"
}

test "a new style starts at its first bar" {
  song = song_of("vals", "G") + song_of("polka", "G") + song_of("vals", "G | G")
  expect arrange(song, [7, 2]).map(bar => bar[0].events[0].text(:english))
    == ["G:q", "G:e", "G:q", "G:q"]
}

test "a chord's first note is its root" {
  expect played("polka", "G C | C | C") == "G:e -:e C:e -:e | C:e -:e G:e -:e | C:e -:e C:e -:e"
  expect played("son", "G | G | G") == "-:q G:q G:q | -:q D:q G:q | -:q G:q G:q"
  expect played("vals", "G G D7 | D7 | D7 | G") == "G:q -:q D:q | D:q -:h | A:q -:h | G:q -:h"
}

test "a change that has only rests gets a beat of its root, or as much as there's room for" {
  expect played("vals", "G C C") == "G:q C:q -:q"
  expect played("vals", "G G //G") == "G:q -:q G:q"
  expect played("vals", "G N.C. G") == "G:q -:q G:q"
  expect played("vals", "G G C D D D") == "G:q C:e D:q -:e"
  expect played("son", "G G7 G7 | C") == "G:e -:e D:q G:q | -:q C:q C:q"
}

test "a new bass note is a change, even for a student who doesn't know it" {
  expect played("vals", "D | D/F# | D7/Gb | D7/F# | D | D/D | G", student: "Ana")
    == "D:q -:h | D:q -:h | A:q -:h | D:q -:h | D:q -:h | A:q -:h | G:q -:h"
  expect played("vals", "D D D/F# | D/F# | D/F# D/F# D/E | G", student: "Ana")
    == "D:q -:q D:q | D:q -:h | A:q -:q D:q | G:q -:h"
}

test "a song ends on the root" {
  expect played("vals", "G | G") == "G:q -:h | G:q -:h"
  expect played("vals", "G | G | N.C. | N.C.") == "G:q -:h | G:q -:h | -:h. | -:h."
  expect played("bolero", "G G G N.C.") == "G:h G:q -:q"
  expect played("vals", "G | G | N.C. | G") == "G:q -:h | D:q -:h | -:h. | G:q -:h"
}

test "a change cuts a long note" { expect played("slow", "G G G D7") == "G:h. D:q" }

test "N.C. is silent" { expect played("bolero", "G N.C. | N.C.") == "G:h -:h | -:w" }

test "an unknown fifth gives way to the root, and an unknown root is marked" {
  expect played("bolero", "Am | Em | F#m | G", student: "Ana")
    == "A:h A:q A:q | ??:h B:q ??:q | ??:h ??:q ??:q | G:h G:q G:q"
}

expect arrange([], []).is_empty()

test "a run walks from one root to the next" {
  expect played("walking vals", "G | G | C | G | D7 | G")
    == "G:q -:h | G:q >A:q >B:q | C:q >B:q >A:q | G:q >F#:q >E:q | D:q >E:q >F#:q | G:q -:h"
  expect played("walking vals", "Am | E7 | Am") == "A:q >G:q >F:q | E:q >F#:q >G#:q | A:q -:h"
}

test "the run that fills the gap between the roots is preferred" {
  expect played("walking vals", "G | Em") == "G:q -:q >F#:q | E:q -:h"
}

test "a run takes the other way, or fewer steps, to stay within the student's notes" {
  expect played("walking vals", "D7 | G", student: "Ana") == "D:q >B:q >A:q | G:q -:h"
  expect played("walking vals", "G | D7", student: "Ana") == "G:q >B:q >C:q | D:q -:h"
  expect played("walking vals", "Bm | Am | G", student: "Ana").starts_with("B:q >C:q >B:q | A:q")
  expect played("walking vals", "G | A7", student: "Ana") == "G:q -:q >B:q | A:q -:h"
}

test "a run doesn't start by repeating the old root" {
  expect played("walking vals", "C | D7", student: "Ana") == "C:q >B:q >C:q | D:q -:h"
  expect played("walking vals", "C | Dm", student: "Ana") == "C:q -:h | D:q -:h"
}

test "in a part that two chords share, each step goes by the one that it starts under" {
  (chords_above, notes_below) = each(
    ("Am Am Am6 | E7", "A:q >G:q >F#:q"),
    ("Am6 Am6 Am | E7", "A:q >G:q >F:q"),
    ("E7 E7b9 E7b9", "E:q >C:q >B:q"),
    ("E7 E7 E7b9", "E:q >F#:q >G#:q"),
  )
  expect played("walking vals", "{chords_above} | Am").cut_text(" | ").0 == notes_below
}

test "a run cuts into the pattern, even in the middle of a bar" {
  expect played("walking bolero", "G C | G") == "G:q >A:e >B:e C:q >B:e >A:e | G:h G:q G:q"
}

test "there's no run where it doesn't fit" {
  expect played("walking vals", "G | //C") == "G:q -:h | C:q -:h"
  expect played("walking vals", "G | N.C. | C") == "G:q -:h | -:h. | C:q -:h"
  expect played("walking vals", "G | G7") == "G:q -:h | G:q -:h"
  expect played("walking vals", "G | Em", student: "Ana") == "G:q -:h | ??:q -:h"
  expect played("walking vals", "G G C") == "G:q -:q C:q"
  expect played("walking bolero", "G C C C") == "G:q C:q C:q C:q"
  expect played("walking son", "G | C") == "-:q G:q G:q | -:q C:q C:q"
}

test "a new root over the same bass note is a change" {
  expect played("vals", "G/B G/B Bm | Bm Bm G/B") == "B:q -:q B:q | B:q -:q B:q"
}

test "a run leads into a slash chord only if that opens on its root" {
  expect played("walking vals", "G | D/F# | //G") == "G:q -:h | F#:q -:h | G:q -:h"
  expect played("walking vals", "G | D/F# | //G", student: "Ana")
    == "G:q >B:q >C:q | D:q -:h | G:q -:h"
}

test "a run's steps go by the root of a slash chord, and not by its bass note" {
  expect played("walking vals", "G/B | Em") == "B:q -:q >F#:q | E:q -:h"
  expect played("walking vals", "C/B | Am") == "B:q -:q >B:q | A:q -:h"
  expect played("walking vals", "C/G | G") == "G:q >B:q >A:q | G:q -:h"
  expect played("walking vals", "G | G/B | G") == "G:q -:h | B:q -:h | G:q -:h"
}
