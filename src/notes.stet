// Notes and their names. The guitarrón plucks each note in octaves, so a note has no octave here.

// Semitones above C.
pub type Pitch = Int where 0 <= it < 12

pub table Letter | natural: Pitch | english: Str | solfege: Str {
  c              | 0              | "C"          | "Do"
  d              | 2              | "D"          | "Re"
  e              | 4              | "E"          | "Mi"
  f              | 5              | "F"          | "Fa"
  g              | 7              | "G"          | "Sol"
  a              | 9              | "A"          | "La"
  b              | 11             | "B"          | "Si"
}

pub fn Letter.steps_up_to(self, other: Letter) -> Int { (Int(other) - Int(self)).floor_mod(7) }

pub type Naming = solfege | english

// The pitch is what's played. The letter only spells it, as F# or as Gb.
pub data Note { letter: Letter, pitch: Pitch }

// Returns the note that's so many letters and semitones higher. Negative amounts go down.
pub fn Note.up(self, letters: Int, semitones: Int) -> Note {
  Note {
    letter: Letter.all[(Int(@letter) + letters).floor_mod(7)],
    pitch: (@pitch + semitones).floor_mod(12),
  }
}

// A beginner can read the name: it isn't E#, B#, Cb or Fb, and has at most one sharp or flat.
pub spec fn is_familiar(note: Note) -> Bool {
  match (note.pitch - note.letter.natural).floor_mod(12) {
    0 => true
    1 => note.letter is not :e | :b
    11 => note.letter is not :c | :f
    else => false
  }
}

// Flats count as negative.
fn Note.sharps(self) -> Int { (@pitch - @letter.natural + 6).floor_mod(12) - 6 }

// Spells the pitch as a natural, or else with one sharp for sharps and one flat for flats.
pub fn Note.simplified(self) -> Note {
  claim result.pitch == @pitch and is_familiar(result)
  claim if is_familiar(self) { result == self }

  letter = letter_at(@pitch)
    else letter_at(@pitch - @sharps().sign())
    else panic("a pitch with no letter lies between two that have one")
  Note { letter, pitch: @pitch }
}

fn letter_at(pitch: Int) -> Letter? { Letter.all.first_where(letter => letter.natural == pitch) }

pub fn Note.name(self, naming: Naming) -> Text {
  sharps = @sharps()
  accidentals = if sharps < 0 { "b".repeat(-sharps) } else { "#".repeat(sharps) }
  "{letter_name(@letter, naming)}{accidentals}"
}

fn letter_name(letter: Letter, naming: Naming) -> Str {
  match naming {
    :solfege => letter.solfege
    :english => letter.english
  }
}

const signs: List<(Text, Int)> = [("#", 1), ("♯", 1), ("b", -1), ("♭", -1)]

// Reads the note that the text starts with, and returns it with the rest of the text.
pub fn parse_start(text: Str, naming: Naming) -> (Note, Str)? {
  for letter in Letter.all {
    name = letter_name(letter, naming)
    if not text.starts_with(name) and not text.starts_with(name.upper_ascii()) { continue }

    natural = Note { letter, pitch: letter.natural }
    rest = text[name.size..]
    for (sign, semitones) in signs {
      if rest.strip_prefix(sign) is some(after) { return (natural.up(0, semitones), after) }
    }

    return (natural, rest)
  }

  none
}

// Reads a note such as F#, Bb, Sol or SIb.
pub fn parse(text: Str) -> Note? {
  for naming in Naming.all {
    if parse_start(text, naming) is some((note, "")) { return note }
  }

  none
}
