// Chord symbols, and the notes that they stand for.
import ./notes { Naming, Note, Pitch }

// A chord's tones, in semitones above its root.
pub table Quality | third: Int? | fifth: Int | seventh: Int? | suffixes: Str {
  major           | 4           | 7          | none          | "M maj 6 69 add9 add2 2"
  minor           | 3           | 7          | none          | "m min - m6 madd9"
  dominant        | 4           | 7          | 10            | "7 9 11 13 7b9 7#9"
  major_seventh   | 4           | 7          | 11            | "maj7 M7 maj9 M9"
  minor_seventh   | 3           | 7          | 10            | "m7 min7 -7 m9 m11"
  minor_major     | 3           | 7          | 11            | "mmaj7 mM7"
  diminished      | 3           | 6          | none          | "dim ° º"
  full_diminished | 3           | 6          | 9             | "dim7 °7 º7"
  half_diminished | 3           | 6          | 10            | "m7b5 ø ø7"
  flat_fifth      | 4           | 6          | 10            | "7b5"
  augmented       | 4           | 8          | none          | "aug +"
  sharp_fifth     | 4           | 8          | 10            | "7#5 aug7 +7 7+"
  no_third        | none        | 7          | none          | "sus sus2 sus4 5"
  suspended       | none        | 7          | 10            | "7sus 7sus4"
}

// The tones that a chord's name adds to those, which matter only to a run.
pub table Extension | ninth: Int? | fourth: Int? | sixth: Int? | suffixes: Str {
  plain             | none        | none         | none        | ""
  major_second      | 2           | none         | none        | "2 add2 sus2"
  major_ninth       | 2           | none         | none        | "9 add9 madd9 maj9 M9 m9"
  flat_ninth        | 1           | none         | none        | "7b9"
  sharp_ninth       | 3           | none         | none        | "7#9"
  perfect_fourth    | none        | 5            | none        | "sus sus4 7sus 7sus4"
  eleventh          | 2           | 5            | none        | "11 m11"
  major_sixth       | none        | none         | 9           | "6 m6"
  six_nine          | 2           | none         | 9           | "69 13"
}

pub data Chord {
  root: Note,
  quality: Quality,
  extension: Extension,
  bass: Note?,     // The note after a slash, unless it's the root again.
  naming: Naming,  // The one that the chart used for the root, which all of its notes follow.
}

pub fn Chord.fifth(self) -> Note { @root.up(4, @quality.fifth).simplified() }

pub fn Chord.without_slash(self) -> Chord { Chord { ..self, bass: none } }

pub fn Chord.without_extension(self) -> Chord { Chord { ..self, extension: :plain } }

// The pitches that make a change when they're new. A plain chord's bass is its root.
pub data Footing { root: Pitch, bass: Pitch }

pub fn Chord.footing(self) -> Footing {
  Footing { root: @root.pitch, bass: (@bass else @root).pitch }
}

// Reads a symbol such as G, F#m7(b5), Re7 or G/B.
pub fn parse(symbol: Str) -> Chord? {
  (name, after_slash) = symbol.cut('/')
  var bass: Note? = none
  if after_slash is some(written) { bass = try notes.parse(written) }

  // Both namings are tried, because Fadd9 starts like Fa, and Do like D.
  for naming in Naming.all {
    (root, suffix) = notes.parse_start(name, naming) else continue
    (quality, extension) = parse_suffix(suffix) else continue
    if bass?.pitch == root.pitch { bass = none }
    return Chord { root, quality, extension, bass, naming }
  }

  none
}

fn parse_suffix(suffix: Str) -> (Quality, Extension)? {
  if suffix.is_empty() { return (:major, :plain) }
  plain = suffix.replace("(", "").replace(")", "").replace("♭", "b").replace("♯", "#")
  quality = try Quality.all.first_where(each => each.suffixes.words().has(plain))
  (quality, Extension.all.first_where(each => each.suffixes.words().has(plain)) else :plain)
}
