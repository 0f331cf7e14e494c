// Chord symbols, and the notes that they stand for.
import ./notes { Naming, Note, Pitch }

// A chord's tones, in semitones above its root.
pub table Quality | third: Int? | fifth: Int | seventh: Int? {
  major           | 4           | 7          | none
  minor           | 3           | 7          | none
  dominant        | 4           | 7          | 10
  major_seventh   | 4           | 7          | 11
  minor_seventh   | 3           | 7          | 10
  minor_major     | 3           | 7          | 11
  diminished      | 3           | 6          | none
  full_diminished | 3           | 6          | 9
  half_diminished | 3           | 6          | 10
  flat_fifth      | 4           | 6          | 10
  augmented       | 4           | 8          | none
  sharp_fifth     | 4           | 8          | 10
  no_third        | none        | 7          | none
  suspended       | none        | 7          | 10
}

// The tones that a chord's name adds to those, which matter only to a run. Notes have no octave, so
// a second is a ninth.
pub table Extension | ninth: Int? | fourth: Int? | sixth: Int? {
  plain             | none        | none         | none
  major_ninth       | 2           | none         | none
  flat_ninth        | 1           | none         | none
  sharp_ninth       | 3           | none         | none
  perfect_fourth    | none        | 5            | none
  eleventh          | 2           | 5            | none
  major_sixth       | none        | none         | 9
  six_nine          | 2           | none         | 9
}

// All that may follow a chord's root. A root alone is major.
pub table Suffix    | quality: Quality | extension: Extension | spellings: Str {
  major             | :major           | :plain               | "M maj"
  sixth             | :major           | :major_sixth         | "6"
  six_nine          | :major           | :six_nine            | "69"
  added_ninth       | :major           | :major_ninth         | "add9 add2 2"
  minor             | :minor           | :plain               | "m min -"
  minor_sixth       | :minor           | :major_sixth         | "m6"
  minor_added_ninth | :minor           | :major_ninth         | "madd9"
  seventh           | :dominant        | :plain               | "7"
  ninth             | :dominant        | :major_ninth         | "9"
  flat_ninth        | :dominant        | :flat_ninth          | "7b9"
  sharp_ninth       | :dominant        | :sharp_ninth         | "7#9"
  eleventh          | :dominant        | :eleventh            | "11"
  thirteenth        | :dominant        | :six_nine            | "13"
  major_seventh     | :major_seventh   | :plain               | "maj7 M7"
  major_ninth       | :major_seventh   | :major_ninth         | "maj9 M9"
  minor_seventh     | :minor_seventh   | :plain               | "m7 min7 -7"
  minor_ninth       | :minor_seventh   | :major_ninth         | "m9"
  minor_eleventh    | :minor_seventh   | :eleventh            | "m11"
  minor_major       | :minor_major     | :plain               | "mmaj7 mM7"
  diminished        | :diminished      | :plain               | "dim ° º"
  full_diminished   | :full_diminished | :plain               | "dim7 °7 º7"
  half_diminished   | :half_diminished | :plain               | "m7b5 ø ø7"
  flat_fifth        | :flat_fifth      | :plain               | "7b5"
  augmented         | :augmented       | :plain               | "aug +"
  sharp_fifth       | :sharp_fifth     | :plain               | "7#5 aug7 +7 7+"
  fifth             | :no_third        | :plain               | "5"
  suspended_second  | :no_third        | :major_ninth         | "sus2"
  suspended_fourth  | :no_third        | :perfect_fourth      | "sus sus4"
  suspended_seventh | :suspended       | :perfect_fourth      | "7sus 7sus4"
}

// A chord apart from its added notes, so Am and Am6 are the same one.
pub data Chord {
  root: Note,
  quality: Quality,
  bass: Note?,     // The note after a slash, unless it's the root again.
  naming: Naming,  // The one that the chart used for the root, which all of its notes follow.
}

pub fn Chord.fifth(self) -> Note { @root.up(4, @quality.fifth).simplified() }

pub fn Chord.without_slash(self) -> Chord { Chord { ..self, bass: none } }

// The pitches that make a change when they're new. A plain chord's bass is its root.
pub data Footing { root: Pitch, bass: Pitch }

pub fn Chord.footing(self) -> Footing {
  Footing { root: @root.pitch, bass: (@bass else @root).pitch }
}

// All that a chord's symbol says.
pub data Extended { chord: Chord, extension: Extension }

// Reads a symbol such as G, F#m7(b5), Re7 or G/B.
pub fn parse(symbol: Str) -> Extended? {
  (name, after_slash) = symbol.cut('/')
  var bass: Note? = none
  if after_slash is some(written) { bass = try notes.parse(written) }

  // Both namings are tried, because Fadd9 starts like Fa, and Do like D.
  for naming in Naming.all {
    (root, rest) = notes.parse_start(name, naming) else continue
    suffix = parse_suffix(rest) else continue
    if bass?.pitch == root.pitch { bass = none }
    chord = Chord { root, quality: suffix.quality, bass, naming }
    return Extended { chord, extension: suffix.extension }
  }

  none
}

fn parse_suffix(written: Str) -> Suffix? {
  if written.is_empty() { return :major }
  spelling = written.replace("(", "").replace(")", "").replace("♭", "b").replace("♯", "#")
  Suffix.all.first_where(suffix => suffix.spellings.words().has(spelling))
}
