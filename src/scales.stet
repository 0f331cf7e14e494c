// The notes that a run passes through.
import ./chords { Chord, Extension, Quality }
import ./notes { Letter, Note }

pub data Key { tonic: Note, is_minor: Bool }

// Returns the key that a song is in if it ends on this chord. A dominant seventh is never home, so
// it stands for the key that it leads to.
pub fn key_of(chord: Chord) -> Key {
  if chord.quality is :dominant { return Key { tonic: chord.root.up(3, 5), is_minor: false } }
  Key { tonic: chord.root, is_minor: chord.quality.third == 3 }
}

// Reads a key such as G, Am or Sol.
pub fn parse_key(text: Str) -> Key? {
  chord = try chords.parse(text)?.chord
  if chord.quality is :major | :minor { key_of(chord) } else { none }
}

const major = [0, 2, 4, 5, 7, 9, 11]
const natural_minor = [0, 2, 3, 5, 7, 8, 10]

fn Key.note(self, letter: Letter) -> Note {
  degree = @tonic.letter.steps_up_to(letter)
  @tonic.up(degree, if @is_minor { natural_minor[degree] } else { major[degree] })
}

// Returns the key's own name for the pitch, such as Bb for A# in F. A note that's outside the key
// stays as it's written.
pub fn Key.spell(self, note: Note) -> Note {
  claim result.pitch == note.pitch

  letter = Letter.all.first_where(each => @note(each).pitch == note.pitch) else note.letter
  Note { letter, pitch: note.pitch }
}

// A change of chord, as a run reads it. Its steps go by letters, so both roots are spelled as the
// key has them: in F, a run treats A# as Bb. A bass note plays no part in it.
pub data Route { root: Note, quality: Quality, target: Note, key: Key }

pub fn Route.new(chord: Chord, target: Note, key: Key) -> Route {
  Route { root: key.spell(chord.root), quality: chord.quality, target: key.spell(target), key }
}

// Returns the old chord's own note on the letter, if it has one.
fn Route.chord_tone(self, letter: Letter, extension: Extension) -> Note? {
  degree = @root.letter.steps_up_to(letter)
  semitones = try match degree {
    0 => 0
    1 => extension.ninth
    2 => @quality.third
    3 => extension.fourth
    4 => @quality.fifth
    5 => extension.sixth
    6 => @quality.seventh
    else => none
  }

  @root.up(degree, semitones)
}

pub table Direction | sign: Int {
  rising            | 1
  falling           | -1
}

// The pitches are a half step or a whole step apart, in that direction.
pub spec fn is_step(from: Note, to: Note, direction: Direction) -> Bool {
  ((to.pitch - from.pitch) * direction.sign).floor_mod(12) is 1 | 2
}

// Returns the note that leads to `next` while the old chord sounds with these added notes, or none
// if there'd be a leap.
fn note_before(next: Note, route: Route, direction: Direction, extension: Extension) -> Note? {
  claim if result is some(note) { is_step(note, next, direction) }

  // The chord's note on the neighboring letter, or else the key's, is taken if it's a step away.
  spec neighbor = next.up(-direction.sign, 0).letter
  spec plain = route.chord_tone(neighbor, extension) else route.key.note(neighbor)
  claim if is_step(plain, next, direction) { result == plain }

  letter = next.up(-direction.sign, 0).letter
  own = route.chord_tone(letter, extension)
  note = own else route.key.note(letter)
  match ((next.pitch - note.pitch) * direction.sign).floor_mod(12) {
    1 | 2 => note

    // The key's note bends to close the gap, as F does in E F# G# A.
    3 if own is none => note.up(0, direction.sign)
    else => none
  }
}

// The note that's `count` steps before the target, or none if there'd be a leap on the way.
// `extensions` has the chord's added notes over each step.
pub spec fn note_back(
  route: Route,
  count: Int,
  direction: Direction,
  extensions: [Extension],
) -> Note? {
  require count <= extensions.size

  if count <= 0 { return route.target }
  next = try note_back(route, count - 1, direction, extensions)
  note_before(next, route, direction, extensions[extensions.size - count])
}

// Returns a step under each of the extensions. They walk to the target, which isn't one of them.
// They come from the key, except on a letter where the chord has a note of its own: its root,
// third, fifth, seventh or an added note.
pub fn walk(route: Route, direction: Direction, extensions: [Extension]) -> List<Note>? {
  spec count = extensions.size
  claim if result is some(notes) {
    notes.size == count and every at, note in notes {
      is_step(note, notes.get(at + 1) else route.target, direction)
    }
  }

  claim (result is not none)
    == every back in 1..=count { note_back(route, back, direction, extensions) is not none }
  claim if result is some(notes) {
    every back in 1..=count {
      notes[count - back] == note_back(route, back, direction, extensions)
    }
  }

  var path = List.filled(extensions.size, route.target)
  for at in reverse 0..extensions.size {
    invariant every back in 1..=count - at {
      path[count - back] == note_back(route, back, direction, extensions)
    }

    next = path.get(at + 1) else route.target
    prove note_back(route, count - at, direction, extensions)
      == note_before(next, route, direction, extensions[at])
    path[at] = try note_before(next, route, direction, extensions[at])
  }

  path
}
