// The notes that a run passes through.
import ./chords { Chord, Extension }
import ./notes { Letter, Note }

pub data Key { tonic: Note, is_minor: Bool }

// Returns the key that a song is in if it ends on this chord. A dominant seventh is never home, so
// it stands for the key that it leads to.
pub fn key_of(chord: Chord) -> Key {
  if chord.quality is :dominant { return Key { tonic: chord.root.up(3, 5), is_minor: false } }
  Key { tonic: chord.root, is_minor: chord.quality.third == 3 }
}

// Reads a key such as G, Am or Sol.
pub fn parse_key(text: Str) -> Key? {
  chord = try chords.parse(text)?.chord
  if chord.quality is :major | :minor { key_of(chord) } else { none }
}

const major = [0, 2, 4, 5, 7, 9, 11]
const natural_minor = [0, 2, 3, 5, 7, 8, 10]

fn Key.note(self, letter: Letter) -> Note {
  degree = @tonic.letter.steps_up_to(letter)
  @tonic.up(degree, if @is_minor { natural_minor[degree] } else { major[degree] })
}

// Returns the key's own name for the pitch, such as Bb for A# in F. A note that's outside the key
// stays as it's written.
pub fn Key.spell(self, note: Note) -> Note {
  claim result.pitch == note.pitch

  letter = Letter.all.first_where(each => @note(each).pitch == note.pitch) else note.letter
  Note { letter, pitch: note.pitch }
}

fn chord_tone(chord: Chord, extension: Extension, letter: Letter, key: Key) -> Note? {
  root = key.spell(chord.root)
  degree = root.letter.steps_up_to(letter)
  semitones = try match degree {
    0 => 0
    1 => extension.ninth
    2 => chord.quality.third
    3 => extension.fourth
    4 => chord.quality.fifth
    5 => extension.sixth
    6 => chord.quality.seventh
    else => none
  }

  root.up(degree, semitones)
}

pub table Direction | sign: Int {
  rising            | 1
  falling           | -1
}

// The pitches are a half step or a whole step apart, in that direction.
pub spec fn is_step(from: Note, to: Note, direction: Direction) -> Bool {
  ((to.pitch - from.pitch) * direction.sign).floor_mod(12) is 1 | 2
}

// Returns the note that leads to `next` while `chord` sounds, or none if there'd be a leap.
fn note_before(
  next: Note,
  direction: Direction,
  chord: Chord,
  extension: Extension,
  key: Key,
) -> Note? {
  claim if result is some(note) { is_step(note, next, direction) }

  // The chord's note on the neighboring letter, or else the key's, is taken if it's a step away.
  spec neighbor = next.up(-direction.sign, 0).letter
  spec plain = chord_tone(chord, extension, neighbor, key) else key.note(neighbor)
  claim if is_step(plain, next, direction) { result == plain }

  letter = next.up(-direction.sign, 0).letter
  own = chord_tone(chord, extension, letter, key)
  note = own else key.note(letter)
  match ((next.pitch - note.pitch) * direction.sign).floor_mod(12) {
    1 | 2 => note

    // The key's note bends to close the gap, as F does in E F# G# A.
    3 if own is none => note.up(0, direction.sign)
    else => none
  }
}

// The note that's `count` steps before the target, or none if there'd be a leap on the way.
// `extensions` has the chord's added notes over each step.
pub spec fn note_back(
  target: Note,
  count: Int,
  direction: Direction,
  chord: Chord,
  extensions: [Extension],
  key: Key,
) -> Note? {
  require count <= extensions.size

  if count <= 0 { return key.spell(target) }
  next = try note_back(target, count - 1, direction, chord, extensions, key)
  note_before(next, direction, chord, extensions[extensions.size - count], key)
}

// Returns a step under each of the extensions. They walk to the target, which isn't one of them.
// They come from the key, except on a letter where the chord has a note of its own: its root,
// third, fifth, seventh or an added note.
pub fn walk(
  target: Note,
  direction: Direction,
  chord: Chord,
  extensions: [Extension],
  key: Key,
) -> List<Note>? {
  spec count = extensions.size
  claim if result is some(notes) {
    notes.size == count
      and every at, note in notes { is_step(note, notes.get(at + 1) else target, direction) }
  }

  claim (result is not none) == every back in 1..=count {
    note_back(target, back, direction, chord, extensions, key) is not none
  }

  claim if result is some(notes) {
    every back in 1..=count {
      notes[count - back] == note_back(target, back, direction, chord, extensions, key)
    }
  }

  landing = key.spell(target)
  var path = List.filled(extensions.size, landing)
  for at in reverse 0..extensions.size {
    invariant every back in 1..=count - at {
      path[count - back] == note_back(target, back, direction, chord, extensions, key)
    }

    prove note_back(target, count - at, direction, chord, extensions, key)
      == note_before(path.get(at + 1) else landing, direction, chord, extensions[at], key)
    path[at] = try note_before(path.get(at + 1) else landing, direction, chord, extensions[at], key)
  }

  path
}
