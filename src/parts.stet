// What the student plays under one chord.
import ./bars { Span }
import ./chords { Chord }
import ./notes { Naming, Note, Pitch }
import ./rhythm { Length }
import ./styles { Role, Stroke }

pub type Sound =
  | note(Note)  // The chord's root, fifth or bass note.
  | step(Note)  // A note of a connecting run.
  | rest
  | mark  // The pattern has a note here, but the student knows none that will do.

pub data Event { sound: Sound, length: Length }

pub data Part { span: Span, events: List<Event> }

pub spec fn total(events: [Event]) -> Int { events.sum(event => event.length) }

// The sound is a rest, a mark, or a note that the student knows, under a name that's familiar or
// that the teacher wrote. Under N.C. it's a rest.
pub spec fn is_playable(sound: Sound, chord: Chord?, known: [Pitch]) -> Bool {
  match sound {
    :note(note) => known.has(note.pitch)
      and chord is some(sounding)
      and (note == sounding.root
        or note == sounding.bass
        or (note.pitch == (sounding.root.pitch + sounding.quality.fifth) % 12
          and notes.is_familiar(note)))
    :step(note) => known.has(note.pitch)
      and chord is some(sounding)
      and if note.pitch == sounding.root.pitch {
        note == sounding.root
      } else {
        notes.is_familiar(note)
      }
    :rest => true
    :mark => chord is some(sounding) and not known.has(sounding.root.pitch)
  }
}

// The part fills its span exactly, with sounds that suit the chord and the student.
pub spec fn is_part_for(part: Part, span: Span, known: [Pitch]) -> Bool {
  part.span == span
    and total(part.events) == span.length
    and every event in part.events { is_playable(event.sound, span.chord, known) }
}

pub spec fn has_no_run(events: [Event]) -> Bool {
  every event in events { event.sound is not :step(_) }
}

// The note after the chord's slash, if the student knows it.
pub spec fn known_bass(chord: Chord, known: [Pitch]) -> Note? {
  bass = try chord.bass
  if known.has(bass.pitch) { bass } else { none }
}

// The sound is just what this student should make for the role. So it's a rest only for a rest.
pub spec fn is_sound_for(sound: Sound, role: Role, chord: Chord, known: [Pitch]) -> Bool {
  fifth = (chord.root.pitch + chord.quality.fifth) % 12
  if role is :rest {
    sound is :rest
  } else if known_bass(chord, known) is some(bass) {
    sound == :note(bass)
  } else if role is :fifth and known.has(fifth) {
    sound is :note(note) and note.pitch == fifth and notes.is_familiar(note)
  } else if known.has(chord.root.pitch) {
    sound == :note(chord.root)
  } else {
    sound is :mark
  }
}

// The events are these strokes, one for one.
pub spec fn plays(events: [Event], strokes: [Stroke], chord: Chord, known: [Pitch]) -> Bool {
  events.size == strokes.size and every at, stroke in strokes {
    events[at].length == stroke.length and is_sound_for(events[at].sound, stroke.role, chord, known)
  }
}

// A bass note that the student knows takes the place of both root and fifth. Otherwise an unknown
// fifth gives way to the root, but nothing stands in for the root.
fn choose(role: Role, chord: Chord, known: [Pitch]) -> Sound {
  claim is_playable(result, chord, known) and result is not :step(_)
  claim is_sound_for(result, role, chord, known)

  match role {
    :rest => :rest
    :root | :fifth if chord.bass is some(bass) and known.has(bass.pitch) => :note(bass)
    :fifth if known.has(chord.fifth().pitch) => :note(chord.fifth())
    :root | :fifth => if known.has(chord.root.pitch) { :note(chord.root) } else { :mark }
  }
}

pub fn play(strokes: [Stroke], chord: Chord, known: [Pitch]) -> List<Event> {
  claim total(result) == styles.total(strokes)
  claim every event in result { is_playable(event.sound, chord, known) }
  claim has_no_run(result)

  // The rhythm is the teacher's, so a note that can't be played never turns into a rest.
  claim plays(result, strokes, chord, known)

  strokes.map(stroke => Event { sound: choose(stroke.role, chord, known), length: stroke.length })
}

// The events are the first of `whole`, and only the last of them may be cut short.
pub spec fn is_start_of(events: [Event], whole: [Event]) -> Bool {
  events.size <= whole.size and every at, event in events {
    event.sound == whole[at].sound
      and (event.length == whole[at].length
        or (at == events.size - 1 and event.length < whole[at].length))
  }
}

// A note or a mark starts before this time.
pub spec fn sounds_before(events: [Event], end: Int) -> Bool {
  any at in 0..events.size { events[at].sound is not :rest and total(events[..at]) < end }
}

// Returns the events up to a time, cutting one that goes past it.
pub fn shortened(events: [Event], end: Int) -> List<Event> {
  claim if 0 <= end <= total(events) { total(result) == end }
  claim is_start_of(result, events)
  claim every at in 0..events.size { (at < result.size) == (total(events[..at]) < end) }

  var kept = List<Event>(), start = 0
  for at, event in events {
    invariant start == total(events[..at]) and kept.size == at
    invariant total(kept) == min(start, max(end, 0))

    if start >= end { return kept }
    kept.push(Event { sound: event.sound, length: min(event.length, end - start) })
    start += event.length
  }

  kept
}

// Writes the event as it's printed, as in G:q.
pub fn Event.text(self, naming: Naming) -> Text {
  name = match @sound {
    :note(note) => note.name(naming)
    :step(note) => ">{note.name(naming)}"
    :rest => "-"
    :mark => "??"
  }

  "{name}:{rhythm.length_name(@length)}"
}
