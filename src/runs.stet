// Connecting runs: whether one fits before a chord change, and which.
import ./bars { Span }
import ./chords { Extension }
import ./notes { Note, Pitch }
import ./parts { Event, Part }
import ./rhythm { Length }
import ./scales { Direction, Key, Route }
import ./styles { Run }

spec fn is_neighbor(a: Note, b: Note) -> Bool { (a.pitch - b.pitch).abs() is 1 | 2 | 10 | 11 }

// Each step is followed at once by a neighboring note: the next step, or at the end, the target.
spec fn leads_to(events: [Event], target: Note) -> Bool {
  every at, event in events {
    if event.sound is :step(note) {
      if at + 1 < events.size {
        events[at + 1].sound is :step(after) and is_neighbor(note, after)
      } else {
        is_neighbor(note, target)
      }
    }
  }
}

// If the part has a run, it leads to the next chord's root, which is played right on the change,
// with no break before it.
pub spec fn lands(part: Part, next: Part?) -> Bool {
  parts.has_no_run(part.events)
    or (next is some(landing)
      and landing.span.break_before is none
      and landing.span.chord is some(chord)
      and landing.events.size > 0
      and landing.events[0].sound == :note(chord.root)
      and leads_to(part.events, chord.root))
}

// The added notes that each step starts under, when the run ends this span.
spec fn extensions_at_steps(run: Run, span: Span) -> [Extension] {
  opaque

  claim result.size == run.steps.size

  range_list(0, run.steps.size)
    .map(at => bars.extension_in(span, span.length - run.steps[at..].sum()))
}

// The run fits as NOTES.md says: it lies within the part, leaves the chord a note or a mark of its
// own, has only steps that the student knows, and doesn't start them on the old root.
spec fn fits(plain: Part, run: Run, route: Route, direction: Direction, known: [Pitch]) -> Bool {
  chord = plain.span.chord else return false
  room = plain.span.length - styles.total(run.lead) - run.steps.sum()
  extensions = extensions_at_steps(run, plain.span)
  room >= 0
    and (run.lead.size > 0 or parts.sounds_before(plain.events, room))
    and scales.note_back(route, run.steps.size, direction, extensions)?.pitch != chord.root.pitch
    and every back in 1..=run.steps.size {
      scales.note_back(route, back, direction, extensions) is some(note) and known.has(note.pitch)
    }
}

// The next part plays a new root right on the change, with no break before it, and the run fits
// there going up or going down.
spec fn can_lead(plain: Part, next: Part?, run: Run, key: Key, known: [Pitch]) -> Bool {
  chord = plain.span.chord else return false
  landing = next else return false
  target = landing.span.chord?.root else return false
  route = Route {
    root: key.spell(chord.root),
    quality: chord.quality,
    target: key.spell(target),
    key,
  }

  landing.span.break_before is none
    and landing.events.first()?.sound == :note(target)
    and chord.root.pitch != target.pitch
    and (fits(plain, run, route, :rising, known) or fits(plain, run, route, :falling, known))
}

// The events are the plain ones up to where the run starts, and then in the run's own rhythm.
pub spec fn ends_with(events: [Event], plain: Part, run: Run, known: [Pitch]) -> Bool {
  chord = plain.span.chord else return false
  first_step = events.size - run.steps.size
  kept = first_step - run.lead.size
  kept >= 0
    and parts.is_start_of(events[..kept], plain.events)
    and parts.plays(events[kept..first_step], run.lead, chord, known)
    and (any at in 0..first_step { events[at].sound is not :rest })
    and every at, length in run.steps {
      events[first_step + at].sound is :step(_) and events[first_step + at].length == length
    }
}

// If any of the teacher's runs fits, the part ends with one that does. Otherwise it's left plain.
pub spec fn is_connected(
  part: Part,
  plain: Part,
  next: Part?,
  runs: [Run],
  key: Key,
  known: [Pitch],
) -> Bool {
  if any run in runs { can_lead(plain, next, run, key, known) } {
    any run in runs {
      can_lead(plain, next, run, key, known) and ends_with(part.events, plain, run, known)
    }
  } else {
    part == plain
  }
}

// Ends the part with a run into the next one, if any of `runs` fits.
pub fn connect(edit part: Part, next: Part?, runs: [Run], key: Key, known: [Pitch]) {
  proved require parts.is_part_for(part, part.span, known) and parts.has_no_run(part.events)
  proved require every run in runs { styles.is_well_formed(run) }
  claim parts.is_part_for(part, (old part).span, known)
  claim lands(part, next)
  claim is_connected(part, old part, next, runs, key, known)

  chord = part.span.chord else return
  target = landing_note(next else return) else return
  if target.pitch == chord.root.pitch { return }

  route = Route(chord, target, key)
  for (run, direction) in by_preference(runs, route) {
    if with_run(part, run, route, direction, known) is some(events) {
      part.events = events
      return
    }
  }
}

// Returns the part's root, if a run may land on it. None lands on a slash chord's bass note.
fn landing_note(part: Part) -> Note? {
  root = try part.span.chord?.root
  if not part.span.is_after_break() and part.events.first()?.sound == :note(root) {
    root
  } else {
    none
  }
}

// A run that fills the gap between the two roots exactly comes first. The others keep the
// teacher's order, and each tries the shorter way around before the longer.
fn by_preference(runs: [Run], route: Route) -> List<(Run, Direction)> {
  claim every run in runs { result.has((run, :rising)) and result.has((run, :falling)) }
  claim every choice in result { runs.has(choice.0) }

  letters_up = route.root.letter.steps_up_to(route.target.letter)
  directions: List<Direction> = if letters_up <= 3 {
    [:rising, :falling]
  } else {
    [:falling, :rising]
  }

  var choices = List<(Run, Direction)>()
  for run in runs {
    for direction in directions { choices.push((run, direction)) }
  }

  choices.sort_by(
    ((run, direction)) => run.steps.size + 1 != (letters_up * direction.sign).floor_mod(7)
  )
  choices
}

// Returns the part's events with the run at their end, or none if it doesn't fit.
fn with_run(
  part: Part,
  run: Run,
  route: Route,
  direction: Direction,
  known: [Pitch],
) -> List<Event>? {
  proved require parts.is_part_for(part, part.span, known) and parts.has_no_run(part.events)
  proved require styles.is_well_formed(run)
  claim (result is not none) == fits(part, run, route, direction, known)
  claim if result is some(events) { ends_with(events, part, run, known) }
  claim if result is some(events) {
    parts.total(events) == part.span.length
      and leads_to(events, route.target)
      and every event in events { parts.is_playable(event.sound, part.span.chord, known) }
  }

  chord = try part.span.chord
  if run.length() > part.span.length { return none }
  extensions = extensions_over(run.steps, part.span)
  prove extensions == extensions_at_steps(run, part.span)
  path = try scales.walk(route, direction, extensions)
  if not path.all(note => known.has(note.pitch)) { return none }

  // To strike the old root again isn't a step away from it.
  if path.first()?.pitch == chord.root.pitch { return none }

  var events = parts.shortened(part.events, part.span.length - run.length())
  events.append(parts.play(run.lead, chord, known))

  // The old chord has to be heard before the run leaves it.
  if events.all(event => event.sound is :rest) { return none }

  events + steps(path, run.steps, chord.root)
}

// Returns the added notes that each step starts under, if the steps end the span.
fn extensions_over(lengths: [Length], span: Span) -> List<Extension> {
  claim result.size == lengths.size
  claim every at, extension in result {
    extension == bars.extension_in(span, span.length - lengths[at..].sum())
  }

  var extensions = List<Extension>(), start = span.length - lengths.sum(length => Int(length))
  for at, length in lengths {
    invariant extensions.size == at and start == span.length - lengths[at..].sum()

    extensions.push(span.extension_at(start))
    start += length
  }

  extensions
}

// A step on the chord's root is spelled as that is, and any other in its simplest way.
fn steps(path: [Note], lengths: [Length], root: Note) -> List<Event> {
  require path.size == lengths.size
  claim parts.total(result) == lengths.sum() and result.size == path.size
  claim every at, note in path {
    result[at].length == lengths[at]
      and result[at].sound is :step(named)
      and named.pitch == note.pitch
      and if note.pitch == root.pitch { named == root } else { notes.is_familiar(named) }
  }

  List.filled_by(path.size, at => {
    named = if path[at].pitch == root.pitch { root } else { path[at].simplified() }
    Event { sound: :step(named), length: lengths[at] }
  })
}
