// A chart's bars as music, apart from how they're written.
import ./chords { Chord, Extension }
import ./rhythm { Length }
import ./scales { Key }
import ./styles { Style }

// No run crosses a break of either kind.
pub type Break =
  | break_line  // ||, |] or :|, which the band plays up to.
  | stop        // A //, or N.C. in a label, with or without such a bar line.

// What one symbol in a bar stands for. There's no chord under N.C.
pub data Slot { chord: Chord?, extension: Extension = :plain, break_before: Break? = none }

// The time that one chord takes within one bar. Its added notes may change on the way, as in
// Am . Am6.
pub data Span {
  chord: Chord?,
  break_before: Break?,
  length: Length,
  additions: List<Addition> = [],  // The chord is plain until the first of these.
}

// The notes that are added to a span's chord, from this far into the span.
pub data Addition { start: Int, extension: Extension }

// The notes that are added to the chord this far into the span.
pub spec fn extension_in(span: Span, time: Int) -> Extension {
  span.additions.last_where(addition => addition.start <= time)?.extension else :plain
}

pub fn Span.extension_at(self, time: Int) -> Extension {
  claim result == extension_in(self, time)

  @additions.last_where(addition => addition.start <= time)?.extension else :plain
}

pub fn Span.is_after_break(self) -> Bool { @break_before is not none }

pub type Bar {
  pub readonly style: Frozen<Style>,
  pub readonly spans: List<Span>,
  pub readonly key: Key?,  // None if the chart doesn't say.
}
  claim @spans.size > 0
  claim @spans.sum(span => span.length) == @style.meter.bar_length()

// The chart gives no key for this bar, and it has a chord to play.
pub fn Bar.needs_key(self) -> Bool { @key is none and @spans.any(span => span.chord is not none) }

// Times are in sixteenths from the start of the bar.
spec fn is_chord_at(spans: [Span], time: Int, slot: Slot) -> Bool {
  last = spans.last() else return false
  before = spans[..spans.size - 1]
  if time < length_of(before) { return is_chord_at(before, time, slot) }
  last.chord == slot.chord and extension_in(last, time - length_of(before)) == slot.extension
}

spec fn length_of(spans: [Span]) -> Int { spans.sum(span => span.length) }

// The break before a span that starts at just this time.
pub spec fn break_at(spans: [Span], time: Int) -> Break? {
  last = spans.last() else return none
  before = spans[..spans.size - 1]
  if time < length_of(before) { return break_at(before, time) }
  if time == length_of(before) { last.break_before } else { none }
}

spec fn is_slot_at(spans: [Span], time: Int, slots: [Slot], share: Int) -> Bool {
  share > 0
    and slots.get(time / share) is some(slot)
    and is_chord_at(spans, time, slot)
    and break_at(spans, time) == if time % share == 0 { slot.break_before } else { none }
}

// Gives each slot an equal share of the bar. Returns none unless a share is a whole number of
// beats, or an even part of one beat: two chords in 3/4 could mean 2 + 1 or 1 + 2.
pub fn divide(style: Frozen<Style>, slots: [Slot], key: Key? = none) -> Bar? {
  claim if result is some(bar) { bar.style == style and bar.key == key and slots.size > 0 }

  // No chord or break is lost or moved, and no break is added.
  claim if result is some(bar) {
    every time in 0..style.meter.bar_length() {
      is_slot_at(bar.spans, time, slots, style.meter.bar_length() / slots.size)
    }
  }

  beats = Int(style.meter.beats)
  if slots.is_empty() or (beats % slots.size != 0 and slots.size % beats != 0) { return none }

  share = style.meter.bar_length() / slots.size
  if share * slots.size != style.meter.bar_length() { return none }

  var spans = List<Span>()
  for index, slot in slots {
    invariant spans.sum(span => span.length) == index * share
    invariant every time in 0..index * share { is_slot_at(spans, time, slots, share) }
    invariant if spans.last() is some(last) {
      every addition in last.additions { addition.start <= last.length }
    }

    spec before = spans

    if edit spans.last() is some(last) and last.chord == slot.chord and slot.break_before is none {
      if last.extension_at(last.length) != slot.extension {
        last.additions.push(Addition { start: last.length, extension: slot.extension })
      }

      last.length += share
    } else {
      var span = Span { chord: slot.chord, break_before: slot.break_before, length: share }
      if slot.extension is not :plain {
        span.additions.push(Addition { start: 0, extension: slot.extension })
      }

      spans.push(span)
    }

    prove every time in index * share..(index + 1) * share { is_chord_at(spans, time, slot) }

    // Lengthening the last span, or adding one, changes nothing earlier in the bar.
    prove every time in 0..index * share {
      break_at(spans, time) == break_at(before, time)
        and is_chord_at(spans, time, slots[time / share])
          == is_chord_at(before, time, slots[time / share])
    }
  }

  Bar { style, spans, key }
}
