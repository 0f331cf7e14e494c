// A chart's bars as music, apart from how they're written.
import ./chords { Chord }
import ./rhythm { Length }
import ./scales { Key }
import ./styles { Style }

// What one symbol in a bar stands for. There's no chord under N.C.
pub data Slot { chord: Chord?, is_after_break: Bool = false }

// The time that one chord takes within one bar.
pub data Span { chord: Chord?, is_after_break: Bool, length: Length }

pub type Bar {
  pub readonly style: Frozen<Style>,
  pub readonly spans: List<Span>,
  pub readonly key: Key?,  // None if the chart doesn't say.
}
  claim @spans.size > 0
  claim @spans.sum(span => span.length) == @style.meter.bar_length()

// Gives each slot an equal share of the bar. Returns none unless a share is a whole number of
// beats, or an even part of one beat: two chords in 3/4 could mean 2 + 1 or 1 + 2.
pub fn divide(style: Frozen<Style>, slots: [Slot], key: Key? = none) -> Bar? {
  beats = Int(style.meter.beats)
  if slots.is_empty() or (beats % slots.size != 0 and slots.size % beats != 0) { return none }

  share = style.meter.bar_length() / slots.size
  if share * slots.size != style.meter.bar_length() { return none }

  var spans = List<Span>()
  for index, slot in slots {
    invariant spans.sum(span => span.length) == index * share

    if edit spans.last() is some(last) and last.chord == slot.chord and not slot.is_after_break {
      last.length += share
    } else {
      spans.push(Span { chord: slot.chord, is_after_break: slot.is_after_break, length: share })
    }
  }

  Bar { style, spans, key }
}
