// Whatever takes time in a bar: a chord, N.C., a dot or %.
import ./chords { Extended }

pub type Symbol = chord(Extended) | silence | hold | repeat

pub fn parse_symbol(text: Str) -> Symbol? {
  match text {
    "N.C." | "N.C" | "NC" => :silence
    "." => :hold
    "%" => :repeat
    else => :chord(try chords.parse(text))
  }
}
