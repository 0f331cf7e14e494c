// Keeps track of lines such as "title:" and "key:" until the next line of bars, and of which song
// they belong to.
import ./class { Class }
import ./line_kinds { Setting }
import ./lines { Mistake }
import ./rhythm { Meter }
import ./scales { Key }
import ./styles { Style }

// These apply together at a line of bars, so that their order doesn't matter.
pub data Settings {
  has_title: Bool = false,
  style: Frozen<Style>? = none,
  key: Key? = none,
  first_key_line: Int? = none,
  meter: Meter? = none,
}

fn Settings.add(edit self, later: Settings) {
  @has_title = @has_title or later.has_title
  @style = later.style else @style
  @key = later.key else @key
  @first_key_line = @first_key_line else later.first_key_line
  @meter = later.meter else @meter
}

// The settings since the last line of bars.
pub type Pending {
  settled: Settings = Settings {},  // These belong to this song, even if it has no more bars.
  latest: Settings = Settings {},   // These came later, and may yet belong to a title below them.
}

pub fn Pending.new() -> Pending { Pending {} }

pub fn Pending.read(edit self, setting: Setting, value: Str, line: Int, class: Class) {
  match setting {
    :title => {
      // What the song before didn't use ends with it.
      if @latest.has_title { @latest = Settings {} }
      @settled = Settings {}
      @latest.has_title = true
    }
    :style => {
      style = class.style(value) else fail Mistake { line, reason: class.no_such_style(value) }
      @latest.style = Frozen.of(style)
    }
    :key => {
      key = scales.parse_key(value)
        else fail Mistake { line, reason: "\"{value}\" isn't a key such as G or Am" }
      @latest.key = key
      @latest.first_key_line = @latest.first_key_line else line
    }
    :meter => {
      meter = rhythm.parse_meter(value)
        else fail Mistake { line, reason: "\"{value}\" isn't a meter such as 3/4" }
      @latest.meter = meter
    }
  }
}

// What's in the same paragraph as a title stays with its song.
pub fn Pending.pass_blank_line(edit self) {
  if @latest.has_title { @settle() }
}

// Words or a break keep what's above them from a title below, unless no song has begun yet.
pub fn Pending.pass_words(edit self, is_below_bars: Bool) {
  if is_below_bars or @latest.has_title or @settled.has_title { @settle() }
}

// Hands over all of them, for a line of bars.
pub fn Pending.take_all(edit self) -> Settings {
  @settle()
  replace(edit @settled, Settings {})
}

fn Pending.settle(edit self) { @settled.add(replace(edit @latest, Settings {})) }
