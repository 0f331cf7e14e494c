// Reads a chord chart into songs, and keeps how it was written so that it can be printed again.
import ./bar_reader { BarReader }
import ./bars { Bar }
import ./class { Class }
import ./line_kinds
import ./lines { Mistake }
import ./scales { Key }
import ./song_settings { Pending }
import ./styles { Style }
import ./tokens { Token }

pub data Chart { blocks: List<Block> = [], songs: List<Song> = [] }

pub type Song { pub readonly bars: List<Bar> = [] }
  // A chord with no key is played in that of the song's last chord, so no key may start after it.
  claim every at, bar in @bars {
    if bar.key is not none { has_key_for_each_chord(@bars[..at]) }
  }

spec fn has_key_for_each_chord(song: [Bar]) -> Bool {
  every bar in song {
    bar.key is not none or every span in bar.spans { span.chord is none }
  }
}

// Returns false, and adds nothing, if the bar's key comes too late.
fn Song.add(edit self, take bar: Bar) -> Bool {
  claim result == (bar.key is none or has_key_for_each_chord(old @bars))
  claim @bars == if result { old @bars + [bar] } else { old @bars }

  starts_key = bar.key is not none and @bars.last()?.key is none
  if starts_key and @bars.any(earlier => earlier.needs_key()) { return false }
  @bars.push(bar)
  true
}

pub type Block = text(Text) | system(System)

// A line of bars, with the lyrics below it.
pub data System {
  line: Int,
  tokens: List<Token>,
  symbol_counts: List<Size>,  // How many of the symbols belong to each bar.
  lyrics: List<Text> = [],
}

// `default_style` is for songs that don't name one.
pub fn parse(text: Str, class: Class, default_style: Style?) -> Chart {
  var reader = Reader { default_style: default_style.map(style => Frozen.of(style)) }
  for line in lines.split(text) {
    reader.line += 1
    reader.read_line(line, class)
  }

  if reader.chart.songs.all(song => song.bars.is_empty()) {
    fail Mistake { line: 1, reason: "the chart has no bars, such as | G | D7 |" }
  }

  take reader.chart
}

// What carries over from one line of a song to the next.
type Progress {
  style: Frozen<Style>?,
  key: Key? = none,
  first_key_line: Int? = none,
  bars: BarReader = BarReader(),
}

type Reader {
  default_style: Frozen<Style>?,
  chart: Chart = Chart {},
  line: Int = 0,
  settings: Pending = Pending(),
  song: Progress = Progress { style: none },
}

fn Reader.mistake(self, reason: Str) -> Mistake { Mistake { line: @line, reason } }

fn Reader.read_line(edit self, line: Str, class: Class) {
  // A break waits for the next bar, whatever words and settings come first.
  claim if not line.has('|') {
    bar_reader.includes(@song.bars.waiting, old @song.bars.waiting)
  }

  match take line_kinds.of(line) {
    :bars(written) => @read_system(written)
    :setting(setting, value) => {
      @settings.read(setting, value, @line, class)
      @add_text(line)
    }
    :blank => {
      @settings.pass_blank_line()
      @add_text(line)
    }
    :comment | :heading => @add_text(line)
    :remark => {
      @pass_words()
      @add_text(line)
    }
    :stop => {
      @pass_words()
      @song.bars.add_stop()
      @add_text(line)
    }
    :words => {
      @pass_words()
      @add_lyrics_or_text(line)
    }
    :unbarred_chords =>
      fail @mistake("these chords need bar lines (a heading goes in brackets, as in [A])")
    :chords_in_label => {
      advice = "write :| for a repeat, or [A B] for a label"
      fail @mistake("a colon makes these chords a label: {advice}")
    }
  }
}

// The line is printed as it is, and ends any lyrics above it.
fn Reader.add_text(edit self, line: Str) { @chart.blocks.push(:text(line)) }

fn Reader.add_lyrics_or_text(edit self, line: Str) {
  if edit @chart.blocks.last() is some(:system(system)) {
    system.lyrics.push(tokens.expand_tabs(line))
  } else {
    @add_text(line)
  }
}

fn Reader.pass_words(edit self) {
  @settings.pass_words(is_below_bars: not @chart.songs.is_empty())
}

// Returns the style for the bars that follow.
fn Reader.apply_settings(edit self) -> Frozen<Style> {
  settings = @settings.take_all()
  if settings.has_title or @chart.songs.is_empty() {
    @chart.songs.push(Song {})
    @song = Progress { style: @default_style }
  }

  style = settings.style
    else @song.style
    else fail @mistake("these bars have no style: add a \"style:\" line above them, or use --style")

  if settings.meter is some(meter) and meter != style.meter {
    fail @mistake("these bars are in {meter.name()}, but {style.name} is in {style.meter.name()}")
  }

  @song.style = style
  @song.key = settings.key else @song.key
  @song.first_key_line = @song.first_key_line else settings.first_key_line
  style
}

fn Reader.read_system(edit self, take written: List<Token>) {
  style = @apply_settings()
  found = @song.bars.read_bars(written, style, @song.key) catch e { fail @mistake(e.reason) }
  edit song = @chart.songs.last() else panic("the first line of bars starts a song")
  symbol_counts = found.map(each => each.symbol_count)
  for each in take found {
    if not song.add(each.bar) {
      line = @song.first_key_line else panic("a bar's key comes from a setting")
      fail Mistake { line, reason: "this song needs a \"key:\" above its first bars too" }
    }
  }

  @chart.blocks.push(:system(System { line: @line, tokens: written, symbol_counts }))
}
