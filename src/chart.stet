// Reads a chord chart into songs, and keeps how it was written so that it can be printed again.
part proofs/chart

import ./bars { Bar, Break, Slot }
import ./chords { Chord, Extension }
import ./class { Class }
import ./line_kinds
import ./lines { Mistake }
import ./scales { Key }
import ./song_settings { Pending }
import ./styles { Style }
import ./symbols { parse_symbol }
import ./tokens { Token }

pub data Chart { blocks: List<Block> = [], songs: List<Song> = [] }

pub type Song { pub readonly bars: List<Bar> = [] }
  // A chord with no key is played in that of the song's last chord, so no key may start after it.
  claim every at, bar in @bars {
    if bar.key is not none { has_key_for_each_chord(@bars[..at]) }
  }

spec fn has_key_for_each_chord(song: [Bar]) -> Bool {
  every bar in song {
    bar.key is not none or every span in bar.spans { span.chord is none }
  }
}

// Returns false, and adds nothing, if the bar's key comes too late.
fn Song.add(edit self, take bar: Bar) -> Bool {
  claim result == (bar.key is none or has_key_for_each_chord(old @bars))
  claim @bars == if result { old @bars + [bar] } else { old @bars }

  starts_key = bar.key is not none and @bars.last()?.key is none
  if starts_key and @bars.any(earlier => earlier.needs_key()) { return false }
  @bars.push(bar)
  true
}

pub type Block = text(Text) | system(System)

// A line of bars, with the lyrics below it.
pub data System {
  line: Int,
  tokens: List<Token>,
  symbol_counts: List<Size>,  // How many of the symbols belong to each bar.
  lyrics: List<Text> = [],
}

// `default_style` is for songs that don't name one.
pub fn parse(text: Str, class: Class, default_style: Style?) -> Chart {
  var reader = Reader { default_style: default_style.map(style => Frozen.of(style)) }
  for line in lines.split(text) {
    reader.line += 1
    reader.read_line(line, class)
  }

  if reader.chart.songs.all(song => song.bars.is_empty()) {
    fail Mistake { line: 1, reason: "the chart has no bars, such as | G | D7 |" }
  }

  take reader.chart
}

// What a bar holds, once its dots and any % are spelled out. There's no chord under N.C.
type Sign = share(Chord?, Extension) | stop

// What carries over from one bar of a song to the next.
type Progress {
  style: Frozen<Style>?,
  key: Key? = none,
  first_key_line: Int? = none,
  last_bar: List<Sign> = [],
  waiting: Break? = none,  // What's been written since the last slot.
}

type Reader {
  default_style: Frozen<Style>?,
  chart: Chart = Chart {},
  line: Int = 0,
  settings: Pending = Pending(),
  song: Progress = Progress { style: none },
}

fn Reader.mistake(self, reason: Str) -> Mistake { Mistake { line: @line, reason } }

fn Reader.read_line(edit self, line: Str, class: Class) {
  // A break waits for the next bar, whatever words and settings come first.
  claim if not line.has('|') { includes(@song.waiting, old @song.waiting) }

  match take line_kinds.of(line) {
    :bars(written) => @read_system(written)
    :setting(setting, value) => {
      @settings.read(setting, value, @line, class)
      @add_text(line)
    }
    :blank => {
      @settings.pass_blank_line()
      @add_text(line)
    }
    :comment | :heading => @add_text(line)
    :remark => {
      @pass_words()
      @add_text(line)
    }
    :stop => {
      @pass_words()
      @song.waiting = :stop
      @add_text(line)
    }
    :words => {
      @pass_words()
      @add_lyrics_or_text(line)
    }
    :unbarred_chords =>
      fail @mistake("these chords need bar lines (a heading goes in brackets, as in [A])")
    :chords_in_label => {
      advice = "write :| for a repeat, or [A B] for a label"
      fail @mistake("a colon makes these chords a label: {advice}")
    }
  }
}

// The line is printed as it is, and ends any lyrics above it.
fn Reader.add_text(edit self, line: Str) { @chart.blocks.push(:text(line)) }

fn Reader.add_lyrics_or_text(edit self, line: Str) {
  if edit @chart.blocks.last() is some(:system(system)) {
    system.lyrics.push(tokens.expand_tabs(line))
  } else {
    @add_text(line)
  }
}

fn Reader.pass_words(edit self) {
  @settings.pass_words(is_below_bars: not @chart.songs.is_empty())
}

// Returns the style for the bars that follow.
fn Reader.apply_settings(edit self) -> Frozen<Style> {
  settings = @settings.take_all()
  if settings.has_title or @chart.songs.is_empty() {
    @chart.songs.push(Song {})
    @song = Progress { style: @default_style }
  }

  style = settings.style
    else @song.style
    else fail @mistake("these bars have no style: add a \"style:\" line above them, or use --style")

  if settings.meter is some(meter) and meter != style.meter {
    fail @mistake("these bars are in {meter.name()}, but {style.name} is in {style.meter.name()}")
  }

  @song.style = style
  @song.key = settings.key else @song.key
  @song.first_key_line = @song.first_key_line else settings.first_key_line
  style
}

fn Reader.read_system(edit self, take written: List<Token>) {
  style = @apply_settings()
  found = @read_bars(written, style)
  edit song = @chart.songs.last() else panic("the first line of bars starts a song")
  symbol_counts = found.map(each => each.symbol_count)
  for each in take found {
    if not song.add(each.bar) {
      line = @song.first_key_line else panic("a bar's key comes from a setting")
      fail Mistake { line, reason: "this song needs a \"key:\" above its first bars too" }
    }
  }

  @chart.blocks.push(:system(System { line: @line, tokens: written, symbol_counts }))
}

// A bar, and how many symbols it was written with.
type Found { bar: Bar, symbol_count: Size }

fn Reader.read_bars(edit self, written: [Token], style: Frozen<Style>) -> List<Found> {
  // Every //, ||, |] and :| is a break just where it's written, and so is one left from before.
  // A stop stays a stop, whatever bar lines are beside it.
  claim if succeeds {
    every at, token in written {
      if token.kind is :break_sign | :break_line {
        includes(break_in(result, place_after(written[..at + 1]), @song.waiting), break_of(token))
      }
    }
  }

  claim if succeeds {
    includes(break_before(result, 0, @song.waiting), old @song.waiting)
  }

  var found = List<Found>(), bar = List<Token>(), is_open = false
  for at, token in written {
    invariant if at < written.size {
      place_after(written[..at]).bars == found.size
        and place_after(written[..at]).symbols == symbols_in(bar)
    }

    invariant at < written.size or bar.size == 0
    invariant includes(break_before(found, 0, @song.waiting), old @song.waiting)
    invariant every done in 0..at {
      if written[done].kind is :break_sign | :break_line {
        is_kept(
          break_of(written[done]),
          place_after(written[..done + 1]),
          found,
          bar,
          @song.waiting,
        )
      }
    }

    is_bar_line = token.kind is :plain_bar_line | :break_line
    if token.kind is :label and line_kinds.holds_break(token.text) { @song.waiting = :stop }
    if token.kind is :symbol | :break_sign { bar.push(token) }
    if not is_bar_line and at < written.size - 1 { continue }

    // The bar lines at the ends of a line are optional, so there may be no bar outside them.
    symbol_count = bar.count(each => each.kind is :symbol)
    if symbol_count > 0 {
      found.push(Found { bar: @read_bar(bar, style), symbol_count })
    } else if is_open and is_bar_line {
      fail @mistake("a bar is empty: write % to repeat the one before, or N.C. for silence")
    } else if not bar.is_empty() {
      @song.waiting = :stop
    }

    if token.kind is :break_line and @song.waiting is none { @song.waiting = :break_line }
    bar.clear()
    is_open = true
  }

  found
}

fn Reader.spell_out(edit self, written: [Token]) -> List<Sign> {
  claim @song.waiting == old @song.waiting
  claim if succeeds {
    if symbols_in(written) == 1 {
      (not has_sign_after(written, 0) or result.first() == :stop)
        and (not has_sign_after(written, 1) or result.last() == :stop)
    } else {
      result.size == written.size
        and every at, token in written { (result[at] is :stop) == (token.kind is not :symbol) }
    }
  }

  proof signs_at_ends(written)
  symbols = written.filter(token => token.kind is :symbol)
  if symbols.size == 1 and symbols[0].text == "%" {
    if @song.last_bar.is_empty() { fail @mistake("% has no bar before it to repeat") }
    var repeated = @song.last_bar
    if written[0].kind is not :symbol { repeated.insert(0, :stop) }
    if written[written.size - 1].kind is not :symbol { repeated.push(:stop) }
    return repeated
  }

  var signs = List<Sign>()
  for at, token in written {
    invariant signs.size == at and @song.waiting == old @song.waiting
    invariant every done in 0..at {
      (signs[done] is :stop) == (written[done].kind is not :symbol)
    }

    if token.kind is :symbol {
      signs.push(@share_for(token.text, signs))
    } else {
      signs.push(:stop)
    }
  }

  @song.last_bar = signs
  signs
}

fn Reader.read_bar(edit self, written: [Token], style: Frozen<Style>) -> Bar {
  spec count = symbols_in(written)
  claim if succeeds { includes(bars.break_at(result.spans, 0), old @song.waiting) }
  claim if succeeds and count > 0 {
    every symbols: Int {
      if has_sign_after(written, symbols) {
        if symbols == count {
          @song.waiting == :stop
        } else {
          break_after(result, symbols, count) == :stop
        }
      }
    }
  }

  signs = @spell_out(written)
  var slots = List<Slot>()
  for at, sign in signs {
    invariant slots.size == signs[..at].count(each => each is not :stop)
    invariant includes(break_before_slot(slots, 0, @song.waiting), old @song.waiting)
    invariant if at > 0 and signs[0] is :stop {
      break_before_slot(slots, 0, @song.waiting) == :stop
    }

    invariant if at > 0 and signs[at - 1] is :stop { @song.waiting == :stop }
    invariant if count != 1 { slots.size == symbols_in(written[..at]) }
    invariant if count != 1 {
      every symbols: Int {
        if has_sign_after(written[..at], symbols) {
          0 <= symbols <= slots.size and break_before_slot(slots, symbols, @song.waiting) == :stop
        }
      }
    }

    if sign is :share(chord, extension) {
      slots.push(Slot { chord, extension, break_before: @song.waiting })
    }

    @song.waiting = if sign is :stop { :stop } else { none }
  }

  bars.divide(style, slots, @song.key) else {
    uneven = "{slots.size} symbols don't divide a bar of {style.meter.name()}"
    fail @mistake("{uneven}: write one for each beat, with a dot to hold a chord, as in G . D7")
  }
}

// `earlier` is what the bar has before this symbol.
fn Reader.share_for(self, text: Str, earlier: [Sign]) -> Sign {
  claim if succeeds { result is :share(_, _) }

  symbol = parse_symbol(text) else fail @mistake("\"{text}\" isn't a chord")
  match symbol {
    :chord(written) => :share(written.chord, written.extension)
    :silence => :share(none, :plain)
    :hold => last_share(earlier)
      else last_share(@song.last_bar)
      else fail @mistake("a dot has no chord before it to hold")
    :repeat => fail @mistake("% repeats a whole bar, so it has to stand alone")
  }
}

fn last_share(signs: [Sign]) -> Sign? { signs.last_where(sign => sign is :share(_, _)) }
