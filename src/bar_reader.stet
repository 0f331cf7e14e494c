// Reads the bars of one song, a line at a time, and spells out their dots and %.
part proofs/bar_reader

import ./bars { Bar, Break, Slot }
import ./chords { Chord, Extension }
import ./line_kinds
import ./scales { Key }
import ./styles { Style }
import ./symbols { parse_symbol }
import ./tokens { Token }

// A line of bars that can't be read, and why, in words for the teacher.
pub data Invalid { reason: Text }

// What a bar holds, once its dots and any % are spelled out. There's no chord under N.C.
type Sign = share(Chord?, Extension) | stop

pub type BarReader {
  last_bar: List<Sign> = [],            // The last that's written out, and not as %.
  pub readonly waiting: Break? = none,  // The break that's been written since the last slot.
}

pub fn BarReader.new() -> BarReader { BarReader {} }

// The band stops before the next bar.
pub fn BarReader.add_stop(edit self) { @waiting = :stop }

// What's written isn't lost. A stop is all that a bar line's break is, and more.
pub spec fn includes(found: Break?, written: Break?) -> Bool {
  written is none or found == written or found == :stop
}

// A bar, and how many symbols it was written with.
pub data Found { bar: Bar, symbol_count: Size }

pub fn BarReader.read_bars(
  edit self,
  written: [Token],
  style: Frozen<Style>,
  key: Key?,
) -> List<Found> {
  // Every //, ||, |] and :| is a break just where it's written, and so is one left from before.
  // A stop stays a stop, whatever bar lines are beside it.
  claim if succeeds {
    every at, token in written {
      if token.kind is :break_sign | :break_line {
        includes(break_in(result, place_after(written[..at + 1]), @waiting), break_of(token))
      }
    }
  }

  claim if succeeds { includes(break_before(result, 0, @waiting), old @waiting) }

  var found = List<Found>(), bar = List<Token>(), is_open = false
  for at, token in written {
    invariant if at < written.size {
      place_after(written[..at]).bars == found.size
        and place_after(written[..at]).symbols == symbols_in(bar)
    }

    invariant at < written.size or bar.size == 0
    invariant includes(break_before(found, 0, @waiting), old @waiting)
    invariant are_kept(written, at, found, bar, @waiting)

    is_bar_line = token.kind is :plain_bar_line | :break_line
    if token.kind is :label and line_kinds.holds_break(token.text) { @waiting = :stop }
    if token.kind is :symbol | :break_sign { bar.push(token) }
    spec seen = if token.kind is :break_line { at } else { at + 1 }
    prove are_kept(written, seen, found, bar, @waiting)
    if not is_bar_line and at < written.size - 1 { continue }

    // The bar lines at the ends of a line are optional, so there may be no bar outside them.
    symbol_count = bar.count(each => each.kind is :symbol)
    if symbol_count > 0 {
      spec waited = @waiting
      next = Found { bar: @read_bar(bar, style, key), symbol_count }
      proof closing_keeps_breaks(written, seen, found, bar, waited, next, @waiting)
      found.push(next)
    } else if is_open and is_bar_line {
      fail Invalid {
        reason: "a bar is empty: write % to repeat the one before, or N.C. for silence",
      }
    } else if not bar.is_empty() {
      @waiting = :stop
    }

    prove are_kept(written, seen, found, [], @waiting)
    if token.kind is :break_line and @waiting is none { @waiting = :break_line }
    bar.clear()
    is_open = true
  }

  found
}

fn BarReader.spell_out(edit self, written: [Token]) -> List<Sign> {
  claim @waiting == old @waiting
  claim if succeeds {
    if symbols_in(written) == 1 {
      (not has_sign_after(written, 0) or result.first() == :stop)
        and (not has_sign_after(written, 1) or result.last() == :stop)
    } else {
      result.size == written.size
        and every at, token in written { (result[at] is :stop) == (token.kind is not :symbol) }
    }
  }

  proof signs_at_ends(written)
  symbols = written.filter(token => token.kind is :symbol)
  if symbols.size == 1 and symbols[0].text == "%" {
    if @last_bar.is_empty() { fail Invalid { reason: "% has no bar before it to repeat" } }
    var repeated = @last_bar
    if written[0].kind is not :symbol { repeated.insert(0, :stop) }
    if written[written.size - 1].kind is not :symbol { repeated.push(:stop) }
    return repeated
  }

  var signs = List<Sign>()
  for at, token in written {
    invariant signs.size == at and @waiting == old @waiting
    invariant every done in 0..at {
      (signs[done] is :stop) == (written[done].kind is not :symbol)
    }

    if token.kind is :symbol {
      signs.push(@share_for(token.text, signs))
    } else {
      signs.push(:stop)
    }
  }

  @last_bar = signs
  signs
}

fn BarReader.read_bar(edit self, written: [Token], style: Frozen<Style>, key: Key?) -> Bar {
  spec count = symbols_in(written)
  claim if succeeds { includes(bars.break_at(result.spans, 0), old @waiting) }
  claim if succeeds and count > 0 {
    every symbols: Int {
      if has_sign_after(written, symbols) {
        if symbols == count {
          @waiting == :stop
        } else {
          break_after(result, symbols, count) == :stop
        }
      }
    }
  }

  signs = @spell_out(written)
  var slots = List<Slot>()
  for at, sign in signs {
    invariant slots.size == signs[..at].count(each => each is not :stop)
    invariant includes(break_before_slot(slots, 0, @waiting), old @waiting)
    invariant if at > 0 and signs[0] is :stop { break_before_slot(slots, 0, @waiting) == :stop }

    invariant if at > 0 and signs[at - 1] is :stop { @waiting == :stop }
    invariant if count != 1 { slots.size == symbols_in(written[..at]) }
    invariant if count != 1 {
      every symbols: Int {
        if has_sign_after(written[..at], symbols) {
          0 <= symbols <= slots.size and break_before_slot(slots, symbols, @waiting) == :stop
        }
      }
    }

    if sign is :share(chord, extension) {
      slots.push(Slot { chord, extension, break_before: @waiting })
    }

    @waiting = if sign is :stop { :stop } else { none }
  }

  bars.divide(style, slots, key) else {
    uneven = "{slots.size} symbols don't divide a bar of {style.meter.name()}"
    fail Invalid {
      reason: "{uneven}: write one for each beat, with a dot to hold a chord, as in G . D7",
    }
  }
}

// `earlier` is what the bar has before this symbol.
fn BarReader.share_for(self, text: Str, earlier: [Sign]) -> Sign {
  claim if succeeds { result is :share(_, _) }

  symbol = parse_symbol(text) else fail Invalid { reason: "\"{text}\" isn't a chord" }
  match symbol {
    :chord(written) => :share(written.chord, written.extension)
    :silence => :share(none, :plain)
    :hold => last_share(earlier)
      else last_share(@last_bar)
      else fail Invalid { reason: "a dot has no chord before it to hold" }
    :repeat => fail Invalid { reason: "% repeats a whole bar, so it has to stand alone" }
  }
}

fn last_share(signs: [Sign]) -> Sign? { signs.last_where(sign => sign is :share(_, _)) }
