// Where a line of bars has its breaks written, and what it means for them to be found there.
part of bar_reader

spec fn symbols_in(written: [Token]) -> Int { written.count(token => token.kind is :symbol) }

// Where these tokens end: after so many whole bars, and so many symbols of the next.
spec data Place { bars: Int, symbols: Int }

spec fn place_after(written: [Token]) -> Place {
  claim result.bars >= 0 and result.symbols >= 0

  last = written.last() else return Place { bars: 0, symbols: 0 }
  before = place_after(written[..written.size - 1])
  match last.kind {
    :symbol => Place { bars: before.bars, symbols: before.symbols + 1 }
    :plain_bar_line | :break_line if before.symbols > 0 => Place {
      bars: before.bars + 1,
      symbols: 0,
    }
    else => before
  }
}

// The break that a //, ||, |] or :| is written for.
spec fn break_of(token: Token) -> Break {
  if token.kind is :break_sign { :stop } else { :break_line }
}

// The bar's break after so many of its symbols.
spec fn break_after(bar: Bar, symbols: Int, symbol_count: Int) -> Break? {
  if symbol_count <= 0 { return none }
  bars.break_at(bar.spans, symbols * (bar.style.meter.bar_length() / symbol_count))
}

// The break before a bar. If that bar isn't on this line, it's the one that's waiting for it.
spec fn break_before(found: [Found], index: Int, waiting: Break?) -> Break? {
  if found.get(index) is some(next) { bars.break_at(next.bar.spans, 0) } else { waiting }
}

spec fn break_before_slot(slots: [Slot], index: Int, waiting: Break?) -> Break? {
  if slots.get(index) is some(next) { next.break_before } else { waiting }
}

spec fn break_in(found: [Found], place: Place, waiting: Break?) -> Break? {
  if place.symbols == 0 { return break_before(found, place.bars, waiting) }
  here = found.get(place.bars) else return none
  if place.symbols == here.symbol_count {
    break_before(found, place.bars + 1, waiting)
  } else {
    break_after(here.bar, place.symbols, here.symbol_count)
  }
}

// One of the tokens is a // that comes after just so many symbols.
spec fn has_sign_after(written: [Token], symbols: Int) -> Bool {
  last = written.last() else return false
  before = written[..written.size - 1]
  has_sign_after(before, symbols) or (last.kind is not :symbol and symbols_in(before) == symbols)
}

// The break is in a bar that's been read, or waiting, or in the bar that's still open.
spec fn is_kept(
  written: Break,
  place: Place,
  found: [Found],
  open: [Token],
  waiting: Break?,
) -> Bool {
  0 <= place.bars <= found.size
    and (includes(break_in(found, place, waiting), written)
      or (place.bars == found.size and has_sign_after(open, place.symbols)))
}

// The same, for every break among the first `count` tokens.
spec fn are_kept(
  written: [Token],
  count: Int,
  found: [Found],
  open: [Token],
  waiting: Break?,
) -> Bool {
  require 0 <= count <= written.size

  every done in 0..count {
    if written[done].kind is :break_sign | :break_line {
      is_kept(break_of(written[done]), place_after(written[..done + 1]), found, open, waiting)
    }
  }
}

// Once the open bar is read as `next`, what was waiting is at its start, and each of its own breaks
// is in it or waits for the bar after.
proof fn closing_keeps_breaks(
  written: [Token],
  count: Int,
  found: [Found],
  open: [Token],
  waited: Break?,
  next: Found,
  waiting: Break?,
) {
  require 0 <= count <= written.size, are_kept(written, count, found, open, waited)
  require next.symbol_count > 0, includes(bars.break_at(next.bar.spans, 0), waited)
  require every symbols: Int {
    if has_sign_after(open, symbols) {
      if symbols == next.symbol_count {
        waiting == :stop
      } else {
        break_after(next.bar, symbols, next.symbol_count) == :stop
      }
    }
  }

  claim are_kept(written, count, found + [next], [], waiting)
}

// A // with no symbol before it, or none after it, is at that end of the bar or next to another.
proof fn signs_at_ends(written: [Token]) {
  claim if has_sign_after(written, 0) { written.size > 0 and written[0].kind is not :symbol }
  claim every symbols: Int {
    if has_sign_after(written, symbols) { 0 <= symbols <= symbols_in(written) }
  }

  claim if has_sign_after(written, symbols_in(written)) {
    written.size > 0 and written[written.size - 1].kind is not :symbol
  }
}
