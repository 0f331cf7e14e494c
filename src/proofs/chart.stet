// Where a line of bars has its breaks written, and what it means for them to be found there.
part of chart

spec fn symbols_in(written: [Token]) -> Int { written.count(token => token.kind is :symbol) }

// Where these tokens end: after so many whole bars, and so many symbols of the next.
spec data Place { bars: Int, symbols: Int }

spec fn place_after(written: [Token]) -> Place {
  claim result.bars >= 0 and result.symbols >= 0

  last = written.last() else return Place { bars: 0, symbols: 0 }
  before = place_after(written[..written.size - 1])
  match last.kind {
    :symbol => Place { bars: before.bars, symbols: before.symbols + 1 }
    :bar_line | :break_line if before.symbols > 0 => Place { bars: before.bars + 1, symbols: 0 }
    else => before
  }
}

// The bar has a break after so many of its symbols.
spec fn breaks_after(bar: Bar, symbols: Int, symbol_count: Int) -> Bool {
  symbol_count > 0
    and bars.breaks_at(bar.spans, symbols * (bar.style.meter.bar_length() / symbol_count))
}

// The next bar starts after a break. If it isn't on this line, the break has to be waiting for it.
spec fn breaks_before(found: [Found], index: Int, is_waiting: Bool) -> Bool {
  if found.get(index) is some(next) { bars.breaks_at(next.bar.spans, 0) } else { is_waiting }
}

spec fn has_break_at(found: [Found], place: Place, is_waiting: Bool) -> Bool {
  if place.symbols == 0 { return breaks_before(found, place.bars, is_waiting) }
  here = found.get(place.bars) else return false
  if place.symbols == here.symbol_count {
    breaks_before(found, place.bars + 1, is_waiting)
  } else {
    breaks_after(here.bar, place.symbols, here.symbol_count)
  }
}

// One of the tokens is a // that comes after just so many symbols.
spec fn has_sign_after(written: [Token], symbols: Int) -> Bool {
  last = written.last() else return false
  before = written[..written.size - 1]
  has_sign_after(before, symbols) or (last.kind is not :symbol and symbols_in(before) == symbols)
}

// The break is in a bar that's been read, or waiting, or in the bar that's still open.
spec fn is_kept(place: Place, found: [Found], open: [Token], is_waiting: Bool) -> Bool {
  0 <= place.bars <= found.size
    and (has_break_at(found, place, is_waiting)
      or (place.bars == found.size and has_sign_after(open, place.symbols)))
}

// A // with no symbol before it, or none after it, is at that end of the bar or next to another.
proof fn signs_at_ends(written: [Token]) {
  claim if has_sign_after(written, 0) { written.size > 0 and written[0].kind is not :symbol }
  claim every symbols: Int {
    if has_sign_after(written, symbols) { 0 <= symbols <= symbols_in(written) }
  }

  claim if has_sign_after(written, symbols_in(written)) {
    written.size > 0 and written[written.size - 1].kind is not :symbol
  }
}
